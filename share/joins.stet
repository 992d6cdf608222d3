// Changes that bring a kolam closer to one line.
import ./drawing { Change, Drawing, follows_on, one_change, is_settled_by_originals }
import ./grid { Grid }
import ./loops { count_loops }
import ./points { Point, is_in_row, is_original, originals }

// A change, and how many loops there are once it and its copies have been made.
pub data Move { change: Change, loops: Int }

// Made alone with its copies, it lowers the count to the number that it gives.
pub spec fn is_join(drawing: Drawing, move: Move) -> Bool {
  is_original(drawing.grid, move.change.gap)
    and move.loops == count_loops(drawing.after(move.change))
    and move.loops < count_loops(drawing)
}

// Every change that lowers the count when it's made alone, with the best first. That two loops
// meet at a gap isn't enough, since its copies may part them again, so each is tried in full.
pub fn joins(drawing: Drawing) -> List<Move> {
  claim every join in result { is_join(drawing, join) }
  claim every i in 0..result.size {
    every j in i..result.size { result[i].loops <= result[j].loops }
  }

  claim every gap: Point {
    change = Change { gap, choice: if drawing.choice_at(gap) is :cross { :turn } else { :cross } }
    if is_original(drawing.grid, gap)
        and count_loops(drawing.after(change)) < count_loops(drawing) {
      result.has(Move { change, loops: count_loops(drawing.after(change)) })
    }
  }

  loops = count_loops(drawing)
  moves(drawing).filter(move => move.loops < loops)
}

fn moves(drawing: Drawing) -> List<Move> {
  claim every move in result {
    is_original(drawing.grid, move.change.gap)
      and move.loops == count_loops(drawing.after(move.change))
  }

  originals(drawing.grid).map(gap => move_at(drawing, gap)).sorted_by(move => move.loops)
}

fn move_at(drawing: Drawing, gap: Point) -> Move {
  change = drawing.flip_at(gap)
  Move { change, loops: count_loops(drawing.after(change)) }
}

// ## When there's no join
// About one game in three gets to where no single change lowers the count.

const first_moves_to_try = 4

// A few moves that lower the count when they're all made. It's empty for a kolam that's one line.
pub fn detour(drawing: Drawing) -> List<Move> {
  // Each step gives the count once it and those before it have been made.
  claim every i, move in result {
    is_original(drawing.grid, move.change.gap)
      and move.loops == count_loops(drawing.after_all(result[..i + 1].map(it => it.change)))
  }

  // A test shows that `one_line` is one line on every grid there is.
  claim if count_loops(one_line(drawing.grid)) == 1 and count_loops(drawing) > 1 {
    result.last() is some(last) and last.loops < count_loops(drawing)
  }

  loops = count_loops(drawing)
  if loops == 1 { return [] }
  with_counts(drawing, plan_detour(drawing, loops))
}

// The hints are worked out afresh after each step. So the first step either opens a join that
// finishes the job, or leaves the count alone. Otherwise the next hint could be to take it back.
fn plan_detour(drawing: Drawing, loops: Int) -> List<Change> {
  claim is_way_down(drawing, result, loops)

  all_moves = moves(drawing)
  likeliest = all_moves[..min(all_moves.size, first_moves_to_try)].map(move => move.change)
  if two_steps(drawing, likeliest, loops) is some(pair) { return pair }

  // A step that heads for the known answer isn't undone by the next detour either.
  (answer, steps) = (one_line(drawing.grid), toward_one_line(drawing, loops))
  level = all_moves.filter(move => move.loops == loops).map(move => move.change)
  safe = level.filter(change => change.choice == answer.choice_at(change.gap))
  prove are_at_originals(drawing.grid, safe)
  if steps.first() is some(first) and safe.has(first) { return steps }
  if (steps.filter(step => safe.has(step)) + safe).first() is some(first) {
    prove is_original(drawing.grid, first.gap)
    rest = toward_one_line(drawing.after(first), loops)
    proof one_change(drawing, first)
    proof follows_on(drawing, [first], rest)
    return [first] + rest
  }

  // With a quarter turn, sometimes every way on starts by adding loops.
  two_steps(drawing, steps + all_moves.map(move => move.change), loops) else steps
}

// The first of `first_steps` that opens a join to fewer than `loops`, and that join.
fn two_steps(drawing: Drawing, first_steps: [Change], loops: Int) -> List<Change>? {
  claim if result is some(pair) and are_at_originals(drawing.grid, first_steps) {
    is_way_down(drawing, pair, loops)
  }

  for first in first_steps {
    if moves(drawing.after(first)).first() is some(second) and second.loops < loops {
      proof one_change(drawing, first)
      proof one_change(drawing.after(first), second.change)
      proof follows_on(drawing, [first], [second.change])
      return [first, second.change]
    }
  }

  none
}

// Makes the drawing more like a known answer, until it has fewer than `loops`. It starts with the
// gaps that are on or near the middle lines, since it's usually those that are in the way.
fn toward_one_line(drawing: Drawing, loops: Int) -> List<Change> {
  claim is_way_down(drawing, result, loops)

  answer = one_line(drawing.grid)
  var changes = List<Change>(), changed = copy drawing
  gaps = originals(drawing.grid).sorted_by(gap => min(gap.x.abs(), gap.y.abs()))
  for done, gap in gaps {
    invariant are_at_originals(drawing.grid, changes) and changed == drawing.after_all(changes)
    invariant every i in 0..done { changed.choice_at(gaps[i]) == answer.choice_at(gaps[i]) }
    invariant every point: Point {
      changed.choice_at(point) == drawing.choice_at(point)
        or changed.choice_at(point) == answer.choice_at(point)
    }

    if drawing.choice_at(gap) == answer.choice_at(gap) { continue }
    proof one_change(changed, drawing.flip_at(gap))
    proof follows_on(drawing, changes, [drawing.flip_at(gap)])
    changes.push(drawing.flip_at(gap))
    changed.choose(drawing.flip_at(gap))
    if count_loops(changed) < loops { return without_needless(drawing, changes, loops) }
  }

  proof is_settled_by_originals(changed, answer)
  changes
}

fn without_needless(drawing: Drawing, changes: [Change], loops: Int) -> List<Change> {
  proved require are_at_originals(drawing.grid, changes)
    and count_loops(drawing.after_all(changes)) < loops
  claim is_way_down(drawing, result, loops)

  var kept: List<Change> = changes
  for change in changes {
    invariant are_at_originals(drawing.grid, kept) and count_loops(drawing.after_all(kept)) < loops

    others = kept.filter(other => other != change)
    if count_loops(drawing.after_all(others)) < loops { kept = others }
  }

  kept
}

spec fn are_at_originals(grid: Grid, changes: [Change]) -> Bool {
  every change in changes { is_original(grid, change.gap) }
}

// These changes leave fewer than `loops`, provided that the known answer has fewer.
spec fn is_way_down(drawing: Drawing, changes: [Change], loops: Int) -> Bool {
  are_at_originals(drawing.grid, changes)
    and (count_loops(drawing.after_all(changes)) < loops
      or count_loops(one_line(drawing.grid)) >= loops)
}

fn with_counts(drawing: Drawing, changes: [Change]) -> List<Move> {
  List.filled_by(changes.size, i => Move {
    change: changes[i],
    loops: count_loops(drawing.after_all(changes[..i + 1])),
  })
}

// One way to draw this grid in one line. Its crossings link the dots into a comb or a pinwheel,
// and the line goes once round the outside of any such tree.
pub fn one_line(grid: Grid) -> Drawing {
  spine_row = if grid.rows % 2 == 1 { 0 } else { 1 - grid.rows }
  crossings = originals(grid).filter(gap => {
    if grid.symmetry is :quarter_turn { return is_in_row(grid, gap) }
    if grid.columns % 2 == 1 { return is_in_row(grid, gap) or gap.x == 0 }
    not is_in_row(grid, gap) or gap.y == spine_row
  })

  Drawing(grid, crossings)
}
