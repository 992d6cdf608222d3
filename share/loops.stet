// Following the line round, to find a drawing's loops.
part tracks

import ./drawing { Drawing }
import ./grid { Grid }
import ./points { is_gap, original }
import ./strands { Step, Strand, next_step, retraces, strand_count, strands }

pub type Loop = List<Step>

// Each loop is a closed walk along the line, and between them they use every strand exactly once.
// So none is missed, split or counted twice.
pub fn find_loops(drawing: Drawing) -> List<Loop> {
  claim every found in result { is_closed_walk(drawing, found) }
  claim every strand: Strand {
    uses_in_all(result, strand) == Int(strand.is_on(drawing.grid))
  }

  claim terminates

  var loops = List<Loop>(), is_used = List.filled(strand_count, false)
  all_strands = strands(drawing.grid)
  for done, strand in all_strands {
    invariant is_used.size == strand_count and has_no_loose_ends(drawing, is_used)
    invariant every found in loops { is_closed_walk(drawing, found) }
    invariant every other: Strand { uses_in_all(loops, other) == Int(is_used[other.number()]) }
    invariant every other: Strand {
      if is_used[other.number()] { other.is_on(drawing.grid) }
    }

    invariant every i in 0..done { is_used[all_strands[i].number()] }

    if is_used[strand.number()] { continue }
    loops.push(walk_from(drawing, Step { strand, is_clockwise: true }, edit is_used))
  }

  loops
}

pub fn count_loops(drawing: Drawing) -> Int { find_loops(drawing).size }

// Follows the line until it's back at `start`, and marks the strands that it passes.
fn walk_from(drawing: Drawing, start: Step, edit is_used: List<Bool>) -> Loop {
  proved require is_used.size == strand_count and has_no_loose_ends(drawing, is_used)
  proved require start.strand.is_on(drawing.grid) and not is_used[start.strand.number()]
  claim is_used.size == strand_count and has_no_loose_ends(drawing, is_used)
  claim is_closed_walk(drawing, result) and is_used[start.strand.number()]
  claim every strand: Strand {
    Int(is_used[strand.number()]) == Int((old is_used)[strand.number()]) + uses(result, strand)
  }

  var walk = Loop(), step = start
  loop {
    invariant is_used.size == strand_count
    invariant step.strand.is_on(drawing.grid) and not is_used[step.strand.number()]
    invariant leads_to(drawing, walk, step)
    invariant if walk.is_empty() {
      step == start
    } else {
      walk[0] == start
        and is_used[start.strand.number()]
        and is_used[next_step(drawing, step.reversed()).strand.number()]
    }

    invariant every strand: Strand {
      Int(is_used[strand.number()]) == Int((old is_used)[strand.number()]) + uses(walk, strand)
    }

    // The only loose ends are this walk's own two.
    invariant every other: Step {
      if other.strand.is_on(drawing.grid) and is_used[other.strand.number()] {
        is_used[next_step(drawing, other).strand.number()]
          or next_step(drawing, other) == step
          or other == start.reversed()
      }
    }

    decreases is_used.count(it => not it)

    proof retraces(drawing, step)
    is_used[step.strand.number()] = true
    walk.push(step)
    step = next_step(drawing, step)
    if step == start { return walk }
  }
}

// ## What the claims mean

// Each step follows from the one before, and `after` follows from the last.
spec fn leads_to(drawing: Drawing, walk: [Step], after: Step) -> Bool {
  every i, step in walk {
    step.strand.is_on(drawing.grid)
      and next_step(drawing, step) == if i + 1 < walk.size { walk[i + 1] } else { after }
  }
}

spec fn is_closed_walk(drawing: Drawing, walk: [Step]) -> Bool {
  walk.size > 0 and leads_to(drawing, walk, walk[0])
}

spec fn uses(walk: [Step], strand: Strand) -> Int { walk.count(step => step.strand == strand) }

spec fn uses_in_all(loops: [Loop], strand: Strand) -> Int { loops.sum(walk => uses(walk, strand)) }

// A strand that's used only leads to others that are.
spec fn has_no_loose_ends(drawing: Drawing, is_used: [Bool]) -> Bool {
  require is_used.size == strand_count

  every step: Step {
    if step.strand.is_on(drawing.grid) and is_used[step.strand.number()] {
      is_used[next_step(drawing, step).strand.number()]
    }
  }
}
