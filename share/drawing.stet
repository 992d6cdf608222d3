// What has been chosen at each of a grid's gaps.
import ./grid { Grid }
import ./points {
  Point, copies, is_gap, is_original, is_original_number, original, originals, point_count,
}

pub table Choice | label: Str {
  turn           | "Turn away"
  cross          | "Cross"
}

pub fn Choice.other(self) -> Choice {
  if self is :turn { :cross } else { :turn }
}

// A choice to make at a gap and its copies. It isn't a toggle, since a screen may be out of date.
pub data Change { gap: Point, choice: Choice }

// Only originals have a choice, so there's no way to write down a kolam that isn't symmetrical.
pub type Drawing { pub readonly grid: Grid, choices: List<Choice> }
  claim @choices.size == point_count
  claim every number, choice in @choices { choice is :turn or is_original_number(@grid, number) }

// The line turns away everywhere but at `crossings` and their copies.
pub fn Drawing.new(grid: Grid, crossings: [Point]) -> Drawing {
  claim result.grid == grid and crosses_just_at(result, crossings)

  var drawing = Drawing { grid, choices: List.filled(point_count, Choice.turn) }
  for done, gap in crossings {
    invariant drawing.grid == grid and crosses_just_at(drawing, crossings[..done])

    drawing.choose(Change { gap, choice: :cross })
  }

  drawing
}

pub spec fn crosses_just_at(drawing: Drawing, crossings: [Point]) -> Bool {
  every point: Point {
    (drawing.choice_at(point) is :cross)
      == (is_gap(drawing.grid, point) and any gap in crossings {
        original(drawing.grid.symmetry, gap) == original(drawing.grid.symmetry, point)
      })
  }
}

// At the grid's edge there's no gap, and the line always turns.
pub fn Drawing.choice_at(self, point: Point) -> Choice {
  if @choices[original(@grid.symmetry, point).number()] is :turn { return :turn }
  if is_gap(@grid, point) { :cross } else { :turn }
}

// The choice at the original that has this number, and so at its copies.
pub fn Drawing.choice_numbered(self, number: Int) -> Choice {
  require 0 <= number < point_count
  claim every point: Point {
    if original(@grid.symmetry, point).number() == number { result == @choice_at(point) }
  }

  @choices[number]
}

// The gap and all of its copies have the new choice, and nothing else is different.
pub spec fn is_changed_by(before: Drawing, after: Drawing, change: Change) -> Bool {
  after.grid == before.grid and every point: Point {
    if is_gap(before.grid, point) and copies(before.grid.symmetry, change.gap).has(point) {
      after.choice_at(point) == change.choice
    } else {
      after.choice_at(point) == before.choice_at(point)
    }
  }
}

pub fn Drawing.choose(edit self, change: Change) {
  claim is_changed_by(old self, self, change)

  if not is_gap(@grid, change.gap) { return }
  @choices[original(@grid.symmetry, change.gap).number()] = change.choice
}

pub fn Drawing.after(self, change: Change) -> Drawing {
  claim is_changed_by(self, result, change)

  var changed = copy self
  changed.choose(change)
  changed
}

// Each gap has the choice of the last change to it or to a copy, or else the one that it had.
pub spec fn is_changed_by_all(before: Drawing, after: Drawing, changes: [Change]) -> Bool {
  after.grid == before.grid and every point: Point {
    after.choice_at(point) == choice_after(before, changes, point)
  }
}

pub spec fn choice_after(drawing: Drawing, changes: [Change], point: Point) -> Choice {
  last = changes.last() else return drawing.choice_at(point)
  is_hit = is_gap(drawing.grid, point) and copies(drawing.grid.symmetry, last.gap).has(point)
  if is_hit { last.choice } else { choice_after(drawing, changes[..changes.size - 1], point) }
}

pub fn Drawing.after_all(self, changes: [Change]) -> Drawing {
  claim is_changed_by_all(self, result, changes)
  claim if changes.is_empty() { result == self }

  var changed = copy self
  for change in changes { changed.choose(change) }

  changed
}

// Whether these are just the changes from one drawing to the other, each at its original gap.
pub fn is_difference(changes: [Change], before: Drawing, after: Drawing) -> Bool {
  are_real = changes.all(change => {
    is_original(before.grid, change.gap)
      and change.choice == after.choice_at(change.gap)
      and change.choice != before.choice_at(change.gap)
  })

  are_real and before.grid == after.grid and originals(before.grid).all(gap => {
    before.choice_at(gap) == after.choice_at(gap)
      or changes.has(Change { gap, choice: after.choice_at(gap) })
  })
}

// The changes that turn one drawing into the other.
pub fn differences(before: Drawing, after: Drawing) -> List<Change> {
  claim if before.grid == after.grid { result.is_empty() == (before == after) }
  claim if before.grid == after.grid { is_difference(result, before, after) }

  changed = originals(before.grid).filter(gap => before.choice_at(gap) != after.choice_at(gap))
  proof if changed.is_empty() and before.grid == after.grid {
    is_settled_by_originals(before, after)
  }

  changed.map(gap => before.flip_at(gap))
}

// The change that would make the other choice at this gap.
pub fn Drawing.flip_at(self, gap: Point) -> Change {
  claim result.gap == gap and result.choice != @choice_at(gap)

  Change { gap, choice: @choice_at(gap).other() }
}

// The originals where the line crosses, from which `Drawing.new` makes this drawing again.
pub fn Drawing.crossings(self) -> List<Point> {
  claim every point: Point {
    result.has(point) == (is_original(@grid, point) and @choice_at(point) is :cross)
  }

  originals(@grid).filter(gap => @choice_at(gap) is :cross)
}

pub proof fn is_symmetrical(drawing: Drawing, point: Point) {
  claim every other in copies(drawing.grid.symmetry, point) {
    drawing.choice_at(other) == drawing.choice_at(point)
  }
}

// So two drawings that look alike have the same loops, however each was arrived at.
pub proof fn is_settled_by_originals(drawing: Drawing, other: Drawing) {
  require drawing.grid == other.grid
  require every gap: Point {
    if is_original(drawing.grid, gap) { drawing.choice_at(gap) == other.choice_at(gap) }
  }

  claim drawing == other
}

// The page gets a drawing as its crossings.
pub proof fn is_rebuilt_from_crossings(drawing: Drawing) {
  claim Drawing(drawing.grid, drawing.crossings()) == drawing

  is_settled_by_originals(Drawing(drawing.grid, drawing.crossings()), drawing)
}

// Changes can be made all at once, or a few at a time. A proof's lists have no limit, but
// `after_all` is ordinary code, and can only be given one that a program could hold. So the test of
// their size leaves out no real case.
pub proof fn follows_on(drawing: Drawing, earlier: [Change], later: [Change]) {
  claim if earlier.size + later.size <= Size.max_items() {
    drawing.after_all(earlier + later) == drawing.after_all(earlier).after_all(later)
  }

  if earlier.size + later.size > Size.max_items() { return }
  between = drawing.after_all(earlier)
  prove every point: Point {
    choice_after(drawing, earlier + later, point) == choice_after(between, later, point)
  } by {
    follows_on_at(drawing, between, earlier, later, point)
  }
}

proof fn follows_on_at(
  drawing: Drawing,
  between: Drawing,
  earlier: [Change],
  later: [Change],
  point: Point,
) {
  require is_changed_by_all(drawing, between, earlier)
  claim choice_after(drawing, earlier + later, point) == choice_after(between, later, point)

  if later.size > 0 {
    follows_on_at(drawing, between, earlier, later[..later.size - 1], point)
  }
}

pub proof fn one_change(drawing: Drawing, change: Change) {
  claim drawing.after_all([change]) == drawing.after(change)
}
