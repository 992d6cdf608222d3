// What has been chosen at each of a grid's gaps.
import ./grid { Grid }
import ./points { Point, copies, is_gap, original, originals, point_count }

pub table Choice | label: Str {
  turn           | "Turn away"
  cross          | "Cross"
}

pub fn Choice.other(self) -> Choice {
  if self is :turn { :cross } else { :turn }
}

// A choice to make at a gap and its copies. It isn't a toggle, since a screen may be out of date.
pub data Change { gap: Point, choice: Choice }

// Only originals have a choice, so there's no way to write down a kolam that isn't symmetrical.
pub type Drawing { pub readonly grid: Grid, choices: List<Choice> }
  claim @choices.size == point_count

// The line turns away everywhere but at `crossings` and their copies.
pub fn Drawing.new(grid: Grid, crossings: [Point]) -> Drawing {
  claim result.grid == grid and crosses_just_at(result, crossings)

  var drawing = Drawing { grid, choices: List.filled(point_count, Choice.turn) }
  for done, gap in crossings {
    invariant drawing.grid == grid and crosses_just_at(drawing, crossings[..done])

    drawing.choose(Change { gap, choice: :cross })
  }

  drawing
}

pub spec fn crosses_just_at(drawing: Drawing, crossings: [Point]) -> Bool {
  every point: Point {
    (drawing.choice_at(point) is :cross)
      == (is_gap(drawing.grid, point) and any gap in crossings {
        original(drawing.grid.symmetry, gap) == original(drawing.grid.symmetry, point)
      })
  }
}

// At the grid's edge there's no gap, and the line always turns.
pub fn Drawing.choice_at(self, point: Point) -> Choice {
  if @choices[original(@grid.symmetry, point).number()] is :turn { return :turn }
  if is_gap(@grid, point) { :cross } else { :turn }
}

// The gap and all of its copies have the new choice, and nothing else is different.
pub spec fn is_changed_by(before: Drawing, after: Drawing, change: Change) -> Bool {
  after.grid == before.grid and every point: Point {
    if is_gap(before.grid, point) and copies(before.grid.symmetry, change.gap).has(point) {
      after.choice_at(point) == change.choice
    } else {
      after.choice_at(point) == before.choice_at(point)
    }
  }
}

pub fn Drawing.choose(edit self, change: Change) {
  claim is_changed_by(old self, self, change)

  @choices[original(@grid.symmetry, change.gap).number()] = change.choice
}

pub fn Drawing.after(self, change: Change) -> Drawing {
  claim is_changed_by(self, result, change)

  var changed = copy self
  changed.choose(change)
  changed
}

pub fn Drawing.after_all(self, changes: [Change]) -> Drawing {
  var changed = copy self
  for change in changes { changed.choose(change) }
  changed
}

// The change that would make the other choice at this gap.
pub fn Drawing.flip_at(self, gap: Point) -> Change {
  claim result.gap == gap and result.choice != @choice_at(gap)

  Change { gap, choice: @choice_at(gap).other() }
}

// The originals where the line crosses, from which `Drawing.new` makes this drawing again.
pub fn Drawing.crossings(self) -> List<Point> {
  originals(@grid).filter(gap => @choice_at(gap) is :cross)
}

pub proof fn is_symmetrical(drawing: Drawing, point: Point) {
  claim every other in copies(drawing.grid.symmetry, point) {
    drawing.choice_at(other) == drawing.choice_at(point)
  }
}
