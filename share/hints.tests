import random
import ./dividing { even_sections }
import ./grid { Grid }
import ./loops { count_by_algebra, random_drawing }
import ./points { all_grids, originals, square }
import ./starts { starting_drawing }

// A slow model of which joins may be suggested: the best first, and then in reading order.
fn open_by_algebra(drawing: Drawing) -> List<Move> {
  (gaps, loops) = (originals(drawing.grid), count_by_algebra(drawing))
  changes = gaps.map(gap => drawing.flip_at(gap))
  moves = changes.map(change => Move { change, loops: count_by_algebra(drawing.after(change)) })
  lower = moves.filter(move => move.loops < loops)
  remaining = lower.filter(join => {
    next = drawing.after(join.change)
    is_left_out = lower.any(other => other.loops < join.loops)
      and join.loops > 1
      and gaps.all(gap => count_by_algebra(next.after(next.flip_at(gap))) >= join.loops)
    not is_left_out
  })

  remaining.sorted_by(join => (join.loops, join.change.gap.y, join.change.gap.x))
}

fn expect_hints_as_in_model(drawing: Drawing, families: Size) {
  everyones = open_by_algebra(drawing)
  for section in even_sections(drawing.grid, families) + [[]] {
    hints = hints_for(drawing, section)
    expect hints.is_detour == everyones.is_empty() and hints.open == everyones
    if hints.is_detour { continue }

    own = everyones.filter(join => section.has(join.change.gap))
    best = if own.is_empty() { copy everyones } else { own }
    expect hints.listed == best[..min(best.size, 4)]
  }
}

test "a family is shown its four best open joins, or else the others'" (seed: u32) {
  set_time_limit(2m)
  expect_hints_as_in_model(random_drawing(seed), 1 + seed % 5)
}

fn all_drawings(grid: Grid) -> List<Drawing> {
  gaps = originals(grid)
  List.filled_by(1 << gaps.size, bits => {
    Drawing(grid, gaps.filter(gap => (bits >> (gaps.find(gap) else 0)) % 2 == 1))
  })
}

// Few random drawings have a join that's left out, and some of these do.
test "just the right joins are left out, in every drawing of a small grid" {
  set_time_limit(2m)
  four_by_three = Grid { shape: :rectangle, columns: 4, rows: 3, symmetry: :mirror }
  three_by_seven = Grid { shape: :rectangle, columns: 3, rows: 7, symmetry: :two_mirrors }
  drawings = all_drawings(each(square(5, :quarter_turn), three_by_seven, four_by_three))
  for drawing in drawings { expect_hints_as_in_model(drawing, 2) }
  expect drawings.any(drawing => hints_for(drawing, []).open != joins(drawing))
}

// Whether the hints lead from here to fewer than `loops`, whichever family goes next and whichever
// join it takes. They mustn't come back to a drawing that's on the `way` here.
fn always_gets_below(drawing: Drawing, loops: Int, way: [Drawing]) -> Bool {
  if count_loops(drawing) < loops { return true }
  if way.has(drawing) { return false }
  hints = hints_for(drawing, [])
  choices = if hints.is_detour { hints.listed[..1] } else { hints.open[..] }
  not choices.is_empty()
    and choices.all(move => always_gets_below(drawing.after(move.change), loops, way + [drawing]))
}

// Plays as the page does, with fresh hints after each change. Families take turns at random, and
// each takes any join that it's shown. Only a dead end can start a circle, so there it tries every
// way on.
fn hints_lead_to_one_line(start: Drawing, families: Size, seed: u32) -> Bool {
  sections = even_sections(start.grid, families)
  var drawing = copy start, rng = random.new(seed)
  while count_loops(drawing) > 1 {
    hints = hints_for(drawing, sections[rng.below(families)])
    if hints.is_detour and not always_gets_below(drawing, count_loops(drawing), []) { return false }
    drawing.choose(
      hints.listed[if hints.is_detour { 0 } else { rng.below(hints.listed.size) }].change
    )
  }

  true
}

test "following the hints one at a time ends in one line" (seed: u32) {
  set_time_limit(2m)
  expect hints_lead_to_one_line(random_drawing(seed), 1 + seed % 4, seed)
}

test "following the hints ends in one line from the default grid's tangles" (seed: u16) {
  set_time_limit(2m)
  grid = Grid { shape: :diamond, columns: 9, rows: 9, symmetry: :quarter_turn }
  expect hints_lead_to_one_line(starting_drawing(grid, :woven(seed)), 4, seed)
}

test "no drawing of a small grid sends the hints round in circles" {
  set_time_limit(2m)
  grid = each(all_grids(7).filter(it => originals(it).size <= 10))
  for seed, drawing in all_drawings(grid) {
    if joins(drawing).is_empty() { expect hints_lead_to_one_line(drawing, 2, u32(seed)) }
  }
}

// `picture` is the grid's top left, with an o for each dot and an x for each crossing.
pub fn drawn_as(grid: Grid, picture: Str) -> Drawing {
  (rows, left, top) = (picture.lines(), 1 - grid.columns, 1 - grid.rows)
  Drawing(grid, originals(grid).filter(gap => rows[gap.y - top][gap.x - left] == 'x'))
}

// The detour here once went by 4, 5 and 3 loops, and the best join after its first step undid that.
test "a long detour doesn't begin with a step that the next hint takes back" {
  set_time_limit(2m)
  picture = """
    oxo.oxo.o
    x.x.x...x
    o.oxoxoxo
    x...x.x.x
    o.oxoxo.o
    x.x.x.x.x
    o.oxo.oxo
    x...x...x
    oxo.oxoxo
    x.x.x....
    oxo.oxo.o
    x.x.x.x.x
    oxo.oxoxo
    x.x.x.x.x
    o.o.oxo.o
    """

  stuck = drawn_as(Grid { shape: :rectangle, columns: 9, rows: 8, symmetry: :mirror }, picture)
  expect count_loops(stuck) == 2 and joins(stuck).is_empty()
  expect hints_lead_to_one_line(stuck, 1, 0)
}

test "a detour that has to add loops wins them back with its next step" {
  set_time_limit(2m)
  picture = """
    oxoxoxoxo.o
    ......x....
    oxoxoxoxoxo
    x.x...x.x..
    o.o.o.oxo.o
    x.x.x.x.x..
    o.o.oxoxoxo
    x...x.x.x..
    oxo.o.oxoxo
    x...x.x....
    oxo.o.o.o.o
    """

  stuck = drawn_as(square(11, :quarter_turn), picture)
  expect count_loops(stuck) == 3
  expect hints_for(stuck, []).listed.map(move => move.loops) == [5, 1]
}
