import random
import ./dividing { even_sections }
import ./grid { Grid }
import ./loops { count_by_algebra, random_drawing }
import ./points { all_grids, originals, square }
import ./starts { starting_drawing }

// The counts that this section's joins would leave, lowest first.
fn counts_by_algebra(drawing: Drawing, section: [Point]) -> List<Int> {
  loops = count_by_algebra(drawing)
  counts = section.map(gap => count_by_algebra(drawing.after(drawing.flip_at(gap))))
  counts.filter(count => count < loops).sorted()
}

test "a family is shown its four best joins, or else the others'" (seed: u32) {
  set_time_limit(2m)
  drawing = random_drawing(seed)
  everyones = counts_by_algebra(drawing, originals(drawing.grid))
  for section in even_sections(drawing.grid, 1 + seed % 5) + [[]] {
    (hints, own) = (hints_for(drawing, section), counts_by_algebra(drawing, section))
    expect hints.is_detour == everyones.is_empty()
    expect hints.all_joins.map(join => join.loops) == everyones
    if hints.is_detour { continue }

    best = if own.is_empty() { copy everyones } else { copy own }
    expect hints.listed.map(join => join.loops) == best[..min(best.size, 4)]
    expect Set.of(hints.listed.map(join => join.change.gap)).size == hints.listed.size
    for join in hints.listed {
      expect count_by_algebra(drawing.after(join.change)) == join.loops
      expect section.has(join.change.gap) == not own.is_empty()
    }
  }
}

// Whether the hints lead from here to fewer than `loops`, whichever family goes next and whichever
// join it takes. They mustn't come back to a drawing that's on the `way` here.
fn always_gets_below(drawing: Drawing, loops: Int, way: [Drawing]) -> Bool {
  if count_loops(drawing) < loops { return true }
  if way.has(drawing) { return false }
  hints = hints_for(drawing, [])
  choices = if hints.is_detour { hints.listed[..1] } else { hints.all_joins[..] }
  not choices.is_empty()
    and choices.all(move => always_gets_below(drawing.after(move.change), loops, way + [drawing]))
}

// Plays as the page does, with fresh hints after each change. Families take turns at random, and
// each takes any join that it's shown. Only a dead end can start a circle, so there it tries every
// way on.
fn hints_lead_to_one_line(start: Drawing, families: Size, seed: u32) -> Bool {
  sections = even_sections(start.grid, families)
  var drawing = copy start, rng = random.new(seed)
  while count_loops(drawing) > 1 {
    hints = hints_for(drawing, sections[rng.below(families)])
    if hints.is_detour and not always_gets_below(drawing, count_loops(drawing), []) { return false }
    drawing.choose(
      hints.listed[if hints.is_detour { 0 } else { rng.below(hints.listed.size) }].change
    )
  }

  true
}

test "following the hints one at a time ends in one line" (seed: u32) {
  set_time_limit(2m)
  expect hints_lead_to_one_line(random_drawing(seed), 1 + seed % 4, seed)
}

test "following the hints ends in one line from the default grid's tangles" (seed: u16) {
  set_time_limit(2m)
  grid = Grid { shape: :diamond, columns: 9, rows: 9, symmetry: :quarter_turn }
  expect hints_lead_to_one_line(starting_drawing(grid, :woven(seed)), 4, seed)
}

test "no drawing of a small grid sends the hints round in circles" {
  set_time_limit(2m)
  grid = each(all_grids(7).filter(it => originals(it).size <= 10))
  gaps = originals(grid)
  for bits in 0..(1 << gaps.size) {
    drawing = Drawing(grid, gaps.filter(gap => (bits >> (gaps.find(gap) else 0)) % 2 == 1))
    if joins(drawing).is_empty() { expect hints_lead_to_one_line(drawing, 2, u32(bits)) }
  }
}

// `picture` is the grid's top left, with an o for each dot and an x for each crossing.
fn drawn_as(grid: Grid, picture: Str) -> Drawing {
  (rows, left, top) = (picture.lines(), 1 - grid.columns, 1 - grid.rows)
  Drawing(grid, originals(grid).filter(gap => rows[gap.y - top][gap.x - left] == 'x'))
}

// The detour here once went by 4, 5 and 3 loops, and the best join after its first step undid that.
test "a long detour doesn't begin with a step that the next hint takes back" {
  set_time_limit(2m)
  picture = """
    oxo.oxo.o
    x.x.x...x
    o.oxoxoxo
    x...x.x.x
    o.oxoxo.o
    x.x.x.x.x
    o.oxo.oxo
    x...x...x
    oxo.oxoxo
    x.x.x....
    oxo.oxo.o
    x.x.x.x.x
    oxo.oxoxo
    x.x.x.x.x
    o.o.oxo.o
    """

  stuck = drawn_as(Grid { shape: :rectangle, columns: 9, rows: 8, symmetry: :mirror }, picture)
  expect count_loops(stuck) == 2 and joins(stuck).is_empty()
  expect hints_lead_to_one_line(stuck, 1, 0)
}

test "a detour that has to add loops wins them back with its next step" {
  set_time_limit(2m)
  picture = """
    oxoxoxoxo.o
    ......x....
    oxoxoxoxoxo
    x.x...x.x..
    o.o.o.oxo.o
    x.x.x.x.x..
    o.o.oxoxoxo
    x...x.x.x..
    oxo.o.oxoxo
    x...x.x....
    oxo.o.o.o.o
    """

  stuck = drawn_as(square(11, :quarter_turn), picture)
  expect count_loops(stuck) == 3
  expect hints_for(stuck, []).listed.map(move => move.loops) == [5, 1]
}
