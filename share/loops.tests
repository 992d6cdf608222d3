import random
import ./grid { Grid }
import ./points { all_grids, at, dots, gaps, is_in_row, originals, square }

// A drawing of any grid up to 8 dots each way, with few, some or many crossings.
pub fn random_drawing(seed: u32) -> Drawing {
  var rng = random.new(seed)
  grids = all_grids(8)
  (grid, density) = (grids[rng.below(grids.size)], rng.below(11))
  Drawing(grid, originals(grid).filter(_ => rng.below(10) < density))
}

// Counts loops without following the line. Join two dots wherever the line crosses between them,
// and there are as many loops as that graph's Laplacian has nullity, modulo 2.
pub fn count_by_algebra(drawing: Drawing) -> Int {
  all_dots = dots(drawing.grid)
  var rows = List.filled(all_dots.size, List.filled(all_dots.size, false))
  for gap in gaps(drawing.grid).filter(gap => drawing.choice_at(gap) is :cross) {
    (dx, dy) = if is_in_row(drawing.grid, gap) { (1, 0) } else { (0, 1) }
    pair = [-1, 1].filter_map(side => all_dots.find(at(gap.x + side * dx, gap.y + side * dy)))
    for a in pair {
      for b in pair { rows[a][b] = not rows[a][b] }
    }
  }

  for column in 0..all_dots.size {
    pivot = rows.swap_remove(rows.find_where(row => row[column]) else continue)
    for edit row in rows {
      if row[column] { row = List.filled_by(row.size, i => row[i] != pivot[i]) }
    }
  }

  rows.size
}

test "with no crossings, each dot has a ring of its own" {
  expect find_loops(Drawing(square(3, :mirror), [])).map(ring => ring.size) == List.filled(9, 4)
}

test "with crossings everywhere, a rectangle has as many loops as its sides' common divisor" {
  (columns, rows, divisor) = each((3, 4, 1), (4, 6, 2), (5, 5, 5), (15, 9, 3), (15, 15, 15))
  grid = Grid { shape: :rectangle, columns, rows, symmetry: :mirror }
  expect count_loops(Drawing(grid, gaps(grid))) == divisor
  expect count_on_tracks(Drawing(grid, gaps(grid)), Tracks(grid)) == divisor
}

test "a crossing and its three copies join eight rings in pairs" {
  expect count_loops(Drawing(square(3, :quarter_turn), [at(-1, -2)])) == 5
}

test "following the line gives the same count as algebra does" (seed: u32) {
  drawing = random_drawing(seed)
  expect count_loops(drawing) == count_by_algebra(drawing)
  expect count_on_tracks(drawing, Tracks(drawing.grid)) == count_by_algebra(drawing)
}
