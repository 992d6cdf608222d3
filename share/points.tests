import ./grid { Shape, grid_problem }

// Every grid that an organizer can choose, up to this many dots each way.
pub fn all_grids(most: Int) -> List<Grid> {
  var grids = List<Grid>()
  for shape in Shape.all {
    for symmetry in Symmetry.all {
      for columns in 3..=most {
        for rows in 3..=most {
          if grid_problem(shape, columns, rows, symmetry) is none {
            grids.push(Grid { shape, columns, rows, symmetry })
          }
        }
      }
    }
  }

  grids
}

pub fn square(size: Int, symmetry: Symmetry) -> Grid {
  Grid { shape: :rectangle, columns: size, rows: size, symmetry }
}

pub fn at(x: Int, y: Int) -> Point { Point { x, y } }

test "a rectangle has a gap between each pair of neighbors" {
  grid = Grid { shape: :rectangle, columns: 4, rows: 3, symmetry: :mirror }
  expect dots(grid).size == 12 and gaps(grid).size == 3 * 3 + 4 * 2
  expect dots(grid)[0] == at(-3, -2) and gaps(grid)[0] == at(-2, -2)
}

test "a diamond's rows have 1, 3, 5, 3 and 1 dots" {
  grid = Grid { shape: :diamond, columns: 5, rows: 5, symmetry: :quarter_turn }
  expect [-4, -2, 0, 2, 4].map(y => dots(grid).count(dot => dot.y == y)) == [1, 3, 5, 3, 1]
  expect gaps(grid).size == 16
}

test "a gap on a mirror has fewer copies, so there are more originals" {
  expect originals(square(3, :quarter_turn)) == [at(-1, -2), at(-2, -1), at(-1, 0)]
  expect originals(square(3, :two_mirrors)) == [at(-1, -2), at(-2, -1), at(0, -1), at(-1, 0)]
  expect originals(square(3, :half_turn)).size == 6 and originals(square(3, :mirror)).size == 7
}

test "the originals and their copies are all the gaps" {
  for grid in all_grids(7) {
    copied = Set.of(originals(grid).flat_map(gap => copies(grid.symmetry, gap)))
    expect copied.size == gaps(grid).size and gaps(grid).all(gap => copied.has(gap))
  }
}
