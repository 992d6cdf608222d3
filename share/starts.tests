import ./points { all_grids, square }

test "no kolam starts out finished" (start: Start) {
  for grid in all_grids(5) { expect count_loops(starting_drawing(grid, start)) > 1 }
}

test "a weave depends only on its seed" {
  grid = square(7, :quarter_turn)
  expect starting_drawing(grid, :woven(1)) == starting_drawing(grid, :woven(1))
  expect starting_drawing(grid, :woven(1)) != starting_drawing(grid, :woven(2))
}
