test "a grid that could never become one line is refused" {
  expect grid_problem(:diamond, 6, 6, :mirror) is not none
  expect grid_problem(:diamond, 5, 7, :mirror) is not none
  expect grid_problem(:rectangle, 5, 7, :quarter_turn) is not none
  expect grid_problem(:rectangle, 4, 4, each(:quarter_turn, :two_mirrors, :half_turn)) is not none
}

test "other grids are accepted" {
  expect grid_problem(each(Shape.all), 5, 5, each(Symmetry.all)) is none
  expect grid_problem(:rectangle, 4, 5, each(:mirror, :two_mirrors, :half_turn)) is none
  expect grid_problem(:rectangle, 4, 6, :mirror) is none
}
