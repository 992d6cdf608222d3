import ../../share/loops { count_loops }

test "the kolam on the welcome page is one line" {
  expect count_loops(Drawing(sample_grid, sample_crossings)) == 1
}
