import ../../share/points { at, square }

test "a gap is named by its row or column, and the dots on either side" {
  expect gap_name(square(3, :mirror), at(1, -2)) == "row 1, between dots 2 and 3"
  expect gap_name(square(3, :mirror), at(2, -1)) == "column 3, between dots 1 and 2"
  diamond = Grid { shape: :diamond, columns: 5, rows: 5, symmetry: :mirror }
  expect gap_name(diamond, at(-1, 2)) == "row 4, between dots 1 and 2"
}

test "the arrow keys stop at the edge, and going down and up comes back" {
  grid = square(3, :mirror)
  expect gap_after(grid, at(-1, -2), "ArrowRight") == at(1, -2)
  expect gap_after(grid, at(-1, -2), each("ArrowLeft", "ArrowUp", "a")) is none
  expect gap_after(grid, at(-1, -2), "ArrowDown") == at(0, -1)
  expect gap_after(grid, at(0, -1), "ArrowUp") == at(-1, -2)
}
