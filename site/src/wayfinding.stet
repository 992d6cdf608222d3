// Naming a gap, and moving among them by the arrow keys.
import ../../share/grid { Grid }
import ../../share/points { Point, gaps, has_dot, is_in_row }

// Such as "row 2, between dots 1 and 2". Dots are counted from the start of that row or column.
pub fn gap_name(grid: Grid, gap: Point) -> Text {
  var before = 0
  if is_in_row(grid, gap) {
    for x in -grid.columns..gap.x { before += Int(has_dot(grid, x, gap.y)) }
    return "row {(gap.y + grid.rows + 1) / 2}, between dots {before} and {before + 1}"
  }

  for y in -grid.rows..gap.y { before += Int(has_dot(grid, gap.x, y)) }
  "column {(gap.x + grid.columns + 1) / 2}, between dots {before} and {before + 1}"
}

// Gaps lie as the black squares of a chessboard do. So left and right go along a row of them, and
// up and down go to the nearest in the next row, which reaches them all.
pub fn gap_after(grid: Grid, from: Point, key: Str) -> Point? {
  all = gaps(grid)
  match key {
    "ArrowLeft" => all.last_where(gap => gap < from and gap.y == from.y)
    "ArrowRight" => all.first_where(gap => gap > from and gap.y == from.y)
    "ArrowUp" | "ArrowDown" => {
      y = from.y + if key == "ArrowUp" { -1 } else { 1 }

      // Two are equally near, and taking them by turns keeps the focus from drifting sideways.
      x = from.x + if is_in_row(grid, from) { 1 } else { -1 }
      all.filter(gap => gap.y == y).min_by(gap => (gap.x - x).abs())
    }
    else => none
  }
}
