// Where a grid's dots and gaps are, and which gaps are copies of each other.
import ./grid { Grid, Symmetry }

pub type Coordinate = Int where -15 <= it <= 15

// The grid's middle is at (0, 0), and y runs down. Neighboring dots are 2 apart, so the gap between
// them is a point too.
pub data Point { x: Coordinate, y: Coordinate }

pub Point is Ordered

pub const point_count = 1024

// Each point has its own number, for use as an index or a key.
pub fn Point.number(self) -> Int {
  claim 0 <= result < point_count

  (@y + 16) * 32 + @x + 16
}

// The point that has this number, if there is one.
pub fn Point.numbered(number: Int) -> Point? {
  claim every point: Point { (result == point) == (point.number() == number) }

  Point { x: try Coordinate.of(number % 32 - 16), y: try Coordinate.of(number / 32 - 16) }
}

pub proof fn numbers_differ(point: Point, other: Point) {
  claim (point.number() == other.number()) == (point == other)
}

pub fn has_dot(grid: Grid, x: Int, y: Int) -> Bool {
  x.abs() < grid.columns
    and y.abs() < grid.rows
    and (x + grid.columns) % 2 == 1
    and (y + grid.rows) % 2 == 1
    and (grid.shape is :rectangle or x.abs() + y.abs() < grid.columns)
}

// Whether this point has a dot to its left and its right.
pub fn is_in_row(grid: Grid, point: Point) -> Bool {
  has_dot(grid, point.x - 1, point.y) and has_dot(grid, point.x + 1, point.y)
}

// Whether this point has a dot above and below it.
fn is_in_column(grid: Grid, point: Point) -> Bool {
  has_dot(grid, point.x, point.y - 1) and has_dot(grid, point.x, point.y + 1)
}

pub fn is_gap(grid: Grid, point: Point) -> Bool {
  is_in_row(grid, point) or is_in_column(grid, point)
}

// In reading order, as are the lists below.
pub fn dots(grid: Grid) -> List<Point> {
  claim every point: Point { result.has(point) == has_dot(grid, point.x, point.y) }

  points_of(grid).filter(it => has_dot(grid, it.x, it.y))
}

pub fn gaps(grid: Grid) -> List<Point> { points_of(grid).filter(it => is_gap(grid, it)) }

// One gap from each set of copies. Choices and sections are only kept for these.
pub fn originals(grid: Grid) -> List<Point> {
  claim every point: Point { result.has(point) == is_original(grid, point) }

  points_of(grid).filter(it => is_original(grid, it))
}

pub fn is_original(grid: Grid, point: Point) -> Bool {
  is_gap(grid, point) and original(grid.symmetry, point) == point
}

pub fn is_original_number(grid: Grid, number: Int) -> Bool {
  Point.numbered(number) is some(point) and is_original(grid, point)
}

fn points_of(grid: Grid) -> List<Point> {
  claim every point: Point {
    if is_within(grid, point) { result.has(point) }
  }

  var points = List<Point>()
  for y in 1 - grid.rows..grid.rows {
    invariant every point: Point {
      if is_within(grid, point) and point.y < y { points.has(point) }
    }

    for x in 1 - grid.columns..grid.columns {
      invariant every point: Point {
        if is_within(grid, point) and (point.y, point.x) < (y, x) { points.has(point) }
      }

      points.push(Point { x, y })
    }
  }

  points
}

spec fn is_within(grid: Grid, point: Point) -> Bool {
  point.x.abs() < grid.columns and point.y.abs() < grid.rows
}

// All the points that the symmetry takes this one to, including itself. One that's on a mirror or
// in the middle comes more than once.
pub fn copies(symmetry: Symmetry, point: Point) -> List<Point> {
  Point { x, y } = point
  opposite = Point { x: -x, y: -y }
  match symmetry {
    :mirror => [point, Point { x: -x, y }]
    :half_turn => [point, opposite]
    :two_mirrors => [point, Point { x: -x, y }, opposite, Point { x, y: -y }]
    :quarter_turn => [point, Point { x: -y, y: x }, opposite, Point { x: y, y: -x }]
  }
}

// The copy that stands for them all. It's in the left half, or else in the top left quarter.
pub fn original(symmetry: Symmetry, point: Point) -> Point {
  claim copies(symmetry, point).has(result)

  Point { x, y } = point
  (left, up) = (-x.abs(), -y.abs())
  match symmetry {
    :mirror => Point { x: left, y }
    :half_turn => if x < 0 or (x == 0 and y <= 0) { point } else { Point { x: -x, y: -y } }
    :two_mirrors => Point { x: left, y: up }
    :quarter_turn => {
      is_upright = (x < 0 and y <= 0) or (x > 0 and y >= 0)
      if is_upright { Point { x: left, y: up } } else { Point { x: up, y: left } }
    }
  }
}

// Two points have the same original exactly when they're copies, and a gap's copies are gaps.
pub proof fn copies_share_an_original(grid: Grid, point: Point, other: Point) {
  claim copies(grid.symmetry, point).has(other)
    == (original(grid.symmetry, point) == original(grid.symmetry, other))
  claim if copies(grid.symmetry, point).has(other) { is_gap(grid, point) == is_gap(grid, other) }
}
