// The kolam that most scenes begin with: a small one of plain rings, for Iyer and Rao.
import ../share/grid { Grid }
import ../share/points { at }
import ./test_kolam { TestKolam, new_kolam }

// Nine dots. The Iyers get the gaps at (-1, -2), (-2, -1) and (0, -1), and the Raos get those at
// (-1, 0), (-2, 1), (0, 1) and (-1, 2).
pub const small_grid = Grid { shape: :rectangle, columns: 3, rows: 3, symmetry: :mirror }

// What the page calls a gap of the Iyers', its copy, and a gap of the Raos'.
pub const top_left = "row 1, between dots 1 and 2"
pub const top_right = "row 1, between dots 2 and 3"
pub const bottom_left = "row 3, between dots 1 and 2"

pub fn new_street(grid: Grid = small_grid) -> TestKolam { new_kolam(2, grid) }

// Makes the small grid one line. The Iyers join the top row to the middle dot, and the Raos do the
// rest.
pub fn finish(street: TestKolam) {
  street.flip(street.iyer(), [at(-1, -2), at(0, -1)])
  street.flip(street.rao(), [at(-1, 0), at(0, 1), at(-1, 2)])
}
