// The kolam that the scenes about proposals and taking back begin with: Iyer, Rao, Nair and Das, at
// a dead end of 3 loops.
import ../share/drawing { Change }
import ../share/points { Point, at, square }
import ./test_kolam { TestKolam, new_kolam }

// `row(1, 2)` is the gap in row 1 between dots 2 and 3.
pub fn row(number: Int, dot: Int) -> Point { at(2 * dot - 5, 2 * number - 6) }
pub fn column(number: Int, dot: Int) -> Point { at(2 * number - 6, 2 * dot - 5) }

pub fn cross(gap: Point) -> Change { Change { gap, choice: :cross } }
pub fn turn(gap: Point) -> Change { Change { gap, choice: :turn } }

// The first step is Iyer's, and the second is Das's.
pub const detour: List<Change> = [turn(row(1, 1)), cross(row(3, 2))]

// What the page calls the detour's two gaps, and the rest of Das's section. Das can also finish the
// line alone, by crossing `das_step` and `das_other`.
pub const iyers_step = "row 1, between dots 1 and 2"
pub const das_step = "row 3, between dots 2 and 3"
pub const das_other = "row 2, between dots 2 and 3"
pub const das_spare = "column 2, between dots 2 and 3"

// Iyer's, Rao's and Nair's saves are numbers 1, 2 and 3.
pub fn new_dead_end(iyer_called: Str? = none) -> TestKolam {
  kolam = new_kolam(4, square(5, :quarter_turn), iyer_called: iyer_called)
  kolam.flip(kolam.iyer(), [row(1, 1), column(1, 1)])
  kolam.flip(kolam.rao(), [row(1, 2), column(2, 1)])
  kolam.flip(kolam.nair(), [row(3, 1), column(1, 2)])
  TestKolam { ..kolam, first_saves: 3 }
}
