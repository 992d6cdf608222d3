// How the line moves. Four strands go round each dot, one past each corner, and each ends in a gap
// or at the edge of the grid. There the line either turns on round the same dot, or crosses to the
// next dot and goes round that the other way.
import ./drawing { Choice, Drawing }
import ./grid { Grid }
import ./points { Point, dots, has_dot, point_count }

pub data Strand { dot: Point, is_east: Bool, is_south: Bool }

pub const strand_count = 4 * point_count

pub fn Strand.number(self) -> Int {
  claim 0 <= result < strand_count

  4 * @dot.number() + 2 * Int(@is_east) + Int(@is_south)
}

pub fn Strand.is_on(self, grid: Grid) -> Bool { has_dot(grid, @dot.x, @dot.y) }

// Going along a strand, one way or the other.
pub data Step { strand: Strand, is_clockwise: Bool }

pub fn Step.reversed(self) -> Step { Step { strand: @strand, is_clockwise: not @is_clockwise } }

pub fn Step.number(self) -> Int {
  claim 0 <= result < 2 * strand_count and result / 2 == @strand.number()

  2 * @strand.number() + Int(@is_clockwise)
}

// Where this step ends, which is beside, above or below its dot.
pub fn Step.end(self) -> Point {
  Strand { dot, is_east, is_south } = @strand
  if (is_east != is_south) == @is_clockwise {
    Point { x: dot.x + if is_east { 1 } else { -1 }, y: dot.y }
  } else {
    Point { x: dot.x, y: dot.y + if is_south { 1 } else { -1 } }
  }
}

pub fn next_step(drawing: Drawing, step: Step) -> Step {
  require step.strand.is_on(drawing.grid)
  claim result.strand.is_on(drawing.grid)

  // The line carries on from where it got to, and doesn't double back.
  claim result.reversed().end() == step.end() and result.strand != step.strand

  // It only goes over to another dot where a crossing was chosen.
  claim (result.strand.dot != step.strand.dot) == (drawing.choice_at(step.end()) is :cross)

  // There it goes straight on, which takes it round that dot the other way.
  claim (result.is_clockwise != step.is_clockwise) == (result.strand.dot != step.strand.dot)

  step.after(drawing.choice_at(step.end()))
}

// The step that follows this one, if that's the choice where it ends.
pub fn Step.after(self, choice: Choice) -> Step {
  Strand { dot, is_east, is_south } = @strand
  end = @end()
  if choice is :cross {
    neighbor = Point { x: 2 * end.x - dot.x, y: 2 * end.y - dot.y }
    strand = Strand { dot: neighbor, is_east: not is_east, is_south: not is_south }
    return Step { strand, is_clockwise: not @is_clockwise }
  }

  is_beside = end.y == dot.y
  strand = Strand { dot, is_east: is_east == is_beside, is_south: is_south != is_beside }
  Step { strand, is_clockwise: @is_clockwise }
}

// Walking back along the line retraces it.
pub proof fn retraces(drawing: Drawing, step: Step) {
  require step.strand.is_on(drawing.grid)
  claim next_step(drawing, next_step(drawing, step).reversed()) == step.reversed()
}

pub fn strands(grid: Grid) -> List<Strand> {
  claim every strand: Strand { result.has(strand) == strand.is_on(grid) }

  dots(grid).flat_map(dot => [
    Strand { dot, is_east: false, is_south: false },
    Strand { dot, is_east: true, is_south: false },
    Strand { dot, is_east: true, is_south: true },
    Strand { dot, is_east: false, is_south: true },
  ])
}
