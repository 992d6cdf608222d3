// How a new kolam begins.
import random
import ./drawing { Drawing }
import ./grid { Grid }
import ./loops { count_loops }
import ./points { originals }

// A weave comes from its seed, so the organizer gets just the one that they previewed.
pub type Start = rings | woven(seed: u16)

const weaves_to_try = 8

// There's always something left to solve.
pub fn starting_drawing(grid: Grid, start: Start) -> Drawing {
  claim result.grid == grid

  rings = Drawing(grid, [])
  :woven(seed) = start else return rings

  // Of several weaves, the one with the most loops makes the best puzzle.
  var rng = random.new(seed), best = copy rings, most_loops = 1
  for _ in 0..weaves_to_try {
    weave = Drawing(grid, originals(grid).filter(_ => rng.below(3) > 0))
    loops = count_loops(weave)
    if loops > most_loops { (best, most_loops) = (weave, loops) }
  }

  best
}
