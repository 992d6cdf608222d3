// Counting the loops of many drawings of one grid, which is over ten times as fast from a table.
part of loops

// Where a step leads. `gap` is the number of the original whose choice decides it, and the other
// two are the numbers of steps.
data Fork { gap: Int, turn: Int, cross: Int }

// Every way that the line can go on a grid. It has strands and steps by their numbers.
pub type Tracks { pub readonly grid: Grid, strands: List<Int>, forks: List<Fork> }
  claim @strands == strands(@grid).map(strand => strand.number())
  claim @forks.size == 2 * strand_count
  claim every step: Step {
    if step.strand.is_on(@grid) { @forks[step.number()] == fork_after(@grid, step) }
  }

pub fn Tracks.new(grid: Grid) -> Tracks {
  claim result.grid == grid

  var forks = List.filled(2 * strand_count, Fork { gap: 0, turn: 0, cross: 0 })
  all_strands = strands(grid)
  for done, strand in all_strands {
    invariant every other: Step {
      if all_strands[..done].has(other.strand) { forks[other.number()] == fork_after(grid, other) }
    }

    step = Step { strand, is_clockwise: true }
    forks[step.number()] = fork_after(grid, step)
    forks[step.reversed().number()] = fork_after(grid, step.reversed())
  }

  Tracks { grid, strands: all_strands.map(strand => strand.number()), forks }
}

fn fork_after(grid: Grid, step: Step) -> Fork {
  turn = step.after(:turn).number()
  cross = if is_gap(grid, step.end()) { step.after(:cross).number() } else { turn }
  Fork { gap: original(grid.symmetry, step.end()).number(), turn, cross }
}

fn Tracks.next(self, drawing: Drawing, number: Int) -> Int {
  proved require @grid == drawing.grid
  claim every step: Step {
    if step.strand.is_on(@grid) and step.number() == number {
      result == next_step(drawing, step).number()
    }
  }

  fork = @forks[number]
  if drawing.choice_numbered(fork.gap) is :cross { fork.cross } else { fork.turn }
}

// This takes the same steps as `find_loops`, but keeps none of them.
pub fn count_on_tracks(drawing: Drawing, tracks: Tracks) -> Int {
  proved require tracks.grid == drawing.grid
  claim same as count_loops

  // In a browser, bytes are much quicker to clear than Bools.
  var loops = 0, is_used = [u8(0); strand_count]
  for done, strand in tracks.strands {
    invariant are_same_marks(is_used, find_loops.given(drawing).after(done).is_used)
    invariant has_no_loose_ends(drawing, find_loops.given(drawing).after(done).is_used)
    invariant loops == find_loops.given(drawing).after(done).loops.size

    prove strand == strands(drawing.grid)[done].number()
    if is_used[strand] == 1 { continue }
    start = 2 * strand + 1
    var step = start
    spec first = Step { strand: strands(drawing.grid)[done], is_clockwise: true }
    spec marks = find_loops.given(drawing).after(done).is_used
    spec var taken = 0, here = first
    loop {
      invariant are_same_marks(is_used, walk_from.given(drawing, first, marks).after(taken).is_used)
      invariant here == walk_from.given(drawing, first, marks).after(taken).step
      invariant step == here.number() and here.strand.is_on(drawing.grid)

      is_used[step / 2] = 1
      step = tracks.next(drawing, step)
      spec here = next_step(drawing, here)
      prove step == here.number()
      proof step_numbers_differ(here, first)
      if step == start { break }
      spec taken += 1
    }

    loops += 1
  }

  loops
}

proof fn step_numbers_differ(step: Step, other: Step) {
  claim (step.number() == other.number()) == (step == other)
}

spec fn are_same_marks(bytes: [u8], is_used: [Bool]) -> Bool {
  bytes.size == is_used.size and every i, byte in bytes { (byte == 1) == is_used[i] }
}
