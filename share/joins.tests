import ./grid { most_dots_across }
import ./loops { count_by_algebra, random_drawing }
import ./points { all_grids, at, square }

test "every grid that's accepted can become one line" {
  set_time_limit(2m)
  for grid in all_grids(most_dots_across) { expect count_loops(one_line(grid)) == 1 }
}

test "the joins are just the changes that lower the count, best first" (seed: u32) {
  set_time_limit(2m)
  drawing = random_drawing(seed)
  (found, loops) = (joins(drawing), count_by_algebra(drawing))
  for gap in originals(drawing.grid) {
    left = count_by_algebra(drawing.after(drawing.flip_at(gap)))
    promised = found.first_where(join => join.change.gap == gap)?.loops
    expect promised == if left < loops { some(left) } else { none }
  }

  expect found.map(join => join.loops) == found.map(join => join.loops).sorted()
}

test "two loops that meet aren't a join if the copies would part them again" {
  // The middle dot has a ring of its own, inside a band of eight dots that has two loops.
  band = Drawing(square(3, :quarter_turn), [at(-1, -2), at(-2, -1)])
  expect count_loops(band) == 3
  expect not joins(band).any(join => join.change.gap == at(-1, -2))
}

test "joins and whole detours always end in one line" (seed: u32) {
  set_time_limit(2m)
  var drawing = random_drawing(seed)
  while count_loops(drawing) > 1 {
    loops = count_loops(drawing)
    hint = if joins(drawing).last() is some(join) { [join] } else { detour(drawing) }
    for move in hint {
      drawing.choose(move.change)
      expect count_loops(drawing) == move.loops
    }

    expect count_loops(drawing) < loops
  }

  expect joins(drawing).is_empty() and detour(drawing).is_empty()
}

test "a detour is found even where two moves aren't enough" {
  crossings = [at(-3, -4), at(-1, -4), at(-4, -3), at(-2, -3), at(0, -3), at(-4, -1), at(-3, 0)]
  stuck = Drawing(square(5, :two_mirrors), crossings)
  expect count_loops(stuck) == 3 and joins(stuck).is_empty()
  expect detour(stuck).map(move => move.loops) == [3, 5, 1]
}
