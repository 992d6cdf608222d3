import ./points { at, gaps, square }

fn crossings_of(drawing: Drawing) -> List<Point> {
  gaps(drawing.grid).filter(gap => drawing.choice_at(gap) is :cross)
}

test "each symmetry copies a crossing to the right places" {
  gap = at(-1, -2)
  expect crossings_of(Drawing(square(3, :mirror), [gap])) == [gap, at(1, -2)]
  expect crossings_of(Drawing(square(3, :half_turn), [gap])) == [gap, at(1, 2)]
  expect crossings_of(Drawing(square(3, :two_mirrors), [gap]))
    == [gap, at(1, -2), at(-1, 2), at(1, 2)]
  expect crossings_of(Drawing(square(3, :quarter_turn), [gap]))
    == [gap, at(2, -1), at(-2, 1), at(1, 2)]
}

test "a change at a copy changes the original too" {
  drawing = Drawing(square(3, :mirror), [at(-1, -2), at(0, 1)])
  expect crossings_of(drawing.after(drawing.flip_at(at(1, -2)))) == [at(0, 1)]
}

test "the line never crosses off the edge of the grid" {
  expect Drawing(square(3, :mirror), [at(-3, 0)]).choice_at(at(-3, 0)) is :turn
}

test "a difference has each gap that changed, and no other" {
  rings = Drawing(square(3, :mirror), [])
  (top, middle, bottom) =
    (rings.flip_at(at(-1, -2)), rings.flip_at(at(-1, 0)), rings.flip_at(at(-1, 2)))
  after = rings.after_all([top, bottom])
  expect is_difference([bottom, top], rings, after)
  expect not is_difference([top], rings, after)
  expect not is_difference([top, middle, bottom], rings, after)
}
