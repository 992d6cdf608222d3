import ./points { at, square }

test "a lone dot is drawn with a circle round it" {
  ring = copy drawn_loops(Drawing(square(3, :mirror), []))[0]
  arc = "A7.07 7.07 0 0 1"
  expect ring.path == "M-25 -25{arc} -15 -25{arc} -15 -15{arc} -25 -15{arc} -25 -25Z"
}

test "a crossing makes a figure of eight, which goes the other way round the second dot" {
  eight = copy drawn_loops(Drawing(square(3, :half_turn), [at(-1, -2)]))[0]
  (right, left) = ("A7.07 7.07 0 0 1", "A7.07 7.07 0 0 0")
  round_the_second = "L-5 -15{left} 5 -15{left} 5 -25{left} -5 -25"
  expect eight.path
    == "M-25 -25{right} -15 -25{round_the_second}L-15 -15{right} -25 -15{right} -25 -25Z"
}

test "even on the largest grid, no two loops have the same color" {
  loops = drawn_loops(Drawing(square(15, :mirror), []))
  expect loops.size == 225 and Set.of(loops.map(it => it.color)).size == 225
}
