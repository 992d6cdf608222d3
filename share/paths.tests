import palette
import ./dividing { most_families }
import ./points { at, square }

test "a lone dot is drawn with a circle round it" {
  ring = copy drawn_loops(Drawing(square(3, :mirror), []))[0]
  arc = "A7.07 7.07 0 0 1"
  expect ring.path == "M-25 -25{arc} -15 -25{arc} -15 -15{arc} -25 -15{arc} -25 -25Z"
}

test "a crossing makes a figure of eight, which goes the other way round the second dot" {
  eight = copy drawn_loops(Drawing(square(3, :half_turn), [at(-1, -2)]))[0]
  (right, left) = ("A7.07 7.07 0 0 1", "A7.07 7.07 0 0 0")
  round_the_second = "L-5 -15{left} 5 -15{left} 5 -25{left} -5 -25"
  expect eight.path
    == "M-25 -25{right} -15 -25{round_the_second}L-15 -15{right} -25 -15{right} -25 -25Z"
}

test "even on the largest grid, no two loops have the same color" {
  loops = drawn_loops(Drawing(square(15, :mirror), []))
  expect loops.size == 225 and Set.of(loops.map(it => it.color)).size == 225
}

// These have a channel of exactly 229.5 or 127.5, which Chromium rounds up and the parser down.
const rounded_up = [25, 205]

test "a loop's color on the screen is what its hsl(…) in a download means" {
  for position in 0..225 {
    color = loop_color(position)
    (shown, meant) =
      (color.rgb(), parsed("hsl({color.hue},{color.saturation}%,{color.lightness}%)"))
    green = meant.green() + u8(rounded_up.has(position))
    expect shown == colors.rgb(meant.red(), green, meant.blue())
  }
}

// How different two CSS colors look: their distance in Oklab, where black is 1 from white, and 0.02
// can just be seen.
fn color_distance(one: Str, other: Str) -> F64 {
  (a, b) = (parsed(one).to_oklab(), parsed(other).to_oklab())
  (lightness, red, yellow) = (a.0 - b.0, a.1 - b.1, a.2 - b.2)
  (lightness * lightness + red * red + yellow * yellow).sqrt()
}

pub fn parsed(color: Str) -> colors.Color { colors.parse(color) else panic("it isn't a color") }

// Players took two violets that were 0.07 apart for the same color.
const plainly_different = 0.12

// The loops' colors in a downloaded picture, whose first stroke is the dots'.
pub fn loop_colors_in(svg: Str) -> List<Text> {
  svg.split_text(" stroke='").list()[2..].map(rest => Text(rest.cut('\'').0))
}

test "with 14 loops, there aren't two pinks or two violets" {
  drawing = Drawing(square(4, :mirror), [at(-2, -3)])
  drawn = loop_colors_in(svg_file(drawing))
  (one, other) = each((4, 14), (6, 11))
  expect drawn.size == 14 and color_distance(drawn[one - 1], drawn[other - 1]) >= plainly_different
}

// No two of these look alike, and each stands out from the floor.
pub fn expect_plainly_different(drawn: [Text], floor: Str) {
  for i, color in drawn {
    for other in drawn[..i] { expect color_distance(color, other) >= plainly_different }
    expect color_distance(color, floor) >= 2.0 * plainly_different
    expect palette.contrast(parsed(color), parsed(floor)) >= 3.0
  }
}

test "in a downloaded picture, the first 16 colors are plainly different, and the first is white" {
  svg = svg_file(Drawing(square(4, :mirror), []))
  (drawn, floor) = (loop_colors_in(svg), svg.split_text(" fill='").list()[2].cut('\'').0)
  expect drawn.size == 16 and color_distance(drawn[0], "white") < 0.03
  expect_plainly_different(drawn, floor)
}

// The families' colors come from the same list.
test "no two families look alike, and their numbers can be read" {
  drawn = List.filled_by(most_families, i => Text("{loop_color(i + 1).rgb()}"))
  expect_plainly_different(drawn, "#3b1a16")
  for color in drawn {
    expect palette.contrast(parsed(color), parsed("#3b1a16")) >= 4.5
  }
}
