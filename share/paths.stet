// The shapes and colors that a kolam is drawn with, in SVG's terms.
import colors
import ./drawing { Drawing }
import ./grid { Grid }
import ./loops { Loop, count_loops, find_loops }
import ./points { Point, dots }
import ./strands { Strand }

// The picture's units for each of the grid's. It's even, so the middle of a strand is a whole
// number.
pub const scale = 10

const margin = 4

pub data Color { hue: Int, saturation: Int, lightness: Int }

// A style takes a `colors.Color`, but not text. This is CSS's own formula for `hsl(…)`, since
// `colors.parse` would add 9 KB to the page.
pub fn Color.rgb(self) -> colors.Color { colors.rgb(@channel(0), @channel(240), @channel(120)) }

fn Color.channel(self, offset: Int) -> u8 {
  angle = (@hue + offset) % 360
  slope = min(angle - 90, 270 - angle).clamp(-30, 30)
  amount = 3000 * @lightness - @saturation * min(@lightness, 100 - @lightness) * slope
  u8((255 * amount + 150_000) / 300_000)
}

pub data DrawnLoop { path: Text, color: Color, strands: Int }

// How long the picture is along a side that has this many dots.
pub fn extent(dots: Int) -> Int { 2 * (dots * scale + margin) }

pub fn view_box(grid: Grid) -> Text {
  (across, down) = (extent(grid.columns), extent(grid.rows))
  "{-across / 2} {-down / 2} {across} {down}"
}

// The longest comes first, so the line that's growing stays the white of rice flour.
pub fn drawn_loops(drawing: Drawing) -> List<DrawnLoop> {
  claim result.size == count_loops(drawing)

  loops = find_loops(drawing).sorted_by(found => -found.size)
  List.filled_by(loops.size, i => DrawnLoop {
    path: loop_path(loops[i]),
    color: loop_color(i),
    strands: loops[i].size,
  })
}

// Goes from the middle of each strand to the next, straight through a crossing, or else by a
// quarter circle round the dot.
fn loop_path(steps: Loop) -> Text {
  var path: Text = "M{middle_of(steps[0].strand)}"
  for i, step in steps {
    next = steps[(i + 1) % steps.size].strand
    path.add(
      if next.dot == step.strand.dot { "A7.07 7.07 0 0 {Int(step.is_clockwise)} " } else { "L" }
    )
    path.add(middle_of(next))
  }

  path + "Z"
}

fn middle_of(strand: Strand) -> Text {
  x = strand.dot.x * scale + if strand.is_east { scale / 2 } else { -scale / 2 }
  y = strand.dot.y * scale + if strand.is_south { scale / 2 } else { -scale / 2 }
  "{x} {y}"
}

// A path of no length at each point, which a round pen draws as a dot.
pub fn dots_path(dots: [Point]) -> Text {
  dots.map(dot => "M{dot.x * scale} {dot.y * scale}h0").join("")
}

// The diamond round each gap. These fit together to cover the grid.
pub fn tiles_path(gaps: [Point]) -> Text {
  tile = "l{scale} {scale} {-scale} {scale} {-scale} {-scale}z"
  gaps.map(gap => "M{gap.x * scale} {(gap.y - 1) * scale}{tile}").join("")
}

// These are plainly different from each other and from the floor, which paths.tests measures.
const first_colors: List<Color> = [
  Color { hue: 42, saturation: 100, lightness: 96 },
  Color { hue: 44, saturation: 100, lightness: 55 },
  Color { hue: 192, saturation: 90, lightness: 60 },
  Color { hue: 332, saturation: 100, lightness: 70 },
  Color { hue: 100, saturation: 65, lightness: 58 },
  Color { hue: 265, saturation: 100, lightness: 78 },
  Color { hue: 18, saturation: 100, lightness: 60 },
  Color { hue: 160, saturation: 75, lightness: 74 },
  Color { hue: 218, saturation: 100, lightness: 68 },
  Color { hue: 8, saturation: 100, lightness: 84 },
  Color { hue: 165, saturation: 80, lightness: 35 },
  Color { hue: 63, saturation: 100, lightness: 50 },
  Color { hue: 298, saturation: 100, lightness: 52 },
  Color { hue: 54, saturation: 95, lightness: 32 },
  Color { hue: 228, saturation: 100, lightness: 90 },
  Color { hue: 278, saturation: 7, lightness: 57 },
]

// After those, the hue goes round by the golden angle, and doesn't repeat for 360 loops.
pub fn loop_color(position: Size) -> Color {
  first_colors.get(position)
    else Color { hue: position * 137 % 360, saturation: 80, lightness: 62 + position % 3 * 8 }
}

// A file to print or pass round. It has only numbers in it, so nothing needs escaping.
pub fn svg_file(drawing: Drawing) -> Text {
  var svg: Text = "<svg xmlns='http://www.w3.org/2000/svg' viewBox='{view_box(drawing.grid)}' fill='none' stroke-linecap='round'>\n"
  svg.add("<rect x='-999' y='-999' width='1998' height='1998' fill='#3b1a16'/>\n")
  svg.add("<path d='{dots_path(dots(drawing.grid))}' stroke='#fff9eb' stroke-width='2.8'/>\n")
  for drawn in drawn_loops(drawing) {
    Color { hue, saturation, lightness } = drawn.color
    svg.add(
      "<path d='{drawn.path}' stroke='hsl({hue},{saturation}%,{lightness}%)' stroke-width='1.5'/>\n"
    )
  }

  svg + "</svg>\n"
}
