// The loops' colors, as the page shows them.
import test_tabs { css }
import server/scenarios
import ../share/paths { expect_plainly_different, loop_colors_in, parsed, svg_file }
import ../share/points { square }
import ./dead_end { das_other, new_dead_end }
import ./main { play }
import ./screens { download, loops_drawn }
import ./street { new_street }

with scenarios, test_tabs

test "each loop is drawn in a color of its own" {
  play(() => {
    street = new_street()
    iyer = street.screen_of(street.iyer())

    // The dots come before the nine rings.
    colors =
      List.filled_by(9, i => iyer.attribute(css(".loop:nth-child({i + 2})"), "stroke") else "")
    expect Set.of(colors).size == 9
      and colors[..2].map(parsed) == ["hsl(42 100% 96%)", "hsl(44 100% 55%)"].map(parsed)
  })
}

test "16 loops have plainly different colors, on the board, in the swatches and when downloaded" {
  play(() => {
    street = new_street(grid: square(4, :mirror))
    ann = street.screen_of(street.ann)
    expect loops_drawn(ann) == 16
    drawn =
      List.filled_by(16, i => ann.attribute(css(".loop:nth-child({i + 2})"), "stroke") else "")
    expect parsed(drawn[0]) == parsed("hsl(42 100% 96%)")
    for floor in floor_colors() { expect_plainly_different(drawn, floor) }

    swatches = List.filled_by(16, i => ann.attribute("Follow loop {i + 1}", "style") else "")
    expect swatches.map(style => parsed(style.replace("color:", "").replace(";", "").trim()))
      == drawn.map(parsed)

    expect loop_colors_in(download(ann)).map(parsed) == drawn.map(parsed)
  })
}

const style_sheet: Str = embed "../site/style.css"

// The floor's colors at its edge and in its middle.
fn floor_colors() -> List<Text> {
  ["--floor: ", "radial-gradient(circle, "].map(before => {
    Text((style_sheet.cut_text(before).1 else panic("the floor has moved")).first_bytes(7))
  })
}

test "a swatch fades the other loops until the next change, but not in a download" {
  play(() => {
    kolam = new_dead_end()
    das = kolam.screen_of(kolam.das())
    das.click("Follow loop 1")
    expect loops_drawn(das) == 3 and das.count(css(".loop.faded")) == 2
    file = download(das)
    expect loop_colors_in(file).size == 3 and file == svg_file(kolam.drawing())
    expect not file.contains("opacity")

    das.click(das_other)
    expect loops_drawn(das) == 5 and das.count(css(".loop.faded")) == 0
  })
}

test "past 30 loops, the rest are counted in place of their swatches" {
  play(() => {
    street = new_street(grid: square(7, :mirror))
    ann = street.screen_of(street.ann)
    expect loops_drawn(ann) == 49 and ann.count(css(".swatches button")) == 30
    expect ann.texts(css(".swatches > :last-child")) == ["and 19 more"]
  })
}
