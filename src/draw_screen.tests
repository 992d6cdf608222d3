// Drawing through the page.
import test_tabs { BrowserTab, css }
import server/scenarios { becomes_true, wait }
import ../share/paths { expect_plainly_different, loop_colors_in, parsed, tiles_path }
import ../share/points { at, square }
import ./account { joined }
import ./main { play }
import ./screens { download, loops_drawn, open_on_phone }
import ./sections
import ./street { finish, new_street }
import ./saving

with scenarios, test_tabs

const top_left = "row 1, between dots 1 and 2"
const top_right = "row 1, between dots 2 and 3"
const bottom_left = "row 3, between dots 1 and 2"

test "a change and its copy show at once, and others see them once they're saved" {
  play(() => {
    street = new_street()
    (iyer, rao) = (street.screen_of(street.iyer()), street.screen_of(street.rao()))
    iyer.click(top_right)
    expect iyer.attribute(top_left, "aria-pressed") == "true"
      and iyer.is_visible("9 loops → 7 loops")
    expect loops_drawn(iyer) == 7 and loops_drawn(rao) == 9

    iyer.click("Save")
    expect not iyer.is_visible("Save") and loops_drawn(iyer) == 7
    expect becomes_true(2s, () => loops_drawn(rao) == 7)
  })
}

test "a draft is laid over another family's save, and doesn't undo it" {
  play(() => {
    street = new_street()
    rao = street.screen_of(street.rao())
    rao.click(bottom_left)
    street.iyer().send(street.flipping([at(-1, -2)]))
    expect becomes_true(2s, () => rao.is_visible("7 loops → 5 loops"))
    wait(1s)
    rao.click("Save")
    expect street.shown().crossings == [at(-1, -2), at(-1, 2)]
  })
}

test "a change can be taken back or discarded, and goes if its gap changes hands" {
  play(() => {
    street = new_street()
    iyer = street.screen_of(street.iyer())
    iyer.click(top_left)
    iyer.click(top_right)
    expect not iyer.is_visible("Save")
    iyer.click(top_left)
    iyer.click("Discard")
    expect loops_drawn(iyer) == 9

    iyer.click(top_left)
    street.ann.send(Server.sections.assign(street.id, at(-1, -2), none))
    expect becomes_true(2s, () => loops_drawn(iyer) == 9)
    iyer.click(top_left)
    expect iyer.is_visible("That gap hasn't been given to a family yet.")
  })
}

test "only the family's own gaps are lit, and pressing another says whose it is" {
  play(() => {
    street = new_street()
    iyer = street.screen_of(street.iyer())
    expect iyer.count(css(".gap")) == 12 and iyer.count(css(".gap.enabled")) == 5
    lit = [at(-1, -2), at(1, -2), at(-2, -1), at(0, -1), at(2, -1)]
    expect iyer.attribute(css(".my-copies"), "d") == tiles_path(lit)
    iyer.click(bottom_left)
    expect iyer.is_visible("That gap is for Rao.") and loops_drawn(iyer) == 9
    expect street.screen_of(street.ann).count(css(".gap.enabled")) == 0
    expect joined("di")
      .open_tab("/kolams/{street.id}")
      .is_visible("That kolam has been deleted, or you aren't part of it.")
  })
}

test "the board works by the keys, and a swatch picks out one loop" {
  play(() => {
    street = new_street()
    iyer = street.screen_of(street.iyer())
    iyer.press_in(top_left, "down")
    expect iyer.is_visible(
      "The line turns away in column 2, between dots 1 and 2. That gap is yours."
    )
    iyer.press("enter")
    expect loops_drawn(iyer) == 8
    iyer.click("Follow loop 1")
    expect iyer.count(css(".loop.faded")) == 7
  })
}

test "a save whose reply is lost is made once" {
  play(() => {
    street = new_street()
    iyer = street.screen_of(street.iyer())
    iyer.click(top_left)
    iyer.set_network(:lost_reply(1), only: "/_calls/saving/save")
    iyer.click("Save")
    expect becomes_true(30s, () => not iyer.is_visible("Save"))
    expect loops_drawn(iyer) == 7 and street.iyer().send(Server.saving.history(street.id)).size == 1
  })
}

test "a press that's made while a save is on its way isn't lost" {
  play(() => {
    street = new_street()
    iyer = street.screen_of(street.iyer())
    iyer.click(top_left)
    iyer.set_network(:late_reply(1500ms), only: "/_calls/saving/save")
    iyer.click("Save")
    wait(700ms)
    iyer.click(top_left)
    expect loops_drawn(iyer) == 9 and not iyer.is_visible("All saved")
    wait(5s)
    expect loops_drawn(iyer) == 9 and iyer.is_visible("7 loops → 9 loops")
  })
}

test "Discard isn't offered for a save that's already on its way" {
  play(() => {
    street = new_street()
    iyer = street.screen_of(street.iyer())
    iyer.click(top_left)
    iyer.set_network(:late_request(1500ms), only: "/_calls/saving/save")
    iyer.click("Save")
    expect iyer.is_disabled("Discard")
    wait(5s)
    expect loops_drawn(iyer) == 7 and iyer.is_visible("All saved")
  })
}

type Press = left_gap | middle_gap | save | slow_save | discard | pause
type Presses = List<Press> where it.size <= 12

// Nobody else is drawing, so only Iyer's own presses may alter the board.
test "however slow a save is, the board stays as it was left" (presses: Presses) {
  set_time_limit(2m)
  play(() => {
    street = new_street()
    iyer = street.screen_of(street.iyer())
    gaps = [top_left, "column 2, between dots 1 and 2"]
    for press in [Press.left_gap, :slow_save] + presses + [:pause] {
      button = if press is :discard { "Discard" } else { "Save" }
      can_press = iyer.is_visible(button) and iyer.is_enabled(button)
      match press {
        :left_gap => iyer.click(gaps[0])
        :middle_gap => iyer.click(gaps[1])
        :save | :discard => if can_press { iyer.click(button) }
        :slow_save => if can_press {
          iyer.set_network(:late_request(1900ms), only: "/_calls/saving/save", optional: true)
          iyer.click(button)
        }
        :pause => {}
      }

      left = gaps.map(gap => iyer.attribute(gap, "aria-pressed"))
      wait(if press is :pause { 5s } else { 600ms })
      expect gaps.map(gap => iyer.attribute(gap, "aria-pressed")) == left
      if iyer.is_visible("All saved") {
        saved = street.shown().crossings
        expect left == [at(-1, -2), at(0, -1)].map(gap => some(Text("{saved.has(gap)}")))
      }
    }
  })
}

test "a change that would break the finished line can't be saved" {
  play(() => {
    street = new_street()
    finish(street)
    iyer = street.screen_of(street.iyer())
    expect loops_drawn(iyer) == 1
    iyer.click(top_left)
    expect iyer.is_disabled("Save")
    expect iyer.is_visible("The kolam is one line now, and these changes would break it.")
  })
}

test "a family is offered its own joins, and trying one gives the count that it promised" {
  play(() => {
    street = new_street()
    iyer = street.screen_of(street.iyer())
    expect iyer.texts(css(".hints strong"))
      == ["Cross → 7 loops", "Cross → 7 loops", "Cross → 8 loops"]
    expect iyer.texts(css(".hints small"))[2] == "In column 2, between dots 1 and 2"
    expect iyer.attribute(css(".hint-marker", text: "3"), "transform") == "translate(0 -10)"
    expect iyer.is_visible("Joins open now: Iyer (3), Rao (4)")

    iyer.click("Try 3")
    expect loops_drawn(iyer) == 8 and iyer.is_visible("Joins open now: Iyer (2), Rao (4)")
    iyer.click("Show suggestions")
    expect iyer.count(css(".hints, .hint-marker")) == 0
  })
}

test "a family that has no joins left is shown whose turn it is" {
  play(() => {
    street = new_street()
    street.iyer().send(street.flipping([at(-1, -2), at(-2, -1), at(0, -1)]))
    street.ann.send(Server.sections.assign(street.id, at(0, 1), none))
    iyer = street.screen_of(street.iyer())
    expect iyer.texts(css(".hints .badge")) == ["Rao", "Rao", "Not given out"]
    expect iyer.is_visible("Joins open now: Rao (2), not given out (1)")
      and not iyer.is_visible("Try 1")
  })
}

test "where no single change helps, a detour is offered and isn't called a join" {
  play(() => {
    street = new_street()

    // A band of eight dots has two loops, and here the middle dot hangs from it.
    street.iyer().send(street.flipping([at(-1, -2), at(-2, -1), at(0, -1)]))
    street.rao().send(street.flipping([at(-2, 1), at(-1, 2)]))
    rao = street.screen_of(street.rao())
    expect rao.is_visible("Take a detour") and not rao.is_visible("Suggested joins")
    expect rao.texts(css(".hints strong")) == ["Turn away → 2 loops", "Cross → One line"]
    expect rao.texts(css(".hints .badge")) == ["Iyer", "Rao"]

    street.iyer().send(street.flipping([at(-1, -2)]))
    expect becomes_true(2s, () => rao.is_visible("Suggested joins"))
    wait(1s)
    rao.click("Try 1")
    rao.click("Save")
    expect loops_drawn(rao) == 1 and rao.count(css(".hints")) == 0
  })
}

test "a finished kolam can be watched being drawn, and downloaded" {
  play(() => {
    street = new_street()
    ann = street.screen_of(street.ann)
    expect not ann.is_visible("Watch it being drawn")
    finish(street)
    expect becomes_true(2s, () => ann.is_visible("Watch it being drawn"))
    wait(1s)
    ann.click("Watch it being drawn")
    line = ann.attribute(css(".loop"), "d") else panic("it's drawn")
    expect ann.attribute(css(".trace"), "d") == line
    expect becomes_true(10s, () => ann.is_visible("Watch it being drawn"))

    file = download(ann)
    expect file.contains(line) and file.split_text("<path").list().size == 3
  })
}

test "a kolam is printed whole, even if the board is zoomed in" {
  play(() => {
    street = new_street()
    finish(street)
    iyer = street.screen_of(street.iyer())
    iyer.click("Zoom in")
    wait(1s)
    iyer.set_printing(true)
    (line, frame) = (iyer.bounding_box(css(".loop")), iyer.bounding_box(css(".zoomable-frame")))
    expect frame.x <= line.x and line.x + line.width <= frame.x + frame.width
    expect frame.y <= line.y and line.y + line.height <= frame.y + frame.height
  })
}

// The line's place and size, measured from the title, since the window may have scrolled.
fn place_on_paper(tab: BrowserTab) -> List<F64> {
  (line, title) = (tab.bounding_box(css(".loop")), tab.bounding_box(css("h1")))
  [line.x - title.x, line.y - title.y, line.width, line.height].map(pixels => pixels.round())
}

test "nothing that's done to the view moves what's printed" {
  set_time_limit(2m)
  play(() => {
    street = new_street()
    finish(street)
    iyer = street.screen_of(street.iyer())
    iyer.set_printing(true)
    printed = place_on_paper(iyer)
    iyer.set_printing(false)
    for _ in 0..each(0..=2) { iyer.click("Zoom in") }
    match each("pan", "point", "trace") {
      "pan" => iyer.press_in("The kolam", "left")
      "point" => iyer.focus(bottom_left)
      else => iyer.click("Watch it being drawn")
    }

    wait(1s)
    iyer.set_printing(true)
    expect place_on_paper(iyer) == printed
  })
}

test "a finger can press a gap, even on a board that's zoomed in" {
  play(() => {
    street = new_street()
    iyer = open_on_phone(street.iyer(), "/kolams/{street.id}", 390, 800)
    iyer.tap(top_left)
    expect loops_drawn(iyer) == 7
    iyer.click("Zoom in")
    iyer.tap("column 2, between dots 1 and 2")
    expect loops_drawn(iyer) == 6

    // Dragging moves the board, and chooses nothing.
    iyer.drag("column 2, between dots 1 and 2", "column 2, between dots 2 and 3")
    expect loops_drawn(iyer) == 6
  })
}

test "a quick second press takes a change back, and doesn't zoom" {
  play(() => {
    street = new_street()
    iyer = street.screen_of(street.iyer())
    width = iyer.bounding_box(top_left).width
    iyer.double_click(top_left)
    wait(1s)
    expect loops_drawn(iyer) == 9 and iyer.bounding_box(top_left).width == width
  })
}

test "Save on a screen that's out of date says why it's refused, and keeps the draft" {
  play(() => {
    street = new_street()
    street.iyer().send(street.flipping([at(-1, -2), at(0, -1)]))
    rao = street.screen_of(street.rao())
    rao.click("row 2, between dots 1 and 2")
    rao.set_network(:late_request(5s), only: "/_calls/saving/save")
    rao.click("Save")
    street.iyer().send(street.flipping([at(-2, -1)]))
    expect becomes_true(30s, () => rao.has_text(css("body"), "Someone else has just saved"))
    wait(10s)  // The page's second try arrives late too.
    expect rao.is_visible("4 loops → 4 loops")
    expect street.rao().send(Server.saving.history(street.id)).size == 2
  })
}

test "each loop is drawn in a color of its own" {
  play(() => {
    street = new_street()
    iyer = street.screen_of(street.iyer())

    // The dots come before the nine rings.
    colors =
      List.filled_by(9, i => iyer.attribute(css(".loop:nth-child({i + 2})"), "stroke") else "")
    expect Set.of(colors).size == 9 and colors[..2] == ["hsl(42 100% 96%)", "hsl(44 100% 55%)"]
  })
}

test "16 loops have plainly different colors, on the board, in the swatches and when downloaded" {
  play(() => {
    street = new_street(grid: square(4, :mirror))
    ann = street.screen_of(street.ann)
    expect loops_drawn(ann) == 16
    drawn =
      List.filled_by(16, i => ann.attribute(css(".loop:nth-child({i + 2})"), "stroke") else "")
    expect drawn[0] == "hsl(42 100% 96%)"
    for floor in floor_colors() { expect_plainly_different(drawn, floor) }

    swatches = List.filled_by(16, i => ann.attribute("Follow loop {i + 1}", "style") else "")
    expect swatches.map(style => parsed(style.replace("color:", "").replace(";", "").trim()))
      == drawn.map(parsed)

    expect loop_colors_in(download(ann)).map(parsed) == drawn.map(parsed)
  })
}

const style_sheet: Str = embed "../site/style.css"

// The floor's colors at its edge and in its middle.
fn floor_colors() -> List<Text> {
  ["--floor: ", "radial-gradient(circle, "].map(before => {
    Text((style_sheet.cut_text(before).1 else panic("the floor has moved")).first_bytes(7))
  })
}

test "a saved change doesn't come back when a relative reverses it" {
  play(() => {
    street = new_street()
    iyer = street.screen_of(street.iyer())
    iyer.click(top_left)
    iyer.click("Save")
    street.iyer().send(street.flipping([at(-1, -2)]))
    expect becomes_true(2s, () => loops_drawn(iyer) == 9) and iyer.is_visible("All saved")
  })
}
