// Drawing through the page.
import test_tabs { BrowserTab, css, open_blank_tab }
import server/scenarios { becomes_true, wait }
import ../share/paths { expect_plainly_different, loop_colors_in, parsed, tiles_path }
import ../share/points { at, square }
import ./account { joined }
import ./main { play }
import ./sections
import ./street { new_street }
import ./saving

with scenarios, test_tabs

const top_left = "row 1, between dots 1 and 2"
const top_right = "row 1, between dots 2 and 3"
const bottom_left = "row 3, between dots 1 and 2"

// The count, once it's been checked against the number of loops that are drawn.
fn count_shown(tab: BrowserTab) -> Int {
  drawn = tab.count(css(".board .loop"))
  expect tab.texts(css(".loop-count h2")) == [if drawn == 1 { "One line" } else { "{drawn} loops" }]
  drawn
}

test "a change and its copy show at once, and others see them once they're saved" {
  play(() => {
    street = new_street()
    (bo, cy) =
      (street.bo.open_tab("/kolams/{street.id}"), street.cy.open_tab("/kolams/{street.id}"))
    bo.click(top_right)
    expect bo.attribute(top_left, "aria-pressed") == "true" and bo.is_visible("9 loops → 7 loops")
    expect count_shown(bo) == 7 and count_shown(cy) == 9

    bo.click("Save")
    expect not bo.is_visible("Save") and count_shown(bo) == 7
    expect becomes_true(2s, () => count_shown(cy) == 7)
  })
}

test "a draft is laid over another family's save, and doesn't undo it" {
  play(() => {
    street = new_street()
    cy = street.cy.open_tab("/kolams/{street.id}")
    cy.click(bottom_left)
    street.bo.send(street.flipping([at(-1, -2)]))
    expect becomes_true(2s, () => cy.is_visible("7 loops → 5 loops"))
    wait(1s)
    cy.click("Save")
    expect street.shown().crossings == [at(-1, -2), at(-1, 2)]
  })
}

test "a change can be taken back or discarded, and goes if its gap changes hands" {
  play(() => {
    street = new_street()
    bo = street.bo.open_tab("/kolams/{street.id}")
    bo.click(top_left)
    bo.click(top_right)
    expect not bo.is_visible("Save")
    bo.click(top_left)
    bo.click("Discard")
    expect count_shown(bo) == 9

    bo.click(top_left)
    street.ann.send(Server.sections.assign(street.id, at(-1, -2), none))
    expect becomes_true(2s, () => count_shown(bo) == 9)
    bo.click(top_left)
    expect bo.is_visible("That gap hasn't been given to a family yet.")
  })
}

test "only the family's own gaps are lit, and pressing another says whose it is" {
  play(() => {
    street = new_street()
    bo = street.bo.open_tab("/kolams/{street.id}")
    expect bo.count(css(".gap")) == 12 and bo.count(css(".gap.enabled")) == 5
    lit = [at(-1, -2), at(1, -2), at(-2, -1), at(0, -1), at(2, -1)]
    expect bo.attribute(css(".my-copies"), "d") == tiles_path(lit)
    bo.click(bottom_left)
    expect bo.is_visible("That gap is for Rao.") and count_shown(bo) == 9
    expect street.ann.open_tab("/kolams/{street.id}").count(css(".gap.enabled")) == 0
    expect joined("di")
      .open_tab("/kolams/{street.id}")
      .is_visible("That kolam has been deleted, or you aren't part of it.")
  })
}

test "the board works by the keys, and a swatch picks out one loop" {
  play(() => {
    street = new_street()
    bo = street.bo.open_tab("/kolams/{street.id}")
    bo.press_in(top_left, "down")
    expect bo.is_visible(
      "The line turns away in column 2, between dots 1 and 2. That gap is yours."
    )
    bo.press("enter")
    expect count_shown(bo) == 8
    bo.click("Follow loop 1")
    expect bo.count(css(".loop.faded")) == 7
  })
}

test "a save whose reply is lost is made once" {
  play(() => {
    street = new_street()
    bo = street.bo.open_tab("/kolams/{street.id}")
    bo.click(top_left)
    bo.set_network(:lost_reply(1), only: "/_calls/saving/save")
    bo.click("Save")
    expect becomes_true(30s, () => not bo.is_visible("Save"))
    expect count_shown(bo) == 7 and street.bo.send(Server.saving.history(street.id)).size == 1
  })
}

test "a press that's made while a save is on its way isn't lost" {
  play(() => {
    street = new_street()
    bo = street.bo.open_tab("/kolams/{street.id}")
    bo.click(top_left)
    bo.set_network(:late_reply(1500ms), only: "/_calls/saving/save")
    bo.click("Save")
    wait(700ms)
    bo.click(top_left)
    expect count_shown(bo) == 9 and not bo.is_visible("All saved")
    wait(5s)
    expect count_shown(bo) == 9 and bo.is_visible("7 loops → 9 loops")
  })
}

test "Discard isn't offered for a save that's already on its way" {
  play(() => {
    street = new_street()
    bo = street.bo.open_tab("/kolams/{street.id}")
    bo.click(top_left)
    bo.set_network(:late_request(1500ms), only: "/_calls/saving/save")
    bo.click("Save")
    expect bo.is_disabled("Discard")
    wait(5s)
    expect count_shown(bo) == 7 and bo.is_visible("All saved")
  })
}

type Press = left_gap | middle_gap | save | slow_save | discard | pause
type Presses = List<Press> where it.size <= 12

// Bo is alone, so only his own presses may alter what he sees.
test "however slow a save is, the board stays as it was left" (presses: Presses) {
  set_time_limit(2m)
  play(() => {
    street = new_street()
    bo = street.bo.open_tab("/kolams/{street.id}")
    gaps = [top_left, "column 2, between dots 1 and 2"]
    for press in [Press.left_gap, :slow_save] + presses + [:pause] {
      button = if press is :discard { "Discard" } else { "Save" }
      can_press = bo.is_visible(button) and bo.is_enabled(button)
      match press {
        :left_gap => bo.click(gaps[0])
        :middle_gap => bo.click(gaps[1])
        :save | :discard => if can_press { bo.click(button) }
        :slow_save => if can_press {
          bo.set_network(:late_request(1900ms), only: "/_calls/saving/save", optional: true)
          bo.click(button)
        }
        :pause => {}
      }

      left = gaps.map(gap => bo.attribute(gap, "aria-pressed"))
      wait(if press is :pause { 5s } else { 600ms })
      expect gaps.map(gap => bo.attribute(gap, "aria-pressed")) == left
      if bo.is_visible("All saved") {
        saved = street.shown().crossings
        expect left == [at(-1, -2), at(0, -1)].map(gap => some(Text("{saved.has(gap)}")))
      }
    }
  })
}

test "a change that would break the finished line can't be saved" {
  play(() => {
    street = new_street()
    street.finish()
    bo = street.bo.open_tab("/kolams/{street.id}")
    expect count_shown(bo) == 1
    bo.click(top_left)
    expect bo.is_disabled("Save")
    expect bo.is_visible("The kolam is one line now, and these changes would break it.")
  })
}

test "a family is offered its own joins, and trying one gives the count that it promised" {
  play(() => {
    street = new_street()
    bo = street.bo.open_tab("/kolams/{street.id}")
    expect bo.texts(css(".hints strong"))
      == ["Cross → 7 loops", "Cross → 7 loops", "Cross → 8 loops"]
    expect bo.texts(css(".hints small"))[2] == "In column 2, between dots 1 and 2"
    expect bo.attribute(css(".hint-marker", text: "3"), "transform") == "translate(0 -10)"
    expect bo.is_visible("Joins open now: Iyer (3), Rao (4)")

    bo.click("Try 3")
    expect count_shown(bo) == 8 and bo.is_visible("Joins open now: Iyer (2), Rao (4)")
    bo.click("Show suggestions")
    expect bo.count(css(".hints, .hint-marker")) == 0
  })
}

test "a family that has no joins left is shown whose turn it is" {
  play(() => {
    street = new_street()
    street.bo.send(street.flipping([at(-1, -2), at(-2, -1), at(0, -1)]))
    street.ann.send(Server.sections.assign(street.id, at(0, 1), none))
    bo = street.bo.open_tab("/kolams/{street.id}")
    expect bo.texts(css(".hints .badge")) == ["Rao", "Rao", "Not given out"]
    expect bo.is_visible("Joins open now: Rao (2), not given out (1)")
      and not bo.is_visible("Try 1")
  })
}

test "where no single change helps, a detour is offered and isn't called a join" {
  play(() => {
    street = new_street()

    // A band of eight dots has two loops, and here the middle dot hangs from it.
    street.bo.send(street.flipping([at(-1, -2), at(-2, -1), at(0, -1)]))
    street.cy.send(street.flipping([at(-2, 1), at(-1, 2)]))
    cy = street.cy.open_tab("/kolams/{street.id}")
    expect cy.is_visible("Take a detour") and not cy.is_visible("Suggested joins")
    expect cy.texts(css(".hints strong")) == ["Turn away → 2 loops", "Cross → One line"]
    expect cy.texts(css(".hints .badge")) == ["Iyer", "Rao"]

    street.bo.send(street.flipping([at(-1, -2)]))
    expect becomes_true(2s, () => cy.is_visible("Suggested joins"))
    wait(1s)
    cy.click("Try 1")
    cy.click("Save")
    expect count_shown(cy) == 1 and cy.count(css(".hints")) == 0
  })
}

test "a finished kolam can be watched being drawn, and downloaded" {
  play(() => {
    street = new_street()
    ann = street.ann.open_tab("/kolams/{street.id}")
    expect not ann.is_visible("Watch it being drawn")
    street.finish()
    expect becomes_true(2s, () => ann.is_visible("Watch it being drawn"))
    wait(1s)
    ann.click("Watch it being drawn")
    line = ann.attribute(css(".loop"), "d") else panic("it's drawn")
    expect ann.attribute(css(".trace"), "d") == line
    expect becomes_true(10s, () => ann.is_visible("Watch it being drawn"))

    ann.click("More for this kolam")
    ann.click("Download the picture")
    file = ann.downloads()[0].text()
    expect file.contains(line) and file.split_text("<path").list().size == 3
  })
}

test "a kolam is printed whole, even if the board is zoomed in" {
  play(() => {
    street = new_street()
    street.finish()
    bo = street.bo.open_tab("/kolams/{street.id}")
    bo.click("Zoom in")
    wait(1s)
    bo.set_printing(true)
    (line, frame) = (bo.bounding_box(css(".loop")), bo.bounding_box(css(".zoomable-frame")))
    expect frame.x <= line.x and line.x + line.width <= frame.x + frame.width
    expect frame.y <= line.y and line.y + line.height <= frame.y + frame.height
  })
}

// The line's place and size, measured from the title, since the window may have scrolled.
fn place_on_paper(tab: BrowserTab) -> List<F64> {
  (line, title) = (tab.bounding_box(css(".loop")), tab.bounding_box(css("h1")))
  [line.x - title.x, line.y - title.y, line.width, line.height].map(pixels => pixels.round())
}

test "nothing that's done to the view moves what's printed" {
  set_time_limit(2m)
  play(() => {
    street = new_street()
    street.finish()
    bo = street.bo.open_tab("/kolams/{street.id}")
    bo.set_printing(true)
    printed = place_on_paper(bo)
    bo.set_printing(false)
    for _ in 0..each(0..=2) { bo.click("Zoom in") }
    match each("pan", "point", "trace") {
      "pan" => bo.press_in("The kolam", "left")
      "point" => bo.focus(bottom_left)
      else => bo.click("Watch it being drawn")
    }

    wait(1s)
    bo.set_printing(true)
    expect place_on_paper(bo) == printed
  })
}

test "a finger can press a gap, even on a board that's zoomed in" {
  play(() => {
    street = new_street()
    _ = street.bo.open_tab("/", browser: "phone")  // This signs the phone in.
    bo = open_blank_tab(browser: "phone")
    bo.add_touch_screen()
    bo.resize(390, 800)
    bo.visit("/kolams/{street.id}")
    bo.tap(top_left)
    expect count_shown(bo) == 7
    bo.click("Zoom in")
    bo.tap("column 2, between dots 1 and 2")
    expect count_shown(bo) == 6

    // Dragging moves the board, and chooses nothing.
    bo.drag("column 2, between dots 1 and 2", "column 2, between dots 2 and 3")
    expect count_shown(bo) == 6
  })
}

test "a quick second press takes a change back, and doesn't zoom" {
  play(() => {
    street = new_street()
    bo = street.bo.open_tab("/kolams/{street.id}")
    width = bo.bounding_box(top_left).width
    bo.double_click(top_left)
    wait(1s)
    expect count_shown(bo) == 9 and bo.bounding_box(top_left).width == width
  })
}

test "Save on a screen that's out of date says why it's refused, and keeps the draft" {
  play(() => {
    street = new_street()
    street.bo.send(street.flipping([at(-1, -2), at(0, -1)]))
    cy = street.cy.open_tab("/kolams/{street.id}")
    cy.click("row 2, between dots 1 and 2")
    cy.set_network(:late_request(5s), only: "/_calls/saving/save")
    cy.click("Save")
    street.bo.send(street.flipping([at(-2, -1)]))
    expect becomes_true(30s, () => cy.has_text(css("body"), "Someone else has just saved"))
    wait(10s)  // The page's second try arrives late too.
    expect cy.is_visible("4 loops → 4 loops")
    expect street.cy.send(Server.saving.history(street.id)).size == 2
  })
}

test "each loop is drawn in a color of its own" {
  play(() => {
    street = new_street()
    bo = street.bo.open_tab("/kolams/{street.id}")

    // The dots come before the nine rings.
    colors = List.filled_by(9, i => bo.attribute(css(".loop:nth-child({i + 2})"), "stroke") else "")
    expect Set.of(colors).size == 9 and colors[..2] == ["hsl(42 100% 96%)", "hsl(44 100% 55%)"]
  })
}

test "16 loops have plainly different colors, on the board, in the swatches and when downloaded" {
  play(() => {
    street = new_street(grid: square(4, :mirror))
    ann = street.ann.open_tab("/kolams/{street.id}")
    expect count_shown(ann) == 16
    drawn =
      List.filled_by(16, i => ann.attribute(css(".loop:nth-child({i + 2})"), "stroke") else "")
    expect drawn[0] == "hsl(42 100% 96%)"
    for floor in floor_colors() { expect_plainly_different(drawn, floor) }

    swatches = List.filled_by(16, i => ann.attribute("Follow loop {i + 1}", "style") else "")
    expect swatches.map(style => parsed(style.replace("color:", "").replace(";", "").trim()))
      == drawn.map(parsed)

    ann.click("More for this kolam")
    ann.click("Download the picture")
    expect loop_colors_in(ann.downloads()[0].text()).map(parsed) == drawn.map(parsed)
  })
}

const style_sheet: Str = embed "../site/style.css"

// The floor's colors at its edge and in its middle.
fn floor_colors() -> List<Text> {
  ["--floor: ", "radial-gradient(circle, "].map(before => {
    Text((style_sheet.cut_text(before).1 else panic("the floor has moved")).first_bytes(7))
  })
}

test "a saved change doesn't come back when a relative reverses it" {
  play(() => {
    street = new_street()
    bo = street.bo.open_tab("/kolams/{street.id}")
    bo.click(top_left)
    bo.click("Save")
    street.bo.send(street.flipping([at(-1, -2)]))
    expect becomes_true(2s, () => count_shown(bo) == 9) and bo.is_visible("All saved")
  })
}
