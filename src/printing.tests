// Printing a kolam. These measure the page in a window that's the size of a sheet within its
// margins, and test/printing.py counts real sheets.
import test_tabs { BoundingBox, BrowserTab, css }
import server/scenarios { wait }
import ../share/grid { Grid }
import ./account { joined }
import ./dead_end { das_other, detour, new_dead_end }
import ./kolams
import ./main { play }
import ./state { Title }
import ./street { bottom_left, finish, new_street }

with scenarios, test_tabs

const pixels_per_cm = 96.0 / 2.54

// In pixels. The margins are half an inch, which is more than Chromium's.
table Sheet        | width: Int | height: Int {
  a4_portrait      | 697        | 1026
  a4_landscape     | 1026       | 697
  letter_portrait  | 720        | 960
  letter_landscape | 960        | 720
}

table Screen   | reached_by: Str {
  history      | "History"
  families     | "Families"
  board        | "Draw"
  zoomed_board | "Zoom in"
}

fn is_inside(box: BoundingBox, outer: BoundingBox) -> Bool {
  outer.x <= box.x
    and box.x + box.width <= outer.x + outer.width
    and outer.y <= box.y
    and box.y + box.height <= outer.y + outer.height
}

// How long the drawing is along its longer side, in centimeters.
fn longer_side(loops: [BoundingBox]) -> F64 {
  var left = loops[0].x, top = loops[0].y, right = loops[0].x, bottom = loops[0].y
  for box in loops {
    (left, right) = (min(left, box.x), max(right, box.x + box.width))
    (top, bottom) = (min(top, box.y), max(bottom, box.y + box.height))
  }

  max(right - left, bottom - top) / pixels_per_cm
}

fn expect_whole_on(sheet: Sheet, tab: BrowserTab, loop_count: Int) {
  tab.set_printing(true)
  tab.resize(sheet.width, sheet.height)
  page = tab.bounding_box(css("html"))
  expect page.height <= F64(sheet.height) and not tab.overflows_horizontally(css("html"))

  (title, loops) = (tab.bounding_box(css("h1")), tab.bounding_boxes(css(".loop")))
  frame = tab.bounding_box(css("figure > :is(.board, .floor)"))
  expect is_inside(title, page) and is_inside(frame, page) and not title.overlaps(frame)
  expect loops.size == loop_count and loops.all(box => is_inside(box, frame))
  expect longer_side(loops) >= 12.0
  tab.set_printing(false)
}

fn print(grid: Grid, title: Title, organizer_name: Str, screens: [Screen], sheets: [Sheet]) {
  play(() => {
    organizer = joined("ann", called: organizer_name)
    id = organizer.send(Server.kolams.create(title, grid, :woven(1), ["Iyer"]))
    ann = organizer.open_tab("/kolams/{id}")
    loop_count = ann.count(css(".loop"))
    for screen in screens {
      ann.click(screen.reached_by)
      for sheet in sheets { expect_whole_on(sheet, ann, loop_count) }
    }
  })
}

test "any grid prints whole with its title, and at least 12 cm long" (
  grid: Grid,
  title: Title,
  screen: Screen,
  sheet: Sheet,
) {
  set_time_limit(5m)
  print(grid, title, "Ann", [screen], [sheet])
}

fn rectangle(columns: grid.DotCount, rows: grid.DotCount) -> Grid {
  Grid { shape: :rectangle, columns, rows, symmetry: :mirror }
}

fn diamond(across: grid.DotCount) -> Grid {
  Grid { shape: :diamond, columns: across, rows: across, symmetry: :quarter_turn }
}

// The smallest grids fill least of their pictures.
test "so do the smallest, largest and tallest, under the widest title and name" {
  set_time_limit(5m)
  grid = each(
    diamond(3),
    diamond(9),
    rectangle(3, 3),
    rectangle(9, 7),
    rectangle(15, 15),
    rectangle(3, 15),
  )
  print(grid, "W".repeat(80), "W".repeat(100), Screen.all, Sheet.all)
}

test "a printout has the unsaved changes, a preview or the replay, as the screen does" {
  play(() => {
    kolam = new_dead_end()
    _ = kolam.propose(kolam.rao(), detour)
    das = kolam.screen_of(kolam.das())
    das.set_allowed(:dialogs, true)  // Das leaves the unsaved change behind.
    for (press, loop_count) in [
      (Text(das_other), 5),
      ("Preview: Rao's proposal", 1),
      ("History", 3),
      (css(".saves li:last-child > button"), 17),
      ("Families", 3),
    ] {
      das.press_in(press, "enter")
      expect_whole_on(:a4_landscape, das, loop_count)
    }
  })
}

test "a kolam is printed whole, even if the board is zoomed in" {
  play(() => {
    street = new_street()
    finish(street)
    iyer = street.screen_of(street.iyer())
    iyer.click("Zoom in")
    wait(1s)
    iyer.set_printing(true)
    (line, frame) = (iyer.bounding_box(css(".loop")), iyer.bounding_box(css(".zoomable-frame")))
    expect frame.x <= line.x and line.x + line.width <= frame.x + frame.width
    expect frame.y <= line.y and line.y + line.height <= frame.y + frame.height
  })
}

// The line's place and size, measured from the title, since the window may have scrolled.
fn place_on_paper(tab: BrowserTab) -> List<F64> {
  (line, title) = (tab.bounding_box(css(".loop")), tab.bounding_box(css("h1")))
  [line.x - title.x, line.y - title.y, line.width, line.height].map(pixels => pixels.round())
}

test "nothing that's done to the view moves what's printed" {
  set_time_limit(2m)
  play(() => {
    street = new_street()
    finish(street)
    iyer = street.screen_of(street.iyer())
    iyer.set_printing(true)
    printed = place_on_paper(iyer)
    iyer.set_printing(false)
    for _ in 0..each(0..=2) { iyer.click("Zoom in") }
    match each("pan", "point", "trace") {
      "pan" => iyer.press_in("The kolam", "left")
      "point" => iyer.focus(bottom_left)
      else => iyer.click("Watch it being drawn")
    }

    wait(1s)
    iyer.set_printing(true)
    expect place_on_paper(iyer) == printed
  })
}
