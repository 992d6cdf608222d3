// Printing a kolam. These measure the page in a window that's the size of a sheet within its
// margins, and test/printing.py counts real sheets.
import calls { Edit }
import test_tabs { BoundingBox, BrowserTab, css }
import server/scenarios { wait }
import ../share/grid { Grid }
import ../share/points { square }
import ./kolams
import ./main { play }
import ./state { Title }
import ./street { new_street }

with scenarios, test_tabs

const pixels_per_cm = 96.0 / 2.54

// A4 and US Letter, each way up. The margins are half an inch, which is more than Chromium's.
const sheets: List<(Int, Int)> = [(697, 1026), (1026, 697), (720, 960), (960, 720)]

fn is_inside(box: BoundingBox, outer: BoundingBox) -> Bool {
  outer.x <= box.x
    and box.x + box.width <= outer.x + outer.width
    and outer.y <= box.y
    and box.y + box.height <= outer.y + outer.height
}

// How long the drawing is along its longer side, in centimeters.
fn longer_side(loops: [BoundingBox]) -> F64 {
  var left = loops[0].x, top = loops[0].y, right = loops[0].x, bottom = loops[0].y
  for box in loops {
    (left, right) = (min(left, box.x), max(right, box.x + box.width))
    (top, bottom) = (min(top, box.y), max(bottom, box.y + box.height))
  }

  max(right - left, bottom - top) / pixels_per_cm
}

fn expect_whole_on_each_sheet(tab: BrowserTab, loop_count: Int) {
  tab.set_printing(true)
  for (width, height) in sheets {
    tab.resize(width, height)
    page = tab.bounding_box(css("html"))
    expect page.height <= F64(height) and not tab.overflows_horizontally(css("html"))

    (title, loops) = (tab.bounding_box(css("h1")), tab.bounding_boxes(css(".loop")))
    frame = tab.bounding_box(css("figure > :is(.board, .floor)"))
    expect is_inside(title, page) and is_inside(frame, page) and not title.overlaps(frame)
    expect loops.size == loop_count and loops.all(box => is_inside(box, frame))
    expect longer_side(loops) >= 12.0
  }

  tab.set_printing(false)
}

// Ann prints each of the kolam's screens, and then the board once she has zoomed in.
fn print_every_screen(grid: Grid, title: Title) {
  play(() => {
    street = new_street(grid: grid)
    _ = street.ann.send(Server.kolams.rename(street.id, Edit<Title>.of("Pongal", title)))
    street.bo.send(street.flipping(street.family("Iyer").section[..1]))
    ann = street.ann.open_tab("/kolams/{street.id}")
    loop_count = ann.count(css(".loop"))
    for screen in ["History", "Families", "Draw"] {
      ann.click(screen)
      expect_whole_on_each_sheet(ann, loop_count)
    }

    ann.click("Zoom in")
    wait(1s)
    expect_whole_on_each_sheet(ann, loop_count)
  })
}

test "any grid prints whole with its title, and at least 12 cm long" (grid: Grid, title: Title) {
  set_time_limit(5m)
  print_every_screen(grid, title)
}

fn rectangle(columns: grid.DotCount, rows: grid.DotCount) -> Grid {
  Grid { shape: :rectangle, columns, rows, symmetry: :mirror }
}

// The smallest grid is the one that fills least of its picture.
test "so do the smallest, largest, widest and tallest, with the widest title" {
  set_time_limit(5m)
  diamond = Grid { shape: :diamond, columns: 9, rows: 9, symmetry: :quarter_turn }
  grid = each(square(3, :mirror), square(15, :mirror), rectangle(9, 7), rectangle(3, 15), diamond)
  print_every_screen(grid, "W".repeat(80))
}
