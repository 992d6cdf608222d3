// What someone is told when a handover drops their unsaved changes.
import test_tabs { BrowserTab, css }
import server/scenarios { wait }
import ./dead_end { column, new_dead_end, row }
import ./main { play }
import ./proposal_bar { bar }

with scenarios, test_tabs

const das_other = "row 2, between dots 2 and 3"
const das_step = "row 3, between dots 2 and 3"
const one_dropped = "1 unsaved change was dropped, because its gap is no longer your family's."

test "someone is told that a handover dropped their change, and still is ten minutes later" {
  (width, height) = each((1280, 800), (320, 568), (844, 390))
  play(() => {
    kolam = new_dead_end()
    das = kolam.screen_of(kolam.das)
    das.resize(width, height)
    for gap in [das_other, das_step] { das.press_in(gap, "enter") }
    kolam.give(column(2, 2), "Rao")
    wait(3s)
    expect bar(das) == "2 unsaved changes | 3 loops → One line"
    expect not das.has_text(css("body"), "dropped")

    kolam.give(row(3, 2), "Rao")
    wait(10m)
    expect bar(das) == "1 unsaved change | 3 loops → 5 loops" and das.is_visible(one_dropped)
  })
}
