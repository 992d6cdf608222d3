// Previewing a proposal on the board.
import test_tabs { BrowserTab, css }
import server/scenarios { becomes_true, wait }
import ../share/paths { tiles_path }
import ../share/points { at }
import ./dead_end { column, das_other, das_spare, detour, new_dead_end, row }
import ./main { play }
import ./proposals
import ./screens { bar, loops_drawn, open_on_phone }

with scenarios, test_tabs

// Each of the detour's gaps with its copies, in reading order.
const iyers_tiles = tiles_path([row(1, 1), column(5, 1), column(1, 4), row(5, 4)])
const das_tiles = tiles_path([at(0, -1), at(-1, 0), at(1, 0), at(0, 1)])

fn marked(tab: BrowserTab) -> List<Text> {
  [".proposed.mine", ".proposed:not(.mine)"].map(it => tab.attribute(css(it), "d") else "")
}

test "a preview on a phone marks the family's own gaps apart, and keeps its unsaved changes" {
  play(() => {
    kolam = new_dead_end()
    _ = kolam.propose(kolam.rao(), detour)
    das = open_on_phone(kolam.das(), "/kolams/{kolam.id}", 390, 800)
    das.tap(das_other)
    expect loops_drawn(das) == 5

    das.tap(each("Preview", "Preview: Rao's proposal"))
    wait(1s)
    expect loops_drawn(das) == 1
    expect bar(das) == "Rao's proposal | 3 loops → One line | Close | Say no | Agree"
    expect marked(das) == [das_tiles, iyers_tiles] and das.count(css(".hint-marker")) == 0
    expect das.texts(css(".preview-list :is(h3, li)")) == [
      "For Das, your family",
      "Cross in row 3, between dots 2 and 3",
      "For Iyer",
      "Turn away in row 1, between dots 1 and 2",
    ]

    // The whole board is in view, and nothing covers it.
    (board, top_bar) = (das.bounding_box(css(".board")), das.bounding_box(css(".shell > header")))
    expect max(0.0, top_bar.y + top_bar.height) <= board.y
    expect board.y + board.height <= das.bounding_box(css(".action-bar")).y

    das.tap(das_other)
    expect das.is_visible("Close the preview to draw.") and loops_drawn(das) == 1
    wait(10s)
    das.tap("Close the preview")
    expect loops_drawn(das) == 5
      and bar(das) == "1 unsaved change | 3 loops → 5 loops | Discard | Save"
  })
}

test "anyone can preview a proposal, which follows the saves and closes when it ends" {
  play(() => {
    kolam = new_dead_end()
    id = kolam.propose(kolam.rao(), detour)
    ann = kolam.screen_of(kolam.ann)
    ann.click("Preview: Rao's proposal")
    expect marked(ann)[0] == "" and marked(ann)[1].size == iyers_tiles.size + das_tiles.size

    kolam.flip(kolam.das(), [column(2, 2)])
    expect becomes_true(3s, () => bar(ann) == "Rao's proposal | 5 loops → 3 loops | Close | End it")
    expect loops_drawn(ann) == 3

    // Rao's next proposal doesn't take its place.
    kolam.rao().send(Server.proposals.end(kolam.id, id))
    _ = kolam.propose(kolam.rao(), detour)
    expect becomes_true(3s, () => loops_drawn(ann) == 5) and ann.count(css(".proposed")) == 0
  })
}

test "agreeing from a preview saves the proposal, and not the unsaved changes" {
  play(() => {
    kolam = new_dead_end()
    _ = kolam.propose(kolam.iyer(), detour)
    das = kolam.screen_of(kolam.das())
    das.click(das_spare)
    das.click("Preview")
    das.click(css(".action-bar button", text: "Agree"))
    expect kolam.loops() == 1 and kolam.new_entries().map(it => it.changes) == [detour]
    expect das.is_visible("1 unsaved change") and loops_drawn(das) == 3
  })
}

test "a preview keeps a proposal that's being made" {
  play(() => {
    kolam = new_dead_end()
    _ = kolam.propose(kolam.rao(), detour)
    nair = kolam.screen_of(kolam.nair())
    for target in ["Start a proposal", das_other, "Preview: Rao's proposal"] { nair.click(target) }
    expect loops_drawn(nair) == 1
    nair.click("Close the preview")
    expect loops_drawn(nair) == 5 and nair.is_visible("Proposing 1 change")
  })
}
