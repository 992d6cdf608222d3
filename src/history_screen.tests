import test_tabs { BrowserTab, css }
import server/scenarios { becomes_true, stored_rows, wait }
import ../share/grid { Grid }
import ../share/points { at }
import ./account { joined }
import ./dead_end { column, detour, new_dead_end }
import ./main { play }
import ./screens { loops_drawn }
import ./street { new_street }
import ./test_kolam { started_by }

with scenarios, test_tabs

test "the history lists each save, and replays the kolam as it was then" {
  play(() => {
    street = new_street()
    tab = street.ann.open_tab("/kolams/{street.id}/history")
    expect tab.is_visible("Nobody has saved a change yet.")

    // The same gap is changed twice, so the saves have to be rewound in the right order.
    street.iyer().send(street.flipping([at(-1, -2), at(0, -1)]))
    street.rao().send(street.flipping([at(-1, 2)]))
    street.iyer().send(street.flipping([at(0, -1)]))
    expect becomes_true(2s, () => tab.count(css(".saves li")) == 3)
    expect tab.texts(css(".saves strong")) == ["iyer for Iyer", "rao for Rao", "iyer for Iyer"]
    expect tab.texts(css(".saves .badge")) == ["4 → 5 loops", "6 → 4 loops", "9 → 6 loops"]

    for position, loops in [9, 6, 4, 5] {
      tab.type("Replay the saves", "{position}")
      expect loops_drawn(tab) == loops
    }

    tab.click(css(".saves li:nth-child(2) button"))
    expect loops_drawn(tab) == 4
    expect tab.attribute(css(".changed"), "d")
      == "M-10 10l10 10 -10 10 -10 -10zM10 10l10 10 -10 10 -10 -10z"

    tab.type("Replay the saves", "1")
    street.rao().send(street.flipping([at(-1, 0)]))
    expect becomes_true(2s, () => tab.count(css(".saves li")) == 4)
    expect loops_drawn(tab) == 6
  })
}

test "past 200 saves, the history has the latest, and replays back to just before them" {
  set_time_limit(2m)
  play(() => {
    street = new_street()
    street.rao().send(street.flipping([at(-1, 2)]))
    street.rao().send(street.flipping([at(0, 1)]))
    street.iyer().send(street.flipping([at(0, -1)]))
    for _ in 0..199 { street.iyer().send(street.flipping([at(-1, -2)])) }

    // The Raos' two saves have dropped off the list, but what they drew stays.
    tab = street.ann.open_tab("/kolams/{street.id}/history")
    counts = tab.texts(css(".saves .badge"))
    expect tab.texts(css(".saves strong")) == List.filled(200, Text("iyer for Iyer"))
    expect counts[..2] == ["5 → 3 loops", "3 → 5 loops"] and counts[199] == "6 → 5 loops"
    for (position, loops) in [(0, 6), (1, 5), (2, 3), (199, 5), (200, 3)] {
      tab.type("Replay the saves", "{position}")
      expect loops_drawn(tab) == loops
    }

    // Someone is looking at the oldest save when it drops off too.
    tab.type("Replay the saves", "1")
    street.rao().send(street.flipping([at(-1, 0)]))
    expect becomes_true(2s, () => tab.texts(css(".saves strong"))[0] == "rao for Rao")
    expect tab.count(css(".saves li")) == 200 and loops_drawn(tab) == 5
    expect stored_rows("saves").size == 203
  })
}

test "a proposal is one entry that names everyone, and one step of the replay" {
  play(() => {
    kolam = new_dead_end()
    id = kolam.propose(kolam.rao(), detour)
    for member in [kolam.iyer(), kolam.das()] { kolam.agree(member, id) }
    tab = kolam.nair().open_tab("/kolams/{kolam.id}/history")
    expect tab.count(css(".saves li")) == 4
    expect tab.texts(css(".saves li:first-child :is(strong, .badge)"))
      == ["rao for Rao", "3 → One line"]
    expect tab.has_text(css(".saves li:first-child"), "2 changes")
    expect tab.texts(css(".agreed")) == ["A proposal, agreed by iyer for Iyer, das for Das"]
    tab.type("Replay the saves", "3")
    expect loops_drawn(tab) == 3
  })
}

// Scrolls just far enough to see the slider, and returns how far that was. The whole picture then
// has to be in view too, below the top bar.
fn scroll_to_replay(tab: BrowserTab, height: Int) -> F64 {
  slider = tab.bounding_box("Replay the saves")
  needed = max(0.0, (slider.y + slider.height - F64(height)).ceil())
  tab.scroll_by(css("h1"), 0.0, needed)
  wait(1s)
  (picture, top_bar) = (tab.bounding_box(css(".floor")), tab.bounding_box(css(".shell > header")))
  moved = tab.bounding_box("Replay the saves")
  expect max(0.0, top_bar.y + top_bar.height) <= picture.y
  expect picture.y + picture.height <= moved.y and moved.y + moved.height <= F64(height)
  needed
}

test "on a phone held sideways, the whole picture and its slider are in view together" {
  (width, height) = each((915, 412), (844, 390))
  play(() => {
    kolam = new_dead_end()
    for _ in 0..27 { kolam.flip(kolam.das(), [column(2, 2)]) }
    tab = kolam.das().open_tab("/kolams/{kolam.id}/history")
    tab.resize(width, height)
    expect tab.count(css(".saves li")) == 30 and scroll_to_replay(tab, height) <= 200.0
    tab.type("Replay the saves", "0")
    expect loops_drawn(tab) == 25
  })
}

type Width = Int where 320 <= it <= 1400
type Height = Int where 320 <= it <= 900

test "so they are for any grid in any window, once the heading is scrolled past" (
  grid: Grid,
  width: Width,
  height: Height,
) {
  set_time_limit(2m)
  play(() => {
    ann = joined("ann")
    kolam = started_by(ann, [ann], grid)

    // On the smallest diamond, the first of these finishes the line.
    for _ in 0..16 {
      if kolam.loops() == 1 { break }
      kolam.flip(ann, kolam.family("Iyer").section[..1])
    }

    tab = ann.open_tab("/kolams/{kolam.id}/history")
    tab.resize(width, height)
    above_picture = tab.bounding_box(css(".floor")).y
    expect scroll_to_replay(tab, height) <= above_picture
  })
}
