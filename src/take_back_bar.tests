// Taking back a save through the page.
import tasks
import test_tabs { BrowserTab, css }
import server/scenarios { TestClient, becomes_true, kill, start, wait }
import ./account { joined }
import ./dead_end { column, detour, new_dead_end, row }
import ./main { play }
import ./screens { bar, loops_drawn, open_on_phone }
import ./test_kolam { TestKolam }

with scenarios, test_tabs

fn history_of(kolam: TestKolam, person: TestClient) -> BrowserTab {
  person.open_tab("/kolams/{kolam.id}/history")
}

// The oldest entry's `number` is 1.
fn entry(number: Int) -> Text { css(".saves li:nth-last-child({number}) > button") }

fn offer_for(tab: BrowserTab, number: Int) -> Text {
  tab.click(entry(number))
  bar(tab)
}

const nothing_left = "Nothing is left to take back | Its gaps are all as they were before it."

test "on a phone, a family takes back its save, and then takes that back" {
  play(() => {
    kolam = new_dead_end()
    nair = open_on_phone(kolam.nair(), "/kolams/{kolam.id}/history", 320, 568)
    ann = kolam.screen_of(kolam.ann)
    nair.tap(entry(3))
    expect bar(nair) == "2 gaps to put back | 3 loops → 9 loops | Take back"
    button = nair.bounding_box("Take back")
    expect 0.0 <= button.y and button.y + button.height <= 568.0 and button.height >= 40.0
    expect kolam.loops() == 3 and not nair.overflows_horizontally(css("main"))

    wait(1s)
    nair.tap("Take back")
    expect becomes_true(3s, () => loops_drawn(nair) == 9 and loops_drawn(ann) == 9)
    expect nair.count(css(".saves li")) == 4 and bar(nair).is_empty()
    expect nair.texts(css(".saves li:first-child :is(strong, .took-back, .badge)"))
      == ["nair for Nair", "Took back Nair's save, made by nair", "3 → 9 loops"]
    expect nair.has_text(entry(4), "2 changes")

    wait(1s)
    expect offer_for(nair, 4) == "2 gaps to put back | 9 loops → 3 loops | Take back"
    wait(1s)
    nair.tap("Take back")
    expect becomes_true(3s, () => loops_drawn(nair) == 3) and nair.count(css(".saves li")) == 5
    for position, loops in [25, 17, 9, 3, 9, 3] {
      nair.type("Replay the saves", "{position}")
      expect loops_drawn(nair) == loops
    }
  })
}

test "the button is in sight when an entry far down the list is chosen, on any screen" {
  (width, height) = each((320, 568), (800, 390), (1280, 720))
  play(() => {
    kolam = new_dead_end()
    for _ in 0..12 { kolam.flip(kolam.das(), [column(2, 2)]) }
    iyer = history_of(kolam, kolam.iyer())
    iyer.resize(width, height)
    iyer.click(entry(1))
    wait(1s)
    button = iyer.bounding_box("Take back")
    expect 0.0 <= button.y and button.y + button.height <= F64(height)
  })
}

test "a double press on an entry only chooses it, though the button comes up on that very spot" {
  play(() => {
    kolam = new_dead_end()
    nair = history_of(kolam, kolam.nair())
    nair.resize(390, 740)
    (entry_box, x, y) = (nair.bounding_box(entry(3)), 330.0, 695.0)
    nair.point_at(entry(3), x - entry_box.x, y - entry_box.y)
    nair.double_click(entry(3))
    wait(2s)
    button = nair.bounding_box("Take back")
    expect 0.0 < x - button.x < button.width and 0.0 < y - button.y < button.height
    expect kolam.new_entries().is_empty()
  })
}

test "the offer goes by the kolam as it is now, and not as it was" {
  play(() => {
    kolam = new_dead_end()
    (iyer, rao) = (history_of(kolam, kolam.iyer()), history_of(kolam, kolam.rao()))
    if each("oldest", "partly put back") == "oldest" {
      expect offer_for(iyer, 1) == "2 gaps to put back | 3 loops → 9 loops | Take back"
      iyer.click("Take back")
      expect loops_drawn(iyer) == 9 and kolam.loops() == 9
    } else {
      rao.click(entry(2))
      kolam.flip(kolam.rao(), [column(2, 1)])
      wait(3s)
      expect bar(rao) == "1 gap to put back | 7 loops → 9 loops | Take back"
      rao.click("Take back")
      expect loops_drawn(rao) == 9 and rao.has_text(entry(5), "1 change ·")
    }
  })
}

test "a save can be found and taken back when 200 have come since" {
  set_time_limit(2m)
  play(() => {
    kolam = new_dead_end()
    for _ in 0..197 { kolam.flip(kolam.das(), [column(2, 2)]) }
    iyer = history_of(kolam, kolam.iyer())
    expect iyer.count(css(".saves li")) == 200 and not iyer.is_visible("Show earlier saves")

    kolam.flip(kolam.das(), [column(2, 2)])
    expect becomes_true(3s, () => iyer.is_visible("Show earlier saves"))
    iyer.click("Show earlier saves")
    expect becomes_true(3s, () => iyer.count(css(".saves li")) == 201)
    expect not iyer.is_visible("Show earlier saves")
    expect offer_for(iyer, 1) == "2 gaps to put back | 3 loops → 9 loops | Take back"
    expect loops_drawn(iyer) == 17
    iyer.click("Take back")
    expect loops_drawn(iyer) == 9 and iyer.count(css(".saves li")) == 202

    // Ann's list doesn't reach back to the entry that it took back.
    ann = history_of(kolam, kolam.ann)
    expect ann.texts(css(".took-back")) == ["Took back Iyer's save, made by iyer"]
  })
}

test "an entry whose gaps are all as they were says so, in place of the button" {
  play(() => {
    kolam = new_dead_end()
    for _ in 0..2 { kolam.flip(kolam.das(), [column(2, 2)]) }
    das = history_of(kolam, kolam.das())
    expect offer_for(das, 4) == nothing_left
    expect offer_for(das, 5) == "1 gap to put back | 3 loops → 5 loops | Take back"
  })
}

test "people are offered only their own family's entries, and only when they choose one" {
  play(() => {
    kolam = new_dead_end()
    for (person, own) in [(kolam.rao(), 2), (kolam.nair(), 3), (kolam.das(), 0), (kolam.ann, 0)] {
      tab = history_of(kolam, person)
      expect bar(tab).is_empty()
      for number in 1..=3 { expect offer_for(tab, number).is_empty() == (number != own) }
      tab.type("Replay the saves", "2")
      expect bar(tab).is_empty()
    }

    expect kolam.new_entries().is_empty()
  })
}

test "a family is told why a save can't be taken back" {
  play(() => {
    kolam = new_dead_end()
    id = kolam.propose(kolam.rao(), detour)
    for member in [kolam.iyer(), kolam.das()] { kolam.agree(member, id) }
    (rao, cannot) = (history_of(kolam, kolam.rao()), "This save can't be taken back")
    expect offer_for(rao, 2)
      == "{cannot} | The kolam is one line now, and these changes would break it."
    expect offer_for(rao, 4) == "{cannot} | The gap in row 1, between dots 1 and 2, is for Iyer."
    kolam.remove_family("Iyer")
    wait(3s)
    expect bar(rao) == "{cannot} | The gap in row 1, between dots 1 and 2, is in nobody's section."
  })
}

test "someone whose press arrives late is told why it did nothing" {
  play(() => {
    kolam = new_dead_end()
    nair = history_of(kolam, kolam.nair())
    nair.click(entry(3))
    nair.set_network(:late_request(1900ms), only: "/_calls/saving/take_back")
    nair.click("Take back")
    why = if each("taken back", "handed on") == "taken back" {
      expect kolam.take_back(kolam.nair(), 3)
      "Someone in your family got there first, so nothing was left to take back."
    } else {
      kolam.flip(kolam.nair(), [row(3, 1)])
      kolam.give(row(3, 1), "Das")
      kolam.flip(kolam.das(), [row(3, 1)])
      "One of those gaps isn't in your family's section, so nothing was saved."
    }

    entries = kolam.new_entries()
    expect becomes_true(4s, () => nair.is_visible(why)) and kolam.new_entries() == entries
  })
}

test "a double press takes it back once, and the button doesn't move on to a relative's entry" {
  play(() => {
    kolam = new_dead_end()
    (nair, other_tab) = (history_of(kolam, kolam.nair()), history_of(kolam, kolam.nair()))
    for tab in [nair, other_tab] { tab.click(entry(3)) }
    nair.double_click("Take back")
    wait(3s)
    expect not nair.is_visible("Take back") and bar(other_tab) == nothing_left
    expect kolam.loops() == 9 and kolam.new_entries().size == 1
  })
}

test "two members who press at once take it back once, even if a reply is lost" {
  play(() => {
    (kolam, meera) = (new_dead_end(), joined("meera"))
    kolam.join(meera, "Nair")
    (nair, relative) = (history_of(kolam, kolam.nair()), history_of(kolam, meera))
    for tab in [nair, relative] { tab.click(entry(3)) }
    nair.set_network(:lost_reply(1), only: "/_calls/saving/take_back")
    simulate(only: [], () => {
      _ = tasks.all(() => nair.click("Take back"), () => relative.click("Take back"))
      wait(30s)
      expect loops_drawn(nair) == 9 and loops_drawn(relative) == 9 and kolam.new_entries().size == 1
    })
  })
}

test "a request that's sent again does nothing, even once a relative has restored the save" {
  play(() => {
    (kolam, meera) = (new_dead_end(), joined("meera"))
    kolam.join(meera, "Nair")
    nair = history_of(kolam, kolam.nair())
    nair.click(entry(3))
    nair.set_network(:lost_reply(3), only: "/_calls/saving/take_back")
    nair.click("Take back")
    expect kolam.take_back(meera, 4) and not nair.is_visible("That save has been taken back.")
    kill()
    start([])
    expect becomes_true(30s, () => nair.is_visible("That save has been taken back."))
    expect kolam.loops() == 3 and kolam.new_entries().size == 2
  })
}

test "on a phone, one take-back's toast doesn't cover the next one's button" {
  play(() => {
    kolam = new_dead_end()
    nair = open_on_phone(kolam.nair(), "/kolams/{kolam.id}/history", 390, 740)
    for target in [entry(3), "Take back", entry(4)] {
      nair.press_in(target, "enter")
      wait(1s)
    }

    expect not nair.bounding_box(css(".toast")).overlaps(nair.bounding_box(css(".action-bar")))
  })
}
