// Seeing and answering proposals through the page.
import tasks
import test_tabs { BrowserTab, css }
import server/scenarios { TestClient, becomes_true, wait }
import ./account { joined }
import ./dead_end { column, cross, detour, new_dead_end, row, turn }
import ./main { play }
import ./proposals
import ./screens { loops_drawn }

with scenarios, test_tabs

fn buttons(tab: BrowserTab) -> List<Text> { tab.texts(css(".proposal button")) }

fn is_told_at_home(member: TestClient) -> Bool {
  member.open_tab("/").is_visible("A proposal awaits your family")
}

test "everyone sees a proposal, and only the awaited families are told that they are" {
  play(() => {
    kolam = new_dead_end()
    id = kolam.propose(kolam.rao(), detour)
    people = [kolam.ann, kolam.iyer(), kolam.rao(), kolam.nair(), kolam.das()]
    tabs = people.map(person => kolam.screen_of(person))
    for tab in tabs {
      expect tab.texts(css(".proposal :is(strong, .badge, .status)"))
        == ["rao for Rao", "3 loops → One line", "Awaiting Iyer", "Awaiting Das"]
    }

    expect tabs.map(tab => buttons(tab).join(", ")) == [
      "Preview, End it",
      "Preview, Say no, Agree",
      "Preview, End it",
      "Preview",
      "Preview, Say no, Agree",
    ]
    expect people.map(is_told_at_home) == [false, true, false, false, true]
    expect tabs.map(tab => tab.is_visible("Rao's proposal awaits your family."))
      == [false, true, false, false, true]

    tabs[1].click("Agree: Rao's proposal")
    expect tabs[1].texts(css(".proposal .status")) == ["iyer agreed for Iyer", "Awaiting Das"]
    expect buttons(tabs[1]) == ["Preview", "Say no", "Agreed"]
      and tabs[1].count(css(".awaited")) == 0
    expect people.map(is_told_at_home) == [false, false, false, false, true]

    kolam.agree(kolam.das(), id)
    wait(3s)
    expect tabs.all(tab => loops_drawn(tab) == 1 and tab.count(css(".proposal")) == 0)
    expect tabs.map(tab => tab.is_visible("Your family's last proposal was saved."))
      == [false, false, true, false, false]
  })
}

test "an awaited family is told without scrolling, even on a phone that has scrolled down" {
  play(() => {
    kolam = new_dead_end()
    das = kolam.screen_of(kolam.das())
    das.resize(320, 568)
    if each(false, true) { das.focus("Show suggestions") }
    _ = kolam.propose(kolam.rao(), detour)
    _ = kolam.propose(kolam.iyer(), detour)
    expect becomes_true(3s, () => das.is_visible("2 proposals await your family."))
    (notice, top_bar) =
      (das.bounding_box(css(".awaited")), das.bounding_box(css(".shell > header")))
    expect max(0.0, top_bar.y + top_bar.height) <= notice.y and notice.y + notice.height <= 568.0
  })
}

test "an answer from an old screen alters nothing, and the person is told so" {
  play(() => {
    (kolam, relative) = (new_dead_end(), joined("uma"))
    kolam.join(relative, "Das")
    _ = kolam.propose(kolam.iyer(), detour)
    (iyer, das, uma) =
      (kolam.screen_of(kolam.iyer()), kolam.screen_of(kolam.das()), kolam.screen_of(relative))
    uma.set_network(:lost_request(100), only: "/_calls/live")
    uma.reload()  // From now on her screen hears of nothing.
    das.click("Say no: Iyer's proposal")
    said_no = "Your family's last proposal ended when das said no for Das."
    expect becomes_true(3s, () => iyer.is_visible(said_no))

    _ = kolam.propose(kolam.iyer(), detour)
    uma.click(each("Agree: Iyer's proposal", "Say no: Iyer's proposal"))
    wait(3s)
    expect uma.is_visible("That proposal has already ended, so your answer altered nothing.")
    expect kolam.open() == ["iyer for Iyer: 3 to 1; Iyer by iyer, Das awaited"]
    expect kolam.new_entries().is_empty() and not iyer.is_visible(said_no)
  })
}

test "someone whose answer arrives late is told, though the proposal has left their screen" {
  play(() => {
    kolam = new_dead_end()
    id = kolam.propose(kolam.iyer(), detour)
    das = kolam.screen_of(kolam.das())
    das.set_network(:late_request(1900ms), only: "/_calls/proposals/agree")
    das.click("Agree: Iyer's proposal")
    kolam.iyer().send(Server.proposals.end(kolam.id, id))
    wait(4s)
    expect das.is_visible("That proposal has already ended, so your answer altered nothing.")
    expect das.count(css(".proposal")) == 0 and kolam.loops() == 3
  })
}

test "agreements that come at once save it once, even if a reply is lost" {
  play(() => {
    (kolam, relative) = (new_dead_end(), joined("uma"))
    kolam.join(relative, "Das")
    agreeing = Server.proposals.agree(kolam.id, kolam.propose(kolam.rao(), detour))
    das = kolam.screen_of(kolam.das())
    das.set_network(:lost_reply(1), only: "/_calls/proposals/agree")
    simulate(only: [], () => {
      _ = tasks.all(
        () => das.click("Agree: Rao's proposal"),
        () => kolam.iyer().send(agreeing),
        () => relative.post_call(agreeing),
      )

      wait(30s)
      expect loops_drawn(das) == 1 and kolam.open().is_empty()
      expect kolam.new_entries().map(it => it.agreed.map(by => by.family).sorted())
        == [["Das", "Iyer"]]
    })
  })
}

test "a family is told who ended its proposal, or why it lapsed" {
  play(() => {
    kolam = new_dead_end()
    id = kolam.propose(kolam.rao(), detour)
    kolam.agree(kolam.iyer(), id)
    how = match each(0..7) {
      0 => {
        kolam.screen_of(kolam.ann).click("End it: Rao's proposal")
        "was ended by ann"
      }
      1 => {
        kolam.flip(kolam.iyer(), [row(1, 1)])
        "lapsed, because the gap in row 1, between dots 1 and 2, was altered"
      }
      2 => {
        kolam.give(row(3, 2), "Nair")
        "lapsed, because the gap in row 3, between dots 2 and 3, changed hands"
      }
      3 => {
        kolam.remove_family("Das")
        "lapsed, because a family that it needed was removed"
      }
      4 => {
        kolam.remove_member("iyer", "Iyer")
        "lapsed, because the organizer removed someone who sent it or agreed to it"
      }
      5 => {
        kolam.flip(kolam.das(), [row(2, 2)])
        "lapsed, because it no longer lowered the count (5 loops → 5 loops)"
      }
      else => {
        kolam.agree(kolam.das(), id)
        _ = kolam.propose(kolam.rao(), [turn(column(2, 1)), cross(column(2, 2))])
        kolam.agree(kolam.das(), kolam.propose(kolam.nair(), [turn(row(3, 1)), cross(row(2, 2))]))
        "lapsed, because it would have broken the line into 7 loops"
      }
    }

    expect kolam.screen_of(kolam.rao()).texts(css(".last-ending"))
      == ["Your family's last proposal {how}."]
  })
}
