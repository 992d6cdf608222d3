// Making a proposal through the page.
import calls { Edit }
import test_tabs { css }
import server/scenarios { becomes_true, wait }
import ./dead_end { cross, das_other, das_spare, das_step, detour, iyers_step, new_dead_end, row }
import ./families
import ./main { play }
import ./screens { bar, loops_drawn }
import ./sections

with scenarios, test_tabs

test "one press puts the detour in a proposal, which nobody else sees until it's sent" {
  play(() => {
    kolam = new_dead_end()
    (ann, rao) = (kolam.screen_of(kolam.ann), kolam.screen_of(kolam.rao()))
    expect not ann.is_visible("Propose this detour") and not ann.is_visible("Start a proposal")
    rao.click("Propose this detour")
    expect bar(rao) == "Proposing 2 changes | 3 loops → One line, with Iyer, Das | Cancel | Send"
    wait(3s)
    expect loops_drawn(rao) == 1 and loops_drawn(ann) == 3 and kolam.open().is_empty()

    if each(false, true) {
      rao.set_network(:lost_reply(1), only: "/_calls/proposals/send")
    }

    rao.click("Send")
    expect becomes_true(30s, () => rao.is_visible("All saved"))
    expect loops_drawn(rao) == 3 and rao.count(css(".proposal")) == 1
    expect kolam.shown().proposals.map(it => it.changes) == [detour]
  })
}

test "a proposal starts from the unsaved changes, and takes any family's gaps" {
  play(() => {
    kolam = new_dead_end()
    iyer = kolam.screen_of(kolam.iyer())
    iyer.click(iyers_step)
    iyer.click(das_step)
    expect iyer.is_visible("That gap is for Das.") and loops_drawn(iyer) == 5

    iyer.click("Start a proposal")
    expect iyer.count(css(".gap.enabled")) == 40
    iyer.click(das_step)
    expect bar(iyer) == "Proposing 2 changes | 3 loops → One line, with Das | Cancel | Send"

    // Canceling leaves Iyer's own change, and sending takes it along.
    iyer.click("Cancel")
    expect bar(iyer) == "1 unsaved change | 3 loops → 5 loops | Discard | Save"
    iyer.click("Start a proposal")
    iyer.click(das_step)
    iyer.click("Send")
    expect iyer.is_visible("All saved") and loops_drawn(iyer) == 3
    expect kolam.open() == ["iyer for Iyer: 3 to 1; Iyer by iyer, Das awaited"]

    iyer.click("Propose this detour")
    expect iyer.is_disabled("Send")
      and iyer.is_visible("Your family already has an open proposal. End that one first.")
  })
}

test "the page says why a proposal can't be sent" {
  play(() => {
    kolam = new_dead_end()
    (iyer, das) = (kolam.screen_of(kolam.iyer()), kolam.screen_of(kolam.das()))
    for target in ["Start a proposal", iyers_step, "row 2, between dots 1 and 2"] {
      iyer.click(target)
    }

    expect iyer.is_disabled("Send")
      and iyer.is_visible("A proposal has to leave fewer than 3 loops, and this leaves 3.")

    for target in ["Start a proposal", das_other, das_step] { das.click(target) }
    expect das.is_disabled("Send")
      and das.is_visible("These changes need no other family, so you can simply save them.")
    das.click("Cancel")
    das.click("Save")
    expect kolam.loops() == 1
  })
}

test "a detour through nobody's gap can't be sent, and that change can only be undone" {
  play(() => {
    kolam = new_dead_end()
    kolam.ann.send(Server.sections.assign(kolam.id, row(3, 2), none))
    rao = kolam.screen_of(kolam.rao())
    rao.click("Propose this detour")
    expect rao.is_disabled("Send")
    expect bar(rao)
      == "Proposing 2 changes | One of these gaps is in nobody's section. | Cancel | Send"

    for _ in 0..2 { rao.click(das_step) }
    expect rao.is_visible("That gap hasn't been given to a family yet.") and loops_drawn(rao) == 5
  })
}

test "a proposal that's refused when it arrives stays on the screen" {
  play(() => {
    kolam = new_dead_end()
    rao = kolam.screen_of(kolam.rao())
    rao.click("Propose this detour")
    rao.set_network(:late_request(1500ms), only: "/_calls/proposals/send")
    rao.click("Send")
    expect rao.is_disabled("Cancel")
    kolam.flip(kolam.das(), [row(2, 2)])
    wait(5s)
    expect bar(rao)
      == "Proposing 2 changes | A proposal has to leave fewer than 5 loops, and this leaves 5. | Cancel | Send"
    expect kolam.open().is_empty()
  })
}

test "a family's own gap that's pressed while a proposal is on its way is an unsaved change" {
  play(() => {
    kolam = new_dead_end()
    das = kolam.screen_of(kolam.das())
    das.click("Propose this detour")
    das.set_network(:late_reply(1500ms), only: "/_calls/proposals/send")
    das.click("Send")
    das.click(das_other)
    wait(5s)
    expect bar(das) == "1 unsaved change | 3 loops → 5 loops | Discard | Save"
      and kolam.open().size == 1
  })
}

test "Send stays on a phone's screen, however long or many the families' names are" {
  play(() => {
    kolam = new_dead_end()
    renaming = Edit<families.FamilyName>.of("Das", "Venkatanarasimharajuvaripetalakshmi")
    _ = kolam.ann.send(Server.families.rename(kolam.id, kolam.family("Das").id, renaming))
    nair = kolam.screen_of(kolam.nair())
    nair.resize(320, 568)
    nair.click("Propose this detour")
    send = nair.bounding_box("Send")
    expect send.x + send.width <= 320.0

    // With the detour, these also leave one line, and need Rao too.
    for gap in ["column 2, between dots 1 and 2", das_spare] { nair.press_in(gap, "enter") }

    expect bar(nair) == "Proposing 4 changes | 3 loops → One line, with 3 families | Cancel | Send"
  })
}

test "a proposal is sent and cleared, even if its bar has gone by the time that it's answered" {
  play(() => {
    kolam = new_dead_end()
    _ = kolam.propose(kolam.rao(), detour)
    nair = kolam.screen_of(kolam.nair())
    nair.set_allowed(:dialogs, true)
    nair.click("Propose this detour")
    nair.set_network(:late_reply(1500ms), only: "/_calls/proposals/send")
    (away, back) = each(("Preview: Rao's proposal", "Close the preview"), ("History", "Draw"))
    for target in ["Send", away] { nair.press_in(target, "enter") }
    wait(3s)
    nair.press_in(back, "enter")
    expect nair.is_visible("All saved") and loops_drawn(nair) == 3 and kolam.open().size == 2
    expect nair.count(css(".toast, [role=alert]:not(:empty)")) == 0
  })
}
