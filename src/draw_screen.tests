// Drawing through the page.
import test_tabs { css }
import server/scenarios { becomes_true, wait }
import ../share/paths { tiles_path }
import ../share/points { at }
import ./account { joined }
import ./dead_end { das_other, das_step, new_dead_end }
import ./families
import ./main { play }
import ./screens { bar, loops_drawn, open_on_phone }
import ./sections
import ./street { bottom_left, finish, new_street, top_left, top_right }
import ./saving

with scenarios, test_tabs

test "a change and its copy show at once, and others see them once they're saved" {
  play(() => {
    street = new_street()
    (iyer, rao) = (street.screen_of(street.iyer()), street.screen_of(street.rao()))
    iyer.click(top_right)
    expect iyer.attribute(top_left, "aria-pressed") == "true"
      and iyer.is_visible("9 loops → 7 loops")
    expect loops_drawn(iyer) == 7 and loops_drawn(rao) == 9

    iyer.click("Save")
    expect not iyer.is_visible("Save") and loops_drawn(iyer) == 7
    expect becomes_true(2s, () => loops_drawn(rao) == 7)
  })
}

test "a draft is laid over another family's save, and doesn't undo it" {
  play(() => {
    street = new_street()
    rao = street.screen_of(street.rao())
    rao.click(bottom_left)
    street.iyer().send(street.flipping([at(-1, -2)]))
    expect becomes_true(2s, () => rao.is_visible("7 loops → 5 loops"))
    wait(1s)
    rao.click("Save")
    expect street.shown().crossings == [at(-1, -2), at(-1, 2)]
  })
}

test "a change can be undone or discarded, and goes if its gap changes hands" {
  play(() => {
    street = new_street()
    iyer = street.screen_of(street.iyer())
    iyer.click(top_left)
    iyer.click(top_right)
    expect not iyer.is_visible("Save")
    iyer.click(top_left)
    iyer.click("Discard")
    expect loops_drawn(iyer) == 9

    iyer.click(top_left)
    street.ann.send(Server.sections.assign(street.id, at(-1, -2), none))
    expect becomes_true(2s, () => loops_drawn(iyer) == 9)
    iyer.click(top_left)
    expect iyer.is_visible("That gap hasn't been given to a family yet.")
  })
}

test "only the family's own gaps are lit, and pressing another says whose it is" {
  play(() => {
    street = new_street()
    iyer = street.screen_of(street.iyer())
    expect iyer.count(css(".gap")) == 12 and iyer.count(css(".gap.enabled")) == 5
    lit = [at(-1, -2), at(1, -2), at(-2, -1), at(0, -1), at(2, -1)]
    expect iyer.attribute(css(".my-copies"), "d") == tiles_path(lit)
    iyer.click(bottom_left)
    expect iyer.is_visible("That gap is for Rao.") and loops_drawn(iyer) == 9
    expect street.screen_of(street.ann).count(css(".gap.enabled")) == 0
    expect joined("di")
      .open_tab("/kolams/{street.id}")
      .is_visible("That kolam has been deleted, or you aren't part of it.")
  })
}

test "the board works by the keys, and a swatch picks out one loop" {
  play(() => {
    street = new_street()
    iyer = street.screen_of(street.iyer())
    iyer.press_in(top_left, "down")
    expect iyer.is_visible(
      "The line turns away in column 2, between dots 1 and 2. That gap is yours."
    )
    iyer.press("enter")
    expect loops_drawn(iyer) == 8
    iyer.click("Follow loop 1")
    expect iyer.count(css(".loop.faded")) == 7
  })
}

test "a save whose reply is lost is made once" {
  play(() => {
    street = new_street()
    iyer = street.screen_of(street.iyer())
    iyer.click(top_left)
    iyer.set_network(:lost_reply(1), only: "/_calls/saving/save")
    iyer.click("Save")
    expect becomes_true(30s, () => not iyer.is_visible("Save"))
    expect loops_drawn(iyer) == 7 and street.iyer().send(Server.saving.history(street.id)).size == 1
  })
}

test "a press that's made while a save is on its way isn't lost" {
  play(() => {
    street = new_street()
    iyer = street.screen_of(street.iyer())
    iyer.click(top_left)
    iyer.set_network(:late_reply(1500ms), only: "/_calls/saving/save")
    iyer.click("Save")
    wait(700ms)
    iyer.click(top_left)
    expect loops_drawn(iyer) == 9 and not iyer.is_visible("All saved")
    wait(5s)
    expect loops_drawn(iyer) == 9 and iyer.is_visible("7 loops → 9 loops")
  })
}

test "Discard isn't offered for a save that's already on its way" {
  play(() => {
    street = new_street()
    iyer = street.screen_of(street.iyer())
    iyer.click(top_left)
    iyer.set_network(:late_request(1500ms), only: "/_calls/saving/save")
    iyer.click("Save")
    expect iyer.is_disabled("Discard")
    wait(5s)
    expect loops_drawn(iyer) == 7 and iyer.is_visible("All saved")
  })
}

type Press = left_gap | middle_gap | save | slow_save | discard | pause
type Presses = List<Press> where it.size <= 12

// Nobody else is drawing, so only Iyer's own presses may alter the board.
test "however slow a save is, the board stays as it was left" (presses: Presses) {
  set_time_limit(2m)
  play(() => {
    street = new_street()
    iyer = street.screen_of(street.iyer())
    gaps = [top_left, "column 2, between dots 1 and 2"]
    for press in [Press.left_gap, :slow_save] + presses + [:pause] {
      button = if press is :discard { "Discard" } else { "Save" }
      can_press = iyer.is_visible(button) and iyer.is_enabled(button)
      match press {
        :left_gap => iyer.click(gaps[0])
        :middle_gap => iyer.click(gaps[1])
        :save | :discard => if can_press { iyer.click(button) }
        :slow_save => if can_press {
          iyer.set_network(:late_request(1900ms), only: "/_calls/saving/save", optional: true)
          iyer.click(button)
        }
        :pause => {}
      }

      left = gaps.map(gap => iyer.attribute(gap, "aria-pressed"))
      wait(if press is :pause { 5s } else { 600ms })
      expect gaps.map(gap => iyer.attribute(gap, "aria-pressed")) == left
      if iyer.is_visible("All saved") {
        saved = street.shown().crossings
        expect left == [at(-1, -2), at(0, -1)].map(gap => some(Text("{saved.has(gap)}")))
      }
    }
  })
}

test "a change that would break the finished line can't be saved" {
  play(() => {
    street = new_street()
    finish(street)
    iyer = street.screen_of(street.iyer())
    expect loops_drawn(iyer) == 1
    iyer.click(top_left)
    expect iyer.is_disabled("Save")
    expect iyer.is_visible("The kolam is one line now, and these changes would break it.")
  })
}

test "a finished kolam can be watched being drawn" {
  play(() => {
    street = new_street()
    ann = street.screen_of(street.ann)
    expect not ann.is_visible("Watch it being drawn")
    finish(street)
    expect becomes_true(2s, () => ann.is_visible("Watch it being drawn"))
    wait(1s)
    ann.click("Watch it being drawn")
    line = ann.attribute(css(".loop"), "d") else panic("it's drawn")
    expect ann.attribute(css(".trace"), "d") == line
    expect becomes_true(10s, () => ann.is_visible("Watch it being drawn"))
  })
}

test "a finger can press a gap, even on a board that's zoomed in" {
  play(() => {
    street = new_street()
    iyer = open_on_phone(street.iyer(), "/kolams/{street.id}", 390, 800)
    iyer.tap(top_left)
    expect loops_drawn(iyer) == 7
    iyer.click("Zoom in")
    iyer.tap("column 2, between dots 1 and 2")
    expect loops_drawn(iyer) == 6

    // Dragging moves the board, and chooses nothing.
    iyer.drag("column 2, between dots 1 and 2", "column 2, between dots 2 and 3")
    expect loops_drawn(iyer) == 6
  })
}

test "a quick second press undoes a change, and doesn't zoom" {
  play(() => {
    street = new_street()
    iyer = street.screen_of(street.iyer())
    width = iyer.bounding_box(top_left).width
    iyer.double_click(top_left)
    wait(1s)
    expect loops_drawn(iyer) == 9 and iyer.bounding_box(top_left).width == width
  })
}

test "Save on a screen that's out of date says why it's refused, and keeps the draft" {
  play(() => {
    street = new_street()
    street.iyer().send(street.flipping([at(-1, -2), at(0, -1)]))
    rao = street.screen_of(street.rao())
    rao.click("row 2, between dots 1 and 2")
    rao.set_network(:late_request(5s), only: "/_calls/saving/save")
    rao.click("Save")
    street.iyer().send(street.flipping([at(-2, -1)]))
    expect becomes_true(30s, () => rao.has_text(css("body"), "Someone else has just saved"))
    wait(10s)  // The page's second try arrives late too.
    expect rao.is_visible("4 loops → 4 loops")
    expect street.rao().send(Server.saving.history(street.id)).size == 2
  })
}

test "a saved change doesn't come back when a relative reverses it" {
  play(() => {
    street = new_street()
    iyer = street.screen_of(street.iyer())
    iyer.click(top_left)
    iyer.click("Save")
    street.iyer().send(street.flipping([at(-1, -2)]))
    expect becomes_true(2s, () => loops_drawn(iyer) == 9) and iyer.is_visible("All saved")
  })
}

test "someone who declines to leave keeps their unsaved change, and it goes if they do leave" {
  play(() => {
    kolam = new_dead_end()
    das = kolam.screen_of(kolam.das())
    das.click(das_other)
    das.set_allowed(:dialogs, false)
    das.click("History")
    expect das.address() == "/kolams/{kolam.id}"
    expect bar(das) == "1 unsaved change | 3 loops → 5 loops | Discard | Save"

    das.set_allowed(:dialogs, true)
    das.click("History")
    expect das.address() == "/kolams/{kolam.id}/history"
    das.click("Draw")
    expect das.is_visible("All saved") and loops_drawn(das) == 3
  })
}

test "an unbroken line says whether it's unsaved, proposed or saved" {
  play(() => {
    kolam = new_dead_end()
    das = kolam.screen_of(kolam.das())
    for gap in [das_other, das_step] { das.click(gap) }
    expect das.is_visible("It's unbroken. Save it for everyone to see.")
    das.click("Start a proposal")
    expect das.is_visible(
      "It's unbroken. A proposal is saved once the families that it needs agree."
    )
    das.click("Cancel")
    expect bar(das) == "2 unsaved changes | 3 loops → One line | Discard | Save"
    das.click("Save")
    expect das.is_visible(
      "You did it together! You can still reshape it, so long as it stays whole."
    )
  })
}

test "someone who has no gaps to press is told why" {
  play(() => {
    (kolam, newcomer) = (new_dead_end(), joined("sen"))
    kolam.ann.send(Server.families.add(kolam.id, "Sen"))
    kolam.join(newcomer, "Sen")
    (sen, ann) = (kolam.screen_of(newcomer), kolam.screen_of(kolam.ann))
    expect sen.count(css(".gap.enabled")) == 0 and sen.attribute(css(".my-copies"), "d") == ""
    expect sen.texts(css("figcaption")) == ["Sen has no section yet. Ask ann for one."]
    expect ann.texts(css("figcaption"))
      == ["You're watching. To draw too, go to Families, and join one from its menu."]
  })
}
