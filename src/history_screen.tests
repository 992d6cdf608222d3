import test_tabs { css }
import server/scenarios { becomes_true }
import ../share/points { at }
import ./main { play }
import ./street { new_street }

with scenarios, test_tabs

test "the history lists each save, and replays the kolam as it was then" {
  play(() => {
    street = new_street()
    tab = street.ann.open_tab("/kolams/{street.id}/history")
    expect tab.is_visible("Nobody has saved a change yet.")

    // The same gap is changed twice, so the saves have to be taken back in the right order.
    street.bo.send(street.flipping([at(-1, -2), at(0, -1)]))
    street.cy.send(street.flipping([at(-1, 2)]))
    street.bo.send(street.flipping([at(0, -1)]))
    expect becomes_true(2s, () => tab.count(css(".saves li")) == 3)
    expect tab.texts(css(".saves strong")) == ["bo for Iyer", "cy for Rao", "bo for Iyer"]
    expect tab.texts(css(".saves .badge")) == ["4 → 5 loops", "6 → 4 loops", "9 → 6 loops"]

    for position, loops in [9, 6, 4, 5] {
      tab.type("Replay the saves", "{position}")
      expect tab.count(css(".loop")) == loops
    }

    tab.click(css(".saves li:nth-child(2) button"))
    expect tab.count(css(".loop")) == 4
    expect tab.attribute(css(".changed"), "d")
      == "M-10 10l10 10 -10 10 -10 -10zM10 10l10 10 -10 10 -10 -10z"

    tab.type("Replay the saves", "1")
    street.cy.send(street.flipping([at(-1, 0)]))
    expect becomes_true(2s, () => tab.count(css(".saves li")) == 4)
    expect tab.count(css(".loop")) == 6
  })
}
