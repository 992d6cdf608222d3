// Families following the page's suggestions.
import test_tabs { BrowserTab, css }
import server/scenarios { becomes_true, wait }
import ../share/grid { Grid }
import ../share/hints { drawn_as }
import ../share/joins { joins }
import ../share/points { at, square }
import ../share/starts { Start }
import ./main { play }
import ./screens { loops_drawn }
import ./sections
import ./street { new_street }
import ./test_kolam { new_kolam }

with scenarios, test_tabs

test "a family is offered its own joins, and trying one gives the count that it promised" {
  play(() => {
    street = new_street()
    iyer = street.screen_of(street.iyer())
    expect iyer.texts(css(".hints strong"))
      == ["Cross → 7 loops", "Cross → 7 loops", "Cross → 8 loops"]
    expect iyer.texts(css(".hints small"))[2] == "In column 2, between dots 1 and 2"
    expect iyer.attribute(css(".hint-marker", text: "3"), "transform") == "translate(0 -10)"
    expect iyer.is_visible("Joins open now: Iyer (3), Rao (4)")

    iyer.click("Try 3")
    expect loops_drawn(iyer) == 8 and iyer.is_visible("Joins open now: Iyer (2), Rao (4)")
    iyer.click("Show suggestions")
    expect iyer.count(css(".hints, .hint-marker")) == 0
  })
}

test "a family that has no joins left is shown whose turn it is" {
  play(() => {
    street = new_street()
    street.iyer().send(street.flipping([at(-1, -2), at(-2, -1), at(0, -1)]))
    street.ann.send(Server.sections.assign(street.id, at(0, 1), none))
    iyer = street.screen_of(street.iyer())
    expect iyer.texts(css(".hints .badge")) == ["Rao", "Rao", "Not given out"]
    expect iyer.is_visible("Joins open now: Rao (2), not given out (1)")
      and not iyer.is_visible("Try 1")
  })
}

test "where no single change helps, a detour is offered and isn't called a join" {
  play(() => {
    street = new_street()

    // A band of eight dots has two loops, and here the middle dot hangs from it.
    street.iyer().send(street.flipping([at(-1, -2), at(-2, -1), at(0, -1)]))
    street.rao().send(street.flipping([at(-2, 1), at(-1, 2)]))
    rao = street.screen_of(street.rao())
    expect rao.is_visible("Take a detour") and not rao.is_visible("Suggested joins")
    expect rao.texts(css(".hints strong")) == ["Turn away → 2 loops", "Cross → One line"]
    expect rao.texts(css(".hints .badge")) == ["Iyer", "Rao"]

    street.iyer().send(street.flipping([at(-1, -2)]))
    expect becomes_true(2s, () => rao.is_visible("Suggested joins"))
    wait(1s)
    rao.click("Try 1")
    rao.click("Save")
    expect loops_drawn(rao) == 1 and rao.count(css(".hints")) == 0
  })
}

const default_grid = Grid { shape: :diamond, columns: 9, rows: 9, symmetry: :quarter_turn }

// The screens of Iyer, Rao, Nair and Das, in a new kolam.
fn four_screens(grid: Grid, start: Start) -> List<BrowserTab> {
  kolam = new_kolam(4, grid, start: start)
  kolam.members.map(member => kolam.screen_of(member))
}

// Presses these and saves, and gives the other screens time to follow.
fn save(tab: BrowserTab, presses: [Str]) {
  for target in presses { tab.click(target) }
  tab.click("Save")
  wait(3s)
  expect tab.is_visible("All saved")
}

// Each row has the choice and its count, the gap, and either "Try" or whose gap it is.
fn listed(tab: BrowserTab) -> List<Text> {
  tab.texts(css(".hints li :is(strong, small, button, .badge)")).chunks(3).map(it => it.join(" | "))
}

test "a family that has taken a detour's step isn't told to undo it" {
  set_time_limit(2m)
  play(() => {
    [_, rao, nair, das] = four_screens(default_grid, :woven(70)) else panic("there are four")
    save(rao, ["Try 1"])
    expect nair.is_visible("3 loops") and nair.is_visible("Take a detour")
    expect listed(nair)[0] == "Turn away → 5 loops | In row 2, between dots 1 and 2 | Try"

    save(nair, ["Try 1"])
    expect nair.texts(css(".hints strong"))[0].ends_with("One line")
    expect nair.texts(css(".hints .badge"))[0] == "Das" and not nair.is_visible("Try 1")
    save(das, ["Try 1"])
    expect nair.is_visible("One line")
  })
}

const das_finishes = "Cross → One line | In row 3, between dots 2 and 3"

test "a join into a dead end is left out, but can still be saved, and the detour gets out of it" {
  set_time_limit(2m)
  play(() => {
    screens = four_screens(square(5, :quarter_turn), :rings)
    [iyer, rao, nair, das] = screens else panic("there are four")
    save(iyer, ["row 1, between dots 1 and 2", "column 1, between dots 1 and 2"])
    save(rao, ["row 1, between dots 2 and 3", "column 2, between dots 1 and 2"])
    expect nair.is_visible("9 loops") and nair.is_visible("Joins open now: Nair (2), Das (3)")
    expect listed(nair) == [
      "Cross → 5 loops | In row 3, between dots 1 and 2 | Try",
      "Cross → 7 loops | In column 1, between dots 2 and 3 | Try",
    ]

    // Two other joins would each leave a dead end of 3 loops.
    save(nair, ["Try 1"])
    expect nair.is_visible("5 loops")
    expect_only_das_to_finish(screens)

    save(nair, ["column 1, between dots 2 and 3"])
    expect iyer.is_visible("3 loops") and iyer.is_visible("Take a detour")
    expect listed(iyer)
      == ["Turn away → 5 loops | In row 1, between dots 1 and 2 | Try", "{das_finishes} | Das"]

    iyer.click("Try 1")
    expect listed(iyer) == ["{das_finishes} | Das"] and rao.is_visible("Take a detour")
    save(iyer, [])
    expect_only_das_to_finish(screens)

    save(das, ["Try 1"])
    expect screens.all(tab => tab.texts(css(".loop-count h2")) == ["One line"])
  })
}

fn expect_only_das_to_finish(screens: [BrowserTab]) {
  for i, tab in screens {
    expect listed(tab) == ["{das_finishes} | {if i == 3 { "Try" } else { "Das" }}"]
    expect tab.count(css(".hint-marker")) == 1 and tab.is_visible("Joins open now: Das (1)")
  }
}

test "the best joins are still suggested when they lead to dead ends" {
  set_time_limit(2m)
  play(() => {
    [_, rao, nair, das] = four_screens(default_grid, :woven(70)) else panic("there are four")
    expect das.is_visible("7 loops")
      and das.is_visible("Joins open now: Rao (3), Nair (1), Das (2)")
    rows = [listed(rao), listed(nair), listed(das)]
    expect rows.map(it => it.size) == [3, 1, 2]
    expect rows.all(own => own.all(row => row.contains("→ 3 loops") and row.ends_with("Try")))

    // Das's third join is the one that's left out.
    das.click("column 4, between dots 3 and 4")
    expect das.is_visible("7 loops → 5 loops") and das.is_visible("Take a detour")
  })
}

// A search found this drawing, where 78 dead ends each take a count at every gap to confirm. To
// time a press in a browser, run `stet profile src/suggestions.tests --only largest`.
test "on the largest grid, a press can leave out most of the joins" {
  set_time_limit(2m)
  picture = """
    oxo.o.oxoxoxo.
    x.x.x.x.....x.
    o.oxoxoxoxo.ox
    x...x.....x...
    o.oxo.o.oxo.ox
    x.x...x.x...x.
    o.oxo.oxo.o.ox
    x...x...x.x...
    oxo.oxoxoxoxo.
    x.x...x.x.....
    o.oxo.o.oxoxo.
    x...x.x...x.x.
    oxo.oxoxo.o.ox
    ..x...x.x...x.
    oxoxo.o.oxoxo.
    """

  play(() => {
    grid = square(15, :quarter_turn)
    street = new_street(grid: grid)
    crossings = drawn_as(grid, picture).crossings()
    for (name, member) in [("Iyer", street.iyer()), ("Rao", street.rao())] {
      member.send(street.flipping(street.family(name).section.filter(gap => crossings.has(gap))))
    }

    iyer = street.screen_of(street.iyer())
    for _ in 0..2 { iyer.click("row 1, between dots 1 and 2") }
    expect iyer.is_visible("5 loops") and joins(street.drawing()).size == 79
    expect iyer.is_visible("Joins open now: Rao (1)")
  })
}

test "on a phone, the suggestions' numbers can be read without zooming, whatever the grid" {
  set_time_limit(2m)
  (columns, rows) = each((15, 15), (3, 15), (15, 3), (9, 9), (3, 3))
  play(() => {
    street = new_street(grid: Grid { shape: :rectangle, columns, rows, symmetry: :mirror })
    iyer = street.screen_of(street.iyer())
    for (width, height) in [(320, 568), (390, 800), (800, 390)] {
      iyer.resize(width, height)

      // A digit of 13px text is just over 7px wide. Its height is rounded to the picture's units.
      numbers = iyer.bounding_boxes(css(".hint-marker text"))
      expect numbers.size >= 3 and numbers.all(box => box.width >= 7.0 and box.height >= 13.0)
      if columns == 15 and width < height { expect numbers.all(box => box.height <= 17.0) }
    }
  })
}
