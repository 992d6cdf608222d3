// Four families following the page's suggestions.
import test_tabs { BrowserTab, css }
import server/scenarios { wait }
import ../share/grid { Grid }
import ../share/starts { Start }
import ./account { joined }
import ./invitations
import ./kolams
import ./main { play }

with scenarios, test_tabs

const default_grid = Grid { shape: :diamond, columns: 9, rows: 9, symmetry: :quarter_turn }

// The screens of Iyer, Rao, Nair and Das, in a new kolam.
fn four_screens(grid: Grid, start: Start) -> List<BrowserTab> {
  ann = joined("ann")
  id = ann.send(Server.kolams.create("Pongal", grid, start, ["Iyer", "Rao", "Nair", "Das"]))
  codes = ann.send(Server.invitations.codes(id))
  ann.send(Server.kolams.show(id)).families.map(family => {
    member = joined(family.name.lower_ascii())
    link = codes.first_where(it => it.family_id == family.id) else panic("each has a link")
    member.send(Server.invitations.accept(link.code))
    member.open_tab("/kolams/{id}")
  })
}

// Presses these and saves, and gives the other screens time to follow.
fn save(tab: BrowserTab, presses: [Str]) {
  for target in presses { tab.click(target) }
  tab.click("Save")
  wait(3s)
  expect tab.is_visible("All saved")
}

// Each row has the choice and its count, the gap, and either "Try" or whose gap it is.
fn listed(tab: BrowserTab) -> List<Text> {
  tab.texts(css(".hints li :is(strong, small, button, .badge)")).chunks(3).map(it => it.join(" | "))
}

test "a family that has taken a detour's step isn't told to undo it" {
  set_time_limit(2m)
  play(() => {
    [_, rao, nair, das] = four_screens(default_grid, :woven(70)) else panic("there are four")
    save(rao, ["Try 1"])
    expect nair.is_visible("3 loops") and nair.is_visible("Take a detour")
    expect listed(nair)[0] == "Turn away → 5 loops | In row 2, between dots 1 and 2 | Try"

    save(nair, ["Try 1"])
    expect nair.texts(css(".hints strong"))[0].ends_with("One line")
    expect nair.texts(css(".hints .badge"))[0] == "Das" and not nair.is_visible("Try 1")
    save(das, ["Try 1"])
    expect nair.is_visible("One line")
  })
}
