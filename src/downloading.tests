// "Download the picture".
import test_tabs { BrowserTab, css }
import server/scenarios { wait }
import ../share/paths { loop_colors_in }
import ./dead_end { detour, new_dead_end }
import ./main { play }

with scenarios, test_tabs

fn download(tab: BrowserTab) -> Text {
  earlier = tab.downloads().size
  tab.click("More for this kolam")
  tab.click("Download the picture")
  tab.downloads()[earlier].text()
}

fn loops_downloaded(tab: BrowserTab) -> Int { loop_colors_in(download(tab)).size }

test "a download has the unsaved changes, and doesn't save them" {
  play(() => {
    kolam = new_dead_end()
    (das, rao) = (kolam.screen_of(kolam.das), kolam.screen_of(kolam.rao))
    for gap in ["row 2, between dots 2 and 3", "row 3, between dots 2 and 3"] { das.click(gap) }
    expect loops_downloaded(das) == 1
    wait(3s)
    expect loops_downloaded(rao) == 3 and kolam.new_entries().is_empty()
    das.click("Discard")
    expect loops_downloaded(das) == 3
  })
}

test "a download follows a preview and the replay, and the Families screen gives what's saved" {
  play(() => {
    kolam = new_dead_end()
    _ = kolam.propose(kolam.rao, detour)
    das = kolam.screen_of(kolam.das)
    das.click("Preview")
    expect loops_downloaded(das) == 1
    das.click("History")
    das.click(css(".saves li:last-child > button"))
    expect loops_downloaded(das) == 17
    das.click("Families")
    expect loops_downloaded(das) == 3
  })
}
