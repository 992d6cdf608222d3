// "Download the picture".
import test_tabs { BrowserTab, css }
import server/scenarios { wait }
import ../share/paths { loop_colors_in, parsed, svg_file }
import ./dead_end { column, das_other, das_step, detour, iyers_step, new_dead_end }
import ./main { play }
import ./screens { download }
import ./street { finish, new_street }
import ./test_kolam { TestKolam }

with scenarios, test_tabs

fn loops_downloaded(tab: BrowserTab) -> Int { loop_colors_in(download(tab)).size }

test "a kolam that's finished while someone watches is downloaded as its dots and its one line" {
  play(() => {
    street = new_street()
    ann = street.screen_of(street.ann)
    finish(street)
    wait(3s)
    if each(false, true) {
      ann.click("Watch it being drawn")
      wait(10s)
    }

    line = ann.attribute(css(".loop"), "d") else panic("it's drawn")
    file = download(ann)
    expect file.contains(line) and file.split_text("<path").list().size == 3
  })
}

test "a download has the unsaved changes, and doesn't save them" {
  play(() => {
    kolam = new_dead_end()
    (das, rao) = (kolam.screen_of(kolam.das()), kolam.screen_of(kolam.rao()))
    for gap in [das_other, das_step] { das.click(gap) }
    expect loops_downloaded(das) == 1
    wait(3s)
    expect loops_downloaded(rao) == 3 and kolam.new_entries().is_empty()
    das.click("Discard")
    expect loops_downloaded(das) == 3
  })
}

test "a download follows a preview and the replay, and the Families screen gives what's saved" {
  play(() => {
    kolam = new_dead_end()
    _ = kolam.propose(kolam.rao(), detour)
    das = kolam.screen_of(kolam.das())
    das.click("Preview")
    expect loops_downloaded(das) == 1
    das.click("History")
    das.click(css(".saves li:last-child > button"))
    expect loops_downloaded(das) == 17
    das.click("Families")
    expect loops_downloaded(das) == 3
  })
}

// Whatever can alter the picture. One that isn't on offer just then is skipped.
table Press  | target: Str {
  own_gap    | das_other
  others_gap | iyers_step
  save       | "Save"
  discard    | "Discard"
  propose    | "Start a proposal"
  cancel     | "Cancel"
  preview    | "Preview: Rao's proposal"
  close      | "Close the preview"
  draw       | "Draw"
  families   | "Families"
  history    | "History"
}

type Step = press(Press) | replay_to(u8) | go_back | relative_saves
type Steps = List<Step> where it.size <= 12

fn take_step(kolam: TestKolam, das: BrowserTab, step: Step) {
  match step {
    :press(press) => if das.is_visible(press.target) and das.is_enabled(press.target) {
      das.press_in(press.target, "enter")
    }
    :replay_to(position) => {
      das.click("History")
      das.type("Replay the saves", "{position % 4}")
    }
    :go_back => if das.address() != "/kolams/{kolam.id}" { das.back() }
    :relative_saves => if kolam.loops() > 1 { kolam.flip(kolam.das(), [column(2, 2)]) }
  }

  wait(3s)
}

// The dots come before the loops, on the screen and in the file.
fn expect_the_screens_drawing(file: Str, tab: BrowserTab) {
  (paths, colors) = (file.split_text("<path d='").list()[2..], loop_colors_in(file))
  expect paths.size == tab.count(css(".loop"))
  for i, path in paths {
    drawn = css(".loop:nth-child({i + 2})")
    expect tab.attribute(drawn, "d") == path.cut('\'').0
    expect parsed(tab.attribute(drawn, "stroke") else "") == parsed(colors[i])
  }
}

test "whatever has been done, a download is the drawing on the screen, in its colors" (
  steps: Steps,
) {
  set_time_limit(2m)
  play(() => {
    kolam = new_dead_end()
    _ = kolam.propose(kolam.rao(), detour)
    das = kolam.screen_of(kolam.das())
    das.set_allowed(:dialogs, true)  // Das leaves unsaved changes behind.
    for step in steps {
      take_step(kolam, das, step)
      (saved, file) = (kolam.drawing(), download(das))
      if das.address().ends_with("/families") {
        expect file == svg_file(saved)
      } else {
        expect_the_screens_drawing(file, das)
      }

      expect kolam.drawing() == saved
    }
  })
}
