// What someone is told when a handover drops their unsaved changes.
import test_tabs { BrowserTab, css }
import server/scenarios { wait }
import ../share/drawing { Change }
import ../share/loops { count_loops }
import ../share/points { Point }
import ./dead_end { column, das_other, das_spare, das_step, detour, iyers_step, new_dead_end, row }
import ./main { play }
import ./screens { bar, loops_drawn }
import ./sections
import ./test_kolam { TestKolam }

with scenarios, test_tabs

const one_dropped = "1 unsaved change was dropped, because its gap is no longer your family's."

test "someone is told that a handover dropped their change, and still is ten minutes later" {
  (width, height) = each((1280, 800), (320, 568), (844, 390))
  play(() => {
    kolam = new_dead_end()
    das = kolam.screen_of(kolam.das())
    das.resize(width, height)
    for gap in [das_other, das_step] { das.press_in(gap, "enter") }
    kolam.give(column(2, 2), "Rao")
    wait(3s)
    expect bar(das) == "2 unsaved changes | 3 loops → One line | Discard | Save"
    expect not das.has_text(css("body"), "dropped")

    kolam.give(row(3, 2), "Rao")
    wait(10m)
    expect bar(das) == "1 unsaved change | 3 loops → 5 loops | Discard | Save"
      and das.is_visible(one_dropped)
    notice = das.bounding_box(css(".toast"))
    expect 0.0 <= notice.y and notice.y + notice.height <= F64(height)
    expect not notice.overlaps(das.bounding_box(css(".action-bar")))
    das.set_printing(true)
    expect not das.is_visible(one_dropped)
  })
}

test "someone is told too if the handover comes during a preview, or just before their save" {
  play(() => {
    kolam = new_dead_end()
    _ = kolam.propose(kolam.rao(), detour)
    das = kolam.screen_of(kolam.das())
    das.press_in(das_other, "enter")
    if each("previewing", "saving") == "previewing" {
      das.click("Preview")
    } else {
      das.set_network(:late_request(1900ms), only: "/_calls/saving/save")
      das.click("Save")
    }

    kolam.give(row(2, 2), "Rao")
    wait(1m)
    expect das.is_visible(one_dropped) and kolam.new_entries().is_empty()
    das.click("OK")
    expect not das.is_visible(one_dropped)
  })
}

test "an organizer who removes the family that she's drawing with is told what she lost" {
  play(() => {
    kolam = new_dead_end()
    kolam.join(kolam.ann, "Das")
    ann = kolam.screen_of(kolam.ann)
    for gap in [das_other, das_step] { ann.click(gap) }
    kolam.remove_family("Das")
    wait(3s)
    expect loops_drawn(ann) == 3 and not ann.is_visible("Save") and kolam.new_entries().is_empty()
    expect ann.is_visible(
      "2 unsaved changes were dropped, because their gaps are no longer your family's."
    )

    ann.click("Families")
    expect ann.is_visible("Nobody can draw in 3 gaps yet. The organizer gives them out.")
  })
}

test "Cancel keeps a proposal's change if its gap has become the family's since" {
  play(() => {
    kolam = new_dead_end()
    kolam.give(column(2, 2), "Rao")
    das = kolam.screen_of(kolam.das())
    for target in ["Start a proposal", das_spare, iyers_step] { das.click(target) }
    kolam.give(column(2, 2), "Das")
    wait(3s)
    das.click("Cancel")
    expect bar(das) == "1 unsaved change | 3 loops → 5 loops | Discard | Save"
    expect notices_on(das).is_empty()

    // From then on it's like any other of theirs.
    kolam.give(column(2, 2), "Rao")
    wait(3s)
    expect notices_on(das) == [one_dropped]
  })
}

test "a change that's on its way to being saved isn't counted as dropped by Cancel" {
  play(() => {
    kolam = new_dead_end()
    kolam.flip(kolam.das(), [column(2, 2)])
    das = kolam.screen_of(kolam.das())
    das.click(das_spare)
    das.set_network(:late_reply(1900ms), only: "/_calls/saving/save")
    for target in ["Save", "Start a proposal"] { das.press_in(target, "enter") }
    kolam.give(column(2, 2), "Rao")
    wait(1s)
    das.press_in("Cancel", "enter")
    wait(10s)
    expect notices_on(das).is_empty() and das.is_visible("All saved") and loops_drawn(das) == 3
  })
}

// The first three start as Das's, and the last as Rao's.
table Gap | point: Point | label: Str {
  other   | row(2, 2)    | das_other
  step    | row(3, 2)    | das_step
  spare   | column(2, 2) | das_spare
  raos    | row(2, 1)    | "row 2, between dots 1 and 2"
}

table Button | label: Str {
  propose    | "Start a proposal"
  cancel     | "Cancel"
  save       | "Save"
  discard    | "Discard"
  dismiss    | "Dismiss"
}

type Taker = das | rao | nobody
type Event = give(Gap, Taker) | share_out | relative_flips(Gap)
type Step = press(Gap) | click(Button) | see(Event) | miss(Event, Event)
type Steps = List<Step> where it.size <= 12

// The server may refuse any of these, and the model goes by what it then has.
fn cause(kolam: TestKolam, event: Event) {
  call = match event {
    :give(gap, :das) => Server.sections.assign(kolam.id, gap.point, kolam.family("Das").id)
    :give(gap, :rao) => Server.sections.assign(kolam.id, gap.point, kolam.family("Rao").id)
    :give(gap, :nobody) => Server.sections.assign(kolam.id, gap.point, none)
    :share_out => Server.sections.share_out(kolam.id)
    :relative_flips(gap) => kolam.flipping([gap.point])
  }

  caller = if event is :relative_flips(_) { kolam.das() } else { kolam.ann }
  caller.send(call) catch refusal { expect refusal.kind is :invalid | :forbidden }
}

// A change that `was_ours` could have been saved by the family alone.
data Tried { change: Change, was_ours: Bool }
data Screen { draft: List<Tried> = [], is_proposing: Bool = false, dropped: Int = 0 }

fn Screen.press(edit self, kolam: TestKolam, gap: Point) {
  @dropped = 0
  holder = copy kolam.shown().families.first_where(it => it.section.has(gap))?.name
  if @draft.any(it => it.change.gap == gap) {
    @draft.retain(it => it.change.gap != gap)
  } else if holder == "Das" or (@is_proposing and holder is not none) {
    @draft.push(Tried { change: kolam.drawing().flip_at(gap), was_ours: holder == "Das" })
  }
}

fn Screen.click(edit self, button: Button) {
  match button {
    :propose => @is_proposing = true
    :cancel => @is_proposing = false
    :save | :discard => (@draft, @dropped) = ([], 0)
    :dismiss => @dropped = 0
  }
}

fn Screen.catch_up(edit self, kolam: TestKolam) {
  (saved, section) = (kolam.drawing(), kolam.family("Das").section)
  @draft.retain(it => saved.choice_at(it.change.gap) != it.change.choice)
  if @is_proposing { return }
  @dropped += @draft.count(it => it.was_ours and not section.has(it.change.gap))
  @draft.retain(it => section.has(it.change.gap))
  for edit tried in @draft { tried.was_ours = true }
}

fn notice_for(dropped: Int) -> List<Text> {
  match dropped {
    0 => []
    1 => [one_dropped]
    else => [
      "{dropped} unsaved changes were dropped, because their gaps are no longer your family's.",
    ]
  }
}

fn notices_on(tab: BrowserTab) -> List<Text> {
  tab.screen().lines().filter(it => it.contains("dropped")).map(it => Text(it.cut_text(" [").0))
}

fn play_on_both(steps: [Step]) {
  play(() => {
    kolam = new_dead_end()
    das = kolam.screen_of(kolam.das())
    var model = Screen {}
    for step in steps {
      match step {
        :press(gap) => {
          das.press_in(gap.label, "enter")
          model.press(kolam, gap.point)
        }
        :click(button) => if das.is_visible(button.label) and das.is_enabled(button.label) {
          das.press_in(button.label, "enter")
          model.click(button)
        }
        :see(event) => cause(kolam, event)
        :miss(first, second) => {
          das.hide()
          wait(1m)
          for event in [first, second] { cause(kolam, event) }
          das.show()
        }
      }

      wait(10s)  // By now any other toast has gone.
      model.catch_up(kolam)
      expect notices_on(das) == notice_for(model.dropped)
      expect loops_drawn(das)
        == count_loops(kolam.drawing().after_all(model.draft.map(it => it.change)))
    }
  })
}

test "whatever happens, the notice counts just the changes that handovers dropped" (steps: Steps) {
  set_time_limit(2m)
  play_on_both([Step.press(:other), :press(:step)] + steps)
}

test "a change that's handed over while it's in a proposal is told of if Cancel then drops it" {
  play_on_both([
    :press(:step), :click(:propose), :press(:raos), :see(:give(:step, :rao)), :click(:cancel),
  ])
}

test "there's no notice for a change that a relative saved, even if its gap then changed hands" {
  play_on_both([
    :see(:relative_flips(:spare)),
    :press(:spare),
    :miss(:relative_flips(:spare), :give(:spare, :rao)),
  ])
}

test "the notice adds up handovers, and ends with a dismissal, a press, a save or a discard" {
  ending: Step = each(:click(:dismiss), :press(:raos), :click(:save), :click(:discard))
  play_on_both([
    :press(:other), :press(:step), :press(:spare),
    :see(:give(:step, :rao)), :see(:give(:spare, :nobody)), ending,
  ])
}
