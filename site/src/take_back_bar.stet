// What taking back one of the family's saves would do now, or why it can't be done.
import widgets/toasts
import ../../share/drawing { Change }
import ../../share/outcome { Outcome, foreseen_refusal, outcome_of }
import ../../share/replay { left_to_take_back }
import ../../src/entries { ShownSave }
import ../../src/kolams { ShownKolam }
import ../../src/saving
import ./action_bar { ActionBar }
import ./picture { describe_outcome }
import ./shown_kolam { holder_of, saved_drawing }
import ./wayfinding { gap_name }

pub view TakeBackBar(id: Text, kolam: ShownKolam, save: ShownSave, on.done) {
  live saved = saved_drawing(kolam)
  live changes = left_to_take_back(@saved, save.changes)
  live outcome = outcome_of(@saved, @changes)
  live refusal = refusal_of(kolam, @changes, @outcome)

  // On a wide screen this is under its entry, which may be the last that's in sight.
  task come_into_sight { Window.scroll_into_view("take-back") }

  fn take_back() {
    if await Server.saving.take_back(id, save.id, @outcome) {
      toasts.show("That save has been taken back.", kind: :success)
    } else {
      toasts.show("Someone in your family got there first, so nothing was left to take back.")
    }

    await on.done()
  }

  (title, detail): (Text, Text) = if @changes.is_empty() {
    ("Nothing is left to take back", "Its gaps are all as they were before it.")
  } else if @refusal is some(reason) {
    ("This save can't be taken back", reason)
  } else {
    ("{@changes.size.with_noun("gap", "gaps")} to put back", describe_outcome(@outcome))
  }

  <ActionBar id="take-back" title={title} detail={detail}>
    if not @changes.is_empty() and @refusal is none {
      <button class="primary" on.click={await take_back()}>"Take back"</button>
    }
  </ActionBar>
}

fn refusal_of(kolam: ShownKolam, changes: [Change], outcome: Outcome) -> Text? {
  for change in changes {
    holder = holder_of(kolam, change.gap)
    if holder?.id != kolam.my_family_id {
      whose = holder.map(it => Text("is for {it.name}")) else "is in nobody's section"
      return "The gap in {gap_name(kolam.grid, change.gap)}, {whose}."
    }
  }

  foreseen_refusal(outcome)
}
