// The changes that haven't been saved, and what they'd do to the count.
import ../../share/drawing { Change }
import ../../share/outcome { Outcome, foreseen_refusal }
import ../../src/saving
import ./action_bar { ActionBar }
import ./picture { describe_outcome }

// A save that's on its way can't be called back, so Discard waits for it.
pub view SaveBar(
  id: Text,
  changes: List<Change>,
  outcome: Outcome,
  is_saving: Bool,
  on.save,
  on.discard,
) {
  live refusal = foreseen_refusal(outcome)

  <ActionBar
    title={changes.size.with_noun("unsaved change", "unsaved changes")}
    detail={@refusal else describe_outcome(outcome)}
  >
    <button class="ghost" disabled={is_saving} on.click={on.discard()}>"Discard"</button>
    <button
      class="primary"
      disabled={@refusal is not none}
      on.click={
        on.save()
        await Server.saving.save(id, changes, outcome)
      }
    >
      "Save"
    </button>
  </ActionBar>
}

// This holds the bar's place, so that the suggestions below it don't jump.
pub view IdleBar(is_saving: Bool) {
  <ActionBar
    title={if is_saving { "Saving…" } else { "All saved" }}
    detail="Only you see a change until you save it."
    is_idle={true}
  />
}
