// The changes that haven't been saved, and what they'd do to the count.
import ../../share/outcome { Outcome, foreseen_refusal }
import ./action_bar { ActionBar }
import ./draft { draft_over }
import ./picture { describe_outcome }

// A save that's on its way can't be called back, so Discard waits for it.
pub view SaveBar(draft: draft_over, outcome: Outcome) {
  live refusal = foreseen_refusal(outcome)

  <ActionBar
    title={draft.unsaved.size.with_noun("unsaved change", "unsaved changes")}
    detail={@refusal else describe_outcome(outcome)}
  >
    <button class="ghost" disabled={draft.is_saving} on.click={draft.discard()}>"Discard"</button>
    <button class="primary" disabled={@refusal is not none} on.click={await draft.save(outcome)}>
      "Save"
    </button>
  </ActionBar>
}

// This holds the bar's place, so that the suggestions below it don't jump.
pub view IdleBar(is_saving: Bool) {
  <ActionBar
    title={if is_saving { "Saving…" } else { "All saved" }}
    detail="Only you see a change until you save it."
    is_idle={true}
  />
}
