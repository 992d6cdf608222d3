// A proposal that hasn't been sent, and what it would do to the count.
import ../../share/drawing { Change }
import ../../share/outcome { Outcome }
import ../../share/proposing { proposal_refusal }
import ../../src/kolams { ShownKolam }
import ../../src/proposals
import ./action_bar { ActionBar }
import ./draft { draft_over }
import ./picture { describe_outcome }
import ./shown_kolam { holder_of }

pub view ProposalBar(id: Text, kolam: ShownKolam, draft: draft_over, outcome: Outcome) {
  live is_sending = not Server.proposals.send.pending.is_empty()
  live holders = draft.unsaved.map(change => holder_of(kolam, change.gap)?.id)

  fn send(sent: List<Change>) {
    _ = await Server.proposals.send(id, sent)
    draft.forget_sent(sent)
  }

  family_id = kolam.my_family_id else return
  has_one_open = kolam.proposals.any(it => it.family_id == family_id)
  refusal = proposal_refusal(family_id, has_one_open, @holders, outcome)
  others = kolam.families.filter(it => it.id != family_id and @holders.has(it.id))

  who: Text = if others.size > 2 {
    "{others.size} families"
  } else {
    others.map(it => it.name).join(", ")
  }

  detail: Text = if @is_sending {
    "Sending…"
  } else {
    refusal else "{describe_outcome(outcome)}, with {who}"
  }

  <ActionBar title="Proposing {draft.unsaved.size.with_noun("change", "changes")}" detail={detail}>
    <button class="ghost" disabled={@is_sending} on.click={draft.stop_proposing()}>"Cancel"</button>
    <button class="primary" disabled={refusal is not none} on.click={await send(draft.unsaved)}>
      "Send"
    </button>
  </ActionBar>
}
