// The open proposals, and how the family's last one ended.
import ../../share/grid { Grid }
import ../../share/proposing { Lapse }
import ../../src/endings { ShownEnding }
import ../../src/kolams { ShownKolam }
import ../../src/proposals { ShownNeed, ShownProposal }
import ./picture { describe_count, describe_outcome }
import ./wayfinding { gap_name }

pub view ProposalList(id: Text, kolam: ShownKolam, is_proposing: Bool, on.start, on.preview: Text) {
  if kolam.proposals.is_empty() and kolam.my_family_id is none { return }
  <section class="proposals">
    <div class="row">
      <h2>"Proposals"</h2>
      if kolam.my_family_id is not none {
        <button class="end" disabled={is_proposing} on.click={on.start()}>
          "Start a proposal"
        </button>
      }
    </div>
    <ul tabindex="-1">
      for proposal in kolam.proposals {
        <ProposalCard
          id={id}
          kolam={kolam}
          proposal={proposal}
          on.preview={on.preview(proposal.id)}
        />
      }
    </ul>
    if kolam.my_last_ending is some(ending) {
      <p class="muted last-ending">{describe_ending(kolam.grid, ending)}</p>
    }
  </section>
}

view ProposalCard(id: Text, kolam: ShownKolam, proposal: ShownProposal, on.preview) {
  <li class="card proposal">
    <header>
      <strong>"{proposal.person} for {proposal.family}"</strong>
      <span class="badge">{describe_outcome(proposal.outcome)}</span>
    </header>
    <div class="row needs">
      for need in proposal.needs {
        if need.agreed_by is some(person) {
          <span class="status success">"{person} agreed for {need.family}"</span>
        } else {
          <span class="status warning">"Awaiting {need.family}"</span>
        }
      }
    </div>
    <div class="row">
      <button aria-label="Preview: {proposal.family}'s proposal" on.click={on.preview()}>
        "Preview"
      </button>
      <Answers id={id} kolam={kolam} proposal={proposal}/>
    </div>
  </li>
}

// The buttons for whatever this person may do about a proposal.
pub view Answers(id: Text, kolam: ShownKolam, proposal: ShownProposal) {
  live is_ours = kolam.my_family_id == proposal.family_id
  live is_needed = my_need(kolam, proposal) is not none

  if @is_ours or @is_needed or kolam.is_organizer {
    verb = if @is_needed and not @is_ours { "Say no" } else { "End it" }
    <button
      aria-label="{verb}: {proposal.family}'s proposal"
      on.click={await Server.proposals.end(id, proposal.id)}
    >
      {verb}
    </button>
  }
  if awaits_me(kolam, proposal) {
    <button
      class="primary"
      aria-label="Agree: {proposal.family}'s proposal"
      on.click={await Server.proposals.agree(id, proposal.id)}
    >
      "Agree"
    </button>
  } else if @is_needed {
    // This holds its place, or a second tap on Agree could land on "Say no".
    <button disabled>"Agreed"</button>
  }
}

// Its button previews the oldest of them. The preview's own bar then asks for the answer.
pub view AwaitedNotice(kolam: ShownKolam, previewed_id: Text?, on.preview: Text) {
  live awaiting = kolam.proposals.filter(proposal => awaits_me(kolam, proposal))

  first = @awaiting.first() else return

  if @awaiting.any(proposal => previewed_id == proposal.id) { return }
  <div class="awaited" role="status">
    <p>
      if @awaiting.size == 1 {
        "{first.family}'s proposal awaits your family."
      } else {
        "{@awaiting.size} proposals await your family."
      }
    </p>
    <button class="primary small" on.click={on.preview(first.id)}>"Preview"</button>
  </div>
}

pub fn my_need(kolam: ShownKolam, proposal: ShownProposal) -> ShownNeed? {
  proposal.needs.first_where(need => kolam.my_family_id == need.family_id)
}

fn awaits_me(kolam: ShownKolam, proposal: ShownProposal) -> Bool {
  my_need(kolam, proposal) is some(need) and need.agreed_by is none
}

fn describe_ending(grid: Grid, ending: ShownEnding) -> Text {
  how: Text = match ending {
    :saved => "was saved"
    :refused(person, family) => "ended when {person} said no for {family}"
    :called_off(person) => "was ended by {person}"
    :lapsed(lapse) => "lapsed, because {describe_lapse(grid, lapse)}"
  }

  "Your family's last proposal {how}."
}

fn describe_lapse(grid: Grid, lapse: Lapse) -> Text {
  match lapse {
    :family_removed => "a family that it needed was removed"
    :member_removed => "the organizer removed someone who sent it or agreed to it"
    :changed_hands(gap) => "the gap in {gap_name(grid, gap)}, changed hands"
    :altered(gap) => "the gap in {gap_name(grid, gap)}, was altered"
    :missed_aim(:one_line, outcome) =>
      "it would have broken the line into {describe_count(outcome.after)}"
    :missed_aim(:fewer_loops, outcome) =>
      "it no longer lowered the count ({describe_outcome(outcome)})"
  }
}
