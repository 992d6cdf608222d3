// Changes that several families make together.
import calls
import server/backend { Tx, User }
import ../share/drawing { Change, Drawing }
import ../share/grid { Grid }
import ../share/outcome { Outcome }
import ../share/proposing { aim_of, outcome_of, proposal_refusal }
import ./access
import ./account
import ./endings
import ./saving { differences, put_choices }
import ./sections { checked_original }
import ./state { Agreement, Delegate, Part, Proposal, Save, State }

// Returns the proposal's id. A change that has been saved since the sender looked is left out.
export mutation send(
  user: User,
  edit db: State,
  edit tx: Tx,
  kolam_id: Text,
  changes: List<Change>,
) -> Text {
  grid = access.viewer(db, user, kolam_id).kolam.grid
  family_id = access.family_to_draw_with(db, user, kolam_id)
  for change in changes { _ = checked_original(grid, change.gap) }

  saved = db.drawing(kolam_id, grid)
  wanted = differences(saved, saved.after_all(changes))
  outcome = outcome_of(saved, wanted)
  holders = wanted.map(change => db.holder_of(kolam_id, change.gap))
  has_one_open = db.proposals.find(it => it.sender, (kolam_id, family_id)) is not none
  if proposal_refusal(family_id, has_one_open, holders, outcome) is some(reason) {
    fail calls.invalid(reason)
  }

  parts = wanted.map(change => Part {
    change,
    family_id: db.holder_of(kolam_id, change.gap) else panic("it would have been refused"),
  })

  (id, sender) = (tx.new_id(), Delegate { user_id: user.id, family_id })
  var proposal = Proposal { sender, aim: aim_of(outcome), parts, agreed: [] }
  if proposal.needs(family_id) { proposal.agreed.push(sender) }
  db.proposals.insert((kolam_id, id), proposal)
  db.endings.remove((kolam_id, family_id))
  id
}

// The last agreement saves all of the proposal's changes.
export mutation agree(user: User, edit db: State, edit tx: Tx, kolam_id: Text, id: Text) {
  grid = access.viewer(db, user, kolam_id).kolam.grid
  var proposal = access.open_proposal(db, user, kolam_id, id)
  family_id = access.family_to_agree_for(db, user, kolam_id, proposal)
  if proposal.has_agreed(family_id) { return }  // Someone in the same family got there first.

  proposal.agreed.push(Delegate { user_id: user.id, family_id })
  if proposal.parts.all(part => proposal.has_agreed(part.family_id)) {
    save_agreed(edit db, edit tx, kolam_id, grid, id, proposal)
  } else {
    db.proposals.put((kolam_id, id), proposal)
  }
}

fn save_agreed(
  edit db: State,
  edit tx: Tx,
  kolam_id: Str,
  grid: Grid,
  id: Str,
  proposal: Proposal,
) {
  before = db.drawing(kolam_id, grid)
  if endings.lapse_of(db, kolam_id, before, proposal) is not none {
    panic("a proposal lapses as soon as it's spoiled")
  }

  changes = proposal.changes()
  put_choices(edit db, kolam_id, grid, changes)
  db.saves.insert((kolam_id, tx.new_id()), Save {
    user_id: proposal.sender.user_id,
    family: db.family_name(kolam_id, proposal.sender.family_id),
    at: tx.now,
    changes: differences(before, db.drawing(kolam_id, grid)),
    outcome: outcome_of(before, changes),
    proposal_id: id,
    agreed: proposal.agreed.map(it => Agreement {
      user_id: it.user_id,
      family: db.family_name(kolam_id, it.family_id),
    }),
  })

  endings.close(edit db, (kolam_id, id), proposal, :saved)
  endings.lapse_spoiled(edit db, kolam_id)
}

// Says no to a proposal, or calls it off.
export mutation end(user: User, edit db: State, kolam_id: Text, id: Text) {
  proposal = access.open_proposal(db, user, kolam_id, id)
  ending = access.ending_by(db, user, kolam_id, proposal)
  endings.close(edit db, (kolam_id, id), proposal, ending)
}

// A family that a proposal needs. It's awaited until `agreed_by` has a member's name.
pub data ShownNeed { key family_id: Text, family: Text, changes: List<Change>, agreed_by: Text? }

pub data ShownProposal {
  key id: Text,
  person: Text,
  family_id: Text,
  family: Text,
  changes: List<Change>,
  needs: List<ShownNeed>,
  outcome: Outcome,
}

// The open proposals, oldest first, with what each would do to the `saved` drawing.
pub fn all_shown(db: State, kolam_id: Str, saved: Drawing) -> List<ShownProposal> {
  db.proposals.all().under(kolam_id).map(row => {
    proposal = row.value()
    ShownProposal {
      id: row.key().1,
      person: account.name_of(db, proposal.sender.user_id),
      family_id: proposal.sender.family_id,
      family: db.family_name(kolam_id, proposal.sender.family_id),
      changes: proposal.changes(),
      needs: shown_needs(db, kolam_id, proposal),
      outcome: outcome_of(saved, proposal.changes()),
    }
  })
}

fn shown_needs(db: State, kolam_id: Str, proposal: Proposal) -> List<ShownNeed> {
  family_ids = db.families.all().under(kolam_id).keys().map(key => key.1)
  family_ids.filter(id => proposal.needs(id)).map(family_id => {
    agreed = proposal.agreed.first_where(it => it.family_id == family_id)
    ShownNeed {
      family_id,
      family: db.family_name(kolam_id, family_id),
      changes: proposal.parts.filter(it => it.family_id == family_id).map(it => it.change),
      agreed_by: agreed.map(it => account.name_of(db, it.user_id)),
    }
  })
}
