// Changes that several families make together.
import calls
import server/backend { Tx, User }
import ../share/drawing { Change, Drawing, differences, is_difference }
import ../share/grid { Grid }
import ../share/loops { count_loops }
import ../share/outcome { Outcome, outcome_of }
import ../share/points { is_original, is_original_number }
import ../share/proposing { aim_of, proposal_refusal }
import ./access
import ./endings
import ./recording { Origin, record }
import ./sections { checked_original }
import ./state { Agreement, Delegate, Part, Proposal, State }

// Returns the proposal's id. A change that has been saved since the sender looked is left out.
export mutation send(
  user: User,
  edit db: State,
  edit tx: Tx,
  kolam_id: Text,
  changes: List<Change>,
) -> Text {
  grid = access.viewer(db, user, kolam_id).kolam.grid
  family_id = access.family_to_draw_with(db, user, kolam_id)
  if not db.families.has((kolam_id, family_id)) { panic("a family's members go with it") }
  for change in changes { _ = checked_original(grid, change.gap) }

  saved = db.drawing(kolam_id, grid)
  wanted = differences(saved, saved.after_all(changes))
  outcome = outcome_of(saved, wanted)
  holders = wanted.map(change => db.holder_of(kolam_id, change.gap))
  has_one_open = db.proposals.find(it => it.sender, (kolam_id, family_id)) is not none
  if proposal_refusal(family_id, has_one_open, holders, outcome) is some(reason) {
    fail calls.invalid(reason)
  }

  parts = wanted.map(change => Part {
    change,
    family_id: db.holder_of(kolam_id, change.gap) else panic("it would have been refused"),
  })

  (id, sender) = (tx.new_id(), Delegate { user_id: user.id, family_id })
  var proposal = Proposal { sender, aim: aim_of(outcome), parts, agreed: [] }
  if proposal.needs(family_id) { proposal.agreed.push(sender) }
  db.proposals.insert((kolam_id, id), proposal)
  db.endings.remove((kolam_id, family_id))
  id
}

// The last agreement saves all of the proposal's changes.
export mutation agree(user: User, edit db: State, edit tx: Tx, kolam_id: Text, id: Text) {
  // Anyone in a needed family can agree to an open proposal, and nobody else.
  claim succeeds
    == ((old db).kolams.has(kolam_id)
      and (old db).proposals.row((kolam_id, id)) is some(open)
      and (old db).family_of(kolam_id, user.id) is some(family_id)
      and open.needs(family_id))

  // The last agreement saves it whole, and until then the drawing is untouched.
  claim if succeeds
      and (old db).kolams.row(kolam_id) is some(kolam)
      and (old db).proposals.row((kolam_id, id)) is some(open)
      and (old db).family_of(kolam_id, user.id) is some(family_id) {
    is_last = open.awaits(family_id) and every part in open.parts {
      part.family_id == family_id or open.has_agreed(part.family_id)
    }

    if is_last {
      is_saved_whole(old db, db, kolam_id, kolam.grid, open)
        and writes_only_its_gaps(old db, db, kolam_id, kolam.grid, open)
        and db.saves.count_under(kolam_id) == (old db).saves.count_under(kolam_id) + 1
        and not db.proposals.has((kolam_id, id))
    } else {
      identical(db.choices, (old db).choices)
        and db.proposals.row((kolam_id, id)) is some(now)
        and now.has_agreed(family_id)
    }
  }

  grid = access.viewer(db, user, kolam_id).kolam.grid
  var proposal = access.open_proposal(db, user, kolam_id, id)
  family_id = access.family_to_agree_for(db, user, kolam_id, proposal)
  if proposal.has_agreed(family_id) { return }  // Someone in the same family got there first.

  proposal.agreed.push(Delegate { user_id: user.id, family_id })
  if proposal.parts.all(part => proposal.has_agreed(part.family_id)) {
    save_agreed(edit db, edit tx, kolam_id, grid, id, proposal)
  } else {
    db.proposals.put((kolam_id, id), proposal)
  }
}

fn save_agreed(
  edit db: State,
  edit tx: Tx,
  kolam_id: Str,
  grid: Grid,
  id: Str,
  proposal: Proposal,
) {
  proved require not proposal.parts.is_empty() and db.kolams.row(kolam_id)?.grid == grid
  claim succeeds and db.proposals.row((kolam_id, id)) is none
  claim is_saved_whole(old db, db, kolam_id, grid, proposal)
  claim writes_only_its_gaps(old db, db, kolam_id, grid, proposal)
  claim adds_its_entry(old db, db, kolam_id, grid, id, proposal, tx.now)
  claim endings.all_stand(db, kolam_id, [])

  before = db.drawing(kolam_id, grid)
  if endings.lapse_of(db, kolam_id, before, proposal) is not none {
    panic("a proposal lapses as soon as it's spoiled")
  }

  changes = proposal.changes()
  if not changes.all(it => is_original(grid, it.gap)) { panic("it was sent with original gaps") }
  spec last = changes[changes.size - 1]
  prove before.after_all(changes).choice_at(last.gap) != before.choice_at(last.gap)

  // It ends first, or its own changes would lapse it.
  endings.close(edit db, (kolam_id, id), proposal, :saved)
  agreed = proposal.agreed.map(it => Agreement {
    user_id: it.user_id,
    family: db.family_name(kolam_id, it.family_id),
  })

  origin = Origin { by: proposal.sender, proposal_id: id, agreed }
  record(edit db, edit tx, kolam_id, before, changes, origin)
}

// Says no to a proposal, or calls it off.
export mutation end(user: User, edit db: State, kolam_id: Text, id: Text) {
  claim succeeds
    == ((old db).kolams.row(kolam_id) is some(kolam)
      and (old db).proposals.row((kolam_id, id)) is some(open)
      and (kolam.organizer_id == user.id
        or ((old db).family_of(kolam_id, user.id) is some(family_id)
          and (family_id == open.sender.family_id or open.needs(family_id)))))
  claim if succeeds { not db.proposals.has((kolam_id, id)) }

  proposal = access.open_proposal(db, user, kolam_id, id)
  ending = access.ending_by(db, user, kolam_id, proposal)
  endings.close(edit db, (kolam_id, id), proposal, ending)
}

// A family that a proposal needs. It's awaited until `agreed_by` has a member's name.
pub data ShownNeed { key family_id: Text, family: Text, changes: List<Change>, agreed_by: Text? }

pub data ShownProposal {
  key id: Text,
  person: Text,
  family_id: Text,
  family: Text,
  changes: List<Change>,
  needs: List<ShownNeed>,
  outcome: Outcome,
}

// The open proposals, oldest first, with what each would do to the `saved` drawing.
pub fn all_shown(db: State, kolam_id: Str, saved: Drawing) -> List<ShownProposal> {
  claim are_truly_shown(db, kolam_id, saved, result)

  db.proposals.all().under(kolam_id).map(row => {
    proposal = row.value()
    ShownProposal {
      id: row.key().1,
      person: db.name_in(kolam_id, proposal.sender.user_id),
      family_id: proposal.sender.family_id,
      family: db.family_name(kolam_id, proposal.sender.family_id),
      changes: proposal.changes(),
      needs: shown_needs(db, kolam_id, proposal),
      outcome: outcome_of(saved, proposal.changes()),
    }
  })
}

fn shown_needs(db: State, kolam_id: Str, proposal: Proposal) -> List<ShownNeed> {
  family_ids = db.families.all().under(kolam_id).keys().map(key => key.1)
  family_ids.filter(id => proposal.needs(id)).map(family_id => {
    agreed = proposal.agreed.first_where(it => it.family_id == family_id)
    ShownNeed {
      family_id,
      family: db.family_name(kolam_id, family_id),
      changes: proposal.parts.filter(it => it.family_id == family_id).map(it => it.change),
      agreed_by: agreed.map(it => db.name_in(kolam_id, it.user_id)),
    }
  })
}

// ## What the claims mean

pub spec fn are_truly_shown(
  db: State,
  kolam_id: Str,
  saved: Drawing,
  all: [ShownProposal],
) -> Bool {
  every shown in all {
    db.proposals.row((kolam_id, shown.id)) is some(proposal)
      and shown.changes == proposal.changes()
      and shown.outcome.before == count_loops(saved)
      and shown.outcome.after == count_loops(saved.after_all(proposal.changes()))
  }
}

// The drawing has just its changes, and has fewer loops or is still one line.
spec fn is_saved_whole(
  before: State,
  after: State,
  kolam_id: Str,
  grid: Grid,
  proposal: Proposal,
) -> Bool {
  (was, is_now) = (before.drawing(kolam_id, grid), after.drawing(kolam_id, grid))
  (from, to) = (count_loops(was), count_loops(is_now))
  is_now == was.after_all(proposal.changes()) and (to < from or (from == 1 and to == 1))
}

// Each of those is still with the family that was asked.
spec fn writes_only_its_gaps(
  before: State,
  after: State,
  kolam_id: Str,
  grid: Grid,
  proposal: Proposal,
) -> Bool {
  (every part in proposal.parts {
    before.holder_of(kolam_id, part.change.gap) == part.family_id
  })
    and every key: (Text, Int) {
      after.choices.row(key) == before.choices.row(key)
        or (key.0 == kolam_id
          and is_original_number(grid, key.1)
          and proposal.makes(key.1, after.choices.row(key))
          and before.sections.row(key) is some(holder)
          and proposal.needs(holder.family_id))
    }
}

spec fn adds_its_entry(
  before: State,
  after: State,
  kolam_id: Str,
  grid: Grid,
  id: Str,
  proposal: Proposal,
  now: Moment,
) -> Bool {
  (was, is_now) = (before.drawing(kolam_id, grid), after.drawing(kolam_id, grid))
  after.saves.count_under(kolam_id) == before.saves.count_under(kolam_id) + 1
    and every key: (Text, Text) {
      identical(after.saves.row(key), before.saves.row(key))
        or (key.0 == kolam_id
          and before.saves.row(key) is none
          and after.saves.row(key) is some(save)
          and save.proposal_id == id
          and save.took_back is none
          and save.family_id == proposal.sender.family_id
          and save.at == now
          and save.user_id == proposal.sender.user_id
          and before.families.row((kolam_id, proposal.sender.family_id))?.name == save.family
          and not save.changes.is_empty()
          and is_difference(save.changes, was, is_now)
          and save.outcome.before == count_loops(was)
          and save.outcome.after == count_loops(is_now)
          and save.agreed.size == proposal.agreed.size
          and every i, it in proposal.agreed {
            save.agreed[i].user_id == it.user_id
              and before.families.row((kolam_id, it.family_id))?.name == save.agreed[i].family
          })
    }
}
