// How a proposal ends, and what its family is then told.
import ../share/drawing { Drawing }
import ../share/loops { count_loops }
import ../share/outcome { outcome_of }
import ../share/proposing { Lapse }
import ./state { Ending, LastProposal, Proposal, State }

pub fn close(edit db: State, key: (Text, Text), proposal: Proposal, ending: Ending) {
  db.proposals.remove(key)
  family_key = (key.0, proposal.sender.family_id)
  if db.families.has(family_key) { db.endings.put(family_key, LastProposal { ending }) }
}

// Whatever alters a kolam's drawing or sections, or removes a family or a member, ends with this.
// `removed` has the members that the organizer has just removed.
pub fn lapse_spoiled(edit db: State, kolam_id: Str, removed: [Text] = []) {
  claim lapses_just_the_spoiled(old db, db, kolam_id, removed)
  claim all_stand(db, kolam_id, removed)

  keys = db.proposals.all().under(kolam_id).keys()
  if keys.is_empty() { return }
  kolam = db.kolams.get(kolam_id) else panic("a kolam's proposals go with it")
  saved = db.drawing(kolam_id, kolam.grid)
  for done, key in keys {
    invariant every other: (Text, Text) {
      if keys[..done].has(other)
          and (old db).proposals.row(other) is some(proposal)
          and not stands(db, kolam_id, saved, proposal, removed) {
        db.proposals.row(other) is none
      } else {
        identical(db.proposals.row(other), (old db).proposals.row(other))
      }
    }

    invariant only_tells_families(old db, db)

    proposal = db.proposals.get(key) else continue
    if lapse_of(db, kolam_id, saved, proposal, removed) is some(lapse) {
      close(edit db, key, proposal, :lapsed(lapse))
    }
  }
}

// Why this proposal can't stay open, or none if it can.
pub fn lapse_of(
  db: State,
  kolam_id: Str,
  saved: Drawing,
  proposal: Proposal,
  removed: [Text] = [],
) -> Lapse? {
  claim (result is none) == stands(db, kolam_id, saved, proposal, removed)

  Proposal { sender, aim, parts, .. } = proposal
  if not db.families.has((kolam_id, sender.family_id))
      or parts.any(it => not db.families.has((kolam_id, it.family_id))) {
    return :family_removed
  }

  if removed.any(user_id => proposal.is_backed_by(user_id)) { return :member_removed }
  if parts.first_where(it => db.holder_of(kolam_id, it.change.gap) != it.family_id) is some(part) {
    return :changed_hands(part.change.gap)
  }

  // Each gap had the other choice when it was sent.
  if parts.first_where(it => saved.choice_at(it.change.gap) == it.change.choice) is some(part) {
    return :altered(part.change.gap)
  }

  outcome = outcome_of(saved, proposal.changes())
  if aim.is_met_by(outcome) { none } else { :missed_aim(aim, outcome) }
}

// ## What the claims mean

// Its families, backers and gaps are as they were, and it would still do what it was sent to.
pub spec fn stands(
  db: State,
  kolam_id: Str,
  saved: Drawing,
  proposal: Proposal,
  removed: [Text],
) -> Bool {
  (from, to) = (count_loops(saved), count_loops(saved.after_all(proposal.changes())))
  db.families.has((kolam_id, proposal.sender.family_id))
    and (every user_id in removed { not proposal.is_backed_by(user_id) })
    and (every part in proposal.parts {
      db.families.has((kolam_id, part.family_id))
        and db.sections.row((kolam_id, part.change.gap.number()))?.family_id == part.family_id
        and saved.choice_at(part.change.gap) != part.change.choice
    })
    and if proposal.aim is :fewer_loops { to < from } else { from == 1 and to == 1 }
}

pub spec fn all_stand(db: State, kolam_id: Str, removed: [Text]) -> Bool {
  every proposal in db.proposals_in(kolam_id) {
    db.kolams.row(kolam_id) is some(kolam)
      and stands(db, kolam_id, db.drawing(kolam_id, kolam.grid), proposal, removed)
  }
}

// This kolam's proposals that no longer stand have gone, and all others are just as they were.
pub spec fn lapses_just_the_spoiled(
  before: State,
  after: State,
  kolam_id: Str,
  removed: [Text],
) -> Bool {
  only_tells_families(before, after) and every key: (Text, Text) {
    if key.0 == kolam_id
        and before.proposals.row(key) is some(proposal)
        and not (after.kolams.row(kolam_id) is some(kolam)
          and stands(after, kolam_id, after.drawing(kolam_id, kolam.grid), proposal, removed)) {
      after.proposals.row(key) is none
    } else {
      identical(after.proposals.row(key), before.proposals.row(key))
    }
  }
}

// No proposal is added or edited.
pub spec fn only_ends_proposals(before: State, after: State) -> Bool {
  only_tells_families(before, after) and every key: (Text, Text) {
    after.proposals.row(key) is none
      or identical(after.proposals.row(key), before.proposals.row(key))
  }
}

spec fn only_tells_families(before: State, after: State) -> Bool {
  every key: (Text, Text) {
    after.families.has(key)
      or after.endings.row(key) is none
      or identical(after.endings.row(key), before.endings.row(key))
  }
}

// ## What the family is told

pub type ShownEnding =
  | saved
  | refused(person: Text, family: Text)
  | called_off(person: Text)
  | lapsed(Lapse)

// How this family's last proposal ended, unless it has sent another since.
pub fn last_shown(db: State, kolam_id: Str, family_id: Str) -> ShownEnding? {
  match try db.endings.get((kolam_id, family_id))?.ending {
    :saved => :saved
    :refused(user_id, family) => :refused(db.name_in(kolam_id, user_id), family)
    :called_off(user_id) => :called_off(db.name_in(kolam_id, user_id))
    :lapsed(lapse) => :lapsed(lapse)
  }
}
