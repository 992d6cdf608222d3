// How a proposal ends, and what its family is then told.
import ../share/drawing { Drawing }
import ../share/proposing { Lapse, outcome_of }
import ./account
import ./state { Ending, LastProposal, Proposal, State }

pub fn close(edit db: State, key: (Text, Text), proposal: Proposal, ending: Ending) {
  db.proposals.remove(key)
  family_key = (key.0, proposal.sender.family_id)
  if db.families.has(family_key) { db.endings.put(family_key, LastProposal { ending }) }
}

// Whatever alters a kolam's drawing or sections, or removes a family or a member, ends with this.
// `removed` has the members that the organizer has just removed.
pub fn lapse_spoiled(edit db: State, kolam_id: Str, removed: [Text] = []) {
  keys = db.proposals.all().under(kolam_id).keys()
  if keys.is_empty() { return }
  kolam = db.kolams.get(kolam_id) else panic("a kolam's proposals go with it")
  saved = db.drawing(kolam_id, kolam.grid)
  for key in keys {
    proposal = db.proposals.get(key) else continue
    if lapse_of(db, kolam_id, saved, proposal, removed) is some(lapse) {
      close(edit db, key, proposal, :lapsed(lapse))
    }
  }
}

// Why this proposal can't stay open, or none if it can.
pub fn lapse_of(
  db: State,
  kolam_id: Str,
  saved: Drawing,
  proposal: Proposal,
  removed: [Text] = [],
) -> Lapse? {
  Proposal { sender, aim, parts, .. } = proposal
  if not db.families.has((kolam_id, sender.family_id))
      or parts.any(it => not db.families.has((kolam_id, it.family_id))) {
    return :family_removed
  }

  if removed.any(user_id => proposal.is_backed_by(user_id)) { return :member_removed }
  if parts.first_where(it => db.holder_of(kolam_id, it.change.gap) != it.family_id) is some(part) {
    return :changed_hands(part.change.gap)
  }

  // Each gap had the other choice when it was sent.
  if parts.first_where(it => saved.choice_at(it.change.gap) == it.change.choice) is some(part) {
    return :altered(part.change.gap)
  }

  outcome = outcome_of(saved, proposal.changes())
  if aim.is_met_by(outcome) { none } else { :missed_aim(aim, outcome) }
}

pub type ShownEnding =
  | saved
  | refused(person: Text, family: Text)
  | called_off(person: Text)
  | lapsed(Lapse)

// How this family's last proposal ended, unless it has sent another since.
pub fn last_shown(db: State, kolam_id: Str, family_id: Str) -> ShownEnding? {
  match try db.endings.get((kolam_id, family_id))?.ending {
    :saved => :saved
    :refused(user_id, family) => :refused(account.name_of(db, user_id), family)
    :called_off(user_id) => :called_off(account.name_of(db, user_id))
    :lapsed(lapse) => :lapsed(lapse)
  }
}
