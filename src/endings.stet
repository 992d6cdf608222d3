// How a proposal ends, and what its family is then told.
import ./account
import ./state { Ending, Proposal, State }

pub fn close(edit db: State, key: (Text, Text), proposal: Proposal, ending: Ending) {
  db.proposals.remove(key)
  db.endings.put((key.0, proposal.sender.family_id), ending)
}

pub type ShownEnding = refused(person: Text, family: Text) | called_off(person: Text)

// How this family's last proposal ended, unless it has sent another since.
pub fn last_shown(db: State, kolam_id: Str, family_id: Str) -> ShownEnding? {
  match try db.endings.get((kolam_id, family_id)) {
    :refused(user_id, family) => :refused(account.name_of(db, user_id), family)
    :called_off(user_id) => :called_off(account.name_of(db, user_id))
  }
}
