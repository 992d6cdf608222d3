// Who may see and do what. Queries and mutations get their rows from these functions, and don't
// test the user themselves.
import calls
import sha256
import server/backend { User }
import server/private_rows
import ../share/points { Point }
import ./state { Ending, Family, Kolam, Proposal, Save, State }

// Someone who is part of a kolam. Only this module can make one.
pub check Viewer {
  pub readonly kolam: Kolam,
  pub readonly is_organizer: Bool,
  pub readonly family_id: Text?,
}

// A stranger gets the same answer as they would if there were no such kolam.
pub fn viewer(db: State, user: User, kolam_id: Str) -> Viewer {
  claim succeeds
    == (db.kolams.get(kolam_id)?.organizer_id == user.id
      or (db.kolams.has(kolam_id) and db.memberships.has((kolam_id, user.id))))

  if db.kolams.get(kolam_id) is some(kolam) {
    (is_organizer, family_id) = (kolam.organizer_id == user.id, db.family_of(kolam_id, user.id))
    if is_organizer or family_id is not none { return Viewer { kolam, is_organizer, family_id } }
  }

  fail calls.not_found("That kolam has been deleted, or you aren't part of it.")
}

// The ids of the kolams that the user is part of, newest first.
pub fn kolam_ids(db: State, user: User) -> List<Text> {
  claim every id in result {
    db.kolams.row(id)?.organizer_id == user.id or db.memberships.has((id, user.id))
  }

  organized = db.kolams.all_with_key(it => it.organizer, user.id).keys()
  joined = db.memberships.all_with_key(it => it.user, user.id).keys().map(key => key.0)
  prove every id in organized { db.kolams.row(id)?.organizer_id == user.id }
  prove every id in joined { db.memberships.has((id, user.id)) }
  (organized + joined.filter(id => not organized.has(id))).sorted().reversed()
}

pub fn family_to_draw_with(db: State, user: User, kolam_id: Str) -> Text {
  viewer(db, user, kolam_id).family_id else fail calls.forbidden("Join a family to draw.")
}

pub fn check_in_section(db: State, family_id: Str, kolam_id: Str, gap: Point) {
  if db.holder_of(kolam_id, gap) != family_id {
    fail calls.forbidden("One of those gaps isn't in your family's section, so nothing was saved.")
  }
}

// This goes by the family's id, since its name and its members may have changed.
pub fn entry_to_take_back(db: State, user: User, kolam_id: Str, id: Str) -> Save {
  family_id = family_to_draw_with(db, user, kolam_id)
  entry = db.saves.get((kolam_id, id)) else fail calls.not_found("That save isn't in the history.")
  if entry.family_id is none { fail calls.invalid("That save is too old to take back.") }
  if entry.family_id != family_id {
    fail calls.forbidden("Only the family that made a save can take it back.")
  }

  entry
}

// A proposal's id is never used again, so an old screen can't answer one that it hasn't shown.
pub fn open_proposal(db: State, user: User, kolam_id: Str, id: Str) -> Proposal {
  _ = viewer(db, user, kolam_id)
  db.proposals.get((kolam_id, id))
    else fail calls.invalid("That proposal has already ended, so your answer altered nothing.")
}

pub fn family_to_agree_for(db: State, user: User, kolam_id: Str, proposal: Proposal) -> Text {
  if viewer(db, user, kolam_id).family_id is some(family_id) and proposal.needs(family_id) {
    return family_id
  }

  fail calls.forbidden("Only a family whose section it changes can agree to a proposal.")
}

// How the proposal ends if this user ends it.
pub fn ending_by(db: State, user: User, kolam_id: Str, proposal: Proposal) -> Ending {
  seen = viewer(db, user, kolam_id)
  if seen.family_id is some(family_id) {
    if family_id == proposal.sender.family_id { return :called_off(user.id) }
    if proposal.needs(family_id) {
      return :refused(user.id, db.family_name(kolam_id, family_id))
    }
  }

  if not seen.is_organizer {
    fail calls.forbidden("That proposal doesn't need your family.")
  }

  :called_off(user.id)
}

pub fn kolam_to_organize(db: State, user: User, kolam_id: Str) -> Kolam {
  seen = viewer(db, user, kolam_id)
  if not seen.is_organizer {
    fail calls.forbidden("Only this kolam's organizer can do that.")
  }

  seen.kolam
}

pub fn family_to_organize(db: State, user: User, kolam_id: Str, family_id: Str) -> Family {
  _ = kolam_to_organize(db, user, kolam_id)
  db.families.get((kolam_id, family_id)) else fail calls.not_found("That family has been removed.")
}

// This is the only way to see a family's code, and it's none for all but the organizer.
pub fn invitation_code(db: State, user: User, kolam_id: Str, family_id: Str) -> Text? {
  claim if result is not none { db.invitations.get((kolam_id, family_id))?.owner == user.id }

  stored = try db.invitations.get((kolam_id, family_id))
  stored.read(private_rows.read_as(user.id))?.code
}

// The kolam and the family that a code lets someone into.
pub fn invited_to(db: State, code: Str) -> (Text, Text) {
  (key, _) = db.invitations.find(it => it.code_hash, sha256.sha256(code))
    else fail calls.not_found("That link doesn't work any more. Ask the organizer for a new one.")
  if not db.families.has(key) { panic("a family's link goes with it") }
  key
}
