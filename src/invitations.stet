// Each family has a link, by which its members join.
import calls
import sha256
import server/backend { Tx, User }
import server/private_rows { Private }
import ./access
import ./naming
import ./state { Invitation, Membership, State }

// Gives the family a new code, which ends its old one. The caller has to be the organizer.
pub fn issue(edit db: State, edit tx: Tx, kolam_id: Str, family_id: Str) {
  code = tx.new_id()  // This has 72 bits that can't be guessed.
  if db.invitations.find(it => it.code_hash, sha256.sha256(code)) is not none {
    panic("each id is new")
  }

  db.invitations.put((kolam_id, family_id), Private(tx.user_id, Invitation { code }))
}

pub data FamilyCode { family_id: Text, code: Text }

export query codes(user: User, db: State, kolam_id: Text) -> List<FamilyCode> {
  claim succeeds == (db.kolams.row(kolam_id)?.organizer_id == user.id)

  _ = access.kolam_to_organize(db, user, kolam_id)
  db.families.all().under(kolam_id).keys().filter_map(((_, family_id)) => FamilyCode {
    family_id,
    code: try access.invitation_code(db, user, kolam_id, family_id),
  })
}

export mutation renew(user: User, edit db: State, edit tx: Tx, kolam_id: Text, family_id: Text) {
  _ = access.family_to_organize(db, user, kolam_id, family_id)
  issue(edit db, edit tx, kolam_id, family_id)
}

// `current_family` is the one that the user is already in, for this kolam.
pub data Offer { kolam_id: Text, title: Text, organizer: Text, family: Text, current_family: Text? }

export query offer(user: User, db: State, code: Text) -> Offer {
  (kolam_id, family_id) = access.invited_to(db, code)
  kolam = db.kolams.get(kolam_id) else panic("a kolam's invitations go with it")
  Offer {
    kolam_id,
    title: kolam.title,
    organizer: db.name_in(kolam_id, kolam.organizer_id),
    family: db.family_name(kolam_id, family_id),
    current_family: db.family_of(kolam_id, user.id).map(id => db.family_name(kolam_id, id)),
  }
}

export mutation accept(user: User, edit db: State, code: Text) {
  // A current link always works, for anyone who isn't in another of that kolam's families.
  claim if (old db).invitations.find(it => it.code_hash, sha256.sha256(code)) is some((key, _)) {
    was_in = (old db).memberships.row((key.0, user.id))?.family_id else key.1
    succeeds == (was_in == key.1) and db.memberships.row((key.0, user.id))?.family_id == was_in
  } else {
    fails
  }

  (kolam_id, family_id) = access.invited_to(db, code)
  if db.family_of(kolam_id, user.id) is some(current) and current != family_id {
    fail calls.invalid(
      "You already draw with {db.family_name(kolam_id, current)}. Leave them first."
    )
  }

  if not db.kolams.has(kolam_id) { panic("a kolam's invitations go with it") }
  naming.give_name(edit db, kolam_id, user.id)
  db.memberships.put((kolam_id, user.id), Membership {
    family_id,
    link: Private(user.id, Invitation { code }),
  })
}

export mutation leave(user: User, edit db: State, kolam_id: Text) {
  _ = access.viewer(db, user, kolam_id)
  db.memberships.remove((kolam_id, user.id))
}
