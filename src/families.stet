// What the organizer does with a kolam's families.
import calls { Edit, Seen }
import unicode
import server/backend { Tx, User }
import ../share/grid { Grid }
import ../share/points { Point, originals }
import ../share/dividing { most_families }
import ./access
import ./endings
import ./invitations
import ./state { Family, State }

pub type FamilyName = state.FamilyName

pub data Member { key id: Text, name: Text }

pub data ShownFamily {
  key id: Text,
  name: FamilyName,
  number: Int,
  members: List<Member>,
  section: List<Point>,
}

// In the order that they were added.
pub fn all_shown(db: State, kolam_id: Str, grid: Grid) -> List<ShownFamily> {
  db.families.all().under(kolam_id).map(row => shown(db, kolam_id, grid, row.key().1, row.value()))
}

fn shown(db: State, kolam_id: Str, grid: Grid, id: Str, family: Family) -> ShownFamily {
  member_keys = db.memberships.all_with_key(it => it.family, (kolam_id, id)).keys()
  members = member_keys.map(key => Member { id: key.1, name: db.name_in(kolam_id, key.1) })
  section = originals(grid).filter(gap => db.holder_of(kolam_id, gap) == id)
  ShownFamily { id, name: family.name, number: family.number, members, section }
}

// A new family has no section until the organizer gives it one.
export mutation add(user: User, edit db: State, edit tx: Tx, kolam_id: Text, name: FamilyName) {
  _ = access.kolam_to_organize(db, user, kolam_id)
  id = tx.new_id()
  check_name_is_free(db, kolam_id, id, name)
  db.families.insert((kolam_id, id), Family { name, number: free_number(db, kolam_id) })
  invitations.issue(edit db, edit tx, kolam_id, id)
}

fn free_number(db: State, kolam_id: Str) -> Int {
  taken = db.families.all().under(kolam_id).map(row => row.value().number)
  for number in 1..=most_families {
    if not taken.has(number) { return number }
  }

  fail calls.invalid("A kolam has room for {most_families} families.")
}

fn check_name_is_free(db: State, kolam_id: Str, id: Str, name: Str) {
  for row in db.families.all().under(kolam_id) {
    if row.key().1 != id and unicode.name_key(row.value().name) == unicode.name_key(name) {
      fail calls.invalid("This kolam already has a family called {row.value().name}.")
    }
  }
}

export mutation rename(
  user: User,
  edit db: State,
  kolam_id: Text,
  id: Text,
  change: Edit<FamilyName>,
) -> FamilyName {
  family = access.family_to_organize(db, user, kolam_id, id)
  name = change.over(family.name)
  check_name_is_free(db, kolam_id, id, name)
  db.families.put((kolam_id, id), Family { ..family, name })
  name
}

// What the family drew stays, and its gaps become nobody's.
export mutation remove(user: User, edit db: State, kolam_id: Text, seen: Seen<ShownFamily>) {
  id = seen.value.id
  family = access.family_to_organize(db, user, kolam_id, id)
  grid = access.kolam_to_organize(db, user, kolam_id).grid
  seen.check_unchanged(shown(db, kolam_id, grid, id, family))
  members = db.memberships.all_with_key(it => it.family, (kolam_id, id)).keys().map(key => key.1)
  release_members_and_gaps(edit db, kolam_id, id)
  db.invitations.remove((kolam_id, id))
  db.families.remove((kolam_id, id))
  db.endings.remove((kolam_id, id))
  endings.lapse_spoiled(edit db, kolam_id, removed: members)
}

fn release_members_and_gaps(edit db: State, kolam_id: Str, id: Str) {
  claim db.memberships.all().under(kolam_id).values().all(it => it.family_id != id)
  claim db.sections.all().under(kolam_id).values().all(it => it.family_id != id)

  // No other family loses anything.
  claim every key: (Text, Text) {
    (was, now) = ((old db).memberships.row(key), db.memberships.row(key))
    identical(now, was) or (now is none and key.0 == kolam_id and was?.family_id == id)
  }

  claim every key: (Text, Int) {
    (was, now) = ((old db).sections.row(key), db.sections.row(key))
    identical(now, was) or (now is none and key.0 == kolam_id and was?.family_id == id)
  }

  member_keys = db.memberships.all_with_key(it => it.family, (kolam_id, id)).keys()
  for done, key in member_keys {
    invariant every i in 0..done { db.memberships.row(member_keys[i]) is none }
    invariant every other: (Text, Text) {
      identical(db.memberships.row(other), (old db).memberships.row(other))
        or (db.memberships.row(other) is none and member_keys.has(other))
    }

    db.memberships.remove(key)
  }

  gap_keys = db.sections.all_with_key(it => it.family, (kolam_id, id)).keys()
  for done, key in gap_keys {
    invariant every i in 0..done { db.sections.row(gap_keys[i]) is none }
    invariant every other: (Text, Int) {
      identical(db.sections.row(other), (old db).sections.row(other))
        or (db.sections.row(other) is none and gap_keys.has(other))
    }

    db.sections.remove(key)
  }
}

// The family gets a new link, or they could come straight back in.
export mutation remove_member(
  user: User,
  edit db: State,
  edit tx: Tx,
  kolam_id: Text,
  id: Text,
  member_id: Text,
) {
  _ = access.family_to_organize(db, user, kolam_id, id)
  if db.family_of(kolam_id, member_id) != id { fail calls.invalid("They've already left.") }
  db.memberships.remove((kolam_id, member_id))
  invitations.issue(edit db, edit tx, kolam_id, id)
  endings.lapse_spoiled(edit db, kolam_id, removed: [member_id])
}
