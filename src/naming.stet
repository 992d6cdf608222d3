// What each person is called in a kolam. Relatives share names, so a later one gets a number.
import unicode
import server/rules
import ./account
import ./state { database, State }

// Whatever makes someone part of a kolam calls this. If they've been part of it before, they keep
// the name that they had.
pub fn give_name(edit db: State, kolam_id: Str, user_id: Str) {
  claim db.kolam_names.has((kolam_id, user_id)) and only_adds_free_names(old db, db, kolam_id)
  claim db.kolam_names.differs_only_at((old db).kolam_names, (kolam_id, user_id))

  // The first to have a name keeps it plain.
  claim if not (old db).kolam_names.has((kolam_id, user_id))
      and db.names.row(user_id) is some(own_name)
      and is_free(old db, (kolam_id, user_id), own_name) {
    db.kolam_names.row((kolam_id, user_id)) == own_name
  }

  if db.kolam_names.has((kolam_id, user_id)) { return }
  taken = db.kolam_names.all().under(kolam_id).values().map(it => unicode.name_key(it))
  own_name = account.name_of(db, user_id)
  var name = copy own_name, number = 1
  while taken.has(unicode.name_key(name)) {
    invariant name == own_name or taken.has(unicode.name_key(own_name))

    number += 1
    name = "{unicode.trim(own_name)} ({number})"
  }

  db.kolam_names.insert((kolam_id, user_id), name)
}

// A kolam from before these names were saved has none, even for its organizer. Each gets all of its
// names in one change, so a start that's cut short leaves the other kolams for the next.
pub fn name_people_in_older_kolams() {
  saved = database.state()
  for row in saved.kolams.all() {
    id = row.key()
    if saved.kolam_names.has((id, row.value().organizer_id)) { continue }
    database.change(rules.no_caller(), (db, _) => name_everyone(edit db, id))
  }
}

fn name_everyone(edit db: State, kolam_id: Str) {
  kolam = db.kolams.get(kolam_id) else return
  for user_id in [kolam.organizer_id] + people_in(db, kolam_id) {
    invariant only_adds_free_names(old db, db, kolam_id)

    give_name(edit db, kolam_id, user_id)
  }
}

// Each time that the kolam mentions a member, even one who has left. When they joined wasn't saved,
// so this starts with the oldest save.
fn people_in(db: State, kolam_id: Str) -> List<Text> {
  var people = List<Text>()
  for row in db.saves.all().under(kolam_id) {
    people.push(row.value().user_id)
    for agreement in row.value().agreed { people.push(agreement.user_id) }
  }

  for key in db.memberships.all().under(kolam_id).keys() { people.push(key.1) }
  for proposal in db.proposals_in(kolam_id) {
    for delegate in [proposal.sender] + proposal.agreed { people.push(delegate.user_id) }
  }

  for last in db.endings.all().under(kolam_id).values() {
    match last.ending {
      :refused(user_id, _) | :called_off(user_id) => people.push(user_id)
      :saved | :lapsed(_) => {}
    }
  }

  people
}

// ## What the claims mean

// Nobody else in this person's kolam has a name that matches.
spec fn is_free(db: State, person: (Text, Text), name: Str) -> Bool {
  every other: (Text, Text) {
    if other.0 == person.0 and other != person and db.kolam_names.row(other) is some(theirs) {
      unicode.name_key(theirs) != unicode.name_key(name)
    }
  }
}

spec fn only_adds_free_names(before: State, after: State, kolam_id: Str) -> Bool {
  every key: (Text, Text) {
    after.kolam_names.row(key) == before.kolam_names.row(key)
      or (key.0 == kolam_id
        and before.kolam_names.row(key) is none
        and after.kolam_names.row(key) is some(name)
        and is_free(after, key, name))
  }
}
