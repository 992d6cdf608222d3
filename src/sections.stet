// How the organizer gives out sections. None of this alters the drawing.
import calls
import server/backend { User }
import ../share/grid { Grid }
import ../share/points { Point, is_gap, is_original_number, original }
import ../share/dividing { even_sections }
import ./access
import ./endings
import ./state { Holder, State }

// Replaces the sections with even ones, but each family keeps the gaps that it has drawn in.
export mutation share_out(user: User, edit db: State, kolam_id: Text) {
  claim every key: (Text, Int) {
    db.sections.row(key) == (old db).sections.row(key)
      or (key.0 == kolam_id
        and db.kolams.row(kolam_id) is some(kolam)
        and is_original_number(kolam.grid, key.1)
        and db.sections.row(key) is some(holder)
        and db.families.has((kolam_id, holder.family_id))
        and holder.found == (db.choices.row(key) else :turn)
        and not has_work(old db, key))
  }

  claim if succeeds {
    endings.lapses_just_the_spoiled(old db, db, kolam_id, [])
      and endings.all_stand(db, kolam_id, [])
  }

  kolam = access.kolam_to_organize(db, user, kolam_id)
  family_ids = db.families.all().under(kolam_id).keys().map(key => key.1)
  if family_ids.is_empty() { fail calls.invalid("Add a family first.") }
  prove every id in family_ids { db.families.has((kolam_id, id)) }

  for i, section in even_sections(kolam.grid, family_ids.size) {
    if section.is_empty() {
      fail calls.invalid("This grid is too small to give {family_ids.size} families a gap each.")
    }

    for gap in section {
      key = (kolam_id, gap.number())
      if not has_work(db, key) { give(edit db, key, family_ids[i]) }
    }
  }

  endings.lapse_spoiled(edit db, kolam_id)
}

// Gives a gap and its copies to a family, or to nobody.
export mutation assign(user: User, edit db: State, kolam_id: Text, gap: Point, family_id: Text?) {
  kolam = access.kolam_to_organize(db, user, kolam_id)
  key = (kolam_id, checked_original(kolam.grid, gap).number())
  if db.sections.get(key) is some(holder) and has_work(db, key) {
    if family_id == holder.family_id { return }
    name = db.family_name(kolam_id, holder.family_id)
    fail calls.invalid("That gap stays with {name}, so that nobody can undo what they've drawn.")
  }

  if family_id is some(id) {
    _ = access.family_to_organize(db, user, kolam_id, id)
    give(edit db, key, id)
  } else {
    db.sections.remove(key)
  }

  endings.lapse_spoiled(edit db, kolam_id)
}

// Whether this gap's family has left it different from how they found it, or may have.
fn has_work(db: State, key: (Text, Int)) -> Bool {
  holder = db.sections.get(key) else return false
  found = holder.found else return db.saves.count_under(key.0) > 0
  found != (db.choices.get(key) else :turn)
}

fn give(edit db: State, key: (Text, Int), family_id: Str) {
  db.sections.put(key, Holder { family_id, found: db.choices.get(key) else :turn })
}

pub fn checked_original(grid: Grid, gap: Point) -> Point {
  if not is_gap(grid, gap) { fail calls.invalid("That isn't a gap between two dots.") }
  original(grid.symmetry, gap)
}
