// When a family may save its choices or take a save back, and who may see the history.
// recording.stet then makes the changes, and entries.stet lists them. The three exports share this
// file because it's part of their addresses, which pages that are already open go on calling.
import server/backend { Tx, User }
import ../share/drawing { Change, is_difference }
import ../share/grid { Grid }
import ../share/loops { count_loops }
import ../share/outcome { Outcome }
import ../share/points { is_gap, is_original, is_original_number, original }
import ../share/replay { left_to_take_back, reverses, saves_at_a_time }
import ./access
import ./endings
import ./entries { ShownSave }
import ./recording { Origin, record }
import ./rules
import ./sections { checked_original }
import ./state { Delegate, State }

// The page sends only the gaps that it changed, so an old screen can't put anything else back.
// Either all of them are saved or none is.
export mutation save(
  user: User,
  edit db: State,
  edit tx: Tx,
  kolam_id: Text,
  changes: List<Change>,
  shown: Outcome,
) {
  claim if succeeds { saves_just(changes, old db, db, kolam_id) }
  claim if succeeds { does_no_worse_than(shown, old db, db, kolam_id) }
  claim if is_acceptable(old db, user, kolam_id, changes, shown) { succeeds }

  save_changes(user, edit db, edit tx, kolam_id, changes, shown)
}

// Puts each gap that an entry changed back to what it was before. Returns false if they all were
// already, as when a relative pressed first.
export mutation take_back(
  user: User,
  edit db: State,
  edit tx: Tx,
  kolam_id: Text,
  id: Text,
  shown: Outcome,
) -> Bool {
  // It reverses all that's left of the entry, and nothing else. `replay.puts_back` shows that each
  // of its gaps is then as it was before that save.
  claim if succeeds {
    (old db).kolams.row(kolam_id) is some(kolam)
      and (old db).saves.row((kolam_id, id)) is some(entry)
      and reverses(
        (old db).drawing(kolam_id, kolam.grid),
        db.drawing(kolam_id, kolam.grid),
        entry.changes,
      )
      and result == entry.changes.any(
        it => (old db).drawing(kolam_id, kolam.grid).choice_at(it.gap) == it.choice
      )
  }

  // That makes one entry, which says what it took back. With nothing left, it alters nothing.
  claim if succeeds and result {
    db.saves.count_under(kolam_id) == (old db).saves.count_under(kolam_id) + 1
      and every key: (Text, Text) {
        identical(db.saves.row(key), (old db).saves.row(key))
          or (key.0 == kolam_id and db.saves.row(key)?.took_back == id)
      }
  }

  claim if succeeds and result { endings.all_stand(db, kolam_id, []) }
  claim if succeeds and not result { identical(db, old db) }
  claim if succeeds { does_no_worse_than(shown, old db, db, kolam_id) }

  // The proof of this rule for every change is near the prover's limit, and needs it said here.
  claim if succeeds { rules.takes_back_whole_saves(old db, db, user.id) }

  // Any member of its family can take it back, wherever they could have saved what's left of it.
  claim if (old db).kolams.row(kolam_id) is some(kolam)
      and (old db).saves.row((kolam_id, id)) is some(entry)
      and entry.family_id == (old db).family_of(kolam_id, user.id) {
    left = left_to_take_back((old db).drawing(kolam_id, kolam.grid), entry.changes)
    if is_acceptable(old db, user, kolam_id, left, shown) { succeeds }
  }

  grid = access.viewer(db, user, kolam_id).kolam.grid
  entry = access.entry_to_take_back(db, user, kolam_id, id)
  if not entry.changes.all(it => is_original(grid, it.gap)) {
    panic("it was saved with original gaps")
  }

  changes = left_to_take_back(db.drawing(kolam_id, grid), entry.changes)
  if changes.is_empty() { return false }
  save_changes(user, edit db, edit tx, kolam_id, changes, shown, took_back: id)
  prove db.drawing(kolam_id, grid) != (old db).drawing(kolam_id, grid)
  prove db.saves.count_under(kolam_id) == (old db).saves.count_under(kolam_id) + 1
  prove endings.all_stand(db, kolam_id, [])
  prove rules.takes_back_whole_saves(old db, db, user.id)
  true
}

// The latest `count` saves, newest first.
export query history(
  user: User,
  db: State,
  kolam_id: Text,
  count: Size = saves_at_a_time,
) -> List<ShownSave> {
  claim if succeeds { entries.are_truly_shown(db, kolam_id, result) }

  _ = access.viewer(db, user, kolam_id)
  entries.latest_shown(db, kolam_id, count)
}

// A take-back is a save too, so both come through here.
fn save_changes(
  user: User,
  edit db: State,
  edit tx: Tx,
  kolam_id: Str,
  changes: [Change],
  shown: Outcome,
  took_back: Text? = none,
) {
  claim if succeeds { saves_just(changes, old db, db, kolam_id) }
  claim if succeeds { does_no_worse_than(shown, old db, db, kolam_id) }
  claim if is_acceptable(old db, user, kolam_id, changes, shown) { succeeds }

  // It writes only this kolam's originals, and only those in the family's section.
  claim if succeeds {
    (old db).kolams.row(kolam_id) is some(kolam) and every key: (Text, Int) {
      db.choices.row(key) == (old db).choices.row(key)
        or (key.0 == kolam_id and is_original_number(kolam.grid, key.1))
    }
  }

  claim if succeeds {
    every key: (Text, Int) {
      db.choices.row(key) == (old db).choices.row(key)
        or ((old db).sections.row(key) is some(holder)
          and (old db).family_of(kolam_id, user.id) == holder.family_id)
    }
  }

  // Unless it alters nothing, it adds one entry, which keeps to that section too.
  claim if succeeds {
    db.saves.count_under(kolam_id) == (old db).saves.count_under(kolam_id) + 1
      or recording.alters_nothing(old db, db)
  }

  claim if succeeds {
    every key: (Text, Text) {
      identical(db.saves.row(key), (old db).saves.row(key))
        or (key.0 == kolam_id
          and db.saves.row(key) is some(entry)
          and entry.proposal_id is none
          and entry.took_back == took_back
          and (old db).kolams.row(kolam_id) is some(kolam)
          and is_difference(
            entry.changes,
            (old db).drawing(kolam_id, kolam.grid),
            db.drawing(kolam_id, kolam.grid),
          )
          and (old db).family_of(kolam_id, user.id) is some(family_id)
          and every change in entry.changes {
            (old db).holder_of(kolam_id, change.gap) == family_id
          })
    }
  }

  // It ends the proposals that it spoils, and no others.
  claim if succeeds { endings.only_ends_proposals(old db, db) }
  claim if succeeds and not identical(db.saves, (old db).saves) {
    endings.lapses_just_the_spoiled(old db, db, kolam_id, [])
      and endings.all_stand(db, kolam_id, [])
  }

  grid = access.viewer(db, user, kolam_id).kolam.grid
  family_id = access.family_to_draw_with(db, user, kolam_id)
  check_each_gap(db, kolam_id, grid, family_id, changes)
  origin = Origin { by: Delegate { user_id: user.id, family_id }, took_back }
  record(edit db, edit tx, kolam_id, db.drawing(kolam_id, grid), changes, origin, shown: shown)
}

fn check_each_gap(db: State, kolam_id: Str, grid: Grid, family_id: Str, changes: [Change]) {
  claim succeeds == are_in_section(db, kolam_id, grid, family_id, changes)

  for change in changes {
    access.check_in_section(db, family_id, kolam_id, checked_original(grid, change.gap))
  }
}

// ## What the claims mean

// Just what was asked for is saved.
spec fn saves_just(changes: [Change], before: State, after: State, kolam_id: Str) -> Bool {
  before.kolams.row(kolam_id) is some(kolam)
    and after.drawing(kolam_id, kolam.grid)
      == before.drawing(kolam_id, kolam.grid).after_all(changes)
}

// Unless it alters nothing, a save that was shown as a join lowers the count, and no other raises
// it by more than was shown. One line stays one line.
spec fn does_no_worse_than(shown: Outcome, before: State, after: State, kolam_id: Str) -> Bool {
  kolam = before.kolams.row(kolam_id) else return true
  (was, now) = (before.drawing(kolam_id, kolam.grid), after.drawing(kolam_id, kolam.grid))
  (from, to) = (count_loops(was), count_loops(now))
  most_added = if shown.after < shown.before { -1 } else { shown.after - shown.before }
  (now == was or to - from <= most_added) and (from != 1 or to == 1)
}

// A family's save in its own section is accepted if it lowers the count, or if the screen was up to
// date and no finished line is broken.
spec fn is_acceptable(
  db: State,
  user: User,
  kolam_id: Str,
  changes: [Change],
  shown: Outcome,
) -> Bool {
  kolam = db.kolams.row(kolam_id) else return false
  membership = db.memberships.row((kolam_id, user.id)) else return false
  was = db.drawing(kolam_id, kolam.grid)
  (from, to) = (count_loops(was), count_loops(was.after_all(changes)))
  are_in_section(db, kolam_id, kolam.grid, membership.family_id, changes)
    and (to < from or (shown.before == from and shown.after == to and (from > 1 or to == 1)))
}

spec fn are_in_section(
  db: State,
  kolam_id: Str,
  grid: Grid,
  family_id: Str,
  changes: [Change],
) -> Bool {
  every change in changes {
    key = (kolam_id, original(grid.symmetry, change.gap).number())
    is_gap(grid, change.gap) and db.sections.row(key)?.family_id == family_id
  }
}
