// How a family saves its choices, and the history of those saves.
import calls
import server/backend { Tx, User }
import ../share/drawing { Change, Drawing, choice_after, is_settled_by_originals }
import ../share/grid { Grid }
import ../share/loops { count_loops }
import ../share/outcome { Outcome, outcome_refusal }
import ../share/points { Point, is_gap, is_original, original, originals }
import ./access
import ./account
import ./sections { checked_original }
import ./state { Save, State }

// The page sends only the gaps that it changed, so an old screen can't put anything else back.
// Either all of them are saved or none is.
export mutation save(
  user: User,
  edit db: State,
  edit tx: Tx,
  kolam_id: Text,
  changes: List<Change>,
  shown: Outcome,
) {
  // Just what was asked for is saved, in this kolam and no other.
  claim if succeeds {
    (old db).kolams.row(kolam_id) is some(kolam)
      and db.drawing(kolam_id, kolam.grid)
        == (old db).drawing(kolam_id, kolam.grid).after_all(changes)
  }

  claim every key: (Text, Int) {
    key.0 == kolam_id or db.choices.row(key) == (old db).choices.row(key)
  }

  // Unless it alters nothing, a save that was shown as a join lowers the count, and no other raises
  // it by more than was shown. One line stays one line.
  claim if succeeds and (old db).kolams.row(kolam_id) is some(kolam) {
    (was, now) = ((old db).drawing(kolam_id, kolam.grid), db.drawing(kolam_id, kolam.grid))
    (from, to) = (count_loops(was), count_loops(now))
    (now == was
        or if shown.after < shown.before {
          to < from
        } else {
          to - from <= shown.after - shown.before
        })
      and (from != 1 or to == 1)
  }

  // A family's save in its own section is accepted if it lowers the count, or if the screen was up
  // to date and no finished line is broken.
  claim if (old db).kolams.row(kolam_id) is some(kolam)
      and are_in_own_section(old db, user.id, kolam_id, kolam.grid, changes) {
    was = (old db).drawing(kolam_id, kolam.grid)
    (from, to) = (count_loops(was), count_loops(was.after_all(changes)))
    if to < from or (shown.before == from and shown.after == to and (from > 1 or to == 1)) {
      succeeds
    }
  }

  grid = access.viewer(db, user, kolam_id).kolam.grid
  family_id = access.family_to_draw_with(db, user, kolam_id)
  before = db.drawing(kolam_id, grid)
  for done, change in changes {
    invariant every gap: Point {
      if is_original(grid, gap) {
        (db.choices.row((kolam_id, gap.number())) else :turn)
          == choice_after(before, changes[..done], gap)
      }
    }

    gap = checked_original(grid, change.gap)
    access.check_in_section(db, family_id, kolam_id, gap)
    db.choices.put((kolam_id, gap.number()), change.choice)
  }

  after = db.drawing(kolam_id, grid)
  proof is_settled_by_originals(after, before.after_all(changes))
  made = differences(before, after)
  if made.is_empty() { return }  // Someone in the same family got there first.

  outcome = Outcome { before: count_loops(before), after: count_loops(after) }
  if outcome_refusal(shown, outcome) is some(reason) { fail calls.invalid(reason) }

  family = db.family_name(kolam_id, family_id)
  db.saves.insert((kolam_id, tx.new_id()), Save {
    user_id: user.id,
    family,
    at: tx.now,
    changes: made,
    outcome,
  })
}

spec fn are_in_own_section(
  db: State,
  user_id: Str,
  kolam_id: Str,
  grid: Grid,
  changes: [Change],
) -> Bool {
  db.memberships.row((kolam_id, user_id)) is some(membership) and every change in changes {
    is_gap(grid, change.gap)
      and db.sections.row((kolam_id, original(grid.symmetry, change.gap).number()))?.family_id
        == membership.family_id
  }
}

fn differences(before: Drawing, after: Drawing) -> List<Change> {
  claim if before.grid == after.grid { result.is_empty() == (before == after) }
  claim every change: Change {
    result.has(change)
      == (is_original(before.grid, change.gap)
        and change.choice == after.choice_at(change.gap)
        and change.choice != before.choice_at(change.gap))
  }

  changed = originals(before.grid).filter(gap => before.choice_at(gap) != after.choice_at(gap))
  proof if changed.is_empty() and before.grid == after.grid {
    is_settled_by_originals(before, after)
  }

  changed.map(gap => before.flip_at(gap))
}

pub data ShownSave {
  key id: Text,
  person: Text,
  family: Text,
  at: Moment,
  changes: List<Change>,
  outcome: Outcome,
}

const most_saves_shown = 200

// The latest saves, newest first.
export query history(user: User, db: State, kolam_id: Text) -> List<ShownSave> {
  _ = access.viewer(db, user, kolam_id)
  db.saves.all().under(kolam_id).reversed().limit(most_saves_shown).map(row => {
    Save { user_id, family, at, changes, outcome } = row.value()
    ShownSave {
      id: row.key().1,
      person: account.name_of(db, user_id),
      family,
      at,
      changes,
      outcome,
    }
  })
}
