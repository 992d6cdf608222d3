// How a family saves its choices, and the history of those saves.
import calls
import server/backend { Tx, User }
import ../share/drawing { Change, Drawing }
import ../share/loops { count_loops }
import ../share/outcome { Outcome, outcome_refusal }
import ../share/points { originals }
import ./access
import ./account
import ./sections { checked_original }
import ./state { Save, State }

// The page sends only the gaps that it changed, so an old screen can't put anything else back.
// Either all of them are saved or none is.
export mutation save(
  user: User,
  edit db: State,
  edit tx: Tx,
  kolam_id: Text,
  changes: List<Change>,
  shown: Outcome,
) {
  grid = access.viewer(db, user, kolam_id).kolam.grid
  family_id = access.family_to_draw_with(db, user, kolam_id)
  before = db.drawing(kolam_id, grid)
  for change in changes {
    gap = checked_original(grid, change.gap)
    access.check_in_section(db, family_id, kolam_id, gap)
    db.choices.put((kolam_id, gap.number()), change.choice)
  }

  after = db.drawing(kolam_id, grid)
  made = differences(before, after)
  if made.is_empty() { return }  // Someone in the same family got there first.

  outcome = Outcome { before: count_loops(before), after: count_loops(after) }
  if outcome_refusal(shown, outcome) is some(reason) { fail calls.invalid(reason) }

  family = db.family_name(kolam_id, family_id)
  db.saves.insert((kolam_id, tx.new_id()), Save {
    user_id: user.id,
    family,
    at: tx.now,
    changes: made,
    outcome,
  })
}

fn differences(before: Drawing, after: Drawing) -> List<Change> {
  changed = originals(before.grid).filter(gap => before.choice_at(gap) != after.choice_at(gap))
  changed.map(gap => before.flip_at(gap))
}

pub data ShownSave {
  key id: Text,
  person: Text,
  family: Text,
  at: Moment,
  changes: List<Change>,
  outcome: Outcome,
}

const most_saves_shown = 200

// The latest saves, newest first.
export query history(user: User, db: State, kolam_id: Text) -> List<ShownSave> {
  _ = access.viewer(db, user, kolam_id)
  db.saves.all().under(kolam_id).reversed().limit(most_saves_shown).map(row => {
    Save { user_id, family, at, changes, outcome } = row.value()
    ShownSave {
      id: row.key().1,
      person: account.name_of(db, user_id),
      family,
      at,
      changes,
      outcome,
    }
  })
}
