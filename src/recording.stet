// The steps that every change to a drawing goes through, whether it's a save, a take-back or a
// proposal.
import calls
import server/backend { Tx }
import ../share/drawing {
  Change, Drawing, choice_after, differences, is_difference, is_settled_by_originals,
}
import ../share/grid { Grid }
import ../share/loops { count_loops }
import ../share/outcome { Outcome, outcome_refusal }
import ../share/points { Point, is_gap, is_original, original }
import ./endings
import ./sections { checked_original }
import ./state { Agreement, Delegate, Save, State }

// What an entry in the history says about where its changes came from.
pub data Origin {
  by: Delegate,
  proposal_id: Text? = none,
  agreed: List<Agreement> = [],
  took_back: Text? = none,
}

// Makes the changes to the saved drawing, which is `before`, adds their entry, and lapses the
// proposals that they spoil. It refuses them if they do worse than was `shown`. The caller has to
// have the say of each gap's family.
pub fn record(
  edit db: State,
  edit tx: Tx,
  kolam_id: Str,
  before: Drawing,
  changes: [Change],
  origin: Origin,
  shown: Outcome? = none,
) {
  proved require before == db.drawing(kolam_id, before.grid)
  claim if succeeds {
    db.drawing(kolam_id, before.grid) == before.after_all(changes)
  }

  claim writes_only(old db, db, kolam_id, before.grid, changes)
  claim if succeeds {
    if db.drawing(kolam_id, before.grid) == before {
      alters_nothing(old db, db)
    } else {
      adds_one_entry(old db, db, kolam_id, before.grid, origin, tx.now)
        and endings.lapses_just_the_spoiled(old db, db, kolam_id, [])
        and endings.all_stand(db, kolam_id, [])
    }
  }

  put_choices(edit db, kolam_id, before.grid, changes)
  after = db.drawing(kolam_id, before.grid)
  proof is_settled_by_originals(after, before.after_all(changes))
  made = differences(before, after)
  prove if made.is_empty() {
    every key: (Text, Int) {
      (db.choices.row(key) else :turn) == ((old db).choices.row(key) else :turn)
    }
  }

  if made.is_empty() { return }  // Someone in the same family got there first.

  outcome = Outcome { before: count_loops(before), after: count_loops(after) }
  if shown is some(promised) and outcome_refusal(promised, outcome) is some(reason) {
    fail calls.invalid(reason)
  }

  Origin { by, proposal_id, agreed, took_back } = origin
  db.saves.insert((kolam_id, tx.new_id()), Save {
    user_id: by.user_id,
    family: db.family_name(kolam_id, by.family_id),
    at: tx.now,
    changes: made,
    outcome,
    proposal_id,
    agreed,
    family_id: by.family_id,
    took_back,
  })

  endings.lapse_spoiled(edit db, kolam_id)
}

fn put_choices(edit db: State, kolam_id: Str, grid: Grid, changes: [Change]) {
  claim succeeds == changes.all(change => is_gap(grid, change.gap))
  claim if succeeds { shows_changes(old db, db, kolam_id, grid, changes) }
  claim writes_only(old db, db, kolam_id, grid, changes)

  for done, change in changes {
    invariant shows_changes(old db, db, kolam_id, grid, changes[..done])
    invariant writes_only(old db, db, kolam_id, grid, changes)

    db.choices.put((kolam_id, checked_original(grid, change.gap).number()), change.choice)
  }
}

// ## What the claims mean

// Any row that's different is one of these changes.
spec fn writes_only(
  before: State,
  after: State,
  kolam_id: Str,
  grid: Grid,
  changes: [Change],
) -> Bool {
  every key: (Text, Int) {
    after.choices.row(key) == before.choices.row(key)
      or (key.0 == kolam_id and any change in changes {
        is_gap(grid, change.gap)
          and key.1 == original(grid.symmetry, change.gap).number()
          and after.choices.row(key) == change.choice
      })
  }
}

// The rows for this kolam's originals have the changes, and all other rows are as they were.
spec fn shows_changes(
  before: State,
  after: State,
  kolam_id: Str,
  grid: Grid,
  changes: [Change],
) -> Bool {
  every key: (Text, Int) {
    if key.0 == kolam_id and Point.numbered(key.1) is some(gap) and is_original(grid, gap) {
      (after.choices.row(key) else :turn)
        == choice_after(before.drawing(kolam_id, grid), changes, gap)
    } else {
      after.choices.row(key) == before.choices.row(key)
    }
  }
}

// A gap that has no row turns, so a turn may have been written there.
pub spec fn alters_nothing(before: State, after: State) -> Bool {
  identical(after.saves, before.saves)
    and identical(after.proposals, before.proposals)
    and identical(after.endings, before.endings)
    and every key: (Text, Int) {
      (after.choices.row(key) else :turn) == (before.choices.row(key) else :turn)
    }
}

pub spec fn adds_one_entry(
  before: State,
  after: State,
  kolam_id: Str,
  grid: Grid,
  origin: Origin,
  now: Moment,
) -> Bool {
  (was, is_now) = (before.drawing(kolam_id, grid), after.drawing(kolam_id, grid))
  after.saves.count_under(kolam_id) == before.saves.count_under(kolam_id) + 1
    and every key: (Text, Text) {
      identical(after.saves.row(key), before.saves.row(key))
        or (key.0 == kolam_id
          and before.saves.row(key) is none
          and after.saves.row(key) is some(save)
          and save.proposal_id == origin.proposal_id
          and save.took_back == origin.took_back
          and save.family_id == origin.by.family_id
          and save.at == now
          and save.user_id == origin.by.user_id
          and before.families.row((kolam_id, origin.by.family_id))?.name == save.family
          and not save.changes.is_empty()
          and is_difference(save.changes, was, is_now)
          and save.outcome.before == count_loops(was)
          and save.outcome.after == count_loops(is_now)
          and save.agreed == origin.agreed)
    }
}
