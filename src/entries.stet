// The history's entries, as the page is sent them.
import ../share/drawing { Change }
import ../share/outcome { Outcome }
import ./state { Save, State }

// A person, and the family that they acted for.
pub data ShownDelegate { person: Text, family: Text }

// `agreed` is empty unless it was a proposal, which `person` sent. `took_back` says whose save it
// took back.
pub data ShownSave {
  key id: Text,
  person: Text,
  family: Text,
  at: Moment,
  changes: List<Change>,
  outcome: Outcome,
  agreed: List<ShownDelegate>,
  family_id: Text?,
  took_back: ShownDelegate?,
}

// The latest `count` of them, newest first.
pub fn latest_shown(db: State, kolam_id: Str, count: Size) -> List<ShownSave> {
  claim are_truly_shown(db, kolam_id, result)

  db.saves.all().under(kolam_id).reversed().limit(count).map(row => {
    Save { user_id, family, at, changes, outcome, agreed, family_id, took_back, .. } = row.value()
    ShownSave {
      id: row.key().1,
      person: db.name_in(kolam_id, user_id),
      family,
      at,
      changes,
      outcome,
      agreed: agreed.map(it => ShownDelegate {
        person: db.name_in(kolam_id, it.user_id),
        family: it.family,
      }),
      family_id,
      took_back: took_back.map(id => {
        earlier = db.saves.get((kolam_id, id)) else panic("an entry only goes with its kolam")
        ShownDelegate { person: db.name_in(kolam_id, earlier.user_id), family: earlier.family }
      }),
    }
  })
}

// ## What the claims mean

pub spec fn are_truly_shown(db: State, kolam_id: Str, all: [ShownSave]) -> Bool {
  every shown in all {
    db.saves.row((kolam_id, shown.id)) is some(save)
      and (shown.family, shown.at, shown.changes, shown.outcome)
        == (save.family, save.at, save.changes, save.outcome)
      and db.kolam_names.row((kolam_id, save.user_id)) == shown.person
      and shown.family_id == save.family_id
      and (shown.took_back is none) == (save.took_back is none)
      and (if save.took_back is some(id) {
        db.saves.row((kolam_id, id)) is some(earlier)
          and shown.took_back?.family == earlier.family
          and db.kolam_names.row((kolam_id, earlier.user_id)) == shown.took_back?.person
      })
      and shown.agreed.size == save.agreed.size
      and every i, it in save.agreed {
        shown.agreed[i].family == it.family
          and db.kolam_names.row((kolam_id, it.user_id)) == shown.agreed[i].person
      }
  }
}
