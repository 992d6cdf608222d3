// Starting a kolam, looking at one, and renaming or deleting it.
import calls { Edit }
import server/backend { Tx, User }
import ../share/drawing { Drawing, is_rebuilt_from_crossings }
import ../share/grid { Grid }
import ../share/points { Point, is_original_number }
import ../share/starts { Start, starting_drawing }
import ./access
import ./endings { ShownEnding }
import ./families { ShownFamily }
import ./naming
import ./proposals { ShownProposal }
import ./sections
import ./state { Kolam, State, most_kolams_organized }

pub type Title = state.Title

pub data ListedKolam {
  key id: Text,
  title: Text,
  grid: Grid,
  crossings: List<Point>,
  is_awaited: Bool,
}

export query list(user: User, db: State) -> List<ListedKolam> {
  claim if succeeds {
    every listed in result {
      db.kolams.row(listed.id)?.organizer_id == user.id or db.memberships.has((listed.id, user.id))
    }
  }

  access.kolam_ids(db, user).filter_map(id => {
    kolam = try db.kolams.get(id)
    ListedKolam {
      id,
      title: kolam.title,
      grid: kolam.grid,
      crossings: db.drawing(id, kolam.grid).crossings(),
      is_awaited: db.family_of(id, user.id) is some(mine)
        and db.proposals_in(id).any(proposal => proposal.awaits(mine)),
    }
  })
}

pub data ShownKolam {
  title: Title,
  grid: Grid,
  crossings: List<Point>,
  organizer: Text,
  families: List<ShownFamily>,
  proposals: List<ShownProposal>,
  save_count: Int,
  is_organizer: Bool,
  my_family_id: Text?,
  my_last_ending: ShownEnding?,
}

export query show(user: User, db: State, id: Text) -> ShownKolam {
  // The page is sent just the drawing that's saved.
  claim if succeeds {
    db.kolams.row(id) is some(kolam)
      and Drawing(result.grid, result.crossings) == db.drawing(id, kolam.grid)
  }

  // Each proposal comes with the changes that agreeing to it would save, and their exact counts.
  claim if succeeds {
    proposals.are_truly_shown(db, id, db.drawing(id, result.grid), result.proposals)
  }

  viewer = access.viewer(db, user, id)
  Kolam { title, organizer_id, grid } = viewer.kolam
  saved = db.drawing(id, grid)
  proof is_rebuilt_from_crossings(saved)
  ShownKolam {
    title,
    grid,
    crossings: saved.crossings(),
    organizer: db.name_in(id, organizer_id),
    families: families.all_shown(db, id, grid),
    proposals: proposals.all_shown(db, id, saved),
    save_count: db.saves.count_under(id),
    is_organizer: viewer.is_organizer,
    my_family_id: viewer.family_id,
    my_last_ending: if viewer.family_id is some(mine) {
      endings.last_shown(db, id, mine)
    } else {
      none
    },
  }
}

// Returns the new kolam's id.
export mutation create(
  user: User,
  edit db: State,
  edit tx: Tx,
  title: Title,
  grid: Grid,
  start: Start,
  family_names: List<families.FamilyName>,
) -> Text {
  count = db.kolams.count_by(it => it.organizer, user.id)
  if count >= most_kolams_organized {
    fail calls.invalid("You already organize {count} kolams. Delete one to start another.")
  }

  id = tx.new_id()
  db.kolams.insert(id, Kolam { title, organizer_id: user.id, grid })
  naming.give_name(edit db, id, user.id)
  lay_out(edit db, id, starting_drawing(grid, start))
  for name in family_names {
    // No family goes, and a new link comes with its family.
    invariant every key: (Text, Text) {
      db.families.has(key)
        or (not (old db).families.has(key)
          and identical(db.invitations.row(key), (old db).invitations.row(key)))
    }

    families.add(user, edit db, edit tx, id, name)
  }

  if not family_names.is_empty() { sections.share_out(user, edit db, id) }
  id
}

fn lay_out(edit db: State, id: Str, drawing: Drawing) {
  claim every key: (Text, Int) {
    db.choices.row(key) == (old db).choices.row(key)
      or (key.0 == id and is_original_number(drawing.grid, key.1))
  }

  for gap in drawing.crossings() { db.choices.put((id, gap.number()), :cross) }
}

export mutation rename(user: User, edit db: State, id: Text, change: Edit<Title>) -> Title {
  kolam = access.kolam_to_organize(db, user, id)
  title = change.over(kolam.title)
  db.kolams.put(id, Kolam { ..kolam, title })
  title
}

export mutation delete(user: User, edit db: State, id: Text) {
  _ = access.kolam_to_organize(db, user, id)
  db.kolams.remove(id)
  _ = db.proposals.remove_range(:under(id))
  _ = db.endings.remove_range(:under(id))
  _ = db.saves.remove_range(:under(id))
  _ = db.choices.remove_range(:under(id))
  _ = db.sections.remove_range(:under(id))
  _ = db.memberships.remove_range(:under(id))
  _ = db.kolam_names.remove_range(:under(id))
  _ = db.invitations.remove_range(:under(id))
  _ = db.families.remove_range(:under(id))
}
