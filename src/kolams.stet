// Starting a kolam, and listing one's own.
import server/backend { Tx, User }
import ../share/grid { Grid }
import ../share/points { Point }
import ../share/starts { Start, starting_drawing }
import ./access
import ./state { Kolam, State }

pub type Title = state.Title

pub data ListedKolam { key id: Text, title: Text, grid: Grid, crossings: List<Point> }

export query list(user: User, db: State) -> List<ListedKolam> {
  access.kolam_ids(db, user).filter_map(id => {
    kolam = try db.kolams.get(id)
    ListedKolam {
      id,
      title: kolam.title,
      grid: kolam.grid,
      crossings: db.drawing(id, kolam.grid).crossings(),
    }
  })
}

// Returns the new kolam's id.
export mutation create(
  user: User,
  edit db: State,
  edit tx: Tx,
  title: Title,
  grid: Grid,
  start: Start,
) -> Text {
  id = tx.new_id()
  db.kolams.insert(id, Kolam { title, organizer_id: user.id, grid })
  for gap in starting_drawing(grid, start).crossings() {
    db.choices.put((id, gap.number()), :cross)
  }

  id
}
