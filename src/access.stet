// Who may see and do what. Queries and mutations get their rows from these functions, and don't
// test the user themselves.
import server/backend { User }
import ./state { State }

// The ids of the kolams that the user is part of, newest first.
pub fn kolam_ids(db: State, user: User) -> List<Text> {
  db.kolams.all_with_key(it => it.organizer, user.id).keys().reversed()
}
