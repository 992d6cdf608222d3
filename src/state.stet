// What the server saves, and the rules that it follows. Rows are held in memory, and each change is
// synced to a log on disk before the reply is sent.
import server/members
import server/saved_state
import server/store
import ../share/drawing { Choice, Drawing }
import ../share/grid { Grid }
import ../share/points { originals }
import ./roles { Role }

// A form shows the message that follows each `where`.
pub type UserName = Text
  where not it.is_blank() and it.char_count() <= 100, "Enter a name of up to 100 characters."

pub type Title = Text
  where not it.is_blank() and it.char_count() <= 80, "Enter a title of up to 80 characters."

pub data Kolam { title: Title, organizer_id: Text, grid: Grid }

pub data KolamIndexes { organizer: store.Index<Text> }

pub KolamIndexes is store.Indexes<Text, Kolam> {
  fn add_keys(edit self, _id: Text, kolam: Kolam) { @organizer.add(kolam.organizer_id) }
}

pub type State {
  // By user id. Show these to others, and not email addresses.
  pub names: store.Table<Text, UserName> = store.Table(),
  pub kolams: store.Table<Text, Kolam, store.InMemory, KolamIndexes> = store.Table(),

  // By kolam, and the number of an original gap. The line turns wherever there's no row.
  pub choices: store.Table<(Text, Int), Choice> = store.Table(),
}

pub State is store.Tables

pub const database = saved_state.Database<State>.new()

// Users sign in with an email address that they've shown is theirs. Their session is in a cookie.
pub const store_options: saved_state.Options = saved_state.Options {
  members: members.Options {
    token_transport: :cookie,
    names: :confirmed_emails,
    // So that an admin who leaves can be removed by another.
    top_role: Role.admin.rank(),
  },
}

pub State is saved_state.Stored {
  keeps_members = true
  keeps_jobs = true
  staff_role = Role.staff.rank()  // The lowest rank for an export that takes `Staff`.

  // This runs after every change, whichever mutation, job or sign-up made it. If a rule is broken,
  // nothing is saved.
  fn rules(before: State, after: State, edit tx: saved_state.Tx) {
    State { names, kolams, choices } = after

    only_own_name = names.all_changes(before.names, (member_id, _, _) => member_id == tx.user_id)
    tx.guard_rule(
      "only staff can set someone else's name",
      only_own_name or tx.role >= Role.staff.rank(),
    )

    only_own_kolams = kolams.all_changes(before.kolams, (_, old_kolam, new_kolam) => {
      (old_kolam?.organizer_id else tx.user_id) == tx.user_id
        and (new_kolam?.organizer_id else tx.user_id) == tx.user_id
    })

    tx.guard_rule("only its organizer can change a kolam", only_own_kolams)

    only_at_start =
      choices.all_changes(before.choices, ((id, _), _, _) => not before.kolams.has(id))
    tx.guard_rule("a kolam's choices are only made as it starts", only_at_start)
  }
}

pub fn State.drawing(self, kolam_id: Str, grid: Grid) -> Drawing {
  Drawing(grid, originals(grid).filter(gap => @choices.get((kolam_id, gap.number())) == :cross))
}
