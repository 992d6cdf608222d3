// Taking back a save, through the server's exports. take_back_bar.tests does it through the page.
import calls { Edit, ExportCall }
import tasks
import server/backend { fake_user }
import server/scenarios { TestClient, kill, start }
import ../share/drawing { Drawing }
import ../share/points { Point, at }
import ./access
import ./account { joined }
import ./dead_end { column, cross, detour, new_dead_end, row, turn }
import ./entries { ShownSave }
import ./families
import ./invitations
import ./main { play }
import ./state { Save, save_by, two_families }
import ./street { finish, new_street }
import ./test_kolam { TestKolam }

with scenarios

// Each new entry, newest first, such as "nair for Nair: 2 changes, 3 to 9, took back nair for
// Nair".
fn story(kolam: TestKolam) -> List<Text> {
  kolam.new_entries().map(entry => {
    ShownSave { person, family, changes, outcome, .. } = entry
    whose = entry.took_back.map(it => Text(", took back {it.person} for {it.family}")) else ""
    count = changes.size.with_noun("change", "changes")
    "{person} for {family}: {count}, {outcome.before} to {outcome.after}{whose}"
  })
}

fn crosses_just(kolam: TestKolam, gaps: [Point]) -> Bool {
  kolam.drawing() == Drawing(kolam.drawing().grid, gaps)
}

// The refusal's message. It also checks that nothing has changed.
fn refusal_of(kolam: TestKolam, member: TestClient, call: ExportCall<Bool>) -> Text {
  before = (kolam.shown(), kolam.new_entries())
  _ = member.send(call) catch refusal {
    expect (kolam.shown(), kolam.new_entries()) == before
    return refusal.message
  }

  panic("it was accepted")
}

const not_in_section = "One of those gaps isn't in your family's section, so nothing was saved."
const not_ours = "Only the family that made a save can take it back."

test "taking back the oldest save leaves the later ones, and can be taken back in its turn" {
  play(() => {
    kolam = new_dead_end()
    dead_end = kolam.drawing()
    expect kolam.take_back(kolam.iyer(), 1)
    expect crosses_just(kolam, [row(1, 2), column(2, 1), row(3, 1), column(1, 2)])
    expect kolam.take_back(kolam.iyer(), 4) and kolam.drawing() == dead_end
    expect story(kolam) == [
      "iyer for Iyer: 2 changes, 9 to 3, took back iyer for Iyer",
      "iyer for Iyer: 2 changes, 3 to 9, took back iyer for Iyer",
    ]
  })
}

test "a gap that's already as it was is left alone, even if it's another family's by now" {
  play(() => {
    kolam = new_dead_end()
    kolam.flip(kolam.rao(), [column(2, 1)])
    if each(false, true) { kolam.give(column(2, 1), "Das") }
    expect kolam.take_back(kolam.rao(), 2) and not kolam.take_back(kolam.rao(), 2)
    expect story(kolam)
      == ["rao for Rao: 1 change, 7 to 9, took back rao for Rao", "rao for Rao: 1 change, 3 to 7"]
    expect kolam.new_entries()[0].changes == [turn(row(1, 2))]
  })
}

test "a save stays its family's through a new name, a new member and a restart" {
  play(() => {
    (kolam, meera) = (new_dead_end(), joined("meera"))
    for (from, to) in [("Nair", "Menon"), ("Das", "Nair")] {
      family_id = kolam.family(from).id
      _ = kolam.ann.send(Server.families.rename(kolam.id, family_id, Edit.of(from, to)))
    }

    kolam.join(meera, "Menon")
    kill()
    start([])

    // The Dases have only taken its old name.
    expect refusal_of(kolam, kolam.das(), kolam.taking_back(3)) == not_ours
    expect kolam.take_back(meera, 3) and kolam.loops() == 9
    expect story(kolam) == ["meera for Menon: 2 changes, 3 to 9, took back nair for Nair"]
  })
}

test "nobody outside the family can take back its save, even the member who made it" {
  play(() => {
    kolam = new_dead_end()
    call = kolam.taking_back(3)
    expect refusal_of(kolam, kolam.rao(), call) == not_ours
    expect refusal_of(kolam, kolam.ann, call) == "Join a family to draw."
    kolam.nair().send(Server.invitations.leave(kolam.id))
    expect kolam.nair().send(call) fails e and e.kind is :not_found

    // Nor can a family that has been given its gaps.
    kolam.remove_family("Nair")
    for gap in [row(3, 1), column(1, 2)] { kolam.give(gap, "Das") }
    kolam.join(kolam.nair(), "Das")
    expect refusal_of(kolam, kolam.nair(), call) == not_ours
  })
}

test "an entry from before its family's id was saved can't be taken back" {
  var db = two_families()
  db.saves.put(("k", "0"), Save { ..save_by("bo"), family_id: none })
  expect access.entry_to_take_back(db, fake_user("bo"), "k", "1") == save_by("bo")
  expect access.entry_to_take_back(db, fake_user("bo"), "k", "0") fails e
    and e.message == "That save is too old to take back."
}

test "none of a save is taken back if that would undo another family's work" {
  play(() => {
    kolam = new_dead_end()
    kolam.flip(kolam.rao(), [column(2, 1)])
    from_old_screen = kolam.taking_back(2)
    kolam.give(column(2, 1), "Das")
    kolam.flip(kolam.das(), [column(2, 1)])
    for call in [from_old_screen, kolam.taking_back(2)] {
      expect refusal_of(kolam, kolam.rao(), call) == not_in_section
    }
  })
}

test "a finished line can't be broken by taking back, but a reshaping can be taken back" {
  play(() => {
    street = new_street()
    finish(street)
    finished = street.drawing()
    expect street.iyer().send(street.taking_back(1)) fails e
      and e.message == "The kolam is one line now, and these changes would break it."

    street.iyer().send(street.flipping([at(-1, -2), at(-2, -1)]))
    expect street.iyer().send(street.taking_back(3)) and street.drawing() == finished
  })
}

test "a take-back from an old screen adds no more loops than were shown" {
  play(() => {
    kolam = new_dead_end()
    kolam.flip(kolam.rao(), [column(2, 1)])
    from_7_to_9 = kolam.taking_back(2)
    kolam.flip(kolam.rao(), [column(2, 1)])
    expect refusal_of(kolam, kolam.rao(), from_7_to_9).starts_with("Someone else has just saved")
  })
}

test "a proposal is its sender's to take back, once no other family's gap would change" {
  play(() => {
    kolam = new_dead_end()
    kolam.flip(kolam.rao(), [column(2, 1)])
    kolam.agree(kolam.das(), kolam.propose(kolam.rao(), [cross(column(2, 1)), cross(row(3, 2))]))
    expect refusal_of(kolam, kolam.das(), kolam.taking_back(5)) == not_ours
    expect refusal_of(kolam, kolam.rao(), kolam.taking_back(5)) == not_in_section

    kolam.flip(kolam.das(), [row(3, 2)])
    expect kolam.take_back(kolam.rao(), 5)
      and kolam.new_entries()[0].changes == [turn(column(2, 1))]
  })
}

test "a take-back lapses a proposal that it spoils, and frees the gaps that it puts back" {
  play(() => {
    kolam = new_dead_end()
    _ = kolam.propose(kolam.rao(), detour)
    expect kolam.take_back(kolam.iyer(), 1) and kolam.open().is_empty()
    expect kolam.last_ending(kolam.rao()) == :lapsed(:altered(row(1, 1)))
    kolam.give(row(1, 1), "Das")
    expect refusal_of(kolam, kolam.iyer(), kolam.taking_back(4)) == not_in_section
  })
}

test "relatives who take back a save at the same moment do it once" {
  play(() => {
    (kolam, meera) = (new_dead_end(), joined("meera"))
    kolam.join(meera, "Nair")
    call = kolam.taking_back(3)
    simulate(only: [], () => {
      (by_nair, by_meera) = tasks.all(() => kolam.nair().send(call), () => meera.send(call))
      expect by_nair != by_meera and kolam.loops() == 9
      expect kolam.new_entries().map(it => it.person) == [if by_nair { "nair" } else { "meera" }]
    })
  })
}
