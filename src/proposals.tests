import server/scenarios { kill, start, stored_rows }
import ../share/points { at }
import ./account { joined }
import ./dead_end { column, cross, detour, new_dead_end, row, summary, turn }
import ./kolams
import ./main { play }
import ./sections

with scenarios

test "everyone sees a proposal, which alters nothing and outlasts a restart" {
  play(() => {
    kolam = new_dead_end()
    _ = kolam.propose(kolam.rao, detour)
    kill()
    start([])
    for person in [kolam.ann, kolam.iyer, kolam.rao, kolam.nair, kolam.das] {
      expect person.send(Server.kolams.show(kolam.id)).proposals.map(summary)
        == ["rao for Rao: 3 to 1; Iyer awaited, Das awaited"]
    }

    expect kolam.loops() == 3 and kolam.new_entries().is_empty()
  })
}

test "sending counts as agreeing, and a family has one open proposal at most" {
  play(() => {
    kolam = new_dead_end()
    _ = kolam.propose(kolam.iyer, detour)
    relative = joined("uma")
    kolam.join(relative, "Iyer")
    expect kolam.propose(relative, detour) fails e
      and e.message == "Your family already has an open proposal. End that one first."

    _ = kolam.propose(kolam.das, detour)
    expect kolam.open() == [
      "iyer for Iyer: 3 to 1; Iyer by iyer, Das awaited",
      "das for Das: 3 to 1; Iyer awaited, Das by das",
    ]
  })
}

test "a proposal has just the gaps that it alters, each once" {
  play(() => {
    kolam = new_dead_end()

    // One has been saved already, one is taken back, and one is a copy of the detour's.
    idle = [cross(row(1, 2)), turn(row(3, 1)), cross(row(3, 1)), cross(row(3, 3))]
    _ = kolam.propose(kolam.rao, idle + detour)
    [sent] = kolam.street.shown().proposals else panic("one was sent")
    expect sent.changes == detour and sent.needs.map(it => it.family) == ["Iyer", "Das"]
    expect sent.needs.map(it => it.changes) == [[detour[0]], [detour[1]]]
  })
}

test "a proposal is refused, with the reason, unless it needs another family and does some good" {
  play(() => {
    kolam = new_dead_end()
    expect kolam.propose(kolam.iyer, [turn(row(1, 1)), cross(row(2, 1))]) fails e
      and e.message == "A proposal has to leave fewer than 3 loops, and this leaves 3."
    expect kolam.propose(kolam.das, [cross(row(2, 2)), cross(row(3, 2))]) fails e
      and e.message == "These changes need no other family, so you can simply save them."
    expect kolam.propose(kolam.das, []) fails e
      and e.message == "A proposal has to change a gap of another family's."
    expect kolam.propose(kolam.rao, detour + [cross(at(0, 0))]) fails e
      and e.message == "That isn't a gap between two dots."
    expect kolam.propose(kolam.ann, detour) fails e and e.message == "Join a family to draw."

    kolam.ann.send(Server.sections.assign(kolam.id, row(3, 2), none))
    expect kolam.propose(kolam.rao, detour) fails e
      and e.message == "One of these gaps is in nobody's section."
    expect kolam.open().is_empty()
  })
}

test "once the kolam is finished, a proposal has to keep one line" {
  play(() => {
    kolam = new_dead_end()
    kolam.flip(kolam.iyer, [row(1, 1)])
    kolam.flip(kolam.das, [row(3, 2)])
    expect kolam.propose(kolam.rao, [cross(column(2, 2))]) fails e
      and e.message == "The kolam is one line now, and these changes would break it."

    _ = kolam.propose(kolam.rao, [turn(column(2, 1)), cross(column(2, 2))])
    expect kolam.open() == ["rao for Rao: 1 to 1; Rao by rao, Das awaited"]
  })
}

test "proposals go with their kolam" {
  play(() => {
    kolam = new_dead_end()
    _ = kolam.propose(kolam.rao, detour)
    expect stored_rows("proposals").size == 1
    kolam.ann.send(Server.kolams.delete(kolam.id))
    expect stored_rows("proposals").is_empty()
  })
}
