import tasks
import server/scenarios { kill, start, stored_rows }
import ../share/points { at }
import ./account { joined }
import ./dead_end { column, cross, detour, new_dead_end, row, turn }
import ./endings { ShownEnding }
import ./invitations
import ./kolams
import ./main { play }
import ./sections
import ./street { small_grid }
import ./test_kolam { summary }

with scenarios

test "everyone sees a proposal, which alters nothing and outlasts a restart" {
  play(() => {
    kolam = new_dead_end()
    _ = kolam.propose(kolam.rao(), detour)
    kill()
    start([])
    for person in [kolam.ann, kolam.iyer(), kolam.rao(), kolam.nair(), kolam.das()] {
      expect person.send(Server.kolams.show(kolam.id)).proposals.map(summary)
        == ["rao for Rao: 3 to 1; Iyer awaited, Das awaited"]
    }

    expect kolam.loops() == 3 and kolam.new_entries().is_empty()
  })
}

test "sending counts as agreeing, and a family has one open proposal at most" {
  play(() => {
    kolam = new_dead_end()
    _ = kolam.propose(kolam.iyer(), detour)
    relative = joined("uma")
    kolam.join(relative, "Iyer")
    expect kolam.propose(relative, detour) fails e
      and e.message == "Your family already has an open proposal. End that one first."

    _ = kolam.propose(kolam.das(), detour)
    expect kolam.open() == [
      "iyer for Iyer: 3 to 1; Iyer by iyer, Das awaited",
      "das for Das: 3 to 1; Iyer awaited, Das by das",
    ]
  })
}

test "a proposal has just the gaps that it alters, each once" {
  play(() => {
    kolam = new_dead_end()

    // One has been saved already, one is undone, and one is a copy of the detour's.
    idle = [cross(row(1, 2)), turn(row(3, 1)), cross(row(3, 1)), cross(row(3, 3))]
    _ = kolam.propose(kolam.rao(), idle + detour)
    [sent] = kolam.shown().proposals else panic("one was sent")
    expect sent.changes == detour and sent.needs.map(it => it.family) == ["Iyer", "Das"]
    expect sent.needs.map(it => it.changes) == [[detour[0]], [detour[1]]]
  })
}

test "a proposal is refused, with the reason, unless it needs another family and does some good" {
  play(() => {
    kolam = new_dead_end()
    expect kolam.propose(kolam.iyer(), [turn(row(1, 1)), cross(row(2, 1))]) fails e
      and e.message == "A proposal has to leave fewer than 3 loops, and this leaves 3."
    expect kolam.propose(kolam.das(), [cross(row(2, 2)), cross(row(3, 2))]) fails e
      and e.message == "These changes need no other family, so you can simply save them."
    expect kolam.propose(kolam.das(), []) fails e
      and e.message == "A proposal has to change a gap of another family's."
    expect kolam.propose(kolam.rao(), detour + [cross(at(0, 0))]) fails e
      and e.message == "That isn't a gap between two dots."
    expect kolam.propose(kolam.ann, detour) fails e and e.message == "Join a family to draw."

    kolam.ann.send(Server.sections.assign(kolam.id, row(3, 2), none))
    expect kolam.propose(kolam.rao(), detour) fails e
      and e.message == "One of these gaps is in nobody's section."
    expect kolam.open().is_empty()
  })
}

test "once the kolam is finished, a proposal has to keep one line" {
  play(() => {
    kolam = new_dead_end()
    kolam.flip(kolam.iyer(), [row(1, 1)])
    kolam.flip(kolam.das(), [row(3, 2)])
    expect kolam.propose(kolam.rao(), [cross(column(2, 2))]) fails e
      and e.message == "The kolam is one line now, and these changes would break it."

    _ = kolam.propose(kolam.rao(), [turn(column(2, 1)), cross(column(2, 2))])
    expect kolam.open() == ["rao for Rao: 1 to 1; Rao by rao, Das awaited"]
  })
}

test "proposals go with their kolam" {
  play(() => {
    kolam = new_dead_end()
    _ = kolam.propose(kolam.rao(), detour)
    expect stored_rows("proposals").size == 1
    kolam.ann.send(Server.kolams.delete(kolam.id))
    expect stored_rows("proposals").is_empty()
  })
}

test "the last agreement saves it all, as one entry and as each family's own work" {
  play(() => {
    kolam = new_dead_end()
    id = kolam.propose(kolam.rao(), detour)
    for other in [kolam.nair(), kolam.ann, kolam.rao()] {
      expect kolam.agree(other, id) fails e and e.kind is :forbidden
    }

    for _ in 0..2 { kolam.agree(kolam.iyer(), id) }
    kill()
    start([])
    expect kolam.loops() == 3 and kolam.new_entries().is_empty()
    expect kolam.open() == ["rao for Rao: 3 to 1; Iyer by iyer, Das awaited"]

    kolam.agree(kolam.das(), id)
    expect kolam.loops() == 1
      and kolam.open().is_empty()
      and kolam.last_ending(kolam.rao()) == :saved
    [entry] = kolam.new_entries() else panic("there's one")
    expect (entry.person, entry.family) == ("rao", "Rao") and entry.changes == detour
    expect entry.outcome == Outcome { before: 3, after: 1 }
    expect entry.agreed.map(it => "{it.person} for {it.family}") == ["iyer for Iyer", "das for Das"]

    expect kolam.give(row(3, 2), "Nair") fails e
      and e.message.starts_with("That gap stays with Das")
    kolam.give(row(1, 1), "Nair")
  })
}

test "saving one proposal lapses another that would now break the line, and leaves the rest" {
  play(() => {
    kolam = new_dead_end()
    kolam.agree(kolam.das(), kolam.propose(kolam.iyer(), detour))
    nairs = kolam.propose(kolam.nair(), [turn(row(3, 1)), cross(row(2, 2))])
    iyers = kolam.propose(kolam.iyer(), [cross(row(1, 1)), turn(row(1, 2))])
    _ = kolam.propose(kolam.rao(), [turn(column(2, 1)), cross(column(2, 2))])
    expect kolam.open().size == 3

    kolam.agree(kolam.das(), nairs)
    expect kolam.open() == ["iyer for Iyer: 1 to 1; Iyer by iyer, Rao awaited"]
    expect kolam.last_ending(kolam.rao())
      == :lapsed(:missed_aim(:one_line, Outcome { before: 1, after: 7 }))

    kolam.agree(kolam.rao(), iyers)
    expect kolam.loops() == 1
      and kolam.new_entries().map(it => it.family) == ["Iyer", "Nair", "Iyer"]
  })
}

test "agreeing to a proposal that has ended doesn't agree to one just like it" {
  play(() => {
    (kolam, relative) = (new_dead_end(), joined("uma"))
    kolam.join(relative, "Das")
    first = kolam.propose(kolam.iyer(), detour)
    kolam.das().send(Server.proposals.end(kolam.id, first))
    _ = kolam.propose(kolam.iyer(), detour)
    expect kolam.agree(relative, first) fails e and e.message.contains("has already ended")
    expect kolam.loops() == 3 and kolam.new_entries().is_empty()
    expect kolam.open() == ["iyer for Iyer: 3 to 1; Iyer by iyer, Das awaited"]
  })
}

test "a proposal is saved over what has been saved since, and undoes none of it" {
  play(() => {
    kolam = new_dead_end()
    id = kolam.propose(kolam.iyer(), detour)
    kolam.flip(kolam.das(), [column(2, 2)])
    expect kolam.open() == ["iyer for Iyer: 5 to 3; Iyer by iyer, Das awaited"]
    kolam.agree(kolam.das(), id)
    expect kolam.loops() == 3 and kolam.shown().crossings.has(column(2, 2))
  })
}

test "an agreement stands if its member leaves, but not if they're removed or take it back" {
  play(() => {
    kolam = new_dead_end()
    id = kolam.propose(kolam.rao(), detour)
    kolam.agree(kolam.iyer(), id)
    ending: ShownEnding = each(:saved, :lapsed(:member_removed), :refused("iyer", "Iyer"))
    match ending {
      :saved => for member in [kolam.iyer(), kolam.rao()] {
        member.send(Server.invitations.leave(kolam.id))
      }
      :lapsed(_) => kolam.remove_member("iyer", "Iyer")
      else => kolam.iyer().send(Server.proposals.end(kolam.id, id))
    }

    _ = kolam.das().post_call(Server.proposals.agree(kolam.id, id))
    kolam.join(kolam.rao(), "Rao")
    expect kolam.last_ending(kolam.rao()) == ending
    expect kolam.loops() == if ending is :saved { 1 } else { 3 }
  })
}

test "a stranger is answered just as if the kolam didn't exist" {
  play(() => {
    (kolam, stranger) = (new_dead_end(), joined("zoe"))
    id = kolam.propose(kolam.rao(), detour)
    replies = [kolam.id, "no such kolam"].map(
      kolam_id => [
        stranger.post_call(Server.kolams.show(kolam_id)),
        stranger.post_call(Server.proposals.send(kolam_id, detour)),
        stranger.post_call(Server.proposals.agree(kolam_id, id)),
        stranger.post_call(Server.proposals.end(kolam_id, id)),
      ].map(reply => (reply.status(), copy reply.body))
    )

    expect replies[0] == replies[1] and replies[0].all(reply => reply.0 == 404)

    // Nor is it reached through a kolam of their own.
    own = stranger.send(Server.kolams.create("Margazhi", small_grid, :rings, []))
    expect stranger.send(Server.proposals.end(own, id)) fails e and e.kind is :invalid
    expect kolam.open().size == 1
  })
}

test "someone who has been removed can't send, answer or end one" {
  play(() => {
    kolam = new_dead_end()
    id = kolam.propose(kolam.iyer(), detour)
    kolam.remove_member("das", "Das")
    expect kolam.propose(kolam.das(), detour) fails e and e.kind is :not_found
    expect kolam.agree(kolam.das(), id) fails e and e.kind is :not_found
    expect kolam.das().send(Server.proposals.end(kolam.id, id)) fails e and e.kind is :not_found
  })
}

test "of a last agreement and whatever would end the proposal at that moment, just one is made" {
  play(() => {
    kolam = new_dead_end()
    id = kolam.propose(kolam.iyer(), detour)
    agreeing = Server.proposals.agree(kolam.id, id)
    (person, spoiling) = each(
      (kolam.iyer(), Server.proposals.end(kolam.id, id)),
      (kolam.ann, Server.sections.assign(kolam.id, row(3, 2), none)),
      (kolam.das(), kolam.flipping([row(2, 2)])),
    )

    simulate(only: [], () => {
      (agreed, spoiled) =
        tasks.all(() => kolam.das().post_call(agreeing), () => person.post_call(spoiling))
      is_saved = agreed.status() < 300
      expect (spoiled.status() < 300) != is_saved and kolam.open().is_empty()
      expect (kolam.loops() == 1) == is_saved
    })
  })
}
