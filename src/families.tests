import tasks
import server/scenarios
import ./account { joined }
import ./kolams
import ./main { play }
import ./street { new_street }

with scenarios

test "a link lets someone into one family, and a stranger sees nothing" {
  play(() => {
    (street, di) = (new_street(), joined("di"))
    expect di.send(Server.kolams.show(street.id)) fails e and e.kind is :not_found
    expect di.send(Server.invitations.accept("a guess")) fails e and e.kind is :not_found

    for _ in 0..2 { di.send(Server.invitations.accept(street.code_of("Rao"))) }
    expect street.family("Rao").members.map(it => it.name).sorted() == ["di", "rao"]
    expect di.send(Server.kolams.list()).size == 1
    expect di.send(Server.invitations.accept(street.code_of("Iyer"))) fails e
      and e.message == "You already draw with Rao. Leave them first."

    di.send(Server.invitations.leave(street.id))
    expect di.send(Server.kolams.show(street.id)) fails e and e.kind is :not_found
  })
}

test "an organizer who joins a family has the kolam listed once" {
  play(() => {
    street = new_street()
    street.ann.send(Server.invitations.accept(street.code_of("Rao")))
    expect street.ann.send(Server.kolams.list()).size == 1
  })
}

test "someone who is removed can't get back in with the link that they had" {
  play(() => {
    street = new_street()
    (raos, code) = (street.family("Rao"), street.code_of("Rao"))
    removal = Server.families.remove_member(street.id, raos.id, raos.members[0].id)
    street.ann.send(removal)
    expect street.rao().send(Server.kolams.show(street.id)) fails e and e.kind is :not_found
    expect street.rao().send(Server.kolams.list()).is_empty()
    expect street.rao().send(Server.invitations.accept(code)) fails e and e.kind is :not_found
    expect street.ann.send(removal) fails e and e.message == "They've already left."
  })
}

test "someone who uses their link just as they're removed ends up outside" {
  play(() => {
    street = new_street()
    (raos, code) = (street.family("Rao"), street.code_of("Rao"))
    simulate(only: [], () => {
      _ = tasks.all(
        () => street.ann.send(
          Server.families.remove_member(street.id, raos.id, raos.members[0].id)
        ),
        () => street.rao().post_call(Server.invitations.accept(code)),
      )
      expect street.family("Rao").members.is_empty()
    })
  })
}

test "a family's members and link go with it, unless it has changed since it was seen" {
  play(() => {
    street = new_street()
    (stale, code) = (street.family("Rao"), street.code_of("Rao"))
    joined("di").send(Server.invitations.accept(code))
    expect street.ann.send(Server.families.remove(street.id, Seen.of(stale))) fails e
      and e.message.contains("changed since you saw it")

    street.ann.send(Server.families.remove(street.id, Seen.of(street.family("Rao"))))
    expect street.rao().send(Server.kolams.list()).is_empty()
    expect street.rao().send(Server.invitations.offer(code)) fails e and e.kind is :not_found
  })
}

test "families have different names and numbers, and there's room for twelve" {
  play(() => {
    street = new_street()
    (ann, id) = (street.ann, street.id)
    expect ann.send(Server.families.add(id, " IYER")) fails e
      and e.message == "This kolam already has a family called Iyer."
    expect ann.send(
      Server.families.rename(id, street.family("Rao").id, Edit.of("Rao", "Iyer"))
    ) fails e and e.kind is :invalid

    ann.send(Server.families.remove(id, Seen.of(street.family("Iyer"))))
    for door in 1..=11 { ann.send(Server.families.add(id, "Door {door}")) }
    expect street.shown().families.map(it => it.number) == [2, 1, 3, 4, 5, 6, 7, 8, 9, 10, 11, 12]
    expect ann.send(Server.families.add(id, "Nair")) fails e
      and e.message == "A kolam has room for 12 families."
  })
}

test "a member can't manage the families, or see their links" {
  play(() => {
    street = new_street()
    (iyer, id, raos) = (street.iyer(), street.id, street.family("Rao"))
    replies = [
      iyer.post_call(Server.families.add(id, "Nair")),
      iyer.post_call(Server.families.rename(id, raos.id, Edit.of("Rao", "Nair"))),
      iyer.post_call(Server.families.remove(id, Seen.of(raos))),
      iyer.post_call(Server.families.remove_member(id, raos.id, raos.members[0].id)),
      iyer.post_call(Server.invitations.renew(id, raos.id)),
      iyer.post_call(Server.invitations.codes(id)),
    ]

    for reply in replies {
      expect reply.contains("Only this kolam's organizer can do that.")
    }
  })
}
