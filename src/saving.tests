import tasks
import server/scenarios { kill, start }
import ../share/points { at }
import ./account { joined }
import ./main { play }
import ./sections
import ./street { finish, new_street }
import ./families
import ./test_kolam { TestKolam }

with scenarios

// Each save's family and the count that it left, oldest first.
fn story(street: TestKolam) -> List<Text> {
  saves = street.ann.send(Server.saving.history(street.id))
  saves.reversed().map(it => "{it.family} {it.outcome.after}")
}

test "a save from an old screen leaves another family's work as it is" {
  play(() => {
    street = new_street()
    from_old_screen = street.flipping([at(-1, 2)])
    street.iyer().send(street.flipping([at(1, -2)]))  // This is a copy, which is theirs too.
    street.rao().send(from_old_screen)
    expect street.shown().crossings == [at(-1, -2), at(-1, 2)]
    expect story(street) == ["Iyer 7", "Rao 5"]
  })
}

test "two families who save at the same moment both keep their work" {
  play(() => {
    street = new_street()
    (top, bottom) = (street.flipping([at(-1, -2)]), street.flipping([at(-1, 2)]))
    simulate(only: [], () => {
      _ = tasks.all(() => street.iyer().send(top), () => street.rao().send(bottom))
      expect street.shown().crossings == [at(-1, -2), at(-1, 2)]
    })
  })
}

test "of two joins that spoil each other and come at once, just one is saved" {
  play(() => {
    street = new_street()
    street.iyer().send(street.flipping([at(-1, -2), at(0, -1)]))
    (from_above, from_the_middle) = (street.flipping([at(-2, -1)]), street.flipping([at(-1, 0)]))
    simulate(only: [], () => {
      (iyer, rao) = tasks.all(
        () => street.iyer().post_call(from_above),
        () => street.rao().post_call(from_the_middle),
      )
      is_iyer_late = iyer.contains("Someone else has just saved")
      expect rao.contains("Someone else has just saved") != is_iyer_late
      expect story(street) == ["Iyer 6", if is_iyer_late { "Rao 4" } else { "Iyer 4" }]
    })
  })
}

test "nothing is saved if any gap is outside the family's section" {
  play(() => {
    street = new_street()
    for theirs in [at(-1, 2), at(1, 2)] {
      expect street.iyer().send(street.flipping([at(-1, -2), theirs])) fails e
        and e.message == "One of those gaps isn't in your family's section, so nothing was saved."
    }

    expect street.iyer().send(street.flipping([at(-3, 0)])) fails e and e.kind is :invalid
    expect street.ann.send(street.flipping([at(-1, -2)])) fails e
      and e.message == "Join a family to draw."
    expect joined("di").send(street.flipping([at(-1, -2)])) fails e and e.kind is :not_found
    expect street.shown().crossings.is_empty() and story(street).is_empty()
  })
}

test "once a gap has changed hands, its old family can't alter it" {
  play(() => {
    street = new_street()
    street.ann.send(Server.sections.assign(street.id, at(-1, -2), street.family("Rao").id))
    expect street.iyer().send(street.flipping([at(-1, -2)])) fails e and e.kind is :forbidden
    expect street.shown().crossings.is_empty()
  })
}

test "a family can't undo another's work by being given its gap" {
  play(() => {
    street = new_street()
    (ann, id, gap) = (street.ann, street.id, at(0, -1))
    street.iyer().send(street.flipping([gap]))
    giving = Server.sections.assign(id, gap, street.family("Rao").id)
    match each("directly", "by way of nobody", "by sharing out") {
      "directly" => _ = ann.post_call(giving)
      "by way of nobody" => {
        _ = ann.post_call(Server.sections.assign(id, gap, none))
        _ = ann.post_call(giving)
      }
      else => {
        // Cut in three, the grid has that gap in the Raos' patch.
        ann.send(Server.families.add(id, "Nair"))
        ann.send(Server.sections.share_out(id))
      }
    }

    _ = street.rao().post_call(street.flipping([gap]))
    expect street.shown().crossings == [gap]
  })
}

test "of a save and a handover of its gap that come at once, just one is made" {
  play(() => {
    street = new_street()
    crossing = street.flipping([at(0, -1)])
    giving = Server.sections.assign(street.id, at(0, -1), street.family("Rao").id)
    simulate(only: [], () => {
      _ = tasks.all(() => street.iyer().post_call(crossing), () => street.ann.post_call(giving))
      expect street.shown().crossings.is_empty() == street.family("Rao").section.has(at(0, -1))
    })
  })
}

test "a join is refused once another family's save has spoiled it" {
  play(() => {
    street = new_street()
    street.iyer().send(street.flipping([at(-1, -2), at(0, -1)]))

    // Each of these takes in the two side dots, so whichever comes second has nothing to join.
    (from_above, from_the_middle) = (street.flipping([at(-2, -1)]), street.flipping([at(-1, 0)]))
    street.iyer().send(from_above)
    expect street.rao().send(from_the_middle) fails e and e.message.contains("from 4 to 4")
    expect story(street) == ["Iyer 6", "Iyer 4"]

    // Once they've seen that, they may still want it.
    street.rao().send(street.flipping([at(-1, 0)]))
    expect story(street) == ["Iyer 6", "Iyer 4", "Rao 4"]
  })
}

test "once it's one line, it can be reshaped but not broken" {
  play(() => {
    street = new_street()
    finish(street)
    expect street.iyer().send(street.flipping([at(-1, -2)])) fails e
      and e.message == "The kolam is one line now, and these changes would break it."

    street.iyer().send(street.flipping([at(-1, -2), at(-2, -1)]))
    expect story(street) == ["Iyer 6", "Rao 1", "Iyer 1"]
  })
}

test "the same choice is saved once, and outlasts a restart" {
  play(() => {
    street = new_street()
    joining = street.flipping([at(-1, -2)])
    street.iyer().send(joining)
    kill()
    start([])
    street.iyer().send(joining)
    expect street.shown().crossings == [at(-1, -2)] and story(street) == ["Iyer 7"]
  })
}
