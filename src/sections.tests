import calls { Seen }
import server/scenarios
import ../share/points { at }
import ./families
import ./kolams
import ./main { play }
import ./state { save_by }
import ./street { new_street, small_grid }
import ./test_kolam { new_kolam }

with scenarios

test "a new kolam is shared out evenly among its families" {
  play(() => {
    street = new_street()
    expect street.family("Iyer").section == [at(-1, -2), at(-2, -1), at(0, -1)]
    expect street.family("Rao").section == [at(-1, 0), at(-2, 1), at(0, 1), at(-1, 2)]
  })
}

test "giving away a copy gives away its original, and takes it from whoever had it" {
  play(() => {
    street = new_street()
    street.ann.send(Server.sections.assign(street.id, at(1, 2), street.family("Iyer").id))
    street.ann.send(Server.sections.assign(street.id, at(0, 1), none))
    expect street.family("Iyer").section == [at(-1, -2), at(-2, -1), at(0, -1), at(-1, 2)]
    expect street.family("Rao").section == [at(-1, 0), at(-2, 1)]
  })
}

test "a removed family's gaps are nobody's until they're shared out again" {
  play(() => {
    street = new_street()
    (ann, rao) = (street.ann, street.family("Rao"))
    ann.send(Server.families.remove(street.id, Seen.of(rao)))
    expect street.family("Iyer").section.size == 3
    expect ann.send(Server.sections.assign(street.id, at(0, 1), rao.id)) fails e
      and e.message == "That family has been removed."

    ann.send(Server.sections.share_out(street.id))
    expect street.family("Iyer").section.size == 7
    ann.send(Server.families.remove(street.id, Seen.of(street.family("Iyer"))))
    expect ann.send(Server.sections.share_out(street.id)) fails e
      and e.message == "Add a family first."
  })
}

test "a family keeps a gap that it has drawn in, until it puts that back or is removed" {
  play(() => {
    street = new_street()
    (ann, id, gap) = (street.ann, street.id, at(0, -1))
    (iyer_id, rao_id) = (street.family("Iyer").id, street.family("Rao").id)
    street.iyer().send(street.flipping([gap]))
    ann.send(Server.sections.assign(id, gap, iyer_id))
    for other in [some(rao_id), none] {
      expect ann.send(Server.sections.assign(id, gap, other)) fails e
        and e.message == "That gap stays with Iyer, so that nobody can undo what they've drawn."
    }

    street.iyer().send(street.flipping([gap]))
    ann.send(Server.sections.assign(id, gap, rao_id))
    street.rao().send(street.flipping([gap]))
    ann.send(Server.families.remove(id, Seen.of(street.family("Rao"))))
    ann.send(Server.sections.assign(id, gap, iyer_id))
    expect street.shown().crossings == [gap] and street.family("Iyer").section.has(gap)
  })
}

test "a tangle's own crossings are nobody's work, but turning one away is" {
  play(() => {
    street = new_kolam(1, small_grid, start: :woven(1))
    (ann, id) = (street.ann, street.id)
    turned = street.shown().crossings.last() else panic("it's a tangle")
    street.iyer().send(street.flipping([turned]))

    ann.send(Server.families.add(id, "Rao"))
    ann.send(Server.sections.share_out(id))
    bottom = [at(-1, 0), at(-2, 1), at(0, 1), at(-1, 2)]
    expect bottom.has(turned) and bottom.any(gap => street.shown().crossings.has(gap))
    expect street.family("Rao").section == bottom.filter(gap => gap != turned)
  })
}

test "a gap from before `found` was saved counts as work once its kolam has any save" {
  var db = State {}
  db.sections.put(("k", 0), Holder { family_id: "1" })
  expect not has_work(db, ("k", 0))
  db.saves.put(("k", "1"), save_by("bo"))
  expect has_work(db, ("k", 0)) and not has_work(db, ("k", 1))
}

test "only the organizer gives out sections, and only real gaps" {
  play(() => {
    street = new_street()
    iyer = street.family("Iyer").id
    expect street.iyer().send(Server.sections.assign(street.id, at(0, 1), iyer)) fails e
      and e.kind is :forbidden
    expect street.iyer().send(Server.sections.share_out(street.id)) fails e and e.kind is :forbidden
    for point in [at(0, 0), at(1, 1), at(3, 0)] {
      expect street.ann.send(Server.sections.assign(street.id, point, iyer)) fails e
        and e.message == "That isn't a gap between two dots."
    }
  })
}

test "a kolam isn't started with more families than gaps" {
  play(() => {
    ann = new_street().ann
    names = List.filled_by(8, door => state.FamilyName("Door {door}"))
    expect ann.send(Server.kolams.create("Tiny", small_grid, :rings, names)) fails e
      and e.message == "This grid is too small to give 8 families a gap each."
    expect ann.send(Server.kolams.list()).size == 1
  })
}
