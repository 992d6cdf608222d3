// What people who share a name are called in a kolam.
import test_tabs { css }
import server/scenarios { kill, start }
import ./account { joined }
import ./dead_end { DeadEnd, new_dead_end }
import ./invitations
import ./kolams
import ./main { play }
import ./street { small_grid }

with scenarios, test_tabs

fn members_of(kolam: DeadEnd, family: Str) -> List<Text> {
  kolam.street.family(family).members.map(it => it.name)
}

test "a second Ila is Ila (2) in that kolam, through leaving, a restart and another family" {
  play(() => {
    (kolam, second) = (new_dead_end(iyer_called: "Ila"), joined("second", called: "Ila"))
    kolam.join(second, "Iyer")
    for person in [kolam.ann, kolam.iyer, second, kolam.das] {
      tab = person.open_tab("/kolams/{kolam.id}/families")
      expect tab.texts(css(".family:first-child .member")) == ["Ila", "Ila (2)"]
    }

    expect kolam.take_back(second, 1) and kolam.loops() == 9
    second.send(Server.invitations.leave(kolam.id))
    history = kolam.rao.open_tab("/kolams/{kolam.id}/history")
    expect history.texts(css(".saves li:first-child :is(strong, .took-back)"))
      == ["Ila (2) for Iyer", "Took back Iyer's save, made by Ila"]

    kill()
    start([])
    kolam.join(second, "Rao")
    expect members_of(kolam, "Rao") == ["rao", "Ila (2)"]

    own = second.send(Server.kolams.create("Margazhi", small_grid, :rings, []))
    expect second.send(Server.kolams.show(own)).organizer == "Ila"
    expect second.send(Server.account.my_name()) == "Ila"
  })
}

test "a name stays taken by someone who has left, by someone who was numbered, and by the organizer" {
  play(() => {
    kolam = new_dead_end(iyer_called: "Ila")
    kolam.iyer.send(Server.invitations.leave(kolam.id))
    kolam.join(joined("second", called: "Ila"), "Das")
    expect members_of(kolam, "Das") == ["das", "Ila (2)"]
    history = kolam.rao.open_tab("/kolams/{kolam.id}/history")
    expect history.texts(css(".saves li:last-child strong")) == ["Ila for Iyer"]

    kolam.join(joined("third", called: "Ila (2)"), "Nair")
    expect members_of(kolam, "Nair") == ["nair", "Ila (2) (2)"]
    kolam.join(joined("fourth", called: "Ann"), "Rao")
    expect members_of(kolam, "Rao") == ["rao", "Ann (2)"]
  })
}

test "the organizer can tell which of two Ilas to remove" {
  play(() => {
    (kolam, second) = (new_dead_end(iyer_called: "Ila"), joined("second", called: "Ila"))
    kolam.join(second, "Iyer")
    ann = kolam.ann.open_tab("/kolams/{kolam.id}/families")
    ann.click("Remove Ila (2)")
    expect ann.is_visible("Remove Ila (2)?")
    ann.click("Remove")
    expect members_of(kolam, "Iyer") == ["Ila"]
    expect second.send(Server.kolams.list()).is_empty()
  })
}
