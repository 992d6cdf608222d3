// What people who share a name are called in a kolam.
import calls { Seen }
import test_tabs { css }
import unicode
import server/scenarios { kill, start }
import ./account { joined }
import ./dead_end { detour, new_dead_end }
import ./families
import ./invitations
import ./kolams
import ./main { play }
import ./proposals
import ./street { small_grid }
import ./test_kolam { TestKolam }

with scenarios, test_tabs

fn members_of(kolam: TestKolam, family: Str) -> List<Text> {
  kolam.family(family).members.map(it => it.name)
}

test "a second Ila is Ila (2) in that kolam, through leaving, a restart and another family" {
  play(() => {
    (kolam, second) = (new_dead_end(iyer_called: "Ila"), joined("second", called: "Ila"))
    kolam.join(second, "Iyer")
    for person in [kolam.ann, kolam.iyer(), second, kolam.das()] {
      tab = person.open_tab("/kolams/{kolam.id}/families")
      expect tab.texts(css(".family:first-child .member")) == ["Ila", "Ila (2)"]
    }

    expect kolam.take_back(second, 1) and kolam.loops() == 9
    second.send(Server.invitations.leave(kolam.id))
    history = kolam.rao().open_tab("/kolams/{kolam.id}/history")
    expect history.texts(css(".saves li:first-child :is(strong, .took-back)"))
      == ["Ila (2) for Iyer", "Took back Iyer's save, made by Ila"]

    kill()
    start([])
    kolam.join(second, "Rao")
    expect members_of(kolam, "Rao") == ["rao", "Ila (2)"]

    own = second.send(Server.kolams.create("Margazhi", small_grid, :rings, []))
    expect second.send(Server.kolams.show(own)).organizer == "Ila"
    expect second.send(Server.account.my_name()) == "Ila"
  })
}

test "a name stays taken by someone who has left, by someone who was numbered, and by the organizer" {
  play(() => {
    kolam = new_dead_end(iyer_called: "Ila")
    kolam.iyer().send(Server.invitations.leave(kolam.id))
    kolam.join(joined("second", called: "Ila"), "Das")
    expect members_of(kolam, "Das") == ["das", "Ila (2)"]
    history = kolam.rao().open_tab("/kolams/{kolam.id}/history")
    expect history.texts(css(".saves li:last-child strong")) == ["Ila for Iyer"]

    kolam.join(joined("third", called: "Ila (2)"), "Nair")
    expect members_of(kolam, "Nair") == ["nair", "Ila (2) (2)"]
    kolam.join(joined("fourth", called: "Ann"), "Rao")
    expect members_of(kolam, "Rao") == ["rao", "Ann (2)"]
  })
}

test "the organizer can tell which of two Ilas to remove" {
  play(() => {
    (kolam, second) = (new_dead_end(iyer_called: "Ila"), joined("second", called: "Ila"))
    kolam.join(second, "Iyer")
    ann = kolam.ann.open_tab("/kolams/{kolam.id}/families")
    ann.click("Remove Ila (2)")
    expect ann.is_visible("Remove Ila (2)?")
    ann.click("Remove")
    expect members_of(kolam, "Iyer") == ["Ila"]
    expect second.send(Server.kolams.list()).is_empty()
  })
}

test "a family is told which Ila said no, even once she has left" {
  play(() => {
    (kolam, second) = (new_dead_end(iyer_called: "Ila"), joined("second", called: "Ila"))
    kolam.join(second, "Das")
    second.send(Server.proposals.end(kolam.id, kolam.propose(kolam.rao(), detour)))
    second.send(Server.invitations.leave(kolam.id))
    expect kolam.screen_of(kolam.rao()).texts(css(".last-ending"))
      == ["Your family's last proposal ended when Ila (2) said no for Das."]
  })
}

// Some of these match as families' names do, and some are what another might be numbered.
table Name | spelled: Str {
  ila      | "Ila"
  capitals | "ILA"
  padded   | " Ila "
  second   | "Ila (2)"
  third    | "ila (3)"
  accented | "Il\u{e1}"
  combined | "Ila\u{301}"
}

// The first of the five accounts is the organizer.
type Account = Int where 0 <= it < 5
type Step = join(Account, is_iyer: Bool) | leave(Account) | remove(Account) | remove_rao | restart
type Steps = List<Step> where it.size <= 12

fn expect_fair_name(called: Str, own_name: Str, earlier: [Text]) {
  taken = earlier.map(it => unicode.name_key(it))
  expect not taken.has(unicode.name_key(called))
  if taken.has(unicode.name_key(own_name)) {
    expect [2, 3, 4, 5].any(number => called == "{own_name.trim()} ({number})")
  } else {
    expect called == own_name
  }
}

test "whoever comes and goes, each person keeps a name that's theirs alone" (
  names: [Name; 5],
  steps: Steps,
) {
  set_time_limit(2m)
  play(() => {
    people = List.filled_by(5, i => joined("person{i}", called: names[i].spelled))
    id = people[0].send(Server.kolams.create("Pongal", small_grid, :rings, ["Iyer", "Rao"]))
    street = TestKolam { id, ann: people[0], members: [] }
    var called = Map<Int, Text>(), family_of = Map<Int, Text>()
    called[0] = names[0].spelled
    for step in steps + [:join(1, true), :join(2, false), :join(3, true)] {
      match step {
        :join(account, is_iyer) => if not family_of.has(account) {
          family = if is_iyer { "Iyer" } else { "Rao" }
          earlier = street.family(family).members
          people[account].send(Server.invitations.accept(street.code_of(family)))
          family_of[account] = family
          [newcomer] = street.family(family).members.filter(it => not earlier.has(it))
            else panic("someone else's name has changed")
          if not called.has(account) {
            expect_fair_name(newcomer.name, names[account].spelled, called.values())
            called[account] = newcomer.name
          }
        }
        :leave(account) => if family_of.swap_remove(account) is not none {
          people[account].send(Server.invitations.leave(id))
        }
        :remove(account) => if family_of.swap_remove(account) is some(name) {
          family = street.family(name)
          member = family.members.first_where(it => it.name == called[account]) else panic("gone")
          street.ann.send(Server.families.remove_member(id, family.id, member.id))
        }
        :remove_rao => {
          street.ann.send(Server.families.remove(id, Seen.of(street.family("Rao"))))
          street.ann.send(Server.families.add(id, "Rao"))
          family_of.retain((_, family) => family != "Rao")
        }
        :restart => {
          kill()
          start([])
        }
      }

      kolam = street.shown()
      expect kolam.organizer == called[0]
      expect kolam.families.flat_map(it => it.members.map(member => member.name)).sorted()
        == family_of.keys().map(account => called[account]).sorted()
    }

    for i, person in people {
      expect person.send(Server.account.my_name()) == names[i].spelled
    }
  })
}
