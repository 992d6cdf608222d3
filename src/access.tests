import calls { Edit, Seen }
import server/access_test { Customer }
import server/request_search
import server/scenarios { Call, TestClient, anonymous }
import server/two_worlds
import ../share/points { at }
import ./account { joined, signed_in }
import ./dead_end { cross }
import ./families
import ./kolams
import ./main { play }
import ./people { invited }
import ./proposals
import ./sections
import ./street { small_grid }
import ./test_kolam { TestKolam }

// This fails if a user can see or change what's another's, or use what's only for staff. It finds
// each export by itself.
test "each route keeps users apart" with scenarios {
  set_time_limit(5m)
  access_test.run(play, set_up_users, [
    :shared("/_calls/account/join"),
    :shared("/_calls/reset/*"),
    :shared_input("/_calls/invitations/offer", "code"),  // A link works for whoever has it.
    :shared_input("/_calls/invitations/accept", "code"),

    // Someone who is removed from a family keeps the kolams that they started. families.tests shows
    // that they lose the one that they were removed from.
    :outlives_removal("/_calls/kolams/list"),
    :outlives_removal("/_calls/kolams/show"),
  ])
}

test "no request breaks a rule or panics" (seed: request_search.Seed) with scenarios {
  set_time_limit(5m)
  request_search.run(play, seed, set_up_users)
}

// The first test lets a `:shared` route send anything. This one plays a scene twice, changing only
// a secret, and fails if any route then sends an outsider something different.
test "only staff can tell what a member's email address is" with scenarios {
  set_time_limit(5m)
  two_worlds.run(play, worlds => {
    (admin, (bo, _)) = (signed_in("admin"), invited("bo"))
    _ = bo.send(Server.kolams.create("Margazhi", small_grid, :rings, []))
    _ = worlds.secretly_either(
      owner: admin,
      outsiders: [bo, anonymous()],
      () => admin.post_call(Server.people.invite("Ann", "ann@example.com", :member)),
      () => admin.post_call(Server.people.invite("Ann", "amy@example.com", :member)),
    )
  })
}

test "someone who isn't part of a kolam can't tell that it exists" with scenarios {
  set_time_limit(5m)
  two_worlds.run(play, worlds => {
    (ann, bo) = (joined("ann"), joined("bo"))
    _ = bo.send(Server.kolams.create("Margazhi", small_grid, :rings, []))
    _ = worlds.secretly(
      owner: ann,
      outsiders: [bo, anonymous()],
      () => ann.post_call(Server.kolams.create("Pongal", small_grid, :rings, [])),
    )
  })
}

// List what a lower role may use after `except`, so that a route that's added later is refused too.
const only_for_admins = """
  /_calls/people/* except /_calls/people/list /_calls/people/invite /_calls/people/withdraw
  /_calls/people/set_disabled
  """

// This is called for each of two users, on one server. If the test can't make an export work, it
// prints a line to add here, and a release waits for that.
fn set_up_users(name: Str) -> Customer {
  (user, signed_out, admin) = (joined(name), joined("old-{name}"), signed_in("admin"))
  expect signed_out.post("/_calls/sign_out", "").status() == 204
  ((clerk, _), (leaver, leaver_id)) =
    (invited("clerk-{name}", :staff), invited("left-{name}", :staff))

  // This invitation is left open, so that the search has one to withdraw.
  admin.send(Server.people.invite("Guest", "guest-{name}@example.com", :member))
  (street, removal) = set_up_kolam(name, user)
  Customer {
    people: [user, street.iyer()],
    staff: [copy admin, copy clerk],
    staff_only: ["/_calls/people/*"],
    refused: [(signed_out, "/_calls/account/my_name"), (clerk, only_for_admins)],
    leavers: [
      (leaver, admin.new_call(Server.people.set_disabled(leaver_id, true))),
      (street.rao(), removal),
    ],
  }
}

// Returns a kolam that has been drawn in, and the call that would remove one of its members.
fn set_up_kolam(name: Str, organizer: TestClient) -> (TestKolam, Call) {
  id = organizer.send(Server.kolams.create("Pongal", small_grid, :rings, ["Nair", "Menon"]))
  _ = organizer.send(Server.kolams.rename(id, Edit.of("Pongal", "{name}'s Pongal")))

  // The search depends on these names. With "iyer-" and "rao-", it never got to set a password.
  members = [joined("bo-{name}"), joined("cy-{name}")]
  street = TestKolam { id, ann: organizer, members }
  _ = organizer.send(
    Server.families.rename(id, street.family("Nair").id, Edit.of("Nair", "Pillai"))
  )
  for (member, family) in [(street.iyer(), "Iyer {name}"), (street.rao(), "Rao {name}")] {
    organizer.send(Server.families.add(id, family))
    street.join(member, family)
  }

  organizer.send(Server.families.remove(id, Seen.of(street.family("Menon"))))
  organizer.send(Server.sections.share_out(id))
  organizer.send(Server.sections.assign(id, at(-1, -2), street.family("Iyer {name}").id))
  street.iyer().send(street.flipping([at(-1, -2)]))
  for number in [1, 2] { _ = street.iyer().send(street.taking_back(number)) }
  rao = street.family("Rao {name}")
  set_up_proposals(street, street.family("Iyer {name}").id)
  (street, organizer.new_call(Server.families.remove_member(id, rao.id, rao.members[0].id)))
}

// Iyer calls off its own, refuses one of Rao's, agrees to another, and leaves a third open.
fn set_up_proposals(street: TestKolam, iyer_id: Str) {
  (id, ann, iyer, rao) = (street.id, street.ann, street.iyer(), street.rao())
  for gap in [at(-2, -1), at(0, -1)] { ann.send(Server.sections.assign(id, gap, iyer_id)) }
  iyer.send(Server.proposals.end(id, iyer.send(Server.proposals.send(id, [cross(at(-1, 2))]))))
  for_iyer = Server.proposals.send(id, [cross(at(0, -1))])
  iyer.send(Server.proposals.end(id, rao.send(for_iyer)))
  iyer.send(Server.proposals.agree(id, rao.send(for_iyer)))
  _ = rao.send(Server.proposals.send(id, [cross(at(-2, -1))]))
}
