// These tests break each rule in `State.rules` on purpose. The mutations never do, so nothing else
// would notice if a rule were weakened or removed.
import server/backend
import ../share/joins
import ./kolams

fn kolam_of(organizer_id: Str) -> Kolam {
  grid = Grid { shape: :rectangle, columns: 3, rows: 3, symmetry: :mirror }
  Kolam { title: "Pongal", organizer_id, grid }
}

// The number of the one gap that this member's family has.
fn gap_of(member: Str) -> Int {
  Point { x: -1, y: if member == "bo" { -2 } else { 2 } }.number()
}

const free_gap = Point { x: -1, y: 0 }.number()

fn held_by(family_id: Str, found: Choice? = :turn) -> Holder { Holder { family_id, found } }

fn link_with(code: Str, owner: Str = "ann") -> Private<Invitation> {
  Private(owner, Invitation { code })
}

fn joined_by(user_id: Str, family_id: Str, code: Str) -> Membership {
  Membership { family_id, link: link_with(code, user_id) }
}

// The entry for crossing one of those gaps, which joins two pairs of rings.
pub fn save_by(user_id: Str, holder: Str = "bo") -> Save {
  gap = Point.numbered(gap_of(holder)) else panic("it's a point's number")
  Save {
    user_id,
    family: "{holder}'s",
    at: Moment.epoch(),
    changes: [Change { gap, choice: :cross }],
    outcome: Outcome { before: 9, after: 7 },
    family_id: if holder == "bo" { "1" } else { "2" },
  }
}

// Ann organizes one kolam, with Bo in family 1 and Cy in family 2.
pub fn two_families() -> State {
  var before = State {}
  before.kolams.insert("k", kolam_of("ann"))
  for number, member in ["bo", "cy"] {
    before.families.insert(("k", "{number + 1}"), Family { name: "{member}'s", number: number + 1 })
    before.sections.insert(("k", gap_of(member)), held_by("{number + 1}"))
    before.invitations.insert(("k", "{number + 1}"), link_with("code {number + 1}"))
    before.memberships.insert(("k", member), joined_by(member, "{number + 1}", "code {number + 1}"))
  }

  for person in ["ann", "bo", "cy"] { before.kolam_names.insert(("k", person), person) }
  before.saves.insert(("k", "1"), save_by("bo"))
  before
}

// Returns the first rule that stops `user_id` from making this edit.
pub fn broken_rule(
  user_id: Str,
  role: Int = 0,
  before: State = two_families(),
  make_edit: fn(edit State),
) -> Text? {
  var after = copy before, tx = saved_state.fake_tx(user_id, Moment.epoch(), role)
  make_edit(edit after)
  saved_state.run_rules(before, after, edit tx)
  tx.broken_rule.map(error => "{error.text()}")
}

fn is_allowed(user_id: Str, role: Int = 0, make_edit: fn(edit State)) -> Bool {
  broken_rule(user_id, role: role, make_edit) is none
}

// Crosses a gap, and adds an entry to the history.
fn draw(edit db: State, gap: Int, entry: Save, id: Str = "2") {
  db.choices.put(("k", gap), :cross)
  db.saves.put(("k", id), entry)
}

test "only staff can set someone else's name" {
  expect is_allowed("ann", current => current.names.put("ann", "Ann"))
  expect not is_allowed("bo", current => current.names.put("ann", "Ann"))
  expect is_allowed("bo", Role.staff.rank(), current => current.names.put("ann", "Ann"))
}

test "only its organizer can change a kolam" {
  (user, renamed) = (each("ann", "bo"), Kolam { ..kolam_of("ann"), title: "Margazhi" })
  expect is_allowed(user, current => current.kolams.put("k", renamed)) == (user == "ann")
  expect is_allowed(
    user,
    current => kolams.delete(backend.fake_user("ann"), edit current, "k") catch _ {},
  ) == (user == "ann")
  expect not is_allowed("bo", current => current.kolams.put("k", kolam_of("bo")))
  expect not is_allowed("bo", current => current.kolams.put("new", kolam_of("ann")))
}

test "nobody organizes more than 100 kolams, unless they already did" {
  count = each(100, 101)
  expect is_allowed("bo", current => {
    for i in 0..count {
      current.kolams.put("{i}", kolam_of("bo"))
      current.kolam_names.put(("{i}", "bo"), "Bo")
    }
  }) == (count == 100)

  var before = State {}
  for i in 0..102 { before.kolams.put("{i}", kolam_of("bo")) }
  var after = copy before
  after.kolams.remove("0")
  after.kolams.put("1", Kolam { ..kolam_of("bo"), title: "Margazhi" })
  expect rules.stays_within_quota(before, after)
}

test "a kolam's grid never changes" {
  grid = Grid { shape: :rectangle, columns: 3, rows: 3, symmetry: :half_turn }
  expect not is_allowed("ann", current => current.kolams.put("k", Kolam {
    ..kolam_of("ann"),
    grid,
  }))
}

test "only the organizer manages the families" {
  user = each("ann", "bo")
  (family, invitation) = (Family { name: "Rao", number: 3 }, link_with("code 3", user))
  expect is_allowed(user, current => current.families.put(("k", "3"), family)) == (user == "ann")
  expect is_allowed(user, current => current.invitations.put(("k", "1"), invitation))
    == (user == "ann")
}

// Takes Bo out of family 1, and gives that family this code.
fn remove_bo(edit db: State, code: Str) {
  db.memberships.remove(("k", "bo"))
  db.invitations.put(("k", "1"), link_with(code))
}

fn add_di(edit db: State, name: Str = "Di") {
  db.memberships.put(("k", "di"), joined_by("di", "1", "code 1"))
  db.kolam_names.put(("k", "di"), name)
}

test "people join by themselves, and only the organizer can remove someone else" {
  membership = joined_by("di", "1", "code 1")
  rule = "people join by themselves, and only the organizer can remove them"
  expect is_allowed("di", current => add_di(edit current))
  expect broken_rule("ann", current => current.memberships.put(("k", "di"), membership)) == rule
  expect is_allowed("bo", current => current.memberships.remove(("k", "bo")))
  expect is_allowed("ann", current => remove_bo(edit current, "code 3"))
  expect broken_rule("cy", current => current.memberships.remove(("k", "bo"))) == rule
}

test "whoever becomes part of a kolam has a name in it, for as long as it lasts" {
  rule = "whoever becomes part of a kolam has a name in it, for as long as it lasts"
  membership = joined_by("di", "1", "code 1")
  expect broken_rule("di", current => current.memberships.put(("k", "di"), membership)) == rule
  expect broken_rule("di", current => current.kolams.put("new", kolam_of("di"))) == rule
  expect broken_rule("bo", current => current.kolam_names.put(("k", "bo"), "Di")) == rule
  expect broken_rule("bo", current => {
    current.memberships.remove(("k", "bo"))
    current.kolam_names.remove(("k", "bo"))
  }) == rule
}

test "no two people in a kolam share a name" {
  rule = "no two people in a kolam share a name"
  expect broken_rule("di", current => add_di(edit current, name: each("bo", " BO", "Ann"))) == rule
  expect is_allowed("di", current => add_di(edit current, name: "bo (2)"))
}

test "joining a family takes its current link" {
  rule = "joining a family takes its current link"
  for membership in [
    Membership { family_id: "1" },
    joined_by("di", "1", "a guess"),
    joined_by("di", "1", "code 2"),  // This is another family's.
    joined_by("bo", "1", "code 1"),  // This is a copy of a member's row.
    // And this has a copy of the family's.
    Membership { family_id: "1", link: link_with("code 1") },
  ] {
    expect broken_rule("di", current => current.memberships.put(("k", "di"), membership)) == rule
  }

  // Bo has the other family's link, but hasn't left his own.
  moved = joined_by("bo", "2", "code 2")
  expect broken_rule("bo", current => current.memberships.put(("k", "bo"), moved)) == rule
}

test "removing someone ends their family's link, and it never comes back" {
  rule = "removing someone ends their family's link"
  expect broken_rule("ann", current => remove_bo(edit current, "code 1")) == rule
  expect broken_rule("ann", current => {
    current.memberships.remove(("k", "bo"))
    current.invitations.put(("k", "2"), link_with("code 3"))
  }) == rule

  expect broken_rule("ann", current => remove_bo(edit current, "code 0"))
    == "an old link never comes back"
}

test "the organizer can't issue a link that a member could read" {
  expect broken_rule(
    "ann",
    current => current.invitations.put(("k", "1"), link_with("code 3", "bo")),
  ) == "a link belongs to whoever issued it"
}

test "only the organizer gives out sections" {
  (user, holder) = (each("ann", "bo"), held_by("1"))
  expect is_allowed(user, current => current.sections.put(("k", free_gap), holder))
    == (user == "ann")
}

test "a family can alter only its own section, and the organizer can alter none" {
  (user, holder) = (each("ann", "bo", "cy", "di"), each("bo", "cy"))
  (entry, rule) =
    (save_by(user, holder), "a gap only changes if its family saves that or agrees to it")
  refusal = broken_rule(user, current => draw(edit current, gap_of(holder), entry))
  expect if user == holder { refusal is none } else { refusal == rule }
  expect broken_rule(user, current => draw(edit current, free_gap, entry)) == rule
}

test "a gap stays with the family that has drawn in it, until that family goes" {
  key = (Text("k"), free_gap)
  found = each(some(Choice.turn), some(Choice.cross), none)
  var before = State {}
  before.families.insert(("k", "1"), Family { name: "Iyer", number: 1 })
  before.sections.insert(key, held_by("1", found: found))
  before.choices.insert(key, :cross)
  has_saves = each(false, true)
  if has_saves { before.saves.insert(("k", "1"), save_by("bo")) }

  // Giving it to the same family again would only make its work look like how it was found.
  var after = copy before
  match each(0..3) {
    0 => after.sections.remove(key)
    1 => after.sections.put(key, held_by("2", found: :cross))
    else => after.sections.put(key, held_by("1", found: :cross))
  }

  is_work = found == :turn or (found is none and has_saves)
  expect rules.leaves_work_with_its_family(before, after) != is_work
  after.families.remove(("k", "1"))
  expect rules.leaves_work_with_its_family(before, after)
}

test "a gap that's given out is saved with the choice that was really there" {
  holder = held_by("1", found: each(some(Choice.cross), none))
  expect broken_rule("ann", current => current.sections.put(("k", free_gap), holder))
    == "a gap stays with the family that has drawn in it"
}

test "the history says who saved, and is never rewritten" {
  rule = "the history says who saved, and is never rewritten"
  expect is_allowed("bo", current => draw(edit current, gap_of("bo"), save_by("bo")))
  expect broken_rule("cy", current => draw(edit current, gap_of("cy"), save_by("bo", "cy"))) == rule
  expect broken_rule("cy", current => current.saves.put(("k", "1"), save_by("cy"))) == rule
  expect broken_rule(each("ann", "bo"), current => current.saves.remove(("k", "1"))) == rule
}

test "each change to a drawing is in the history, and a new entry comes last" {
  key = (Text("k"), gap_of("bo"))
  expect broken_rule("bo", current => current.choices.put(key, :cross))
    == "each change to a drawing is in the history"
  expect is_allowed("bo", current => current.choices.put(key, :turn))
  expect broken_rule("bo", current => draw(edit current, key.1, save_by("bo"), id: "0"))
    == "a new entry comes last"
}

test "an entry has the real family, time, changes and counts" {
  (real, rule) = (save_by("bo"), "an entry has the real family, time, changes and counts")
  gap = real.changes[0].gap
  for false_entry in [
    Save { ..real, family: "cy's" },
    Save { ..real, family_id: "2" },
    Save { ..real, family_id: none },
    Save { ..real, at: real.at + 1s },
    Save { ..real, changes: [] },
    Save { ..real, changes: [Change { gap, choice: :turn }] },
    Save { ..real, changes: [Change { gap: Point { ..gap, x: 1 }, choice: :cross }] },
    Save { ..real, changes: real.changes + save_by("cy", "cy").changes },
    Save { ..real, outcome: Outcome { before: 8, after: 7 } },
    Save { ..real, outcome: Outcome { before: 9, after: 1 } },
  ] {
    expect broken_rule("bo", current => draw(edit current, gap_of("bo"), false_entry)) == rule
  }

  // Nothing was drawn, or it was entered twice.
  idle = Save { ..real, changes: [], outcome: Outcome { before: 9, after: 9 } }
  expect broken_rule("bo", current => current.saves.put(("k", "2"), each(real, idle))) == rule
  expect broken_rule("bo", current => {
    for id in ["2", "3"] { draw(edit current, gap_of("bo"), real, id) }
  }) == rule
}

test "one line stays one line" {
  var before = State {}
  before.kolams.insert("k", kolam_of("ann"))
  for gap in joins.one_line(kolam_of("ann").grid).crossings() {
    before.choices.put(("k", gap.number()), :cross)
  }

  var after = copy before
  after.choices.put(("k", gap_of("bo")), :turn)
  expect not rules.keeps_lines_whole(before, after) and rules.keeps_lines_whole(after, before)
}

test "nothing refers to a kolam or a family that has gone" {
  var before = State {}
  before.kolams.insert("k", kolam_of("ann"))
  before.families.insert(("k", "1"), Family { name: "Iyer", number: 1 })
  before.sections.insert(("k", 0), Holder { family_id: "1" })

  var after = copy before
  after.kolams.remove("k")
  expect not rules.kolams_leave_nothing(before, after)
  after.families.remove(("k", "1"))
  expect not rules.families_leave_nothing(before, after)
  after.memberships.put(("k", "bo"), Membership { family_id: "1" })
  expect not rules.families_exist(before, after)
}

test "a family, a link, a member and a section each need what they belong to" {
  (kolam_id, family_id) = each(("k", "1"), ("k", "9"), ("gone", "1"))
  var before = State {}
  before.kolams.insert("k", kolam_of("ann"))
  before.families.insert(("k", "1"), Family { name: "Iyer", number: 1 })

  var after = copy before
  match each(0..3) {
    0 => after.invitations.put((kolam_id, family_id), link_with("new"))
    1 => after.sections.put((kolam_id, free_gap), Holder { family_id })
    else => after.memberships.put((kolam_id, "di"), Membership { family_id })
  }

  expect rules.families_exist(before, after) == (kolam_id == "k" and family_id == "1")

  // Whichever row it was, its family can't go while it stays.
  var without_family = copy after
  without_family.families.remove(("k", "1"))
  expect rules.families_leave_nothing(after, without_family)
    != (kolam_id == "k" and family_id == "1")
}

test "a family, a choice, a name and a save each need their kolam" {
  var before = State {}
  before.kolams.insert("k", kolam_of("ann"))
  var after = copy before
  match each(0..4) {
    0 => after.families.put(("k", "1"), Family { name: "Iyer", number: 1 })
    1 => after.choices.put(("k", free_gap), :cross)
    2 => after.kolam_names.put(("k", "bo"), "Bo")
    else => after.saves.put(("k", "1"), save_by("bo"))
  }

  var without_kolam = copy after
  without_kolam.kolams.remove("k")
  expect rules.kolams_exist(before, after) and rules.only_has_originals(before, after)
  expect not (rules.kolams_exist(before, without_kolam)
    and rules.only_has_originals(before, without_kolam))
  expect not rules.kolams_leave_nothing(after, without_kolam)
}

test "choices and sections are only saved for original gaps" {
  var before = State {}
  before.kolams.insert("k", kolam_of("ann"))

  // An original, its copy, a dot, a gap of a larger grid, and numbers that no point has.
  numbers = [(-1, 0), (1, 0), (0, 0), (-3, 0)].map(((x, y)) => Point { x, y }.number())
  key = (Text(each("k", "no such kolam")), each(numbers + [-1, 0, 1024 + free_gap]))
  holder = held_by("1")
  var with_choice = copy before
  with_choice.choices.put(key, :cross)
  expect rules.only_has_originals(before, with_choice) == (key == ("k", free_gap))
  expect is_allowed("ann", current => current.sections.put(key, holder)) == (key == ("k", free_gap))
}
