// These tests break each rule about the saved data on purpose, in the order of rules.stet. The
// mutations never do, so nothing else would notice if a rule were weakened or removed.
import server/backend
import server/saved_state
import ../share/drawing { Change }
import ../share/grid { Grid }
import ../share/joins
import ../share/outcome { Outcome, outcome_of }
import ../share/points { Point, at }
import ./kolams
import ./roles { Role }
import ./state {
  Family, Holder, Kolam, LastProposal, Membership, Part, gap_of, held_by, joined_by, kolam_of,
  link_with, save_by, two_families,
}

// Returns the first rule that stops `user_id` from making this edit.
fn broken_rule(
  user_id: Str,
  role: Int = 0,
  before: State = two_families(),
  make_edit: fn(edit State),
) -> Text? {
  var after = copy before, tx = saved_state.fake_tx(user_id, Moment.epoch(), role)
  make_edit(edit after)
  saved_state.run_rules(before, after, edit tx)
  tx.broken_rule.map(error => "{error.text()}")
}

fn is_allowed(user_id: Str, role: Int = 0, make_edit: fn(edit State)) -> Bool {
  broken_rule(user_id, role: role, make_edit) is none
}

const free_gap = Point { x: -1, y: 0 }.number()

// ## People

test "only staff can set someone else's name" {
  expect is_allowed("ann", current => current.names.put("ann", "Ann"))
  expect not is_allowed("bo", current => current.names.put("ann", "Ann"))
  expect is_allowed("bo", Role.staff.rank(), current => current.names.put("ann", "Ann"))
}

// Takes Bo out of family 1, and gives that family this code.
fn remove_bo(edit db: State, code: Str) {
  db.memberships.remove(("k", "bo"))
  db.invitations.put(("k", "1"), link_with(code))
}

fn add_di(edit db: State, name: Str = "Di") {
  db.memberships.put(("k", "di"), joined_by("di", "1", "code 1"))
  db.kolam_names.put(("k", "di"), name)
}

test "people join by themselves, and only the organizer can remove someone else" {
  membership = joined_by("di", "1", "code 1")
  rule = "people join by themselves, and only the organizer can remove them"
  expect is_allowed("di", current => add_di(edit current))
  expect broken_rule("ann", current => current.memberships.put(("k", "di"), membership)) == rule
  expect is_allowed("bo", current => current.memberships.remove(("k", "bo")))
  expect is_allowed("ann", current => remove_bo(edit current, "code 3"))
  expect broken_rule("cy", current => current.memberships.remove(("k", "bo"))) == rule
}

test "whoever becomes part of a kolam has a name in it, for as long as it lasts" {
  rule = "whoever becomes part of a kolam has a name in it, for as long as it lasts"
  membership = joined_by("di", "1", "code 1")
  expect broken_rule("di", current => current.memberships.put(("k", "di"), membership)) == rule
  expect broken_rule("di", current => current.kolams.put("new", kolam_of("di"))) == rule
  expect broken_rule("bo", current => current.kolam_names.put(("k", "bo"), "Di")) == rule
  expect broken_rule("bo", current => {
    current.memberships.remove(("k", "bo"))
    current.kolam_names.remove(("k", "bo"))
  }) == rule
}

test "no two people in a kolam share a name" {
  rule = "no two people in a kolam share a name"
  expect broken_rule("di", current => add_di(edit current, name: each("bo", " BO", "Ann"))) == rule
  expect is_allowed("di", current => add_di(edit current, name: "bo (2)"))
}

// ## Links

test "joining a family takes its current link" {
  rule = "joining a family takes its current link"
  for membership in [
    Membership { family_id: "1" },
    joined_by("di", "1", "a guess"),
    joined_by("di", "1", "code 2"),  // This is another family's.
    joined_by("bo", "1", "code 1"),  // This is a copy of a member's row.
    // And this has a copy of the family's.
    Membership { family_id: "1", link: link_with("code 1") },
  ] {
    expect broken_rule("di", current => current.memberships.put(("k", "di"), membership)) == rule
  }

  // Bo has the other family's link, but hasn't left his own.
  moved = joined_by("bo", "2", "code 2")
  expect broken_rule("bo", current => current.memberships.put(("k", "bo"), moved)) == rule
}

test "removing someone ends their family's link, and it never comes back" {
  rule = "removing someone ends their family's link"
  expect broken_rule("ann", current => remove_bo(edit current, "code 1")) == rule
  expect broken_rule("ann", current => {
    current.memberships.remove(("k", "bo"))
    current.invitations.put(("k", "2"), link_with("code 3"))
  }) == rule

  expect broken_rule("ann", current => remove_bo(edit current, "code 0"))
    == "an old link never comes back"
}

test "the organizer can't issue a link that a member could read" {
  expect broken_rule(
    "ann",
    current => current.invitations.put(("k", "1"), link_with("code 3", "bo")),
  ) == "a link belongs to whoever issued it"
}

// ## Organizing

test "only its organizer can change a kolam" {
  (user, renamed) = (each("ann", "bo"), Kolam { ..kolam_of("ann"), title: "Margazhi" })
  expect is_allowed(user, current => current.kolams.put("k", renamed)) == (user == "ann")
  expect is_allowed(
    user,
    current => kolams.delete(backend.fake_user("ann"), edit current, "k") catch _ {},
  ) == (user == "ann")
  expect not is_allowed("bo", current => current.kolams.put("k", kolam_of("bo")))
  expect not is_allowed("bo", current => current.kolams.put("new", kolam_of("ann")))
}

test "nobody organizes more than 100 kolams, unless they already did" {
  count = each(100, 101)
  expect is_allowed("bo", current => {
    for i in 0..count {
      current.kolams.put("{i}", kolam_of("bo"))
      current.kolam_names.put(("{i}", "bo"), "Bo")
    }
  }) == (count == 100)

  var before = State {}
  for i in 0..102 { before.kolams.put("{i}", kolam_of("bo")) }
  var after = copy before
  after.kolams.remove("0")
  after.kolams.put("1", Kolam { ..kolam_of("bo"), title: "Margazhi" })
  expect stays_within_quota(before, after)
}

test "a kolam's grid never changes" {
  grid = Grid { shape: :rectangle, columns: 3, rows: 3, symmetry: :half_turn }
  expect not is_allowed("ann", current => current.kolams.put("k", Kolam {
    ..kolam_of("ann"),
    grid,
  }))
}

test "only the organizer manages the families" {
  user = each("ann", "bo")
  (family, invitation) = (Family { name: "Rao", number: 3 }, link_with("code 3", user))
  expect is_allowed(user, current => current.families.put(("k", "3"), family)) == (user == "ann")
  expect is_allowed(user, current => current.invitations.put(("k", "1"), invitation))
    == (user == "ann")
}

test "only the organizer gives out sections" {
  (user, holder) = (each("ann", "bo"), held_by("1"))
  expect is_allowed(user, current => current.sections.put(("k", free_gap), holder))
    == (user == "ann")
}

// ## Drawing

// Crosses a gap, and adds an entry to the history.
fn draw(edit db: State, gap: Int, entry: Save, id: Str = "2") {
  db.choices.put(("k", gap), :cross)
  db.saves.put(("k", id), entry)
}

test "a family can alter only its own section, and the organizer can alter none" {
  (user, holder) = (each("ann", "bo", "cy", "di"), each("bo", "cy"))
  (entry, rule) =
    (save_by(user, holder), "a gap only changes if its family saves that or agrees to it")
  refusal = broken_rule(user, current => draw(edit current, gap_of(holder), entry))
  expect if user == holder { refusal is none } else { refusal == rule }
  expect broken_rule(user, current => draw(edit current, free_gap, entry)) == rule
}

test "a gap stays with the family that has drawn in it, until that family goes" {
  key = (Text("k"), free_gap)
  found = each(some(Choice.turn), some(Choice.cross), none)
  var before = State {}
  before.families.insert(("k", "1"), Family { name: "Iyer", number: 1 })
  before.sections.insert(key, held_by("1", found: found))
  before.choices.insert(key, :cross)
  has_saves = each(false, true)
  if has_saves { before.saves.insert(("k", "1"), save_by("bo")) }

  // Giving it to the same family again would only make its work look like how it was found.
  var after = copy before
  match each(0..3) {
    0 => after.sections.remove(key)
    1 => after.sections.put(key, held_by("2", found: :cross))
    else => after.sections.put(key, held_by("1", found: :cross))
  }

  is_work = found == :turn or (found is none and has_saves)
  expect leaves_work_with_its_family(before, after) != is_work
  after.families.remove(("k", "1"))
  expect leaves_work_with_its_family(before, after)
}

test "a gap that's given out is saved with the choice that was really there" {
  holder = held_by("1", found: each(some(Choice.cross), none))
  expect broken_rule("ann", current => current.sections.put(("k", free_gap), holder))
    == "a gap stays with the family that has drawn in it"
}

test "one line stays one line" {
  var before = State {}
  before.kolams.insert("k", kolam_of("ann"))
  for gap in joins.one_line(kolam_of("ann").grid).crossings() {
    before.choices.put(("k", gap.number()), :cross)
  }

  var after = copy before
  after.choices.put(("k", gap_of("bo")), :turn)
  expect not keeps_lines_whole(before, after) and keeps_lines_whole(after, before)
}

// ## Proposals

const bo = Delegate { user_id: "bo", family_id: "1" }
const cy = Delegate { user_id: "cy", family_id: "2" }
const bos_part = Part { change: Change { gap: at(-1, -2), choice: :cross }, family_id: "1" }
const cys_part = Part { change: Change { gap: at(-1, 2), choice: :cross }, family_id: "2" }

// Bo proposes that each family cross its gap, which takes 9 loops to 5. It awaits Cy.
const sent = Proposal { sender: bo, aim: :fewer_loops, parts: [bos_part, cys_part], agreed: [bo] }
const sent_key: (Text, Text) = ("k", "p")

fn with_open(proposal: Proposal = sent) -> State {
  var db = two_families()
  db.proposals.insert(sent_key, proposal)
  db
}

fn entry_for(proposal: Proposal, last: Delegate = cy) -> Save {
  Save {
    ..save_by("bo"),
    changes: proposal.changes(),
    outcome: Outcome { before: 9, after: 9 - 2 * proposal.parts.size },
    proposal_id: sent_key.1,
    agreed: (proposal.agreed + [last]).map(it => Agreement {
      user_id: it.user_id,
      family: "{it.user_id}'s",
    }),
  }
}

fn save(edit db: State, entry: Save) {
  for change in entry.changes { db.choices.put(("k", change.gap.number()), change.choice) }
  db.saves.put(("k", "2"), entry)
  db.proposals.remove(sent_key)
}

test "another family's gap only changes by a proposal that has that change and its agreement" {
  rule = "a gap only changes if its family saves that or agrees to it"
  expect broken_rule("cy", before: with_open(), db => save(edit db, entry_for(sent))) is none

  turning = Part { ..bos_part, change: Change { ..bos_part.change, choice: :turn } }
  for other in [
    Proposal { ..sent, agreed: [] },
    Proposal { ..sent, parts: [cys_part] },
    Proposal { ..sent, parts: [turning, cys_part] },
  ] {
    expect broken_rule("cy", before: with_open(other), db => save(edit db, entry_for(sent))) == rule
  }

  // Cy's family hasn't agreed.
  entry = entry_for(sent, last: bo)
  expect broken_rule("bo", before: with_open(), db => save(edit db, entry)) == rule
}

test "a proposal is saved whole and once" {
  rule = "a proposal is saved whole and once, by its last agreement"
  half = entry_for(Proposal { ..sent, parts: [each(bos_part, cys_part)] })
  expect broken_rule("cy", before: with_open(), db => save(edit db, half)) == rule

  // Nor can the half that Bo agreed to pass for Cy's own save.
  expect broken_rule("cy", before: with_open(), db => {
    save(edit db, Save { ..save_by("cy", "cy"), changes: [bos_part.change] })
  }) == rule

  only_cys = Proposal { ..sent, parts: [cys_part], agreed: [] }
  var left_open = with_open(only_cys)
  save(edit left_open, entry_for(only_cys))
  expect saves_whole_proposals(with_open(only_cys), left_open, "cy")
  left_open.proposals.put(sent_key, only_cys)
  expect not saves_whole_proposals(with_open(only_cys), left_open, "cy")
}

test "a proposal that's saved lowers the count" {
  turning = Part { ..cys_part, change: Change { ..cys_part.change, choice: :turn } }
  proposal = Proposal { ..sent, parts: [turning], agreed: [] }
  var before = with_open(proposal)
  before.choices.put(("k", turning.change.gap.number()), :cross)
  entry = Save { ..entry_for(proposal), outcome: Outcome { before: 7, after: 9 } }
  expect broken_rule("cy", before: before, db => save(edit db, entry))
    == "a proposal is saved whole and once, by its last agreement"
}

test "a proposal's entry names its real sender, and who really agreed" {
  real = entry_for(sent)
  for false_entry in [
    Save { ..real, user_id: "cy" },
    Save { ..real, family: "cy's" },
    Save { ..real, family_id: "2" },
    Save { ..real, agreed: real.agreed[1..] },
    Save { ..real, agreed: [Agreement { user_id: "di", family: "bo's" }, real.agreed[1]] },
    Save { ..real, agreed: [real.agreed[0], Agreement { user_id: "cy", family: "bo's" }] },
    Save { ..real, proposal_id: none },
    Save { ..real, proposal_id: "another" },
  ] {
    expect broken_rule("cy", before: with_open(), db => save(edit db, false_entry))
      == "an entry has the real family, time, changes and counts"
  }

  by_another = entry_for(sent, last: Delegate { ..cy, user_id: "di" })
  expect broken_rule("cy", before: with_open(), db => save(edit db, by_another))
    == "the history says who saved, and is never rewritten"
}

test "people send and agree only for their own family, and a proposal is never edited" {
  rule = "people send and agree only for their own family, and a proposal is never edited"
  expect broken_rule("bo", db => db.proposals.put(sent_key, sent)) is none
  expect broken_rule(each("ann", "cy"), db => db.proposals.put(sent_key, sent)) == rule
  for forged in [cy, Delegate { ..bo, family_id: "2" }] {
    proposal = Proposal { ..sent, agreed: [bo, forged] }
    expect broken_rule("bo", db => db.proposals.put(sent_key, proposal)) == rule
    expect broken_rule("bo", before: with_open(), db => db.proposals.put(sent_key, proposal))
      == rule
  }

  agreed = Proposal { ..sent, agreed: [bo, cy] }
  expect broken_rule("cy", before: with_open(), db => db.proposals.put(sent_key, agreed)) is none
  for edited in [
    Proposal { ..agreed, parts: [bos_part] },
    Proposal { ..agreed, aim: :one_line },
    Proposal { ..agreed, sender: cy },
    Proposal { ..agreed, agreed: [cy] },
  ] {
    expect broken_rule("cy", before: with_open(), db => db.proposals.put(sent_key, edited)) == rule
  }
}

test "a proposal can't stay open once it's spoiled" {
  rule = "a proposal lapses as soon as it's spoiled"
  gap_key = (Text("k"), cys_part.change.gap.number())
  expect broken_rule("ann", before: with_open(), db => db.sections.remove(gap_key)) == rule
  expect broken_rule("ann", before: with_open(), db => {
    db.sections.put(gap_key, Holder { family_id: "1", found: :turn })
  }) == rule

  var without_bo = with_open()
  without_bo.memberships.remove(("k", "bo"))
  expect not leaves_no_spoiled_proposal(with_open(), without_bo, "ann")
  expect leaves_no_spoiled_proposal(with_open(), without_bo, "bo")

  // Cy saves a cross, which only the first of these can outlast.
  unharmed = Proposal { ..sent, parts: [bos_part] }
  for proposal in [
    unharmed,
    sent,
    Proposal { ..unharmed, aim: :one_line },
    Proposal { ..sent, parts: [] },
  ] {
    refusal = broken_rule("cy", before: with_open(proposal), db => {
      db.choices.put(gap_key, :cross)
      db.saves.put(("k", "2"), save_by("cy", "cy"))
    })

    expect if proposal == unharmed { refusal is none } else { refusal == rule }
  }
}

// ## Taking back

const bos_gaps: List<Point> = [at(-1, -2), at(-2, -1), at(0, -1)]

// Bo's family has crossed three gaps, and entry 1 has the first two.
fn with_crosses(family_id: Text? = "1") -> State {
  var db = two_families()
  for gap in bos_gaps {
    db.sections.put(("k", gap.number()), Holder { family_id: "1", found: :turn })
    db.choices.put(("k", gap.number()), :cross)
  }

  changes = bos_gaps[..2].map(gap => Change { gap, choice: :cross })
  db.saves.put(("k", "1"), Save { ..save_by("bo"), changes, family_id })
  db
}

// The rule that stops Bo from flipping these gaps, and saying that it took back entry `id`.
fn taking_back(before: State, gaps: [Point], id: Str = "1") -> Text? {
  drawing = before.drawing("k", before.kolams.get("k")?.grid else panic("it's there"))
  changes = gaps.map(gap => drawing.flip_at(gap))
  entry = Save { ..save_by("bo"), changes, outcome: outcome_of(drawing, changes), took_back: id }
  broken_rule("bo", before: before, db => save(edit db, entry))
}

test "a save is taken back whole, and only by its family" {
  rule = "a save is taken back whole, and only by its family"
  expect taking_back(with_crosses(), bos_gaps[..2]) is none
  expect taking_back(with_crosses(), bos_gaps[..1]) == rule
  expect taking_back(with_crosses(), bos_gaps) == rule
  expect taking_back(with_crosses(), bos_gaps[..2], id: "another") == rule
  expect taking_back(with_crosses(family_id: "2"), bos_gaps[..2]) == rule
  expect taking_back(with_crosses(family_id: none), bos_gaps[..2]) == rule

  // A gap that's already as it was has to be left alone.
  var half_back = with_crosses()
  half_back.choices.put(("k", bos_gaps[1].number()), :turn)
  expect taking_back(half_back, bos_gaps[..1]) is none
  expect taking_back(half_back, bos_gaps[..2]) == rule
}

// ## History

test "the history says who saved, and is never rewritten" {
  rule = "the history says who saved, and is never rewritten"
  expect is_allowed("bo", current => draw(edit current, gap_of("bo"), save_by("bo")))
  expect broken_rule("cy", current => draw(edit current, gap_of("cy"), save_by("bo", "cy"))) == rule
  expect broken_rule("cy", current => current.saves.put(("k", "1"), save_by("cy"))) == rule
  expect broken_rule(each("ann", "bo"), current => current.saves.remove(("k", "1"))) == rule
}

test "each change to a drawing is in the history, and a new entry comes last" {
  key = (Text("k"), gap_of("bo"))
  expect broken_rule("bo", current => current.choices.put(key, :cross))
    == "each change to a drawing is in the history"
  expect is_allowed("bo", current => current.choices.put(key, :turn))
  expect broken_rule("bo", current => draw(edit current, key.1, save_by("bo"), id: "0"))
    == "a new entry comes last"
}

test "an entry has the real family, time, changes and counts" {
  (real, rule) = (save_by("bo"), "an entry has the real family, time, changes and counts")
  gap = real.changes[0].gap
  for false_entry in [
    Save { ..real, family: "cy's" },
    Save { ..real, family_id: "2" },
    Save { ..real, family_id: none },
    Save { ..real, at: real.at + 1s },
    Save { ..real, changes: [] },
    Save { ..real, changes: [Change { gap, choice: :turn }] },
    Save { ..real, changes: [Change { gap: Point { ..gap, x: 1 }, choice: :cross }] },
    Save { ..real, changes: real.changes + save_by("cy", "cy").changes },
    Save { ..real, outcome: Outcome { before: 8, after: 7 } },
    Save { ..real, outcome: Outcome { before: 9, after: 1 } },
  ] {
    expect broken_rule("bo", current => draw(edit current, gap_of("bo"), false_entry)) == rule
  }

  // Nothing was drawn, or it was entered twice.
  idle = Save { ..real, changes: [], outcome: Outcome { before: 9, after: 9 } }
  expect broken_rule("bo", current => current.saves.put(("k", "2"), each(real, idle))) == rule
  expect broken_rule("bo", current => {
    for id in ["2", "3"] { draw(edit current, gap_of("bo"), real, id) }
  }) == rule
}

// ## References

test "nothing refers to a kolam or a family that has gone" {
  var before = State {}
  before.kolams.insert("k", kolam_of("ann"))
  before.families.insert(("k", "1"), Family { name: "Iyer", number: 1 })
  before.sections.insert(("k", 0), Holder { family_id: "1" })

  var after = copy before
  after.kolams.remove("k")
  expect not kolams_leave_nothing(before, after)
  after.families.remove(("k", "1"))
  expect not families_leave_nothing(before, after)
  after.memberships.put(("k", "bo"), Membership { family_id: "1" })
  expect not families_exist(before, after)
}

test "a family, a link, a member and a section each need what they belong to" {
  (kolam_id, family_id) = each(("k", "1"), ("k", "9"), ("gone", "1"))
  var before = State {}
  before.kolams.insert("k", kolam_of("ann"))
  before.families.insert(("k", "1"), Family { name: "Iyer", number: 1 })

  var after = copy before
  match each(0..3) {
    0 => after.invitations.put((kolam_id, family_id), link_with("new"))
    1 => after.sections.put((kolam_id, free_gap), Holder { family_id })
    else => after.memberships.put((kolam_id, "di"), Membership { family_id })
  }

  expect families_exist(before, after) == (kolam_id == "k" and family_id == "1")

  // Whichever row it was, its family can't go while it stays.
  var without_family = copy after
  without_family.families.remove(("k", "1"))
  expect families_leave_nothing(after, without_family) != (kolam_id == "k" and family_id == "1")
}

test "a family, a choice, a name and a save each need their kolam" {
  var before = State {}
  before.kolams.insert("k", kolam_of("ann"))
  var after = copy before
  match each(0..4) {
    0 => after.families.put(("k", "1"), Family { name: "Iyer", number: 1 })
    1 => after.choices.put(("k", free_gap), :cross)
    2 => after.kolam_names.put(("k", "bo"), "Bo")
    else => after.saves.put(("k", "1"), save_by("bo"))
  }

  var without_kolam = copy after
  without_kolam.kolams.remove("k")
  expect kolams_exist(before, after) and only_has_originals(before, after)
  expect not (kolams_exist(before, without_kolam) and only_has_originals(before, without_kolam))
  expect not kolams_leave_nothing(after, without_kolam)
}

test "choices and sections are only saved for original gaps" {
  var before = State {}
  before.kolams.insert("k", kolam_of("ann"))

  // An original, its copy, a dot, a gap of a larger grid, and numbers that no point has.
  numbers = [(-1, 0), (1, 0), (0, 0), (-3, 0)].map(((x, y)) => Point { x, y }.number())
  key = (Text(each("k", "no such kolam")), each(numbers + [-1, 0, 1024 + free_gap]))
  holder = held_by("1")
  var with_choice = copy before
  with_choice.choices.put(key, :cross)
  expect only_has_originals(before, with_choice) == (key == ("k", free_gap))
  expect is_allowed("ann", current => current.sections.put(key, holder)) == (key == ("k", free_gap))
}

test "a proposal and its ending need their families" {
  var bare = two_families()
  bare.memberships.clear()
  bare.sections.clear()
  bare.invitations.clear()
  var before = copy bare
  family_id = match each("sent by", "needs", "ended") {
    "sent by" => {
      before.proposals.put(sent_key, Proposal { ..sent, parts: [cys_part] })
      "1"
    }
    "needs" => {
      before.proposals.put(sent_key, sent)
      "2"
    }
    else => {
      before.endings.put(("k", "1"), LastProposal { ending: :saved })
      "1"
    }
  }

  var after = copy before
  after.families.remove(("k", family_id))
  expect families_exist(bare, before) and not families_leave_nothing(before, after)
  after.families.clear()
  expect not families_exist(bare, after)
}
