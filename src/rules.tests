// These break each rule about proposals and taking back on purpose, as state.tests does the others.
import ../share/drawing { Change }
import ../share/outcome { Outcome }
import ../share/points { Point, at }
import ../share/proposing { outcome_of }
import ./state { Holder, LastProposal, Part, broken_rule, save_by, two_families }

const bo = Delegate { user_id: "bo", family_id: "1" }
const cy = Delegate { user_id: "cy", family_id: "2" }
const bos_part = Part { change: Change { gap: at(-1, -2), choice: :cross }, family_id: "1" }
const cys_part = Part { change: Change { gap: at(-1, 2), choice: :cross }, family_id: "2" }

// Bo proposes that each family cross its gap, which takes 9 loops to 5. It awaits Cy.
const sent = Proposal { sender: bo, aim: :fewer_loops, parts: [bos_part, cys_part], agreed: [bo] }
const sent_key: (Text, Text) = ("k", "p")

fn with_open(proposal: Proposal = sent) -> State {
  var db = two_families()
  db.proposals.insert(sent_key, proposal)
  db
}

fn entry_for(proposal: Proposal, last: Delegate = cy) -> Save {
  Save {
    ..save_by("bo"),
    changes: proposal.changes(),
    outcome: Outcome { before: 9, after: 9 - 2 * proposal.parts.size },
    proposal_id: sent_key.1,
    agreed: (proposal.agreed + [last]).map(it => Agreement {
      user_id: it.user_id,
      family: "{it.user_id}'s",
    }),
  }
}

fn save(edit db: State, entry: Save) {
  for change in entry.changes { db.choices.put(("k", change.gap.number()), change.choice) }
  db.saves.put(("k", "2"), entry)
  db.proposals.remove(sent_key)
}

test "another family's gap only changes by a proposal that has that change and its agreement" {
  rule = "a gap only changes if its family saves that or agrees to it"
  expect broken_rule("cy", before: with_open(), db => save(edit db, entry_for(sent))) is none

  turning = Part { ..bos_part, change: Change { ..bos_part.change, choice: :turn } }
  for other in [
    Proposal { ..sent, agreed: [] },
    Proposal { ..sent, parts: [cys_part] },
    Proposal { ..sent, parts: [turning, cys_part] },
  ] {
    expect broken_rule("cy", before: with_open(other), db => save(edit db, entry_for(sent))) == rule
  }

  // Cy's family hasn't agreed.
  entry = entry_for(sent, last: bo)
  expect broken_rule("bo", before: with_open(), db => save(edit db, entry)) == rule
}

test "a proposal is saved whole and once" {
  rule = "a proposal is saved whole and once, by its last agreement"
  half = entry_for(Proposal { ..sent, parts: [each(bos_part, cys_part)] })
  expect broken_rule("cy", before: with_open(), db => save(edit db, half)) == rule

  // Nor can the half that Bo agreed to pass for Cy's own save.
  expect broken_rule("cy", before: with_open(), db => {
    save(edit db, Save { ..save_by("cy", "cy"), changes: [bos_part.change] })
  }) == rule

  only_cys = Proposal { ..sent, parts: [cys_part], agreed: [] }
  var left_open = with_open(only_cys)
  save(edit left_open, entry_for(only_cys))
  expect saves_whole_proposals(with_open(only_cys), left_open, "cy")
  left_open.proposals.put(sent_key, only_cys)
  expect not saves_whole_proposals(with_open(only_cys), left_open, "cy")
}

test "a proposal that's saved lowers the count" {
  turning = Part { ..cys_part, change: Change { ..cys_part.change, choice: :turn } }
  proposal = Proposal { ..sent, parts: [turning], agreed: [] }
  var before = with_open(proposal)
  before.choices.put(("k", turning.change.gap.number()), :cross)
  entry = Save { ..entry_for(proposal), outcome: Outcome { before: 7, after: 9 } }
  expect broken_rule("cy", before: before, db => save(edit db, entry))
    == "a proposal is saved whole and once, by its last agreement"
}

test "a proposal's entry names its real sender, and who really agreed" {
  real = entry_for(sent)
  for false_entry in [
    Save { ..real, user_id: "cy" },
    Save { ..real, family: "cy's" },
    Save { ..real, family_id: "2" },
    Save { ..real, agreed: real.agreed[1..] },
    Save { ..real, agreed: [Agreement { user_id: "di", family: "bo's" }, real.agreed[1]] },
    Save { ..real, agreed: [real.agreed[0], Agreement { user_id: "cy", family: "bo's" }] },
    Save { ..real, proposal_id: none },
    Save { ..real, proposal_id: "another" },
  ] {
    expect broken_rule("cy", before: with_open(), db => save(edit db, false_entry))
      == "an entry has the real family, time, changes and counts"
  }

  by_another = entry_for(sent, last: Delegate { ..cy, user_id: "di" })
  expect broken_rule("cy", before: with_open(), db => save(edit db, by_another))
    == "the history says who saved, and is never rewritten"
}

test "people send and agree only for their own family, and a proposal is never edited" {
  rule = "people send and agree only for their own family, and a proposal is never edited"
  expect broken_rule("bo", db => db.proposals.put(sent_key, sent)) is none
  expect broken_rule(each("ann", "cy"), db => db.proposals.put(sent_key, sent)) == rule
  for forged in [cy, Delegate { ..bo, family_id: "2" }] {
    proposal = Proposal { ..sent, agreed: [bo, forged] }
    expect broken_rule("bo", db => db.proposals.put(sent_key, proposal)) == rule
    expect broken_rule("bo", before: with_open(), db => db.proposals.put(sent_key, proposal))
      == rule
  }

  agreed = Proposal { ..sent, agreed: [bo, cy] }
  expect broken_rule("cy", before: with_open(), db => db.proposals.put(sent_key, agreed)) is none
  for edited in [
    Proposal { ..agreed, parts: [bos_part] },
    Proposal { ..agreed, aim: :one_line },
    Proposal { ..agreed, sender: cy },
    Proposal { ..agreed, agreed: [cy] },
  ] {
    expect broken_rule("cy", before: with_open(), db => db.proposals.put(sent_key, edited)) == rule
  }
}

test "a proposal can't stay open once it's spoiled" {
  rule = "a proposal lapses as soon as it's spoiled"
  gap_key = (Text("k"), cys_part.change.gap.number())
  expect broken_rule("ann", before: with_open(), db => db.sections.remove(gap_key)) == rule
  expect broken_rule("ann", before: with_open(), db => {
    db.sections.put(gap_key, Holder { family_id: "1", found: :turn })
  }) == rule

  var without_bo = with_open()
  without_bo.memberships.remove(("k", "bo"))
  expect not leaves_no_spoiled_proposal(with_open(), without_bo, "ann")
  expect leaves_no_spoiled_proposal(with_open(), without_bo, "bo")

  // Cy saves a cross, which only the first of these can outlast.
  unharmed = Proposal { ..sent, parts: [bos_part] }
  for proposal in [
    unharmed,
    sent,
    Proposal { ..unharmed, aim: :one_line },
    Proposal { ..sent, parts: [] },
  ] {
    refusal = broken_rule("cy", before: with_open(proposal), db => {
      db.choices.put(gap_key, :cross)
      db.saves.put(("k", "2"), save_by("cy", "cy"))
    })

    expect if proposal == unharmed { refusal is none } else { refusal == rule }
  }
}

test "a proposal and its ending need their families" {
  var bare = two_families()
  bare.memberships.clear()
  bare.sections.clear()
  bare.invitations.clear()
  var before = copy bare
  family_id = match each("sent by", "needs", "ended") {
    "sent by" => {
      before.proposals.put(sent_key, Proposal { ..sent, parts: [cys_part] })
      "1"
    }
    "needs" => {
      before.proposals.put(sent_key, sent)
      "2"
    }
    else => {
      before.endings.put(("k", "1"), LastProposal { ending: :saved })
      "1"
    }
  }

  var after = copy before
  after.families.remove(("k", family_id))
  expect families_exist(bare, before) and not families_leave_nothing(before, after)
  after.families.clear()
  expect not families_exist(bare, after)
}

const bos_gaps: List<Point> = [at(-1, -2), at(-2, -1), at(0, -1)]

// Bo's family has crossed three gaps, and entry 1 has the first two.
fn with_crosses(family_id: Text? = "1") -> State {
  var db = two_families()
  for gap in bos_gaps {
    db.sections.put(("k", gap.number()), Holder { family_id: "1", found: :turn })
    db.choices.put(("k", gap.number()), :cross)
  }

  changes = bos_gaps[..2].map(gap => Change { gap, choice: :cross })
  db.saves.put(("k", "1"), Save { ..save_by("bo"), changes, family_id })
  db
}

// The rule that stops Bo from flipping these gaps, and saying that it took back entry `id`.
fn taking_back(before: State, gaps: [Point], id: Str = "1") -> Text? {
  drawing = before.drawing("k", before.kolams.get("k")?.grid else panic("it's there"))
  changes = gaps.map(gap => drawing.flip_at(gap))
  entry = Save { ..save_by("bo"), changes, outcome: outcome_of(drawing, changes), took_back: id }
  broken_rule("bo", before: before, db => save(edit db, entry))
}

test "a save is taken back whole, and only by its family" {
  rule = "a save is taken back whole, and only by its family"
  expect taking_back(with_crosses(), bos_gaps[..2]) is none
  expect taking_back(with_crosses(), bos_gaps[..1]) == rule
  expect taking_back(with_crosses(), bos_gaps) == rule
  expect taking_back(with_crosses(), bos_gaps[..2], id: "another") == rule
  expect taking_back(with_crosses(family_id: "2"), bos_gaps[..2]) == rule
  expect taking_back(with_crosses(family_id: none), bos_gaps[..2]) == rule

  // A gap that's already as it was has to be left alone.
  var half_back = with_crosses()
  half_back.choices.put(("k", bos_gaps[1].number()), :turn)
  expect taking_back(half_back, bos_gaps[..1]) is none
  expect taking_back(half_back, bos_gaps[..2]) == rule
}
