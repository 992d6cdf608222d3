// Rows that are made by hand, for tests that need a State and no server.

pub fn kolam_of(organizer_id: Str) -> Kolam {
  grid = Grid { shape: :rectangle, columns: 3, rows: 3, symmetry: :mirror }
  Kolam { title: "Pongal", organizer_id, grid }
}

// The number of the one gap that this member's family has.
pub fn gap_of(member: Str) -> Int {
  Point { x: -1, y: if member == "bo" { -2 } else { 2 } }.number()
}

pub fn held_by(family_id: Str, found: Choice? = :turn) -> Holder { Holder { family_id, found } }

pub fn link_with(code: Str, owner: Str = "ann") -> Private<Invitation> {
  Private(owner, Invitation { code })
}

pub fn joined_by(user_id: Str, family_id: Str, code: Str) -> Membership {
  Membership { family_id, link: link_with(code, user_id) }
}

// The entry for crossing one of those gaps, which joins two pairs of rings.
pub fn save_by(user_id: Str, holder: Str = "bo") -> Save {
  gap = Point.numbered(gap_of(holder)) else panic("it's a point's number")
  Save {
    user_id,
    family: "{holder}'s",
    at: Moment.epoch(),
    changes: [Change { gap, choice: :cross }],
    outcome: Outcome { before: 9, after: 7 },
    family_id: if holder == "bo" { "1" } else { "2" },
  }
}

// Ann organizes one kolam, with Bo in family 1 and Cy in family 2.
pub fn two_families() -> State {
  var before = State {}
  before.kolams.insert("k", kolam_of("ann"))
  for number, member in ["bo", "cy"] {
    before.families.insert(("k", "{number + 1}"), Family { name: "{member}'s", number: number + 1 })
    before.sections.insert(("k", gap_of(member)), held_by("{number + 1}"))
    before.invitations.insert(("k", "{number + 1}"), link_with("code {number + 1}"))
    before.memberships.insert(("k", member), joined_by(member, "{number + 1}", "code {number + 1}"))
  }

  for person in ["ann", "bo", "cy"] { before.kolam_names.insert(("k", person), person) }
  before.saves.insert(("k", "1"), save_by("bo"))
  before
}
