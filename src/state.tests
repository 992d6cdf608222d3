// These tests break each rule in `State.rules` on purpose. The mutations never do, so nothing else
// would notice if a rule were weakened or removed.

fn kolam_of(organizer_id: Str) -> Kolam {
  grid = Grid { shape: :rectangle, columns: 3, rows: 3, symmetry: :mirror }
  Kolam { title: "Pongal", organizer_id, grid }
}

// Returns whether the rules let `user_id` make this edit, starting from a State in which Ann
// organizes one kolam.
fn is_allowed(user_id: Str, role: Int = 0, make_edit: fn(edit State)) -> Bool {
  var before = State {}
  before.kolams.insert("k", kolam_of("ann"))
  var after = copy before, tx = saved_state.fake_tx(user_id, Moment.epoch(), role)
  make_edit(edit after)
  saved_state.run_rules(before, after, edit tx)
  tx.broken_rule is none  // It's an Error, whose text() is the rule's message, or else its name.
}

test "only staff can set someone else's name" {
  expect is_allowed("ann", current => current.names.put("ann", "Ann"))
  expect not is_allowed("bo", current => current.names.put("ann", "Ann"))
  expect is_allowed("bo", Role.staff.rank(), current => current.names.put("ann", "Ann"))
}

test "only its organizer can change a kolam" {
  expect is_allowed("ann", current => current.kolams.remove("k"))
  expect not is_allowed("bo", current => current.kolams.remove("k"))
  expect not is_allowed("bo", current => current.kolams.put("k", kolam_of("bo")))
  expect not is_allowed("bo", current => current.kolams.put("new", kolam_of("ann")))
}
