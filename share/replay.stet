// Going back through a kolam's history: rewinding the replay, and taking back one save.
import ./drawing {
  Change, Drawing, choice_after, is_changed_by_all, is_difference, is_settled_by_originals,
}
import ./points { Point, is_original, original, originals }

// The history shows this many saves at first, and as many more each time that it's asked to.
pub const saves_at_a_time = 200

// The drawing as it was before its latest saves, whose changes are given newest first.
pub fn rewound(drawing: Drawing, saves: [List<Change>]) -> Drawing {
  // Whatever the kolam went through, this gives it as it was before those saves.
  claim every stages: List<Drawing> {
    if is_history(stages, saves) and stages[0] == drawing { result == stages[saves.size] }
  }

  var earlier = copy drawing
  for done, changes in saves {
    invariant every stages: List<Drawing> {
      if is_history(stages, saves) and stages[0] == drawing { earlier == stages[done] }
    }

    earlier = before_save(earlier, changes)
  }

  earlier
}

// What it takes to put back the gaps that one save changed, whatever has been saved since. Each had
// the other choice before it.
pub fn left_to_take_back(drawing: Drawing, saved: [Change]) -> List<Change> {
  claim result.is_empty() == saved.all(it => drawing.choice_at(it.gap) != it.choice)
  claim if saved.all(it => is_original(drawing.grid, it.gap)) {
    reverses(drawing, drawing.after_all(result), saved)
  }

  left =
    saved.filter(it => drawing.choice_at(it.gap) == it.choice).map(it => drawing.flip_at(it.gap))
  proof if saved.all(it => is_original(drawing.grid, it.gap)) {
    flips_reverse(drawing, drawing.after_all(left), saved, left)
  }

  left
}

// Just the saved changes that still show are reversed, with their copies.
pub spec fn reverses(was: Drawing, now: Drawing, saved: [Change]) -> Bool {
  // The rule about taking back needs this, and is slow to find it.
  claim if result {
    originals(was.grid).all(gap => {
      was.choice_at(gap) == now.choice_at(gap)
        or saved.any(it => it.gap == gap and it.choice == was.choice_at(gap))
    })
  }

  now.grid == was.grid and every point: Point {
    (now.choice_at(point) != was.choice_at(point)) == any it in saved {
      it.gap == original(was.grid.symmetry, point) and it.choice == was.choice_at(point)
    }
  }
}

proof fn flips_reverse(was: Drawing, now: Drawing, saved: [Change], flips: [Change]) {
  require is_changed_by_all(was, now, flips) and are_flips(was, flips)
  require every flip in flips {
    any it in saved { it.gap == flip.gap and it.choice == was.choice_at(it.gap) }
  }

  require every it in saved {
    if it.choice == was.choice_at(it.gap) { has_gap(flips, it.gap) }
  }

  claim reverses(was, now, saved)

  prove every point: Point {
    (now.choice_at(point) != was.choice_at(point))
        == has_gap(flips, original(was.grid.symmetry, point))
      and was.choice_at(original(was.grid.symmetry, point)) == was.choice_at(point)
  } by {
    flips_at(was, flips, point)
  }
}

spec fn are_flips(drawing: Drawing, changes: [Change]) -> Bool {
  every it in changes {
    is_original(drawing.grid, it.gap) and it.choice != drawing.choice_at(it.gap)
  }
}

spec fn has_gap(changes: [Change], gap: Point) -> Bool {
  any it in changes { it.gap == gap }
}

proof fn flips_at(drawing: Drawing, flips: [Change], point: Point) {
  require are_flips(drawing, flips)
  claim (choice_after(drawing, flips, point) != drawing.choice_at(point))
    == has_gap(flips, original(drawing.grid.symmetry, point))
  claim drawing.choice_at(original(drawing.grid.symmetry, point)) == drawing.choice_at(point)

  if flips.size > 0 { flips_at(drawing, flips[..flips.size - 1], point) }
}

// Each gap that a save changed is then as it was just before that save, and no other gap changes.
pub proof fn puts_back(
  was: Drawing,
  now: Drawing,
  saved: [Change],
  before: Drawing,
  after: Drawing,
) {
  require before.grid == was.grid
    and is_difference(saved, before, after)
    and reverses(was, now, saved)
  claim every point: Point {
    now.choice_at(point)
      == if before.choice_at(point) != after.choice_at(point) {
        before.choice_at(point)
      } else {
        was.choice_at(point)
      }
  }

  // So doing it again would find nothing left.
  claim every it in saved { now.choice_at(it.gap) != it.choice }

  prove every point: Point {
    gap = original(was.grid.symmetry, point)
    before.choice_at(gap) == before.choice_at(point)
      and after.choice_at(gap) == after.choice_at(point)
      and (before.choice_at(gap) == after.choice_at(gap) or originals(was.grid).has(gap))
  }
}

// Newest first, each save has the changes between a stage and the one before it.
pub spec fn is_history(stages: [Drawing], saves: [List<Change>]) -> Bool {
  stages.size == saves.size + 1
    and every i, changes in saves { is_difference(changes, stages[i + 1], stages[i]) }
}

// One step of the rewinding, where `changes` are those of the save that led to this drawing.
fn before_save(drawing: Drawing, changes: [Change]) -> Drawing {
  claim every earlier: Drawing {
    if is_difference(changes, earlier, drawing) { result == earlier }
  }

  var undone = copy drawing
  for done, change in changes {
    invariant undone.grid == drawing.grid
    invariant every earlier: Drawing {
      if is_difference(changes, earlier, drawing) {
        every gap: Point {
          if is_original(drawing.grid, gap) {
            undone.choice_at(gap)
              == if any i in 0..done { changes[i].gap == gap } {
                earlier.choice_at(gap)
              } else {
                drawing.choice_at(gap)
              }
          }
        }
      }
    }

    undone.choose(Change { gap: change.gap, choice: change.choice.other() })
  }

  prove every earlier: Drawing {
    if is_difference(changes, earlier, drawing) { undone == earlier }
  } by {
    is_settled_by_originals(undone, earlier)
  }

  undone
}
