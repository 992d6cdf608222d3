// Going back through a kolam's history.
import ./drawing { Change, Drawing, choice_after, is_difference, is_settled_by_originals }
import ./points { Point, is_original }

// The history shows this many saves at first, and as many more each time that it's asked to.
pub const saves_at_a_time = 200

// Takes back the latest saves, whose changes are given newest first.
pub fn rewound(drawing: Drawing, saves: [List<Change>]) -> Drawing {
  // Whatever the kolam went through, this gives it as it was before those saves.
  claim every stages: List<Drawing> {
    if is_history(stages, saves) and stages[0] == drawing { result == stages[saves.size] }
  }

  var earlier = copy drawing
  for done, changes in saves {
    invariant every stages: List<Drawing> {
      if is_history(stages, saves) and stages[0] == drawing { earlier == stages[done] }
    }

    earlier = taken_back(earlier, changes)
  }

  earlier
}

// What it takes to put back the gaps that one save changed, whatever has been saved since. Each had
// the other choice before it.
pub fn left_to_take_back(drawing: Drawing, saved: [Change]) -> List<Change> {
  saved.filter(it => drawing.choice_at(it.gap) == it.choice).map(it => drawing.flip_at(it.gap))
}

// Newest first, each save has the changes between a stage and the one before it.
pub spec fn is_history(stages: [Drawing], saves: [List<Change>]) -> Bool {
  stages.size == saves.size + 1
    and every i, changes in saves { is_difference(changes, stages[i + 1], stages[i]) }
}

fn taken_back(drawing: Drawing, changes: [Change]) -> Drawing {
  claim every earlier: Drawing {
    if is_difference(changes, earlier, drawing) { result == earlier }
  }

  var undone = copy drawing
  for done, change in changes {
    invariant undone.grid == drawing.grid
    invariant every earlier: Drawing {
      if is_difference(changes, earlier, drawing) {
        every gap: Point {
          if is_original(drawing.grid, gap) {
            undone.choice_at(gap)
              == if any i in 0..done { changes[i].gap == gap } {
                earlier.choice_at(gap)
              } else {
                drawing.choice_at(gap)
              }
          }
        }
      }
    }

    undone.choose(Change { gap: change.gap, choice: change.choice.other() })
  }

  prove every earlier: Drawing {
    if is_difference(changes, earlier, drawing) { undone == earlier }
  } by {
    is_settled_by_originals(undone, earlier)
  }

  undone
}
