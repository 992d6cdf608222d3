// Keeping the families out of a dead end, when there's a better join to make.
import ./drawing { Drawing }
import ./joins { Move, joins }
import ./loops { Tracks, count_loops, count_on_tracks }
import ./points { Point, is_original, originals }

// The claims go by this, but it's too slow to ask about every join.
pub fn is_dead_end(drawing: Drawing) -> Bool {
  count_loops(drawing) > 1 and joins(drawing).is_empty()
}

// The joins that may be suggested, best first. One that leads to a dead end is left out unless it's
// among the best. Taking back a detour's step is such a join.
pub fn open_joins(drawing: Drawing) -> List<Move> {
  claim every join in result { joins(drawing).has(join) }
  claim every join in joins(drawing) {
    result.has(join)
      == (join.loops == joins(drawing)[0].loops or not is_dead_end(drawing.after(join.change)))
  }

  claim result.is_empty() == joins(drawing).is_empty()
  claim every i in 0..result.size {
    every j in i..result.size { result[i].loops <= result[j].loops }
  }

  all_joins = joins(drawing)
  best = all_joins.first() else return []
  tracks = Tracks(drawing.grid)

  // A join usually still is one after another has been made, so those gaps are tried first.
  gaps = originals(drawing.grid).sorted_by(gap => not all_joins.any(it => it.change.gap == gap))
  prove every gap: Point { gaps.has(gap) == is_original(drawing.grid, gap) }
  all_joins.filter(join => {
    join.loops == best.loops or not is_dead_end_on_tracks(drawing.after(join.change), tracks, gaps)
  })
}

// Tries `gaps` in their order, and stops at the first that's a join.
fn is_dead_end_on_tracks(drawing: Drawing, tracks: Tracks, gaps: [Point]) -> Bool {
  proved require tracks.grid == drawing.grid
  proved require every gap: Point { gaps.has(gap) == is_original(drawing.grid, gap) }
  claim same as is_dead_end

  loops = count_on_tracks(drawing, tracks)
  prove loops == count_loops(drawing)
  if loops <= 1 { return false }
  spec found = joins(drawing)
  prove every join in found { join.change == drawing.flip_at(join.change.gap) }
  for done, gap in gaps {
    invariant every join in found { not gaps[..done].has(join.change.gap) }

    left = count_on_tracks(drawing.after(drawing.flip_at(gap)), tracks)
    prove left == count_loops(drawing.after(drawing.flip_at(gap)))
    if left < loops { return false }
    prove every join in found { join.change != drawing.flip_at(gap) }
  }

  true
}
