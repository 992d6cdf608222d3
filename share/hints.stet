// Which joins a family is shown, or a detour if there are none.
import ./dead_ends { is_dead_end, open_joins }
import ./drawing { Drawing }
import ./joins { Move, detour, is_join, joins }
import ./loops { count_loops }
import ./points { Point, is_original }

const most_joins_listed = 4

// `listed` are numbered, both in the panel and on the board. `open` has every family's open joins.
pub data Hints { listed: List<Move>, is_detour: Bool, open: List<Move> }

// A family is shown its own best open joins. If it has none, it's shown the others'.
pub fn hints_for(drawing: Drawing, section: [Point]) -> Hints {
  // Whatever is shown as a join is one, and there's always one to show unless none exists.
  claim if result.is_detour {
    result.listed == detour(drawing) and every gap: Point { not joins_at(drawing, gap) }
  } else {
    1 <= result.listed.size <= 4 and every move in result.listed { is_join(drawing, move) }
  }

  // Nobody is led into a dead end while there's a join that leaves fewer loops.
  claim every move in result.listed {
    if not result.is_detour and is_dead_end(drawing.after(move.change)) {
      every other in joins(drawing) { move.loops <= other.loops }
    }
  }

  // A family that has an open join is shown only its own, and the first is its best.
  claim result.open == open_joins(drawing)
  claim every join in result.open {
    if section.has(join.change.gap) {
      not result.is_detour
        and result.listed[0].loops <= join.loops
        and every move in result.listed { section.has(move.change.gap) }
    }
  }

  open = open_joins(drawing)
  if open.is_empty() {
    return Hints { listed: detour(drawing), is_detour: true, open }
  }

  own = open.filter(join => section.has(join.change.gap))
  best = if own.is_empty() { copy open } else { own }
  Hints { listed: best[..min(best.size, most_joins_listed)], is_detour: false, open }
}

pub spec fn joins_at(drawing: Drawing, gap: Point) -> Bool {
  is_original(drawing.grid, gap)
    and count_loops(drawing.after(drawing.flip_at(gap))) < count_loops(drawing)
}
