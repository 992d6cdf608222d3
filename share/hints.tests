import ./dividing { even_sections }
import ./loops { count_by_algebra, random_drawing }
import ./points { originals }

// The counts that this section's joins would leave, lowest first.
fn counts_by_algebra(drawing: Drawing, section: [Point]) -> List<Int> {
  loops = count_by_algebra(drawing)
  counts = section.map(gap => count_by_algebra(drawing.after(drawing.flip_at(gap))))
  counts.filter(count => count < loops).sorted()
}

test "a family is shown its four best joins, or else the others'" (seed: u32) {
  set_time_limit(2m)
  drawing = random_drawing(seed)
  everyones = counts_by_algebra(drawing, originals(drawing.grid))
  for section in even_sections(drawing.grid, 1 + seed % 5) + [[]] {
    (hints, own) = (hints_for(drawing, section), counts_by_algebra(drawing, section))
    expect hints.is_detour == everyones.is_empty()
    expect hints.all_joins.map(join => join.loops) == everyones
    if hints.is_detour { continue }

    best = if own.is_empty() { copy everyones } else { copy own }
    expect hints.listed.map(join => join.loops) == best[..min(best.size, 4)]
    expect Set.of(hints.listed.map(join => join.change.gap)).size == hints.listed.size
    for join in hints.listed {
      expect count_by_algebra(drawing.after(join.change)) == join.loops
      expect section.has(join.change.gap) == not own.is_empty()
    }
  }
}
