// Keeping the families out of a dead end, when there's a better join to make.
import ./drawing { Drawing }
import ./joins { joins }
import ./loops { count_loops }

pub fn is_dead_end(drawing: Drawing) -> Bool {
  count_loops(drawing) > 1 and joins(drawing).is_empty()
}
