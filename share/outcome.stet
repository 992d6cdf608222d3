// What changes do to the count, and whether a save may go ahead because of that.
import ./drawing { Change, Drawing }
import ./loops { count_loops }

pub type LoopCount = Int where 1 <= it <= 900

pub data Outcome { before: LoopCount, after: LoopCount }

pub fn outcome_of(saved: Drawing, changes: [Change]) -> Outcome {
  Outcome { before: count_loops(saved), after: count_loops(saved.after_all(changes)) }
}

// `shown` is what the screen said that the changes would do, and `actual` is what they do now.
// Those can differ, since a change in one section may reroute the line through all the others.
pub fn outcome_refusal(shown: Outcome, actual: Outcome) -> Text? {
  // A join that's accepted still joins, nobody adds more loops than they meant to, and a finished
  // line stays whole.
  claim if result is none {
    (shown.after >= shown.before or actual.after < actual.before)
      and actual.after - actual.before <= max(shown.after - shown.before, 0)
      and (actual.before > 1 or actual.after == 1)
  }

  // A save that lowers the count is never refused. Nor is one from a screen that's up to date,
  // unless it would break the line.
  claim if actual.after < actual.before { result is none }
  claim if actual == shown and (actual.before > 1 or actual.after == 1) { result is none }

  if actual.before == 1 and actual.after > 1 {
    return "The kolam is one line now, and these changes would break it."
  }

  if actual.after - actual.before <= max(shown.after - shown.before, -1) { return none }
  "Someone else has just saved, so your changes would now take the loops from {actual.before} to {actual.after}. Have another look before you save."
}

// The refusal that a screen can foresee. It can't know of a save that it hasn't heard of yet, so it
// takes what it shows for what will happen.
pub fn foreseen_refusal(shown: Outcome) -> Text? { outcome_refusal(shown, shown) }
