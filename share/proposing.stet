// Whether a proposal may be sent, and what it has to go on doing.
import ./outcome { Outcome }
import ./points { Point }

// What a proposal was sent to do.
pub type Aim = fewer_loops | one_line

pub fn aim_of(outcome: Outcome) -> Aim {
  if outcome.before == 1 { :one_line } else { :fewer_loops }
}

pub fn Aim.is_met_by(self, outcome: Outcome) -> Bool {
  match self {
    :fewer_loops => outcome.after < outcome.before
    :one_line => outcome.before == 1 and outcome.after == 1
  }
}

// Why a proposal ended without anyone ending it.
pub type Lapse =
  | family_removed
  | member_removed
  | changed_hands(Point)
  | altered(Point)
  | missed_aim(Aim, Outcome)

// `holders` has the family whose section each change is in, and `family_id` is the sender's.
pub fn proposal_refusal(
  family_id: Str,
  has_one_open: Bool,
  holders: [Text?],
  outcome: Outcome,
) -> Text? {
  claim (result is none)
    == (not has_one_open
      and (every holder in holders { holder is not none })
      and (any holder in holders { holder != family_id })
      and (outcome.after < outcome.before or (outcome.before == 1 and outcome.after == 1)))

  if has_one_open {
    return "Your family already has an open proposal. End that one first."
  }

  if holders.is_empty() { return "A proposal has to change a gap of another family's." }
  if holders.any(it => it is none) { return "One of these gaps is in nobody's section." }
  if holders.all(it => it == family_id) {
    return "These changes need no other family, so you can simply save them."
  }

  if aim_of(outcome).is_met_by(outcome) { return none }
  if outcome.before == 1 {
    return "The kolam is one line now, and these changes would break it."
  }

  "A proposal has to leave fewer than {outcome.before} loops, and this leaves {outcome.after}."
}
