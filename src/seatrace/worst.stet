// Chooses the loops that are most worth the coach's time.
import ../../seat_race { Contradiction }

pub type LoopCount = Int where it >= 1

// The loops to print, in order, and how many others there are.
pub data Shortlist { shown: List<Contradiction>, left_out: Int }

// Worst first. Loops that are equally bad stay in the order given.
pub fn shortlist(found: [Contradiction], limit: LoopCount) -> Shortlist {
  var shown = copy found
  shown.sort_with((one, other) => is_worse(one, other))
  shown.truncate(limit)
  Shortlist { shown, left_out: found.size - shown.size }
}

// Whether it's out by more for each comparison. Multiplying across avoids a division's rounding.
fn is_worse(one: Contradiction, other: Contradiction) -> Bool {
  i128(one.disagreement().units) * other.steps.size
    > i128(other.disagreement().units) * one.steps.size
}
