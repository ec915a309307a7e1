// Chooses the loops that are most worth the coach's time.
import ./agreement { Agreement }
import ../contradictions
import ../coverage { Coverage }
import ../loops { total_margin }
import ../../seat_race { Comparison, Contradiction, Tolerance }

pub type LoopCount = Int where it >= 1

pub data Shortlist {
  worst: List<Contradiction>,
  added: List<Contradiction> = [],  // These follow the worst, so that no contradiction is hidden.
  left_out: Int,
}

// Whether it's out by more for each comparison.
spec fn is_worse(one: Contradiction, other: Contradiction) -> Bool {
  total_margin(one.steps) * other.steps.size > total_margin(other.steps) * one.steps.size
}

// Whether `order` has each loop's position once: worst first, and equally bad ones as they came.
spec fn is_worst_first(order: [Size], found: [Contradiction]) -> Bool {
  order.size == found.size
    and (every at in order { at < found.size })
    and (every at in 0..found.size { order.has(at) })
    and every later in 0..order.size {
      every earlier in 0..later {
        one = order[earlier]
        other = order[later]
        is_worse(found[one], found[other])
          or (one < other and not is_worse(found[other], found[one]))
      }
    }
}

// `found` has to hide none of the loops of these comparisons that disagree.
pub fn shortlist(
  found: [Contradiction],
  limit: LoopCount,
  comparisons: [Comparison],
  tolerance: Tolerance,
) -> Shortlist {
  require found.all(contradiction => contradiction.steps.size > 0)
  claim result.worst.size == min(limit, found.size)
  claim result.worst.size + result.added.size + result.left_out == found.size
  claim any order: List<Size> {
    is_worst_first(order, found) and every at, shown in result.worst { shown == found[order[at]] }
  }

  // None of the first loops takes the place of a worse one.
  claim every other in found {
    result.worst.has(other) or every shown in result.worst { not is_worse(other, shown) }
  }

  claim every added in result.added { found.has(added) }

  // This one is checked on every call.
  claim contradictions.hide_none(result.worst + result.added, comparisons, tolerance)

  ordered = worst_first(found).map(at => found[at])
  worst = ordered.first_items(limit)
  added = loops_to_add(ordered, worst.size, comparisons, tolerance).map(at => ordered[at])
  unreported = Coverage(worst + added).uncovered(comparisons)
  if not loops.all_agree(loops.both_ways(unreported), tolerance) {
    panic("the added loops leave none hidden")
  }

  Shortlist { worst, added, left_out: found.size - worst.size - added.size }
}

// Returns the positions of the later loops that have to be shown with the first `count`, so that
// none is hidden. Starting from the last, each is left out if the rest can do without it.
fn loops_to_add(
  ordered: [Contradiction],
  count: Size,
  comparisons: [Comparison],
  tolerance: Tolerance,
) -> List<Size> {
  var named = Coverage(ordered), unreported = Agreement(comparisons, tolerance)
  if not unreported.admit(named.uncovered(comparisons)) {
    panic("all the loops together hide none")
  }

  var needed = List<Size>()
  for at in reverse count..ordered.size {
    if unreported.admit(ordered[at].steps.filter(step => named.loop_count(step) == 1)) {
      named.remove(ordered[at])
    } else {
      needed.push(at)
    }
  }

  needed.reversed()
}

fn worst_first(found: [Contradiction]) -> List<Size> {
  require found.all(contradiction => contradiction.steps.size > 0)
  claim is_worst_first(result, found)

  var severities = List.filled_by(found.size, at => severity_of(found[at], at))
  severities.sort_with(comes_before)
  severities.map(severity => severity.position)
}

// What a loop is out by in microseconds, its number of comparisons and where it came.
data Severity { error: Int, size: Size, position: Size } where size > 0

fn severity_of(contradiction: Contradiction, position: Size) -> Severity {
  require contradiction.steps.size > 0
  claim result.error == total_margin(contradiction.steps)

  Severity { error: contradiction.disagreement().units, size: contradiction.steps.size, position }
}

// Multiplying across avoids a division's rounding.
fn comes_before(one: Severity, other: Severity) -> Bool {
  lead = i128(one.error) * other.size - i128(other.error) * one.size
  lead > 0 or (lead == 0 and one.position < other.position)
}
