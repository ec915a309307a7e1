// A growing set of comparisons among which no loop disagrees. Like `loops.all_agree`, it has a
// deficit for each rower that explains every step, but it keeps them from one question to the next.
import ../loops { Tolerance }
import ../numbering { Arc, Numbering }
import ../swaps { Comparison }

pub type Agreement {
  tolerance: Tolerance,
  numbers: Numbering,
  deficits: List<i128>,
  outgoing: List<List<Arc>>,
}

// It starts empty, and may then be offered any of the comparisons in `evidence`.
pub fn Agreement.new(evidence: [Comparison], tolerance: Tolerance) -> Agreement {
  numbers = Numbering.by_name(evidence)
  deficits = List<i128>.filled(numbers.rower_count(), 0)
  outgoing = List.filled(numbers.rower_count(), List<Arc>())
  Agreement { tolerance, numbers, deficits, outgoing }
}

// Adds all of the comparisons and returns true, or adds none if a loop would then disagree.
pub fn Agreement.admit(edit self, comparisons: [Comparison]) -> Bool {
  arcs = @numbers.arcs(loops.both_ways(comparisons), @tolerance)
  for at, arc in arcs {
    raises = @raises_for(arc) else {
      // The deficits stay as they are, since they explain the steps that are left too.
      for added in arcs[..at] { _ = @outgoing[added.from].pop() }
      return false
    }

    for rower, raise in raises { @deficits[rower] += raise }
    @outgoing[arc.from].push(arc)
  }

  true
}

// How much the rival's deficit has to rise to explain the step, if its rower has this deficit. It's
// at most 0 if it already does.
fn Agreement.shortfall(self, arc: Arc, deficit: i128) -> i128 {
  deficit + arc.excess - @deficits[arc.to]
}

// How far deficits have to rise to explain a new step too. A raise can only shrink as it's passed
// on, so the largest is settled first, as in Dijkstra's algorithm. Returns none if one comes back
// to the step's own rower, which means that the step closes a loop that disagrees.
fn Agreement.raises_for(self, arc: Arc) -> Map<Size, i128>? {
  var raises = Map<Size, i128>(), waiting = Heap<(i128, Size)>()
  first_raise = @shortfall(arc, @deficits[arc.from])
  if first_raise > 0 { waiting.push((first_raise, arc.to), is_larger) }
  while waiting.pop(is_larger) is some((raise, rower)) {
    if rower == arc.from { return none }
    if raises.has(rower) { continue }

    raises[rower] = raise
    raised = @deficits[rower] + raise
    for next in @outgoing[rower] {
      passed_on = @shortfall(next, raised)
      if passed_on > 0 { waiting.push((passed_on, next.to), is_larger) }
    }
  }

  raises
}

fn is_larger(one: (i128, Size), other: (i128, Size)) -> Bool { one.0 > other.0 }
