// Says what it means for a loop of comparisons to disagree, and whether any loop does.
//
// A step is a comparison read in one direction, from its rower to its rival. Around a loop, the
// steps' margins should add up to 0.
import ./swaps { Comparison }
import ./units { Seconds }

// How far one comparison may be off, in seconds per 1000 m. A loop is allowed that for each step.
// This is what a coach may set. A dispute can need more, so the functions here take any Seconds.
pub type Tolerance = Seconds where 0 <= it <= 86_400

pub spec fn is_step_of(step: Comparison, comparisons: [Comparison]) -> Bool {
  opaque
  any comparison in comparisons { step.retells(comparison) }
}

pub spec fn is_made_of(steps: [Comparison], comparisons: [Comparison]) -> Bool {
  every step in steps { is_step_of(step, comparisons) }
}

// Each comparison, followed by itself flipped.
pub fn both_ways(comparisons: [Comparison]) -> List<Comparison> {
  claim every step: Comparison { result.has(step) == is_step_of(step, comparisons) }

  comparisons.flat_map(comparison => [comparison, comparison.flipped()])
}

pub spec fn is_chain(steps: [Comparison]) -> Bool {
  steps.size > 0 and every at in 1..steps.size { steps[at - 1].rival == steps[at].rower }
}

// Half of the swing over 1000 m, rounded down to whole microseconds.
spec fn floored_margin(step: Comparison) -> Int {
  (step.swing.units * (1000 / 2)).floor_div(step.distance)
}

pub spec fn total_margin(steps: [Comparison]) -> Int { steps.sum(step => floored_margin(step)) }

// Whether the steps lead back to the first rower, and make them faster than themselves by more than
// the tolerance explains.
pub spec fn disagrees(steps: [Comparison], tolerance: Seconds) -> Bool {
  is_chain(steps)
    and steps[steps.size - 1].rival == steps[0].rower
    and total_margin(steps) > steps.size * tolerance.units
}

pub spec fn has_bad_loop(comparisons: [Comparison], tolerance: Seconds) -> Bool {
  any path: List<Comparison> { disagrees(path, tolerance) and is_made_of(path, comparisons) }
}

pub fn is_disagreeing(steps: [Comparison], tolerance: Seconds) -> Bool {
  claim result == disagrees(steps, tolerance)

  var rower = (steps.last() else return false).rival, total = 0
  for at, step in steps {
    invariant rower == steps[if at == 0 { steps.size - 1 } else { at - 1 }].rival
    invariant total == total_margin(steps[..at]) - at * tolerance.units
    invariant at == 0 or (is_chain(steps[..at]) and steps[steps.size - 1].rival == steps[0].rower)

    if step.rower != rower { return false }
    rower = step.rival
    total += excess(step, tolerance)
  }

  total > 0
}

// How many microseconds of a step's margin are more than the tolerance explains.
pub fn excess(step: Comparison, tolerance: Seconds) -> Int { step.margin().units - tolerance.units }

// Whether no loop of these steps disagrees. It looks for a deficit for each rower that explains
// every step to within the tolerance, by Bellman-Ford. Deficits settle within a round for each
// rower, unless a loop that disagrees keeps raising them.
pub fn all_agree(steps: [Comparison], tolerance: Seconds) -> Bool {
  claim if result {
    every path: List<Comparison> {
      if every step in path { steps.has(step) } { not disagrees(path, tolerance) }
    }
  }

  var deficits = Deficits {}
  for _ in 0..=Set.of(steps.map(step => step.rower)).size {
    if steps.all(step => deficits.explains(step, tolerance)) {
      prove every path: List<Comparison> {
        if every step in path { steps.has(step) } { not disagrees(path, tolerance) }
      } by {
        deficits_add_up(deficits, path, tolerance)
      }

      return true
    }

    for step in steps {
      if not deficits.explains(step, tolerance) {
        deficits.by_rower[step.rival] = deficits.of(step.rower) + excess(step, tolerance)
      }
    }
  }

  false
}

// How many microseconds each rower is supposed to be behind. Everyone starts level. A loop that
// disagrees adds its whole error in each round, which can be more than an Int holds.
type Deficits { by_rower: Map<Text, i128> = Map() }

fn Deficits.of(self, rower: Str) -> i128 { @by_rower.get(rower) else 0 }

fn Deficits.explains(self, step: Comparison, tolerance: Seconds) -> Bool {
  @of(step.rival) >= @of(step.rower) + excess(step, tolerance)
}

// If each step of a chain is explained, so is the whole chain. Around a loop, the deficits cancel.
proof fn deficits_add_up(deficits: Deficits, path: [Comparison], tolerance: Seconds) {
  claim if is_chain(path) and every step in path {
    floored_margin(step) - tolerance.units <= deficits.of(step.rival) - deficits.of(step.rower)
  } {
    total_margin(path) - path.size * tolerance.units
      <= deficits.of(path[path.size - 1].rival) - deficits.of(path[0].rower)
  }

  if path.size > 1 { deficits_add_up(deficits, path[..path.size - 1], tolerance) }
}
