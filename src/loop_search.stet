// Looks for a short loop that disagrees through each step.
//
// A search is Bellman-Ford from the end of the step back to its start, one more step each round. It
// never visits a rower twice, so other loops that disagree can hide a long one from it. But it does
// find a loop through any step that's on one of up to four steps, or on the shortest one of all.
import ./loops { Tolerance }
import ./numbering { Arc, Loop, Numbering }
import ./swaps { Comparison }

// Returns at most one loop for each step, which comes first in it.
pub fn find_loops(steps: [Comparison], tolerance: Tolerance) -> List<Loop> {
  numbers = Numbering.by_name(steps)
  arcs = numbers.arcs(steps, tolerance)

  // Of several steps from one rower to another, the largest makes any loop disagree the most.
  var outgoing = List.filled(numbers.rower_count(), List<Arc>())
  for _, repeats in arcs.group_by(arc => (arc.from, arc.to)) {
    largest = repeats.max_by(arc => arc.excess) else panic("a group isn't empty")
    outgoing[largest.from].push(largest)
  }

  arcs.filter_map(arc => loop_through(arc, outgoing))
}

// A chain of steps, with the rowers that they arrive at and their total excess.
type Trail { positions: List<Size>, rowers: List<Size>, excess: Int }

fn Trail.extended(self, arc: Arc) -> Trail {
  Trail {
    positions: @positions + [arc.position],
    rowers: @rowers + [arc.to],
    excess: @excess + arc.excess,
  }
}

fn loop_through(first: Arc, outgoing: [List<Arc>]) -> Loop? {
  var most_excess = List<Int?>.filled(outgoing.size, none)
  most_excess[first.from] = 0  // A trail back to the start only counts if it disagrees.

  start = Trail { positions: [first.position], rowers: [first.to], excess: first.excess }
  var frontier = Map.of_pairs([(first.to, start)])
  while not frontier.is_empty() {
    var improved = Map<Size, Trail>()
    for rower, trail in frontier {
      for arc in outgoing[rower] {
        excess = trail.excess + arc.excess
        if most_excess[arc.to] is some(most) and excess <= most { continue }
        if trail.rowers.has(arc.to) { continue }
        most_excess[arc.to] = excess
        improved[arc.to] = trail.extended(arc)
      }
    }

    if improved.get(first.from) is some(closed) { return closed.positions }
    frontier = improved
  }

  none
}
