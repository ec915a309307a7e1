// Finds the comparisons that link two rowers, so that a coach can see what an estimate rests on.
import graph
import ./loops
import ./numbering { Numbering }
import ./swaps { Comparison }

// Whether the steps go from `rower` to `rival`, each starting where the one before it ended.
pub spec fn leads(steps: [Comparison], rower: Str, rival: Str) -> Bool {
  if steps.size == 0 { return rower == rival }
  loops.is_chain(steps) and steps[0].rower == rower and steps[steps.size - 1].rival == rival
}

fn is_leading(steps: [Comparison], rower: Str, rival: Str) -> Bool {
  claim result == leads(steps, rower, rival)

  var reached = rower
  for step in steps {
    if step.rower != reached { return false }
    reached = step.rival
  }

  reached == rival
}

// Returns a chain with the fewest steps from `rower` to `rival`, in which each step's rival is the
// next one's rower. Returns none if there's no chain, or if either rower is in no comparison.
pub fn shortest(comparisons: [Comparison], rower: Str, rival: Str) -> List<Comparison>? {
  claim if result is some(chain) {
    leads(chain, rower, rival) and loops.is_made_of(chain, comparisons)
  }

  // The numbers decide between equally short chains.
  numbers = Numbering.by_name(comparisons)
  steps = loops.both_ways(comparisons)
  edges: List<(Int, Int)> = numbers.arcs(steps).map(arc => (arc.from, arc.to))
  network =
    graph.Network.from_edges(numbers.rower_count(), edges) else panic("every rower has a number")
  costs = List.filled(steps.size, u32(1))
  path =
    try network.shortest_path(try numbers.number_of(rower), try numbers.number_of(rival), costs)
  chain = path.edges.map(edge => steps[edge])
  if not is_leading(chain, rower, rival) { panic("the search found a real chain") }
  chain
}
