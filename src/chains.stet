// Finds the comparisons that link two rowers, so that a coach can see what an estimate rests on.
import graph
import ./groups
import ./loops
import ./swaps { Comparison }

// Returns a chain with the fewest steps from `rower` to `rival`, in which each step's rival is the
// next one's rower. Returns none if there's no chain, or if either rower is in no comparison.
pub fn shortest(comparisons: [Comparison], rower: Str, rival: Str) -> List<Comparison>? {
  var numbers = Map<Text, Size>()
  for number, name in groups.compared_rowers(comparisons) { numbers[name] = number }

  steps = loops.both_ways(comparisons)
  edges: List<(Int, Int)> = steps.map(step => (numbers[step.rower], numbers[step.rival]))
  network = graph.Network.from_edges(numbers.size, edges) else panic("every rower has a number")
  costs = List.filled(steps.size, u32(1))
  path = try network.shortest_path(try numbers.get(rower), try numbers.get(rival), costs)
  path.edges.map(edge => steps[edge])
}
