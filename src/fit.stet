// Combines repeated and conflicting evidence by least squares, with every comparison counting once.
import ./races { Seconds }
import ./swaps { Comparison }

// Returns how many seconds per 1000 m each rower is faster than the first one. The rowers have to
// be one whole linked group. Comparisons from other groups are passed over.
pub fn speeds(rowers: [Text], comparisons: [Comparison]) -> List<Seconds> {
  claim result.size == rowers.size

  var numbers = Map<Text, Size>()
  for number, rower in rowers { numbers[rower] = number }

  // Each rower's equation says that, over all their comparisons, the estimated margins add up to
  // the measured ones.
  var equations =
    List.filled(rowers.size, Equation { weights: List.filled(rowers.size, 0.0), total: 0.0 })
  for comparison in comparisons {
    rower = numbers.get(comparison.rower) else continue
    rival = numbers.get(comparison.rival) else panic("a group has both ends of its comparisons")
    margin = float_margin(comparison)
    equations[rower].add_margin(rower, rival, margin)
    equations[rival].add_margin(rival, rower, -margin)
  }

  // Standings show the time behind the fastest rower, so that's what is rounded.
  solved = solve(equations)
  fastest = solved.max() else return []
  behind = solved.map(speed => {
    Seconds.units((fastest - speed).round().to_int() else panic("a linked group has one best fit"))
  })

  behind.map(own => behind[0] - own)
}

// In microseconds. `Comparison.margin` rounds down, and those errors would add up along a chain,
// so that two rowers who are level could get different places.
fn float_margin(comparison: Comparison) -> F64 {
  F64(comparison.swing.units) * 500.0 / F64(comparison.distance)
}

// The sum of each weight times that rower's speed equals the total.
type Equation { weights: List<F64>, total: F64 }

fn Equation.add_margin(edit self, rower: Size, rival: Size, margin: F64) {
  @weights[rower] += 1.0
  @weights[rival] -= 1.0
  @total += margin
}

// Removes the unknown `column` by subtracting a multiple of `pivot`, which has no later unknowns.
fn Equation.eliminate(edit self, pivot: Equation, column: Size) {
  if @weights[column] == 0.0 { return }

  factor = @weights[column] / pivot.weights[column]
  for at in 0..column { @weights[at] -= factor * pivot.weights[at] }
  @total -= factor * pivot.total
}

// Gaussian elimination, from the last unknown to the second. Only differences are measured, so the
// first is fixed at 0. A linked group's diagonal stays positive and dominant, so no rows are
// swapped.
fn solve(take equations: List<Equation>) -> List<F64> {
  claim result.size == old equations.size

  var unknowns = List.filled(equations.size, 0.0)
  for column in reverse 1..equations.size {
    for row in 1..column { equations[row].eliminate(equations[column], column) }
  }

  for row in 1..equations.size {
    var rest = equations[row].total
    for column in 1..row { rest -= equations[row].weights[column] * unknowns[column] }
    unknowns[row] = rest / equations[row].weights[row]
  }

  unknowns
}
