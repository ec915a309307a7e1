// Combines repeated and conflicting evidence by least squares, with every comparison counting once.
import ./numbering { Arc, Numbering }
import ./swaps { Comparison }
import ./units { Attoseconds, margin_in_attoseconds, microsecond, picosecond }

// Returns how much faster each rower is than the first one, over 1000 m. The rowers have to be one
// whole linked group. Comparisons from other groups are passed over.
pub fn speeds(rowers: [Text], comparisons: [Comparison]) -> List<Attoseconds> {
  claim result.size == rowers.size

  arcs = Numbering(rowers).arcs(comparisons)
  equations = Equations(rowers.size, arcs)
  var found = List<Attoseconds>.filled(rowers.size, 0)

  // The floats' errors grow with every margin in the group. So what the speeds leave unexplained is
  // worked out in whole numbers, and solved for again in a finer unit.
  for unit in [microsecond, picosecond, 1] {
    var totals = List<Attoseconds>.filled(rowers.size, 0)
    for arc in arcs {
      comparison = comparisons[arc.position]
      margin = margin_in_attoseconds(comparison.swing, comparison.distance)
      unexplained = margin - (found[arc.from] - found[arc.to])
      totals[arc.from] += unexplained
      totals[arc.to] -= unexplained
    }

    for at, correction in equations.solve(totals.map(total => F64(total) / F64(unit))) {
      found[at] += unit
        * (correction.round().to_int() else panic("a linked group has one best fit"))
    }
  }

  found
}

// Each rower's equation says that, over all their comparisons, the estimated margins add up to a
// total. Only the totals depend on the times, so the rest is worked out once, for any totals.
pub type Equations { rows: List<Row> }

// How much each rower's speed counts in one equation.
type Row { weights: List<F64> }

// Gaussian elimination, from the last unknown to the second. Only differences are measured, so the
// first is fixed at 0. A linked group's diagonal stays positive and dominant, so no rows are
// swapped.
pub fn Equations.new(rower_count: Size, arcs: [Arc]) -> Equations {
  var rows = List.filled(rower_count, Row { weights: List.filled(rower_count, 0.0) })
  for arc in arcs {
    rows[arc.from].add_margin(arc.from, arc.to)
    rows[arc.to].add_margin(arc.to, arc.from)
  }

  for column in reverse 1..rows.size {
    for row in 1..column { rows[row].eliminate(rows[column], column) }
  }

  Equations { rows }
}

fn Row.add_margin(edit self, rower: Size, rival: Size) {
  @weights[rower] += 1.0
  @weights[rival] -= 1.0
}

// Removes the unknown `column` by subtracting a multiple of `pivot`, which has no later unknowns.
// The multiple takes that unknown's place, so that `solve` can do the same to the totals.
fn Row.eliminate(edit self, pivot: Row, column: Size) {
  if @weights[column] == 0.0 { return }

  factor = @weights[column] / pivot.weights[column]
  for at in 0..column { @weights[at] -= factor * pivot.weights[at] }
  @weights[column] = factor
}

// Returns the speeds at which each rower's margins add up to their total.
pub fn Equations.solve(self, take totals: List<F64>) -> List<F64> {
  claim result.size == old totals.size

  for row in reverse 1..totals.size {
    for column in reverse row + 1..totals.size {
      totals[row] -= @rows[row].weights[column] * totals[column]
    }
  }

  var unknowns = List.filled(totals.size, 0.0)
  for row in 1..totals.size {
    var rest = totals[row]
    for column in 1..row { rest -= @rows[row].weights[column] * unknowns[column] }
    unknowns[row] = rest / @rows[row].weights[row]
  }

  unknowns
}
