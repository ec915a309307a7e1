// Chooses which of the loops that disagree to report. There can be exponentially many, so a loop is
// only reported if it names a pair of races that no shorter or worse one has.
import ./coverage { Coverage }
import ./loop_search
import ./loops { Tolerance, disagrees, is_made_of }
import ./races { RaceId }
import ./swaps { Comparison }
import ./units { Seconds }

// Each step's rival is the next step's rower, and the last step leads back to the first.
pub data Contradiction { steps: List<Comparison> }

// How many seconds per 1000 m the loop makes a rower faster than themselves.
pub fn Contradiction.disagreement(self) -> Seconds { @steps.sum(step => step.margin()) }

// The races involved, each once.
pub fn Contradiction.races(self) -> List<RaceId> {
  claim every id: RaceId {
    result.has(id) == any step in @steps { step.before == id or step.after == id }
  }

  claim result.all_distinct(id => id)

  Set.of(@steps.flat_map(step => [step.before, step.after])).keys()
}

// Whether one of the loops has a step from this pair of races.
pub spec fn is_reported(found: [Contradiction], before: RaceId, after: RaceId) -> Bool {
  any contradiction in found {
    any step in contradiction.steps { step.before == before and step.after == after }
  }
}

// Whether there are no false alarms: each loop disagrees, and is made of these comparisons.
pub spec fn are_real(
  found: [Contradiction],
  comparisons: [Comparison],
  tolerance: Tolerance,
) -> Bool {
  every contradiction in found {
    disagrees(contradiction.steps, tolerance) and is_made_of(contradiction.steps, comparisons)
  }
}

// Whether any loop of these comparisons that disagrees has a pair of races in the report.
pub spec fn hide_none(
  found: [Contradiction],
  comparisons: [Comparison],
  tolerance: Tolerance,
) -> Bool {
  every path: List<Comparison> {
    if disagrees(path, tolerance) and is_made_of(path, comparisons) {
      any step in path { is_reported(found, step.before, step.after) }
    }
  }
}

pub fn find(comparisons: [Comparison], tolerance: Tolerance) -> List<Contradiction> {
  claim are_real(result, comparisons, tolerance)
  claim hide_none(result, comparisons, tolerance)

  var found = List<Contradiction>(), named = Coverage(found)

  // One loop can hide another from the search, so it goes on until what's left all agrees.
  loop {
    invariant are_real(found, comparisons, tolerance)
    invariant named.is_backed_by(found)

    unreported = loops.both_ways(named.uncovered(comparisons))
    if loops.all_agree(unreported, tolerance) { return found }

    candidates = shortest_first(unreported, tolerance)
    if candidates.is_empty() { panic("the search finds the shortest loop that disagrees") }
    for candidate in candidates {
      invariant named.is_backed_by(found)

      if not loops.is_disagreeing(candidate.steps, tolerance) {
        panic("the search found a real loop")
      }

      if candidate.steps.all(step => named.covers(step)) { continue }
      named.add(candidate)
      found.push(candidate)
    }
  }
}

fn shortest_first(steps: [Comparison], tolerance: Tolerance) -> List<Contradiction> {
  claim every candidate in result {
    every step in candidate.steps { steps.has(step) }
  }

  loop_search.find_loops(steps, tolerance)
    .map(positions => Contradiction { steps: positions.map(position => steps[position]) })
    .sorted_by(candidate => (candidate.steps.size, -candidate.disagreement()))
}
