// Chooses which of the loops that disagree to report. There can be exponentially many, so a loop is
// only reported if it names a pair of races that no shorter or worse one has.
import ./agreement { Agreement }
import ./loop_search
import ./loops { Tolerance, disagrees, is_made_of }
import ./races { RaceId, Seconds }
import ./swaps { Comparison }

// Each step's rival is the next step's rower, and the last step leads back to the first.
pub data Contradiction { steps: List<Comparison> }

// How many seconds per 1000 m the loop makes a rower faster than themselves.
pub fn Contradiction.disagreement(self) -> Seconds { @steps.sum(step => step.margin()) }

// The races involved, each once.
pub fn Contradiction.races(self) -> List<RaceId> {
  claim every id: RaceId {
    result.has(id) == any step in @steps { step.before == id or step.after == id }
  }

  claim result.all_distinct(id => id)

  Set.of(@steps.flat_map(step => [step.before, step.after])).keys()
}

type RacePair = (RaceId, RaceId)

fn pair_of(step: Comparison) -> RacePair { (step.before, step.after) }

spec fn is_reported(found: [Contradiction], before: RaceId, after: RaceId) -> Bool {
  any contradiction in found {
    any step in contradiction.steps { step.before == before and step.after == after }
  }
}

// Whether there are no false alarms: each loop disagrees, and is made of these comparisons.
pub spec fn are_real(
  found: [Contradiction],
  comparisons: [Comparison],
  tolerance: Tolerance,
) -> Bool {
  every contradiction in found {
    disagrees(contradiction.steps, tolerance) and is_made_of(contradiction.steps, comparisons)
  }
}

// Whether any loop of these comparisons that disagrees has a pair of races in the report.
pub spec fn hide_none(
  found: [Contradiction],
  comparisons: [Comparison],
  tolerance: Tolerance,
) -> Bool {
  every path: List<Comparison> {
    if disagrees(path, tolerance) and is_made_of(path, comparisons) {
      any step in path { is_reported(found, step.before, step.after) }
    }
  }
}

pub fn find(comparisons: [Comparison], tolerance: Tolerance) -> List<Contradiction> {
  claim are_real(result, comparisons, tolerance)
  claim hide_none(result, comparisons, tolerance)

  steps = loops.both_ways(comparisons)
  var findings = Findings {}

  // One loop can hide another from the search, so it goes on until what's left all agrees.
  loop {
    invariant are_real(findings.contradictions, comparisons, tolerance)

    unreported = steps.filter(step => not findings.pairs.has(pair_of(step)))
    prove every step: Comparison {
      if loops.is_step_of(step, comparisons) {
        unreported.has(step) or is_reported(findings.contradictions, step.before, step.after)
      }
    }

    if loops.all_agree(unreported, tolerance) { return findings.contradictions }

    candidates = shortest_first(unreported, tolerance)
    if candidates.is_empty() { panic("the search finds the shortest loop that disagrees") }
    for candidate in candidates {
      prove is_made_of(candidate.steps, comparisons)
      if not loops.is_disagreeing(candidate.steps, tolerance) {
        panic("the search found a real loop")
      }

      findings.add_if_new(candidate)
    }
  }
}

// Returns the positions of the later loops that have to be reported with the first `count`, so that
// none is hidden. Starting from the last, each is left out if the rest can do without it.
pub fn cover(
  found: [Contradiction],
  count: Size,
  comparisons: [Comparison],
  tolerance: Tolerance,
) -> List<Size> {
  var loop_counts = Map<RacePair, Int>()
  for contradiction in found {
    for step in contradiction.steps { loop_counts.increment(pair_of(step)) }
  }

  var unreported = Agreement(comparisons, tolerance), needed = List<Size>()
  if not unreported.admit(comparisons.filter(step => not loop_counts.has(pair_of(step)))) {
    panic("all the loops together hide none")
  }

  for at in reverse count..found.size {
    steps = found[at].steps
    if unreported.admit(steps.filter(step => loop_counts[pair_of(step)] == 1)) {
      for step in steps { loop_counts[pair_of(step)] -= 1 }
    } else {
      needed.push(at)
    }
  }

  needed.reversed()
}

// Whether the comparisons that are in none of these loops all agree.
pub fn rest_agrees(
  found: [Contradiction],
  comparisons: [Comparison],
  tolerance: Tolerance,
) -> Bool {
  claim if result { hide_none(found, comparisons, tolerance) }

  var pairs = Set<RacePair>()
  for contradiction in found {
    invariant every pair in pairs { is_reported(found, pair.0, pair.1) }

    for step in contradiction.steps { pairs.add(pair_of(step)) }
  }

  unreported = loops.both_ways(comparisons).filter(step => not pairs.has(pair_of(step)))
  prove every step: Comparison {
    if loops.is_step_of(step, comparisons) {
      unreported.has(step) or is_reported(found, step.before, step.after)
    }
  }

  loops.all_agree(unreported, tolerance)
}

fn shortest_first(steps: [Comparison], tolerance: Tolerance) -> List<Contradiction> {
  claim every candidate in result {
    every step in candidate.steps { steps.has(step) }
  }

  loop_search.find_loops(steps, tolerance)
    .map(positions => Contradiction { steps: positions.map(position => steps[position]) })
    .sorted_by(candidate => (candidate.steps.size, -candidate.disagreement()))
}

type Findings { contradictions: List<Contradiction> = [], pairs: Set<RacePair> = Set() }
  claim every pair in @pairs { is_reported(@contradictions, pair.0, pair.1) }

fn Findings.add_if_new(edit self, contradiction: Contradiction) {
  claim every kept in @contradictions { kept == contradiction or (old @contradictions).has(kept) }

  if contradiction.steps.all(step => @pairs.has(pair_of(step))) { return }

  @contradictions.push(contradiction)
  for step in contradiction.steps { @pairs.add(pair_of(step)) }
}
