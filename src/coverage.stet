// Keeps track of which comparisons some loops name, and which they leave uncovered.
import ./contradictions { Contradiction, is_reported }
import ./loops { is_step_of }
import ./races { RaceId }
import ./swaps { Comparison }

// A comparison is known by its pair of races, whichever way it's told.
type RacePair = (RaceId, RaceId)

fn pair_of(step: Comparison) -> RacePair { (step.before, step.after) }

pub type Coverage { loop_counts: Map<RacePair, Int> = Map() }

pub fn Coverage.new(found: [Contradiction]) -> Coverage {
  claim result.is_backed_by(found)

  var coverage = Coverage {}
  for contradiction in found { coverage.add(contradiction) }

  coverage
}

// Whether it has only counted comparisons that these loops name.
pub spec fn Coverage.is_backed_by(self, found: [Contradiction]) -> Bool {
  every pair, _ in @loop_counts { is_reported(found, pair.0, pair.1) }
}

pub fn Coverage.add(edit self, contradiction: Contradiction) {
  claim every pair, _ in @loop_counts {
    (old @loop_counts).has(pair) or any step in contradiction.steps { pair_of(step) == pair }
  }

  for step in contradiction.steps { @loop_counts.increment(pair_of(step)) }
}

// The loop has to be one that was added.
pub fn Coverage.remove(edit self, contradiction: Contradiction) {
  for step in contradiction.steps { @loop_counts[pair_of(step)] -= 1 }
}

// How many of the loops name this comparison.
pub fn Coverage.loop_count(self, step: Comparison) -> Int { @loop_counts.get(pair_of(step)) else 0 }

pub fn Coverage.covers(self, step: Comparison) -> Bool { @loop_count(step) > 0 }

pub fn Coverage.uncovered(self, comparisons: [Comparison]) -> List<Comparison> {
  claim every step: Comparison {
    is_step_of(step, result) == (is_step_of(step, comparisons) and not @covers(step))
  }

  comparisons.filter(comparison => not @covers(comparison))
}
