// Says whether a group is in dispute, and how large a tolerance would settle it.
import ./contradictions { Contradiction }
import ./loops { has_bad_loop }
import ./numbering { Arc, Loop, Numbering }
import ./standings { Group }
import ./swaps { Comparison }
import ./units { Seconds, hundredth, is_whole_hundredths, share_rounded_up }

pub fn is_disputed(group: Group, found: [Contradiction]) -> Bool {
  found.any(contradiction => contradiction.steps.any(step => group.has(step.rower)))
}

// Whether this is the least tolerance, in whole hundredths, at which no loop disagrees.
pub spec fn is_needed(needed: Seconds, comparisons: [Comparison]) -> Bool {
  needed >= 0
    and is_whole_hundredths(needed)
    and not has_bad_loop(comparisons, needed)
    and (needed == 0 or has_bad_loop(comparisons, needed - 0.01))
}

// It's the worst loop that decides, whether that one is reported or not.
pub fn needed_tolerance(comparisons: [Comparison]) -> Seconds {
  claim is_needed(result, comparisons)

  if comparisons.is_empty() { return 0 }

  steps = loops.both_ways(comparisons)
  worst = suspect_loops(steps).max_by(suspect => needed_by(steps, suspect))
    else panic("a comparison there and back is a loop")
  needed = needed_by(steps, worst)
  worst_steps = worst.map(position => steps[position])
  prove loops.is_made_of(worst_steps, comparisons)
  if needed > 0 and not loops.is_disagreeing(worst_steps, needed - hundredth) {
    panic("a loop disagrees at less than it needs")
  }

  if not loops.all_agree(steps, needed) { panic("the search finds the worst loop") }
  needed
}

// The loop's mean margin, rounded up to the hundredth. A tolerance can't be negative.
fn needed_by(steps: [Comparison], suspect: Loop) -> Seconds {
  total = suspect.sum(position => steps[position].margin())
  share_rounded_up(max(total, 0), suspect.size)
}

// Returns a loop for each rower, and one of them has the largest mean margin of any loop. As in
// Karp's algorithm, it finds the walk to each rower with the largest total, among those with as
// many steps as there are rowers. Each has to repeat a rower, and one has only the worst loops.
fn suspect_loops(steps: [Comparison]) -> List<Loop> {
  numbers = Numbering.by_name(steps)
  arcs = numbers.arcs(steps, tolerance: 0)
  rower_count = numbers.rower_count()

  // For each length of walk, this has the last step of the best one to each rower.
  var last_steps = List<List<Size>>(), totals = List.filled(rower_count, 0)
  for _ in 0..rower_count {
    var last = List.filled(rower_count, Size(0))
    var longer = List.filled(rower_count, Int.min_value())
    for arc in arcs {
      total = totals[arc.from] + arc.excess
      if total > longer[arc.to] {
        longer[arc.to] = total
        last[arc.to] = arc.position
      }
    }

    last_steps.push(last)
    totals = longer
  }

  List.filled_by(rower_count, end => last_loop(end, last_steps, arcs))
}

// Follows the best walk back from `end`, until it repeats a rower.
fn last_loop(end: Size, last_steps: [List<Size>], arcs: [Arc]) -> Loop {
  var rower = end, walked = List<Size>(), reached_after = Map<Size, Size>()
  for last in reverse last_steps {
    reached_after[rower] = walked.size
    walked.push(last[rower])
    rower = arcs[last[rower]].from
    if reached_after.get(rower) is some(start) { return walked[start..].reversed() }
  }

  panic("a walk with a step for each rower repeats one")
}
