// Why a loop that disagrees puts its own group in dispute, even if another is reported in its
// place.
part of seat_race

proof fn comparisons_stay_in_group(ranked: Standings, group: Group) {
  require ranked.groups.has(group)
  claim every comparison in ranked.comparisons {
    group.has(comparison.rower) == group.has(comparison.rival)
  }

  groups.comparisons_link(ranked.comparisons)
}

proof fn chain_stays_in_group(path: [Comparison], group: Group) {
  require loops.is_chain(path),
    every step in path { group.has(step.rower) == group.has(step.rival) }
  claim every step in path { group.has(step.rower) == group.has(path[0].rower) }

  if path.size > 1 { chain_stays_in_group(path[..path.size - 1], group) }
}

proof fn bad_loops_are_reported(analysis: Analysis, group: Group) {
  require analysis.standings.groups.has(group)
  claim analysis.has_bad_loop(group) == any found in analysis.contradictions {
    any step in found.steps { group.has(step.rower) }
  }

  spec comparisons = analysis.standings.comparisons
  comparisons_stay_in_group(analysis.standings, group)
  prove every path: List<Comparison> {
    if loops.is_chain(path) and loops.is_made_of(path, comparisons) {
      every step in path { group.has(step.rower) == group.has(path[0].rower) }
    }
  } by {
    chain_stays_in_group(path, group)
  }

  prove every one: Comparison, other: Comparison {
    if loops.is_step_of(one, comparisons)
        and loops.is_step_of(other, comparisons)
        and one.before == other.before
        and one.after == other.after {
      group.has(one.rower) == group.has(other.rower)
    }
  }
}

// A loop through one of a group's rowers never leaves the group.
proof fn own_loops_are_all(analysis: Analysis, group: Group, tolerance: Seconds) {
  require analysis.standings.groups.has(group)
  claim analysis.has_bad_loop_at(group, tolerance)
    == loops.has_bad_loop(group.own(analysis.standings.comparisons), tolerance)

  spec comparisons = analysis.standings.comparisons
  comparisons_stay_in_group(analysis.standings, group)
  prove every step: Comparison {
    loops.is_step_of(step, group.own(comparisons))
      == (loops.is_step_of(step, comparisons) and group.has(step.rower))
  }

  prove every path: List<Comparison> {
    if loops.is_chain(path) and loops.is_made_of(path, comparisons) {
      every step in path { group.has(step.rower) == group.has(path[0].rower) }
    }
  } by {
    chain_stays_in_group(path, group)
  }
}
