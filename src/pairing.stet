// Finds every valid pair among a list of races, and accounts for the rest.
part proofs/pairing

import ./races { Race, RaceId }
import ./swaps { Comparison, Mismatch, is_fair_pair }

// Two races that were rowed one after the other, so that the coach may have meant them as a pair.
pub data SkippedPair { before: RaceId, after: RaceId, reason: Mismatch }

pub data Pairing {
  comparisons: List<Comparison> = [],
  skipped: List<SkippedPair> = [],
  unused: List<RaceId> = [],  // The races that are in no comparison.
}

// Whether each comparison is what a fair pair of these races says, the earlier one first.
pub spec fn all_come_from(comparisons: [Comparison], races: [Race]) -> Bool {
  every comparison in comparisons {
    any later in 0..races.size, earlier in 0..later {
      comparison.comes_from(races[earlier], races[later])
    }
  }
}

pub spec fn has_every_fair_pair(comparisons: [Comparison], races: [Race]) -> Bool {
  every later in 0..races.size, earlier in 0..later {
    if is_fair_pair(races[earlier], races[later]) {
      any comparison in comparisons { comparison.comes_from(races[earlier], races[later]) }
    }
  }
}

pub spec fn has_no_pair_twice(comparisons: [Comparison]) -> Bool {
  comparisons.all_distinct(comparison => (comparison.before, comparison.after))
}

spec fn is_race_used(comparisons: [Comparison], id: RaceId) -> Bool {
  any comparison in comparisons { comparison.before == id or comparison.after == id }
}

// Whether `unused` names just those of the races that are in no comparison.
pub spec fn names_the_rest(unused: [RaceId], comparisons: [Comparison], races: [Race]) -> Bool {
  (every race in races { unused.has(race.id) != is_race_used(comparisons, race.id) })
    and every id in unused {
      any race in races { race.id == id }
    }
}

// Tries each race with every earlier one of its session.
pub fn pair_up(races: [Race]) -> Pairing {
  proved require races.all_distinct(race => race.id)
  claim all_come_from(result.comparisons, races)
  claim has_every_fair_pair(result.comparisons, races)
  claim has_no_pair_twice(result.comparisons)
  claim names_the_rest(result.unused, result.comparisons, races)

  var pairing = Pairing {}
  sessions = races.group_by(race => race.id.session)
  for name, session in sessions {
    invariant all_come_from(pairing.comparisons, races)
    invariant has_no_pair_twice(pairing.comparisons)
    invariant every comparison in pairing.comparisons {
      not _rest.has(comparison.before.session) and not _rest.has(comparison.after.session)
    }

    invariant every id in pairing.unused {
      not _rest.has(id.session) and any race in races { race.id == id }
    }

    invariant every race in races {
      _rest.has(race.id.session)
        or pairing.unused.has(race.id) != is_race_used(pairing.comparisons, race.id)
    }

    invariant every later in 0..races.size, earlier in 0..later {
      if is_fair_pair(races[earlier], races[later]) and not _rest.has(races[later].id.session) {
        any comparison in pairing.comparisons {
          comparison.comes_from(races[earlier], races[later])
        }
      }
    }

    prove session == in_session(races, name)
    proof session_is_distinct(races, name)
    found = pair_session(session)
    proof session_pairs_are_pairs(races, name, found.comparisons)
    pairing.comparisons.append(found.comparisons)
    pairing.skipped.append(found.skipped)
    pairing.unused.append(found.unused)
  }

  pairing
}

fn pair_session(races: [Race]) -> Pairing {
  proved require races.all_distinct(race => race.id)
  claim all_come_from(result.comparisons, races)
  claim has_every_fair_pair(result.comparisons, races)
  claim has_no_pair_twice(result.comparisons)
  claim names_the_rest(result.unused, result.comparisons, races)

  var comparisons = List<Comparison>(), skipped = List<SkippedPair>()
  for later, after in races {
    invariant all_come_from(comparisons, races[..later])

    comparisons.append(compare_with_earlier(races[..later], after, edit skipped))
  }

  Pairing { comparisons, skipped, unused: unused_races(races, comparisons) }
}

// Only the race just before is listed as skipped, if it doesn't make a pair.
fn compare_with_earlier(
  earlier: [Race],
  after: Race,
  edit skipped: List<SkippedPair>,
) -> List<Comparison> {
  proved require earlier.all_distinct(race => race.id)
  claim every comparison in result {
    any before in earlier { comparison.comes_from(before, after) }
  }

  claim every before in earlier {
    if is_fair_pair(before, after) {
      any comparison in result { comparison.comes_from(before, after) }
    }
  }

  claim has_no_pair_twice(result)

  var comparisons = List<Comparison>()
  for at, before in earlier {
    invariant every comparison in comparisons {
      any i in 0..at { comparison.comes_from(earlier[i], after) }
    }

    comparison = swaps.compare(before, after) catch reason {
      if at + 1 == earlier.size {
        skipped.push(SkippedPair { before: before.id, after: after.id, reason })
      }

      continue
    }

    comparisons.push(comparison)
  }

  comparisons
}

fn unused_races(races: [Race], comparisons: [Comparison]) -> List<RaceId> {
  claim names_the_rest(result, comparisons, races)

  var used = Set<RaceId>()
  for at, comparison in comparisons {
    invariant every id: RaceId { used.has(id) == is_race_used(comparisons[..at], id) }

    used.add(comparison.before)
    used.add(comparison.after)
  }

  races.map(race => race.id).filter(id => not used.has(id))
}
