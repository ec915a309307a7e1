// Estimates rowers' relative speeds from seat races. This is the library's entry point: make each
// race with `Race.new`, and pass them all to `analyze`. Nothing in the library uses a port.

pub module

part src/proofs/seat_race

import ./src/certainty
import ./src/chains
import ./src/contradictions
import ./src/disputes
import ./src/groups
import ./src/loops
import ./src/pairing
import ./src/picks
import ./src/races
import ./src/standings
import ./src/swaps
import ./src/units

pub type Boat = races.Boat
pub type Certainty = certainty.Certainty
pub type Comparison = swaps.Comparison
pub type Contradiction = contradictions.Contradiction
pub type FinishTime = races.FinishTime
pub type Group = standings.Group
pub type Hundredths = units.Hundredths
pub type InvalidPick = picks.InvalidPick
pub type InvalidRace = races.InvalidRace
pub type Meters = units.Meters
pub type Mismatch = swaps.Mismatch
pub type Pick = picks.Pick
pub type Race = races.Race
pub type RaceId = races.RaceId
pub type Seconds = units.Seconds
pub type SkippedPair = pairing.SkippedPair
pub type Standing = standings.Standing
pub type Standings = standings.Standings
pub type Tolerance = loops.Tolerance

pub const default_tolerance: Tolerance = 0.5

// Only `analyze` makes one, so its parts always belong together.
pub type Analysis {
  pub readonly tolerance: Tolerance,
  pub readonly standings: Standings,  // This also has the comparisons.
  pub readonly contradictions: List<Contradiction>,
  pub readonly skipped: List<SkippedPair>,
  pub readonly unused: List<RaceId>,  // The races that are in no comparison.
  pub readonly unranked: List<Text>,  // The rowers who raced, but are in no comparison.
}
  // The contradictions are those of the comparisons that were ranked, at this tolerance. A pair of
  // races gives one comparison, so two loops that share a pair share a comparison.
  claim contradictions.are_real(@contradictions, @standings.comparisons, @tolerance)
  claim contradictions.hide_none(@contradictions, @standings.comparisons, @tolerance)
  claim pairing.has_no_pair_twice(@standings.comparisons)

// Counting a race twice would give it twice the weight, and a report couldn't tell the two apart.
pub data DuplicateRace { id: RaceId }

DuplicateRace is Shown {
  fn text(self) -> Text { "there are two races called {@id}" }
}

spec fn has_raced(results: [Race], rower: Str) -> Bool {
  any race in results { race.first.crew.has(rower) or race.second.crew.has(rower) }
}

// Each session's races should be in the order that they were rowed, though that only decides which
// invalid pairs are listed as skipped.
pub fn analyze(results: [Race], tolerance: Tolerance = default_tolerance) -> Analysis
    fails DuplicateRace {
  claim succeeds == results.all_distinct(race => race.id)
  claim if succeeds { result.tolerance == tolerance }

  // The comparisons are those of the fair pairs, and every other race is named.
  claim if succeeds {
    pairing.all_come_from(result.standings.comparisons, results)
      and pairing.has_every_fair_pair(result.standings.comparisons, results)
      and pairing.names_the_rest(result.unused, result.standings.comparisons, results)
  }

  // Whoever raced is either ranked or named as unranked.
  claim if succeeds {
    every rower: Text {
      result.unranked.has(rower) == (has_raced(results, rower) and not result.standings.has(rower))
    }
  }

  var ids = Set<RaceId>(), unranked = Set<Text>()
  for at, race in results {
    invariant every id: RaceId {
      ids.has(id) == results[..at].any(earlier => earlier.id == id)
    }

    invariant results[..at].all_distinct(earlier => earlier.id)
    invariant every rower: Text { unranked.has(rower) == has_raced(results[..at], rower) }

    if not ids.add(race.id) { fail DuplicateRace { id: race.id } }
    unranked.extend(race.rowers())
  }

  paired = pairing.pair_up(results)
  ranked = standings.rank(paired.comparisons)
  unranked.retain(rower => not ranked.has(rower))
  Analysis {
    tolerance,
    standings: ranked,
    contradictions: contradictions.find(paired.comparisons, tolerance),
    skipped: paired.skipped,
    unused: paired.unused,
    unranked: unranked.keys().sorted(),
  }
}

// Whether any loop that disagrees, reported or not, passes through one of the group's rowers.
spec fn Analysis.has_bad_loop(self, group: Group) -> Bool { @has_bad_loop_at(group, @tolerance) }

spec fn Analysis.has_bad_loop_at(self, group: Group, tolerance: Seconds) -> Bool {
  any path: List<Comparison> {
    loops.disagrees(path, tolerance)
      and loops.is_made_of(path, @standings.comparisons)
      and any step in path { group.has(step.rower) }
  }
}

// Whether the group's standings rest on comparisons that contradict each other.
pub fn Analysis.is_disputed(self, group: Group) -> Bool {
  claim if @standings.groups.has(group) { result == @has_bad_loop(group) } by {
    bad_loops_are_reported(self, group)
  }

  disputes.is_disputed(group, @contradictions)
}

// The least tolerance, in whole hundredths, at which none of the group's loops disagrees.
pub fn Analysis.needed_tolerance(self, group: Group) -> Seconds {
  claim result >= 0 and units.is_whole_hundredths(result)
  claim if @standings.groups.has(group) {
    not @has_bad_loop_at(group, result) and (result == 0 or @has_bad_loop_at(group, result - 0.01))
  } by {
    own_loops_are_all(self, group, result)
  }

  disputes.needed_tolerance(group.own(@standings.comparisons))
}

// The tolerance that the group's give-or-takes are worked out from.
fn Analysis.tolerance_of(self, group: Group) -> Seconds {
  // A dispute never makes a margin look surer, and other groups keep the coach's tolerance.
  claim if @standings.groups.has(group) {
    if @has_bad_loop(group) { result > @tolerance } else { result == @tolerance }
  }

  if @is_disputed(group) { @needed_tolerance(group) } else { @tolerance }
}

// Says how sure each margin is, and who is clearly faster than whom.
pub fn Analysis.certainty(self) -> Certainty {
  claim result.standings == @standings

  Certainty(@standings, @standings.groups.map(group => @tolerance_of(group)))
}

// `margin` is how many seconds per 1000 m one rower is faster than another, by all the evidence.
// `chain` is just one shortest way from the first to the second, so it may add up differently.
pub data Estimate { margin: Seconds, chain: List<Comparison>, is_disputed: Bool }

// Returns none if no chain of comparisons links the two rowers.
pub fn Analysis.estimate(self, rower: Str, rival: Str) -> Estimate? {
  claim (result is not none)
    == (@standings.has(rower)
      and @standings.has(rival)
      and groups.is_linked(@standings.comparisons, rower, rival))

  claim if result is some(estimate) {
    @standings.margin(rower, rival) == estimate.margin
      and chains.leads(estimate.chain, rower, rival)
      and loops.is_made_of(estimate.chain, @standings.comparisons)
  }

  claim if result is some(estimate) {
    every group in @standings.groups {
      if group.has(rower) { estimate.is_disputed == @has_bad_loop(group) }
    }
  }

  margin = try @standings.margin(rower, rival)
  chain = chains.shortest(@standings.comparisons, rower, rival) else panic("the rowers are linked")
  is_disputed = @standings.groups.any(group => group.has(rower) and @is_disputed(group))
  Estimate { margin, chain, is_disputed }
}

// Says which of the candidates have earned one of the seats, by all the evidence.
pub fn Analysis.pick(self, seats: Int, candidates: [Text]) -> Pick fails InvalidPick {
  claim succeeds
    == (1 <= seats < candidates.size
      and candidates.all_distinct(rower => rower)
      and every rower in candidates { @standings.has(rower) or @unranked.has(rower) })

  claim if succeeds { result.follows_rules(@certainty(), seats, candidates) }
  claim if succeeds { result.stands(@certainty(), seats, candidates) }
  claim if succeeds {
    result.is_disputed == any group in @standings.groups {
      @has_bad_loop(group) and any rower in candidates { group.has(rower) }
    }
  }

  prove every group in @standings.groups {
    disputes.is_disputed(group, @contradictions) == @has_bad_loop(group)
  } by {
    bad_loops_are_reported(self, group)
  }

  picks.check_request(@rowers(), seats, candidates)
  picks.choose(@certainty(), seats, candidates, @contradictions)
}

// Everyone who raced, whether they're ranked or not.
pub fn Analysis.rowers(self) -> List<Text> {
  groups.compared_rowers(@standings.comparisons) + @unranked
}
