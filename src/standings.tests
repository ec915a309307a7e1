import random
import ./fixtures { Outcome, Rower, beats, comparisons_of, numbered }

fn tables(standings: Standings) -> List<Text> {
  standings.groups.map(group => {
    group.standings
      .map(row => "{group.place(row)} {row.rower} {to_hundredths(row.behind)}")
      .join(", ")
  })
}

fn two_squads() -> Standings {
  rank([beats("Cat", "Ann", 1), beats("Ann", "Bea", 0.5), beats("Dee", "Eve", -9)])
}

test "each group has its own standings, with its fastest rower first" {
  expect tables(two_squads()) == ["1 Cat 0.00, 2 Ann 1.00, 3 Bea 1.50", "1 Eve 0.00, 2 Dee 9.00"]
}

test "there's a margin between rowers who were never swapped, but only within a group" {
  expect two_squads().margin("Cat", "Bea") == 1.5
  expect two_squads().margin("Bea", "Cat") == -1.5
  expect two_squads().margin("Cat", "Eve") is none
  expect two_squads().margin("Cat", "Zoe") is none
}

test "rowers who are level to the hundredth share a place" {
  standings = rank([beats("Cat", "Bea", 0.004), beats("Cat", "Ann", 0.01)])
  expect tables(standings) == ["1 Bea 0.00, 1 Cat 0.00, 3 Ann 0.01"]
}

test "the order and direction of the evidence don't matter" (outcomes: List<Outcome>) {
  evidence = comparisons_of(outcomes)
  retold = evidence.reversed().map(comparison => comparison.flipped())
  expect tables(rank(retold)) == tables(rank(evidence))
}

test "each compared rower is listed once, in order of speed" (outcomes: List<Outcome>) {
  evidence = comparisons_of(outcomes)
  standings = rank(evidence)
  for group in standings.groups {
    expect group.standings.map(standing => to_hundredths(standing.behind)).is_sorted()
  }

  listed = standings.groups.flat_map(group => group.standings.map(standing => standing.rower))
  for rower in Rower.all {
    is_compared = evidence.any(found => found.rower == rower.name or found.rival == rower.name)
    expect listed.count(name => name == rower.name) == if is_compared { 1 } else { 0 }
  }
}

fn table_of(rows: [(Str, Seconds)]) -> List<Group> {
  [Group { standings: rows.map(((rower, behind)) => Standing { rower, behind }) }]
}

test "the check of the fit refuses a wrong sign, a wrong size and a missing rower" {
  evidence = [beats("Ann", "Bea", 1), beats("Bea", "Ann", -3), beats("Bea", "Cat", 1)]
  expect is_best_fit(table_of([("Ann", 0), ("Bea", 2), ("Cat", 3)]), evidence)
  expect is_best_fit(table_of([("Ann", 0), ("Bea", 2), ("Cat", 3.000002)]), evidence)
  expect not is_best_fit(table_of([("Ann", 0), ("Bea", 2), ("Cat", 3.000003)]), evidence)
  expect not is_best_fit(table_of([("Ann", 0), ("Bea", 2), ("Cat", 2.999997)]), evidence)
  expect not is_best_fit(table_of([("Cat", 0), ("Bea", 1), ("Ann", 3)]), evidence)
  expect not is_best_fit(table_of([("Ann", 0), ("Bea", 1), ("Cat", 2)]), evidence)
  expect not is_best_fit(table_of([("Ann", 0), ("Bea", 2)]), evidence)
}

// Floats are at their worst here. The first rower has no equation of their own, so they collect
// everyone's errors.
test "the check passes a long chain of the largest margins, with many repeats" (seed: u64) {
  var rng = random.new(seed), evidence = List<Comparison>()
  for at in 0..149 {
    for _ in 0..=rng.below(if at < 100 { 1 } else { 9 }) {
      margin = Seconds.units(86_400_000_000_000 - rng.below(1_000_000_000_000))
      evidence.push(beats("r{at}", "r{at + 1}", margin))
    }
  }

  expect rank(evidence).groups.size == 1
}

type Ability = Int where 0 <= it <= 6
type Laps = Int where 1 <= it <= 7

// Each point of ability is worth half a millisecond on a lap of 300 m. Over 1000 m, that's a sixth
// of a hundredth, so margins are rounded, and some rowers are just between two hundredths.
test "results that agree give the true margins to a microsecond, and equal rowers are level" (
  abilities: [Ability; 6],
  pairs: List<(Rower, Rower, Laps)>,
) {
  evidence = pairs.filter(((one, other, _)) => one != other).map(((one, other, laps)) => {
    lead = abilities[Int(one)] - abilities[Int(other)]
    beats(one.name, other.name, Seconds.units(lead * 500 * laps), 300 * laps)
  })

  standings = rank(evidence)
  for one in Rower.all {
    for other in Rower.all {
      margin = standings.margin(one.name, other.name) else continue
      lead = abilities[Int(one)] - abilities[Int(other)]
      expect (3 * margin.units - 5000 * lead).abs() <= 3
      if lead == 0 { expect margin == 0 }
    }
  }
}

test "rowers who are exactly level share a place, though their margins were rounded" {
  // Dee and Eve are both 0.335 behind Ann, by a third and a six-hundredth of a second for Eve.
  standings = rank([
    beats("Ann", "Dee", 0.335),
    beats("Ann", "Bea", 0.5, 1500),
    beats("Bea", "Eve", 0.0025, 1500),
  ])

  expect tables(standings) == ["1 Ann 0.00, 2 Bea 0.33, 3 Dee 0.34, 3 Eve 0.34"]
}

test "a time behind the fastest rower is only rounded once" {
  standings = rank([beats("Bea", "Ann", 0.000001, 2000), beats("Bea", "Cat", 0.005)])
  expect standings.margin("Bea", "Cat") == 0.005
}

fn stranger(name: Str, joint: Rower) -> Text {
  if name == joint.name { name } else { name.upper_ascii() }
}

// The other rowers meet the first six only at `joint`, so their races say nothing about those six.
test "races that have no bearing on a margin don't move it by a microsecond" (
  outcomes: List<Outcome>,
  others: List<Outcome>,
  joint: Rower,
) {
  evidence = comparisons_of(outcomes)
  unrelated = comparisons_of(others).map(found => {
    Comparison { ..found, rower: stranger(found.rower, joint), rival: stranger(found.rival, joint) }
  })

  alone = rank(evidence)
  together = rank(unrelated + evidence)
  for one in Rower.all {
    for other in Rower.all {
      margin = alone.margin(one.name, other.name) else continue
      expect together.margin(one.name, other.name) == margin
    }
  }
}

// Over 6000 m, a margin is a whole number of sixths of a microsecond. The repeats of each link
// disagree widely, and the names are in no order, which is hard on floats.
test "a margin is the nearest microsecond to the exact one, along a chain of any steps" (
  seed: u64,
) {
  var rng = random.new(seed), rowers = numbered(61)
  rng.shuffle(edit rowers)
  largest = each(1_000_000, 1_000_000_000, 10_000_000_000_000)
  var evidence = List<Comparison>(), sixths = List.filled(1, 0)
  for at in 1..rowers.size {
    lead = rng.below(largest)
    sixths.push(sixths[at - 1] + lead)
    for _ in 0..=rng.below(3) {
      error = rng.below(largest)
      for found in [lead + error, lead - error] {
        evidence.push(beats(rowers[at - 1], rowers[at], Seconds.units(found), 6000))
      }
    }
  }

  standings = rank(evidence)
  for behind in 1..rowers.size {
    for ahead in 0..behind {
      nearest = Seconds.units((sixths[behind] - sixths[ahead] + 3) / 6)
      expect standings.margin(rowers[ahead], rowers[behind]) == nearest
      expect standings.margin(rowers[behind], rowers[ahead]) == -nearest
    }
  }
}
