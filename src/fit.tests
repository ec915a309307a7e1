import ./fixtures {
  Outcome, Rower, Tenths, beats, comparisons_of, numbered, parts_per_microsecond, ring,
  unrounded_margin,
}
import ./groups
import ./units { Seconds, to_seconds }

fn rounded_speeds(rowers: [Text], comparisons: [Comparison]) -> List<Seconds> {
  speeds(rowers, comparisons).map(speed => to_seconds(speed))
}

test "margins add up along a chain" {
  found = rounded_speeds(["Ann", "Bea", "Cat"], [beats("Ann", "Bea", 1), beats("Cat", "Bea", -2.5)])
  expect found[0] == 0 and found[1] == -1 and found[2] == -3.5
}

test "repeated comparisons are averaged" {
  evidence = [beats("Ann", "Bea", 1), beats("Ann", "Bea", 2), beats("Bea", "Ann", -6)]
  expect rounded_speeds(["Ann", "Bea"], evidence)[1] == -3
}

test "a loop's disagreement is shared evenly" {
  evidence = [beats("Ann", "Bea", 1), beats("Bea", "Cat", 1), beats("Ann", "Cat", 5)]
  found = rounded_speeds(["Ann", "Bea", "Cat"], evidence)
  expect found[1] == -2 and found[2] == -4
}

test "results that agree give back the true speeds" (
  truth: [Tenths; 6],
  pairs: List<(Rower, Rower)>,
) {
  true_speed =
    Map.of(Rower.all, rower => ("{rower.name}", Seconds.units(truth[Int(rower)] * 100_000)))
  evidence = pairs
    .filter(((one, other)) => one != other)
    .map(
      ((one, other)) => beats(one.name, other.name, true_speed[one.name] - true_speed[other.name])
    )

  for rowers in groups.linked_groups(evidence) {
    expect rounded_speeds(rowers, evidence)
      == rowers.map(rower => true_speed[rower] - true_speed[rowers[0]])
  }
}

fn squared_error(rowers: [Text], found: [Seconds], evidence: [Comparison]) -> i128 {
  evidence.sum(comparison => {
    rower = rowers.find(comparison.rower) else return 0
    rival = rowers.find(comparison.rival) else panic("a group has both ends")
    estimate = (found[rower] - found[rival]).units * parts_per_microsecond
    error = i128(estimate - unrounded_margin(comparison))
    error * error
  })
}

test "no nudge to one rower's speed fits the evidence better" (outcomes: List<Outcome>) {
  evidence = comparisons_of(outcomes)
  for rowers in groups.linked_groups(evidence) {
    found = rounded_speeds(rowers, evidence)
    for at in 0..rowers.size {
      for microseconds in [-3, 3] {
        var nudged = copy found
        nudged[at] += Seconds.units(microseconds)
        expect squared_error(rowers, nudged, evidence) > squared_error(rowers, found, evidence)
      }
    }
  }
}

test "a long chain loses no precision" {
  rowers = numbered(300)
  evidence = List.filled_by(299, at => beats(rowers[at + 1], rowers[at], 1.000001))
  expect rounded_speeds(rowers, evidence)[299] == 299.000299
}

test "one set of equations is solved for different totals" {
  triangle = ring(["Ann", "Bea", "Cat"], 0)
  equations = Equations(3, Numbering.by_name(triangle).arcs(triangle))
  expect equations.solve([3.0, -3.0, 0.0]) == [0.0, -2.0, -1.0]
  expect equations.solve([0.0, -6.0, 6.0]) == [0.0, -2.0, 2.0]
}
