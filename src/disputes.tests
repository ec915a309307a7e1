import ./fixtures { Outcome, beats, comparisons_of, numbered, ring }

test "evidence that agrees needs no tolerance" {
  expect needed_tolerance([]) == 0
  expect needed_tolerance([beats("Ann", "Bea", 9), beats("Bea", "Cat", 9)]) == 0
  expect needed_tolerance([beats("Ann", "Bea", 1, 1500), beats("Bea", "Ann", -1, 1500)]) == 0
}

test "a loop needs its error shared among its comparisons, and rounded up" {
  (last, needed): (Seconds, Seconds) = each((1, 1.5), (1.000001, 1.51), (1.03, 1.51), (1.04, 1.52))
  triangle = [beats("Ann", "Cat", 2), beats("Cat", "Eve", 1.5), beats("Eve", "Ann", last)]
  expect needed_tolerance(triangle) == needed
}

test "a long loop can need more than a short one" {
  expect needed_tolerance(ring(numbered(60), 3) + [beats("r0", "r1", 1)]) == 3
}

test "a dispute can need more than any tolerance that can be set" {
  expect needed_tolerance(ring(numbered(100), 86_399, distance: 1)) == 86_399_000
}

test "the loops agree at the needed tolerance, and not at a hundredth less" (
  outcomes: List<Outcome>,
) {
  evidence = comparisons_of(outcomes)
  needed = needed_tolerance(evidence)
  expect loops.all_agree(loops.both_ways(evidence), needed)
  expect needed == 0 or not loops.all_agree(loops.both_ways(evidence), needed - 0.01)
}

type Number = Int where 0 <= it < 16

test "the worst loop is found in a larger squad" (results: List<(Number, Number, i16)>) {
  evidence = results.filter(((one, other, _)) => one != other).map(((one, other, milliseconds)) => {
    beats("r{one}", "r{other}", Seconds.units(Int(milliseconds) * 1000), 750)
  })

  expect loops.all_agree(loops.both_ways(evidence), needed_tolerance(evidence))
}
