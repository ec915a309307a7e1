import ./fixtures { beats, numbered, ring }

fn agree(comparisons: [Comparison], tolerance: Tolerance) -> Bool {
  all_agree(both_ways(comparisons), tolerance)
}

test "evidence with no loop always agrees" {
  expect agree([], 0)
  expect agree([beats("Cat", "Dee", 9), beats("Bea", "Cat", 9), beats("Ann", "Bea", 9)], 0)
}

test "three rowers who each beat the next disagree, if it's by more than the tolerance" {
  triangle = ring(["Ann", "Bea", "Cat"], 1)
  expect agree(triangle, 1)
  expect not agree(triangle, 0.999999)
}

test "a repeated comparison is a loop of two" {
  repeats = [beats("Ann", "Bea", 1), beats("Ann", "Bea", 3)]
  expect agree(repeats, 1)
  expect not agree(repeats, 0.99)
}

test "rounding doesn't make an exact loop disagree" {
  // Over 1500 m, these are margins of a third, a third and two thirds of a second.
  thirds = [beats("Ann", "Bea", 0.5), beats("Bea", "Cat", 0.5), beats("Ann", "Cat", 1)]
  expect agree(thirds.map(comparison => Comparison { ..comparison, distance: 1500 }), 0)
}

test "a long loop of the largest margins doesn't overflow" {
  expect not agree(ring(numbered(500), 86_399_999), 0.5)
}
