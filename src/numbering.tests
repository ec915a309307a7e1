import ./fixtures { beats }

test "a group's arcs keep their positions among other groups' steps" {
  steps = [beats("Ann", "Bea", 1), beats("Cat", "Dee", 2), beats("Bea", "Ann", 0.5)]
  expect Numbering(["Bea", "Ann"]).arcs(steps) == [
    Arc { position: 0, from: 1, to: 0, excess: 1_000_000 },
    Arc { position: 2, from: 0, to: 1, excess: 500_000 },
  ]
}
