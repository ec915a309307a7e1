import ./fixtures { FewOutcomes, beats, comparisons_of, every_bad_loop, numbered, ring }

// Each loop as its rowers, in order.
fn rounds(comparisons: [Comparison], tolerance: Tolerance) -> List<Text> {
  find(comparisons, tolerance).map(found => found.steps.map(step => step.rower).join(" "))
}

test "three rowers who each beat the next are reported with their races, and no others" {
  triangle = [beats("Ann", "Bea", 1), beats("Bea", "Cat", 2), beats("Ann", "Cat", -3)]
  [found] = find([beats("Dee", "Ann", 5)] + triangle, 0.5) else panic("there's one loop")
  expect found.steps == [triangle[0], triangle[1], triangle[2].flipped()]
  expect found.disagreement() == 6
  expect found.races() == triangle.flat_map(step => [step.before, step.after])
}

test "a loop can disagree without anyone beating themselves" {
  evidence = [beats("Ann", "Bea", 1), beats("Bea", "Cat", 1), beats("Ann", "Cat", 8)]
  expect rounds(evidence, 1) == ["Bea Ann Cat"]
  expect rounds(evidence, 2).is_empty()
}

test "a loop is found though the two halves of it are each within the tolerance" {
  square = ring(["A", "B", "C", "D"], 1.2)
  expect rounds(square + [beats("A", "C", 0)], 1) == ["A B C D"]
}

test "a long loop is found" {
  steps = ring(numbered(60), 0.6)
  expect find(steps, 0.5) == [Contradiction { steps }]
}

test "the report matches a search of every loop" (outcomes: FewOutcomes) {
  tolerance: Tolerance = each(0, 0.5, 1.5)
  evidence = comparisons_of(outcomes)
  bad_loops = every_bad_loop(evidence, tolerance)

  found = find(evidence, tolerance)
  for contradiction in found { expect bad_loops.has(contradiction.steps) }

  named = found.flat_map(contradiction => contradiction.races())
  for bad_loop in bad_loops {
    expect bad_loop.any(step => named.has(step.before))
    if bad_loop.size <= 4 { expect bad_loop.all(step => named.has(step.before)) }
  }
}
