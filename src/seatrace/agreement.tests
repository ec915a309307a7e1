import ../fixtures { Outcome, comparisons_of, every_bad_loop }

type Batch = List<Outcome> where it.size <= 3
type Batches = List<Batch> where it.size <= 10

test "comparisons are admitted just when a search of every loop finds that none disagrees" (
  batches: Batches,
) {
  tolerance: Tolerance = each(0, 0.5, 1.5)
  evidence = batches.flat_map(batch => comparisons_of(batch))
  var agreement = Agreement(evidence, tolerance), admitted = List<Comparison>()
  for batch in batches {
    comparisons = comparisons_of(batch)
    agrees = every_bad_loop(admitted + comparisons, tolerance).is_empty()
    expect agreement.admit(comparisons) == agrees
    if agrees { admitted.extend(comparisons) }
  }
}
