import ./fixtures { Outcome, Rower, beats, comparisons_of }
import ./standings

test "the shortest chain is found, and told from the first rower's side" {
  long_way = [beats("Ann", "Bea", 1), beats("Bea", "Cat", 1), beats("Cat", "Dee", 1)]
  short_way = [beats("Eve", "Ann", 1), beats("Eve", "Dee", 4)]
  chain = shortest(long_way[..] + short_way, "Ann", "Dee") else panic("they're linked")
  expect chain == [short_way[0].flipped(), short_way[1]]
}

test "the choice between two equally short chains goes by name, and not by which was rowed first" {
  by_zoe = [beats("Ann", "Zoe", 1), beats("Zoe", "Dee", 1)]
  by_bea = [beats("Ann", "Bea", 1), beats("Bea", "Dee", 1)]
  evidence = each(by_zoe[..] + by_bea, by_bea[..] + by_zoe)
  chain = shortest(evidence, "Ann", "Dee") else panic("they're linked")
  expect chain == by_bea
}

test "there's a chain exactly when there's a margin" (
  outcomes: List<Outcome>,
  one: Rower,
  other: Rower,
) {
  evidence = comparisons_of(outcomes)
  chain = shortest(evidence, one.name, other.name)
  expect (chain is none) == (standings.rank(evidence).margin(one.name, other.name) is none)

  steps = chain else return
  var reached: Text = one.name
  for step in steps {
    expect step.rower == reached and (evidence.has(step) or evidence.has(step.flipped()))
    reached = step.rival
  }

  expect reached == other.name
}

test "no chain has fewer steps" (outcomes: List<Outcome>, one: Rower, other: Rower) {
  evidence = comparisons_of(outcomes)
  chain = shortest(evidence, one.name, other.name) else return
  var reached: List<Text> = [one.name]
  for _ in chain {
    expect not reached.has(other.name)
    nearby = evidence.filter(found => reached.has(found.rower) or reached.has(found.rival))
    reached.append(nearby.flat_map(found => [found.rower, found.rival]))
  }
}
