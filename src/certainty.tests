import ./fixtures { Heats, Rower, beats, certainty_of, race, races_from }
import ./pairing
import ./races { Boat, Race }

test "a lone comparison gets just the tolerance, and a chain gets more" {
  found =
    certainty_of([beats("Ann", "Bea", 1), beats("Cat", "Bea", 1, 500), beats("Cat", "Dee", 1)])
  expect found.give_or_take("Ann", "Bea") == 0.5
  expect found.give_or_take("Bea", "Cat") == 0.5
  expect found.give_or_take("Ann", "Cat") == 0.71
  expect found.give_or_take("Dee", "Ann") == 0.87
  expect found.give_or_take("Ann", "Ann") == 0
}

test "a race that's in several comparisons isn't fresh evidence each time" {
  results = List.filled_by(4, at => {
    (blue, red) = if at % 2 == 0 { ("Ann", "Cat") } else { ("Cat", "Ann") }
    race("{at}", blue, 200, red, 201)
  })

  (count, expected): (Int, Hundredths) = each((2, 0.5), (3, 0.43), (4, 0.35))
  comparisons = pairing.pair_up(results[..count]).comparisons
  expect certainty_of(comparisons).give_or_take("Ann", "Cat") == expected
}

test "rowers whom no chain links have no give-or-take, and neither is clearly faster" {
  found = certainty_of([beats("Ann", "Bea", 9), beats("Cat", "Dee", 9)])
  (one, other) =
    each(("Ann", "Dee"), ("Dee", "Ann"), ("Ann", "Zoe"), ("Zoe", "Bea"), ("Zoe", "Zoe"))
  expect found.give_or_take(one, other) is none
  expect not found.is_clearly_faster(one, other)
}

fn is_clear(margin: Seconds, tolerance: Seconds) -> Bool {
  certainty_of([beats("Ann", "Bea", margin)], tolerance).is_clearly_faster("Ann", "Bea")
}

test "a margin is clear if it's more than the give-or-take, once both are rounded" {
  expect is_clear(0.51, 0.5) and is_clear(0.506, 0.504) and is_clear(0.01, 0)
  expect not is_clear(0.5, 0.5) and not is_clear(0.504, 0.496) and not is_clear(0.004, 0)
  expect not is_clear(-9, 0.5)
}

test "an exact half rounds as a margin does, whatever the errors of floats" {
  repeats = List.filled_by(49, at => beats("Ann", "Bea", Seconds.units(at)))
  halves = each(0..40)
  half = Seconds.units(5000 * halves)
  expect certainty_of(repeats, half * 7).give_or_take("Ann", "Bea") == to_hundredths(half)
}

test "a margin of exactly a half isn't made clear by the times of other rowers" {
  evidence = [
    beats("Cat", "Eve", 1.27, 1600),
    beats("Cat", "Eve", 1.285, 1600),
    beats("Eve", "Gil", 0.505),
    beats("Eve", "Ann", Seconds.units(each(0..100) * 100_000), 1500),
  ]

  found = certainty_of(evidence)
  expect found.standings.margin("Eve", "Gil") == 0.505
  expect not found.is_clearly_faster("Eve", "Gil")
}

test "a give-or-take that's just short of a half rounds down" {
  chain = [beats("Ann", "Bea", 1), beats("Bea", "Cat", 1)]
  expect certainty_of(chain, 0.081317).give_or_take("Ann", "Cat") == 0.11  // It's 0.1149996.
}

fn ranking(results: [Race]) -> Standings { standings.rank(pairing.pair_up(results).comparisons) }

// The standings if one race's gap were larger by 1000 s per 1000 m, which rounding can't blur.
fn nudged(results: [Race], at: Size) -> Standings {
  var changed = copy results
  original = results[at]
  time = original.second.time + Seconds.units(original.distance * 1_000_000)
  changed[at] =
    Race(original.id, original.distance, original.first, Boat { ..original.second, time })
  ranking(changed)
}

test "the give-or-take matches moving each race's gap and ranking again" (heats: Heats) {
  results = races_from(heats)
  ranked = ranking(results)
  moved = List.filled_by(results.size, at => nudged(results, at))
  found = certainty_of(ranked.comparisons, 100)
  for one in Rower.all {
    for other in Rower.all {
      margin = ranked.margin(one.name, other.name) else continue
      var squares = 0.0
      for again in moved {
        new_margin = again.margin(one.name, other.name) else panic("times don't change links")
        squares += (F64((new_margin - margin).units) / 1e9).powi(2)
      }

      give_or_take = found.give_or_take(one.name, other.name) else panic("they're linked")
      expect F64(give_or_take.units).is_near((2.0 * squares).sqrt() * 10_000.0, 0.501)
      expect found.give_or_take(other.name, one.name) == give_or_take
    }
  }
}
