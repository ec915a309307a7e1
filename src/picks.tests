import ./fixtures { FewOutcomes, Rower, beats, certainty_of, comparisons_of, ring }
import ./swaps { Comparison }
import ./units { to_hundredths }

fn pick_from(comparisons: [Comparison], seats: Int, candidates: List<Text>) -> Pick {
  choose(certainty_of(comparisons), seats, candidates, [])
}

test "a chain through a rower who isn't a candidate counts" {
  pick = pick_from([beats("Ann", "Bea", 1), beats("Bea", "Cat", 1)], 1, ["Cat", "Ann"])
  expect pick.seated == ["Ann"] and pick.out == ["Cat"] and pick.next_swap is none
}

test "the next swap links the first candidate to the first who isn't linked to them" {
  evidence = [beats("Ann", "Bea", 9), beats("Cat", "Dee", 9)]
  expect pick_from(evidence, 1, ["Bea", "Ann", "Dee", "Cat"]).next_swap == ("Bea", "Dee")
  expect pick_from(evidence, 1, ["Zoe", "Bea", "Ann"]).next_swap == ("Zoe", "Bea")
  expect pick_from(evidence, 1, ["Zoe", "Una"]).next_swap == ("Zoe", "Una")
}

test "of swaps that are equally in doubt, the earliest in the table is next" {
  // Ann and Dee are as far apart as Bea and Cat, and the other two pairs have been rowed.
  square = ring(["Ann", "Bea", "Dee", "Cat"], 0)
  expect pick_from(square, 2, ["Dee", "Cat", "Bea", "Ann"]).next_swap == ("Ann", "Dee")
  expect pick_from(square, 1, ["Cat", "Bea", "Ann"]).next_swap == ("Ann", "Bea")
}

test "a rower who is listed first but is slightly slower has a negative margin" {
  // Bea is 0.008 slower than Dee, and level with Cat, but all three share a place.
  evidence = [beats("Ann", "Bea", 0.504), beats("Ann", "Cat", 0.504), beats("Ann", "Dee", 0.496)]
  expect pick_from(evidence, 1, ["Bea", "Cat", "Dee"]).next_swap == ("Bea", "Dee")
}

test "a request needs known rowers, each named once, and a seat for some but not all" {
  squad: List<Text> = ["Ann", "Bea", "Cat"]
  check_request(squad, each(1, 2), squad)
  expect check_request(squad, each(Int.min_value(), 0, 3, 4), squad) fails :bad_seats
  expect check_request(squad, 1, []) fails :bad_seats
  expect check_request(squad, 1, ["Ann", "ann"]) fails :unknown_rower("ann")
  expect check_request(squad, 1, ["Ann", "Bea", "Ann"]) fails :rower_twice("Ann")
}

// Two or more different rowers, in a drawn order.
fn candidates_of(named: [Rower]) -> List<Text> {
  Set.of(named + [Rower.eve, Rower.bea]).keys().map(rower => "{rower.name}")
}

// Every order of the rowers in which nobody comes before one who is clearly faster.
fn possible_orders(sure: Certainty, rowers: [Text]) -> List<List<Text>> {
  if rowers.is_empty() { return [[]] }

  rowers
    .filter(first => not rowers.any(other => sure.is_clearly_faster(other, first)))
    .flat_map(first => {
      possible_orders(sure, rowers.filter(other => other != first)).map(rest => [first] + rest)
    })
}

test "however the close calls fall, a pick stands" (outcomes: FewOutcomes, named: List<Rower>) {
  sure = certainty_of(comparisons_of(outcomes))
  candidates = candidates_of(named)
  orders = possible_orders(sure, candidates)
  expect not orders.is_empty()
  for seats in 1..candidates.size {
    pick = choose(sure, seats, candidates, [])
    expect (pick.seated + pick.undecided + pick.out).sorted() == candidates.sorted()
    for order in orders {
      expect pick.seated.all(rower => order[..seats].has(rower))
      expect pick.out.all(rower => order[seats..].has(rower))
    }
  }
}

// Tries every swap across the last seat, for every number of seats. The candidates are all linked.
fn expect_most_doubtful_swaps(sure: Certainty, candidates: [Text]) {
  rows = sure.standings.groups[0].standings.filter(row => candidates.has(row.rower))
  for seats in 1..candidates.size {
    var best: (Text, Text)? = none, most = Int.min_value()
    for one in rows[..seats] {
      for other in rows[seats..] {
        give_or_take = sure.give_or_take(one.rower, other.rower) else panic("they're linked")
        margin = sure.standings.margin(one.rower, other.rower) else panic("they're linked")
        doubt = give_or_take.units - to_hundredths(margin).units
        if doubt > most {
          best = (one.rower, other.rower)
          most = doubt
        }
      }
    }

    pick = choose(sure, seats, candidates, [])
    expect pick.next_swap == if pick.undecided.is_empty() { none } else { best }
    expect pick.undecided.is_empty() == (most < 0)
  }
}

test "no swap across the last seat is more in doubt than the next one" (
  outcomes: FewOutcomes,
  named: List<Rower>,
) {
  // A chain through everyone makes sure that they're all linked.
  chain = List.filled_by(5, at => beats(Rower.all[at].name, Rower.all[at + 1].name, 0.1))
  sure = certainty_of(comparisons_of(outcomes) + chain, 2)
  expect_most_doubtful_swaps(sure, candidates_of(named))
}

test "the next swap goes by the margin, and not by the difference of two rounded times" {
  // Bea is a third of a microsecond behind Ann, and Cat is 0.505 and another third behind Bea.
  sure = certainty_of([beats("Ann", "Bea", 0.000001, 3000), beats("Bea", "Cat", 1.515001, 3000)])
  rows = sure.standings.groups[0].standings
  expect rows[2].behind - rows[1].behind == 0.505001
  expect choose(sure, 1, ["Bea", "Cat"], []).next_swap == ("Bea", "Cat")
  expect_most_doubtful_swaps(sure, ["Bea", "Cat"])
}
