import ./fixtures { race }

fn pairs(pairing: Pairing) -> List<Text> {
  pairing.comparisons.map(found => "{found.before}, {found.after}")
}

test "no races give nothing" { expect pair_up([]) == Pairing {} }

test "a race can pair with one that wasn't just before it" {
  pairing = pair_up([
    race("1", "Ann Bea", 200, "Cat Dee", 200),
    race("2", "Cat Bea", 200, "Ann Dee", 200),
    race("3", "Ann Dee", 200, "Cat Bea", 200),
  ])

  expect pairs(pairing) == ["Mon #1, Mon #2", "Mon #1, Mon #3"]
  expect pairing.skipped.map(pair => "{pair.before}, {pair.after}, {pair.reason.name}")
    == ["Mon #2, Mon #3, not_one_swap"]
  expect pairing.unused.is_empty()
}

test "sessions are kept apart, even if their races are mixed together" {
  pairing = pair_up([
    race("1", "Ann", 200, "Bea", 200),
    race("1", "Bea", 200, "Ann", 200, session: "Tue"),
    race("2", "Bea", 200, "Ann", 200),
  ])

  expect pairs(pairing) == ["Mon #1, Mon #2"]
  expect pairing.skipped.is_empty()
  expect pairing.unused == [RaceId { session: "Tue", name: "1" }]
}

// A few seatings of the same squad, so that swaps and near misses are both common.
table Seating   | blue: Str | red: Str {
  start         | "A B"     | "C D"
  bows_traded   | "C B"     | "A D"
  diagonal      | "D B"     | "C A"
  sterns_traded | "A D"     | "C B"
  both_traded   | "C D"     | "A B"
  reseated      | "B C"     | "A D"
  substitute    | "E B"     | "A D"
}

type Day = mon | tue

// Tries every swap, and sees whether one of them gives the later crews.
fn is_one_swap_apart(before: Seating, after: Seating) -> Bool {
  for blue_seat in 0..2 {
    for red_seat in 0..2 {
      var blue = before.blue.words().list(), red = before.red.words().list()
      swap(edit blue[blue_seat], edit red[red_seat])
      if blue.join(" ") == after.blue and red.join(" ") == after.red { return true }
    }
  }

  false
}

test "each valid pair is counted once, and every other race is named" (plan: List<(Day, Seating)>) {
  var races = List<Race>(), expected = List<Text>(), unused = List<Text>()
  for at, (day, seating) in plan {
    races.push(race("{at}", seating.blue, 200, seating.red, 200, session: day.name))
    var has_partner = false
    for other_at, (other_day, other) in plan {
      if other_day != day or not is_one_swap_apart(seating, other) { continue }
      has_partner = true
      if at < other_at { expected.push("{day.name} #{at}, {day.name} #{other_at}") }
    }

    if not has_partner { unused.push("{day.name} #{at}") }
  }

  pairing = pair_up(races)
  expect pairs(pairing).sorted() == expected.sorted()
  expect pairing.unused.map(id => "{id}").sorted() == unused.sorted()
}

test "a pair is listed as skipped if it's invalid, and consecutive in its session" (
  plan: List<(Day, Seating)>,
) {
  var races = List<Race>(), expected = List<Text>()
  for at, (day, seating) in plan {
    races.push(race("{at}", seating.blue, 200, seating.red, 200, session: day.name))
    previous = plan[..at].find_last_where(((other_day, _)) => other_day == day) else continue
    if not is_one_swap_apart(plan[previous].1, seating) {
      expected.push("{day.name} #{previous}, {day.name} #{at}")
    }
  }

  expect pair_up(races).skipped.map(pair => "{pair.before}, {pair.after}").sorted()
    == expected.sorted()
}
