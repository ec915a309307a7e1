import ./fixtures { boat, race }

fn opening() -> Race { race("1", "Ann Bea", 200, "Cat Dee", 203) }

fn compare_crews(blue: Str, red: Str) -> Comparison {
  compare(opening(), race("2", blue, 210, red, 209))
}

test "the rower is worth half of the swing" {
  found = compare_crews("Cat Bea", "Ann Dee")
  expect found.rower == "Ann" and found.rival == "Cat"
  expect found.swing == 4 and found.margin() == 2
  expect found.flipped().rower == "Cat" and found.flipped().margin() == -2
}

test "the two rowers needn't have the same seat number" {
  found = compare_crews("Ann Cat", "Bea Dee")
  expect found.rower == "Bea" and found.rival == "Cat"
}

test "a margin is scaled to 1000 m" {
  before = race("1", "Ann", 100, "Bea", 101, distance: 500)
  expect compare(before, race("2", "Bea", 101, "Ann", 100, distance: 500)).margin() == 2
}

test "any other change in the crews is refused" {
  expect compare_crews("Ann Bea", "Cat Dee") fails :same_crews
  expect compare_crews("Cat Dee", "Ann Bea") fails :not_one_swap
  expect compare_crews("Bea Ann", "Cat Dee") fails :not_one_swap
  expect compare_crews("Bea Cat", "Ann Dee") fails :not_one_swap
  expect compare_crews("Ann Bea Cat", "Dee") fails :not_one_swap
  expect compare_crews("Eve Bea", "Cat Dee") fails :different_rowers
  expect compare_crews("Cat Bea", "Eve Dee") fails :different_rowers
  expect compare_crews("Cat Eve", "Ann Dee") fails :different_rowers
  expect compare_crews("Cat Bea Eve", "Ann Dee") fails :different_rowers
}

test "a swap under other conditions is refused" {
  expect compare(
    opening(),
    race("2", "Cat Bea", 200, "Ann Dee", 200, session: "Tue"),
  ) fails :different_sessions
  expect compare(
    opening(),
    race("2", "Cat Bea", 200, "Ann Dee", 200, distance: 1001),
  ) fails :different_distances

  id = RaceId { session: "Mon", name: "2" }
  other_hull = Race(id, 1000, boat("Blue", "Cat Bea", 200), boat("Teal", "Ann Dee", 200))
  expect compare(opening(), other_hull) fails :different_boats
}

test "the largest swing over the shortest course doesn't overflow" {
  before = race("1", "Ann", 0.000001, "Bea", 86_400, distance: 1)
  after = race("2", "Bea", 86_400, "Ann", 0.000001, distance: 1)
  expect compare(before, after).margin() == 86_399_999.999
}
