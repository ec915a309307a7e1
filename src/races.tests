import ./fixtures { boat, race }

fn race_of(one: Boat, other: Boat) -> Race {
  Race(RaceId { session: "Mon", name: "1" }, 1000, one, other)
}

test "the gap is the first boat's lead" {
  expect race("1", "Ann", 200, "Bea", 201.5).gap() == 1.5
  expect race("1", "Ann", 203, "Bea", 201.5).gap() == -1.5
}

test "the boats can be given in either order" {
  blue = boat("Blue", "Ann", 200)
  red = boat("Red", "Bea", 201)
  expect race_of(red, blue) == race_of(blue, red)
}

test "a race that can't have happened is refused" {
  expect race_of(boat("Red", "Ann", 200), boat("Red", "Bea", 200)) fails :same_boat_twice("Red")
  expect race("1", "", 200, "Bea", 200) fails :empty_boat("Blue")
  expect race("1", "Ann", 200, "", 200) fails :empty_boat("Red")
  expect race("1", "Ann Ann", 200, "Bea Cat", 200) fails :rower_twice("Ann")
  expect race("1", "Ann Bea", 200, "Bea Cat", 200) fails :rower_twice("Bea")
}
