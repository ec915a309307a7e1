// A race as the coach recorded it: two boats, their crews and their finishing times.
import ./units { Meters, Seconds }

// The limit of a day keeps sums of times far from overflow.
pub type FinishTime = Seconds where 0 < it <= 86_400

// The crew is in seat order. Rowers are told apart by their exact names.
pub data Boat { name: Text, crew: List<Text>, time: FinishTime }

pub data RaceId { session: Text, name: Text }

RaceId is Shown {
  fn text(self) -> Text { "{@session} #{@name}" }
}

// The boats are kept in order of their names, so that two races of the same boats line up whichever
// way they were written down.
pub type Race {
  pub readonly id: RaceId,
  pub readonly distance: Meters,
  pub readonly first: Boat,
  pub readonly second: Boat,
}
  claim @first.name < @second.name
  claim can_race(@first, @second)

// Whether these are two different boats, each with a crew, and nobody is in two seats.
spec fn can_race(one: Boat, other: Boat) -> Bool {
  one.name != other.name
    and one.crew.size > 0
    and other.crew.size > 0
    and one.crew.all_distinct(rower => rower)
    and other.crew.all_distinct(rower => rower)
    and every rower in one.crew { not other.crew.has(rower) }
}

// Whether the race is of just these two boats, each with its own name, crew and time.
pub spec fn Race.is_between(self, one: Boat, other: Boat) -> Bool {
  (@first == one and @second == other) or (@first == other and @second == one)
}

pub type InvalidRace = same_boat_twice(Text) | empty_boat(Text) | rower_twice(Text)

InvalidRace is Shown {
  fn text(self) -> Text {
    match self {
      :same_boat_twice(boat) => "both boats are called {boat}"
      :empty_boat(boat) => "{boat} has no crew"
      :rower_twice(rower) => "{rower} is in two seats at once"
    }
  }
}

// Fails with an InvalidRace if the race can't have happened. The boats may come in either order.
pub fn Race.new(take id: RaceId, distance: Meters, take one: Boat, take other: Boat) -> Race
    fails InvalidRace {
  claim succeeds == can_race(old one, old other)
  claim if succeeds {
    result.id == old id and result.distance == distance and result.is_between(old one, old other)
  }

  if one.name == other.name { fail InvalidRace.same_boat_twice(one.name) }
  if one.crew.is_empty() { fail InvalidRace.empty_boat(one.name) }
  if other.crew.is_empty() { fail InvalidRace.empty_boat(other.name) }

  rowers = one.crew + other.crew
  if first_repeat(rowers) is some(rower) { fail InvalidRace.rower_twice(rower) }

  if one.name < other.name {
    Race { id, distance, first: one, second: other }
  } else {
    Race { id, distance, first: other, second: one }
  }
}

pub fn first_repeat(rowers: [Text]) -> Text? {
  claim (result is none) == rowers.all_distinct(rower => rower)

  var seated = Set<Text>()
  for at, rower in rowers {
    invariant every name: Text { seated.has(name) == rowers[..at].has(name) }

    if not seated.add(rower) { return rower }
  }

  none
}

// How long before the second boat the first one finished. It's negative if the second boat won.
pub fn Race.gap(self) -> Seconds { @second.time - @first.time }

pub fn Race.rowers(self) -> List<Text> { @first.crew + @second.crew }
