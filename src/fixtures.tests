// Short ways to write races in tests.
import ./races { Boat, FinishTime, Meters, Race, RaceId }

// The crew's names are separated by spaces.
pub fn boat(name: Str, crew: Str, time: FinishTime) -> Boat {
  Boat { name, crew: crew.words().map(rower => "{rower}"), time }
}

// A race of Blue against Red.
pub fn race(
  name: Str,
  blue: Str,
  blue_time: FinishTime,
  red: Str,
  red_time: FinishTime,
  session: Str = "Mon",
  distance: Meters = 1000,
) -> Race {
  Race(
    RaceId { session, name },
    distance,
    boat("Blue", blue, blue_time),
    boat("Red", red, red_time),
  )
}
