// Short ways to write races in tests.
import ./races { Boat, FinishTime, Meters, Race, RaceId, Seconds }
import ./swaps { Comparison }

// The crew's names are separated by spaces.
pub fn boat(name: Str, crew: Str, time: FinishTime) -> Boat {
  Boat { name, crew: crew.words().map(rower => "{rower}"), time }
}

// A race of Blue against Red.
pub fn race(
  name: Str,
  blue: Str,
  blue_time: FinishTime,
  red: Str,
  red_time: FinishTime,
  session: Str = "Mon",
  distance: Meters = 1000,
) -> Race {
  Race(
    RaceId { session, name },
    distance,
    boat("Blue", blue, blue_time),
    boat("Red", red, red_time),
  )
}

// A comparison over 1000 m that finds `rower` faster by `margin`, in a session of its own.
pub fn beats(rower: Str, rival: Str, margin: Seconds) -> Comparison {
  session = "{rower}-{rival}"
  Comparison {
    before: RaceId { session, name: "1" },
    after: RaceId { session, name: "2" },
    rower,
    rival,
    swing: margin * 2,
    distance: 1000,
  }
}
