// Short ways to write races in tests.
import ./races { Boat, FinishTime, Meters, Race, RaceId, Seconds }
import ./swaps { Comparison }

// The crew's names are separated by spaces.
pub fn boat(name: Str, crew: Str, time: FinishTime) -> Boat {
  Boat { name, crew: crew.words().map(rower => "{rower}"), time }
}

// A race of Blue against Red.
pub fn race(
  name: Str,
  blue: Str,
  blue_time: FinishTime,
  red: Str,
  red_time: FinishTime,
  session: Str = "Mon",
  distance: Meters = 1000,
) -> Race {
  Race(
    RaceId { session, name },
    distance,
    boat("Blue", blue, blue_time),
    boat("Red", red, red_time),
  )
}

// A comparison over 1000 m that finds `rower` faster by `margin`, in a session of its own.
pub fn beats(rower: Str, rival: Str, margin: Seconds) -> Comparison {
  session = "{rower} beats {rival} by {margin}"
  Comparison {
    before: RaceId { session, name: "1" },
    after: RaceId { session, name: "2" },
    rower,
    rival,
    swing: margin * 2,
    distance: 1000,
  }
}

// For generated tests. With so few rowers, repeats and loops are common.
pub type Rower = ann | bea | cat | dee | eve | fay
pub type Tenths = Int where -40 <= it <= 40
pub data Outcome { rower: Rower, rival: Rower, tenths: Tenths }

// Leaves out a rower against themselves, which no pair of races can give.
pub fn comparisons_of(outcomes: [Outcome]) -> List<Comparison> {
  outcomes.filter(outcome => outcome.rower != outcome.rival).map(outcome => {
    beats(outcome.rower.name, outcome.rival.name, Seconds.units(outcome.tenths * 100_000))
  })
}
