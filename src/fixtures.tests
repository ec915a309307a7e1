// Short ways to write races and comparisons in tests, and to draw them.
import ./certainty { Certainty }
import ./races { Boat, FinishTime, Race, RaceId }
import ./standings
import ./swaps { Comparison }
import ./units { Meters, Seconds }

// The crew's names are separated by spaces.
pub fn boat(name: Str, crew: Str, time: FinishTime) -> Boat {
  Boat { name, crew: crew.words().map(rower => "{rower}"), time }
}

// A race of Blue against Red.
pub fn race(
  name: Str,
  blue: Str,
  blue_time: FinishTime,
  red: Str,
  red_time: FinishTime,
  session: Str = "Mon",
  distance: Meters = 1000,
) -> Race {
  Race(
    RaceId { session, name },
    distance,
    boat("Blue", blue, blue_time),
    boat("Red", red, red_time),
  )
}

// A comparison that finds `rower` faster by `margin` over the distance, in a session of its own.
pub fn beats(rower: Str, rival: Str, margin: Seconds, distance: Meters = 1000) -> Comparison {
  session = "{rower} beats {rival} by {margin} over {distance}"
  Comparison {
    before: RaceId { session, name: "1" },
    after: RaceId { session, name: "2" },
    rower,
    rival,
    swing: margin * 2,
    distance,
  }
}

// The names r0, r1 and so on.
pub fn numbered(count: Size, prefix: Str = "r") -> List<Text> {
  List.filled_by(count, at => "{prefix}{at}")
}

// Each rower beats the next by `margin`, and the last beats the first.
pub fn ring(rowers: [Text], margin: Seconds, distance: Meters = 1000) -> List<Comparison> {
  List.filled_by(rowers.size, at => {
    beats(rowers[at], rowers[(at + 1) % rowers.size], margin, distance)
  })
}

// Every group gets this tolerance, whether it's in dispute or not.
pub fn certainty_of(comparisons: [Comparison], tolerance: Seconds = 0.5) -> Certainty {
  ranked = standings.rank(comparisons)
  Certainty(ranked, ranked.groups.map(_ => tolerance))
}

// For generated tests. With so few rowers, repeats and loops are common.
pub type Rower = ann | bea | cat | dee | eve | fay
pub type Tenths = Int where -40 <= it <= 40
pub data Outcome { rower: Rower, rival: Rower, tenths: Tenths, course: Course }
pub type FewOutcomes = List<Outcome> where it.size <= 14  // Few enough to try every loop.

// Over 750, 1500 and 1750 m, most margins have to be rounded.
pub table Course | meters: Meters {
  m1000          | 1000
  m500           | 500
  m750           | 750
  m1500          | 1500
  m1750          | 1750
  m2000          | 2000
}

// Every course divides 42,000 m, so a margin is a whole number of 84ths of a microsecond.
pub const parts_per_microsecond = 84

pub fn unrounded_margin(comparison: Comparison) -> Int {
  require 42_000 % comparison.distance == 0

  comparison.swing.units * (42_000 / comparison.distance)
}

// Leaves out a rower against themselves, which no pair of races can give.
pub fn comparisons_of(outcomes: [Outcome]) -> List<Comparison> {
  outcomes.filter(outcome => outcome.rower != outcome.rival).map(outcome => {
    margin = Seconds.units(outcome.tenths * 100_000)
    beats(outcome.rower.name, outcome.rival.name, margin, outcome.course.meters)
  })
}

// Every loop that visits no rower twice and disagrees, found by trying them all.
pub fn every_bad_loop(evidence: [Comparison], tolerance: Seconds) -> List<List<Comparison>> {
  steps = evidence + evidence.map(comparison => comparison.flipped())
  steps.flat_map(step => bad_loops_from([step], steps, tolerance))
}

fn bad_loops_from(
  path: [Comparison],
  steps: [Comparison],
  tolerance: Seconds,
) -> List<List<Comparison>> {
  end = path[path.size - 1].rival
  if end == path[0].rower {
    allowed = tolerance.units * parts_per_microsecond * path.size
    return if path.sum(step => unrounded_margin(step)) > allowed { [copy path] } else { [] }
  }

  steps
    .filter(step => step.rower == end and not path.any(earlier => earlier.rival == step.rival))
    .flat_map(step => bad_loops_from(path + [step], steps, tolerance))
}

// One race of a drawn season, in which two crews of three keep trading rowers. Repeats and swaps
// back are common, so that a race is often in several comparisons.
pub data Heat { change: Change, lead: Tenths }
pub type Change = swap(Berth, Berth) | same_crews | new_session(Course)
pub type Berth = Int where 0 <= it < 3
pub type Heats = List<Heat> where it.size <= 14

pub fn races_from(heats: [Heat]) -> List<Race> {
  var blue = [Rower.ann, Rower.bea, Rower.cat], red = [Rower.dee, Rower.eve, Rower.fay]
  var session = 0, distance: Meters = 1000, results = List<Race>()
  for at, heat in heats {
    match heat.change {
      :swap(one, other) => swap(edit blue[one], edit red[other])
      :same_crews => {}
      :new_session(course) => {
        session += 1
        distance = course.meters
      }
    }

    blue_crew = blue.map(rower => rower.name).join(" ")
    red_crew = red.map(rower => rower.name).join(" ")
    red_time = Seconds.units((2000 + heat.lead) * 100_000)
    results.push(race("{at}", blue_crew, 200, red_crew, red_time, "s{session}", distance))
  }

  results
}
