import ./src/fixtures { Course, Tenths, race }

test "no races give an empty analysis" {
  analysis = analyze([])
  expect analysis.standings.groups.is_empty() and analysis.contradictions.is_empty()
}

test "a race can't be given twice" {
  twice = race("1", "Ann", 200, "Bea", 200)
  expect analyze([twice, twice]) fails DuplicateRace { id: RaceId { session: "Mon", name: "1" } }
}

test "rowers who were never swapped aren't ranked, and nor are those of an invalid pair" {
  analysis = analyze([
    race("1", "Ann Bea", 200, "Cat Dee", 202),
    race("2", "Cat Bea", 200, "Ann Dee", 200),
    race("3", "Cat Dee", 200, "Eve Bea", 200),
  ])

  expect analysis.standings.margin("Ann", "Cat") == 1
  expect analysis.unranked == ["Bea", "Dee", "Eve"]
  expect analysis.unused == [RaceId { session: "Mon", name: "3" }]
}

test "a contradiction only puts its own group in dispute" {
  analysis = analyze([
    race("1", "Ann", 200, "Bea", 202),
    race("2", "Bea", 202, "Ann", 200),
    race("3", "Ann", 209, "Bea", 200),
    race("4", "Cat", 200, "Dee", 202),
    race("5", "Dee", 202, "Cat", 200),
  ])

  expect analysis.standings.groups.map(group => analysis.is_disputed(group)) == [true, false]
}

type Seat = Int where 0 <= it < 3
data Piece { blue_seat: Seat, red_seat: Seat, wind: Tenths }

// A boat's time, if each rower takes their own number of tenths off it.
fn time_of(crew: [Int], speeds: [Tenths], handicap: Int) -> Seconds {
  Seconds.units((2000 + handicap - crew.sum(rower => speeds[rower])) * 100_000)
}

test "a simulated practice reveals the true speeds, whatever the hulls and the wind" (
  speeds: [Tenths; 6],
  hull: Tenths,
  pieces: List<Piece>,
) {
  var blue = [0, 1, 2], red = [3, 4, 5], results = List<Race>(), swapped = List<(Int, Int)>()
  for at, piece in pieces.first_items(12) {
    if at > 0 {
      swapped.push((blue[piece.blue_seat], red[piece.red_seat]))
      swap(edit blue[piece.blue_seat], edit red[piece.red_seat])
    }

    blue_crew = blue.map(rower => "{rower}").join(" ")
    red_crew = red.map(rower => "{rower}").join(" ")
    blue_time = time_of(blue, speeds, piece.wind + hull)
    results.push(race("{at}", blue_crew, blue_time, red_crew, time_of(red, speeds, piece.wind)))
  }

  analysis = analyze(results, tolerance: 0)
  expect analysis.contradictions.is_empty() and analysis.skipped.is_empty()
  for (one, other) in swapped {
    expect analysis.standings.margin("{one}", "{other}") is not none
  }

  for one in 0..6 {
    for other in 0..6 {
      margin = analysis.standings.margin("{one}", "{other}") else continue
      expect margin.units == (speeds[one] - speeds[other]) * 100_000
    }
  }
}

data Outing { course: Course, hull: Tenths, wind: Tenths, rower: Index, rival: Index }
type Index = Int where 0 <= it < 6

// Each outing is two races of singles, in which a rower's speed counts for more on a longer course.
test "outings over different distances reveal the true speeds" (
  speeds: [Tenths; 6],
  outings: List<Outing>,
) {
  var results = List<Race>()
  for at, Outing { course, hull, wind, rower, rival } in outings {
    if rower == rival { continue }
    for name, (blue, red) in [(rower, rival), (rival, rower)] {
      start = 200_000_000 + name * wind * 100_000
      blue_time = Seconds.units(start + hull * 100_000 - speeds[blue] * 100 * course.meters)
      red_time = Seconds.units(start - speeds[red] * 100 * course.meters)
      results.push(race("{name}", "{blue}", blue_time, "{red}", red_time, "{at}", course.meters))
    }
  }

  analysis = analyze(results, tolerance: 0)
  expect analysis.contradictions.is_empty() and analysis.unranked.is_empty()
  for one in 0..6 {
    for other in 0..6 {
      estimate = analysis.estimate("{one}", "{other}") else continue
      expect estimate.margin.units == (speeds[one] - speeds[other]) * 100_000
      expect estimate.chain.sum(step => step.margin()) == estimate.margin
    }
  }
}

test "a dispute widens the give-or-take of its own group, and no other" {
  results = [
    race("1", "Ann", 200, "Bea", 200),
    race("2", "Bea", 200, "Ann", 200),
    race("1", "Ann", 200, "Bea", 204, session: "Tue"),
    race("2", "Bea", 204, "Ann", 200, session: "Tue"),
    race("3", "Cat", 200, "Dee", 202),
    race("4", "Dee", 202, "Cat", 200),
  ]

  analysis = analyze(results)
  expect analysis.standings.groups.map(group => analysis.needed_tolerance(group)) == [2, 0]
  expect analysis.certainty().give_or_take("Ann", "Bea") == 1.41
  expect analysis.certainty().give_or_take("Cat", "Dee") == 0.5
  expect analyze(results, tolerance: 3).certainty().give_or_take("Ann", "Bea") == 2.12
}

test "a pick may have rowers who aren't ranked, but not ones who never raced" {
  analysis =
    analyze([race("1", "Ann Bea", 200, "Cat Dee", 202), race("2", "Cat Bea", 200, "Ann Dee", 200)])
  expect analysis.pick(1, ["Cat", "Bea", "Ann"]) == Pick {
    seated: [],
    undecided: ["Bea", "Ann"],
    out: ["Cat"],
    next_swap: ("Cat", "Bea"),
    is_disputed: false,
  }

  expect analysis.pick(1, ["Ann", "Zoe"]) fails :unknown_rower("Zoe")
}
