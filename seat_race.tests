import ./src/fixtures { Berth, Course, Heat, Rower, Tenths, race, races_from }

test "no races give an empty analysis" {
  analysis = analyze([])
  expect analysis.standings.groups.is_empty() and analysis.contradictions.is_empty()
}

test "a race can't be given twice" {
  twice = race("1", "Ann", 200, "Bea", 200)
  expect analyze([twice, twice]) fails DuplicateRace { id: RaceId { session: "Mon", name: "1" } }
}

test "rowers who were never swapped aren't ranked, and nor are those of an invalid pair" {
  analysis = analyze([
    race("1", "Ann Bea", 200, "Cat Dee", 202),
    race("2", "Cat Bea", 200, "Ann Dee", 200),
    race("3", "Cat Dee", 200, "Eve Bea", 200),
  ])

  expect analysis.standings.margin("Ann", "Cat") == 1
  expect analysis.unranked == ["Bea", "Dee", "Eve"]
  expect analysis.unused == [RaceId { session: "Mon", name: "3" }]
}

test "a contradiction only puts its own group in dispute" {
  analysis = analyze([
    race("1", "Ann", 200, "Bea", 202),
    race("2", "Bea", 202, "Ann", 200),
    race("3", "Ann", 209, "Bea", 200),
    race("4", "Cat", 200, "Dee", 202),
    race("5", "Dee", 202, "Cat", 200),
  ])

  expect analysis.standings.groups.map(group => analysis.is_disputed(group)) == [true, false]
}

// The boat with the time that it would row, if each rower took their own number of tenths off it.
fn rowed(boat: Boat, speeds: [Tenths], handicap: Int) -> Boat {
  gain = boat.crew.sum(name => speeds[Int(Rower.from_name(name) else panic("it's a Rower"))])
  Boat { ..boat, time: Seconds.units((2000 + handicap - gain) * 100_000) }
}

test "a simulated practice reveals the true speeds, whatever the hulls and the wind" (
  speeds: [Tenths; 6],
  hull: Tenths,
  winds: [Tenths; 12],
  trades: List<(Berth, Berth)>,
) {
  heats = trades.first_items(12).map(((blue, red)) => Heat { change: :swap(blue, red), lead: 0 })
  var results = List<Race>()
  for at, drawn in races_from(heats) {
    blue = rowed(drawn.first, speeds, winds[at] + hull)
    results.push(Race(drawn.id, drawn.distance, blue, rowed(drawn.second, speeds, winds[at])))
  }

  analysis = analyze(results, tolerance: 0)
  expect analysis.contradictions.is_empty() and analysis.skipped.is_empty()
  for at in 1..results.size {
    one = results[at].first.crew[trades[at].0]
    other = results[at].second.crew[trades[at].1]
    expect analysis.standings.margin(one, other) is not none
  }

  for one in Rower.all {
    for other in Rower.all {
      margin = analysis.standings.margin(one.name, other.name) else continue
      expect margin.units == (speeds[Int(one)] - speeds[Int(other)]) * 100_000
    }
  }
}

data Outing { course: Course, hull: Tenths, wind: Tenths, rower: Rower, rival: Rower }

// Each outing is two races of singles, in which a rower's speed counts for more on a longer course.
test "outings over different distances reveal the true speeds" (
  speeds: [Tenths; 6],
  outings: List<Outing>,
) {
  var results = List<Race>()
  for at, Outing { course, hull, wind, rower, rival } in outings {
    if rower == rival { continue }
    for name, (blue, red) in [(rower, rival), (rival, rower)] {
      start = 200_000_000 + name * wind * 100_000
      blue_time = Seconds.units(start + hull * 100_000 - speeds[Int(blue)] * 100 * course.meters)
      red_time = Seconds.units(start - speeds[Int(red)] * 100 * course.meters)
      results.push(race("{name}", blue.name, blue_time, red.name, red_time, "{at}", course.meters))
    }
  }

  analysis = analyze(results, tolerance: 0)
  expect analysis.contradictions.is_empty() and analysis.unranked.is_empty()
  for one in Rower.all {
    for other in Rower.all {
      estimate = analysis.estimate(one.name, other.name) else continue
      expect estimate.margin.units == (speeds[Int(one)] - speeds[Int(other)]) * 100_000
      expect estimate.chain.sum(step => step.margin()) == estimate.margin
    }
  }
}

test "a dispute widens the give-or-take of its own group, and no other" {
  results = [
    race("1", "Ann", 200, "Bea", 200),
    race("2", "Bea", 200, "Ann", 200),
    race("1", "Ann", 200, "Bea", 204, session: "Tue"),
    race("2", "Bea", 204, "Ann", 200, session: "Tue"),
    race("3", "Cat", 200, "Dee", 202),
    race("4", "Dee", 202, "Cat", 200),
  ]

  analysis = analyze(results)
  expect analysis.standings.groups.map(group => analysis.needed_tolerance(group)) == [2, 0]
  expect analysis.certainty().give_or_take("Ann", "Bea") == 1.41
  expect analysis.certainty().give_or_take("Cat", "Dee") == 0.5
  expect analyze(results, tolerance: 3).certainty().give_or_take("Ann", "Bea") == 2.12
}

test "a pick may have rowers who aren't ranked, but not ones who never raced" {
  analysis =
    analyze([race("1", "Ann Bea", 200, "Cat Dee", 202), race("2", "Cat Bea", 200, "Ann Dee", 200)])
  expect analysis.pick(1, ["Cat", "Bea", "Ann"]) == Pick {
    seated: [],
    undecided: ["Bea", "Ann"],
    out: ["Cat"],
    next_swap: ("Cat", "Bea"),
    is_disputed: false,
  }

  expect analysis.pick(1, ["Ann", "Zoe"]) fails :unknown_rower("Zoe")
}
