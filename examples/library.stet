// Uses the library directly, with no results file.
import seat_race { Boat, Race, RaceId }

fn main() {
  races = [
    Race(
      RaceId { session: "Mon", name: "1" },
      1000,
      Boat { name: "Blue", crew: ["Ann", "Bea"], time: 221.0 },
      Boat { name: "Red", crew: ["Cat", "Dee"], time: 223.0 },
    ),
    Race(
      RaceId { session: "Mon", name: "2" },
      1000,
      Boat { name: "Blue", crew: ["Cat", "Bea"], time: 225.5 },
      Boat { name: "Red", crew: ["Ann", "Dee"], time: 223.5 },
    ),
  ]

  analysis = seat_race.analyze(races, tolerance: 0.5)
  if analysis.estimate("Ann", "Cat") is some(estimate) {
    Console.print("Ann is {estimate.margin} s per 1000 m faster than Cat")
  }
}
