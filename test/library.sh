#!/bin/sh
# Adds the library to someone else's project, and calls it from there.
set -eu

library=$PWD
work=$(mktemp -d)
trap 'rm -rf "$work"' EXIT
cd "$work"

stet new . tool empty
stet add "$library" club/seat_race
cat > src/main.stet <<'STET'
import club/seat_race
import club/seat_race/results_file

const results = """
  session,race,distance,boat,time,crew
  Mon,1,1000,Blue,3:20,Ann / Bea
  Mon,1,1000,Red,3:23,Cat / Dee
  Mon,2,1000,Blue,3:25,Cat / Bea
  Mon,2,1000,Red,3:24,Ann / Dee
  """

fn main() {
  analysis = seat_race.analyze(results_file.parse(results))
  for group in analysis.standings.groups {
    for standing in group.standings { Console.print("{standing.rower} {standing.behind}") }
  }

  give_or_take = analysis.certainty().give_or_take("Ann", "Cat") else panic("they're linked")
  needed = analysis.needed_tolerance(analysis.standings.groups[0])
  Console.print("{give_or_take} {needed} {analysis.pick(1, ["Cat", "Ann"]).seated.join(" ")}")
  Console.print("{analysis == seat_race.analyze(results_file.parse(results))}")

  _ = results_file.parse("race") catch results_file.Mistake(found) {
    Console.print("{found == results_file.Mistake { line: 1, message: found.message }} {found}")
  }
}
STET

stet run src/main.stet > out
diff - out <<'OUT'
Ann 0.000000
Cat 2.000000
0.50 0.000000 Ann
true
true line 1: the header has no session column
OUT
