// Reads a coach's results from CSV, which has a row for each boat in each race:
//
//     session,race,distance,boat,time,crew
//     Mon,1,1000,Blue,3:21.4,Ann / Bea
//     Mon,1,1000,Red,3:23.0,Cat / Dee

pub module

import ./seat_race { Race }
import ./src/results/lines { read_lines }
import ./src/results/names { key_of }
import ./src/results/rows { Row, rows_of }
import ./src/results/times { is_rowable }

pub type Mistake = lines.Mistake

// Whether each row is a boat of one race, and each race is just what its two rows say.
spec fn accounts_for(races: [Race], rows: [Row]) -> Bool {
  races.all_distinct(race => race.id)
    and (every row in rows {
      any race in races { race.id == row.id }
    })
    and every race in races { is_race_of(race, rows.filter(row => row.id == race.id)) }
}

spec fn is_race_of(race: Race, rows: [Row]) -> Bool {
  rows.size == 2
    and race.is_between(rows[0].boat, rows[1].boat)
    and every row in rows { row.id == race.id and row.distance == race.distance }
}

// Returns the races in the order that they first appear, or fails with a Mistake.
pub fn parse(text: Str) -> List<Race> fails Mistake {
  claim if succeeds { accounts_for(result, rows_of(read_lines(text))) }
  claim if succeeds {
    every race in result {
      is_rowable(race.first.time, race.distance) and is_rowable(race.second.time, race.distance)
    }
  }

  races_of(rows_of(read_lines(text)))
}

// Finds the name that someone meant, by the same rule that matches names within a file.
pub fn find_name(names: [Text], typed: Str) -> Text? {
  key = key_of(typed)
  try names.first_where(name => key_of(name) == key)
}

fn races_of(rows: [Row]) -> List<Race> {
  claim if succeeds { accounts_for(result, rows) }
  claim if fails Mistake { line, .. } {
    any row in rows { row.line == line }
  }

  rows.group_by(row => row.id).map((_, boats) => race_of(boats))
}

fn race_of(rows: [Row]) -> Race {
  proved require every row in rows { row.id == rows[0].id }
  claim if succeeds { is_race_of(result, rows) }
  claim if fails Mistake { line, .. } {
    any row in rows { row.line == line }
  }

  last = rows.last() else panic("a race has a row")
  [one, other] = rows else fail Mistake {
    line: last.line,
    message: "{last.id} has {rows.size.with_noun("boat", "boats")}, and a race needs 2",
  }

  if one.distance != other.distance {
    fail Mistake { line: other.line, message: "{other.id} has another distance on line {one.line}" }
  }

  Race(one.id, one.distance, one.boat, other.boat) catch e {
    fail Mistake { line: other.line, message: "in {other.id}, {e}" }
  }
}
