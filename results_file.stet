// Reads a coach's results from CSV, which has a row for each boat in each race:
//
//     session,race,distance,boat,time,crew
//     Mon,1,1000,Blue,3:21.4,Ann / Bea
//     Mon,1,1000,Red,3:23.0,Cat / Dee

pub module

import csv
import unicode
import ./seat_race { Boat, Meters, Race, RaceId }
import ./src/results/names { Spellings, has_letter_or_digit, is_ditto, key_of, looks_blank }
import ./src/results/times { is_rowable, pace_fault, parse_time }

pub data Mistake { line: Int, message: Text }

Mistake is Shown {
  fn text(self) -> Text { "line {@line}: {@message}" }
}

type Column = session | race | distance | boat | time | crew

// A row as it was typed, and the number of its line.
type Line { number: Int, cells: List<Text> }

type Row { line: Int, id: RaceId, distance: Meters, boat: Boat }
  claim is_rowable(@boat.time, @distance)

// Whether each row is a boat of one race, and each race is just what its two rows say.
spec fn accounts_for(races: [Race], rows: [Row]) -> Bool {
  races.all_distinct(race => race.id)
    and (every row in rows {
      any race in races { race.id == row.id }
    })
    and every race in races { is_race_of(race, rows.filter(row => row.id == race.id)) }
}

spec fn is_race_of(race: Race, rows: [Row]) -> Bool {
  rows.size == 2
    and race.is_between(rows[0].boat, rows[1].boat)
    and every row in rows { row.id == race.id and row.distance == race.distance }
}

// Returns the races in the order that they first appear, or fails with a Mistake.
pub fn parse(text: Str) -> List<Race> fails Mistake {
  claim if succeeds { accounts_for(result, rows_of(read_lines(text))) }
  claim if succeeds {
    every race in result {
      is_rowable(race.first.time, race.distance) and is_rowable(race.second.time, race.distance)
    }
  }

  races_of(rows_of(read_lines(text)))
}

fn races_of(rows: [Row]) -> List<Race> {
  claim if succeeds { accounts_for(result, rows) }
  claim if fails Mistake { line, .. } {
    any row in rows { row.line == line }
  }

  rows.group_by(row => row.id).map((_, boats) => race_of(boats))
}

// Returns the lines that aren't blank, starting with the header. Each is read by itself, because to
// CSV two stray quotes, such as ditto marks, are one cell, which hides the rows between them.
fn read_lines(text: Str) -> List<Line> {
  // Each line of the text is a blank row, or is returned with just its own cells.
  claim if succeeds {
    every at, typed in text.lines() {
      cells = cells_of(typed, separator_of(text.lines()))
      is_blank_row(cells) or any line in result { line.number == at + 1 and line.cells == cells }
    }
  }

  typed_lines = text.lines()
  separator = separator_of(typed_lines)
  var lines = List<Line>()
  for at, typed in typed_lines {
    number = at + 1
    cells = cells_of(typed, separator) catch e {
      fail Mistake { line: number, message: advice(e.kind) }
    }

    if not is_blank_row(cells) { lines.push(Line { number, cells }) }
  }

  lines
}

fn cells_of(line: Str, separator: csv.Separator) -> List<Text> {
  // The plain reader would drop a byte-order mark from the start of every line.
  var reader = csv.reader_with_blank_lines(line, separator)
  if not reader.next() { return [] }

  // CSV allows a lone CR within quotes, but an editor shows it as the end of the line.
  if line.has('\r') { fail csv.ParseError { line: 1, kind: :unclosed_quote } }
  reader.row
}

fn advice(kind: csv.ErrorKind) -> Text {
  match kind {
    :unclosed_quote =>
      "a quote isn't closed on this line, so close the quote or remove the line break"
    else => "{kind.message()}"
  }
}

// A spreadsheet saves an empty row as a line of commas.
fn is_blank_row(cells: [Text]) -> Bool { cells.all(cell => looks_blank(cell)) }

const separators: List<csv.Separator> = [',', ';', '\t', '|']

// The one that finds the most of the six columns in the header.
fn separator_of(lines: [Str]) -> csv.Separator {
  separators.max_by(separator => {
    for line in lines {
      // One that gets as far as an open quote beats one that doesn't, so that's what is reported.
      cells = cells_of(line, separator) catch e {
        return if e.kind == :unclosed_quote { 1 } else { 0 }
      }

      if is_blank_row(cells) { continue }
      return Column.all.count(column => cells.any(heading => column.has_heading(heading)))
    }

    0
  }) else panic("there are separators")
}

fn Column.has_heading(self, heading: Str) -> Bool { key_of(heading) == @name }

// `positions` says where each Column is in a line of `width` cells.
type Header { positions: List<Size>, width: Size }

fn read_header(line: Line) -> Header {
  positions: List<Size> = Column.all.map(column => {
    position = line.cells.find_where(heading => column.has_heading(heading))
      else fail Mistake { line: line.number, message: "the header has no {column.name} column" }
    if line.cells.count(heading => column.has_heading(heading)) > 1 {
      fail Mistake {
        line: line.number,
        message: "the header has more than one {column.name} column",
      }
    }

    position
  })

  Header { positions, width: line.cells.size }
}

fn rows_of(lines: [Line]) -> List<Row> {
  // No line after the header is passed over.
  claim if succeeds {
    result.size == lines.size - 1 and every at, row in result { row.line == lines[at + 1].number }
  }

  header = read_header(lines.first() else Line { number: 1, cells: [] })
  var spellings = FirstSpellings {}
  lines[1..].map(line => read_row(header, line, edit spellings))
}

fn read_row(header: Header, typed: Line, edit spellings: FirstSpellings) -> Row {
  claim if succeeds { result.line == typed.number }
  claim if fails Mistake { line, .. } { line == typed.number }

  line = typed.number
  if typed.cells.size != header.width {
    fail Mistake { line, message: "a row has a different number of cells than the header" }
  }

  id = RaceId {
    session: spellings.sessions.of(header.cell(typed, :session)),
    name: spellings.races.of(header.cell(typed, :race)),
  }

  // Every ^ or -//- would be the same session, and would pair races from different days.
  if not has_letter_or_digit(id.session) {
    fail Mistake {
      line,
      message: "the session has no letter or digit, and each session needs a name of its own",
    }
  }

  distance = parse_distance(header.cell(typed, :distance))
    else fail Mistake { line, message: "the distance should be whole meters, such as 1000" }
  name = spellings.boats.of(header.cell(typed, :boat))
  time = parse_time(header.cell(typed, :time)) else fail Mistake {
    line,
    message: "the time should look like 3:21.4 or 201.4, and be above 0 and at most 24 hours",
  }

  if pace_fault(time, distance) is some(fault) {
    fail Mistake {
      line,
      message: "the time is too {fault.name} for {distance} m, and should look like 3:21.4 or 201.4",
    }
  }

  crew = header.cell(typed, :crew).split('/').map(rower => spellings.rowers.of(rower))
  if crew.any(rower => looks_blank(rower)) {
    fail Mistake { line, message: "the crew has a seat with no name" }
  }

  // Every ? would be the same rower, and would link people who were never compared.
  if not crew.all(rower => has_letter_or_digit(rower)) {
    fail Mistake {
      line,
      message: "a seat has no letter or digit, and each rower needs a name of their own",
    }
  }

  Row { line, id, distance, boat: Boat { name, crew, time } }
}

fn Header.cell(self, line: Line, column: Column) -> Str {
  text = unicode.trim(line.cells[@positions[Int(column)]])
  if looks_blank(text) {
    fail Mistake { line: line.number, message: "the {column.name} is blank" }
  }

  if text.split('/').any(name => is_ditto(name)) {
    fail Mistake {
      line: line.number,
      message: "the {column.name} has a ditto mark, so write it out",
    }
  }

  text
}

// Each column of names keeps its own, so a boat's name has no bearing on how a rower's is spelled.
type FirstSpellings {
  sessions: Spellings = Spellings(),
  races: Spellings = Spellings(),
  boats: Spellings = Spellings(),
  rowers: Spellings = Spellings(),
}

// Finds the name that someone meant, by the same rule that matches names within a file.
pub fn find_name(names: [Text], typed: Str) -> Text? {
  key = key_of(typed)
  try names.first_where(name => key_of(name) == key)
}

fn parse_distance(text: Str) -> Meters? { Meters.of(try text.trim_suffix("m").trim().to_int()) }

fn race_of(rows: [Row]) -> Race {
  proved require every row in rows { row.id == rows[0].id }
  claim if succeeds { is_race_of(result, rows) }
  claim if fails Mistake { line, .. } {
    any row in rows { row.line == line }
  }

  last = rows.last() else panic("a race has a row")
  [one, other] = rows else fail Mistake {
    line: last.line,
    message: "{last.id} has {rows.size.with_noun("boat", "boats")}, and a race needs 2",
  }

  if one.distance != other.distance {
    fail Mistake { line: other.line, message: "{other.id} has another distance on line {one.line}" }
  }

  Race(one.id, one.distance, one.boat, other.boat) catch e {
    fail Mistake { line: other.line, message: "in {other.id}, {e}" }
  }
}
