// Reads a coach's results from CSV, which has a row for each boat in each race:
//
//     session,race,distance,boat,time,crew
//     Mon,1,1000,Blue,3:21.4,Ann / Bea
//     Mon,1,1000,Red,3:23.0,Cat / Dee
import csv
import unicode
import ./races { Boat, FinishTime, Meters, Race, RaceId, Seconds }

pub data Mistake { line: Int, message: Text }

Mistake is Shown {
  fn text(self) -> Text { "line {@line}: {@message}" }
}

type Column = session | race | distance | boat | time | crew

type Row { line: Int, id: RaceId, distance: Meters, boat: Boat }

// Whether each row is a boat of one race, and each race is just what its two rows say.
spec fn accounts_for(races: [Race], rows: [Row]) -> Bool {
  races.all_distinct(race => race.id)
    and (every row in rows {
      any race in races { race.id == row.id }
    })
    and every race in races { is_race_of(race, rows.filter(row => row.id == race.id)) }
}

spec fn is_race_of(race: Race, rows: [Row]) -> Bool {
  rows.size == 2
    and race.is_between(rows[0].boat, rows[1].boat)
    and every row in rows { row.id == race.id and row.distance == race.distance }
}

// Returns the races in the order that they first appear, or fails with a Mistake.
pub fn parse(text: Str) -> List<Race> {
  claim if succeeds { read_rows(text) returns rows and accounts_for(result, rows) }

  rows = read_rows(text) catch csv.ParseError(e) {
    fail Mistake { line: e.line, message: "{e.kind.message()}" }
  }

  races_of(rows)
}

fn races_of(rows: [Row]) -> List<Race> {
  claim if succeeds { accounts_for(result, rows) }
  claim if fails Mistake { line, .. } {
    any row in rows { row.line == line }
  }

  rows.group_by(row => row.id).map((_, boats) => race_of(boats))
}

fn read_rows(text: Str) -> List<Row> {
  var reader = csv.named_reader(text, csv.guess_separator(text))
  reader.rename_columns(name => unicode.name_key(name))
  if Column.all.first_where(column => not reader.names.has(column.name)) is some(missing) {
    fail Mistake { line: reader.line, message: "the header has no {missing.name} column" }
  }

  var rows = List<Row>(), spellings = Spellings {}
  while reader.next() {
    // A spreadsheet saves an empty row as a line of commas.
    if not reader.row.all(cell => cell.is_blank()) { rows.push(read_row(reader, edit spellings)) }
  }

  rows
}

fn read_row(reader: csv.Reader, edit spellings: Spellings) -> Row {
  line = reader.line
  id = RaceId {
    session: spellings.of(:session, cell(reader, :session)),
    name: spellings.of(:race, cell(reader, :race)),
  }

  distance = parse_distance(cell(reader, :distance))
    else fail Mistake { line, message: "the distance should be whole meters, such as 1000" }
  name = spellings.of(:boat, cell(reader, :boat))
  time = parse_time(cell(reader, :time)) else fail Mistake {
    line,
    message: "the time should look like 3:21.4 or 201.4, and be above 0 and at most 24 hours",
  }

  crew = cell(reader, :crew).split('/').map(rower => spellings.of(:crew, rower))
  if crew.has("") {
    fail Mistake { line, message: "the crew has a seat with no name" }
  }

  Row { line, id, distance, boat: Boat { name, crew, time } }
}

fn cell(reader: csv.Reader, column: Column) -> Str {
  text = unicode.trim(reader.get(column.name) else panic("the header has every column"))
  if text.is_empty() {
    fail Mistake { line: reader.line, message: "the {column.name} is blank" }
  }

  text
}

// The first spelling of each name, so that "ann  lee" later in the file is still Ann Lee.
type Spellings { by_key: Map<(Column, Text), Text> = Map() }

fn Spellings.of(edit self, column: Column, typed: Str) -> Text {
  name = tidy_name(typed)
  @by_key.get_or_insert((column, unicode.name_key(name)), name)
}

// Finds the name that someone meant, by the same rule that matches names within a file.
pub fn find_name(names: [Text], typed: Str) -> Text? {
  key = unicode.name_key(tidy_name(typed))
  try names.first_where(name => unicode.name_key(name) == key)
}

fn tidy_name(typed: Str) -> Text { unicode.words(typed).join(" ") }

fn parse_distance(text: Str) -> Meters? { Meters.of(try text.trim_suffix("m").trim().to_int()) }

// Reads seconds, minutes:seconds or hours:minutes:seconds.
fn parse_time(text: Str) -> FinishTime? {
  parts = text.split(':').list()
  if parts.size > 3 { return none }

  var total: Seconds = 0
  for at, part in parts {
    is_last = at == parts.size - 1
    if not part.bytes.all(byte => byte.is_digit() or (is_last and byte == '.')) { return none }

    value = try Seconds.read(part)
    if value > 86_400 or (at > 0 and value >= 60) { return none }
    total = total * 60 + value
  }

  FinishTime.of(total)
}

fn race_of(rows: [Row]) -> Race {
  proved require every row in rows { row.id == rows[0].id }
  claim if succeeds { is_race_of(result, rows) }
  claim if fails Mistake { line, .. } {
    any row in rows { row.line == line }
  }

  last = rows.last() else panic("a race has a row")
  [one, other] = rows else fail Mistake {
    line: last.line,
    message: "{last.id} has {rows.size.with_noun("boat", "boats")}, and a race needs 2",
  }

  if one.distance != other.distance {
    fail Mistake { line: other.line, message: "{other.id} has another distance on line {one.line}" }
  }

  Race(one.id, one.distance, one.boat, other.boat) catch e {
    fail Mistake { line: other.line, message: "in {other.id}, {e}" }
  }
}
