// Reads each line below the header as one boat in one race.
import unicode
import ../races { Boat, FinishTime, RaceId }
import ../units { Meters }
import ./columns { Column }
import ./lines { Line, Mistake }
import ./names { Spellings, has_letter_or_digit, is_ditto, looks_blank }
import ./times { PaceFault, is_rowable, pace_fault, parse_time }

pub type Row {
  pub readonly line: Int,
  pub readonly id: RaceId,
  pub readonly distance: Meters,
  pub readonly boat: Boat,
}
  claim is_rowable(@boat.time, @distance)

// Why the header or a row is refused.
type Refusal =
  | missing_column(Column)
  | repeated_column(Column)
  | wrong_width
  | blank(Column)
  | ditto(Column)
  | unnamed_session
  | bad_distance
  | bad_time
  | bad_pace(PaceFault, Meters)
  | empty_seat
  | unnamed_rower

fn Refusal.message(self) -> Text {
  match self {
    :missing_column(column) => "the header has no {column.name} column"
    :repeated_column(column) => "the header has more than one {column.name} column"
    :wrong_width => "a row has a different number of cells than the header"
    :blank(column) => "the {column.name} is blank"
    :ditto(column) => "the {column.name} has a ditto mark, so write it out"
    :unnamed_session =>
      "the session has no letter or digit, and each session needs a name of its own"
    :bad_distance => "the distance should be whole meters, such as 1000"
    :bad_time => "the time should look like 3:21.4 or 201.4, and be above 0 and at most 24 hours"
    :bad_pace(fault, distance) =>
      "the time is too {fault.name} for {distance} m, and should look like 3:21.4 or 201.4"
    :empty_seat => "the crew has a seat with no name"
    :unnamed_rower => "a seat has no letter or digit, and each rower needs a name of their own"
  }
}

fn Refusal.at(self, line: Line) -> Mistake { Mistake { line: line.number, message: @message() } }

pub fn rows_of(lines: [Line]) -> List<Row> {
  // No line after the header is passed over.
  claim if succeeds {
    result.size == lines.size - 1 and every at, row in result { row.line == lines[at + 1].number }
  }

  header = read_header(lines.first() else Line { number: 1, cells: [] })
  var spellings = FirstSpellings {}
  lines[1..].map(line => read_row(header, line, edit spellings))
}

// `positions` says where each Column is in a line of `width` cells.
type Header { positions: List<Size>, width: Size }

fn Header.cell(self, line: Line, column: Column) -> Str {
  unicode.trim(line.cells[@positions[Int(column)]])
}

fn read_header(line: Line) -> Header {
  positions: List<Size> = Column.all.map(column => {
    position = line.cells.find_where(heading => column.has_heading(heading))
      else fail Refusal.missing_column(column).at(line)
    if line.cells.count(heading => column.has_heading(heading)) > 1 {
      fail Refusal.repeated_column(column).at(line)
    }

    position
  })

  Header { positions, width: line.cells.size }
}

// Each column of names keeps its own, so a boat's name has no bearing on how a rower's is spelled.
type FirstSpellings {
  sessions: Spellings = Spellings(),
  races: Spellings = Spellings(),
  boats: Spellings = Spellings(),
  rowers: Spellings = Spellings(),
}

// A row with several mistakes is refused for the first, so the order of these steps matters.
fn read_row(header: Header, typed: Line, edit spellings: FirstSpellings) -> Row {
  claim if succeeds { result.line == typed.number }
  claim if fails Mistake { line, .. } { line == typed.number }

  {
    if typed.cells.size != header.width { fail Refusal.wrong_width }

    id = read_id(
      read_cell(header, typed, :session),
      read_cell(header, typed, :race),
      edit spellings,
    )
    distance = read_distance(read_cell(header, typed, :distance))
    name = spellings.boats.of(read_cell(header, typed, :boat))
    time = read_time(read_cell(header, typed, :time), distance)
    crew = read_crew(read_cell(header, typed, :crew), edit spellings.rowers)
    Row { line: typed.number, id, distance, boat: Boat { name, crew, time } }
  } catch refusal {
    fail refusal.at(typed)
  }
}

// Each of the six cells has to be written out.
fn read_cell(header: Header, line: Line, column: Column) -> Str {
  text = header.cell(line, column)
  if looks_blank(text) { fail Refusal.blank(column) }
  if text.split('/').any(name => is_ditto(name)) { fail Refusal.ditto(column) }
  text
}

fn read_id(session: Str, race: Str, edit spellings: FirstSpellings) -> RaceId {
  id = RaceId { session: spellings.sessions.of(session), name: spellings.races.of(race) }

  // Every ^ or -//- would be the same session, and would pair races from different days.
  if not has_letter_or_digit(id.session) { fail Refusal.unnamed_session }
  id
}

fn read_distance(text: Str) -> Meters {
  meters = text.trim_suffix("m").trim().to_int() else fail Refusal.bad_distance
  Meters.of(meters) else fail Refusal.bad_distance
}

fn read_time(text: Str, distance: Meters) -> FinishTime {
  time = parse_time(text) else fail Refusal.bad_time
  if pace_fault(time, distance) is some(fault) { fail Refusal.bad_pace(fault, distance) }
  time
}

fn read_crew(text: Str, edit rowers: Spellings) -> List<Text> {
  crew = text.split('/').map(rower => rowers.of(rower))
  if crew.any(rower => looks_blank(rower)) { fail Refusal.empty_seat }

  // Every ? would be the same rower, and would link people who were never compared.
  if not crew.all(rower => has_letter_or_digit(rower)) { fail Refusal.unnamed_rower }
  crew
}
