// Reads each line below the header as one boat in one race.
import unicode
import ../races { Boat, Meters, RaceId }
import ./columns { Column }
import ./lines { Line, Mistake }
import ./names { Spellings, has_letter_or_digit, is_ditto, looks_blank }
import ./times { is_rowable, pace_fault, parse_time }

pub type Row {
  pub readonly line: Int,
  pub readonly id: RaceId,
  pub readonly distance: Meters,
  pub readonly boat: Boat,
}
  claim is_rowable(@boat.time, @distance)

// `positions` says where each Column is in a line of `width` cells.
type Header { positions: List<Size>, width: Size }

fn read_header(line: Line) -> Header {
  positions: List<Size> = Column.all.map(column => {
    position = line.cells.find_where(heading => column.has_heading(heading))
      else fail Mistake { line: line.number, message: "the header has no {column.name} column" }
    if line.cells.count(heading => column.has_heading(heading)) > 1 {
      fail Mistake {
        line: line.number,
        message: "the header has more than one {column.name} column",
      }
    }

    position
  })

  Header { positions, width: line.cells.size }
}

pub fn rows_of(lines: [Line]) -> List<Row> {
  // No line after the header is passed over.
  claim if succeeds {
    result.size == lines.size - 1 and every at, row in result { row.line == lines[at + 1].number }
  }

  header = read_header(lines.first() else Line { number: 1, cells: [] })
  var spellings = FirstSpellings {}
  lines[1..].map(line => read_row(header, line, edit spellings))
}

fn read_row(header: Header, typed: Line, edit spellings: FirstSpellings) -> Row {
  claim if succeeds { result.line == typed.number }
  claim if fails Mistake { line, .. } { line == typed.number }

  line = typed.number
  if typed.cells.size != header.width {
    fail Mistake { line, message: "a row has a different number of cells than the header" }
  }

  id = RaceId {
    session: spellings.sessions.of(header.cell(typed, :session)),
    name: spellings.races.of(header.cell(typed, :race)),
  }

  // Every ^ or -//- would be the same session, and would pair races from different days.
  if not has_letter_or_digit(id.session) {
    fail Mistake {
      line,
      message: "the session has no letter or digit, and each session needs a name of its own",
    }
  }

  distance = parse_distance(header.cell(typed, :distance))
    else fail Mistake { line, message: "the distance should be whole meters, such as 1000" }
  name = spellings.boats.of(header.cell(typed, :boat))
  time = parse_time(header.cell(typed, :time)) else fail Mistake {
    line,
    message: "the time should look like 3:21.4 or 201.4, and be above 0 and at most 24 hours",
  }

  if pace_fault(time, distance) is some(fault) {
    fail Mistake {
      line,
      message: "the time is too {fault.name} for {distance} m, and should look like 3:21.4 or 201.4",
    }
  }

  crew = header.cell(typed, :crew).split('/').map(rower => spellings.rowers.of(rower))
  if crew.any(rower => looks_blank(rower)) {
    fail Mistake { line, message: "the crew has a seat with no name" }
  }

  // Every ? would be the same rower, and would link people who were never compared.
  if not crew.all(rower => has_letter_or_digit(rower)) {
    fail Mistake {
      line,
      message: "a seat has no letter or digit, and each rower needs a name of their own",
    }
  }

  Row { line, id, distance, boat: Boat { name, crew, time } }
}

fn Header.cell(self, line: Line, column: Column) -> Str {
  text = unicode.trim(line.cells[@positions[Int(column)]])
  if looks_blank(text) {
    fail Mistake { line: line.number, message: "the {column.name} is blank" }
  }

  if text.split('/').any(name => is_ditto(name)) {
    fail Mistake {
      line: line.number,
      message: "the {column.name} has a ditto mark, so write it out",
    }
  }

  text
}

// Each column of names keeps its own, so a boat's name has no bearing on how a rower's is spelled.
type FirstSpellings {
  sessions: Spellings = Spellings(),
  races: Spellings = Spellings(),
  boats: Spellings = Spellings(),
  rowers: Spellings = Spellings(),
}

fn parse_distance(text: Str) -> Meters? { Meters.of(try text.trim_suffix("m").trim().to_int()) }
