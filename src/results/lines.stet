// Splits a results file into lines, and each line into cells.
import csv
import ./columns { Column }
import ./names { looks_blank }

// A row as it was typed, and the number of its line.
pub data Line { number: Int, cells: List<Text> }

// Why a file is refused, and at which line.
pub data Mistake { line: Int, message: Text }

Mistake is Shown {
  fn text(self) -> Text { "line {@line}: {@message}" }
}

// Returns the lines that aren't blank, starting with the header. Each is read by itself, because to
// CSV two stray quotes, such as ditto marks, are one cell, which hides the rows between them.
pub fn read_lines(text: Str) -> List<Line> {
  // Each line of the text is a blank row, or is returned with just its own cells.
  claim if succeeds {
    every at, typed in text.lines() {
      cells = cells_of(typed, separator_of(text.lines()))
      is_blank_row(cells) or any line in result { line.number == at + 1 and line.cells == cells }
    }
  }

  typed_lines = text.lines()
  separator = separator_of(typed_lines)
  var lines = List<Line>()
  for at, typed in typed_lines {
    number = at + 1
    cells = cells_of(typed, separator) catch e {
      fail Mistake { line: number, message: advice(e.kind) }
    }

    if not is_blank_row(cells) { lines.push(Line { number, cells }) }
  }

  lines
}

fn cells_of(line: Str, separator: csv.Separator) -> List<Text> {
  // The plain reader would drop a byte-order mark from the start of every line.
  var reader = csv.reader_with_blank_lines(line, separator)
  if not reader.next() { return [] }

  // CSV allows a lone CR within quotes, but an editor shows it as the end of the line.
  if line.has('\r') { fail csv.ParseError { line: 1, kind: :unclosed_quote } }
  reader.row
}

fn advice(kind: csv.ErrorKind) -> Text {
  match kind {
    :unclosed_quote =>
      "a quote isn't closed on this line, so close the quote or remove the line break"
    else => "{kind.message()}"
  }
}

// A spreadsheet saves an empty row as a line of commas.
fn is_blank_row(cells: [Text]) -> Bool { cells.all(cell => looks_blank(cell)) }

const separators: List<csv.Separator> = [',', ';', '\t', '|']

// The one that finds the most of the six columns in the header.
fn separator_of(lines: [Str]) -> csv.Separator {
  separators.max_by(separator => {
    for line in lines {
      // One that gets as far as an open quote beats one that doesn't, so that's what is reported.
      cells = cells_of(line, separator) catch e {
        return if e.kind == :unclosed_quote { 1 } else { 0 }
      }

      if is_blank_row(cells) { continue }
      return Column.all.count(column => cells.any(heading => column.has_heading(heading)))
    }

    0
  }) else panic("there are separators")
}
