import csv
import random
import unicode
import ./seat_race { Boat, FinishTime, Meters, RaceId, Seconds }
import ./src/fixtures { race }
import ./src/results/columns { Column }
import ./src/results/lines { open_quote }
import ./src/results/names { every_ditto }
import ./src/results/times { Microseconds, written_time }

const header = "session,race,distance,boat,time,crew\n"

fn mistake_in(text: Str) -> Text {
  _ = parse(text) catch e { return "{e}" }
  "none"
}

// The mistake in a file that has one good row, and then this one.
fn mistake_in_row(row: Str) -> Text { mistake_in("{header}Mon,1,1000,Blue,200,Ann\n{row}\n") }

fn mistake_in_times(distance: Meters, blue: Str, red: Str) -> Text {
  mistake_in("{header}Mon,1,{distance},Blue,{blue},Ann\nMon,1,{distance},Red,{red},Bea\n")
}

test "a header alone has no races" { expect parse(header).is_empty() }

test "a race's two rows needn't be together or in order" {
  text = """
    {header}Mon,1,1000,Red,3:23,Cat / Dee
    Tue,1,500m,Blue,99.25,Ann
    Mon,1,1000,Blue,3:21.4,Ann / Bea
    Tue,1,500 m,Red,1:40,Bea
    """
  expect parse(text) == [
    race("1", "Ann Bea", 201.4, "Cat Dee", 203),
    race("1", "Ann", 99.25, "Bea", 100, session: "Tue", distance: 500),
  ]
}

test "a spreadsheet's habits are accepted" {
  text = "\u{feff}Crew; Time;Boat;Notes;Distance;Race;Session\r\nAnn;200;Blue;windy;1000;1;Mon\r\n"
    + ";;;;;;\r\n\r\nBea;201;Red;;1000;1;Mon\r\n"
  expect parse(text) == [race("1", "Ann", 200, "Bea", 201)]
}

test "blank rows and other columns are ignored, whatever their shape" {
  text = each(
    ",,,,,\n{header}Mon,1,1000,Blue,200,Ann\n  \n,,\nMon,1,1000,Red,201,Bea\n",
    "session;race;distance;boat;time;crew\n \nMon;1;1000;Blue;200;Ann\nMon;1;1000;Red;201;Bea\n",
    "note,Note,{header}a,b,Mon,1,1000,Blue,200,Ann\na,b,Mon,1,1000,Red,201,Bea\n",
    "a;b;c;d;e;f;g;h,{header}a;b,Mon,1,1000,Blue,200,Ann\na;b,Mon,1,1000,Red,201,Bea\n",
  )
  expect parse(text) == [race("1", "Ann", 200, "Bea", 201)]
}

test "names keep their first spelling, whatever their case and spacing" {
  text = """
    {header}Mon,1,1000,Blue,200,Zoë Lee
    MON,1,1000,Red,200,Bea
    mon,2,1000,blue ,200,bea
    Mon,2,1000,RED,200, ZOË  lee
    """
  [_, second] = parse(text) else panic("there are two races")
  expect second.id.session == "Mon" and second.first.name == "Blue" and second.second.name == "Red"
  expect second.rowers() == ["Bea", "Zoë Lee"]
}

test "each column keeps its own spelling of a name" {
  [found] = parse("{header}ann,anN,1000,ANN,200,Ann\nANN,ann,1000,Red,200,Bea\n")
    else panic("there's one race")
  expect "{found.id}" == "ann #anN" and found.first.name == "ANN" and found.first.crew == ["Ann"]
}

test "any kind of space in a name is just a space" {
  typed = each("Ann\u{a0}Lee", "Ann\tLee", "Ann \u{2009}Lee", "\u{3000}Ann\u{202f}Lee\u{a0}")
  text = "{header}Mon,1,1000,Blue,200,Ann Lee\nMon,1,1000,Red,200,{typed}\n"
  expect mistake_in(text) == "line 3: in Mon #1, Ann Lee is in two seats at once"
  expect find_name(["Bea", "Ann Lee"], typed) == "Ann Lee"
}

test "a character that can't be seen doesn't make another rower" {
  typed = each("Ann Lee\u{200b}", "\u{202a}Ann Lee\u{202c}", "Ann \u{feff} Lee", "An\u{ad}n Lee")
  text = "{header}Mon,1,1000,Blue,200,Ann Lee\nMon,1,1000,Red,200,{typed}\n"
  expect mistake_in(text) == "line 3: in Mon #1, Ann Lee is in two seats at once"
  expect find_name(["Bea", "Ann Lee"], typed) == "Ann Lee"
}

test "a curly apostrophe doesn't make another rower" {
  spellings = ["O'Neil", "O‘Neil", "O’Neil"]
  first = each(spellings)
  typed = each(spellings)
  text = "{header}Mon,1,1000,Blue,200,{first} / Bea\nMon,1,1000,Red,200,{typed} / Dee\n"
  expect mistake_in(text) == "line 3: in Mon #1, {first} is in two seats at once"
  expect find_name(["Bea", first], typed) == first
}

test "other near spellings are different rowers" {
  (one, other) = each(("Işık", "IŞIK"), ("Zoe", "Zoë"), ("O'Neil", "ONeil"))
  text = "{header}Mon,1,1000,Blue,200,{one}\nMon,1,1000,Red,201,{other}\n"
  expect parse(text) == [race("1", one, 200, other, 201)]
}

test "a name that can't be seen is blank" {
  expect mistake_in_row("Mon,1,1000,\u{200b},200,Bea") == "line 3: the boat is blank"
  expect mistake_in_row("Mon,1,1000,Red,200,Bea / \u{200b}")
    == "line 3: the crew has a seat with no name"
}

test "paces of 1:40 and 20:00 are accepted, and a microsecond beyond them isn't" {
  expect mistake_in_times(750, "1:15", "15:00") == "none"
  expect mistake_in_times(750, "1:14.999999", "15:00").starts_with("line 2: the time is too fast")
  expect mistake_in_times(750, "1:15", "15:00.000001").starts_with("line 3: the time is too slow")
  expect mistake_in_times(21_097, "1:20:00", "1:21:00") == "none"
  expect mistake_in_times(Int.max_value(), "200", "201").starts_with("line 2: the time is too fast")
}

test "a mistake is refused with its line" {
  expect mistake_in("") == "line 1: the header has no session column"
  expect mistake_in("session,race,distance,boat,crew\n") == "line 1: the header has no time column"
  expect mistake_in("Time,{header}") == "line 1: the header has more than one time column"
  expect mistake_in("\nsession;race;boat\n") == "line 2: the header has no distance column"
  expect mistake_in_row("Mon,1,1000,Red,200")
    == "line 3: a row has a different number of cells than the header"
  expect mistake_in_row("") == "line 2: Mon #1 has 1 boat, and a race needs 2"
  expect mistake_in_row("Mon,1,1000,Red,200,Bea\nMon,1,1000,Teal,200,Cat")
    == "line 4: Mon #1 has 3 boats, and a race needs 2"
  expect mistake_in_row(",1,1000,Red,200,Bea") == "line 3: the session is blank"
  expect mistake_in_row("Mon,1,0,Red,200,Bea")
    == "line 3: the distance should be whole meters, such as 1000"
  expect mistake_in_row("Mon,1,500,Red,200,Bea") == "line 3: Mon #1 has another distance on line 2"
  expect mistake_in_row("Mon,1,1000,Red,DNF,Bea").starts_with("line 3: the time should look like")
  expect mistake_in_row("Mon,1,1000,Red,200,Bea//Cat") == "line 3: the crew has a seat with no name"
  expect mistake_in_row("Mon,1,1000,blue,200,Bea")
    == "line 3: in Mon #1, both boats are called Blue"
  expect mistake_in_row("Mon,1,1000,Red,200,ANN")
    == "line 3: in Mon #1, Ann is in two seats at once"
  expect mistake_in_row("Mon,1,1000,Red,200,\"Bea") == "line 3: {open_quote}"
  expect mistake_in_row("Mon,1,1000,Red,200,Bea,Cat").starts_with("line 3: ")
}

test "two ditto marks can't make the race between them vanish" {
  text = """
    session,race,distance,boat,time,crew,notes
    Mon,1,1000,Blue,200,Ann,calm
    Mon,1,1000,Red,201,Bea,"
    Mon,2,1000,Blue,200,Bea,windy
    Mon,2,1000,Red,201,Ann,"
    """
  expect mistake_in(text) == "line 3: {open_quote}"
}

test "a race can't vanish between several ditto marks, or after a note with a comma" {
  (upper, lower) = each((`",","`, `",","`), (`head,flat,"gusty, then calm`, `tail,chop,"`))
  text = """
    session,race,distance,boat,time,crew,wind,water,notes
    Mon,1,1000,Blue,200,Ann,head,flat,calm
    Mon,1,1000,Red,201,Bea,{upper}
    Mon,2,1000,Blue,200,Bea,tail,chop,windy
    Mon,2,1000,Red,201,Ann,{lower}
    """
  expect mistake_in(text) == "line 3: {open_quote}"
}

test "a note of several lines is refused, even if it looks nothing like a row" {
  note = each(
    "Seen:\nrush, check, late catches, a crab, wash, wind, rain",
    "Rates\n30,31,32,32,33,34,36",
  )
  text = """
    session,race,distance,boat,time,crew,notes
    Mon,1,1000,Blue,200,Ann,"{note}"
    Mon,1,1000,Red,201,Bea,
    """
  expect mistake_in(text) == "line 2: {open_quote}"
}

test "two ditto marks are refused in any column and any two rows" {
  var rows = List.filled(5, ["Mon", "1", "1000", "Blue", "200", "Ann", "calm"])
  rows[0] = ["session", "race", "distance", "boat", "time", "crew", "notes"]
  column = each(0..7)
  upper = each(1..4)
  lower = each(upper + 1..5)
  rows[upper][column] = "\""
  rows[lower][column] = "\""
  separator = each(",", ";")
  text = rows.map(row => row.join(separator)).join(each("\n", "\r\n"))
  expect mistake_in(text) == "line {upper + 1}: {open_quote}"
}

test "a ditto mark that a spreadsheet saved can't pair the races of two sessions" {
  text = """
    {header}Mon,1,1000,Blue,200,Ann
    Mon,1,1000,Red,200,Bea
    <ditto>,2,1000,Blue,200,Bea
    <ditto>,2,1000,Red,201,Ann
    Tue,3,1000,Blue,200,Bea
    Tue,3,1000,Red,200,Ann
    <ditto>,4,1000,Blue,200,Ann
    <ditto>,4,1000,Red,209,Bea
    """
  expect mistake_in(text.replace("<ditto>", `""""`))
    == "line 4: the session has a ditto mark, so write it out"
}

// What follows writes races out as a coach might, and expects to read the same races back.

// Among them they have every separator, quotes, apostrophes, a space and letters that aren't ASCII.
const awkward_names: List<Text> = [
  "Ann Lee", "Zoë O'Neil", "Smith, J", "a;b", "x|y", "Jo \"Stroke\" Ng", "7", "李", "‘t Hart’s",
]

type CrewSize = Int where 1 <= it <= 4

// At the fastest pace, the longest of these takes the whole day that a time may last.
type Course = Meters where it <= 864_000
data Entry { distance: Course, times: [Microseconds; 2], crew_sizes: [CrewSize; 2] }

table Separator | char: csv.Separator {
  comma         | ','
  semicolon     | ';'
  tab           | '\t'
  bar           | '|'
}

data Layout { separator: Separator, line_ending: csv.LineEnding, extra_columns: List<Extra> }

table Extra  | heading: Str {
  notes      | "notes"
  unnamed    | ""
  commas     | "rate, by quarter: 1, 2, 3, 4, finish, mean, best, worst, target"
  semicolons | "a;b;c;d;e;f;g;h;i;j;k"
}

// Brings a drawn time within the paces that a file may have.
fn rowable_time(drawn: Microseconds, distance: Course) -> FinishTime {
  fastest = distance * 100_000
  slowest = min(distance * 1_200_000, 86_400_000_000)
  Seconds.units(fastest + (drawn - fastest).floor_mod(slowest - fastest + 1))
}

fn drawn_races(entries: [Entry], edit rng: random.Rng) -> List<Race> {
  var races = List<Race>()
  for at, entry in entries {
    var rowers = copy awkward_names, hulls = copy awkward_names
    rng.shuffle(edit rowers)
    rng.shuffle(edit hulls)
    boats = List.filled_by(2, side => Boat {
      name: hulls[side],
      crew: copy rowers[4 * side..4 * side + entry.crew_sizes[side]],
      time: rowable_time(entry.times[side], entry.distance),
    })

    id = RaceId { session: awkward_names[at % 3], name: "{at / 3}" }
    races.push(Race(id, entry.distance, boats[0], boats[1]))
  }

  races
}

fn written_cell(heading: Str, race: Race, boat: Boat, edit rng: random.Rng) -> Text {
  match heading {
    "session" => race.id.session
    "race" => race.id.name
    "distance" => if rng.below(2) == 0 { "{race.distance}" } else { " {race.distance} m" }
    "boat" => boat.name
    "time" => written_time(boat.time, edit rng)
    "crew" => boat.crew.join(if rng.below(2) == 0 { "/" } else { " / " })
    else => written_note(edit rng)
  }
}

// It's blank, a word, or words with any number of separators between them.
fn written_note(edit rng: random.Rng) -> Text {
  if rng.below(3) > 0 { return ["", "calm"][rng.below(2)] }

  between = [", ", "; ", "\t", "|"][rng.below(4)]
  "gusty{between}".repeat(rng.below(12)) + "calm"
}

// The columns are in any order, and each race's second row is anywhere after its first.
fn written_rows(races: [Race], layout: Layout, edit rng: random.Rng) -> List<List<Text>> {
  var headings = Column.all.map(column => "{column.name}")
  for extra in layout.extra_columns.first_items(4) { headings.push(extra.heading) }

  rng.shuffle(edit headings)
  var rows = List<List<Text>>()
  for race in reverse races {
    var boats = [race.first, race.second]
    rng.shuffle(edit boats)
    at = rng.below(rows.size + 1)
    rows.insert(at, headings.map(heading => written_cell(heading, race, boats[1], edit rng)))
    rows.insert(0, headings.map(heading => written_cell(heading, race, boats[0], edit rng)))
  }

  rows.insert(0, headings)
  rows
}

fn written_file(take rows: List<List<Text>>, layout: Layout, edit rng: random.Rng) -> Text {
  for _ in 0..rng.below(3) {
    blank = List<Text>.filled(1 + rng.below(12), ["", " ", "\u{a0}", "\u{200b}"][rng.below(4)])
    rows.insert(rng.below(rows.size + 1), blank)
  }

  csv_text(rows, layout)
}

fn csv_text(rows: [List<Text>], layout: Layout) -> Text {
  var text = ""
  for row in rows {
    csv.add_exact_row(edit text, row, layout.separator.char, layout.line_ending)
  }

  text
}

test "a file is read back as the races that it was written from" (
  entries: List<Entry>,
  layout: Layout,
  seed: u64,
) {
  var rng = random.new(seed)
  races = drawn_races(entries, edit rng)
  rows = written_rows(races, layout, edit rng)
  expect parse(written_file(rows, layout, edit rng)) == races
}

// At the slowest pace, this takes just under the day that a time may last.
type ShortCourse = Meters where it <= 71_999

test "a time is refused if, and only if, its pace is outside the limits" (
  distance: ShortCourse,
  anywhere: Microseconds,
  seed: u64,
) {
  var rng = random.new(seed)
  fastest = distance * 100_000
  slowest = distance * 1_200_000
  units = each(fastest - 1, fastest, slowest, slowest + 1, anywhere)
  side = each(0, 1)
  var times = List.filled(2, written_time(Seconds.units(2 * fastest), edit rng))
  times[side] = written_time(Seconds.units(units), edit rng)

  found = mistake_in_times(distance, times[0], times[1])
  if fastest <= units <= slowest {
    expect found == "none"
  } else {
    fault = if units < fastest { "fast" } else { "slow" }
    expect found.starts_with("line {2 + side}: the time is too {fault} for {distance} m")
  }
}

// What a coach might type in a cell by hand, without the quoting that CSV asks for.
table Stray  | typed: Str {
  ditto      | `"`
  unclosed   | `"gusty`
  with_pause | `"gusty, then; calm`
  inches     | `rigger up 2"`
}

test "stray quotes in other columns get a file refused, or leave it all of its races" (
  layout: Layout,
  seed: u64,
) {
  var rng = random.new(seed)
  races = List.filled_by(2, at => race("{at}", "Ann Bea", 200, "Cat Dee", 201))

  // Most such files aren't CSV at all, so each run tries many.
  for _ in 0..200 {
    var rows = written_rows(races, layout, edit rng)
    is_marked = rows[0].map(heading => Column.from_name(heading) is none and rng.below(3) > 0)
    for _ in 0..2 + rng.below(3) {
      edit row = rows[rng.below(rows.size)]
      stray = Stray.all[rng.below(Stray.all.size)]
      for at, edit cell in row {
        if is_marked[at] { cell = "<{stray.name}>" }
      }
    }

    var text = written_file(rows, layout, edit rng)
    for stray in Stray.all { text = text.replace("<{stray.name}>", stray.typed) }

    found = parse(text) catch _ { continue }
    expect found.size == races.size and races.all(race => found.has(race))
  }
}

test "whatever its quotes, a file is refused or has a boat for each line that isn't blank" (
  seed: u64,
) {
  var rng = random.new(seed)

  // Most such files are refused, so each run tries many.
  for _ in 0..500 {
    var lines: List<Text> = ["{header.trim()},note,rate"]
    for at in 0..4 { lines.push("Mon,{at / 2},1000,boat{at},200,rower{at},,") }
    for _ in 0..rng.below(3) { lines.insert(1 + rng.below(lines.size), ",,,,,,,") }
    for edit line in lines {
      if rng.below(3) == 0 { line.truncate(line.size - rng.below(3)) }
      if rng.below(3) == 0 { line.insert(line.size - rng.below(2), "\"") }
    }

    found = parse(lines.join("\n")) catch _ { continue }
    expect 2 * found.size == lines[1..].count(line => line.has('0'))
  }
}

test "a line break in any cell is refused, with the line that its row starts on" (
  entries: [Entry; 2],
  layout: Layout,
  seed: u64,
) {
  var rng = random.new(seed)
  var rows = written_rows(drawn_races(entries, edit rng), layout, edit rng)
  rows.insert(rng.below(rows.size + 1), List.filled(rows[0].size, ""))
  at = each(0..6)
  edit cell = rows[at][rng.below(rows[at].size)]
  cell = "{cell}{each("\n", "\r\n", "\r")}{["", " ", "calm"][rng.below(3)]}"
  expect mistake_in(csv_text(rows, layout)) == "line {at + 1}: {open_quote}"
}

test "a ditto mark is never taken for a name, a distance or a time" (
  entries: [Entry; 2],
  layout: Layout,
  seed: u64,
) {
  var rng = random.new(seed)
  var rows = written_rows(drawn_races(entries, edit rng), layout, edit rng)
  column = each(Column.all)
  at = rows[0].find(column.name) else panic("the header has every column")

  // As typed, and as a spreadsheet or a phone corrects them.
  mark = each(`"`, `""`, ` " " `, "''", "“", "”", "„", "‘’", "\u{2033}", "\u{3003}")
  marked = rows[1 + rng.below(4)][at]
  for edit row in rows {
    if row[at] == marked {
      row[at] = if column == :crew { "Kit / {mark}" } else { mark }
    }
  }

  expect parse(written_file(rows, layout, edit rng)) fails Mistake { .. }
}

test "every quotation mark is refused as a ditto mark, in every column" {
  column = each(Column.all)
  mark = each(every_ditto.char_list())
  var cells: List<Text> = ["Mon", "1", "1000", "Red", "201", "Bea"]
  cells[Int(column)] = each("{mark}", " {mark} {mark}", "Kit / {mark}")
  var row = ""
  csv.add_exact_row(edit row, cells, ',', :lf)
  expect mistake_in_row(row) == "line 3: the {column.name} has a ditto mark, so write it out"
}

// Punctuation, symbols, a lone accent, and two fillers that Unicode calls letters but nobody sees.
const marks = "?-_.*#(…—？؟×🚣\u{301}\u{3164}\u{115f}"
const letters_and_digits = "aZßЖΩبשक李あ한07٣७７"

test "a seat or a session needs a letter or a digit of some alphabet, and no other name does" (
  entries: [Entry; 1],
  layout: Layout,
  seed: u64,
) {
  var rng = random.new(seed)
  var rows = written_rows(drawn_races(entries, edit rng), layout, edit rng)
  column = each(Column.session, Column.race, Column.boat, Column.crew)
  at = rows[0].find(column.name) else panic("the header has every column")

  var chars = List.filled_by(1 + rng.below(4), _ => any_char(marks, edit rng))
  chars.push('?')
  is_named = each(false, true)
  if is_named { chars.push(any_char(letters_and_digits, edit rng)) }
  rng.shuffle(edit chars)
  name = chars.map(char => "{char}").join("")

  marked = rows[1 + rng.below(2)][at]
  for edit row in rows {
    if row[at] == marked {
      row[at] = if column == :crew { ["{name} / Kit", "Kit/{name}"][rng.below(2)] } else { name }
    }
  }

  found = mistake_in(written_file(rows, layout, edit rng))
  if column == :crew and not is_named {
    expect found.ends_with("each rower needs a name of their own")
  } else if column == :session and not is_named {
    expect found.ends_with("each session needs a name of its own")
  } else {
    expect found == "none"
  }
}

fn any_char(chars: Str, edit rng: random.Rng) -> Char {
  chars.char_list()[rng.below(chars.char_count())]
}

// Pasting from a web page, a chat or a list of contacts can bring any of these along.
const invisibles: List<Text> = [
  "\u{ad}",
  "\u{34f}",
  "\u{200b}",
  "\u{200d}",
  "\u{200e}",
  "\u{202a}",
  "\u{2060}",
  "\u{2068}",
  "\u{fe0f}",
  "\u{feff}",
]

const apostrophes = "'‘’"

// Types the name in another way that a reader would take for the same.
fn respelled(name: Str, edit rng: random.Rng) -> Text {
  var text = ""
  for char in unicode.nfd(if rng.below(2) == 0 { unicode.upper(name) } else { name }).chars {
    if rng.below(4) == 0 { text.add(invisibles[rng.below(invisibles.size)]) }
    if char == ' ' { text.add(["", " ", "\u{a0}"][rng.below(3)]) }
    text.push_char(if apostrophes.chars.has(char) { any_char(apostrophes, edit rng) } else { char })
  }

  text
}

test "a name that reads the same as an earlier one is that session, race, boat or rower" (
  entries: [Entry; 6],
  layout: Layout,
  seed: u64,
) {
  var rng = random.new(seed), seen = Set<(Text, Text)>()
  races = drawn_races(entries, edit rng)
  var rows = written_rows(races, layout, edit rng)
  headings = rows[0]
  for edit row in rows[1..] {
    for at, heading in headings {
      if heading is not "session" | "race" | "boat" | "crew" { continue }
      row[at] = row[at].split('/')
        .map(name => {
          if seen.add((heading, name.trim())) { Text(name) } else { respelled(name, edit rng) }
        })
        .join("/")
    }
  }

  expect parse(written_file(rows, layout, edit rng)) == races
}
