import ./fixtures { race }

const header = "session,race,distance,boat,time,crew\n"

fn mistake_in(text: Str) -> Text {
  _ = parse(text) catch e { return "{e}" }
  "none"
}

// The mistake in a file that has one good row, and then this one.
fn mistake_in_row(row: Str) -> Text { mistake_in("{header}Mon,1,1000,Blue,200,Ann\n{row}\n") }

test "a header alone has no races" { expect parse(header).is_empty() }

test "a race's two rows needn't be together or in order" {
  text = """
    {header}Mon,1,1000,Red,3:23,Cat / Dee
    Tue,1,500m,Blue,99.25,Ann
    Mon,1,1000,Blue,3:21.4,Ann / Bea
    Tue,1,500 m,Red,1:40,Bea
    """
  expect parse(text) == [
    race("1", "Ann Bea", 201.4, "Cat Dee", 203),
    race("1", "Ann", 99.25, "Bea", 100, session: "Tue", distance: 500),
  ]
}

test "a spreadsheet's habits are accepted" {
  text = "\u{feff}Crew; Time;Boat;Notes;Distance;Race;Session\r\nAnn;200;Blue;windy;1000;1;Mon\r\n"
    + ";;;;;;\r\n\r\nBea;201;Red;;1000;1;Mon\r\n"
  expect parse(text) == [race("1", "Ann", 200, "Bea", 201)]
}

test "names keep their first spelling, whatever their case and spacing" {
  text = """
    {header}Mon,1,1000,Blue,200,Zoë Lee
    MON,1,1000,Red,200,Bea
    mon,2,1000,blue ,200,bea
    Mon,2,1000,RED,200, ZOË  lee
    """
  [_, second] = parse(text) else panic("there are two races")
  expect second.id.session == "Mon" and second.first.name == "Blue" and second.second.name == "Red"
  expect second.rowers() == ["Bea", "Zoë Lee"]
}

test "times" {
  expect parse_time("201.4") == 201.4 and parse_time("3:21.4") == 201.4
  expect parse_time("0:03:21.400") == 201.4 and parse_time("75:00") == 4500
  expect parse_time("24:00:00") == 86_400 and parse_time("0.000001") == 0.000001

  bad = each(
    "",
    ".",
    "0",
    "-5",
    "1e2",
    "3:",
    ":21",
    "3:60",
    "3:-1",
    "1.5:00",
    "3.21.4",
    "1:60:00",
    "0:0:3:21",
    "24:00:00.1",
    "0.0000001",
    "9000000000000:00",
    "DNF",
  )
  expect parse_time(bad) is none
}

test "a mistake is refused with its line" {
  expect mistake_in("") == "line 1: the header has no session column"
  expect mistake_in("session,race,distance,boat,crew\n") == "line 1: the header has no time column"
  expect mistake_in_row("") == "line 2: Mon #1 has 1 boat, and a race needs 2"
  expect mistake_in_row("Mon,1,1000,Red,200,Bea\nMon,1,1000,Teal,200,Cat")
    == "line 4: Mon #1 has 3 boats, and a race needs 2"
  expect mistake_in_row(",1,1000,Red,200,Bea") == "line 3: the session is blank"
  expect mistake_in_row("Mon,1,0,Red,200,Bea")
    == "line 3: the distance should be whole meters, such as 1000"
  expect mistake_in_row("Mon,1,500,Red,200,Bea") == "line 3: Mon #1 has another distance on line 2"
  expect mistake_in_row("Mon,1,1000,Red,DNF,Bea").starts_with("line 3: the time should look like")
  expect mistake_in_row("Mon,1,1000,Red,200,Bea//Cat") == "line 3: the crew has a seat with no name"
  expect mistake_in_row("Mon,1,1000,blue,200,Bea")
    == "line 3: in Mon #1, both boats are called Blue"
  expect mistake_in_row("Mon,1,1000,Red,200,ANN")
    == "line 3: in Mon #1, Ann is in two seats at once"
  expect mistake_in_row("Mon,1,1000,Red,200,\"Bea") == "line 3: a quote isn't closed"
  expect mistake_in_row("Mon,1,1000,Red,200,Bea,Cat").starts_with("line 3: ")
}

test "any time is read or refused without a panic" (text: Text) { _ = parse_time(text) }
