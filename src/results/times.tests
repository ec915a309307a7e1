import random

pub type Microseconds = Int where 1 <= it <= 86_400_000_000

// Writes the time in one of the three forms that a file may use.
pub fn written_time(time: Seconds, edit rng: random.Rng) -> Text {
  minutes = time.units / 60_000_000
  seconds = Seconds.units(time.units % 60_000_000).text().pad_start(9, '0')
  match rng.below(3) {
    0 => time.text().without_trailing_zeros()
    1 => "{minutes}:{seconds}"
    else => "{minutes / 60}:{(minutes % 60).zero_pad(2)}:{seconds}"
  }
}

test "times" {
  expect parse_time("201.4") == 201.4 and parse_time("3:21.4") == 201.4
  expect parse_time("0:03:21.400") == 201.4 and parse_time("75:00") == 4500
  expect parse_time("24:00:00") == 86_400 and parse_time("0.000001") == 0.000001

  bad = each(
    "",
    ".",
    "0",
    "-5",
    "1e2",
    "3:",
    ":21",
    "3:60",
    "3:-1",
    "1.5:00",
    "0:03.5:00",
    "3.21.4",
    "1:60:00",
    "0:0:3:21",
    "0:00:03:21",
    "24:00:00.1",
    "0.0000001",
    "9000000000000:00",
    "DNF",
  )
  expect parse_time(bad) is none
}

// Some digits, as they're typed and as a number.
fn digits(count: Int) -> (Text, Int) { ("0123"[..count], [0, 0, 1, 12, 123][count]) }

test "a time is read just when it has two digits after each colon" {
  (first, lead) = each(("3", 3), ("03", 3), ("003", 3), ("12", 12))
  counts = List.filled_by(each(0..=2), _ => each(0..=4))
  (fraction, microseconds) = each(("", 0), (".", 0), (".5", 500_000), (".25", 250_000))
  var typed = "{first}", whole = lead
  for count in counts {
    typed.add(":{digits(count).0}")
    whole = whole * 60 + digits(count).1
  }

  if counts.all(count => count == 2) {
    expect parse_time(typed + fraction) == Seconds.units(whole * 1_000_000 + microseconds)
  } else {
    expect parse_time(typed + fraction) is none
  }
}

test "any time is read or refused without a panic" (text: Text) { _ = parse_time(text) }

test "losing a digit between a colon and the point never leaves a time" (
  drawn: Microseconds,
  seed: u64,
) {
  var rng = random.new(seed)
  typed = written_time(Seconds.units(drawn), edit rng)
  colon = typed.find(':') else return
  for at in colon + 1..typed.find_or_end('.') {
    if typed[at] == ':' { continue }
    expect parse_time(typed[..at] + typed[at + 1..]) is none
    expect parse_time(typed[..at]) is none
  }
}
