// Reads a boat's time, and judges whether a boat could have rowed it.
import ../races { FinishTime }
import ../units { Meters, Seconds }

// Reads seconds, minutes:seconds or hours:minutes:seconds.
pub fn parse_time(text: Str) -> FinishTime? {
  parts = text.split(':').list()
  if parts.size > 3 { return none }

  var total: Seconds = 0
  for at, part in parts {
    is_last = at == parts.size - 1
    if not part.bytes.all(byte => byte.is_digit() or (is_last and byte == '.')) { return none }

    // Otherwise 3:41 that lost a digit would be read as 3:04.
    if at > 0 and part.cut('.').0.size != 2 { return none }

    value = try Seconds.read(part)
    if value > 86_400 or (at > 0 and value >= 60) { return none }
    total = total * 60 + value
  }

  FinishTime.of(total)
}

// Whether the pace is from 1:40 to 20:00 per 1000 m.
pub spec fn is_rowable(time: Seconds, distance: Int) -> Bool {
  100 * distance * 1_000_000 <= time.units * 1000 <= 1200 * distance * 1_000_000
}

// In seconds per 1000 m. A time beyond these was mistyped, as 3.58 or 3:58:00 is for 3:58.
const fastest_pace: Seconds = 100
const slowest_pace: Seconds = 1200

pub type PaceFault = fast | slow

pub fn pace_fault(time: FinishTime, distance: Meters) -> PaceFault? {
  claim (result is none) == is_rowable(time, distance)

  // Multiplying both sides by the distance leaves nothing to round.
  scaled = i128(time.units) * 1000
  if scaled < i128(fastest_pace.units) * distance { return :fast }
  if scaled > i128(slowest_pace.units) * distance { return :slow }
  none
}
