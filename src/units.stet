// The units that times are kept in, and how a margin is rounded to each. A margin is always in time
// for each 1000 m.
//
// - One comparison's margin is rounded down to the microsecond. Loops are judged by it, so rounding
//   never makes one disagree.
// - The fit takes that margin to the attosecond instead. Errors of a microsecond would add up along
//   a chain, and two rowers who are level could get different places.
// - A fitted margin, or a time behind, is rounded once to the nearest microsecond. That drops the
//   fit's own errors, so races with no bearing on a margin can't move it.
// - What's shown, and what decides a place or a clear margin, is then rounded to the nearest
//   hundredth. A half goes to the even one, so that halves don't all lean one way.
// - The tolerance that a loop needs is rounded up to the hundredth, so that setting it is enough.
//
// Claims and spec functions write their numbers out, so that a slip in a constant can't change both
// them and the code.

pub type Meters = Int where it >= 1

// Exact to the microsecond, so that times add up without the errors of floats.
pub type Seconds = Decimal(6)
pub type Hundredths = Decimal(2)
pub type Attoseconds = i128

pub const hundredth: Seconds = 0.01
pub const microsecond: Attoseconds = 1_000_000_000_000
pub const picosecond: Attoseconds = 1_000_000

const standard_distance: Meters = 1000

// A swap changes both boats, so a swing counts the difference between two rowers twice.
const margin_scale: Int = standard_distance / 2

pub fn margin_rounded_down(swing: Seconds, distance: Meters) -> Seconds {
  Seconds.units((swing.units * margin_scale).floor_div(distance))
}

// This is rounded toward 0, so it's the same size from either rower's side.
pub fn margin_in_attoseconds(swing: Seconds, distance: Meters) -> Attoseconds {
  microsecond * swing.units * margin_scale / distance
}

// Whether this is the nearest microsecond to so many attoseconds, give or take a picosecond.
pub spec fn is_nearest(seconds: Seconds, attoseconds: Int) -> Bool {
  one_picosecond = 1_000_000
  one_microsecond = 1_000_000 * one_picosecond
  (seconds.units * one_microsecond - attoseconds).abs() <= one_microsecond / 2 + one_picosecond
}

// Rounds a difference of speeds to the nearest microsecond, and a half away from 0. A fit can be a
// few attoseconds out, so anything within a picosecond of a half counts as one.
pub fn to_seconds(lead: Attoseconds) -> Seconds {
  claim is_nearest(result, lead)

  Seconds.units(Int(lead.sign() * ((lead.abs() + microsecond / 2 + picosecond) / microsecond)))
}

pub fn to_hundredths(seconds: Seconds) -> Hundredths {
  claim (result.units * 10_000 - seconds.units).abs() <= 5000

  Hundredths.from_decimal(seconds, :half_even) else panic("fewer places always fit")
}

// The float's errors are dropped first, so that an exact half rounds as in `to_hundredths`. Returns
// none for a time that's negative or too large to keep.
pub fn float_to_hundredths(microseconds: F64) -> Hundredths? {
  hundredths = microseconds / F64(hundredth.units)
  rounded = ((hundredths * 1e6).round() / 1e6).round_half_even()
  Hundredths.units(try rounded.to_int(low: 0))
}

// One of `count` equal shares of the total, rounded up to the hundredth.
pub fn share_rounded_up(total: Seconds, count: Size) -> Seconds {
  hundredth * total.units.ceil_div(count * hundredth.units)
}

pub spec fn is_whole_hundredths(seconds: Seconds) -> Bool { seconds.units % 10_000 == 0 }
