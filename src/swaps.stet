// Decides whether two races are a fair test of two rowers, and what that test says.
import ./races { Race, RaceId }
import ./units { Meters, Seconds, margin_rounded_down }

// What one valid pair of races says. `rower` began in the first boat and `rival` in the second, and
// `swing` is how much of its lead the first boat lost when they traded places.
pub data Comparison {
  before: RaceId,
  after: RaceId,
  rower: Text,
  rival: Text,
  swing: Seconds,
  distance: Meters,
}

// Why a pair of races doesn't count.
pub table Mismatch    | message: Str {
  different_sessions  | "they're from different sessions"
  different_distances | "the distance changed"
  different_boats     | "the boats changed"
  different_rowers    | "a rower joined or left"
  same_crews          | "nobody traded places"
  not_one_swap        | "the change wasn't just two rowers trading seats between the boats"
}

spec fn is_same_contest(before: Race, after: Race) -> Bool {
  before.id.session == after.id.session
    and before.distance == after.distance
    and before.first.name == after.first.name
    and before.second.name == after.second.name
}

// Whether `leaver` gave this seat to `joiner`, and everyone else stayed where they were.
spec fn is_replaced(before: [Text], after: [Text], seat: Int, leaver: Str, joiner: Str) -> Bool {
  before.size == after.size
    and 0 <= seat < before.size
    and before[seat] == leaver
    and after[seat] == joiner
    and leaver != joiner
    and every other in 0..before.size { other == seat or before[other] == after[other] }
}

// Whether the sole change was that `rower`, in the first boat, traded seats with `rival`.
pub spec fn is_fair_test(before: Race, after: Race, rower: Str, rival: Str) -> Bool {
  is_same_contest(before, after)
    and any seat in 0..before.first.crew.size {
      is_replaced(before.first.crew, after.first.crew, seat, rower, rival)
    }
    and any seat in 0..before.second.crew.size {
      is_replaced(before.second.crew, after.second.crew, seat, rival, rower)
    }
}

pub spec fn is_fair_pair(before: Race, after: Race) -> Bool {
  opaque

  claim if result { before.id.session == after.id.session }

  any rower: Text, rival: Text { is_fair_test(before, after, rower, rival) }
}

// Whether the two races are a fair test, and this is what it says. The swing is the time that the
// first boat lost, plus the time that the second boat gained.
pub spec fn Comparison.comes_from(self, before: Race, after: Race) -> Bool {
  opaque

  claim if result {
    @before == before.id and @after == after.id and is_fair_pair(before, after)
  }

  lost = after.first.time.units - before.first.time.units
  gained = before.second.time.units - after.second.time.units
  is_fair_test(before, after, @rower, @rival)
    and @before == before.id
    and @after == after.id
    and @distance == before.distance
    and @swing.units == lost + gained
}

// Fails with a Mismatch if the pair doesn't count.
pub fn compare(before: Race, after: Race) -> Comparison {
  claim succeeds == is_fair_pair(before, after)
  claim if succeeds { result.comes_from(before, after) }

  // If the rower is worth `worth` more than the rival over the course, that's what is found,
  // however the hulls differ and whatever `wind` adds to both boats' times in the second race.
  claim if succeeds {
    every worth: Int, wind: Int {
      if after.first.time.units == before.first.time.units + worth + wind
          and after.second.time.units == before.second.time.units - worth + wind {
        result.swing.units == 2 * worth
      }
    }
  }

  if before.id.session != after.id.session { fail Mismatch.different_sessions }
  if before.distance != after.distance { fail Mismatch.different_distances }
  if before.first.name != after.first.name or before.second.name != after.second.name {
    fail Mismatch.different_boats
  }

  (rower, rival) = traded_rowers(before, after) else fail crew_mismatch(before, after)
  Comparison {
    before: before.id,
    after: after.id,
    rower,
    rival,
    swing: before.gap() - after.gap(),
    distance: before.distance,
  }
}

fn traded_rowers(before: Race, after: Race) -> (Str, Str)? {
  first_seat = try only_changed_seat(before.first.crew, after.first.crew)
  second_seat = try only_changed_seat(before.second.crew, after.second.crew)
  rower = before.first.crew[first_seat]
  rival = before.second.crew[second_seat]
  if after.first.crew[first_seat] != rival or after.second.crew[second_seat] != rower {
    return none
  }

  (rower, rival)
}

fn only_changed_seat(before: [Text], after: [Text]) -> Size? {
  claim every seat in 0..before.size {
    (result == seat)
      == (seat < after.size and is_replaced(before, after, seat, before[seat], after[seat]))
  }

  claim if result is some(seat) { seat < before.size }

  if before.size != after.size { return none }

  var changed: Size? = none
  for seat in 0..before.size {
    invariant if changed is some(found) { found < seat }
    invariant every earlier in 0..seat {
      (changed == earlier) == (before[earlier] != after[earlier])
    }

    if before[seat] == after[seat] { continue }
    if changed is not none { return none }
    changed = seat
  }

  changed
}

fn crew_mismatch(before: Race, after: Race) -> Mismatch {
  if before.first.crew == after.first.crew and before.second.crew == after.second.crew {
    return :same_crews
  }

  rowers = before.rowers()
  later_rowers = after.rowers()
  is_same_squad = rowers.size == later_rowers.size and rowers.all(rower => later_rowers.has(rower))
  if is_same_squad { :not_one_swap } else { :different_rowers }
}

// How many seconds faster over 1000 m `rower` makes a boat than `rival` does, rounded down to the
// microsecond. A swap changes both boats, so the swing counts the difference twice.
pub fn Comparison.margin(self) -> Seconds {
  claim 2 * result.units * @distance <= 1000 * @swing.units < 2 * (result.units + 1) * @distance

  margin_rounded_down(@swing, @distance)
}

// Whether this is the same evidence as `other`, told from either side.
pub spec fn Comparison.retells(self, other: Comparison) -> Bool {
  is_same_way = @rower == other.rower and @rival == other.rival and @swing == other.swing
  is_turned = @rower == other.rival and @rival == other.rower and @swing.units == -other.swing.units
  @before == other.before
    and @after == other.after
    and @distance == other.distance
    and (is_same_way or is_turned)
}

// The same evidence, told from the rival's side.
pub fn Comparison.flipped(self) -> Comparison {
  claim result.rower == @rival and result.rival == @rower and result.swing.units + @swing.units == 0
  claim result.before == @before and result.after == @after and result.distance == @distance

  Comparison { ..self, rower: @rival, rival: @rower, swing: -@swing }
}
