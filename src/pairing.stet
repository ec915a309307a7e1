// Finds every valid pair among a list of races, and accounts for the rest.
import ./races { Race, RaceId }
import ./swaps { Comparison, Mismatch }

// Two races that were rowed one after the other, so that the coach may have meant them as a pair.
pub data SkippedPair { before: RaceId, after: RaceId, reason: Mismatch }

pub data Pairing {
  comparisons: List<Comparison> = [],
  skipped: List<SkippedPair> = [],
  unused: List<RaceId> = [],  // The races that are in no comparison.
}

// Tries each race with every earlier one of its session.
pub fn pair_up(races: [Race]) -> Pairing {
  var sessions = Map<Text, List<Race>>()
  for race in races { sessions.get_or_insert(race.id.session, []).push(race) }

  var pairing = Pairing {}
  for _, session in sessions { pairing.add_session(session) }
  pairing
}

fn Pairing.add_session(edit self, races: [Race]) {
  var is_used = List.filled(races.size, false)
  for later, after in races {
    for earlier, before in races[..later] {
      comparison = swaps.compare(before, after) catch reason {
        if earlier + 1 == later {
          @skipped.push(SkippedPair { before: before.id, after: after.id, reason })
        }

        continue
      }

      @comparisons.push(comparison)
      is_used[earlier] = true
      is_used[later] = true
    }
  }

  for at, race in races {
    if not is_used[at] { @unused.push(race.id) }
  }
}
