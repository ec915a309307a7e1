// Decides which candidates have earned a seat, and which swap to row next.
part proofs/picks

import ./certainty { Certainty }
import ./contradictions { Contradiction }
import ./disputes
import ./races

// `seated` has those who are in. Each list keeps the order in which the candidates were named.
// There's a next swap only if someone is undecided.
pub data Pick {
  seated: List<Text>,
  undecided: List<Text>,
  out: List<Text>,
  next_swap: (Text, Text)?,
  is_disputed: Bool,  // Whether any candidate's group is in dispute.
}

pub type InvalidPick = bad_seats | unknown_rower(Text) | rower_twice(Text)

InvalidPick is Shown {
  fn text(self) -> Text {
    match self {
      :bad_seats =>
        "the number of seats has to be at least 1, and less than the number of candidates"
      :unknown_rower(rower) => "nobody called {rower} is in the results"
      :rower_twice(rower) => "{rower} is named twice"
    }
  }
}

// `squad` is everyone who raced.
pub fn check_request(squad: [Text], seats: Int, candidates: [Text]) fails InvalidPick {
  claim succeeds
    == (1 <= seats < candidates.size
      and candidates.all_distinct(rower => rower)
      and every rower in candidates { squad.has(rower) })

  if candidates.first_where(rower => not squad.has(rower)) is some(rower) {
    fail InvalidPick.unknown_rower(rower)
  }

  if races.first_repeat(candidates) is some(rower) { fail InvalidPick.rower_twice(rower) }
  if not (1 <= seats < candidates.size) { fail InvalidPick.bad_seats }
}

spec fn is_in(sure: Certainty, seats: Int, candidates: [Text], rower: Str) -> Bool {
  candidates.count(rival => sure.is_clearly_faster(rower, rival)) >= candidates.size - seats
}

spec fn is_out(sure: Certainty, seats: Int, candidates: [Text], rower: Str) -> Bool {
  candidates.count(rival => sure.is_clearly_faster(rival, rower)) >= seats
}

// Whether each list has just the candidates that the rules put on it, in the order they were named.
pub spec fn Pick.follows_rules(self, sure: Certainty, seats: Int, candidates: [Text]) -> Bool {
  @seated == candidates.filter(rower => is_in(sure, seats, candidates, rower))
    and @out == candidates.filter(rower => is_out(sure, seats, candidates, rower))
    and @undecided == candidates.filter(rower => {
      not is_in(sure, seats, candidates, rower) and not is_out(sure, seats, candidates, rower)
    })
    and (@next_swap is none) == (@undecided.size == 0)
}

// Whether nobody comes after a rower than whom they're clearly faster.
spec fn keeps_clear_margins(order: [Text], sure: Certainty) -> Bool {
  every later in 0..order.size, earlier in 0..later {
    not sure.is_clearly_faster(order[later], order[earlier])
  }
}

// Whether, however the close calls fall, all who are in get a seat, and none who are out.
pub spec fn Pick.stands(self, sure: Certainty, seats: Int, candidates: [Text]) -> Bool {
  every order: List<Text> {
    if is_permutation(order, candidates) and keeps_clear_margins(order, sure) {
      every at, rower in order {
        (if @seated.has(rower) { at < seats }) and (if @out.has(rower) { at >= seats })
      }
    }
  }
}

pub fn choose(sure: Certainty, seats: Int, candidates: [Text], found: [Contradiction]) -> Pick {
  require 1 <= seats < candidates.size
  claim result.follows_rules(sure, seats, candidates)
  claim result.stands(sure, seats, candidates) by {
    the_rules_stand(result, sure, seats, candidates)
  }

  claim result.is_disputed == any group in sure.standings.groups {
    disputes.is_disputed(group, found) and any rower in candidates { group.has(rower) }
  }

  var seated = List<Text>(), undecided = List<Text>(), out = List<Text>()
  for rower in candidates {
    proof never_in_and_out(sure, seats, candidates, rower)
    if candidates.count(rival => sure.is_clearly_faster(rower, rival)) >= candidates.size - seats {
      seated.push(rower)
    } else if candidates.count(rival => sure.is_clearly_faster(rival, rower)) >= seats {
      out.push(rower)
    } else {
      undecided.push(rower)
    }
  }

  next_swap = if undecided.is_empty() { none } else { best_swap(sure, seats, candidates) }
  is_disputed = sure.standings.groups.any(group => {
    candidates.any(rower => group.has(rower)) and disputes.is_disputed(group, found)
  })

  Pick { seated, undecided, out, next_swap, is_disputed }
}

// A swap that links two candidates comes first. Otherwise it's the one that's most in doubt,
// between a candidate whom the table would seat and one whom it wouldn't.
fn best_swap(sure: Certainty, seats: Int, candidates: [Text]) -> (Text, Text) {
  first = candidates[0]
  if candidates[1..].first_where(other => sure.standings.margin(first, other) is none)
      is some(unlinked) {
    return (first, unlinked)
  }

  group = sure.standings.groups.first_where(group => group.has(first)) else panic("they're linked")
  in_order = group.standings.map(standing => standing.rower).filter(rower => candidates.has(rower))
  pairs = in_order[..seats].flat_map(rower => in_order[seats..].map(rival => (rower, rival)))

  // On a tie, this takes the earliest pair.
  pairs.max_by(((rower, rival)) => sure.doubt(rower, rival) else panic("they're linked"))
    else panic("someone has to miss out")
}
