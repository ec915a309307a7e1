// Decides which candidates have earned a seat, and which swap to row next.
import ./certainty { Certainty }
import ./races

// `seated` has those who are in. Each list keeps the order in which the candidates were named.
// There's a next swap only if someone is undecided.
pub data Pick {
  seated: List<Text>,
  undecided: List<Text>,
  out: List<Text>,
  next_swap: (Text, Text)?,
  is_disputed: Bool,  // Whether any candidate's group is in dispute.
}

pub type InvalidPick = bad_seats | unknown_rower(Text) | rower_twice(Text)

InvalidPick is Shown {
  fn text(self) -> Text {
    match self {
      :bad_seats =>
        "the number of seats has to be at least 1, and less than the number of candidates"
      :unknown_rower(rower) => "nobody called {rower} is in the results"
      :rower_twice(rower) => "{rower} is named twice"
    }
  }
}

// `squad` is everyone who raced.
pub fn check_request(squad: [Text], seats: Int, candidates: [Text]) fails InvalidPick {
  if candidates.first_where(rower => not squad.has(rower)) is some(rower) {
    fail InvalidPick.unknown_rower(rower)
  }

  if races.first_repeat(candidates) is some(rower) { fail InvalidPick.rower_twice(rower) }
  if not (1 <= seats < candidates.size) { fail InvalidPick.bad_seats }
}

pub fn choose(sure: Certainty, seats: Int, candidates: [Text], is_disputed: Bool) -> Pick {
  require 1 <= seats < candidates.size

  var seated = List<Text>(), undecided = List<Text>(), out = List<Text>()
  for rower in candidates {
    if candidates.count(rival => sure.is_clearly_faster(rower, rival)) >= candidates.size - seats {
      seated.push(rower)
    } else if candidates.count(rival => sure.is_clearly_faster(rival, rower)) >= seats {
      out.push(rower)
    } else {
      undecided.push(rower)
    }
  }

  next_swap = if undecided.is_empty() { none } else { best_swap(sure, seats, candidates) }
  Pick { seated, undecided, out, next_swap, is_disputed }
}

// A swap that links two candidates comes first. Otherwise it's the one that's most in doubt,
// between a candidate whom the table would seat and one whom it wouldn't.
fn best_swap(sure: Certainty, seats: Int, candidates: [Text]) -> (Text, Text) {
  first = candidates[0]
  if candidates[1..].first_where(other => sure.standings.margin(first, other) is none)
      is some(unlinked) {
    return (first, unlinked)
  }

  group = sure.standings.groups.first_where(group => group.has(first)) else panic("they're linked")
  in_order = group.standings.map(standing => standing.rower).filter(rower => candidates.has(rower))
  pairs = in_order[..seats].flat_map(rower => in_order[seats..].map(rival => (rower, rival)))

  // On a tie, this takes the earliest pair.
  pairs.max_by(((rower, rival)) => sure.doubt(rower, rival) else panic("they're linked"))
    else panic("someone has to miss out")
}
