// Why pairing each session by itself finds the same pairs as trying all of the races would.
part of pairing

spec fn in_session(races: [Race], name: Str) -> [Race] {
  races.filter(race => race.id.session == name)
}

proof fn session_is_distinct(races: [Race], name: Str) {
  require races.all_distinct(race => race.id)
  claim in_session(races, name).all_distinct(race => race.id)
}

proof fn session_pairs_are_pairs(races: [Race], name: Str, comparisons: [Comparison]) {
  spec session = in_session(races, name)

  require all_come_from(comparisons, session), has_every_fair_pair(comparisons, session)

  claim all_come_from(comparisons, races)
  claim every comparison in comparisons {
    comparison.before.session == name and comparison.after.session == name
  }

  claim every later in 0..races.size, earlier in 0..later {
    if is_fair_pair(races[earlier], races[later]) and races[later].id.session == name {
      any comparison in comparisons { comparison.comes_from(races[earlier], races[later]) }
    }
  }
}
