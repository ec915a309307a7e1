// Why pairing each session by itself finds the same pairs as trying all of the races would.
part of pairing

spec fn in_session(races: [Race], name: Str) -> [Race] {
  races.filter(race => race.id.session == name)
}

spec fn are_in_order(races: [Race], before: Race, after: Race) -> Bool {
  any later in 0..races.size, earlier in 0..later {
    races[earlier] == before and races[later] == after
  }
}

proof fn session_is_distinct(races: [Race], name: Str) {
  require races.all_distinct(race => race.id)
  claim in_session(races, name).all_distinct(race => race.id)
}

proof fn session_keeps_order(races: [Race], name: Str, before: Race, after: Race) {
  claim are_in_order(in_session(races, name), before, after)
    == (are_in_order(races, before, after)
      and before.id.session == name
      and after.id.session == name)
}

proof fn session_pairs_are_pairs(races: [Race], name: Str, comparisons: [Comparison]) {
  spec session = in_session(races, name)

  require all_come_from(comparisons, session), has_every_fair_pair(comparisons, session)

  claim all_come_from(comparisons, races)
  claim every comparison in comparisons {
    comparison.before.session == name and comparison.after.session == name
  }

  claim every later in 0..races.size, earlier in 0..later {
    if is_fair_pair(races[earlier], races[later]) and races[later].id.session == name {
      any comparison in comparisons { comparison.comes_from(races[earlier], races[later]) }
    }
  }

  prove every later in 0..session.size, earlier in 0..later {
    are_in_order(races, session[earlier], session[later])
  } by {
    session_keeps_order(races, name, session[earlier], session[later])
  }

  prove every later in 0..races.size, earlier in 0..later {
    if races[earlier].id.session == name and races[later].id.session == name {
      are_in_order(session, races[earlier], races[later])
    }
  } by {
    session_keeps_order(races, name, races[earlier], races[later])
  }
}
