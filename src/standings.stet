// Ranks each linked group of rowers on its own.
import ./fit
import ./groups { is_rower_compared, is_linked }
import ./swaps { Comparison }
import ./units { Attoseconds, Seconds, is_nearest, to_hundredths, to_seconds }

// `behind` is how many seconds per 1000 m the rower is slower than the fastest of their group.
pub data Standing { rower: Text, behind: Seconds }

// The fastest rower comes first, and rowers who tie are in order of their names.
pub data Group { standings: List<Standing> }

pub fn Group.has(self, rower: Str) -> Bool { @standings.any(standing => standing.rower == rower) }

// Those of the comparisons that are between this group's rowers.
pub fn Group.own(self, comparisons: [Comparison]) -> List<Comparison> {
  comparisons.filter(comparison => @has(comparison.rower))
}

// Whether nobody is listed twice or above someone faster, and times are counted from the fastest.
spec fn Group.is_in_order(self) -> Bool {
  @standings.all_distinct(standing => standing.rower)
    and (every standing in @standings { standing.behind >= 0 })
    and (any standing in @standings { standing.behind == 0 })
    and every lower in 0..@standings.size, higher in 0..lower {
      to_hundredths(@standings[higher].behind) <= to_hundredths(@standings[lower].behind)
    }
}

// Counts from 1. Rowers who are level to the hundredth share a place.
pub fn Group.place(self, standing: Standing) -> Int {
  1 + @standings.count(other => to_hundredths(other.behind) < to_hundredths(standing.behind))
}

// How fast each rower is before any rounding. Only differences within a group mean anything.
type Speeds { by_rower: Map<Text, Attoseconds> = Map() }

Speeds is Equal

// Whether this is how far `rower` is faster than `rival`, rounded just once.
spec fn Speeds.is_lead(self, lead: Seconds, rower: Str, rival: Str) -> Bool {
  @by_rower.get(rower) is some(own)
    and @by_rower.get(rival) is some(other)
    and is_nearest(lead, own - other)
}

fn Speeds.lead(self, rower: Str, rival: Str) -> Seconds {
  claim @is_lead(result, rower, rival)

  to_seconds(@by_rower[rower] - @by_rower[rival])
}

// Whether each time behind is the lead that one and the same rower has.
spec fn Group.shows(self, speeds: Speeds) -> Bool {
  any leader in @standings {
    every standing in @standings {
      speeds.is_lead(standing.behind, leader.rower, standing.rower)
    }
  }
}

pub type Standings {
  pub readonly comparisons: List<Comparison>,
  pub readonly groups: List<Group>,
  speeds: Speeds,
}
  // Two rowers share a table exactly when a chain of comparisons links them.
  claim every i in 0..@groups.size, j in 0..@groups.size {
    every one in @groups[i].standings, other in @groups[j].standings {
      (i == j) == is_linked(@comparisons, one.rower, other.rower)
    }
  }

  // Nobody is ranked without evidence.
  claim every group in @groups {
    every standing in group.standings { is_rower_compared(@comparisons, standing.rower) }
  }

  claim every comparison in @comparisons { @has(comparison.rower) and @has(comparison.rival) }
  claim every group in @groups { group.is_in_order() and group.shows(@speeds) }
  claim is_best_fit(@groups, @comparisons)  // This one is checked on every call of `rank`.

pub Standings is Equal

pub fn rank(take comparisons: List<Comparison>) -> Standings {
  claim result.comparisons == old comparisons

  linked = groups.linked_groups(comparisons)
  var speeds = Speeds {}
  for rowers in linked {
    for at, speed in fit.speeds(rowers, comparisons) { speeds.by_rower[rowers[at]] = speed }
  }

  ranked = linked.map(rowers => rank_group(rowers, speeds))
  if not is_best_fit(ranked, comparisons) { panic("least squares finds the best fit") }
  Standings { comparisons, groups: ranked, speeds }
}

// The fit uses floats, so its answer is checked in whole numbers. In the best fit, and no other,
// each rower's estimated margins add up to their measured ones. Each may be off by 2 microseconds
// for rounding, and by a billionth of all the margins' sizes for the floats.
fn is_best_fit(tables: [Group], comparisons: [Comparison]) -> Bool {
  var behind = Map<Text, i128>()
  for group in tables {
    for standing in group.standings { behind[standing.rower] = standing.behind.units }
  }

  total_size = comparisons.sum(comparison => i128(comparison.margin().units).abs())
  slack = 2 + total_size / 1_000_000_000
  var errors = Map<Text, List<i128>>()
  for comparison in comparisons {
    rower = behind.get(comparison.rower) else return false
    rival = behind.get(comparison.rival) else return false
    error = rival - rower - comparison.margin().units
    errors.get_or_insert(comparison.rower, []).push(error)
    errors.get_or_insert(comparison.rival, []).push(-error)
  }

  errors.all((_, own) => own.sum().abs() <= slack * own.size)
}

fn rank_group(rowers: [Text], speeds: Speeds) -> Group {
  proved require rowers.all_distinct(rower => rower)
  claim result.is_in_order() and result.shows(speeds)
  claim every standing in result.standings { rowers.has(standing.rower) }
  claim every rower in rowers { result.has(rower) }

  fastest = rowers.max_by(rower => speeds.by_rower[rower]) else panic("a group has rowers")
  var standings = rowers.map(rower => Standing { rower, behind: speeds.lead(fastest, rower) })
  standings.sort_by(standing => (to_hundredths(standing.behind), standing.rower[..]))
  Group { standings }
}

pub fn Standings.has(self, rower: Str) -> Bool { @groups.any(group => group.has(rower)) }

// How many seconds per 1000 m `rower` is estimated to be faster than `rival`. Returns none if no
// chain of comparisons links them.
pub fn Standings.margin(self, rower: Str, rival: Str) -> Seconds? {
  claim (result is not none)
    == (@has(rower) and @has(rival) and is_linked(@comparisons, rower, rival))

  // It's the difference of their times in the table, taken before those were rounded.
  claim if result is some(margin) { @speeds.is_lead(margin, rower, rival) }
  claim every group in @groups {
    every one in group.standings, other in group.standings {
      if one.rower == rower and other.rower == rival {
        result is some(margin)
          and (margin.units - (other.behind.units - one.behind.units)).abs() <= 1
      }
    }
  }

  group = try @groups.first_where(group => group.has(rower))
  if not group.has(rival) { return none }
  @speeds.lead(rower, rival)
}
