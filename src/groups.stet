// Works out which rowers are linked by a chain of comparisons.
import ./swaps { Comparison }

// A chain from one rower to another either doesn't need the last comparison, or crosses it in one
// direction or the other.
pub spec fn is_linked(comparisons: [Comparison], one: Str, other: Str) -> Bool {
  last = comparisons.last() else return one == other
  rest = comparisons[..comparisons.size - 1]
  is_linked(rest, one, other)
    or (is_linked(rest, one, last.rower) and is_linked(rest, last.rival, other))
    or (is_linked(rest, one, last.rival) and is_linked(rest, last.rower, other))
}

pub proof fn comparisons_link(comparisons: [Comparison]) {
  claim every rower: Text { is_linked(comparisons, rower, rower) }
  claim every comparison in comparisons {
    is_linked(comparisons, comparison.rower, comparison.rival)
  }

  if comparisons.size > 0 { comparisons_link(comparisons[..comparisons.size - 1]) }
}

pub spec fn is_rower_compared(comparisons: [Comparison], rower: Str) -> Bool {
  any comparison in comparisons { comparison.rower == rower or comparison.rival == rower }
}

// One rower of each group stands for it. That one has no entry, and the others map to them.
type Leaders { by_rower: Map<Text, Text> = Map() }
  claim every _, leader in @by_rower { not @by_rower.has(leader) }

fn Leaders.of(self, rower: Str) -> Str { @by_rower.get(rower) else rower }

fn Leaders.join(edit self, one: Str, other: Str) {
  claim every rower: Text {
    @of(rower)
      == if (old self).of(rower) == (old self).of(other) {
        (old self).of(one)
      } else {
        (old self).of(rower)
      }
  }

  kept: Text = @of(one)
  replaced: Text = @of(other)
  if kept == replaced { return }

  for _, edit leader in @by_rower {
    if leader == replaced { leader = kept }
  }

  @by_rower[replaced] = kept
}

fn find_leaders(comparisons: [Comparison]) -> Leaders {
  claim every one: Text, other: Text {
    (result.of(one) == result.of(other)) == is_linked(comparisons, one, other)
  }

  var leaders = Leaders {}
  for at, comparison in comparisons {
    invariant every one: Text, other: Text {
      (leaders.of(one) == leaders.of(other)) == is_linked(comparisons[..at], one, other)
    }

    leaders.join(comparison.rower, comparison.rival)
  }

  leaders
}

// Everyone who is in a comparison, in order of their names.
pub fn compared_rowers(comparisons: [Comparison]) -> List<Text> {
  claim every comparison in comparisons {
    result.has(comparison.rower) and result.has(comparison.rival)
  }

  claim every rower in result { is_rower_compared(comparisons, rower) }
  claim result.all_distinct(rower => rower)

  var rowers = Set<Text>()
  for comparison in comparisons {
    rowers.add(comparison.rower)
    rowers.add(comparison.rival)
  }

  rowers.keys().sorted()
}

// Splits the compared rowers into the groups that can be ranked.
pub fn linked_groups(comparisons: [Comparison]) -> List<List<Text>> {
  claim every i in 0..result.size, j in 0..result.size {
    every one in result[i], other in result[j] { (i == j) == is_linked(comparisons, one, other) }
  }

  claim every comparison in comparisons {
    any group in result { group.has(comparison.rower) }
      and any group in result { group.has(comparison.rival) }
  }

  claim every group in result { group.all_distinct(rower => rower) }
  claim every group in result {
    every rower in group { is_rower_compared(comparisons, rower) }
  }

  leaders = find_leaders(comparisons)
  rowers = compared_rowers(comparisons)
  by_leader = rowers.group_by(rower => Text(leaders.of(rower)))
  groups = by_leader.values()

  // Without these steps, the search for a proof is slow.
  prove every rower in rowers {
    by_leader.get(leaders.of(rower)) is some(group) and group.has(rower)
  }

  groups
}
