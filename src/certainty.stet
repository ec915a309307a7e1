// Says how sure each margin is, from how much it rests on each race.
import ./fit { Equations }
import ./groups { is_linked }
import ./numbering { Arc, Numbering }
import ./races { RaceId }
import ./standings { Group, Standings }
import ./swaps { Comparison }
import ./units { Hundredths, Seconds, float_to_hundredths, to_hundredths }

// Making one takes about as long as ranking did, so keep it to ask about many pairs of rowers.
pub type Certainty { pub readonly standings: Standings, evidence: List<Evidence> }

// `tolerances` has one for each group, in order.
pub fn Certainty.new(take standings: Standings, tolerances: [Seconds]) -> Certainty {
  claim result.standings == old standings

  evidence = List.filled_by(standings.groups.size, at => {
    Evidence(standings.groups[at], standings.comparisons, tolerances[at])
  })

  Certainty { standings, evidence }
}

// In seconds per 1000 m. Returns none if no chain of comparisons links the two rowers.
pub fn Certainty.give_or_take(self, rower: Str, rival: Str) -> Hundredths? {
  claim (result is not none) == (@standings.margin(rower, rival) is not none)

  if @standings.margin(rower, rival) is none { return none }

  evidence = @evidence.first_where(own => own.rowers.has(rower)) else panic("the rower is ranked")
  evidence.give_or_take(rower, rival)
}

// The give-or-take less how far `rower` is ahead, with both rounded to the hundredth. Returns none
// if no chain of comparisons links the two rowers.
pub fn Certainty.doubt(self, rower: Str, rival: Str) -> Hundredths? {
  margin = try @standings.margin(rower, rival)
  give_or_take = try @give_or_take(rower, rival)
  give_or_take - to_hundredths(margin)
}

// Whether `rower` is ahead by more than the give-or-take, with both rounded to the hundredth.
pub fn Certainty.is_clearly_faster(self, rower: Str, rival: Str) -> Bool {
  claim result
    == (@standings.margin(rower, rival) is some(margin)
      and @give_or_take(rower, rival) is some(give_or_take)
      and to_hundredths(margin) > give_or_take)

  claim if result { is_linked(@standings.comparisons, rower, rival) }
  claim if result {
    @standings.margin(rower, rival) is some(margin) and margin > 0
  }

  @doubt(rower, rival) is some(doubt) and doubt < 0
}

// What one group's margins rest on.
type Evidence {
  rowers: List<Text>,
  tolerance: Seconds,
  equations: Equations,
  pairs: List<Pair>,
  race_count: Size,
}

// A comparison, with its races numbered.
type Pair { arc: Arc, before: Size, after: Size }

fn Evidence.new(group: Group, comparisons: [Comparison], tolerance: Seconds) -> Evidence {
  rowers = group.standings.map(standing => standing.rower)
  arcs = Numbering(rowers).arcs(comparisons)
  var numbers = Map<RaceId, Size>(), pairs = List<Pair>()
  for arc in arcs {
    before = numbers.get_or_insert(comparisons[arc.position].before, numbers.size)
    after = numbers.get_or_insert(comparisons[arc.position].after, numbers.size)
    pairs.push(Pair { arc, before, after })
  }

  equations = Equations(rowers.size, arcs)
  Evidence { rowers, tolerance, equations, pairs, race_count: numbers.size }
}

fn Evidence.give_or_take(self, rower: Str, rival: Str) -> Hundredths {
  claim result >= 0

  var squares = 0.0
  for weight in @race_weights(rower, rival) { squares += weight * weight }
  float_to_hundredths((2.0 * squares).sqrt() * F64(@tolerance.units))
    else panic("a linked group has one best fit")
}

// How far the margin would move if each race's gap moved by 1 s per 1000 m.
fn Evidence.race_weights(self, rower: Str, rival: Str) -> List<F64> {
  var totals = List.filled(@rowers.size, 0.0)
  totals[@rowers.find(rower) else panic("the rower is in this group")] += 1.0
  totals[@rowers.find(rival) else panic("linked rowers share a group")] -= 1.0

  // The equations are symmetric. So a comparison moves this margin just as much as a second of
  // margin between these two would move that comparison's, and one solution gives them all.
  speeds = @equations.solve(totals)
  var weights = List.filled(@race_count, 0.0)
  for Pair { arc, before, after } in @pairs {
    // A comparison's margin is half of its first race's gap, less half of its second's. That's only
    // so as it was paired, and not once it's flipped.
    half = (speeds[arc.from] - speeds[arc.to]) / 2.0
    weights[before] += half
    weights[after] -= half
  }

  weights
}
