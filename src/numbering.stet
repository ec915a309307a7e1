// Numbers rowers, so that the fit and the searches can keep what they know about each in a list.
import ./groups
import ./loops
import ./swaps { Comparison }
import ./units { Seconds }

// A step, from the number of its rower to that of its rival.
pub data Arc {
  position: Size,  // Where the step is in the list that it came from.
  from: Size,
  to: Size,
  excess: Int,  // The step's margin in microseconds, less the tolerance if one was given.
}

// A loop, as the positions of its steps.
pub type Loop = List<Size>

pub type Numbering { by_rower: Map<Text, Size> }

// Each rower's number is their position in `rowers`.
pub fn Numbering.new(rowers: [Text]) -> Numbering {
  var by_rower = Map<Text, Size>()
  for number, rower in rowers { by_rower[rower] = number }
  Numbering { by_rower }
}

// Numbers everyone who is in one of the steps, in order of their names.
pub fn Numbering.by_name(steps: [Comparison]) -> Numbering {
  Numbering(groups.compared_rowers(steps))
}

pub fn Numbering.rower_count(self) -> Size { @by_rower.size }

pub fn Numbering.number_of(self, rower: Str) -> Size? { try @by_rower.get(rower) }

// Passes over the steps of rowers who have no number, so one group can be numbered by itself.
pub fn Numbering.arcs(self, steps: [Comparison], tolerance: Seconds = 0) -> List<Arc> {
  var arcs = List<Arc>()
  for position, step in steps {
    from = @number_of(step.rower) else continue
    to = @number_of(step.rival) else panic("a group has both ends of its comparisons")
    arcs.push(Arc { position, from, to, excess: loops.excess(step, tolerance) })
  }

  arcs
}
