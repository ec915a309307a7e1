import ../fixtures { beats, numbered, ring }
import ../units { Seconds }

// A loop of `size` comparisons that's out by `error`. The name tells equally bad loops apart.
fn loop_of(name: Str, size: Size, error: Seconds) -> Contradiction {
  var steps = ring(numbered(size, name), 0)
  steps[0] = beats("{name}0", "{name}1", error)
  Contradiction { steps }
}

// At the largest tolerance no loop disagrees, so none has to be added to the worst.
fn worst_alone(found: [Contradiction], limit: LoopCount) -> Shortlist {
  shortlist(found, limit, found.flat_map(contradiction => contradiction.steps), 86_400)
}

test "a loop is worse if it's out by more for each comparison, and not in all" {
  found = [loop_of("a", 2, 2), loop_of("b", 3, 3.4), loop_of("c", 2, 2.4)]
  expect worst_alone(found, 1) == Shortlist { worst: [found[2]], left_out: 2 }
  expect worst_alone(found, each(3, Int.max_value()))
    == Shortlist { worst: [found[2], found[1], found[0]], left_out: 0 }
}

test "a third of a microsecond for each comparison makes a loop worse" {
  found = [loop_of("a", 2, 2), loop_of("b", 3, 3.000001)]
  expect worst_alone(found, 1).worst == [found[1]]
}

// With so few sizes and errors, ties are common. Every size divides 12.
data Shape { size: RingSize, error: WholeSeconds }
type RingSize = Int where 2 <= it <= 4
type WholeSeconds = Int where 1 <= it <= 6

test "the shortlist matches taking the first of the worst, again and again" (shapes: List<Shape>) {
  var found = List<Contradiction>()
  for at, shape in shapes {
    found.push(loop_of("{at}:", shape.size, Seconds.units(shape.error * 1_000_000)))
  }

  var twelfths = shapes.map(shape => shape.error * 12 / shape.size), shown = List<Contradiction>()
  for taken in 1..=found.size {
    worst = twelfths.find_max_by(badness => badness) else panic("some are left")
    twelfths[worst] = 0
    shown.push(found[worst])
    expect worst_alone(found, taken) == Shortlist { worst: shown, left_out: found.size - taken }
  }

  expect worst_alone(found, found.size + 1) == Shortlist { worst: shown, left_out: 0 }
}

test "loops that share no comparison are all shown, and still worst first" {
  found = [loop_of("a", 2, 2), loop_of("b", 3, 3.4), loop_of("c", 2, 2), loop_of("d", 2, 2.4)]
  expect shortlist(found, 1, found.flat_map(contradiction => contradiction.steps), 0.5)
    == Shortlist { worst: [found[3]], added: [found[1], found[0], found[2]], left_out: 0 }
}
