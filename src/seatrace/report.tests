import ../fixtures { FewOutcomes, Outcome, Rower, every_bad_loop, race }
import ../../seat_race { Race, Tolerance }

// Each outcome is a session of singles. Its second race is only rowed if the flag is set.
type Season = List<(Outcome, Bool)> where it.size <= 12

fn races_of(season: [(Outcome, Bool)]) -> List<Race> {
  var races = List<Race>()
  for at, (Outcome { rower, rival, tenths, course }, is_swapped) in season {
    if rower == rival { continue }
    time = Seconds.units((2000 + tenths) * 100_000)
    races.push(race("1", rower.name, 200, rival.name, time, "s{at}", course.meters))
    if is_swapped {
      races.push(race("2", rival.name, time, rower.name, 200, "s{at}", course.meters))
    }
  }

  races
}

// The analysis of a season in which every second race was rowed.
fn analysis_of(outcomes: [Outcome], tolerance: Tolerance) -> Analysis {
  seat_race.analyze(races_of(outcomes.map(outcome => (outcome, true))), tolerance)
}

fn bad_loops_of(analysis: Analysis) -> List<List<Comparison>> {
  every_bad_loop(analysis.standings.comparisons, analysis.tolerance)
}

// The rows under a heading, with single spaces between their words.
fn rows_under(text: Str, heading: Str) -> List<Text> {
  found = text.split_text("\n\n").first_where(part => part.starts_with(heading)) else return []
  found.lines()[1..].map(line => line.words().list().join(" "))
}

// The rows of each printed loop.
fn printed_loops(text: Str) -> List<Text> {
  text.split_text("\n\n")
    .filter(part => part.starts_with("Loop "))
    .map(part => part.lines()[1..].join("\n"))
}

fn covers(printed: [Text], bad_loop: [Comparison]) -> Bool {
  bad_loop.any(
    step => printed.any(rows => rows.contains("  {step.before} and #{step.after.name} "))
  )
}

test "a report with nothing valid says why" {
  analysis =
    seat_race.analyze([race("1", "Ann", 200, "Bea", 201), race("2", "Ann", 200, "Bea", 202)])
  expect full(analysis) == """
    No pair of races counts, so nobody is ranked.

    Not ranked, since they're in no comparison
      Ann
      Bea

    Pairs that don't count
      Mon #1 and #2  nobody traded places

    Races in no comparison
      Mon #1
      Mon #2

    """
}

test "separate groups get separate tables" {
  analysis = seat_race.analyze([
    race("1", "Ann", 100, "Bea", 101.5, distance: 500),
    race("2", "Bea", 100, "Ann", 103, distance: 500),
    race("1", "Cat", 200, "Dee", 201, session: "Tue"),
    race("2", "Dee", 200, "Cat", 201, session: "Tue"),
  ])
  expect full(analysis) == """
    Margins are in seconds per 1000 m. Rowers in different groups can't be compared.

    Group 1
      Place  Rower  Behind  Comparisons
          1  Bea      0.00            1
          2  Ann      1.50            1

    Group 2
      Place  Rower  Behind  Comparisons
          1  Cat      0.00            1
          1  Dee      0.00            1

    No contradictions at a tolerance of 0.5 for each comparison.

    Comparisons
      Mon #1 and #2  Bea beat Ann by 1.50  the gap moved 1.5 s over 500 m
      Tue #1 and #2  Cat tied with Dee     the gap moved 0 s over 1000 m

    """
}

test "a wrong time is traced to its race" {
  analysis = seat_race.analyze([
    race("1", "Ann", 200, "Bea", 201),
    race("2", "Bea", 201, "Ann", 200),
    race("1", "Ann", 200, "Bea", 201, session: "Tue"),
    race("2", "Bea", 201, "Ann", 200, session: "Tue"),
    race("1", "Ann", 200, "Bea", 211, session: "Wed"),
    race("2", "Bea", 201, "Ann", 200, session: "Wed"),
  ])
  text = full(analysis)
  expect text.contains("Group 1 (in dispute: see the contradictions)\n")
  expect text.contains("""
    2 contradictions at a tolerance of 0.5 for each comparison.
    Group 1 needs a tolerance of 2.50.

    Loop 1 is out by 5.00, which is more than the 1 allowed
      Mon #1 and #2  Bea lost to Ann by 1.00  the gap moved 2 s over 1000 m
      Wed #1 and #2  Ann beat Bea by 6.00     the gap moved 12 s over 1000 m

    Loop 2 is out by 5.00, which is more than the 1 allowed
      Tue #1 and #2  Bea lost to Ann by 1.00  the gap moved 2 s over 1000 m
      Wed #1 and #2  Ann beat Bea by 6.00     the gap moved 12 s over 1000 m

    Races to check first, each in 2 of the 2 loops
      Wed #1
      Wed #2

    """)
}

test "each group in dispute is told the tolerance that its own loops need" {
  analysis = seat_race.analyze([
    race("1", "Eve", 200, "Fay", 200, session: "Wed"),
    race("2", "Fay", 200, "Eve", 200, session: "Wed"),
    race("3", "Eve", 200, "Fay", 208, session: "Wed"),
    race("1", "Cat", 200, "Dee", 200, session: "Tue"),
    race("2", "Dee", 200, "Cat", 200, session: "Tue"),
    race("3", "Cat", 200, "Dee", 201, session: "Tue"),
    race("1", "Ann", 200, "Bea", 200),
    race("2", "Bea", 200, "Ann", 200),
    race("3", "Ann", 200, "Bea", 203),
  ])
  expect full(analysis).contains("""
    2 contradictions at a tolerance of 0.5 for each comparison.
    Group 1 needs a tolerance of 0.75.
    Group 3 needs a tolerance of 2.00.

    Loop 1
    """)
}

test "a name can't send escapes to the terminal" {
  evil = "\u{1b}[2J"
  analysis = seat_race.analyze([
    race(evil, evil, 200, "Bea", 201),
    race("2", "Bea", 200, evil, 200),
    race("3", "{evil}x", 200, "Bea", 200, session: evil),
  ])
  expect not full(analysis).contains("\u{1b}")
  expect not compare(analysis, evil, "Bea").contains("\u{1b}")
  expect not pick(analysis, analysis.pick(1, [evil, "{evil}x"])).contains("\u{1b}")
}

test "a loop that only just disagrees isn't shown as within what's allowed" {
  analysis = seat_race.analyze([
    race("1", "Ann", 300, "Bea", 300, distance: 1500),
    race("2", "Bea", 300, "Ann", 300, distance: 1500),
    race("3", "Ann", 300, "Bea", 303.01, distance: 1500),
  ])
  expect full(analysis).contains("Loop 1 is out by 1.003333, which is more than the 1 allowed\n")
}

test "the report shows each table, loop and unused race of the analysis" (season: Season) {
  analysis = seat_race.analyze(races_of(season))
  text = full(analysis)
  for at, group in analysis.standings.groups {
    rows = rows_under(text, "Group {at + 1}")[1..]
    expect text.contains("Group {at + 1} (in dispute") == analysis.is_disputed(group)
    expect text.contains("Group {at + 1} needs") == analysis.is_disputed(group)
    expect rows.size == group.standings.size

    var place = 1
    for position, standing in group.standings {
      behind = to_hundredths(standing.behind)
      if position > 0 {
        above = group.standings[position - 1]
        if to_hundredths(above.behind) < behind {
          place = position + 1
        } else {
          expect above.rower < standing.rower
        }
      }

      expect rows[position].starts_with("{place} {standing.rower} {behind} ")
    }
  }

  for at, contradiction in analysis.contradictions {
    rows = rows_under(text, "Loop {at + 1} ")
    expect rows.size == contradiction.steps.size
    for position, step in contradiction.steps {
      expect rows[position].starts_with("{step.before.session} #1 and #2 {step.rower} ")
    }
  }

  expect rows_under(text, "Comparisons").size == analysis.standings.comparisons.size
  expect rows_under(text, "Races in no comparison") == analysis.unused.map(id => "{id}")
  expect rows_under(text, "Not ranked") == analysis.unranked
}

test "the worst loop may be in any group" {
  analysis = seat_race.analyze([
    race("1", "Ann", 200, "Bea", 200),
    race("2", "Bea", 200, "Ann", 200),
    race("3", "Ann", 200, "Bea", 203),
    race("1", "Cat", 200, "Dee", 200, session: "Tue"),
    race("2", "Dee", 200, "Cat", 200, session: "Tue"),
    race("3", "Cat", 200, "Dee", 208, session: "Tue"),
  ])
  expect full(analysis, 1).contains("""
    2 contradictions at a tolerance of 0.5 for each comparison.
    Group 1 needs a tolerance of 0.75.
    Group 2 needs a tolerance of 2.00.

    Loop 1 is out by 4.00, which is more than the 1 allowed
      Tue #1 and #2  Dee tied with Cat     the gap moved 0 s over 1000 m
      Tue #2 and #3  Cat beat Dee by 4.00  the gap moved 8 s over 1000 m

    Also shown, so that no contradiction is hidden:

    Loop 2 is out by 1.50, which is more than the 1 allowed
      Mon #1 and #2  Bea tied with Ann     the gap moved 0 s over 1000 m
      Mon #2 and #3  Ann beat Bea by 1.50  the gap moved 3 s over 1000 m

    Comparisons
    """)
}

test "a limit prints the shortlist in place of the loops, and changes nothing else" (
  outcomes: FewOutcomes,
) {
  analysis = analysis_of(outcomes, 0.5)
  found = analysis.contradictions
  parts = full(analysis).split_text("\n\n").map(part => "{part}")
  first = parts.find_where(part => part.starts_with("Loop 1 ")) else parts.size
  for limit in 1..=found.size + 1 {
    var expected = copy parts[..first]
    listed = worst.shortlist(found, limit, analysis.standings.comparisons, analysis.tolerance)
    for at, contradiction in listed.worst + listed.added {
      if at == limit {
        expected.push("Also shown, so that no contradiction is hidden:")
      }

      was_at = found.find(contradiction) else panic("it's one of the loops")
      expected.push(parts[first + was_at].replace("Loop {was_at + 1} ", "Loop {at + 1} "))
    }

    left_out = found.size - limit - listed.added.size
    if left_out == 1 { expected.push("1 more loop isn't shown.") }
    if left_out > 1 { expected.push("{left_out} more loops aren't shown.") }
    expected.extend(parts[first + found.size..])
    expect full(analysis, limit) == expected.join("\n\n")
  }
}

test "whatever the limit, every loop that disagrees shares a comparison with a printed one" (
  outcomes: FewOutcomes,
) {
  analysis = analysis_of(outcomes, each(0, 0.5))
  bad_loops = bad_loops_of(analysis)
  for limit in [none, 1, 2, 3] {
    printed = printed_loops(full(analysis, limit))
    expect bad_loops.all(bad_loop => covers(printed, bad_loop))
  }
}

test "loops are added worst first, and each covers one that would be hidden without it" (
  outcomes: FewOutcomes,
) {
  analysis = analysis_of(outcomes, each(0, 0.5))
  bad_loops = bad_loops_of(analysis)
  ordered = printed_loops(full(analysis, Int.max_value()))
  for limit in 1..=3 {
    printed = printed_loops(full(analysis, limit))
    expect printed == ordered.filter(rows => printed.has(rows))
    for at in limit..printed.size {
      rest = printed[..at] + printed[at + 1..]
      expect bad_loops.any(bad_loop => not covers(rest, bad_loop))
    }
  }
}

test "a head to head says who is faster, and by the estimate's margin" (
  season: Season,
  one: Rower,
  other: Rower,
) {
  analysis = seat_race.analyze(races_of(season))
  text = compare(analysis, one.name, other.name)
  estimate = analysis.estimate(one.name, other.name) else {
    expect text
      == "No chain of valid comparisons links {one.name} and {other.name}.\n{unused_line(analysis)}"
    return
  }

  margin = to_hundredths(estimate.margin)
  expect text.starts_with("{one.name} is {margin} s per 1000 m faster than") == (margin > 0)
  expect text.starts_with("{one.name} is {-margin} s per 1000 m slower than") == (margin < 0)

  give_or_take =
    analysis.certainty().give_or_take(one.name, other.name) else panic("they're linked")
  verdict = if margin.abs() > give_or_take { "clear" } else { "too close to call" }
  expect text.lines()[1] == "Give or take {give_or_take}, so it's {verdict}."
  expect text.contains("has contradictions") == estimate.is_disputed
  expect rows_under(text, "Shortest chain").size == estimate.chain.size
}
