// Words an analysis for the coach: in `full` for the report command, or as the answer to `compare`
// or `pick`.
import printf
import unicode
import ../units { hundredth, to_hundredths }
import ../../seat_race {
  Analysis, Certainty, Comparison, Contradiction, Group, Pick, RaceId, Seconds,
}
import ./worst { LoopCount }

// With a `loop_limit`, it prints that many of the worst loops, and only as many of the others as
// it takes to hide no contradiction.
pub fn full(analysis: Analysis, loop_limit: LoopCount? = none) -> Text {
  comparisons = analysis.standings.comparisons
  var sections = standings_sections(analysis) + contradiction_sections(analysis, loop_limit)
  if not comparisons.is_empty() {
    rows = comparisons.map(found => step_row(if found.swing < 0 { found.flipped() } else { found }))
    sections.push(section("Comparisons", rows))
  }

  if not analysis.skipped.is_empty() {
    rows =
      analysis.skipped.map(pair => row([pair_name(pair.before, pair.after), pair.reason.message]))
    sections.push(section("Pairs that don't count", rows))
  }

  if not analysis.unused.is_empty() {
    sections.push(section("Races in no comparison", analysis.unused.map(id => row(["{id}"]))))
  }

  sections.join("\n")
}

pub fn compare(analysis: Analysis, rower: Str, rival: Str) -> Text {
  estimate = analysis.estimate(rower, rival)
    else return safe_line("No chain of valid comparisons links {rower} and {rival}.")
      + unused_line(analysis)

  margin = to_hundredths(estimate.margin)
  var text = safe_line(
    if margin == 0 {
      "{rower} and {rival} are level."
    } else {
      direction = if margin > 0 { "faster" } else { "slower" }
      "{rower} is {margin.abs()} s per 1000 m {direction} than {rival}, by all the evidence."
    }
  )

  text.add(give_or_take_line(analysis.certainty(), rower, rival))
  if estimate.is_disputed {
    text.add("Their group has contradictions, which the report lists.\n")
  }

  text.add(unused_line(analysis))
  text + "\n" + section("Shortest chain", estimate.chain.map(step => step_row(step)))
}

fn give_or_take_line(certainty: Certainty, rower: Str, rival: Str) -> Text {
  give_or_take = certainty.give_or_take(rower, rival) else panic("the rowers are linked")
  is_clear = certainty.is_clearly_faster(rower, rival) or certainty.is_clearly_faster(rival, rower)
  verdict = if is_clear { "clear" } else { "too close to call" }
  "Give or take {give_or_take}, so it's {verdict}.\n"
}

pub fn pick(analysis: Analysis, chosen: Pick) -> Text {
  var text = names_line("In", chosen.seated)
  text.add(names_line("Undecided", chosen.undecided))
  text.add(names_line("Out", chosen.out))
  if chosen.next_swap is some((rower, rival)) {
    text.add(safe_line("Next swap: {rower} and {rival}"))
  }

  if chosen.is_disputed {
    text.add("Some are in a group with contradictions, which the report lists.\n")
  }

  text + unused_line(analysis)
}

// A misspelled name loses its race, whoever was in it, so an answer may lack some of its evidence.
fn unused_line(analysis: Analysis) -> Text {
  if analysis.unused.is_empty() { return "" }
  "{analysis.unused.size.with_noun("race is", "races are")} in no comparison, which the report lists.\n"
}

fn names_line(label: Str, rowers: [Text]) -> Text {
  if rowers.is_empty() { "" } else { safe_line("{label}: {rowers.join(" / ")}") }
}

fn standings_sections(analysis: Analysis) -> List<Text> {
  groups = analysis.standings.groups
  var sections = List<Text>()
  sections.push(match groups.size {
    0 => "No pair of races counts, so nobody is ranked.\n"
    1 => "Margins are in seconds per 1000 m.\n"
    else => "Margins are in seconds per 1000 m. Rowers in different groups can't be compared.\n"
  })

  for at, group in groups {
    warning = if analysis.is_disputed(group) { " (in dispute: see the contradictions)" } else { "" }
    title = "Group {at + 1}{warning}"
    rows = group_rows(group, analysis.standings.comparisons)
    sections.push(section(title, rows, [:right, :left, :right, :right]))
  }

  if not analysis.unranked.is_empty() {
    rows = analysis.unranked.map(rower => row([rower]))
    sections.push(section("Not ranked, since they're in no comparison", rows))
  }

  sections
}

fn group_rows(group: Group, comparisons: [Comparison]) -> List<List<Text>> {
  var rows = List<List<Text>>()
  rows.push(row(["Place", "Rower", "Behind", "Comparisons"]))
  for standing in group.standings {
    rower = standing.rower
    count = comparisons.count(found => found.rower == rower or found.rival == rower)
    rows.push(row(["{group.place(standing)}", rower, seconds(standing.behind), "{count}"]))
  }

  rows
}

fn contradiction_sections(analysis: Analysis, loop_limit: LoopCount?) -> List<Text> {
  if analysis.standings.comparisons.is_empty() { return [] }

  found = analysis.contradictions
  var sections: List<Text> = [contradiction_summary(analysis)]
  if loop_limit is some(limit) {
    sections.append(shortlist_sections(analysis, limit))
  } else {
    sections.append(loop_sections(found, analysis.tolerance))
  }

  if found.size > 1 { sections.append(suspect_sections(found)) }
  sections
}

fn contradiction_summary(analysis: Analysis) -> Text {
  verdict = if analysis.contradictions.is_empty() {
    "No contradictions"
  } else {
    analysis.contradictions.size.with_noun("contradiction", "contradictions")
  }

  var summary = "{verdict} at a tolerance of {exact(analysis.tolerance)} for each comparison.\n"
  for at, group in analysis.standings.groups {
    if not analysis.is_disputed(group) { continue }
    needed = analysis.needed_tolerance(group)
    summary.add("Group {at + 1} needs a tolerance of {seconds(needed)}.\n")
  }

  summary
}

fn shortlist_sections(analysis: Analysis, limit: LoopCount) -> List<Text> {
  tolerance = analysis.tolerance
  listed =
    worst.shortlist(analysis.contradictions, limit, analysis.standings.comparisons, tolerance)
  var sections = loop_sections(listed.worst, tolerance)
  if not listed.added.is_empty() {
    sections.push("Also shown, so that no contradiction is hidden:\n")
    sections.append(loop_sections(listed.added, tolerance, first_number: listed.worst.size + 1))
  }

  if listed.left_out > 0 {
    sections.push("{listed.left_out.with_noun("more loop isn't", "more loops aren't")} shown.\n")
  }

  sections
}

fn loop_sections(found: [Contradiction], tolerance: Seconds, first_number: Int = 1) -> List<Text> {
  var sections = List<Text>()
  for at, contradiction in found {
    number = first_number + at
    allowed = tolerance * contradiction.steps.size
    error = seconds_above(contradiction.disagreement(), allowed)
    title = "Loop {number} is out by {error}, which is more than the {exact(allowed)} allowed"
    sections.push(section(title, contradiction.steps.map(step => step_row(step))))
  }

  sections
}

// One wrong time can spoil many loops, so the races that most of them share are worth checking.
fn suspect_sections(found: [Contradiction]) -> List<Text> {
  var loop_counts = Map<RaceId, Int>()
  for contradiction in found {
    for id in contradiction.races() { loop_counts.increment(id) }
  }

  most = loop_counts.values().max() else panic("a loop has races")
  if most == 1 { return [] }

  suspects = loop_counts.filter((_, count) => count == most).map((id, _) => row(["{id}"]))
  [section("Races to check first, each in {most} of the {found.size} loops", suspects)]
}

fn step_row(step: Comparison) -> List<Text> {
  margin = seconds(step.margin().abs())
  outcome: Text = if step.swing > 0 {
    "{step.rower} beat {step.rival} by {margin}"
  } else if step.swing < 0 {
    "{step.rower} lost to {step.rival} by {margin}"
  } else {
    "{step.rower} tied with {step.rival}"
  }

  swing = "the gap moved {exact(step.swing.abs())} s over {step.distance} m"
  row([pair_name(step.before, step.after), outcome, swing])
}

fn pair_name(before: RaceId, after: RaceId) -> Text { "{before} and #{after.name}" }

fn seconds(value: Seconds) -> Text { to_hundredths(value).text() }

// To the hundredth, unless that would hide that the value is above the limit.
fn seconds_above(value: Seconds, limit: Seconds) -> Text {
  if hundredth * to_hundredths(value).units > limit { seconds(value) } else { exact(value) }
}

fn exact(value: Seconds) -> Text { value.text().without_trailing_zeros() }

// Names come from a file, so they aren't trusted with the terminal.
fn row(cells: [Str]) -> List<Text> { cells.map(cell => printf.replace_control_chars(cell)) }

fn safe_line(text: Str) -> Text { printf.replace_control_chars(text) + "\n" }

fn section(title: Str, rows: [List<Text>], alignments: [unicode.Align] = []) -> Text {
  var text = "{title}\n"
  for line in unicode.format_table(rows, alignments).lines() { text.add("  {line}\n") }
  text
}
