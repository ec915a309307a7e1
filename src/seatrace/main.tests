// These tests run the real main on a simulated machine. This file has what the commands share, and
// tests/ has a file for each command, one for reading files, and the sample files.
import tasks
import server/scenarios { CommandResult, run_command, start_command }
import ../fixtures { Heats, Rower, race, races_from }
import ./tests/samples { friday, misspelled, squad, week }

pub const one_unused = "1 race is in no comparison, which the report lists."
pub const two_unused = "2 races are in no comparison, which the report lists."

pub fn with_tool(scene: fn()) {
  scenarios.run(
    main,
    autostart: false,
    files: [("squad.csv", squad), ("week.csv", week), ("friday.csv", friday)],
    scene,
  )
}

pub fn expect_refusal(input: Str, message: Str) {
  for command in ["report -", "compare - Bea Cat", "pick - 1 Bea Cat"] {
    expect run_command(command, input: input)
      == CommandResult { exit_code: 1, stderr: "seatrace: {message}\n" }
  }
}

test "the coach sets the tolerance" with scenarios {
  with_tool(() => {
    expect run_command("report squad.csv --tolerance 1.49").stdout.contains("1 contradiction at")
    expect run_command("report squad.csv -t 1.5").stdout.contains("No contradictions")
    expect run_command("compare squad.csv Ann Cat -t 1.49").stdout.contains("has contradictions")
    expect not run_command("compare squad.csv Ann Cat -t 1.5").stdout.contains("has contradictions")
    expect run_command("report squad.csv --tolerance=-1").exit_code == 2
  })
}

test "pick and compare say that races were left out" with scenarios {
  with_tool(() => {
    expect run_command("pick - 1 Ann Cat", input: misspelled).stdout
      == "In: Ann\nOut: Cat\n{two_unused}\n"
    expect run_command("compare - Ann Cat", input: misspelled).stdout
      .contains("\nGive or take 0.50, so it's clear.\n{two_unused}\n\nShortest chain\n")
    expect run_command("compare - Ann Dee", input: misspelled).stdout
      == "No chain of valid comparisons links Ann and Dee.\n{two_unused}\n"
  })
}

test "the races that were left out come after a dispute, and only if there are any" with scenarios {
  mended = misspelled.replace("Bee", "Bea")
  input = mended + "\nWed,1,1000,Blue,3:40,Eve / Fay\nWed,1,1000,Red,3:41,Gil / Hal"
  with_tool(() => {
    for command in ["pick - 1 Ann Cat", "compare - Ann Cat"] {
      expect not run_command(command, input: mended).stdout.contains("no comparison")
    }

    expect run_command("pick - 1 Ann Cat", input: input).stdout == """
      Undecided: Ann / Cat
      Next swap: Cat and Ann
      Some are in a group with contradictions, which the report lists.
      {one_unused}

      """
    expect run_command("compare - Ann Cat", input: input).stdout
      .contains("\nTheir group has contradictions, which the report lists.\n{one_unused}\n\n")
  })
}

test "every answer's first paragraph ends by counting the races in no comparison" (heats: Heats) {
  if heats.is_empty() { return }

  results = races_from(heats)
  analysis = seat_race.analyze(results)
  used = analysis.standings.comparisons.flat_map(found => [found.before, found.after])
  expected: List<Text> = match results.count(result => not used.has(result.id)) {
    0 => []
    1 => [one_unused]
    count => ["{count} races are in no comparison, which the report lists."]
  }

  for rival in Rower.all[1..] {
    for answer in [compare(analysis, "ann", rival.name), pick(analysis, 1, ["ann", rival.name])] {
      lines = answer.cut_text("\n\n").0.lines().map(line => "{line}")
      expect lines.last_items(expected.size) == expected
      expect answer.count("no comparison") == expected.size
    }
  }
}

test "the count of races in no comparison has commas" {
  analysis =
    seat_race.analyze(List.filled_by(1000, at => race("1", "Ann", 200, "Cat", 201, "{at}")))
  for answer in [compare(analysis, "Ann", "Cat"), pick(analysis, 1, ["Ann", "Cat"])] {
    expect answer.ends_with("\n1,000 races are in no comparison, which the report lists.\n")
  }
}

test "a damaged file is reported on or refused, without a panic or a hang" (
  position: u16,
  new_byte: u8?,
) {
  var input = copy squad.bytes
  index = Int(position) % input.size
  if new_byte is some(byte) { input[index] = byte } else { input.truncate(index) }
  _ = tasks.isolated(limits: tasks.Limits { cpu: :total(5s), memory: 1 << 28 }, () => {
    races = results_file.parse(input.utf8_lossy()) catch _ { return 0 }
    report.full(seat_race.analyze(races)).size
  })
}

test "a reader that goes away ends the tool with 141" with scenarios {
  with_tool(() => {
    process = start_command("report squad.csv")
    process.close_output()
    expect process.wait_for_exit(1m) == 141
  })
}
