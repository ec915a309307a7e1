// Runs `report`, with and without --worst.
import server/scenarios { CommandResult, run_command }
import ../main { with_tool }
import ./samples { friday, friday_report, header, monday, squad, squad_report, two_disputes, win }

const readme: Str = embed "../../../README.md"

// Each loop's title, and any line about those that are added or left out, as far as its comma.
fn loop_lines(command: Str, input: Str = "") -> List<Text> {
  run_command(command, input: input).stdout
    .lines()
    .filter(line => line.starts_with("Loop ") or line.contains(" shown"))
    .map(line => "{line.cut(',').0}")
}

test "the README's first file gives the report that it shows" with scenarios {
  unindented = readme.replace("\n    ", "\n")
  expect unindented.contains("\n\n{monday}\n")
  with_tool(() => {
    printed = run_command("report -", input: monday).stdout
    expect unindented.contains("It prints this report:\n\n{printed}\n")
  })
}

test "the example's report, from a file or from standard input" with scenarios {
  with_tool(() => {
    expect run_command("report squad.csv") == CommandResult { stdout: squad_report }
    expect run_command("report -", input: squad) == CommandResult { stdout: squad_report }
  })
}

test "the report says what tolerance a dispute needs" with scenarios {
  with_tool(() => {
    expect run_command("report squad.csv").stdout.contains("""
      1 contradiction at a tolerance of 0.5 for each comparison.
      Group 1 needs a tolerance of 1.50.
      """)
    expect not run_command("report squad.csv -t 1.5").stdout.contains("needs")

    input = squad.replace("Wed,2,1000,Blue,3:46.0", "Wed,2,1000,Blue,3:46.02")
    expect run_command("report -", input: input).stdout
      .contains("Group 1 needs a tolerance of 1.51.\n\nLoop 1 is out by 4.51,")
  })
}

test "a loop that's out by exactly what's allowed doesn't disagree" with scenarios {
  input = """
    session,race,distance,boat,time,crew
    Mon,1,2000,Blue,400,Ann
    Mon,1,2000,Red,402,Cat
    Mon,2,2000,Blue,400,Cat
    Mon,2,2000,Red,400,Ann
    Tue,1,2000,Blue,400,Cat
    Tue,1,2000,Red,402,Eve
    Tue,2,2000,Blue,400,Eve
    Tue,2,2000,Red,400,Cat
    Wed,1,2000,Blue,400,Eve
    Wed,1,2000,Red,402,Ann
    Wed,2,2000,Blue,400,Ann
    Wed,2,2000,Red,400,Eve
    """
  with_tool(() => {
    level = run_command("report -", input: input).stdout
    expect level.contains("""
      Group 1
        Place  Rower  Behind  Comparisons
            1  Ann      0.00            2
            1  Cat      0.00            2
            1  Eve      0.00            2

      No contradictions
      """)

    disputed = run_command("report -", input: input.replace("402,Cat", "402.2,Cat")).stdout
    expect disputed.contains("Group 1 needs a tolerance of 0.52.\n")
    expect disputed.contains("Loop 1 is out by 1.55, which is more than the 1.5 allowed\n")
  })
}

test "the worst loop takes the place of the list, and the rest of the report stays" with scenarios {
  before = friday_report.cut_text("Loop 2").0
  after = friday_report.cut_text("Races to check first").1 else panic("the loops share races")
  expected = "{before}2 more loops aren't shown.\n\nRaces to check first{after}"
  with_tool(() => {
    expect run_command("report friday.csv") == CommandResult { stdout: friday_report }
    expect run_command("report friday.csv --worst 1") == CommandResult { stdout: expected }
    expect run_command("--worst 1 report friday.csv") == CommandResult { stdout: expected }
  })
}

test "the worst loops are numbered from the worst, and the others are counted" with scenarios {
  with_tool(() => {
    expect loop_lines("report friday.csv --worst 2")
      == ["Loop 1 is out by 2.40", "Loop 2 is out by 3.40", "1 more loop isn't shown."]
    for limit in [3, 50] {
      expect loop_lines("report friday.csv --worst {limit}")
        == ["Loop 1 is out by 2.40", "Loop 2 is out by 3.40", "Loop 3 is out by 2.00"]
    }
  })
}

test "equally bad loops keep their order, but rounding doesn't make them equal" with scenarios {
  with_tool(() => {
    expect loop_lines("report - --worst 2", friday.replace("3:44.0", "3:45.6"))
      == ["Loop 1 is out by 3.20", "Loop 2 is out by 2.80", "1 more loop isn't shown."]
    expect loop_lines("report - --worst 2", friday.replace("3:44.0", "3:45.58"))
      == ["Loop 1 is out by 3.19", "Loop 2 is out by 4.19", "1 more loop isn't shown."]
  })
}

test "the worst loops are among those that disagree at the coach's tolerance" with scenarios {
  with_tool(() => {
    expect run_command("report friday.csv --worst 1 -t 1.1").stdout
      .contains("\n2 contradictions at")
    expect loop_lines("report friday.csv --worst 1 -t 1.1")
      == ["Loop 1 is out by 2.40", "1 more loop isn't shown."]

    settled = run_command("report friday.csv --worst 1 -t 1.2")
    expect settled.stdout.contains("No contradictions")
    expect settled == run_command("report friday.csv -t 1.2")
    expect run_command("report squad.csv --worst 1") == CommandResult { stdout: squad_report }
  })
}

test "a contradiction that the worst loops would hide is also shown" with scenarios {
  also_shown = "Also shown, so that no contradiction is hidden:"
  with_tool(() => {
    whole = run_command("report -", input: two_disputes)
    expect whole.stdout.contains("Loop 1 is out by 3.00")
    expect whole.stdout.contains("Loop 2 is out by 2.00")
    expect run_command("report - --worst 1", input: two_disputes)
      == CommandResult { stdout: whole.stdout.replace("Loop 2", "{also_shown}\n\nLoop 2") }
    expect run_command("report - --worst 2", input: two_disputes) == whole
  })
}

test "a loop that shares a comparison with a printed one isn't added" with scenarios {
  with_tool(() => {
    expect loop_lines("report - --worst 1", two_disputes + win("Fri", "Ann", "Cat", 8)) == [
      "Loop 1 is out by 3.00",
      "Also shown",
      "Loop 2 is out by 2.00",
      "1 more loop isn't shown.",
    ]
  })
}

test "a loop is added to cover one that even the full report doesn't print" with scenarios {
  input = header
    + win("Mon", "Ann", "Cat", 10)
    + win("Tue", "Cat", "Ann", 30)
    + win("Wed", "Ann", "Cat", 5)
    + win("Thu", "Cat", "Eve", 10)
    + win("Fri", "Eve", "Gil", 10)
    + win("Sat", "Gil", "Ida", 10)
    + win("Sun", "Ida", "Ann", 10)
  with_tool(() => {
    expect run_command("report -", input: input).stdout.contains("\n3 contradictions at")
    expect loop_lines("report - --worst 1", input) == [
      "Loop 1 is out by 4.00",
      "Also shown",
      "Loop 2 is out by 3.50",
      "1 more loop isn't shown.",
    ]
  })
}

test "--worst is for a report, takes a whole number from 1, and is in the help" with scenarios {
  with_tool(() => {
    for (command, reason) in [
      ("report friday.csv --worst 0", "must be at least 1"),
      ("report friday.csv --worst -1", "must be at least 1"),
      ("report friday.csv --worst 1.5", "has to be an integer"),
      ("report friday.csv --worst all", "has to be an integer"),
      ("report friday.csv --worst", "needs a value after it: N"),
      ("report missing.csv --worst 0", "must be at least 1"),
      ("compare friday.csv Ann Cat --worst 1", "is only for report"),
      ("pick friday.csv 1 Ann Cat --worst 1", "is only for report"),
    ] {
      expect run_command(command)
        == CommandResult { exit_code: 2, stderr: "seatrace: --worst {reason} (see --help)\n" }
    }

    expect run_command("--help").stdout.contains("--worst N")
  })
}

test "--worst takes any number that fits in 63 bits" with scenarios {
  with_tool(() => {
    expect run_command("report friday.csv --worst 9223372036854775807")
      == run_command("report friday.csv --worst 3")

    beyond = run_command("report friday.csv --worst 9223372036854775808")
    expect beyond.exit_code == 2 and beyond.stdout == "" and beyond.stderr.contains("out of range")
  })
}
