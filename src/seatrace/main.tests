// These tests run the real main on a simulated machine.
import tasks
import server/scenarios { CommandResult, run_command, start_command, write_file }
import ../fixtures { Heats, Rower, race, races_from }
import ../results/lines { open_quote }
import ./tests/samples {
  coxed, dittoed, friday, friday_report, header, misspelled, plain, squad, squad_report,
  two_disputes, week, win,
}

fn with_tool(scene: fn()) {
  scenarios.run(
    main,
    autostart: false,
    files: [("squad.csv", squad), ("week.csv", week), ("friday.csv", friday)],
    scene,
  )
}

const one_unused = "1 race is in no comparison, which the report lists."
const two_unused = "2 races are in no comparison, which the report lists."

fn expect_refusal(input: Str, message: Str) {
  for command in ["report -", "compare - Bea Cat", "pick - 1 Bea Cat"] {
    expect run_command(command, input: input)
      == CommandResult { exit_code: 1, stderr: "seatrace: {message}\n" }
  }
}

test "the example's report, from a file or from standard input" with scenarios {
  with_tool(() => {
    expect run_command("report squad.csv") == CommandResult { stdout: squad_report }
    expect run_command("report -", input: squad) == CommandResult { stdout: squad_report }
  })
}

test "the coach sets the tolerance" with scenarios {
  with_tool(() => {
    expect run_command("report squad.csv --tolerance 1.49").stdout.contains("1 contradiction at")
    expect run_command("report squad.csv -t 1.5").stdout.contains("No contradictions")
    expect run_command("compare squad.csv Ann Cat -t 1.49").stdout.contains("has contradictions")
    expect not run_command("compare squad.csv Ann Cat -t 1.5").stdout.contains("has contradictions")
    expect run_command("report squad.csv --tolerance=-1").exit_code == 2
  })
}

test "the report says what tolerance a dispute needs" with scenarios {
  with_tool(() => {
    expect run_command("report squad.csv").stdout.contains("""
      1 contradiction at a tolerance of 0.5 for each comparison.
      Group 1 needs a tolerance of 1.50.
      """)
    expect not run_command("report squad.csv -t 1.5").stdout.contains("needs")

    input = squad.replace("Wed,2,1000,Blue,3:46.0", "Wed,2,1000,Blue,3:46.02")
    expect run_command("report -", input: input).stdout
      .contains("Group 1 needs a tolerance of 1.51.\n\nLoop 1 is out by 4.51,")
  })
}

test "a loop that's out by exactly what's allowed doesn't disagree" with scenarios {
  input = """
    session,race,distance,boat,time,crew
    Mon,1,2000,Blue,400,Ann
    Mon,1,2000,Red,402,Cat
    Mon,2,2000,Blue,400,Cat
    Mon,2,2000,Red,400,Ann
    Tue,1,2000,Blue,400,Cat
    Tue,1,2000,Red,402,Eve
    Tue,2,2000,Blue,400,Eve
    Tue,2,2000,Red,400,Cat
    Wed,1,2000,Blue,400,Eve
    Wed,1,2000,Red,402,Ann
    Wed,2,2000,Blue,400,Ann
    Wed,2,2000,Red,400,Eve
    """
  with_tool(() => {
    level = run_command("report -", input: input).stdout
    expect level.contains("""
      Group 1
        Place  Rower  Behind  Comparisons
            1  Ann      0.00            2
            1  Cat      0.00            2
            1  Eve      0.00            2

      No contradictions
      """)

    disputed = run_command("report -", input: input.replace("402,Cat", "402.2,Cat")).stdout
    expect disputed.contains("Group 1 needs a tolerance of 0.52.\n")
    expect disputed.contains("Loop 1 is out by 1.55, which is more than the 1.5 allowed\n")
  })
}

test "the worst loop takes the place of the list, and the rest of the report stays" with scenarios {
  before = friday_report.cut_text("Loop 2").0
  after = friday_report.cut_text("Races to check first").1 else panic("the loops share races")
  expected = "{before}2 more loops aren't shown.\n\nRaces to check first{after}"
  with_tool(() => {
    expect run_command("report friday.csv") == CommandResult { stdout: friday_report }
    expect run_command("report friday.csv --worst 1") == CommandResult { stdout: expected }
    expect run_command("--worst 1 report friday.csv") == CommandResult { stdout: expected }
  })
}

// Each loop's title, and any line about those that are added or left out, as far as its comma.
fn loop_lines(command: Str, input: Str = "") -> List<Text> {
  run_command(command, input: input).stdout
    .lines()
    .filter(line => line.starts_with("Loop ") or line.contains(" shown"))
    .map(line => "{line.cut(',').0}")
}

test "the worst loops are numbered from the worst, and the others are counted" with scenarios {
  with_tool(() => {
    expect loop_lines("report friday.csv --worst 2")
      == ["Loop 1 is out by 2.40", "Loop 2 is out by 3.40", "1 more loop isn't shown."]
    for limit in [3, 50] {
      expect loop_lines("report friday.csv --worst {limit}")
        == ["Loop 1 is out by 2.40", "Loop 2 is out by 3.40", "Loop 3 is out by 2.00"]
    }
  })
}

test "equally bad loops keep their order, but rounding doesn't make them equal" with scenarios {
  with_tool(() => {
    expect loop_lines("report - --worst 2", friday.replace("3:44.0", "3:45.6"))
      == ["Loop 1 is out by 3.20", "Loop 2 is out by 2.80", "1 more loop isn't shown."]
    expect loop_lines("report - --worst 2", friday.replace("3:44.0", "3:45.58"))
      == ["Loop 1 is out by 3.19", "Loop 2 is out by 4.19", "1 more loop isn't shown."]
  })
}

test "the worst loops are among those that disagree at the coach's tolerance" with scenarios {
  with_tool(() => {
    expect run_command("report friday.csv --worst 1 -t 1.1").stdout
      .contains("\n2 contradictions at")
    expect loop_lines("report friday.csv --worst 1 -t 1.1")
      == ["Loop 1 is out by 2.40", "1 more loop isn't shown."]

    settled = run_command("report friday.csv --worst 1 -t 1.2")
    expect settled.stdout.contains("No contradictions")
    expect settled == run_command("report friday.csv -t 1.2")
    expect run_command("report squad.csv --worst 1") == CommandResult { stdout: squad_report }
  })
}

test "a contradiction that the worst loops would hide is also shown" with scenarios {
  also_shown = "Also shown, so that no contradiction is hidden:"
  with_tool(() => {
    whole = run_command("report -", input: two_disputes)
    expect whole.stdout.contains("Loop 1 is out by 3.00")
    expect whole.stdout.contains("Loop 2 is out by 2.00")
    expect run_command("report - --worst 1", input: two_disputes)
      == CommandResult { stdout: whole.stdout.replace("Loop 2", "{also_shown}\n\nLoop 2") }
    expect run_command("report - --worst 2", input: two_disputes) == whole
  })
}

test "a loop that shares a comparison with a printed one isn't added" with scenarios {
  with_tool(() => {
    expect loop_lines("report - --worst 1", two_disputes + win("Fri", "Ann", "Cat", 8)) == [
      "Loop 1 is out by 3.00",
      "Also shown",
      "Loop 2 is out by 2.00",
      "1 more loop isn't shown.",
    ]
  })
}

test "a loop is added to cover one that even the full report doesn't print" with scenarios {
  input = header
    + win("Mon", "Ann", "Cat", 10)
    + win("Tue", "Cat", "Ann", 30)
    + win("Wed", "Ann", "Cat", 5)
    + win("Thu", "Cat", "Eve", 10)
    + win("Fri", "Eve", "Gil", 10)
    + win("Sat", "Gil", "Ida", 10)
    + win("Sun", "Ida", "Ann", 10)
  with_tool(() => {
    expect run_command("report -", input: input).stdout.contains("\n3 contradictions at")
    expect loop_lines("report - --worst 1", input) == [
      "Loop 1 is out by 4.00",
      "Also shown",
      "Loop 2 is out by 3.50",
      "1 more loop isn't shown.",
    ]
  })
}

test "--worst is for a report, takes a whole number from 1, and is in the help" with scenarios {
  with_tool(() => {
    for (command, reason) in [
      ("report friday.csv --worst 0", "must be at least 1"),
      ("report friday.csv --worst -1", "must be at least 1"),
      ("report friday.csv --worst 1.5", "has to be an integer"),
      ("report friday.csv --worst all", "has to be an integer"),
      ("report friday.csv --worst", "needs a value after it: N"),
      ("report missing.csv --worst 0", "must be at least 1"),
      ("compare friday.csv Ann Cat --worst 1", "is only for report"),
      ("pick friday.csv 1 Ann Cat --worst 1", "is only for report"),
    ] {
      expect run_command(command)
        == CommandResult { exit_code: 2, stderr: "seatrace: --worst {reason} (see --help)\n" }
    }

    expect run_command("--help").stdout.contains("--worst N")
  })
}

test "--worst takes any number that fits in 63 bits" with scenarios {
  with_tool(() => {
    expect run_command("report friday.csv --worst 9223372036854775807")
      == run_command("report friday.csv --worst 3")

    beyond = run_command("report friday.csv --worst 9223372036854775808")
    expect beyond.exit_code == 2 and beyond.stdout == "" and beyond.stderr.contains("out of range")
  })
}

test "two rowers are compared if a chain links them" with scenarios {
  with_tool(() => {
    expect run_command("compare squad.csv bea DEE").stdout == """
      Bea is 1.00 s per 1000 m slower than Dee, by all the evidence.
      Give or take 0.50, so it's clear.
      {one_unused}

      Shortest chain
        Mon #2 and #3  Bea lost to Dee by 1.00  the gap moved 2 s over 1000 m

      """
    expect run_command("compare squad.csv Ann Cat").stdout.starts_with("""
      Ann is 0.50 s per 1000 m faster than Cat, by all the evidence.
      Give or take 1.22, so it's too close to call.
      Their group has contradictions, which the report lists.
      """)
    expect run_command("compare squad.csv Cat Eve").stdout.starts_with("Cat and Eve are level.")
  })
}

fn second_line(command: Str, input: Str = "") -> Text {
  run_command(command, input: input).stdout.lines()[1]
}

test "a comparison says whether its margin is clear" with scenarios {
  with_tool(() => {
    for (arguments, line) in [
      ("week.csv Ann Cat", "Give or take 0.50, so it's clear."),
      ("week.csv Cat Ann", "Give or take 0.50, so it's clear."),
      ("week.csv Ann Cat -t 0.6", "Give or take 0.60, so it's too close to call."),
      ("week.csv Ann Eve", "Give or take 0.71, so it's too close to call."),
      ("week.csv Gil Ann", "Give or take 0.87, so it's clear."),
      ("squad.csv Dee Bea", "Give or take 0.50, so it's clear."),
      ("squad.csv Cat Eve", "Give or take 1.22, so it's too close to call."),
    ] {
      expect second_line("compare {arguments}") == line
    }
  })
}

test "rowing a swap again narrows its give-or-take" with scenarios {
  monday = week.lines()[..5].join("\n")
  third = "\nMon,3,1000,Blue,3:40.0,Ann / Bea\nMon,3,1000,Red,3:41.2,Cat / Dee"
  fourth = "\nMon,4,1000,Blue,3:41.0,Cat / Bea\nMon,4,1000,Red,3:41.0,Ann / Dee"
  with_tool(() => {
    expect second_line("compare - Ann Cat", monday + third) == "Give or take 0.43, so it's clear."
    expect second_line("compare - Ann Cat", monday + third + fourth)
      == "Give or take 0.35, so it's clear."
  })
}

test "a margin between two hundredths rounds to the even one, beside other races" with scenarios {
  halfway = """
    session,race,distance,boat,time,crew
    Mon,1,1600,Blue,320,Cat
    Mon,1,1600,Red,322.54,Eve
    Mon,2,1600,Blue,320,Eve
    Mon,2,1600,Red,320,Cat
    Tue,1,1600,Blue,320,Cat
    Tue,1,1600,Red,322.57,Eve
    Tue,2,1600,Blue,320,Eve
    Tue,2,1600,Red,320,Cat
    Wed,1,1000,Blue,200,Eve
    Wed,1,1000,Red,201.01,Gil
    Wed,2,1000,Blue,200,Gil
    Wed,2,1000,Red,200,Eve
    Thu,1,1500,Blue,300,Eve
    Thu,1,1500,Red,302.2,Ann
    Thu,2,1500,Blue,300,Ann
    Thu,2,1500,Red,300,Eve
    """
  with_tool(() => {
    for (time, margin, verdict) in [
      ("201.01", "0.50", "too close to call"),
      ("201.03", "0.52", "clear"),
      ("201.05", "0.52", "clear"),
    ] {
      expect run_command("compare - Eve Gil", input: halfway.replace("201.01", time)).stdout
        .starts_with("""
          Eve is {margin} s per 1000 m faster than Gil, by all the evidence.
          Give or take 0.50, so it's {verdict}.
          """)
    }

    expect run_command("pick - 1 Eve Gil", input: halfway).stdout
      == "Undecided: Eve / Gil\nNext swap: Eve and Gil\n"
  })
}

test "rowers can be level though the table gives them different places" with scenarios {
  input = """
    session,race,distance,boat,time,crew
    Mon,1,1000,Blue,200,Ann
    Mon,1,1000,Red,201.008,Cat
    Mon,2,1000,Blue,200,Cat
    Mon,2,1000,Red,200,Ann
    Tue,1,1000,Blue,200,Ann
    Tue,1,1000,Red,201.012,Bea
    Tue,2,1000,Blue,200,Bea
    Tue,2,1000,Red,200,Ann
    """
  with_tool(() => {
    expect run_command("report -", input: input).stdout.contains("""
      Group 1
        Place  Rower  Behind  Comparisons
            1  Ann      0.00            2
            2  Cat      0.50            1
            3  Bea      0.51            1
      """)
    expect run_command("compare - Cat Bea", input: input).stdout
      .starts_with("Cat and Bea are level.\nGive or take 0.71, so it's too close to call.\n")
  })
}

test "a tolerance may be as long as a day" with scenarios {
  with_tool(() => {
    expect second_line("compare - Ann Cat --tolerance 86400", coxed)
      == "Give or take 86400.00, so it's too close to call."
    expect run_command("compare - Ann Cat --tolerance 86400.01", input: coxed).exit_code == 2
  })
}

test "crews may differ in size, and a cox is one of the crew" with scenarios {
  with_tool(() => {
    expect run_command("compare - Ann Cat", input: coxed).stdout.starts_with("""
      Ann is 1.00 s per 1000 m faster than Cat, by all the evidence.
      Give or take 0.50, so it's clear.
      """)

    new_cox = coxed.replace("Cat / Bea / Kit", "Cat / Bea / Liv")
    output = run_command("report -", input: new_cox).stdout
    expect output.starts_with("No pair of races counts, so nobody is ranked.\n")
    expect output.contains("Pairs that don't count\n  Mon #1 and #2  a rower joined or left\n")
  })
}

test "other rowers aren't compared" with scenarios {
  with_tool(() => {
    expect run_command("compare squad.csv Ann Dee") == CommandResult {
      stdout: "No chain of valid comparisons links Ann and Dee.\n{one_unused}\n",
    }

    expect run_command("compare squad.csv Fay Bea") == CommandResult {
      stdout: "No chain of valid comparisons links Fay and Bea.\n{one_unused}\n",
    }

    expect run_command("compare squad.csv Ann Zoe")
      == CommandResult { exit_code: 2, stderr: "seatrace: nobody called Zoe is in the results\n" }
    expect run_command("compare squad.csv Ann ann")
      == CommandResult { exit_code: 2, stderr: "seatrace: name two different rowers\n" }
  })
}

fn expect_pick(arguments: Str, lines: [Str]) {
  expect run_command("pick {arguments}") == CommandResult { stdout: lines.join("\n") + "\n" }
}

test "a pick says who is in, undecided and out, in the order that they were named" with scenarios {
  with_tool(() => {
    expect_pick("week.csv 2 Ann Cat Eve Gil", [
      "In: Ann",
      "Undecided: Cat / Eve",
      "Out: Gil",
      "Next swap: Cat and Eve",
    ])
    expect_pick("week.csv 3 gil EVE Cat Ann", ["In: Eve / Cat / Ann", "Out: Gil"])
  })
}

test "a pick goes by clear margins, and not by places" with scenarios {
  with_tool(() => {
    expect_pick("week.csv 1 Ann Cat Eve Gil", [
      "Undecided: Ann / Eve",
      "Out: Cat / Gil",
      "Next swap: Ann and Eve",
    ])
    expect_pick("week.csv 1 Ann Cat Eve Gil -t 0.4", ["In: Ann", "Out: Cat / Eve / Gil"])
    expect_pick("week.csv 1 Gil Ann", ["In: Ann", "Out: Gil"])
  })
}

test "a candidate needn't be ranked" with scenarios {
  with_tool(() => {
    expect_pick("week.csv 2 Cat Gil Bea Ann", [
      "In: Ann",
      "Undecided: Cat / Bea",
      "Out: Gil",
      "Next swap: Cat and Bea",
    ])
  })
}

test "a pick says if any candidate's group is in dispute" with scenarios {
  warning = "Some are in a group with contradictions, which the report lists."
  with_tool(() => {
    expect_pick("squad.csv 1 Eve Cat Ann", [
      "Undecided: Eve / Cat / Ann",
      "Next swap: Ann and Cat",
      warning,
      one_unused,
    ])
    expect_pick("squad.csv 1 Bea Dee", ["In: Dee", "Out: Bea", one_unused])
    expect_pick("squad.csv 1 Dee Ann Bea", [
      "Undecided: Dee / Ann",
      "Out: Bea",
      "Next swap: Dee and Ann",
      warning,
      one_unused,
    ])
  })
}

test "pick and compare say that races were left out" with scenarios {
  with_tool(() => {
    expect run_command("pick - 1 Ann Cat", input: misspelled).stdout
      == "In: Ann\nOut: Cat\n{two_unused}\n"
    expect run_command("compare - Ann Cat", input: misspelled).stdout
      .contains("\nGive or take 0.50, so it's clear.\n{two_unused}\n\nShortest chain\n")
    expect run_command("compare - Ann Dee", input: misspelled).stdout
      == "No chain of valid comparisons links Ann and Dee.\n{two_unused}\n"
  })
}

test "the races that were left out come after a dispute, and only if there are any" with scenarios {
  mended = misspelled.replace("Bee", "Bea")
  input = mended + "\nWed,1,1000,Blue,3:40,Eve / Fay\nWed,1,1000,Red,3:41,Gil / Hal"
  with_tool(() => {
    for command in ["pick - 1 Ann Cat", "compare - Ann Cat"] {
      expect not run_command(command, input: mended).stdout.contains("no comparison")
    }

    expect run_command("pick - 1 Ann Cat", input: input).stdout == """
      Undecided: Ann / Cat
      Next swap: Cat and Ann
      Some are in a group with contradictions, which the report lists.
      {one_unused}

      """
    expect run_command("compare - Ann Cat", input: input).stdout
      .contains("\nTheir group has contradictions, which the report lists.\n{one_unused}\n\n")
  })
}

test "every answer's first paragraph ends by counting the races in no comparison" (heats: Heats) {
  if heats.is_empty() { return }

  results = races_from(heats)
  analysis = seat_race.analyze(results)
  used = analysis.standings.comparisons.flat_map(found => [found.before, found.after])
  expected: List<Text> = match results.count(result => not used.has(result.id)) {
    0 => []
    1 => [one_unused]
    count => ["{count} races are in no comparison, which the report lists."]
  }

  for rival in Rower.all[1..] {
    for answer in [compare(analysis, "ann", rival.name), pick(analysis, 1, ["ann", rival.name])] {
      lines = answer.cut_text("\n\n").0.lines().map(line => "{line}")
      expect lines.last_items(expected.size) == expected
      expect answer.count("no comparison") == expected.size
    }
  }
}

test "the count of races in no comparison has commas" {
  analysis =
    seat_race.analyze(List.filled_by(1000, at => race("1", "Ann", 200, "Cat", 201, "{at}")))
  for answer in [compare(analysis, "Ann", "Cat"), pick(analysis, 1, ["Ann", "Cat"])] {
    expect answer.ends_with("\n1,000 races are in no comparison, which the report lists.\n")
  }
}

test "a pick that makes no sense ends with the reason and no answer" with scenarios {
  bad_seats = "the number of seats has to be at least 1, and less than the number of candidates"
  with_tool(() => {
    for (arguments, reason) in [
      ("0 Ann Cat", bad_seats),
      ("-1 Ann Cat", bad_seats),
      ("2 Ann Cat", bad_seats),
      ("1 Ann", bad_seats),
      ("1", bad_seats),
      ("1 Ann Zoe", "nobody called Zoe is in the results"),
      ("1 Ann Cat ann", "Ann is named twice"),
    ] {
      expect run_command("pick week.csv {arguments}")
        == CommandResult { exit_code: 2, stderr: "seatrace: {reason}\n" }
    }

    fraction = run_command("pick week.csv 1.5 Ann Cat Eve")
    expect fraction.exit_code == 2 and fraction.stdout == "" and fraction.stderr.contains("SEATS")
    expect_refusal(
      week.replace("3:41.2", "3.41"),
      "line 3: the time is too fast for 1000 m, and should look like 3:21.4 or 201.4",
    )
  })
}

test "a mistake in the file comes before a wrong name, and that before the seats" with scenarios {
  with_tool(() => {
    expect run_command("pick - 0 Ann Zoe", input: coxed)
      == CommandResult { exit_code: 2, stderr: "seatrace: nobody called Zoe is in the results\n" }

    refused = run_command("pick - 0 Ann Zoe", input: coxed.replace("3:42", "DNF"))
    expect refused.exit_code == 1
    expect refused.stderr.starts_with("seatrace: line 3: the time should look like")
  })
}

test "a bad file ends with a message and no report" with scenarios {
  with_tool(() => {
    expect run_command("report -", input: "session,race\n") == CommandResult {
      exit_code: 1,
      stderr: "seatrace: line 1: the header has no distance column\n",
    }

    write_file("latin.csv", [0xeb])
    expect run_command("report latin.csv") == CommandResult {
      exit_code: 1,
      stderr: "seatrace: the file isn't UTF-8: save it as CSV UTF-8\n",
    }

    expect run_command("report x")
      == CommandResult { exit_code: 2, stderr: "seatrace: \"x\": no such file or folder\n" }
  })
}

test "a time that no boat could row is refused" with scenarios {
  with_tool(() => {
    expect run_command("compare - Ann Cat", input: plain).stdout
      .starts_with("Ann is 2.00 s per 1000 m slower than Cat, by all the evidence.")
    expect_refusal(
      plain.replace(":", "."),
      "line 2: the time is too fast for 1000 m, and should look like 3:21.4 or 201.4",
    )
    expect_refusal(
      plain.replace("3:59", "3:59:00"),
      "line 5: the time is too slow for 1000 m, and should look like 3:21.4 or 201.4",
    )
  })
}

fn monday_ending_with(time: Str) -> Text {
  misspelled.lines()[..4].join("\n") + "\nMon,2,1000,Red,{time},Ann / Dee"
}

test "a time with a digit missing is refused" with scenarios {
  with_tool(() => {
    for time in ["3:4", "3:4.5", "3:.5", "3:041", "0:3:41"] {
      expect_refusal(
        monday_ending_with(time),
        "line 5: the time should look like 3:21.4 or 201.4, and be above 0 and at most 24 hours",
      )
    }

    for time in ["3:41", "03:41.0", "0:03:41", "221", "3:04"] {
      margin = if time == "3:04" { "19.10" } else { "0.60" }
      expect run_command("compare - Ann Cat", input: monday_ending_with(time)).stdout
        .starts_with("Ann is {margin} s per 1000 m faster than Cat")
    }
  })
}

test "an unknown rower is refused" with scenarios {
  with_tool(() => {
    expect_refusal(
      plain.replace("Ann", each("?", "-", "??")),
      "line 2: a seat has no letter or digit, and each rower needs a name of their own",
    )
  })
}

test "a quotation mark of any language isn't a session" with scenarios {
  with_tool(() => {
    for mark in "»«‹›‚‛\u{201f}\u{ff02}「\u{301e}".chars {
      expect_refusal(
        dittoed.replace("»", "{mark}"),
        "line 4: the session has a ditto mark, so write it out",
      )
    }
  })
}

test "a session needs a letter or a digit" with scenarios {
  written_out = dittoed.replace("»,2", "Mon,2").replace("»,4", "Tue,4")
  with_tool(() => {
    for mark in ["-//-", "^", "-"] {
      expect_refusal(
        dittoed.replace("»", mark),
        "line 4: the session has no letter or digit, and each session needs a name of its own",
      )
    }

    for input in [written_out, written_out.replace("Mon", "«Mon»").replace("Blue", "?")] {
      expect run_command("pick - 1 Ann Cat", input: input)
        == CommandResult { stdout: "Undecided: Ann / Cat\nNext swap: Ann and Cat\n{two_unused}\n" }
    }
  })
}

test "one letter or digit makes a rower's name, and a boat's needs none" with scenarios {
  with_tool(() => {
    (name, typed) = each(("Ann", "Ann?"), ("Ann", "7"), ("Ann", "李"), ("Blue", "?"))
    expect run_command("report -", input: plain.replace(name, typed)).exit_code == 0
  })
}

test "a sign for a number isn't a digit, and a look-alike isn't a ditto mark" with scenarios {
  with_tool(() => {
    for sign in ["②", "½"] {
      expect_refusal(
        coxed.replace("Bea", sign),
        "line 2: a seat has no letter or digit, and each rower needs a name of their own",
      )
    }

    for sign in ["½", "\u{275d}"] {
      expect_refusal(
        coxed.replace("Mon", sign),
        "line 2: the session has no letter or digit, and each session needs a name of its own",
      )
    }

    input = coxed.replace("Blue", "\u{275d}").replace("Mon,1,", "Mon,《,")
    expect run_command("compare - Ann Cat", input: input).stdout
      .starts_with("Ann is 1.00 s per 1000 m faster than Cat")
  })
}

test "a row with several mistakes is refused for just one" with scenarios {
  with_tool(() => {
    for (row, reason) in [
      ("^,1,far,Red,DNF,? / Dee", "the session has no letter or digit"),
      ("Mon,1,far,Red,DNF,? / Dee", "the distance should be whole meters"),
      ("Mon,1,1000,Red,DNF,? / Dee", "the time should look like"),
      ("Mon,1,1000,Red,3.42,? / Dee", "the time is too fast for 1000 m"),
      ("Mon,1,1000,Red,3:42,? / Dee", "a seat has no letter or digit"),
      (",,far,,DNF", "a row has a different number of cells"),
      ("»,,far,,DNF,", "the session has a ditto mark"),
      ("^,,far,,DNF,", "the race is blank"),
      ("^,1,,,DNF,", "the session has no letter or digit"),
      ("Mon,1,far,,DNF,", "the distance should be whole meters"),
      ("Mon,1,1000,,DNF,", "the boat is blank"),
      ("Mon,1,1000,Red,3.42,", "the time is too fast for 1000 m"),
      ("Mon,1,1000,Red,3:42,? / / »", "the crew has a ditto mark"),
      ("Mon,1,1000,Red,3:42,? / / Dee", "the crew has a seat with no name"),
    ] {
      input = coxed.replace("Mon,1,1000,Red,3:42,Cat / Dee", row)
      refused = run_command("report -", input: input)
      expect refused.exit_code == 1 and refused.stdout == "" and refused.stderr.lines().size == 1
      expect refused.stderr.starts_with("seatrace: line 3: {reason}")
    }
  })
}

test "a curly apostrophe doesn't hide a contradiction" with scenarios {
  input = """
    session,race,distance,boat,time,crew
    Mon,1,1000,Blue,3:41,O'Neil / Bea
    Mon,1,1000,Red,3:43,Cat / Dee
    Mon,2,1000,Blue,3:45,Cat / Bea
    Mon,2,1000,Red,3:43,O'Neil / Dee
    Tue,1,1000,Blue,3:41,O’Neil / Bea
    Tue,1,1000,Red,3:43,Cat / Dee
    Tue,2,1000,Blue,3:39,Cat / Bea
    Tue,2,1000,Red,3:45,O’Neil / Dee
    """
  with_tool(() => {
    output = run_command("report -", input: input).stdout
    expect output.starts_with("""
      Margins are in seconds per 1000 m.

      Group 1 (in dispute: see the contradictions)
        Place  Rower   Behind  Comparisons
            1  Cat       0.00            2
            1  O'Neil    0.00            2

      Not ranked
      """)
    expect output.contains("1 contradiction at")
    expect output.contains("Loop 1 is out by 4.00, which is more than the 1 allowed")
    expect run_command("compare - o’neil Cat", input: input).stdout
      .starts_with("O'Neil and Cat are level.")
  })
}

test "a note may be quoted, but has to stay on its line" with scenarios {
  noted = plain.replace("\n", ",\n").replace("crew,", "crew,note") + ","
  with_tool(() => {
    for note in [`"gusty, cold"`, `"rigged at 62"" span"`] {
      expect run_command("report -", input: noted.replace("Cat / Dee,", "Cat / Dee,{note}"))
        == run_command("report -", input: plain)
    }

    input = noted.replace("Cat / Dee,", "Cat / Dee,\"gusty\nthen calm\"")
    expect_refusal(input, "line 3: {open_quote}")
  })
}

test "stray quotes can't hide rows that are short of cells" with scenarios {
  input = """
    session,race,distance,boat,time,crew,note,rate
    Mon,1,1000,Blue,3:41,Ann / Bea,,
    Mon,1,1000,Red,3:43,Cat / Dee,"gusty
    Mon,2,1000,Blue,3:45,Cat / Bea
    Mon,2,1000,Red,3:43,Ann / Dee,",
    """
  with_tool(() => expect_refusal(input, "line 3: {open_quote}"))
}

test "a damaged file is reported on or refused, without a panic or a hang" (
  position: u16,
  new_byte: u8?,
) {
  var input = copy squad.bytes
  index = Int(position) % input.size
  if new_byte is some(byte) { input[index] = byte } else { input.truncate(index) }
  _ = tasks.isolated(limits: tasks.Limits { cpu: :total(5s), memory: 1 << 28 }, () => {
    races = results_file.parse(input.utf8_lossy()) catch _ { return 0 }
    report.full(seat_race.analyze(races)).size
  })
}

test "a reader that goes away ends the tool with 141" with scenarios {
  with_tool(() => {
    process = start_command("report squad.csv")
    process.close_output()
    expect process.wait_for_exit(1m) == 141
  })
}
