// Runs `compare`.
import server/scenarios { CommandResult, run_command }
import ../main { one_unused, with_tool }
import ./samples { coxed, week }

fn second_line(command: Str, input: Str = "") -> Text {
  run_command(command, input: input).stdout.lines()[1]
}

test "two rowers are compared if a chain links them" with scenarios {
  with_tool(() => {
    expect run_command("compare squad.csv bea DEE").stdout == """
      Bea is 1.00 s per 1000 m slower than Dee, by all the evidence.
      Give or take 0.50, so it's clear.
      {one_unused}

      Shortest chain
        Mon #2 and #3  Bea lost to Dee by 1.00  the gap moved 2 s over 1000 m

      """
    expect run_command("compare squad.csv Ann Cat").stdout.starts_with("""
      Ann is 0.50 s per 1000 m faster than Cat, by all the evidence.
      Give or take 1.22, so it's too close to call.
      Their group has contradictions, which the report lists.
      """)
    expect run_command("compare squad.csv Cat Eve").stdout.starts_with("Cat and Eve are level.")
  })
}

test "other rowers aren't compared" with scenarios {
  with_tool(() => {
    expect run_command("compare squad.csv Ann Dee") == CommandResult {
      stdout: "No chain of valid comparisons links Ann and Dee.\n{one_unused}\n",
    }

    expect run_command("compare squad.csv Fay Bea") == CommandResult {
      stdout: "No chain of valid comparisons links Fay and Bea.\n{one_unused}\n",
    }

    expect run_command("compare squad.csv Ann Zoe")
      == CommandResult { exit_code: 2, stderr: "seatrace: nobody called Zoe is in the results\n" }
    expect run_command("compare squad.csv Ann ann")
      == CommandResult { exit_code: 2, stderr: "seatrace: name two different rowers\n" }
  })
}

test "crews may differ in size, and a cox is one of the crew" with scenarios {
  with_tool(() => {
    expect run_command("compare - Ann Cat", input: coxed).stdout.starts_with("""
      Ann is 1.00 s per 1000 m faster than Cat, by all the evidence.
      Give or take 0.50, so it's clear.
      """)

    new_cox = coxed.replace("Cat / Bea / Kit", "Cat / Bea / Liv")
    output = run_command("report -", input: new_cox).stdout
    expect output.starts_with("No pair of races counts, so nobody is ranked.\n")
    expect output.contains("Pairs that don't count\n  Mon #1 and #2  a rower joined or left\n")
  })
}

test "a comparison says whether its margin is clear" with scenarios {
  with_tool(() => {
    for (arguments, line) in [
      ("week.csv Ann Cat", "Give or take 0.50, so it's clear."),
      ("week.csv Cat Ann", "Give or take 0.50, so it's clear."),
      ("week.csv Ann Cat -t 0.6", "Give or take 0.60, so it's too close to call."),
      ("week.csv Ann Eve", "Give or take 0.71, so it's too close to call."),
      ("week.csv Gil Ann", "Give or take 0.87, so it's clear."),
      ("squad.csv Dee Bea", "Give or take 0.50, so it's clear."),
      ("squad.csv Cat Eve", "Give or take 1.22, so it's too close to call."),
    ] {
      expect second_line("compare {arguments}") == line
    }
  })
}

test "rowing a swap again narrows its give-or-take" with scenarios {
  monday = week.lines()[..5].join("\n")
  third = "\nMon,3,1000,Blue,3:40.0,Ann / Bea\nMon,3,1000,Red,3:41.2,Cat / Dee"
  fourth = "\nMon,4,1000,Blue,3:41.0,Cat / Bea\nMon,4,1000,Red,3:41.0,Ann / Dee"
  with_tool(() => {
    expect second_line("compare - Ann Cat", monday + third) == "Give or take 0.43, so it's clear."
    expect second_line("compare - Ann Cat", monday + third + fourth)
      == "Give or take 0.35, so it's clear."
  })
}

test "a tolerance may be as long as a day" with scenarios {
  with_tool(() => {
    expect second_line("compare - Ann Cat --tolerance 86400", coxed)
      == "Give or take 86400.00, so it's too close to call."
    expect run_command("compare - Ann Cat --tolerance 86400.01", input: coxed).exit_code == 2
  })
}

test "a margin between two hundredths rounds to the even one, beside other races" with scenarios {
  halfway = """
    session,race,distance,boat,time,crew
    Mon,1,1600,Blue,320,Cat
    Mon,1,1600,Red,322.54,Eve
    Mon,2,1600,Blue,320,Eve
    Mon,2,1600,Red,320,Cat
    Tue,1,1600,Blue,320,Cat
    Tue,1,1600,Red,322.57,Eve
    Tue,2,1600,Blue,320,Eve
    Tue,2,1600,Red,320,Cat
    Wed,1,1000,Blue,200,Eve
    Wed,1,1000,Red,201.01,Gil
    Wed,2,1000,Blue,200,Gil
    Wed,2,1000,Red,200,Eve
    Thu,1,1500,Blue,300,Eve
    Thu,1,1500,Red,302.2,Ann
    Thu,2,1500,Blue,300,Ann
    Thu,2,1500,Red,300,Eve
    """
  with_tool(() => {
    for (time, margin, verdict) in [
      ("201.01", "0.50", "too close to call"),
      ("201.03", "0.52", "clear"),
      ("201.05", "0.52", "clear"),
    ] {
      expect run_command("compare - Eve Gil", input: halfway.replace("201.01", time)).stdout
        .starts_with("""
          Eve is {margin} s per 1000 m faster than Gil, by all the evidence.
          Give or take 0.50, so it's {verdict}.
          """)
    }

    expect run_command("pick - 1 Eve Gil", input: halfway).stdout
      == "Undecided: Eve / Gil\nNext swap: Eve and Gil\n"
  })
}

test "rowers can be level though the table gives them different places" with scenarios {
  input = """
    session,race,distance,boat,time,crew
    Mon,1,1000,Blue,200,Ann
    Mon,1,1000,Red,201.008,Cat
    Mon,2,1000,Blue,200,Cat
    Mon,2,1000,Red,200,Ann
    Tue,1,1000,Blue,200,Ann
    Tue,1,1000,Red,201.012,Bea
    Tue,2,1000,Blue,200,Bea
    Tue,2,1000,Red,200,Ann
    """
  with_tool(() => {
    expect run_command("report -", input: input).stdout.contains("""
      Group 1
        Place  Rower  Behind  Comparisons
            1  Ann      0.00            2
            2  Cat      0.50            1
            3  Bea      0.51            1
      """)
    expect run_command("compare - Cat Bea", input: input).stdout
      .starts_with("Cat and Bea are level.\nGive or take 0.71, so it's too close to call.\n")
  })
}
