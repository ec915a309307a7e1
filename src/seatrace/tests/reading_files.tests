// Runs the command on files with mistakes, and on odd ones that it has to accept.
import server/scenarios { CommandResult, run_command, write_file }
import ../../results/lines { open_quote }
import ../main { expect_refusal, two_unused, with_tool }
import ./samples { coxed, dittoed, misspelled, plain }

fn monday_ending_with(time: Str) -> Text {
  misspelled.lines()[..4].join("\n") + "\nMon,2,1000,Red,{time},Ann / Dee"
}

test "a bad file ends with a message and no report" with scenarios {
  with_tool(() => {
    expect run_command("report -", input: "session,race\n") == CommandResult {
      exit_code: 1,
      stderr: "seatrace: line 1: the header has no distance column\n",
    }

    write_file("latin.csv", [0xeb])
    expect run_command("report latin.csv") == CommandResult {
      exit_code: 1,
      stderr: "seatrace: the file isn't UTF-8: save it as CSV UTF-8\n",
    }

    expect run_command("report x")
      == CommandResult { exit_code: 2, stderr: "seatrace: \"x\": no such file or folder\n" }
  })
}

test "a row with several mistakes is refused for just one" with scenarios {
  with_tool(() => {
    for (row, reason) in [
      ("^,1,far,Red,DNF,? / Dee", "the session has no letter or digit"),
      ("Mon,1,far,Red,DNF,? / Dee", "the distance should be whole meters"),
      ("Mon,1,1000,Red,DNF,? / Dee", "the time should look like"),
      ("Mon,1,1000,Red,3.42,? / Dee", "the time is too fast for 1000 m"),
      ("Mon,1,1000,Red,3:42,? / Dee", "a seat has no letter or digit"),
      (",,far,,DNF", "a row has a different number of cells"),
      ("»,,far,,DNF,", "the session has a ditto mark"),
      ("^,,far,,DNF,", "the race is blank"),
      ("^,1,,,DNF,", "the session has no letter or digit"),
      ("Mon,1,far,,DNF,", "the distance should be whole meters"),
      ("Mon,1,1000,,DNF,", "the boat is blank"),
      ("Mon,1,1000,Red,3.42,", "the time is too fast for 1000 m"),
      ("Mon,1,1000,Red,3:42,? / / »", "the crew has a ditto mark"),
      ("Mon,1,1000,Red,3:42,? / / Dee", "the crew has a seat with no name"),
    ] {
      input = coxed.replace("Mon,1,1000,Red,3:42,Cat / Dee", row)
      refused = run_command("report -", input: input)
      expect refused.exit_code == 1 and refused.stdout == "" and refused.stderr.lines().size == 1
      expect refused.stderr.starts_with("seatrace: line 3: {reason}")
    }
  })
}

test "a time that no boat could row is refused" with scenarios {
  with_tool(() => {
    expect run_command("compare - Ann Cat", input: plain).stdout
      .starts_with("Ann is 2.00 s per 1000 m slower than Cat, by all the evidence.")
    expect_refusal(
      plain.replace(":", "."),
      "line 2: the time is too fast for 1000 m, and should look like 3:21.4 or 201.4",
    )
    expect_refusal(
      plain.replace("3:59", "3:59:00"),
      "line 5: the time is too slow for 1000 m, and should look like 3:21.4 or 201.4",
    )
  })
}

test "a time with a digit missing is refused" with scenarios {
  with_tool(() => {
    for time in ["3:4", "3:4.5", "3:.5", "3:041", "0:3:41"] {
      expect_refusal(
        monday_ending_with(time),
        "line 5: the time should look like 3:21.4 or 201.4, and be above 0 and at most 24 hours",
      )
    }

    for time in ["3:41", "03:41.0", "0:03:41", "221", "3:04"] {
      margin = if time == "3:04" { "19.10" } else { "0.60" }
      expect run_command("compare - Ann Cat", input: monday_ending_with(time)).stdout
        .starts_with("Ann is {margin} s per 1000 m faster than Cat")
    }
  })
}

test "an unknown rower is refused" with scenarios {
  with_tool(() => {
    expect_refusal(
      plain.replace("Ann", each("?", "-", "??")),
      "line 2: a seat has no letter or digit, and each rower needs a name of their own",
    )
  })
}

test "one letter or digit makes a rower's name, and a boat's needs none" with scenarios {
  with_tool(() => {
    (name, typed) = each(("Ann", "Ann?"), ("Ann", "7"), ("Ann", "李"), ("Blue", "?"))
    expect run_command("report -", input: plain.replace(name, typed)).exit_code == 0
  })
}

test "a session needs a letter or a digit" with scenarios {
  written_out = dittoed.replace("»,2", "Mon,2").replace("»,4", "Tue,4")
  with_tool(() => {
    for mark in ["-//-", "^", "-"] {
      expect_refusal(
        dittoed.replace("»", mark),
        "line 4: the session has no letter or digit, and each session needs a name of its own",
      )
    }

    for input in [written_out, written_out.replace("Mon", "«Mon»").replace("Blue", "?")] {
      expect run_command("pick - 1 Ann Cat", input: input)
        == CommandResult { stdout: "Undecided: Ann / Cat\nNext swap: Ann and Cat\n{two_unused}\n" }
    }
  })
}

test "a quotation mark of any language isn't a session" with scenarios {
  with_tool(() => {
    for mark in "»«‹›‚‛\u{201f}\u{ff02}「\u{301e}".chars {
      expect_refusal(
        dittoed.replace("»", "{mark}"),
        "line 4: the session has a ditto mark, so write it out",
      )
    }
  })
}

test "a sign for a number isn't a digit, and a look-alike isn't a ditto mark" with scenarios {
  with_tool(() => {
    for sign in ["②", "½"] {
      expect_refusal(
        coxed.replace("Bea", sign),
        "line 2: a seat has no letter or digit, and each rower needs a name of their own",
      )
    }

    for sign in ["½", "\u{275d}"] {
      expect_refusal(
        coxed.replace("Mon", sign),
        "line 2: the session has no letter or digit, and each session needs a name of its own",
      )
    }

    input = coxed.replace("Blue", "\u{275d}").replace("Mon,1,", "Mon,《,")
    expect run_command("compare - Ann Cat", input: input).stdout
      .starts_with("Ann is 1.00 s per 1000 m faster than Cat")
  })
}

test "a curly apostrophe doesn't hide a contradiction" with scenarios {
  input = """
    session,race,distance,boat,time,crew
    Mon,1,1000,Blue,3:41,O'Neil / Bea
    Mon,1,1000,Red,3:43,Cat / Dee
    Mon,2,1000,Blue,3:45,Cat / Bea
    Mon,2,1000,Red,3:43,O'Neil / Dee
    Tue,1,1000,Blue,3:41,O’Neil / Bea
    Tue,1,1000,Red,3:43,Cat / Dee
    Tue,2,1000,Blue,3:39,Cat / Bea
    Tue,2,1000,Red,3:45,O’Neil / Dee
    """
  with_tool(() => {
    output = run_command("report -", input: input).stdout
    expect output.starts_with("""
      Margins are in seconds per 1000 m.

      Group 1 (in dispute: see the contradictions)
        Place  Rower   Behind  Comparisons
            1  Cat       0.00            2
            1  O'Neil    0.00            2

      Not ranked
      """)
    expect output.contains("1 contradiction at")
    expect output.contains("Loop 1 is out by 4.00, which is more than the 1 allowed")
    expect run_command("compare - o’neil Cat", input: input).stdout
      .starts_with("O'Neil and Cat are level.")
  })
}

test "a note may be quoted, but has to stay on its line" with scenarios {
  noted = plain.replace("\n", ",\n").replace("crew,", "crew,note") + ","
  with_tool(() => {
    for note in [`"gusty, cold"`, `"rigged at 62"" span"`] {
      expect run_command("report -", input: noted.replace("Cat / Dee,", "Cat / Dee,{note}"))
        == run_command("report -", input: plain)
    }

    input = noted.replace("Cat / Dee,", "Cat / Dee,\"gusty\nthen calm\"")
    expect_refusal(input, "line 3: {open_quote}")
  })
}

test "stray quotes can't hide rows that are short of cells" with scenarios {
  input = """
    session,race,distance,boat,time,crew,note,rate
    Mon,1,1000,Blue,3:41,Ann / Bea,,
    Mon,1,1000,Red,3:43,Cat / Dee,"gusty
    Mon,2,1000,Blue,3:45,Cat / Bea
    Mon,2,1000,Red,3:43,Ann / Dee,",
    """
  with_tool(() => expect_refusal(input, "line 3: {open_quote}"))
}
