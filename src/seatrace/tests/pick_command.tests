// Runs `pick`.
import server/scenarios { CommandResult, run_command }
import ../main { expect_refusal, one_unused, with_tool }
import ./samples { coxed, week }

fn expect_pick(arguments: Str, lines: [Str]) {
  expect run_command("pick {arguments}") == CommandResult { stdout: lines.join("\n") + "\n" }
}

test "a pick says who is in, undecided and out, in the order that they were named" with scenarios {
  with_tool(() => {
    expect_pick("week.csv 2 Ann Cat Eve Gil", [
      "In: Ann",
      "Undecided: Cat / Eve",
      "Out: Gil",
      "Next swap: Cat and Eve",
    ])
    expect_pick("week.csv 3 gil EVE Cat Ann", ["In: Eve / Cat / Ann", "Out: Gil"])
  })
}

test "a pick goes by clear margins, and not by places" with scenarios {
  with_tool(() => {
    expect_pick("week.csv 1 Ann Cat Eve Gil", [
      "Undecided: Ann / Eve",
      "Out: Cat / Gil",
      "Next swap: Ann and Eve",
    ])
    expect_pick("week.csv 1 Ann Cat Eve Gil -t 0.4", ["In: Ann", "Out: Cat / Eve / Gil"])
    expect_pick("week.csv 1 Gil Ann", ["In: Ann", "Out: Gil"])
  })
}

test "a candidate needn't be ranked" with scenarios {
  with_tool(() => {
    expect_pick("week.csv 2 Cat Gil Bea Ann", [
      "In: Ann",
      "Undecided: Cat / Bea",
      "Out: Gil",
      "Next swap: Cat and Bea",
    ])
  })
}

test "a pick says if any candidate's group is in dispute" with scenarios {
  warning = "Some are in a group with contradictions, which the report lists."
  with_tool(() => {
    expect_pick("squad.csv 1 Eve Cat Ann", [
      "Undecided: Eve / Cat / Ann",
      "Next swap: Ann and Cat",
      warning,
      one_unused,
    ])
    expect_pick("squad.csv 1 Bea Dee", ["In: Dee", "Out: Bea", one_unused])
    expect_pick("squad.csv 1 Dee Ann Bea", [
      "Undecided: Dee / Ann",
      "Out: Bea",
      "Next swap: Dee and Ann",
      warning,
      one_unused,
    ])
  })
}

test "a pick that makes no sense ends with the reason and no answer" with scenarios {
  bad_seats = "the number of seats has to be at least 1, and less than the number of candidates"
  with_tool(() => {
    for (arguments, reason) in [
      ("0 Ann Cat", bad_seats),
      ("-1 Ann Cat", bad_seats),
      ("2 Ann Cat", bad_seats),
      ("1 Ann", bad_seats),
      ("1", bad_seats),
      ("1 Ann Zoe", "nobody called Zoe is in the results"),
      ("1 Ann Cat ann", "Ann is named twice"),
    ] {
      expect run_command("pick week.csv {arguments}")
        == CommandResult { exit_code: 2, stderr: "seatrace: {reason}\n" }
    }

    fraction = run_command("pick week.csv 1.5 Ann Cat Eve")
    expect fraction.exit_code == 2 and fraction.stdout == "" and fraction.stderr.contains("SEATS")
    expect_refusal(
      week.replace("3:41.2", "3.41"),
      "line 3: the time is too fast for 1000 m, and should look like 3:21.4 or 201.4",
    )
  })
}

test "a mistake in the file comes before a wrong name, and that before the seats" with scenarios {
  with_tool(() => {
    expect run_command("pick - 0 Ann Zoe", input: coxed)
      == CommandResult { exit_code: 2, stderr: "seatrace: nobody called Zoe is in the results\n" }

    refused = run_command("pick - 0 Ann Zoe", input: coxed.replace("3:42", "DNF"))
    expect refused.exit_code == 1
    expect refused.stderr.starts_with("seatrace: line 3: the time should look like")
  })
}
