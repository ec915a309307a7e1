import ./fixtures { race }

test "a report with nothing valid says why" {
  analysis =
    seat_race.analyze([race("1", "Ann", 200, "Bea", 201), race("2", "Ann", 200, "Bea", 202)])
  expect full(analysis) == """
    No pair of races counts, so nobody is ranked.

    Not ranked, since they're in no comparison
      Ann
      Bea

    Pairs that don't count
      Mon #1 and #2  nobody traded places

    Races in no comparison
      Mon #1
      Mon #2

    """
}

test "separate groups get separate tables" {
  analysis = seat_race.analyze([
    race("1", "Ann", 100, "Bea", 101.5, distance: 500),
    race("2", "Bea", 100, "Ann", 103, distance: 500),
    race("1", "Cat", 200, "Dee", 201, session: "Tue"),
    race("2", "Dee", 200, "Cat", 201, session: "Tue"),
  ])
  expect full(analysis) == """
    Margins are in seconds per 1000 m. Rowers in different groups can't be compared.

    Group 1
      Place  Rower  Behind  Comparisons
          1  Bea      0.00            1
          2  Ann      1.50            1

    Group 2
      Place  Rower  Behind  Comparisons
          1  Cat      0.00            1
          1  Dee      0.00            1

    No contradictions at a tolerance of 0.5 for each comparison.

    Comparisons
      Mon #1 and #2  Bea beat Ann by 1.50  the gap moved 1.5 s over 500 m
      Tue #1 and #2  Cat tied with Dee     the gap moved 0 s over 1000 m

    """
}

test "a wrong time is traced to its race" {
  analysis = seat_race.analyze([
    race("1", "Ann", 200, "Bea", 201),
    race("2", "Bea", 201, "Ann", 200),
    race("1", "Ann", 200, "Bea", 201, session: "Tue"),
    race("2", "Bea", 201, "Ann", 200, session: "Tue"),
    race("1", "Ann", 200, "Bea", 211, session: "Wed"),
    race("2", "Bea", 201, "Ann", 200, session: "Wed"),
  ])
  text = full(analysis)
  expect text.contains("Group 1 (in dispute: see the contradictions)\n")
  expect text.contains("""
    2 contradictions at a tolerance of 0.5 for each comparison.

    Loop 1 is out by 5.00, which is more than the 1 allowed
      Mon #1 and #2  Bea lost to Ann by 1.00  the gap moved 2 s over 1000 m
      Wed #1 and #2  Ann beat Bea by 6.00     the gap moved 12 s over 1000 m

    Loop 2 is out by 5.00, which is more than the 1 allowed
      Tue #1 and #2  Bea lost to Ann by 1.00  the gap moved 2 s over 1000 m
      Wed #1 and #2  Ann beat Bea by 6.00     the gap moved 12 s over 1000 m

    Races to check first, each in 2 of the 2 loops
      Wed #1
      Wed #2

    """)
}

test "a name can't send escapes to the terminal" {
  evil = "\u{1b}[2J"
  analysis = seat_race.analyze([
    race(evil, evil, 200, "Bea", 201),
    race("2", "Bea", 200, evil, 200),
    race("3", "{evil}x", 200, "Bea", 200, session: evil),
  ])
  expect not full(analysis).contains("\u{1b}")
  expect not head_to_head(analysis, evil, "Bea").contains("\u{1b}")
}
