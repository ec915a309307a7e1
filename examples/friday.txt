Margins are in seconds per 1000 m.

Group 1 (in dispute: see the contradictions)
  Place  Rower  Behind  Comparisons
      1  Ann      0.00            4
      2  Eve      0.37            2
      3  Cat      0.74            4

Not ranked, since they're in no comparison
  Bea
  Dee

3 contradictions at a tolerance of 0.5 for each comparison.
Group 1 needs a tolerance of 1.20.

Loop 1 is out by 2.40, which is more than the 1 allowed
  Tue #1 and #2  Ann beat Cat by 1.40  the gap moved 2.8 s over 1000 m
  Fri #1 and #2  Cat beat Ann by 1.00  the gap moved 2 s over 1000 m

Loop 2 is out by 2.00, which is more than the 1 allowed
  Mon #1 and #2  Ann beat Cat by 1.00  the gap moved 2 s over 1000 m
  Fri #1 and #2  Cat beat Ann by 1.00  the gap moved 2 s over 1000 m

Loop 3 is out by 3.40, which is more than the 1.5 allowed
  Wed #1 and #2  Ann beat Eve by 1.20  the gap moved 2.4 s over 1000 m
  Thu #1 and #2  Eve beat Cat by 1.20  the gap moved 2.4 s over 1000 m
  Fri #1 and #2  Cat beat Ann by 1.00  the gap moved 2 s over 1000 m

Races to check first, each in 3 of the 3 loops
  Fri #1
  Fri #2

Comparisons
  Mon #1 and #2  Ann beat Cat by 1.00  the gap moved 2 s over 1000 m
  Tue #1 and #2  Ann beat Cat by 1.40  the gap moved 2.8 s over 1000 m
  Wed #1 and #2  Ann beat Eve by 1.20  the gap moved 2.4 s over 1000 m
  Thu #1 and #2  Eve beat Cat by 1.20  the gap moved 2.4 s over 1000 m
  Fri #1 and #2  Cat beat Ann by 1.00  the gap moved 2 s over 1000 m
