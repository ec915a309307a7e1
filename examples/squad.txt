Margins are in seconds per 1000 m. Rowers in different groups can't be compared.

Group 1 (in dispute: see the contradictions)
  Place  Rower  Behind  Comparisons
      1  Ann      0.00            2
      2  Cat      0.50            2
      2  Eve      0.50            2

Group 2
  Place  Rower  Behind  Comparisons
      1  Dee      0.00            1
      2  Bea      1.00            1

Not ranked, since they're in no comparison
  Fay

1 contradiction at a tolerance of 0.5 for each comparison.
Group 1 needs a tolerance of 1.50.

Loop 1 is out by 4.50, which is more than the 1.5 allowed
  Mon #1 and #2  Ann beat Cat by 2.00  the gap moved 4 s over 1000 m
  Tue #1 and #2  Cat beat Eve by 1.50  the gap moved 1.5 s over 500 m
  Wed #1 and #2  Eve beat Ann by 1.00  the gap moved 2 s over 1000 m

Comparisons
  Mon #1 and #2  Ann beat Cat by 2.00  the gap moved 4 s over 1000 m
  Mon #2 and #3  Dee beat Bea by 1.00  the gap moved 2 s over 1000 m
  Tue #1 and #2  Cat beat Eve by 1.50  the gap moved 1.5 s over 500 m
  Wed #1 and #2  Eve beat Ann by 1.00  the gap moved 2 s over 1000 m

Pairs that don't count
  Wed #2 and #3  a rower joined or left

Races in no comparison
  Wed #3
