# seatrace

A library and a small command that estimate rowers' relative speeds from seat races. They turn each
valid pair of races into a comparison, rank the rowers that chains of comparisons link, and report
the races that contradict each other. They also say how sure each margin is, who has earned a seat,
and which swap to row next.

## The command

    stet build src/seatrace/main.stet -o tmp/seatrace
    tmp/seatrace report examples/squad.csv
    tmp/seatrace report examples/squad.csv --tolerance 1.5
    tmp/seatrace report examples/friday.csv --worst 2
    tmp/seatrace compare examples/squad.csv Ann Cat
    tmp/seatrace pick examples/week.csv 2 Ann Cat Eve Gil

`report` prints each group's standings, the contradictions, every comparison and what didn't count,
as in [examples/squad.txt](examples/squad.txt). `compare` prints the margin between two rowers, its
give-or-take and a chain that links them, or says that none does. `pick` [picks a crew](#picking-a-crew).

If any race in the file is in no comparison, whoever rowed in it, `compare` ends its first paragraph
by saying how many are, and `pick` says so on its last line. One misspelled name can cause that, and
change the answer, so look at those races in the report.

`report --worst N` prints the N worst of the loops that the report would list, across all groups, worst
first. A loop is worse if it's out by more for each comparison, before any rounding to the hundredth,
and equally bad loops keep their usual order. If a loop that disagrees shares no comparison with those
N, more of the report's loops are added, until every such loop shares one with a loop that's printed.
They come next, worst first, under "Also shown, so that no contradiction is hidden:". If any are still
left out, a line says how many. The rest of the report still goes by all the loops. N is a whole
number, at least 1. Any other N, or the option on `compare` or `pick`, exits with 2.

The exit code is 0 for an answer (even one with contradictions), 1 for a mistake in the file, 2 for a
bad command line or a file that can't be read, and 3 if the output couldn't be written. If its reader
goes away, as after `| head`, it's 141.

The results file is CSV in UTF-8, or `-` for standard input. It has a row for each boat in each race:

    session,race,distance,boat,time,crew
    Mon,1,1000,Blue,3:41.0,Ann / Bea
    Mon,1,1000,Red,3:43.0,Cat / Dee
    Mon,2,1000,Blue,3:45.5,Cat / Bea
    Mon,2,1000,Red,3:43.5,Ann / Dee

Distances are in meters, and a time is `3:41.0` or `221.0`. **List each crew in seat order.**

**Keep each file to one class of boat.** Margins are scaled for distance but not for class, and one
rower counts for far more in a pair than in an eight. A file that mixes them gets no warning.

A file has these limits:

- **A time's pace is from 1:40 to 20:00 per 1000 m,** at its row's distance, and those two paces are
  allowed. So `3.41` or `3:41:00` for `3:41` is refused, but a wrong time between them is believed.
  Races that a program gives straight to the library may have any pace.
- **After a colon, minutes and whole seconds have exactly two digits.** So `3:4`, `3:041` and `0:3:41`
  are refused. But a cut that still leaves a valid time is believed, as when `3:41.8` becomes `3:41`.
- **Each rower needs a name of their own,** with a letter or a digit of any alphabet. So `?` is
  refused in a seat, but a word such as "visitor" is one rower wherever it's typed.
- **Each session needs a name of its own,** with a letter or a digit too, so `^` and `-//-` are
  refused. But a word such as "same" is taken as a session's name, and races from different days that
  have it can be paired. Races and boats need no letter or digit.
- **A ditto mark is refused** in any of the six columns. That's a cell or a seat of just ″, 〃 or what
  Unicode counts as quotation marks, such as " and ».
- **Names match whatever their case, spacing or apostrophes** (', ‘ or ’). Other near spellings, such
  as Işık and IŞIK, or Zoe and Zoë, are different rowers.
- **Each row is one line.** A cell may be quoted, but one with a line break is refused, in any column
  or in the header. So a note can't have several lines.

## How the results are worked out

- **A pair counts** if it's two races of one session, with the same boats and distance, and the sole
  change is that one rower from each boat took the other's seat. They needn't be consecutive.
- **A margin** is half of the change in the gap, since a swap changes both boats, and is scaled to
  1000 m. Above, Blue goes from 2 s ahead to 2 s behind, so Ann is 2 s faster than Cat.
- **Repeated and conflicting evidence** is combined by least squares, and every comparison counts
  once. Nothing is thrown out: a group with contradictions is still ranked, and marked as in dispute.
- **A margin isn't exact beyond the microsecond.** The fitted margin is rounded to the nearest one, and
  then to the hundredth, where a half goes to the even one. So 0.505 is 0.50, whatever other races are
  in the file, and so is 0.5050004.
- **The tolerance** is how far one comparison may be off, 0.5 s per 1000 m unless you set it. Around
  a loop the margins should add up to 0, and it disagrees if they miss by more than the tolerance
  times the number of its comparisons.
- **The loops that are reported** name every comparison that's in a disagreeing loop of up to four,
  and at least one from any longer loop that disagrees. One wrong time can spoil many loops, so the
  report also names the races that most of them share. Mend those, and run it again.

## How sure a margin is

**The give-or-take is a guide, and no guarantee.** It comes from your tolerance and from which races
were rowed, and can't know about a rower's bad day, or a wrong time that no loop shows up.

- **Each margin between linked rowers has one.** A race's weight is how far the margin would move if
  that race's gap moved by 1 s per 1000 m. Square every race's weight, add them up, double the sum,
  take the square root, and multiply by the tolerance.
- **So a lone comparison gets just the tolerance,** 0.50 at the default. A chain of two gets 0.71 if
  they share no race, and repeats narrow it. A race that's in several comparisons isn't fresh evidence
  each time: four races of one swap, back and forth, make four comparisons but give 0.35, not 0.25.
- **A dispute widens it.** A group in dispute uses the tolerance that it needs, which is the least, in
  whole hundredths, at which none of its loops disagrees. `report` gives that under its count of
  contradictions. Other groups keep yours.
- **A rower is clearly faster** if they're ahead by more than the give-or-take, with both rounded to
  the nearest hundredth. Otherwise it's too close to call. Nobody is clearly faster than a rower to
  whom no chain links them.

## Picking a crew

`pick FILE SEATS ROWER...` takes the number of seats and the candidates for them, and the usual
`--tolerance`. All the evidence counts, including chains through rowers whom you didn't name.
Candidates may be in different groups, or not ranked. The example above prints:

    In: Ann
    Undecided: Cat / Eve
    Out: Gil
    Next swap: Cat and Eve

- **In** are those who are clearly faster than at least as many candidates as must miss out.
- **Out** are those than whom at least SEATS candidates are clearly faster.
- **The rest are undecided.** Names are in your order, and a line with nobody on it is left out.
- **The next swap** is named only if someone is undecided. If the candidates aren't all linked, it's
  the first that you named, and the first who isn't linked to them. Otherwise each of the first SEATS
  candidates in their table is paired with each of the rest, and it's the pair whose give-or-take less
  margin is greatest. A tie goes to the pair whose first rower is earlier in the table, then its second.
- A line after those says so if any candidate's group is in dispute.

SEATS is a whole number, at least 1 and less than the number of candidates. A bad SEATS, a name that
isn't in the results or a rower named twice exits with 2.

## The library

In your own project, run `stet add DIR club/seat_race`, where DIR is this folder and `club` is any
scope you like. Then `import club/seat_race` ([seat_race.stet](seat_race.stet)), and give `analyze` a
list of `Race`s. The result has the standings, comparisons, contradictions and skipped pairs as data,
and `estimate` compares two rowers. [examples/library.stet](examples/library.stet) is a whole program
that does so. `parse` in `club/seat_race/results_file` reads races from CSV.

The result's `certainty()` has `give_or_take` and `is_clearly_faster` for any two rowers.
`needed_tolerance(group)` is the tolerance that a group needs, and `pick(seats, candidates)` returns a
`Pick`, whose `seated` are those who are in. Names have to be spelled exactly as in the races.

## What's proved, and what isn't

The proofs are about the answers that are worked out, and printing them is only tested. Wherever a
loop is judged, each of its margins is first rounded down to the microsecond.

Proved, for every call that returns:

- A `Race` keeps each boat's name, crew and time together. It's refused exactly when the boats have
  one name, a crew is empty or someone is in two seats.
- `analyze` refuses a list of races only if two have the same session and name. Otherwise its
  comparisons are exactly the pairs that count, each once. It lists just the races that are in no
  comparison as unused, and just the rowers who raced and aren't ranked as unranked.
- A comparison credits the right rower by the right amount, to the microsecond, whatever the hulls,
  and whatever time the conditions add to both boats.
- Every compared rower is ranked once, and nobody else is. Two ranked rowers share a table, and have
  a margin between them, if and only if a chain of comparisons links them.
- A table is in order of time behind, to the hundredth, and that time is counted from its fastest
  rower. The margin between two rowers is the difference of their times in it, taken before those
  are rounded, and then rounded to the microsecond. So it's within a microsecond of the difference
  of the rounded times.
- Reported loops, and an estimate's chain, are made of the comparisons that were ranked. A loop's
  `races` are just those of its comparisons, each once.
- Every loop that disagrees is in the full report, or shares a comparison with one that is. So the
  worst loop of all may not be among those reported.
- A group, and an estimate within it, is in dispute exactly when one of its loops disagrees.
- `--worst N` chooses the N worst of the reported loops, or all if there are no more, worst first and
  with ties in their usual order. Any that it adds are reported loops too, and the numbers chosen,
  added and left out add up to the reported loops. Rounding to the microsecond can break a tie, over
  a distance such as 1500 m.
- Two ranked rowers have a give-or-take if and only if a chain links them. One is clearly faster
  exactly when their rounded margin is more than it, and so never without a chain or a lead.
- `pick` refuses exactly a bad number of seats, a name that isn't in the results and a rower named
  twice. Otherwise each candidate is in, out or undecided just as the rules say, in the order named.
  It names a next swap exactly when someone is undecided, and warns exactly when a loop disagrees in
  a candidate's group.
- However the close calls fall, a pick stands: every order of the candidates that keeps the clear
  margins seats all who are in, and none who are out.
- If a file is accepted, each line below the header is a blank row or a boat of one race, and each
  race is just what its two rows say. Splitting one line into cells, telling that they're blank and
  reading them are only tested.
- No race of an accepted file has a pace outside the limits, and the check of a pace passes every one
  within them.

**Who is clearly faster, and so who is picked, rests on two numbers that aren't proved.** The size of
a give-or-take is only tested. The check on margins allows for rounding, so it's only tested that a
margin is right to the microsecond.

Checked on every call, so that a fault would stop the program and not give a wrong answer:

- Each reported loop closes, and disagrees by more than the tolerance.
- With `--worst`, every loop that disagrees shares a comparison with one that's chosen or added.
- The standings are the least-squares fit: each rower's estimated margins add up to their measured
  ones. For each comparison this allows 2 microseconds, and a billionth of the sum of all the
  margins' sizes, since the fit uses floats. The check itself is only tested.
- An estimate's chain leads from the one rower to the other.
- None of a group's loops disagrees at the tolerance that it needs. Unless that's 0, one does at a
  hundredth less.

Only tested:

- That those checks pass, and that results which all agree give back the true differences. The drawn
  tests use several distances, including some whose margins have to be rounded.
- That a margin is the nearest microsecond to the exact one, and that races which have no bearing on
  it don't move it.
- That the search for loops finishes, and names every comparison of a disagreeing loop of up to
  four. It's compared with a search of every loop on small squads.
- The size of a give-or-take, which is compared with moving each race's gap and ranking again, and
  that it uses its own group's tolerance.
- Which pair the next swap is.
- Places and the order of ties, that a chain is a shortest one, and which invalid pairs are listed
  and why.
- Splitting a line into cells, telling a blank row, reading names, times and distances, and that a
  well-formed file is accepted at any pace within the limits. Drawn races are written in many layouts
  and spellings, and read back.
- That a ditto mark, a seat or a session with no letter or digit, a time without two digits after a
  colon, and a line break in a cell are refused.
- That the output shows what the analysis and the pick hold, with the count of races in no comparison,
  and that the command passes on the file, the tolerance, the seats, the names and `--worst`.
- That the loops which `--worst` adds come worst first, and that each is needed. The printed loops are
  compared with a search of every loop on small squads.
- That `--worst` changes nothing outside the list of loops, and that a bad use of it is refused.

A season of 6,000 races among 200 rowers takes about two seconds. With 1,000 rowers and thousands of
contradictions, it takes about 20. Among 200 rowers, picking from 20 candidates adds a fraction of a
second, and from all 200 a few seconds. Picking from 200 of 1,000 takes about two minutes.
