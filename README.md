# seatrace

Seatrace tells a rowing coach which rowers make a boat faster, from the times of their seat races.

In a seat race, two boats race, one rower from each trades places, and the boats race again over the
same distance. The change in the gap between the boats shows which of those two rowers is faster, and
by how much. Seatrace calls that a *comparison*. It chains comparisons together to rank rowers who were
never swapped with each other, and points out results that contradict each other. It can also say how
sure a margin is, who has earned a seat, and which swap to row next. It comes as a command, and as
[a library](#the-library) for Stet programs.

## A first report

A results file has a row for each boat in each race. In this one, which is
[examples/monday.csv](examples/monday.csv), Ann and Cat trade places after the first race:

    session,race,distance,boat,time,crew
    Mon,1,1000,Blue,3:41.0,Ann / Bea
    Mon,1,1000,Red,3:43.0,Cat / Dee
    Mon,2,1000,Blue,3:45.5,Cat / Bea
    Mon,2,1000,Red,3:43.5,Ann / Dee

From this folder, build the command and run it on that file:

    stet build src/seatrace/main.stet -o tmp/seatrace
    tmp/seatrace report examples/monday.csv

It prints this report:

    Margins are in seconds per 1000 m.

    Group 1
      Place  Rower  Behind  Comparisons
          1  Ann      0.00            1
          2  Cat      2.00            1

    Not ranked, since they're in no comparison
      Bea
      Dee

    No contradictions at a tolerance of 0.5 for each comparison.

    Comparisons
      Mon #1 and #2  Ann beat Cat by 2.00  the gap moved 4 s over 1000 m

Blue went from 2 s ahead to 2 s behind, so the gap moved by 4 s. The swap changed both boats, so Ann is
faster than Cat by half of that. Bea and Dee were never swapped, so the races say nothing about them.
Rowers are ranked together only if a chain of comparisons links them, and each such *group* gets its own
table.

It's proved that the right pairs of races count, that only linked rowers are ranked against each other,
and that a group is in dispute whenever its results disagree by more than your tolerance. Reading each
cell of your file, working out how sure a margin is and printing the answers are only tested.
[What's proved, and what's only tested](#whats-proved-and-whats-only-tested) has the whole account.

## The three commands

    tmp/seatrace report examples/squad.csv
    tmp/seatrace report examples/squad.csv --tolerance 1.5
    tmp/seatrace compare examples/squad.csv Ann Cat
    tmp/seatrace pick examples/week.csv 2 Ann Cat Eve Gil

- `report` prints each group's standings, the contradictions, every comparison and what didn't count,
  as in [examples/squad.txt](examples/squad.txt).
- `compare` prints the margin between two rowers, its [give-or-take](#how-sure-a-margin-is) and a
  shortest chain that links them, or says that none does.
- `pick` [picks a crew](#picking-a-crew) from the candidates that you name.

Each takes a [`--tolerance`](#contradictions), and reads standard input if you give `-` as the file.

If any race in the file is in no comparison, whoever rowed in it, `compare` ends its first paragraph
by saying how many are, and `pick` says so on its last line. One misspelled name can cause that, and
change the answer, so look at those races in the report.

## The results file

The file is CSV in UTF-8, and its header names the six columns above. Distances are in whole meters,
a time looks like `3:41.0` or `221.0`, and a slash separates the rowers of a crew. **List each crew in
seat order.**

**Keep each file to one class of boat.** Margins are scaled for distance but not for class, and one
rower counts for far more in a pair than in an eight. A file that mixes them gets no warning.

A file has these limits:

- **A time's pace is from 1:40 to 20:00 per 1000 m,** at its row's distance, and those two paces are
  allowed. So `3.41` or `3:41:00` for `3:41` is refused, but a wrong time between them is believed.
  Races that a program gives straight to the library may have any pace.
- **After a colon, minutes and whole seconds have exactly two digits.** So `3:4`, `3:041` and `0:3:41`
  are refused. But a cut that still leaves a valid time is believed, as when `3:41.8` becomes `3:41`.
- **Each rower needs a name of their own,** with a letter or a digit of any alphabet. So `?` is
  refused in a seat, but a word such as "visitor" is one rower wherever it's typed.
- **Each session needs a name of its own,** with a letter or a digit too, so `^` and `-//-` are
  refused. But a word such as "same" is taken as a session's name, and races from different days that
  have it can be paired. Races and boats need no letter or digit.
- **A ditto mark is refused** in any of the six columns. That's a cell or a seat of just ″, 〃 or what
  Unicode counts as quotation marks, such as " and ».
- **Names match whatever their case, spacing or apostrophes** (', ‘ or ’). Other near spellings, such
  as Işık and IŞIK, or Zoe and Zoë, are different rowers.
- **Each row is one line.** A cell may be quoted, but one with a line break is refused, in any column
  or in the header. So a note can't have several lines.

## How the results are worked out

- **A pair counts** if it's two races of one session, with the same boats and distance, and the sole
  change is that one rower from each boat took the other's seat. They needn't be consecutive.
- **A margin** is half of the change in the gap, since a swap changes both boats, and is scaled to
  1000 m.
- **Repeated and conflicting evidence** is combined by least squares, and every comparison counts
  once. Nothing is thrown out: a group with contradictions is still ranked, and marked as in dispute.
- **A margin isn't exact beyond the microsecond.** The fitted margin is rounded to the nearest one, and
  then to the hundredth, where a half goes to the even one. So 0.505 is 0.50, whatever other races are
  in the file, and so is 0.5050004.

Counting every comparison once has two limits that you should allow for:

- **A short piece is trusted as much as a long one,** though a slip of the stopwatch moves a margin
  eight times as far over 250 m as over 2000 m.
- **One long session can outvote several short ones.** Six races of one swap, back and forth, make nine
  comparisons, while five days with two races each make only five.

## Contradictions

Comparisons form a *loop* when they lead from a rower back to the same rower, as when Ann is compared
with Cat, Cat with Eve, and Eve with Ann. Around a loop the margins should add up to 0.

**The tolerance** is how far one comparison may be off. It's 0.5 s per 1000 m unless you set it with
`--tolerance`. A loop *disagrees* if its margins miss 0 by more than the tolerance times the number of
its comparisons, and its group is then *in dispute*.

**The loops that are reported** name every comparison that's in a disagreeing loop of up to four, and at
least one from any longer loop that disagrees. The worst loop of all may not be among them.

One wrong time can spoil many loops, so the report also names the races that most of them share, under
"Races to check first". Mend any that are wrong, and run it again. **That list counts loops, whatever
they're out by,** so it can pass over a time that's a minute out but is in few loops.

### Showing just the worst loops

    tmp/seatrace report examples/friday.csv --worst 2

`report --worst N` prints the N worst of the loops that the report would list, across all groups, worst
first. A loop is worse if it's out by more for each comparison, before any rounding to the hundredth,
and equally bad loops keep their usual order.

If a loop that disagrees shares no comparison with those N, more of the report's loops are added, until
every such loop shares one with a loop that's printed. They come next, worst first, under "Also shown,
so that no contradiction is hidden:". If any are still left out, a line says how many. The rest of the
report still goes by all the loops.

N is a whole number, at least 1. Any other N, or the option on `compare` or `pick`, exits with 2.

## How sure a margin is

**The give-or-take is a guide, and no guarantee.** It comes from your tolerance and from which races
were rowed, and can't know about a rower's bad day, or a wrong time that no loop shows up.

- **Each margin between linked rowers has one.** A race's weight is how far the margin would move if
  that race's gap moved by 1 s per 1000 m. Square every race's weight, add them up, double the sum,
  take the square root, and multiply by the tolerance.
- **So a lone comparison gets just the tolerance,** 0.50 at the default. A chain of two gets 0.71 if
  they share no race, and repeats narrow it. A race that's in several comparisons isn't fresh evidence
  each time: four races of one swap, back and forth, make four comparisons but give 0.35, not 0.25.
- **A dispute widens every give-or-take in its group,** even for a margin that doesn't rest on the
  disputed races. A group in dispute uses the tolerance that it needs, which is the least, in whole
  hundredths, at which none of its loops disagrees. `report` gives that under its count of
  contradictions. Other groups keep yours.
- **A rower is clearly faster** if they're ahead by more than the give-or-take, with both rounded to
  the nearest hundredth. Otherwise it's too close to call. Nobody is clearly faster than a rower to
  whom no chain links them.

## Picking a crew

`pick FILE SEATS ROWER...` takes the number of seats and the candidates for them, and the usual
`--tolerance`. All the evidence counts, including chains through rowers whom you didn't name.
Candidates may be in different groups, or not ranked. The `pick` command above prints:

    In: Ann
    Undecided: Cat / Eve
    Out: Gil
    Next swap: Cat and Eve

- **In** are those who are clearly faster than at least as many candidates as must miss out.
- **Out** are those than whom at least SEATS candidates are clearly faster.
- **The rest are undecided.** Names are in your order, and a line with nobody on it is left out.
- **The next swap** is named only if someone is undecided. If the candidates aren't all linked, it's
  the first that you named, and the first who isn't linked to them. Otherwise each of the first SEATS
  candidates in their table is paired with each of the rest, and it's the pair whose give-or-take less
  margin is greatest. A tie goes to the pair whose first rower is earlier in the table, then its second.
- A line after those says so if any candidate's group is in dispute.

SEATS is a whole number, at least 1 and less than the number of candidates. A bad SEATS, a name that
isn't in the results or a rower named twice exits with 2.

## Exit codes

The exit code is 0 for an answer (even one with contradictions), 1 for a mistake in the file, 2 for a
bad command line or a file that can't be read, and 3 if the output couldn't be written. If its reader
goes away, as after `| head`, it's 141.

## How long it takes

A season of 6,000 races among 200 rowers takes about two seconds. With 1,000 rowers and thousands of
contradictions, it takes about 20. Among 200 rowers, picking from 20 candidates adds a fraction of a
second, and from all 200 a few seconds. Picking from 200 of 1,000 takes about two minutes.

## The library

In your own project, run `stet add DIR club/seat_race`, where DIR is this folder and `club` is any
scope you like. Then `import club/seat_race` ([seat_race.stet](seat_race.stet)), and give `analyze` a
list of `Race`s. The result has the standings, comparisons, contradictions and skipped pairs as data,
and `estimate` compares two rowers. [examples/library.stet](examples/library.stet) is a whole program
that does so. `parse` in `club/seat_race/results_file` reads races from CSV.

The result's `certainty()` has `give_or_take` and `is_clearly_faster` for any two rowers.
`needed_tolerance(group)` is the tolerance that a group needs, and `pick(seats, candidates)` returns a
`Pick`, whose `seated` are those who are in. Names have to be spelled exactly as in the races.

**A `Group` is only meaningful with its own analysis.** `is_disputed` and `needed_tolerance` don't
refuse a group from another one, but their answers may then be wrong, and what's proved about disputes
leaves that case out.

## What's proved, and what's only tested

A rule that's **proved** holds for every call that returns. One that's **checked on every call** is
tested by the program as it runs, so a fault would stop it and not give a wrong answer. That those
checks pass is only tested. A rule that's **only tested** has held for examples, and often for randomly
drawn inputs too.

### No row of your file is lost

**It's proved** that, if a file is accepted, each line below the header is a blank row or a boat of one
race, and each race is just what its two rows say. No race of an accepted file has a pace outside the
limits, and the check of a pace passes every one within them. A `Race` keeps each boat's name, crew and
time together, and is refused exactly when the boats have one name, a crew is empty or someone is in
two seats.

**It's only tested** that a line is split into the right cells, that a blank row is told from others,
and that names, times and distances are read correctly. The proofs above rest on those steps. It's also
only tested that a well-formed file is accepted at any pace within the limits, and that these are
refused: a ditto mark, a seat or a session with no letter or digit, a time without two digits after a
colon, and a line break in a cell. The tests write drawn races in many layouts and spellings, and read
them back.

### The right races count, and the right rower gets the credit

**It's proved** that the comparisons are exactly the pairs that count, each once. A comparison credits
the right rower by the right amount, to the microsecond, whatever the hulls, and whatever time the
conditions add to both boats. Just the races that are in no comparison are listed as unused, and just
the rowers who raced and aren't ranked are listed as unranked. `analyze` refuses a list of races only if
two have the same session and name.

**It's only tested** that the right invalid pairs are listed, with the right reasons.

### The standings follow from the comparisons

**It's proved** that every compared rower is ranked once, and nobody else is. Two ranked rowers share a
table, and have a margin between them, if and only if a chain of comparisons links them. A table is in
order of time behind, to the hundredth, and that time is counted from its fastest rower. The margin
between two rowers is the difference of their times in it, taken before those are rounded, and then
rounded to the microsecond. So it's within a microsecond of the difference of the rounded times. The
chain that's given for two rowers is made of the comparisons that were ranked.

**It's checked on every call** that this chain leads from the one rower to the other, and that the
standings are the least-squares fit, in which each rower's estimated margins add up to their measured
ones. For each comparison this allows 2 microseconds, and a billionth of the sum of all the margins'
sizes, since the fit uses floats.

**It's only tested** that the check of the fit is itself right, and that results which all agree give
back the true differences. It's also only tested that a margin is the nearest microsecond to the exact
one, that races with no bearing on it don't move it, that places and the order of ties are right, and
that a chain is a shortest one. The drawn tests use several distances, including some whose margins
have to be rounded.

### No contradiction is hidden or made up

Wherever a loop is judged, each of its margins is first rounded down to the microsecond, so rounding
never makes it disagree. Over a distance such as 1500 m, that can break a tie between two loops that
are equally bad on paper, so `--worst` may swap them.

**It's proved** that every loop that disagrees is in the full report, or shares a comparison with one
that is. Reported loops are made of the comparisons that were ranked, and a loop's `races` are just
those of its comparisons, each once. A group, and an estimate within it, is in dispute exactly when one
of its loops disagrees. `--worst N` chooses the N worst of the reported loops, or all if there are no
more, worst first and with ties in their usual order. Any that it adds are reported loops too, and the
numbers chosen, added and left out add up to the reported loops.

**It's checked on every call** that each reported loop closes, and disagrees by more than the tolerance.
With `--worst`, it's checked that every loop that disagrees shares a comparison with one that's chosen
or added. It's also checked that none of a group's loops disagrees at the tolerance that it needs, and
that one does at a hundredth less, unless it needs 0.

**It's only tested** that the search for loops finishes, and names every comparison of a disagreeing
loop of up to four. It's also only tested that the loops which `--worst` adds come worst first, and that
each is needed. The tests compare the loops with a search of every loop on small squads.

### A pick goes only by clear margins

**Who is clearly faster, and so who is picked, rests on two numbers that aren't proved.** They're the
size of a margin, which is checked as described above, and the size of its give-or-take.

**It's proved** that two ranked rowers have a give-or-take if and only if a chain links them. One is
clearly faster exactly when their rounded margin is more than it, and so never without a chain or a
lead. `pick` refuses exactly a bad number of seats, a name that isn't in the results and a rower named
twice. Otherwise each candidate is in, out or undecided just as the rules say, in the order named. It
names a next swap exactly when someone is undecided, and warns exactly when a loop disagrees in a
candidate's group. However the close calls fall, a pick stands: every order of the candidates that keeps
the clear margins seats all who are in, and none who are out.

**It's only tested** that a give-or-take has the right size, that it uses its own group's tolerance, and
that the next swap is the right pair. The tests compare a give-or-take with moving each race's gap and
ranking again.

### What's printed is what was worked out

The proofs are about the answers that are worked out, and none is about printing them.

**It's only tested** that the output shows what the analysis and the pick hold, with the count of races
in no comparison, and that the command passes on the file, the tolerance, the seats, the names and
`--worst`. It's also only tested that `--worst` changes nothing outside the list of loops, and that a
bad use of it is refused.
