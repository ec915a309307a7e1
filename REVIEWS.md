# Reviews

## 2027-01-06, of commit 4269346

One bug, which is small and rare.

### What I tried

- 3,000 random files, with ties, repeats, shuffled races and five distances besides 1000 m, against
  a separate model in fractions: tables, disputes, needed tolerances, loops, `--worst`, `compare` and
  `pick`. They differed only in the order of tied loops (2 below).
- Files built so that a margin is exactly between two hundredths, which found the bug.
- About 90 odd files and command lines: a file cut short or given twice, other encodings and line
  ends, quotes, look-alike names, control characters, the edges of a pace, and bad options.
- The library from another project, on 400 squads with the most extreme times and distances. Nothing
  panicked.
- Size. A squad of 60 in 1,200 races, 400 races in one session, a loop of 300 and 1,000 groups each
  take under a second. README.md's times for larger seasons hold.

### Bug: a close call becomes clear because of races that have no bearing on it

    session,race,distance,boat,time,crew
    Mon,1,1600,Blue,320,Cat
    Mon,1,1600,Red,322.54,Eve
    Mon,2,1600,Blue,320,Eve
    Mon,2,1600,Red,320,Cat
    Tue,1,1600,Blue,320,Cat
    Tue,1,1600,Red,322.57,Eve
    Tue,2,1600,Blue,320,Eve
    Tue,2,1600,Red,320,Cat
    Wed,1,1000,Blue,200,Eve
    Wed,1,1000,Red,201.01,Gil
    Wed,2,1000,Blue,200,Gil
    Wed,2,1000,Red,200,Eve
    Thu,1,1500,Blue,300,Eve
    Thu,1,1500,Red,302.2,Ann
    Thu,2,1500,Blue,300,Ann
    Thu,2,1500,Red,300,Eve

**The right answer.** Gil's only comparison is Wednesday's, so Eve's margin over Gil is exactly 0.505.
NOTES.md says that `compare` rounds the exact margin, and that a half goes to the even hundredth. That
gives 0.50, which isn't more than the give-or-take of 0.50. So `compare FILE Eve Gil` should say that
it's too close to call, and `pick FILE 1 Eve Gil` should leave both undecided and name them as the next
swap. The program does just that if Thursday's rows are taken out.

**What it did.** `compare` printed:

    Eve is 0.51 s per 1000 m faster than Gil, by all the evidence.
    Give or take 0.50, so it's clear.

    Shortest chain
      Wed #1 and #2  Eve beat Gil by 0.50  the gap moved 1.01 s over 1000 m

`pick` printed `In: Eve` and `Out: Gil`, so Gil loses the seat with no further race.

Times in tenths can give the wrong hundredth too. With a lone margin of 0.525 over 2000 m, beside 16
repeats of another swap and one more comparison, `compare` didn't say 0.52 in 111 of 6,000 random files.

### For the owner to decide

README.md, NOTES.md or the ticket allows each of these, but they could hurt a coach. Margins are per
1000 m, at the default tolerance.

1. **The worst loop may not be listed at all, so `--worst` can't show it.** Ann beats Cat, Cat beats
   Eve and Eve beats Ann, each by 2.00 in one session and by 0.90 in another. The report lists only
   three loops of two, each out by 1.10, and `--worst 1` prints one of those. The circle that's out by
   6.00, which is the spec's own example, is never shown, though its races are named and the group
   "needs a tolerance of 2.00". Raising the tolerance to 0.55 makes it Loop 1.
2. **Equally bad loops can change places under `--worst`,** as NOTES.md's open question says. Over
   1500 m, Ann beats Cat with the gap moving 2 s, and Cat beats Ann with it moving 4 s. Over 1000 m,
   three others each beat the next by 1.00. Both loops are out by exactly 1 for each comparison, and
   the loop of two is Loop 1, but `--worst 1` prints the loop of three. The ticket says that ties keep
   their order. It happened in 6 of the 3,000 random files.
3. **A stand-in's name links rowers who were never compared.** Ann beats one "visitor" by 2.00, and
   another "visitor" beats Eve by 2.00. `pick` of one seat has Ann in and Eve out, with no warning.
4. **A wrong minute is believed if no loop shows it up.** Ann beats Cat by 2.00, but her 3:20 is typed
   as 4:20. `pick` has Cat in and Ann out, with no warning.
5. **Boat classes mix with no warning.** Ann beats Cat by 4.00 in pairs, and Eve beats Cat by 1.50 in
   eights, where one rower counts for far less. `compare` says that Ann is clearly faster than Eve.
   Only NOTES.md says to keep a file to one class, so a coach who reads README.md isn't told.
6. **A circle of modest wins isn't reported.** Three rowers each beat the next by 1 s over 2000 m, and
   the report says "No contradictions" and has them level.

## 2027-01-06, of commit 884775c

One new bug, which is small and rare. The code hasn't changed since the review above, so its bug is
still open.

### What I tried

- About 70 more odd files: each style of quotation mark, quoted exports with a byte-order mark, odd
  forms of times and distances, and names with accents, slashes and direction marks.
- A file reached through links, a slow pipe or a name that isn't UTF-8, the report piped back in,
  closed input and output, and other ways to write the options.
- 2,000 noisy seasons of 8 to 24 rowers. Shuffling the rows and renaming a boat changed no table,
  needed tolerance or pick. In the 1,543 with fewer than 90 comparisons, the report named every
  comparison of every disagreeing loop of up to four.
- 1,200 seasons with one wrong time planted, to see whether the report points to it (2 below).
- 19 timings, with up to 1,000 rowers and 6,000 races: noisy or clean, one wrong minute, rowers who
  only meet their neighbors, and every race in one session. The slowest took 16 s.
- The library from another project: its example, no races, a rower against themselves, empty and
  unknown names, and a group from another analysis (7 below). Nothing panicked.

### Bug: » as a ditto mark is read as a session, and pairs races from different days

    session,race,distance,boat,time,crew
    Mon,1,1000,Blue,3:40,Ann / Bea
    Mon,1,1000,Red,3:42,Cat / Dee
    »,2,1000,Blue,3:40,Ann / Dee
    »,2,1000,Red,3:42,Cat / Bea
    Tue,3,1000,Blue,3:40,Eve / Dee
    Tue,3,1000,Red,3:42,Ann / Bea
    »,4,1000,Blue,3:46,Cat / Dee
    »,4,1000,Red,3:42,Ann / Bea

**The right answer.** Exit 1, with "line 4: the session has a ditto mark, so write it out". NOTES.md
says that a cell of just quotation marks is refused, and » is a quotation mark, and the ditto mark in
French. The program does refuse this file with ”, “ or „ in its place. With Mon and Tue written out, it
says that no chain links Ann and Cat, and `pick FILE 1 Ann Cat` leaves both undecided.

**What it did.** It exited 0, and paired Monday's second race with Tuesday's. `compare FILE Ann Cat`
printed:

    Ann is 3.00 s per 1000 m faster than Cat, by all the evidence.
    Give or take 0.50, so it's clear.

    Shortest chain
      » #2 and #4  Ann beat Cat by 3.00  the gap moved 6 s over 1000 m

`pick` printed just `In: Ann` and `Out: Cat`, and it does the same with «, ‹, ›, ‚, ‟ or the full-width ＂.
`report` ranks the two, and loses Monday's real comparison of Bea and Dee, though it lists Mon #1 and
Tue #3 as in no comparison.

### For the owner to decide

None of these breaks a rule, but they could mislead a coach. Margins are per 1000 m, at the default
tolerance.

1. **`pick` and `compare` don't say that races were left out.** Ann beats Cat by 0.60 on Monday. Cat
   beats Ann by 3.00 on Tuesday, but Bea, who stayed in her seat, is typed once as "Bee". `pick` prints
   just `In: Ann` and `Out: Cat`, and `compare` says that it's clear "by all the evidence". Spelled
   right, both are undecided. Only `report` names pairs that don't count.
2. **"Races to check first" can pass over a time that's a minute out.** It counts loops, whatever their
   size. Ann beats Cat by 1.00, 1.00 and 2.10, and Eve beats Gil by 1.00 and, with a wrong minute, by
   31.00. It names only the races of the 2.10. Among 16 rowers in 80 races, with 0.6 s of noise in each
   time, it missed the wrong minute in 7 of 200 seasons. `--worst 1` showed it in all 7.
3. **A short piece is trusted as much as a long one.** A gap that moves 0.3 s over 250 m, which a hand
   on a stopwatch could cause, is "clear". One that moves 2 s over 2000 m is "too close to call".
4. **Seconds of one digit are accepted, so a file that's cut short can be believed.** If time is the
   last column, and the last `3:47.0` is cut to `3:4`, it's read as 3:04. Cat's win by 2.00 becomes
   Ann's by 19.50, and `pick` seats Ann with no warning. `3:.5` and `3:041` are accepted too.
5. **One long session can outvote several short ones.** Six races of one swap, back and forth, make
   nine comparisons. So if Ann beats Cat by 0.50 on five days (ten races), and Cat beats Ann by 0.50 in
   one such session, the table has Cat first, by 0.14. `compare` does say that it's too close to call.
6. **One dispute unsettles margins that don't rest on it.** In examples/week.csv, Eve is clearly faster
   than Gil, by 2.00. Add two sessions in which Ann beats a newcomer, by 1.00 and by 11.00. Eve's margin
   is still 2.00, but give or take 5.00, and `pick FILE 1 Eve Gil` asks for their swap again. It does
   warn of the contradiction.
7. **The library takes a `Group` from another analysis.** Keep Monday's group of Ann and Cat, and
   analyze a week in which Ann beats Cat, Cat beats Eve and Eve beats Ann, each by 2.00. For the old
   group, `is_disputed` is true but `needed_tolerance` is 0, where the week's own group needs 2.00.
   The claims leave this case out.
