# Reviews

## 2027-01-06, of commit 4269346

One bug, which is small and rare.

### What I tried

- 3,000 random files, with ties, repeats, shuffled races and five distances besides 1000 m, against
  a separate model in fractions: tables, disputes, needed tolerances, loops, `--worst`, `compare` and
  `pick`. They differed only in the order of tied loops (2 below).
- Files built so that a margin is exactly between two hundredths, which found the bug.
- About 90 odd files and command lines: a file cut short or given twice, other encodings and line
  ends, quotes, look-alike names, control characters, the edges of a pace, and bad options.
- The library from another project, on 400 squads with the most extreme times and distances. Nothing
  panicked.
- Size. A squad of 60 in 1,200 races, 400 races in one session, a loop of 300 and 1,000 groups each
  take under a second. README.md's times for larger seasons hold.

### Bug: a close call becomes clear because of races that have no bearing on it

    session,race,distance,boat,time,crew
    Mon,1,1600,Blue,320,Cat
    Mon,1,1600,Red,322.54,Eve
    Mon,2,1600,Blue,320,Eve
    Mon,2,1600,Red,320,Cat
    Tue,1,1600,Blue,320,Cat
    Tue,1,1600,Red,322.57,Eve
    Tue,2,1600,Blue,320,Eve
    Tue,2,1600,Red,320,Cat
    Wed,1,1000,Blue,200,Eve
    Wed,1,1000,Red,201.01,Gil
    Wed,2,1000,Blue,200,Gil
    Wed,2,1000,Red,200,Eve
    Thu,1,1500,Blue,300,Eve
    Thu,1,1500,Red,302.2,Ann
    Thu,2,1500,Blue,300,Ann
    Thu,2,1500,Red,300,Eve

**The right answer.** Gil's only comparison is Wednesday's, so Eve's margin over Gil is exactly 0.505.
NOTES.md says that `compare` rounds the exact margin, and that a half goes to the even hundredth. That
gives 0.50, which isn't more than the give-or-take of 0.50. So `compare FILE Eve Gil` should say that
it's too close to call, and `pick FILE 1 Eve Gil` should leave both undecided and name them as the next
swap. The program does just that if Thursday's rows are taken out.

**What it did.** `compare` printed:

    Eve is 0.51 s per 1000 m faster than Gil, by all the evidence.
    Give or take 0.50, so it's clear.

    Shortest chain
      Wed #1 and #2  Eve beat Gil by 0.50  the gap moved 1.01 s over 1000 m

`pick` printed `In: Eve` and `Out: Gil`, so Gil loses the seat with no further race.

Times in tenths can give the wrong hundredth too. With a lone margin of 0.525 over 2000 m, beside 16
repeats of another swap and one more comparison, `compare` didn't say 0.52 in 111 of 6,000 random files.

### For the owner to decide

README.md, NOTES.md or the ticket allows each of these, but they could hurt a coach. Margins are per
1000 m, at the default tolerance.

1. **The worst loop may not be listed at all, so `--worst` can't show it.** Ann beats Cat, Cat beats
   Eve and Eve beats Ann, each by 2.00 in one session and by 0.90 in another. The report lists only
   three loops of two, each out by 1.10, and `--worst 1` prints one of those. The circle that's out by
   6.00, which is the spec's own example, is never shown, though its races are named and the group
   "needs a tolerance of 2.00". Raising the tolerance to 0.55 makes it Loop 1.
2. **Equally bad loops can change places under `--worst`,** as NOTES.md's open question says. Over
   1500 m, Ann beats Cat with the gap moving 2 s, and Cat beats Ann with it moving 4 s. Over 1000 m,
   three others each beat the next by 1.00. Both loops are out by exactly 1 for each comparison, and
   the loop of two is Loop 1, but `--worst 1` prints the loop of three. The ticket says that ties keep
   their order. It happened in 6 of the 3,000 random files.
3. **A stand-in's name links rowers who were never compared.** Ann beats one "visitor" by 2.00, and
   another "visitor" beats Eve by 2.00. `pick` of one seat has Ann in and Eve out, with no warning.
4. **A wrong minute is believed if no loop shows it up.** Ann beats Cat by 2.00, but her 3:20 is typed
   as 4:20. `pick` has Cat in and Ann out, with no warning.
5. **Boat classes mix with no warning.** Ann beats Cat by 4.00 in pairs, and Eve beats Cat by 1.50 in
   eights, where one rower counts for far less. `compare` says that Ann is clearly faster than Eve.
   Only NOTES.md says to keep a file to one class, so a coach who reads README.md isn't told.
6. **A circle of modest wins isn't reported.** Three rowers each beat the next by 1 s over 2000 m, and
   the report says "No contradictions" and has them level.
