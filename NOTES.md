# Notes

## Open questions about the spec

None.

## Rules that must always hold

1. A pair of races counts if, and only if, the same boats raced the same distance in one session,
   and the sole change was that one rower from each boat took the other's seat.
2. The rower who makes a boat faster gets the credit, by the right amount. A slow hull, or a wind
   that costs both boats the same time, favors nobody.
3. Two rowers are ranked against each other if, and only if, a chain of comparisons links them.
4. When the results all agree, the standings give exactly the differences that they add up to, apart
   from rounding.
5. Every loop that's reported is real, and disagrees by more than my tolerance.
6. No contradiction is hidden: with or without `--worst`, every loop that disagrees is printed, or
   shares a comparison with one that is. Being counted as not shown isn't enough.
7. Nothing in my file is dropped silently. A mistake is refused with its line, and a race that
   gave no comparison is named by `report`, and counted by `compare` and `pick`.
8. No accepted file has a pace faster than 1:40 or slower than 20:00 per 1000 m, and none is refused
   for a pace within those limits.
9. No row of my file vanishes, whatever quotes are in it: every line below the header that isn't a
   blank row is a boat in a race, or the file is refused.
10. However the close calls fall, a pick stands: every order of the candidates that keeps the clear
    margins seats all who are in, and none who are out.
11. Nobody is clearly faster than a rower to whom no chain links them.
12. With `--worst N`, the N worst loops always come first, in order. A loop is worse if it's out by
    more for each comparison, and loops that are equally bad keep the order that they have without it.
13. The loops printed and those counted as not shown add up to the number of contradictions.
14. `--worst` changes nothing outside the list of loops.
15. A margin that's exactly between two hundredths rounds to the even one, whatever other races are
    in the file.

## Other rules

- Columns may come in any order, others are ignored, and semicolons, tabs or bars may separate them.
  The header decides which, and names each of the six once. No cell of the six may be blank, though
  a whole row may.
- Unicode's quotation marks are the characters with its Quotation_Mark property. Look-alikes such as ❝
  and 《 aren't ditto marks, so they can name a race or a boat, though not a session or a rower.
- A line ends with LF or CR LF. A lone CR is refused, and inside quotes it counts as a line break. A
  row is refused for a line break even if it's otherwise blank.
- A race is known by its session and its name, and has exactly two rows, anywhere in the file.
- In a file and on the command line, names match whatever their case, their invisible characters, the
  spaces around their words and whether an apostrophe is ', ‘ or ’, and keep their first spelling. A
  cell or a seat with nothing visible is blank. The library's `Race` takes names exactly as they are.
- The letter or digit that a seat or a session needs has to be visible. Other signs for numbers, such
  as ② or ½, aren't digits.
- A time is above 0, at most 24 hours, and no finer than a microsecond. Anything else is refused as
  not being a time, whatever its pace would be. A tolerance is 0 to 86,400.
- A time may end in its point, as `3:41.` does, and its first number may have any count of digits.
- Any two races of one session may be paired, and races of different sessions never are.
- Moving seats within a boat is a change in the crew, so such a pair doesn't count.
- A cox who's listed counts as one of the crew. The two crews of a race may differ in size.
- Only consecutive races of a session, in the file's order, are listed as a pair that doesn't count.
- The tolerance is for each comparison, and not for a whole loop. So at the default, three rowers who
  each beat the next by 1 s over 2000 m aren't reported.
- Two comparisons of the same two rowers are a loop of two.
- A loop that's out by exactly what's allowed doesn't disagree. Each of its margins is first rounded
  down to the microsecond, so rounding never makes it disagree.
- `--worst` orders loops by their margins rounded down to the microsecond. So over a distance such as
  1500 m, two loops that are equally bad on paper can differ by a microsecond, and change places.
- Where `--worst` has a choice of loops to add, it does without the least bad first. None that it adds
  could be left out, though another choice might take fewer.
- What a loop is out by is shown to the hundredth, or in full if it would then look allowed.
- Rowers whose times behind round to the same hundredth share a place, and are listed by name.
- `compare` rounds the margin itself, and the table rounds each time behind. So they can differ by
  0.01, and rowers who are 0.504 and 0.506 behind are level by `compare`, but have different places.
- Groups are numbered by the name in each that sorts first, which says nothing about speed.
- A fitted margin that's exactly between two microseconds rounds away from 0.
- A give-or-take that's exactly between two hundredths rounds to the even one, as a margin does.
  Whether a margin is clear goes by the two numbers that `compare` prints, and not by the table.
- The tolerance that a group needs has no upper limit, though the one that I set does.
- The next swap follows its rule even if one of the two is already in or out.
- For the next swap, a pair's margin can be negative. Rowers who share a place are listed by name, so
  the earlier one can be 0.01 slower by `compare`, and that counts as -0.01.
- `pick` reports a mistake in the file before a wrong name or a SEATS that's out of range.
- A bad `--worst`, or one on `compare` or `pick`, is reported before the file is read.
- The numbers of contradictions, of loops that aren't shown and of races in no comparison have commas
  from 1,000 up.
- An N for `--worst` that's above 2^63 - 1 is refused as out of range.
