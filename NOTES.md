# Notes

## Open questions about the spec

None.

## Rules that must always hold

1. A pair of races counts if, and only if, the same boats raced the same distance in one session,
   and the sole change was that one rower from each boat took the other's seat.
2. The rower who makes a boat faster gets the credit, by the right amount. A slow hull, or a wind
   that costs both boats the same time, favors nobody.
3. Two rowers are ranked against each other if, and only if, a chain of comparisons links them.
   Without one, neither is ever clearly faster.
4. When the results all agree, the standings give exactly the differences that they add up to, apart
   from rounding.
5. No contradiction is made up or hidden. Every loop that's reported is real, and disagrees by more
   than my tolerance. With or without `--worst`, every loop that disagrees is printed, or shares a
   comparison with one that is. Being counted as not shown isn't enough.
6. Nothing in my file is dropped silently, whatever quotes are in it. Every line below the header that
   isn't a blank row is a boat in a race, or the file is refused with the line of its mistake. A race
   that gave no comparison is named by `report`, and counted by `compare` and `pick`.
7. No accepted file has a pace faster than 1:40 or slower than 20:00 per 1000 m, and none is refused
   for a pace within those limits.
8. However the close calls fall, a pick stands: every order of the candidates that keeps the clear
   margins seats all who are in, and none who are out.
9. `--worst N` changes nothing outside the list of loops. The N reported loops that are out by most for
   each comparison come first, worst first, and equally bad ones keep their usual order. The loops
   printed and those counted as not shown add up to the number of contradictions.
10. A margin that's exactly between two hundredths rounds to the even one, whatever other races are
    in the file.

## Other rules

### The file

- Columns may come in any order, others are ignored, and semicolons, tabs or bars may separate them.
  The header decides which, and names each of the six once. No cell of the six may be blank, though
  a whole row may.
- A line ends with LF or CR LF. A lone CR is refused, and inside quotes it counts as a line break. A
  row is refused for a line break even if it's otherwise blank.
- A row with several mistakes is refused for just one. Its number of cells is checked first, and then
  its session and race, distance, boat, time and crew, whatever the order of the columns.
- A race is known by its session and its name, and has exactly two rows, anywhere in the file.
- A cox who's listed counts as one of the crew. The two crews of a race may differ in size.
- A name keeps its first spelling, and matches on the command line as it does in the file. The
  library's `Race` takes names exactly as they are.
- Invisible characters are ignored in matching names, and aren't letters or digits. A cell or a seat
  with nothing visible is blank.
- Signs for numbers, such as ② or ½, aren't digits.
- Unicode's quotation marks are the characters with its Quotation_Mark property. Look-alikes such as ❝
  and 《 aren't ditto marks, so they can name a race or a boat, though not a session or a rower.
- A time is above 0, at most 24 hours, and no finer than a microsecond. Anything else is refused as
  not being a time, whatever its pace would be. It may end in its point, as `3:41.` does, and its first
  number may have any count of digits.

### The answers

- Only consecutive races of a session, in the file's order, are listed as a pair that doesn't count.
- Groups are numbered by the name in each that sorts first, which says nothing about speed.
- Rowers whose times behind round to the same hundredth share a place, and are listed by name.
- `compare` rounds the margin itself, and the table rounds each time behind. So they can differ by
  0.01, and rowers who are 0.504 and 0.506 behind are level by `compare`, but have different places.
  Whether a margin is clear goes by the two numbers that `compare` prints.
- A fitted margin that's exactly between two microseconds rounds away from 0. A give-or-take that's
  exactly between two hundredths rounds to the even one.
- Two comparisons of the same two rowers are a loop of two.
- What a loop is out by is shown to the hundredth, or in full if it would then look allowed.
- Where `--worst` has a choice of loops to add, it does without the least bad first. None that it adds
  could be left out, though another choice might take fewer.
- The next swap follows its rule even if one of the two is already in or out, or their margin is
  negative. Of two rowers who share a place, the earlier can be 0.01 slower by `compare`, and that
  counts as -0.01.
- The numbers of contradictions, of loops that aren't shown and of races in no comparison have commas
  from 1,000 up.

### The command line

- The tolerance that I set is 0 to 86,400, but the one that a group needs has no upper limit.
- An N for `--worst` that's above 2^63 - 1 is refused as out of range.
- A bad `--worst`, or one on `compare` or `pick`, is reported before the file is read. `pick` reports a
  mistake in the file before a wrong name, and that before a SEATS that's out of range.
