#!/bin/sh
# Runs the built program on far more than a club's season: 200 rowers in 6,000 races.
set -eu

work=$(mktemp -d)
trap 'rm -rf "$work"' EXIT
cd "$work"

# Rower n is n hundredths slower than rower 0. The argument is added to one time, as a typo.
season() {
  awk -v typo="$1" 'BEGIN {
    print "session,race,distance,boat,time,crew"
    for (session = 0; session < 1000; session++) {
      stride = 1 + session % 23
      for (seat = 0; seat < 8; seat++) crew[seat] = (session * 7 + seat * stride) % 200
      for (race = 1; race <= 6; race++) {
        for (boat = 0; boat < 2; boat++) {
          time = 220 + boat + race; names = ""
          for (seat = 4 * boat; seat < 4 * boat + 4; seat++) {
            time += crew[seat] / 100
            names = names (names == "" ? "" : "/") "r" crew[seat]
          }
          if (session == 500 && race == 3 && boat == 0) time += typo
          printf "s%d,%d,1000,boat%d,%.2f,%s\n", session, race, boat, time, names
        }
        one = race % 4; other = 4 + (race + session) % 4
        moved = crew[one]; crew[one] = crew[other]; crew[other] = moved
      }
    }
  }'
}

season 0 > exact.csv
"$PROGRAM" report exact.csv --tolerance 0 > out
grep -q '^No contradictions' out
awk 'BEGIN { for (n = 0; n < 200; n++) printf "%d r%d %.2f\n", n + 1, n, n / 100 }' > expected
awk '$1 ~ /^[0-9]+$/ && NF == 4 { print $1, $2, $3 }' out | diff expected -
"$PROGRAM" compare exact.csv r0 r199 | grep -q '^r0 is 1.99 s per 1000 m faster than r199'

season 60 > typo.csv
"$PROGRAM" report typo.csv > out
grep -A1 '^Races to check first' out | grep -qx '  s500 #3'

# The typo spoils two comparisons, so the worst loop is printed, and one for the other comparison.
# The rest are counted, and nothing outside the list of loops changes.
"$PROGRAM" report typo.csv --worst 1 > worst
test "$(grep -c '^Loop ' worst)" = 2
sed -n '/^Loop 1 /,/^$/p' worst | grep -q 's500 #2 and #3'
sed -n '/^Also shown/,/ shown\.$/p' worst | grep -q 's500 #3 and #4'
left_out=$(($(grep -c '^Loop ' out) - 2))
grep -qx "$(printf '%d,%03d' $((left_out / 1000)) $((left_out % 1000))) more loops aren't shown." worst
without_loops() { sed -e '/^Loop /,/^$/d' -e '/^Also shown/,/^$/d' -e '/ shown\.$/,/^$/d' "$1"; }
without_loops out > expected
without_loops worst | diff expected -

# With exact times and no tolerance, the 8 fastest of 20 candidates are in.
names() { seq -f 'r%g' -s "$3" "$1" 10 "$2"; }
"$PROGRAM" pick exact.csv 8 $(names 0 190 ' ') --tolerance 0 > out
printf 'In: %s\nOut: %s\n' "$(names 0 70 ' / ')" "$(names 80 190 ' / ')" | diff - out

# The tolerance that the report asks for settles the dispute, and until then nobody is picked.
"$PROGRAM" report typo.csv > out
needed=$(sed -n 's/^Group 1 needs a tolerance of \(.*\)\.$/\1/p' out)
"$PROGRAM" report typo.csv --tolerance "$needed" > out
grep -q '^No contradictions' out
"$PROGRAM" pick typo.csv 8 $(names 0 190 ' ') > out
grep -qx "Undecided: $(names 0 190 ' / ')" out
grep -q '^Some are in a group with contradictions' out
