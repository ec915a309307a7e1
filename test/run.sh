#!/bin/sh
# Tries the built program, $PROGRAM, on a small file.
set -eu

work=$(mktemp -d)
trap 'rm -rf "$work"' EXIT
cd "$work"

cat > results.csv <<'CSV'
session,race,distance,boat,time,crew
Mon,1,1000,Blue,3:20,Ann / Bea
Mon,1,1000,Red,3:23,Cat / Dee
Mon,2,1000,Blue,3:25,Cat / Bea
Mon,2,1000,Red,3:24,Ann / Dee
CSV

"$PROGRAM" report results.csv > out
grep -q 'Ann beat Cat by 2.00' out
cat results.csv | "$PROGRAM" report - | diff out -

code=0
"$PROGRAM" report missing.csv 2> err || code=$?
test "$code" = 2
grep -q 'no such file or folder' err

# A report that's cut short mustn't look like a success.
if [ -c /dev/full ]; then
  code=0
  "$PROGRAM" report results.csv > /dev/full 2> err || code=$?
  test "$code" = 3
  grep -q 'the output is incomplete' err
fi
