#!/bin/sh
# Runs the built program, $PROGRAM, on the files in example/.
set -e
example=$(dirname "$0")/../example

"$PROGRAM" "$example/roster.csv" "$example/forecast.csv" > out 2> err
test ! -s err
test "$(grep -c '  shift$' out)" = 16
grep -qF '13:00-13:30  30-minute break, pinned' out
grep -qE '^Agent-minutes short in all +390 +30$' out
grep -qE '^Prayer times missed +7 +0$' out

# The replans that README.md shows.
"$PROGRAM" --save handed.csv "$example/roster.csv" "$example/forecast.csv" > out
grep -v Dina "$example/roster.csv" > roster.csv
"$PROGRAM" --cards handed.csv --now 11:20 --save handed.csv roster.csv "$example/forecast.csv" > out
test "$(sed '/^$/q' out)" = 'CHANGES, as of 11:20
  Mona Adel: was 12:15-12:45; now 11:45-12:15
  Dina Magdy: no longer on the roster'

grep -v -e Dina -e Hana "$example/roster.csv" > roster.csv
"$PROGRAM" --cards handed.csv --now 11:40 --notice 10 roster.csv "$example/forecast.csv" > out
test "$(sed '/^$/q' out)" = 'CHANGES, as of 11:40 (10-minute notice)
  Omar Farouk: was 12:15-12:45; now 12:00-12:30
  Hana Mostafa: no longer on the roster'

code=0
"$PROGRAM" --max-stretch 45 "$example/roster.csv" "$example/forecast.csv" > out 2> err || code=$?
test "$code" = 1
test "$(grep -c '^NO CARD for ' out)" -gt 0
test "$(grep -c -e '^NO CARD for ' -e '  shift$' out)" = 16
grep -qF 'within 45 minutes for Mona Adel' err

# Lost output comes before the 1.
code=0
"$PROGRAM" --max-stretch 45 "$example/roster.csv" "$example/forecast.csv" > /dev/full 2> err || code=$?
test "$code" = 3

# Cards that nobody was shown aren't saved.
code=0
"$PROGRAM" --save cards.csv "$example/roster.csv" "$example/forecast.csv" > /dev/full 2> err || code=$?
test "$code" = 3
test ! -e cards.csv

# Wherever a save fails, the report is still printed.
mkdir folder
for file in missing/cards.csv folder err/cards.csv; do
  code=0
  "$PROGRAM" --save "$file" "$example/roster.csv" "$example/forecast.csv" > out 2> err || code=$?
  test "$code" = 3
  test "$(grep -c '  shift$' out)" = 16
  grep -qF "the cards weren't saved" err
done
