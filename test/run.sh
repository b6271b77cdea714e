#!/bin/sh
# Runs the built program, $PROGRAM, on the files in example/.
set -e
example=$(dirname "$0")/../example

"$PROGRAM" "$example/roster.csv" "$example/forecast.csv" > out 2> err
test ! -s err
test "$(grep -c '  shift$' out)" = 16
grep -qF '13:00-13:30  30-minute break, pinned' out
grep -qE '^Agent-minutes short in all +390 +30$' out
grep -qE '^Prayer times missed +7 +0$' out

code=0
"$PROGRAM" --max-stretch 45 "$example/roster.csv" "$example/forecast.csv" > out 2> err || code=$?
test "$code" = 1
test "$(grep -c '^NO CARD for ' out)" -gt 0
test "$(grep -c -e '^NO CARD for ' -e '  shift$' out)" = 16
grep -qF 'within 45 minutes for Mona Adel' err

# Lost output comes before the 1.
code=0
"$PROGRAM" --max-stretch 45 "$example/roster.csv" "$example/forecast.csv" > /dev/full 2> err || code=$?
test "$code" = 3

# Cards that nobody was shown aren't saved.
code=0
"$PROGRAM" --save cards.csv "$example/roster.csv" "$example/forecast.csv" > /dev/full 2> err || code=$?
test "$code" = 3
test ! -e cards.csv

# Wherever a save fails, the report is still printed.
mkdir folder
for file in missing/cards.csv folder err/cards.csv; do
  code=0
  "$PROGRAM" --save "$file" "$example/roster.csv" "$example/forecast.csv" > out 2> err || code=$?
  test "$code" = 3
  test "$(grep -c '  shift$' out)" = 16
  grep -qF "the cards weren't saved" err
done
