#!/bin/sh
# Runs the built program, $PROGRAM, on the example logs.
set -eu
example=$(dirname "$0")/../example

"$PROGRAM" "$example/mixer.csv" "$example/dispenser.csv" "$example/lab.csv" > report
diff "$example/report.txt" report

morning=$example/morning
"$PROGRAM" --next "$morning/mixer.csv" "$morning/dispenser.csv" "$morning/lab.csv" > next
diff "$morning/next.txt" next

code=0
"$PROGRAM" "$example/mixer.csv" "$example/dispenser.csv" missing 2> error || code=$?
[ "$code" = 2 ]
grep -q 'no such file or folder' error

if [ -w /dev/full ]; then
  code=0
  "$PROGRAM" "$example/mixer.csv" "$example/dispenser.csv" "$example/lab.csv" \
    > /dev/full 2> error || code=$?
  [ "$code" = 3 ]
  grep -q 'the report is incomplete' error
fi
