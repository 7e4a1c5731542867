#!/bin/sh
# Runs the example with a whole career that was recorded wrongly: one day in each week or so of 40
# years, at one hour. Each of those days is a correction, and so is each run of real service
# between them. It runs in an empty folder.
set -eu

examples=$(dirname "$0")/../examples
awk 'BEGIN {
  printf "{\"old_service\": ["
  for (n = 0; n < 1920; n++) {
    day = sprintf("%04d-%02d-%02d", 1982 + int(n / 48), int(n / 4) % 12 + 1, n % 4 * 7 + 3)
    printf "%s{\"from\": \"%s\", \"to\": \"%s\", \"hours\": 1}", n ? "," : "", day, day
  }
  print "],"
}' > record.json
tail -n +2 "$examples/record.json" >> record.json

"$PROGRAM" "$examples/plan.json" record.json --as-of 2027-01-08 > out
[ "$(grep -cxF 'It showed one hour a week.' out)" = 1920 ]

# The corrected service has 1,599 of the days, and two changes of hours between them.
[ "$(grep -cxF 'It showed no work.' out)" = 1602 ]

# Without its second passage, the explanation is the example's.
sed '/^Here is what has changed/,/^$/d' out | diff "$examples/explanation.txt" -
