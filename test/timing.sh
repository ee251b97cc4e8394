#!/bin/sh
# Runs the built program, $PROGRAM, on a real clock. A simulated one stands still during a call.
set -eu

awk 'BEGIN {
  print "test,low,high" > "limits.csv"
  for (t = 0; t < 20000; t++) print t ",>=1,<5" > "limits.csv"

  # Its rows are so long that it is read in two spans.
  print "test,value,unused" > "few.csv"
  for (i = 0; i < 500; i++) printf "%d,3,%600s\n", 40 * i, "x" > "few.csv"
}'

"$PROGRAM" limits.csv few.csv > report
cat report

# A few readings are checked in six or more rounds. One pass would have a round for each span.
[ "$(awk '$1 == "naive" { print $7 }' report)" -ge 6 ]

# Each time is under its own checker's name. With this many limits, the table is about 100 times as
# fast, so a busy machine can't turn that around.
grep -q '^compiled .*x faster' report

# Prints a row's time in nanoseconds.
time_of() {
  awk -v row="$1" '$1 == row {
    printf "%.0f", $2 * ($3 == "s" ? 1e9 : $3 == "ms" ? 1e6 : $3 == "us" ? 1e3 : 1)
  }' report
}

# Times $1 readings of 2,000 tests. Reading i is for the test that the expression $2 gives.
run() {
  awk "BEGIN { print \"test,value\"; for (i = 0; i < $1; i++) print ($2) \",3\" }" > readings.csv
  "$PROGRAM" 2000.csv readings.csv > report
  cat report
}

head -n 2001 limits.csv > 2000.csv

# The old checker makes 2,000 comparisons to find the last test, and one to find the first. That
# takes over 100 times as long, where in vector code it takes under 10 times as long.
for readings in 8000 1000000; do
  run $readings 0
  near=$(time_of naive)
  run $readings 1999
  far=$(time_of naive)
  [ "$far" -gt $((20 * near)) ]
  grep -q '^The naive lookup .* one limit at a time, in file order' report
done

grep -q '^It was timed on [0-9,]* of the 1,000,000 readings' report

# A sample is scaled to what the whole would take. It's from the whole run, so an eighth of the
# readings costs an eighth, wherever they are.
run 8000 1999
few=$(time_of naive)
[ "$far" -gt $((125 * few / 8)) ]
[ "$far" -lt $((125 * few * 8)) ]

for slow in 'i < 125000' 'i >= 875000' 'i % 8 == 3'; do
  run 1000000 "$slow ? 1999 : 0"
  [ "$(time_of naive)" -gt $((far / 32)) ]
  [ "$(time_of naive)" -lt $((far / 2)) ]
done
