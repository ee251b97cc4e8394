#!/bin/sh
# Runs the built program, $PROGRAM, on a real clock. A simulated one stands still during a call.
set -eu

awk 'BEGIN {
  print "test,low,high" > "limits.csv"
  for (t = 0; t < 20000; t++) print t ",>=1,<5" > "limits.csv"

  # Its rows are so long that it is read in two spans.
  print "test,value,note" > "few.csv"
  for (i = 0; i < 500; i++) printf "%d,3,%600s\n", 40 * i, "x" > "few.csv"
}'

"$PROGRAM" limits.csv few.csv > report
cat report

# A few readings are checked in six or more rounds. One pass would have a round for each span.
[ "$(awk '$1 == "naive" { print $7 }' report)" -ge 6 ]

# Each time is under its own checker's name. With this many limits, the table is about 100 times as
# fast, so a busy machine can't turn that around.
grep -q '^compiled .*x faster' report
