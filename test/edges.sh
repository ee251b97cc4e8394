#!/bin/sh
# Runs the built program, $PROGRAM, on every pair of awkward bounds with every awkward reading. The
# unit tests do that a lane at a time, and this does it with the processor's vector instructions.
set -eu

awk 'BEGIN {
  count = split("0 5e-324 2.2250738585072014e-308 1 1.0000000000000002 1.7976931348623157e308 inf", sizes)
  for (i = 1; i <= count; i++) { edges[++n] = sizes[i]; edges[++n] = "-" sizes[i] }
  for (i = 1; i <= n; i++) {
    lows[2 * i - 1] = ">" edges[i]; lows[2 * i] = ">=" edges[i]
    highs[2 * i - 1] = "<" edges[i]; highs[2 * i] = "<=" edges[i]
  }

  print "test,low,high" > "limits.csv"
  print "test,value" > "readings.csv"
  edges[0] = "nan"

  # Bound 0 is blank, and the last test has the highest number that there is.
  test = 4294967296 - (2 * n + 1) * (2 * n + 1)
  for (low = 0; low <= 2 * n; low++) for (high = 0; high <= 2 * n; high++) {
    printf "%.0f,%s,%s\n", test, lows[low], highs[high] > "limits.csv"
    for (i = 0; i <= n; i++) printf "%.0f,%s\n", test, edges[i] > "readings.csv"
    test++
  }
}'

"$PROGRAM" --verdicts limits.csv readings.csv > report
tail -n 15 report

tail -n 1 report | grep -q '^IDENTICAL'

# There are 29 * 29 tests with 15 readings each, and one of those tests has no limits.
[ "$(grep -c '^readings.csv:' report)" = 12615 ]
[ "$(grep -c 'value NaN: not_a_number$' report)" = 840 ]
[ "$(grep -c ': unknown$' report)" = 15 ]
