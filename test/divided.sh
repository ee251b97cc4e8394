#!/bin/sh
# Runs the built program, $PROGRAM, on a real clock, with the same readings laid out in different
# ways. It runs in an empty folder.
set -eu

# Twenty units, each with one reading of tests 1 to 1,030.
awk 'BEGIN {
  print "test,low,high" > "limits.csv"
  for (t = 1; t <= 1030; t++) print t ",>=4.75,<=5.25" > "limits.csv"

  for (i = 0; i < 238; i++) letters = letters "x"
  for (i = 0; i < 20; i++) page = page letters
  print "test,value,unused" > "huge.csv"
  print "test,value" > "one.csv"
  print "test,value,unused" > "wide.csv"
  for (u = 10; u < 30; u++) {
    print "test,value" > ("unit" u ".csv")
    for (t = 1; t <= 1030; t++) {
      print t ",5.0123" > "one.csv"
      print t ",5.0123" > ("unit" u ".csv")
      print t ",5.0123," letters > "wide.csv"
      print t ",5.0123," page > "huge.csv"
    }
  }
}'

tail -n +2 one.csv | split -l 127 --filter '(echo test,value; cat) > $FILE.csv' - small

layouts="one unit wide huge small"

# The layouts take turns, so that a busy moment affects them alike.
for _ in $(seq 20); do
  for layout in $layouts; do
    STET_CORES=1 "$PROGRAM" limits.csv "$layout"*.csv > report
    awk '$1 == "naive" || $1 == "compiled" {
      printf "%s %.0f\n", $1, $2 * ($3 == "s" ? 1e9 : $3 == "ms" ? 1e6 : $3 == "us" ? 1e3 : 1)
    }' report >> "$layout.times"
  done
done

# Prints the least time, in nanoseconds, that the checker $1 was given in the layout $2.
least() { sed -n "s/^$1 //p" "$2.times" | sort -n | head -n 1; }

# On a shared machine, even the least of twenty runs can vary by half.
for checker in naive compiled; do
  usual=$(least $checker one)
  for layout in $layouts; do
    time=$(least $checker "$layout")
    echo "$checker, $layout: $time ns"
    [ "$time" -lt $((2 * usual)) ]
    [ "$usual" -lt $((2 * time)) ]
  done
done
