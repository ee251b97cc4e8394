#!/bin/sh
# Runs the built program, $PROGRAM, with --station and --unit on ten million readings of 5,000 units,
# and compares that part of its report with one that awk works out. It runs in an empty folder.
set -eu

# Each test is run on every unit in turn, so a unit's rows are spread over the whole file. Every
# third unit has to be quoted. Readings are whole numbers, which pass from 1 to 4.
awk 'BEGIN {
  srand(1)
  print "test,low,high" > "limits.csv"
  for (t = 0; t < 1999; t++) print t ",>=1,<5" > "limits.csv"
  for (u = 0; u < 5000; u++) {
    name[u] = u % 3 ? "SN" (u * 7919) % 5000 : "W1, " u
    cell[u] = u % 3 ? name[u] : "\"" name[u] "\""
  }

  print "serial,test,value,result" > "lot.csv"
  line = 1
  for (t = 0; t < 2000; t++) for (u = 0; u < 5000; u++) {
    line++
    value = 3; mark = "P"; draw = rand()
    if (draw < 0.0008) { value = int(rand() * 7); mark = draw < 0.0003 ? "F" : draw < 0.0006 ? "P" : "" }
    print cell[u] "," t "," value "," mark > "lot.csv"

    verdict = t == 1999 ? "unknown" : value < 1 ? "too_low" : value >= 5 ? "too_high" : "pass"
    station = mark == "F"; table = verdict == "too_low" || verdict == "too_high"
    if (station) by_station[u] = 1
    if (table) by_table[u] = 1
    if (station == table) {
      if (mark == "" || verdict == "unknown") not_compared++; else matched++
      continue
    }

    class = station ? "escape" : "overkill"
    print "lot.csv:" line ": test " t ", value " value ": " class ", table says " verdict > "expected"
    total[class]++; by_test[t, class]++
    if (t != 1999 && (value == 1 || value == 5)) on_bound[t]++
  }

  for (t = 0; t < 2000; t++) if (by_test[t, "escape"] + by_test[t, "overkill"] > 0) {
    printf "Test %d: escapes %d, overkills %d, on a bound %d.\n",
      t, by_test[t, "escape"], by_test[t, "overkill"], on_bound[t] > "expected"
  }

  for (u = 0; u < 5000; u++) if (by_station[u] + by_table[u] == 1) {
    class = by_station[u] ? "escape" : "overkill"
    print "lot.csv: unit " name[u] ": " class > "expected"
    units[class]++
  }

  print "lot.csv", matched, total["escape"], total["overkill"], not_compared,
    5000, units["escape"], units["overkill"] > "counts"
  print "CHANGED: the table overturns the station on", total["escape"] + total["overkill"],
    "readings." > "counts"
}'

# Runs the tool on the file $1, and compares its report as if that were called lot.csv.
check() {
  status=0
  "$PROGRAM" --station result --unit serial limits.csv "$1" > report || status=$?
  tail -n 4 report
  [ "$status" = 4 ]
  sed "1,/^\$/d; s|^$1|lot.csv|" report > compared
  sed '/^ *matched /,$d' compared | cmp expected -
  tail -n 3 compared | grep . | tr -d , | tr -s ' ' | diff counts -
}

# A file is read in spans on every core, and a pipe from start to end on one.
check lot.csv
cat lot.csv | check /dev/stdin
