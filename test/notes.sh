#!/bin/sh
# Runs the built program, $PROGRAM, on ten million readings with a note before each unit of 20, and
# on the same readings without them. It runs in an empty folder.
set -eu

# One unit in 50 has a serial that begins with #. Readings are whole numbers, which pass from 1 to 4.
LC_ALL=C awk 'BEGIN {
  srand(1)
  print "# Board 7\ntest,low,high" > "limits.csv"
  for (t = 0; t < 20; t++) print t ",>=1,<5\n# 8\" wafers" > "limits.csv"
  split("# next unit|# lid open, 40 s, 5 \265A, ok|# 8\" wafers|# probe card,\"A|#", notes, "|")

  print "\357\273\277# Lot 4711,\"A\nserial,test,value,result" > "noted.csv"
  print "serial,test,value,result" > "clean.csv"
  line = 2
  for (u = 0; u < 500000; u++) {
    print notes[u % 5 + 1] > "noted.csv"
    line++
    for (t = 0; t < 20; t++) {
      line++
      value = rand() < 0.0005 ? 5 : 3
      row = (u % 50 ? "SN" : "#") u % 5000 "," t "," value ",P"
      print row > "noted.csv"
      print row > "clean.csv"
      if (value == 5) print line ": test " t ", value 5: overkill, table says too_high" > "expected"
    }
  }
}'

# Runs the tool on the file $1. Puts the readings that it lists in `listed`, and the rest in `counts`.
compare() {
  status=0
  "$PROGRAM" --station result --unit serial limits.csv "$1" > report || status=$?
  [ "$status" = 4 ]
  sed -n "s|^$1:\([0-9]\)|\1|p" report > listed
  sed "\|^$1:[0-9]|d; s|^$1||" report | tr -s ' ' > counts
}

compare clean.csv
grep -q '^ 10,000,000 ' counts
mv counts clean_counts

# A file is read in spans on every core, and a pipe from start to end on one.
compare noted.csv
cmp expected listed
cmp clean_counts counts
cat noted.csv | compare /dev/stdin
cmp expected listed
cmp clean_counts counts

# Prints the milliseconds that the quickest of five runs on the file $1 takes.
quickest() {
  for _ in 1 2 3 4 5; do
    start=$(date +%s%N)
    "$PROGRAM" limits.csv "$1" > report
    echo $((($(date +%s%N) - start) / 1000000))
  done | sort -n | head -n 1
}

# They take about as long. If each note made the scanner start again, it would be ten times as long.
clean=$(quickest clean.csv)
noted=$(quickest noted.csv)
echo "$clean ms without notes, and $noted ms with them"
[ "$noted" -le $((3 * clean)) ]
