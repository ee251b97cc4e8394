#!/bin/sh
# Runs the built program, $PROGRAM, on three million readings, and compares its tally with one that
# awk works out in whole numbers. It runs in an empty folder.
set -eu

# Tests come in groups, with every mix of inclusive (0), exclusive (1) and missing (2) bounds. One
# reading in ten is exactly on a bound, and the last 20 tests aren't listed.
awk 'BEGIN {
  srand(1)
  print "test,low,high" > "limits.csv"
  split(">=,>", low_signs, ","); split("<=,<", high_signs, ",")
  for (t = 519; t >= 0; t--) {
    number[t] = 100000 * (t % 7) + t
    low_kind[t] = t < 500 ? t % 3 : 2
    high_kind[t] = t < 500 ? int(t / 3) % 3 : 2
    low = low_kind[t] == 2 ? "" : low_signs[low_kind[t] + 1] (t - 255) "e-1"
    high = high_kind[t] == 2 ? "" : high_signs[high_kind[t] + 1] (t - 245) "e-1"
    if (t < 500) print number[t] "," low "," high > "limits.csv"
  }

  print "test,value" > "readings.csv"
  for (i = 0; i < 3000001; i++) {
    t = int(rand() * 520)
    offset = int(rand() * 20) - 10
    is_nan = offset == -10
    print number[t] "," (is_nan ? "nan" : sprintf("%.1f", (t - 250 + offset) / 10)) > "readings.csv"

    if (low_kind[t] == 2 && high_kind[t] == 2) unknown++
    else if (is_nan) nans++
    else if (low_kind[t] != 2 && offset < -5 + low_kind[t]) too_low++
    else if (high_kind[t] != 2 && offset > 5 - high_kind[t]) too_high++
    else pass++
  }

  print "readings.csv", i, pass, too_low, too_high, nans, unknown, 0 > "expected"
}'

"$PROGRAM" limits.csv readings.csv > report
cat report

grep '^readings.csv ' report | tr -d , | tr -s ' ' | diff expected -
grep -q '^naive .* readings/s' report
grep -q '^compiled .* readings/s .*x faster' report
tail -n 1 report | grep -q '^IDENTICAL'

# A file is read in spans on every core, and a pipe from start to end on one.
cat readings.csv | "$PROGRAM" limits.csv /dev/stdin > piped
grep '^/dev/stdin ' piped | tr -d , | tr -s ' ' | sed 's|/dev/stdin|readings.csv|' | diff expected -
grep '^Test ' report > unknown
grep '^Test ' piped | diff unknown -

# A Windows station's µ, in a column that isn't used, changes nothing.
LC_ALL=C sed "s/\$/,$(printf '\265')A/" readings.csv > windows.csv
"$PROGRAM" limits.csv windows.csv > report
grep '^windows.csv ' report | tr -d , | tr -s ' ' | sed 's/windows/readings/' | diff expected -

# A mistake is reported by its line in the whole file.
sed '2500000s/,/;/; 2900000s/$/x/' readings.csv > damaged.csv
status=0
"$PROGRAM" limits.csv damaged.csv > report 2> message || status=$?
[ "$status" = 2 ]
[ ! -s report ]
grep -q '^limitbench: damaged.csv: line 2500000: a row has a different number of cells' message
