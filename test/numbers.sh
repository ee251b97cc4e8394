#!/bin/sh
# Runs the built program, $PROGRAM, on numbers of every shape. In plain rows they're converted by the
# processor's vector instructions, and in quoted rows by the library. Both have to read the same.
set -eu

mkdir plain quoted
echo 'test,low,high' > limits.csv
awk 'function digits(count,  text) {
  for (text = ""; count > 0; count--) text = text int(rand() * 10)
  return text
}

function one_of(choices,  list) { return list[1 + int(rand() * split(choices, list, ","))] }

BEGIN {
  srand(1)
  print "test,value" > "plain/readings.csv"
  print "test,value" > "quoted/readings.csv"
  for (i = 0; i < 300000; i++) {
    test = digits(1 + int(rand() * 9))
    mantissa = digits(int(rand() * 9)) one_of(",.,.") digits(int(rand() * 10))
    if (mantissa == "" || mantissa == ".") mantissa = mantissa "0"
    exponent = one_of("e,E") one_of(",-,+") one_of(",,0") int(rand() * 30)
    value = one_of(",,-,+") mantissa (rand() < 0.5 ? exponent : "")
    print test "," value > "plain/readings.csv"
    print "\"" test "\",\"" value "\"" > "quoted/readings.csv"
  }
}'

for form in plain quoted; do
  # No test has limits, so the run is inconclusive.
  status=0
  (cd $form && "$PROGRAM" --verdicts ../limits.csv readings.csv > report) || status=$?
  [ "$status" = 3 ]
  grep '^readings.csv:' $form/report > $form/listed
done

[ "$(wc -l < plain/listed)" -eq 300000 ]
cmp plain/listed quoted/listed
