#!/bin/sh
# Runs the built program, $PROGRAM, on the examples, and checks each exit code.
set -eu
examples=$(dirname "$0")/../examples

# Runs the program, and checks its exit code and the first line that it prints.
expect() {
  expected_code=$1
  expected_line=$2
  shift 2
  code=0
  "$PROGRAM" "$@" > out 2>&1 || code=$?
  if [ "$code" != "$expected_code" ] || [ "$(head -n 1 out)" != "$expected_line" ]; then
    echo "$*: expected $expected_code and '$expected_line', but got $code and: $(cat out)"
    exit 1
  fi
}

cp "$examples/survey.json" "$examples/pumps.csv" .
expect 0 'Verdict: approve' survey.json pumps.csv

grep -v '"arsenic_mg_l", "value"' survey.json > untested.json
expect 1 'Verdict: retest' untested.json pumps.csv

sed 's/"drop_m": 4/"drop_m": 25/' survey.json > dry.json
expect 1 'Verdict: unsuitable' dry.json pumps.csv

expect 2 'borehole: "missing": no such file or folder' missing pumps.csv

# An approval that couldn't be printed isn't a success.
if [ -w /dev/full ]; then
  code=0
  "$PROGRAM" survey.json pumps.csv > /dev/full 2> err || code=$?
  [ "$code" = 3 ] || { echo "expected 3 on a full disk, but got $code"; exit 1; }
fi
