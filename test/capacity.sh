#!/bin/sh
# Runs the built program, $PROGRAM, with --capacity on twelve hours of pumping and twelve of recovery,
# read every three seconds, and 50 pumps.
set -eu
examples=$(dirname "$0")/../examples

python3 "$(dirname "$0")/logger_survey.py" 12 3 > survey.json
python3 - "$examples" <<'PY'
import json, sys

survey = json.load(open("survey.json"))
survey["village"] = {"people": 4, "litres_per_person": 20, "pumping_hours": 0.1}
json.dump(survey, open("brief.json", "w"))

rows = open(sys.argv[1] + "/pumps.csv").read().splitlines()
for name, row in [("levers.csv", rows[1]), ("short.csv", rows[4])]:
    open(name, "w").write("\n".join([rows[0]] + [f"{number} {row}" for number in range(50)]))
PY

# Each run takes under 2 s of processor time. Other scripts may slow the clock, but not that.
ulimit -t 10

"$PROGRAM" --capacity survey.json levers.csv > out
[ "$(grep -c ': 413 people, 9 pipes' out)" = 50 ] || { tail out; exit 1; }

# The slowest case: each pump gets a forecast for every tenth of an hour, and never reaches the water.
code=0
"$PROGRAM" --capacity brief.json short.csv > out || code=$?
[ "$code" = 1 ] && grep -q "^Longer hours wouldn't" out || { echo "exit $code"; tail out; exit 1; }
