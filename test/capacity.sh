#!/bin/sh
# Runs the built program, $PROGRAM, with --capacity on twelve hours of pumping and twelve of recovery,
# read every three seconds, and 50 pumps. The longest season makes each forecast as slow as it gets.
set -eu
examples=$(dirname "$0")/../examples

python3 - "$examples" <<'PY'
import json, math, sys

survey = json.load(open(sys.argv[1] + "/survey.json"))
minutes = [round(second / 60, 2) for second in range(3, 12 * 3600 + 1, 3)]
survey["test"]["pumping"] = [
    {"minute": t, "level_m": round(14.6 + math.log10(t), 3)} for t in minutes
]
survey["test"]["recovery"] = [
    {"minute": t, "level_m": round(12 + math.log10((minutes[-1] + t) / t), 3)} for t in minutes
]
survey["dry_season"]["days"] = 3650
json.dump(survey, open("survey.json", "w"))

survey["village"] = {"people": 4, "litres_per_person": 20, "pumping_hours": 0.1}
json.dump(survey, open("brief.json", "w"))

rows = open(sys.argv[1] + "/pumps.csv").read().splitlines()
for name, row in [("levers.csv", rows[1]), ("short.csv", rows[4])]:
    open(name, "w").write("\n".join([rows[0]] + [f"{number} {row}" for number in range(50)]))
PY

# Each run takes under 2 s of processor time. Other scripts may slow the clock, but not that.
ulimit -t 10

"$PROGRAM" --capacity survey.json levers.csv > out
[ "$(grep -c ': 413 people, 9 pipes' out)" = 50 ] || { tail out; exit 1; }

# The slowest case: each pump gets a forecast for every tenth of an hour, and never reaches the water.
code=0
"$PROGRAM" --capacity brief.json short.csv > out || code=$?
[ "$code" = 1 ] && grep -q "^Longer hours wouldn't" out || { echo "exit $code"; tail out; exit 1; }
