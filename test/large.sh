#!/bin/sh
# Runs the built program, $PROGRAM, on far more than a real survey holds: a logger's reading every
# second for three days of pumping and three of recovery, a ten-year drought, and 500 pumps.
set -eu
examples=$(dirname "$0")/../examples

python3 - "$examples" <<'PY'
import json, math, sys

survey = json.load(open(sys.argv[1] + "/survey.json"))
minutes = [round(second / 60, 2) for second in range(1, 3 * 86400 + 1)]
survey["test"]["pumping"] = [
    {"minute": t, "level_m": round(14.6 + math.log10(t), 3)} for t in minutes
]
survey["test"]["recovery"] = [
    {"minute": t, "level_m": round(12 + math.log10((minutes[-1] + t) / t), 3)} for t in minutes
]
survey["dry_season"]["days"] = 3650
json.dump(survey, open("survey.json", "w"))

survey["clearances"]["spare_pipes"] = 10
json.dump(survey, open("spares.json", "w"))

header, first = open(sys.argv[1] + "/pumps.csv").read().splitlines()[:2]
rows = [f"{number} {first}" for number in range(500)]
open("pumps.csv", "w").write("\n".join([header] + rows))
PY

"$PROGRAM" survey.json pumps.csv > out
[ "$(grep -c 'intake at 26.35 m' out)" = 500 ] || { head out; exit 1; }

"$PROGRAM" spares.json pumps.csv > out
[ "$(grep -c '(6 spare of 10 asked for), intake at 43.45 m' out)" = 500 ] || { head out; exit 1; }
