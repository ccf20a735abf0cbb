#!/bin/sh
# Runs the built program, $PROGRAM, on far more than a real survey holds: a logger's reading every
# second for three days of pumping and three of recovery, a ten-year drought, and 500 pumps.
set -eu
examples=$(dirname "$0")/../examples

python3 "$(dirname "$0")/logger_survey.py" 72 1 > survey.json
python3 - "$examples" <<'PY'
import json, sys

survey = json.load(open("survey.json"))
survey["clearances"]["spare_pipes"] = 10
json.dump(survey, open("spares.json", "w"))

header, first = open(sys.argv[1] + "/pumps.csv").read().splitlines()[:2]
rows = [f"{number} {first}" for number in range(500)]
open("pumps.csv", "w").write("\n".join([header] + rows))
PY

"$PROGRAM" survey.json pumps.csv > out
[ "$(grep -c 'intake at 26.35 m' out)" = 500 ] || { head out; exit 1; }

"$PROGRAM" spares.json pumps.csv > out
[ "$(grep -c '(6 spare of 10 asked for), intake at 43.45 m' out)" = 500 ] || { head out; exit 1; }
