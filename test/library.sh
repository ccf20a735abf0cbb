#!/bin/sh
# Adds the library to a new project, as a user would, and calls it from there.
set -eu
library=$(cd "$(dirname "$0")/.." && pwd)
folder=$(mktemp -d)
trap 'rm -rf "$folder"' EXIT

stet new "$folder/orders" tool empty > /dev/null
cd "$folder/orders"
stet add "$library" charity/borehole
cp "$library/examples/survey.json" "$library/examples/pumps.csv" src/

# This is the example in README.md, as it is shown there.
sed -n '/^```stet$/,/^```$/p' "$library/README.md" | grep -v '^```' > src/readme.stet

cat > src/main.stet <<'STET'
import csv
import json
import charity/borehole { Pump, PumpTable, SparePipes, Survey }
import ./readme

const survey_json: Str = embed "survey.json"
const pumps_csv: Str = embed "pumps.csv"

fn main() {
  survey = json.decode_strict<Survey>(survey_json)
  pumps = PumpTable.of(csv.decode<Pump>(pumps_csv, ',')) else panic("the example is valid")
  for line in readme.pipes_to_order(survey, pumps) { Console.print(line) }

  found = borehole.measure_capacity(survey, pumps)
  :counted(counts) = found.details else return
  if found.served is :people(people) { Console.print("{people} of {counts.borehole.people}") }
  for each in counts.pumps { Console.print("{each.people}") }

  asked: SparePipes = 3
  var cautious = copy survey
  cautious.clearances.spare_pipes = asked
  :approve(deeper) = borehole.assess(cautious, pumps).verdict else return
  for planned in deeper { Console.print("{planned.pipes}, {planned.spare_pipes} spare") }
}
STET

stet run > out
printf '%s\n' 'Lever with PVC pipe: 8' 'Deep lever with stainless pipe: 8' \
  '413 of 522' 413 304 0 0 '11, 3 spare' '10, 2 spare' | diff - out
