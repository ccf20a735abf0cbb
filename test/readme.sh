#!/bin/sh
# Runs each shell example in README.md, and checks that it prints what is shown after it. The built
# program, $PROGRAM, stands in for `stet build`.
set -eu
project=$(dirname "$0")/..
mkdir examples tmp
cp "$project/examples/survey.json" "$project/examples/pumps.csv" examples/
ln -s "$PROGRAM" tmp/main

python3 - "$project/README.md" <<'PY'
import re, subprocess, sys

readme = open(sys.argv[1], encoding="utf-8").read()
examples = re.findall(r"```sh\n([^`]*)```\n\n```text\n([^`]*)```", readme)
assert len(examples) == readme.count("```sh") > 0, "each example needs its output after it"
for commands, shown in examples:
    script = commands.replace("stet build\n", "")
    ran = subprocess.run(script, shell=True, capture_output=True, text=True)
    assert (ran.stdout, ran.stderr) == (shown, ""), f"{commands}printed:\n{ran.stdout}{ran.stderr}"
PY
