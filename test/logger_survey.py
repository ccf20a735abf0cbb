# For the scripts here: python3 logger_survey.py HOURS SECONDS > survey.json
#
# Prints the example survey as a logger would give it, with a reading every so many seconds for so many
# hours of pumping and as many of recovery. Its season is the longest, which makes each forecast as slow
# as it gets.
import json, math, pathlib, sys

hours, step = map(int, sys.argv[1:])
survey = json.loads((pathlib.Path(__file__).parent / "../examples/survey.json").read_text())
minutes = [round(second / 60, 2) for second in range(step, hours * 3600 + 1, step)]
survey["test"]["pumping"] = [
    {"minute": t, "level_m": round(14.6 + math.log10(t), 3)} for t in minutes
]
survey["test"]["recovery"] = [
    {"minute": t, "level_m": round(12 + math.log10((minutes[-1] + t) / t), 3)} for t in minutes
]
survey["dry_season"]["days"] = 3650
print(json.dumps(survey))
