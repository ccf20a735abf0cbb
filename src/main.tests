// These tests run the real main on a simulated machine, with the files in examples/.
import server/scenarios { CommandResult, run_command }

const example_survey: Str = embed "../examples/survey.json"
const example_pumps: Str = embed "../examples/pumps.csv"

fn with_files(survey_json: Str, pumps_csv: Str, scene: fn()) {
  scenarios.run(main, autostart: false, files: [("s", survey_json), ("p", pumps_csv)], scene)
}

fn refused(message: Str) -> CommandResult {
  CommandResult { exit_code: 2, stderr: "borehole: {message}\n" }
}

test "the example is approved" with scenarios {
  expected = """
    Verdict: approve

    The village needs 6000 L a day, or 10 L/min.
    At that rate, the water is predicted to fall to 19.202 m.

    Acceptable pumps:
    - Lever with PVC pipe: 8 pipes of 2.85 m, intake at 23.5 m, lowest water 20.668 m, effort 167 N
    - Deep lever with stainless pipe: 8 pipes of 3 m, intake at 24.4 m, lowest water 19.699 m, effort 93 N

    Pumps not accepted:
    - Lever with galvanised pipe: would corrode at pH 6.2; it needs at least 6.5
    - Direct action: needs its intake at 24.4 m, and reaches 15 m

    Advice:
    - ph is 6.2, and should be at least 6.5 and at most 8.5

    """
  with_files(example_survey, example_pumps, () => {
    expect run_command("s p") == CommandResult { stdout: expected }
  })
}

table Setback | from: Str            | to: Str              | verdict: Str {
  short_test  | `"min_minutes": 240` | `"min_minutes": 360` | "retest"
  arsenic     | `"value": 0.002`     | `"value": 0.05`      | "unsuitable"
}

test "any other verdict exits with 1, and gives no installation" with scenarios {
  setback = each(Setback.all)
  with_files(example_survey.replace(setback.from, setback.to), example_pumps, () => {
    ran = run_command("s p")
    expect ran.exit_code == 1 and ran.stdout.starts_with("Verdict: {setback.verdict}\n")
    expect not ran.stdout.contains("Acceptable")
  })
}

table SurveySlip | from: Str            | to: Str              | message: Str {
  misspelled     | "other_litres"       | "other_liters"       | `"village": line 38: other_liters isn't allowed here. Did you mean other_litres?`
  no_margin      | `"below_water_m": 2` | `"below_water_m": 0` | `"clearances.below_water_m": must be more than 0 and at most 2000`
  rising         | `"drop_m": 4`        | `"drop_m": -4`       | `"dry_season.drop_m": must be 0 to 2000`
  too_deep       | "16.88"              | "168.8"              | "a water level is below the bottom of the borehole"
  no_value       | "0.002"              | "null"               | `"water.results[1].value": is null`
}

test "a mistake in the survey is refused" with scenarios {
  slip = each(SurveySlip.all)
  with_files(example_survey.replace(slip.from, slip.to), example_pumps, () => {
    expect run_command("s p") == refused("s: {slip.message}")
  })
}

table TableSlip | from: Str       | to: Str               | message: Str {
  no_column     | "min_ph"        | "minph"               | "min_ph: there's no column with this name (no field matches 'minph'), on line 1"
  no_pipe       | "2.85"          | "0"                   | "pipe_m: must be 0.1 to 100, on line 2"
  same_name     | "Direct action" | "Lever with PVC pipe" | "needs at least one pump, and a different name for each"
}

test "a mistake in the pump table is refused" with scenarios {
  slip = each(TableSlip.all)
  with_files(example_survey, example_pumps.replace(slip.from, slip.to), () => {
    expect run_command("s p") == refused("p: {slip.message}")
  })
}

test "a missing file or operand is refused" with scenarios {
  with_files(example_survey, example_pumps, () => {
    expect run_command(each("x p", "s x")) == refused(`"x": no such file or folder`)
    expect run_command("s").exit_code == 2
  })
}
