// These tests run the real main on a simulated machine, with the files in examples/. The helpers
// come first, and then the tests by subject.
import server/scenarios { CommandResult, run_command }
import ./borehole { Borehole, Section }
import ./pumping_test { Rates }
import ./samples { readings }
import ./units { Depth, Minutes }
import ./village { Village }

const example_survey: Str = embed "../examples/survey.json"
const example_pumps: Str = embed "../examples/pumps.csv"

// ---- Running the command ----

// Runs the command with the survey's text in the file "s", and the pump table in "p".
fn run_text(survey: Str, pumps: Str = example_pumps, args: Str = "s p") -> CommandResult {
  var ran: CommandResult? = none
  scenarios.run(main, autostart: false, files: [("s", survey), ("p", pumps)], () => {
    ran = run_command(args)
  })

  ran else panic("the scene always runs")
}

fn run(survey: Survey, pumps: Str = example_pumps, args: Str = "s p") -> CommandResult {
  run_text(json.encode(survey), pumps, args)
}

// ---- Surveys ----

fn example() -> Survey { json.decode<Survey>(example_survey) }

// The example, with these levels at its ten times of pumping, and one reading 240 minutes later.
fn pumped(take rates: Rates, levels: [Depth], recovered_to: Depth) -> Survey {
  var survey = example()
  survey.test.rates_l_min = rates
  for at, edit reading in survey.test.pumping { reading.level_m = levels[at] }
  survey.test.recovery = readings([(240, recovered_to)])
  survey
}

// The example, with these in place of its pumping readings after minute 120.
fn ending_with(late: [(Minutes, Depth)]) -> Survey {
  var survey = example()
  survey.test.pumping = survey.test.pumping.filter(each => each.minute <= 120) + readings(late)
  survey
}

// The example, with a test pump that had to stop after 40 minutes, with the water at 44 m.
fn emptied_at(take rates: Rates) -> Survey {
  minutes: List<Int> = [1, 2, 3, 4, 6, 8, 10, 15, 20, 30, 40]
  var survey = example()
  survey.test.rates_l_min = rates
  survey.test.pumping =
    readings(minutes.map(at => (Minutes.units(100 * at), Depth.units(12_000 + 800 * at))))
  survey.test.recovery = readings([(40, 41), (240, 33)])
  survey
}

// A full test at half the village's rate, which takes the water down to 43.8 m.
fn emptied_slowly() -> Survey {
  levels: List<Depth> = [20, 23.01, 26.02, 29.03, 31.76, 34.77, 37.78, 40.79, 42.55, 43.8]
  pumped([5], levels, recovered_to: 12.5)
}

// The example's text, with this written as the value of `spare_pipes`.
fn example_asking_for(value: Str) -> Text {
  example_survey.replace(`"above_bottom_m": 3`, `"above_bottom_m": 3, "spare_pipes": ` + value)
}

// ---- Pump tables ----

// The rows of the example's pump table.
const pvc = example_pumps.lines()[1]
const galvanised = example_pumps.lines()[2]
const stainless = example_pumps.lines()[3]
const direct_action = example_pumps.lines()[4]

// One of its pipes is too short for the example, and two end in the screen.
const long_pipes = "Long,16,18,0.7,90,45,50,0.6,4,80,250,,"

// A pump table with the example's headings, and these rows.
fn pump_table(rows: [Str]) -> Text { "{example_pumps.lines()[0]}\n{rows.join("\n")}\n" }

// Two of the example's lever pumps, and one that is too slow for its village.
fn levers_and_slow() -> Text {
  pump_table([pvc, galvanised, "Slow,8,3,0.4,60,45,40,0.1,4,90,200,,"])
}

// ---- What to expect ----

// A run that prints this, and exits as its verdict says. Every survey here has the example's acid
// water, so the advice on that is added.
fn report(text: Str) -> CommandResult {
  CommandResult {
    exit_code: if text.starts_with("Verdict: approve\n") { 0 } else { 1 },
    stdout: "{text}\n\nAdvice:\n- ph is 6.2, and should be at least 6.5 and at most 8.5\n",
  }
}

// The report on the example, of which spare pipes only change these two lines.
fn example_report(pvc_line: Str, stainless_line: Str) -> CommandResult {
  report("""
    Verdict: approve

    The village needs 6000 L a day, or 10 L/min.
    At that rate, the water is predicted to fall to 19.202 m.

    Acceptable pumps:
    - Lever with PVC pipe: {pvc_line}
    - Deep lever with stainless pipe: {stainless_line}

    Pumps not accepted:
    - Lever with galvanised pipe: would corrode at pH 6.2; it needs at least 6.5
    - Direct action: needs its intake at 24.4 m, and reaches 15 m
    """)
}

fn refused(message: Str) -> CommandResult {
  CommandResult { exit_code: 2, stderr: "borehole: {message}\n" }
}

// Checks the whole report on a survey that gives no forecast, with `levers_and_slow` for its pumps.
fn expect_reasons(survey: Survey, verdict: Str, reasons: [Str]) {
  levers = if verdict == "retest" {
    "can't be judged until the pumping test is repeated"
  } else {
    "would draw the water below the main inflow"
  }

  expect run(survey, levers_and_slow()) == report("""
    Verdict: {verdict}

    The village needs 6000 L a day, or 10 L/min.

    Reasons:
    - {reasons.join("\n- ")}

    Pumps not accepted:
    - Lever with PVC pipe: {levers}
    - Lever with galvanised pipe: {levers}
    - Lever with galvanised pipe: would corrode at pH 6.2; it needs at least 6.5
    - Slow: gives 8 L/min, less than the village needs
    """)
}

// Checks that the option adds an empty line and this to the usual report, and changes nothing else.
fn expect_capacity(survey: Survey, exit_code: u8, added: Str, pumps: Str = example_pumps) {
  usual = run(survey, pumps)
  expect usual.exit_code == exit_code
  expect run(survey, pumps, "--capacity s p")
    == CommandResult { ..usual, stdout: "{usual.stdout}\n{added}" }
}

// Words that several tests expect.
const too_short = "the test pumped for less than 240 minutes"
const too_slow = "the test pumped 5 L/min, less than the village needs"
const runs_dry = "the water would fall below the main inflow at 35 m"
const went_below = "the test drew the water below the main inflow at 35 m"

const above_rest = "a water level is more than 0.5 m above the rest level; "
  + "check the rest level, and give levels and not drawdowns"

fn rose_at(minute: Int) -> Text {
  "the water rose during pumping at minute {minute}; check the readings and the test pump"
}

// ---- The verdict and the exit code ----

test "the example is approved" with scenarios {
  expected = """
    Verdict: approve

    The village needs 6000 L a day, or 10 L/min.
    At that rate, the water is predicted to fall to 19.202 m.

    Acceptable pumps:
    - Lever with PVC pipe: 8 pipes of 2.85 m, intake at 23.5 m, lowest water 20.668 m, effort 167 N
    - Deep lever with stainless pipe: 8 pipes of 3 m, intake at 24.4 m, lowest water 19.699 m, effort 93 N

    Pumps not accepted:
    - Lever with galvanised pipe: would corrode at pH 6.2; it needs at least 6.5
    - Direct action: needs its intake at 24.4 m, and reaches 15 m

    Advice:
    - ph is 6.2, and should be at least 6.5 and at most 8.5

    """
  expect run_text(example_survey) == CommandResult { stdout: expected }
}

table Setback | from: Str            | to: Str              | verdict: Str {
  short_test  | `"min_minutes": 240` | `"min_minutes": 360` | "retest"
  arsenic     | `"value": 0.002`     | `"value": 0.05`      | "unsuitable"
}

test "any other verdict exits with 1, and gives no installation" with scenarios {
  setback = each(Setback.all)
  ran = run_text(example_survey.replace(setback.from, setback.to))
  expect ran.exit_code == 1 and ran.stdout.starts_with("Verdict: {setback.verdict}\n")
  expect not ran.stdout.contains("Acceptable")
}

// ---- The trend of the pumping ----

test "a plunge in the last fifth of the test sets the trend" with scenarios {
  survey = ending_with([(200, 16.92), (210, 17.7), (220, 18.5), (230, 19.3), (240, 20)])
  expect run(survey) == report("""
    Verdict: unsuitable

    The village needs 6000 L a day, or 10 L/min.
    At that rate, the water is predicted to fall to 47.937 m.

    Reasons:
    - the water would fall below the main inflow at 35 m

    Pumps not accepted:
    - Lever with PVC pipe: would draw the water down to 48.942 m, below the main inflow
    - Lever with galvanised pipe: would draw the water down to 48.951 m, below the main inflow
    - Lever with galvanised pipe: would corrode at pH 6.2; it needs at least 6.5
    - Deep lever with stainless pipe: would draw the water down to 48.58 m, below the main inflow
    - Direct action: would draw the water down to 48.754 m, below the main inflow
    """)
}

test "a dip in the last minutes is spread over the last tenth of the test" with scenarios {
  expect run(ending_with([(180, 16.88), (230, 16.98), (240, 17.3)])) == report("""
    Verdict: approve

    The village needs 6000 L a day, or 10 L/min.
    At that rate, the water is predicted to fall to 23.577 m.

    Acceptable pumps:
    - Lever with PVC pipe: 10 pipes of 2.85 m, intake at 29.2 m, lowest water 24.921 m, effort 203 N
    - Deep lever with stainless pipe: 9 pipes of 3 m, intake at 27.4 m, lowest water 24.079 m, effort 110 N

    Pumps not accepted:
    - Lever with galvanised pipe: would corrode at pH 6.2; it needs at least 6.5
    - Direct action: needs its intake at 27.4 m, and reaches 15 m
    """)
}

test "a slightly shallower last reading doesn't hide a plunge" with scenarios {
  survey = ending_with([(180, 18.5), (210, 20), (240, 22), (245, 21)])
  expect run(survey) == report("""
    Verdict: unsuitable

    The village needs 6000 L a day, or 10 L/min.
    At that rate, the water is predicted to fall to 41.91 m.

    Reasons:
    - the water would fall below the main inflow at 35 m

    Pumps not accepted:
    - Lever with PVC pipe: would draw the water down to 43.779 m, below the main inflow
    - Lever with galvanised pipe: would draw the water down to 43.6 m, below the main inflow
    - Lever with galvanised pipe: would corrode at pH 6.2; it needs at least 6.5
    - Deep lever with stainless pipe: would draw the water down to 42.765 m, below the main inflow
    - Direct action: would draw the water down to 44.008 m, below the main inflow
    """)
}

// ---- Flaws in the test ----

test "an unsteady rate gets a retest, and a missing corrosion result is named too" with scenarios {
  var survey = example()
  survey.test.rates_l_min = [20, 17.99]
  survey.water.results.retain(each => each.test != "chloride_mg_l")
  pumps = pump_table([pvc, stainless])
  expect run(survey, pumps) == report("""
    Verdict: retest

    The village needs 6000 L a day, or 10 L/min.

    Reasons:
    - the test's rate varied by more than 10%

    Pumps not accepted:
    - Lever with PVC pipe: can't be judged until the pumping test is repeated
    - Deep lever with stainless pipe: can't be judged until the pumping test is repeated
    - Deep lever with stainless pipe: needs a result for chloride_mg_l, to judge corrosion
    """)
}

test "a test pump that falters at the end gets a retest" with scenarios {
  survey = ending_with([(180, 18.5), (210, 20), (240, 22), (245, 19)])
  expect run(survey) == report("""
    Verdict: retest

    The village needs 6000 L a day, or 10 L/min.

    Reasons:
    - the water rose during pumping at minute 245; check the readings and the test pump

    Pumps not accepted:
    - Lever with PVC pipe: can't be judged until the pumping test is repeated
    - Lever with galvanised pipe: can't be judged until the pumping test is repeated
    - Lever with galvanised pipe: would corrode at pH 6.2; it needs at least 6.5
    - Deep lever with stainless pipe: can't be judged until the pumping test is repeated
    - Direct action: needs its intake at 18.4 m, and reaches 15 m
    """)
}

test "a pause in pumping doesn't condemn a good borehole" with scenarios {
  expect_reasons(ending_with([(180, 13.9), (240, 17)]), "retest", [rose_at(180)])
}

test "a test pump that broke down doesn't pass for a full test" with scenarios {
  levels: List<Depth> = [14.63, 14.93, 15.23, 15.53, 15.8, 16.1, 12.3, 12.1, 12.05, 12]
  expect_reasons(pumped([20.5, 20, 21], levels, recovered_to: 12), "retest", [rose_at(60)])
}

// The water rises by 1.1 m from minute 8 to minute 15. It stays above the 17 m at the stop, so the
// forecast doesn't change either.
test "a deep reading while the rate is being set is no flaw" with scenarios {
  var survey = example()
  survey.test.pumping[3].level_m = 16.9
  args = each("s p", "--capacity s p")
  expect run(survey, args: args) == run(example(), args: args)
}

test "a rise is one reason, after the test's other flaws and before its speed" with scenarios {
  var survey = ending_with([(180, 13.9), (200, 17), (230, 14)])
  survey.test.rates_l_min = [5]
  survey.test.recovery = []
  expect_reasons(survey, "retest", [
    too_short,
    "the readings don't show whether the water came back in as long as it was pumped",
    rose_at(180),
    too_slow,
  ])
}

// ---- Recovery ----

test "a reading at minute 0 doesn't show that the water came back" with scenarios {
  var survey = example()
  survey.test.recovery = readings([(0, 12)])
  expect run(survey) == report("""
    Verdict: retest

    The village needs 6000 L a day, or 10 L/min.

    Reasons:
    - the readings don't show whether the water came back in as long as it was pumped

    Pumps not accepted:
    - Lever with PVC pipe: can't be judged until the pumping test is repeated
    - Lever with galvanised pipe: can't be judged until the pumping test is repeated
    - Lever with galvanised pipe: would corrode at pH 6.2; it needs at least 6.5
    - Deep lever with stainless pipe: can't be judged until the pumping test is repeated
    - Direct action: needs its intake at 18.4 m, and reaches 15 m
    """)
}

test "a centimetre left of a 4 cm drawdown is no poor recovery" with scenarios {
  levels: List<Depth> = [12.02, 12.02, 12.02, 12.03, 12.03, 12.03, 12.03, 12.04, 12.04, 12.04]
  survey = pumped([20.5, 20, 21], levels, recovered_to: 12.01)
  expect run(survey).stdout.starts_with("Verdict: approve\n")
}

test "water that is 5 cm below rest has come back, and still sets the trend" with scenarios {
  levels: List<Depth> = [12.06, 12.06, 12.07, 12.07, 12.08, 12.08, 12.09, 12.09, 12.1, 12.1]
  expect run(pumped([20.5, 20, 21], levels, recovered_to: 12.05)) == report("""
    Verdict: approve

    The village needs 6000 L a day, or 10 L/min.
    At that rate, the water is predicted to fall to 16.167 m.

    Acceptable pumps:
    - Lever with PVC pipe: 7 pipes of 2.85 m, intake at 20.65 m, lowest water 16.192 m, effort 135 N
    - Deep lever with stainless pipe: 6 pipes of 3 m, intake at 18.4 m, lowest water 16.177 m, effort 74 N

    Pumps not accepted:
    - Lever with galvanised pipe: would corrode at pH 6.2; it needs at least 6.5
    - Direct action: needs its intake at 18.4 m, and reaches 15 m
    """)
}

test "an early surge doesn't hide poor recovery, and still deepens the forecast" with scenarios {
  var survey = example()
  survey.test.recovery = readings([(1, 16.5), (60, 15), (240, 13.8)])
  survey.test.pumping[0].level_m = 21
  expect run(survey) == report("""
    Verdict: unsuitable

    The village needs 6000 L a day, or 10 L/min.
    At that rate, the water is predicted to fall to 24.712 m.

    Reasons:
    - the water regained less than 80% of its drawdown in time

    Pumps not accepted:
    - Lever with galvanised pipe: would corrode at pH 6.2; it needs at least 6.5
    - Direct action: needs its intake at 30.4 m, and reaches 15 m
    """)
}

// ---- A test that went down to the main inflow ----

test "a test may take the water down to the main inflow" with scenarios {
  survey = pumped([60], [18, 24, 34, 35, 35, 35, 35, 35, 35, 35], recovered_to: 11.5)
  expect run(survey) == report("""
    Verdict: approve

    The village needs 6000 L a day, or 10 L/min.
    At that rate, the water is predicted to fall to 19.834 m.

    Acceptable pumps:
    - Lever with PVC pipe: 9 pipes of 2.85 m, intake at 26.35 m, lowest water 22.134 m, effort 181 N
    - Deep lever with stainless pipe: 8 pipes of 3 m, intake at 24.4 m, lowest water 20.6 m, effort 96 N

    Pumps not accepted:
    - Lever with galvanised pipe: would corrode at pH 6.2; it needs at least 6.5
    - Direct action: needs its intake at 27.4 m, and reaches 15 m
    """)
}

test "a hole that the test pump emptied gets a retest, though its rate looks steady"
    with scenarios {
  survey = pumped([60], [18, 24, 34, 45, 45, 45, 45, 45, 45, 45], recovered_to: 15)
  expect run(survey) == report("""
    Verdict: retest

    The village needs 6000 L a day, or 10 L/min.
    At that rate, the water is predicted to fall to 23.84 m.

    Reasons:
    - the test drew the water below the main inflow at 35 m

    Pumps not accepted:
    - Lever with galvanised pipe: would corrode at pH 6.2; it needs at least 6.5
    - Direct action: needs its intake at 30.4 m, and reaches 15 m
    """)
}

// ---- A flawed test that shows the borehole running dry ----

test "a hole that was emptied at the village's rate is unsuitable" with scenarios {
  expect_reasons(emptied_at([10]), "unsuitable", [too_short, runs_dry])
}

test "a hole that was emptied at the slowest pump's rate is unsuitable" with scenarios {
  var survey = emptied_at([12])
  survey.village.people = 100
  expect run(survey) == report("""
    Verdict: unsuitable

    The village needs 2700 L a day, or 4.5 L/min.

    Reasons:
    - the test pumped for less than 240 minutes
    - the test drew the water below the main inflow at 35 m

    Pumps not accepted:
    - Lever with PVC pipe: would draw the water below the main inflow
    - Lever with galvanised pipe: would draw the water below the main inflow
    - Lever with galvanised pipe: would corrode at pH 6.2; it needs at least 6.5
    - Deep lever with stainless pipe: would draw the water below the main inflow
    - Direct action: would draw the water below the main inflow
    """)
}

test "a hole that was emptied by a much faster pump gets a retest" with scenarios {
  expect_reasons(emptied_at([30]), "retest", [too_short, went_below])
}

// At 10 of the 16 L/min, the drawdown of 32 m would be 20 m.
test "water that would be exactly at the inflow only rules out the faster pumps" with scenarios {
  var survey = emptied_at([15, 16])
  survey.dry_season.drop_m = 3
  expect_reasons(survey, "unsuitable", [too_short, went_below])

  gentle = example_pumps.replace("PVC pipe,16,", "PVC pipe,10,")
  expect run(survey, gentle).stdout.starts_with("Verdict: retest\n")
}

test "water that would be a millimetre below the inflow is unsuitable" with scenarios {
  var survey = emptied_at([15, 16])
  survey.dry_season.drop_m = 3.001
  expect_reasons(survey, "unsuitable", [too_short, runs_dry])
}

test "the season alone can dry a hole that has no readings" with scenarios {
  var survey = example()
  survey.test.pumping = []
  survey.test.recovery = []
  survey.dry_season.drop_m = 24
  expect_reasons(survey, "unsuitable", [
    too_short,
    "the test has fewer than 10 pumping readings",
    "the test has no reading from half to four fifths of the way through",
    "the level never fell during the test; check the dipper, or pump faster",
    "the readings don't show whether the water came back in as long as it was pumped",
    runs_dry,
  ])
}

// ---- A test that is too slow for the village ----

test "a hole that was emptied at half the village's rate is unsuitable" with scenarios {
  expect_reasons(emptied_slowly(), "unsuitable", [too_slow, runs_dry])
}

test "running dry comes after the test's reasons, and before the water's" with scenarios {
  var survey = emptied_slowly()
  survey.water.results[0].value = 5
  bacteria =
    "e_coli_per_100_ml is 5, and should be at most 0; treat the borehole and sample it again"
  expect_reasons(survey, "unsuitable", [too_slow, runs_dry, bacteria])
}

// At 12 L/min, the test is fast enough for 304 people.
test "a borehole that runs dry for 300 people does so for 310" with scenarios {
  var survey = example()
  survey.test.rates_l_min = [12]
  survey.dry_season.drop_m = 17.5
  survey.village.people = 300
  pumps = example_pumps.replace("4,80,250", "4,80,400")
  expect run(survey, pumps).stdout.starts_with("Verdict: unsuitable\n")

  survey.village.people = 310
  expect run(survey, pumps) == report("""
    Verdict: unsuitable

    The village needs 7320 L a day, or 12.2 L/min.

    Reasons:
    - the test pumped 12 L/min, less than the village needs
    - the water would fall below the main inflow at 35 m

    Pumps not accepted:
    - Lever with PVC pipe: would draw the water below the main inflow
    - Lever with galvanised pipe: would draw the water below the main inflow
    - Lever with galvanised pipe: would corrode at pH 6.2; it needs at least 6.5
    - Deep lever with stainless pipe: gives 12 L/min, less than the village needs
    - Direct action: would draw the water below the main inflow
    """)
}

// Scaled up to the village's rate, the drawdown of 15 m would take the water to 46 m, and running
// dry would be a reason. At the test's own rate it only falls to 33.819 m. That still leaves no
// pump for a retest: the PVC pump has to hang below the screen and is too heavy there, the
// galvanised one corrodes, and the third is too slow.
test "a slow test's drawdown isn't scaled up" with scenarios {
  levels: List<Depth> = [22.24, 22.84, 23.44, 24.05, 24.59, 25.19, 25.8, 26.4, 26.75, 27]
  survey = pumped([5], levels, recovered_to: 12.5)
  expect run(survey, levers_and_slow()) == report("""
    Verdict: unsuitable

    The village needs 6000 L a day, or 10 L/min.

    Reasons:
    - the test pumped 5 L/min, less than the village needs

    Pumps not accepted:
    - Lever with PVC pipe: takes 283 N on the handle, and its limit is 250 N
    - Lever with galvanised pipe: can't be judged until the pumping test is repeated
    - Lever with galvanised pipe: would corrode at pH 6.2; it needs at least 6.5
    - Slow: gives 8 L/min, less than the village needs
    """)
}

test "after a slow test, pumps are tried at the level that its own rate leads to" with scenarios {
  var survey = example()
  survey.test.rates_l_min = [12]
  survey.dry_season.drop_m = 15
  survey.village.people = 310
  expect run(survey) == report("""
    Verdict: unsuitable

    The village needs 7320 L a day, or 12.2 L/min.

    Reasons:
    - the test pumped 12 L/min, less than the village needs

    Pumps not accepted:
    - Lever with PVC pipe: takes 280 N on the handle, and its limit is 250 N
    - Lever with galvanised pipe: can't be judged until the pumping test is repeated
    - Lever with galvanised pipe: would corrode at pH 6.2; it needs at least 6.5
    - Deep lever with stainless pipe: gives 12 L/min, less than the village needs
    - Direct action: needs its intake at 42.4 m, and reaches 15 m
    """)
}

test "after a slow test, a pump with no room quotes the level at the test's own rate"
    with scenarios {
  var survey = example()
  survey.test.rates_l_min = [9]
  pumps = pump_table([pvc, long_pipes])
  expect run(survey, pumps) == report("""
    Verdict: retest

    The village needs 6000 L a day, or 10 L/min.

    Reasons:
    - the test pumped 9 L/min, less than the village needs

    Pumps not accepted:
    - Lever with PVC pipe: can't be judged until the pumping test is repeated
    - Long: no whole number of pipes fits below water at 22.404 m, clear of the screens and the bottom
    """)
}

// ---- Pumps that are turned down ----

test "no crew is sent back for a pump that can't reach the water" with scenarios {
  var survey = example()
  survey.test.rates_l_min = [17]
  expect run(survey, pump_table([direct_action])) == report("""
    Verdict: unsuitable

    The village needs 6000 L a day, or 10 L/min.
    At that rate, the water is predicted to fall to 19.768 m.

    Pumps not accepted:
    - Direct action: needs its intake at 24.4 m, and reaches 15 m
    """)
}

// The first two names differ only by a space inside "Mk 2", which makes them two pumps.
test "salt, width and long pipes each rule a pump out, and one pipe may be enough" with scenarios {
  var survey = example()
  survey.water.results[5].value = 501
  pumps = pump_table([
    "India Mk 2,16,23,0.7,90,45,50,0.6,4,80,250,,",
    "India Mk2,12,3,0.4,85,80,50,0.9,8,80,250,5,500",
    "Wide,16,2.85,0.7,103,45,50,0.6,4,80,250,,",
    long_pipes,
  ])

  expect run(survey, pumps) == report("""
    Verdict: approve

    The village needs 6000 L a day, or 10 L/min.
    At that rate, the water is predicted to fall to 19.202 m.

    Acceptable pumps:
    - India Mk 2: 1 pipe of 23 m, intake at 23.7 m, lowest water 20.668 m, effort 167 N

    Pumps not accepted:
    - India Mk2: would corrode in 501 mg/L of chloride; its limit is 500
    - Wide: is too wide to go down to 23.5 m
    - Long: no whole number of pipes fits below water at 20.668 m, clear of the screens and the bottom
    """)
}

// ---- Spare pipes ----

test "a line gives all the pipes, with the spare ones in brackets" with scenarios {
  expect run_text(example_asking_for("1")) == example_report(
    "9 pipes of 2.85 m (1 spare), intake at 26.35 m, lowest water 20.668 m, effort 172 N",
    "9 pipes of 3 m (1 spare), intake at 27.4 m, lowest water 19.699 m, effort 97 N",
  )
}

test "asking for 0 spare pipes is the same as leaving them out" with scenarios {
  expect run_text(example_asking_for("0")) == example_report(
    "8 pipes of 2.85 m, intake at 23.5 m, lowest water 20.668 m, effort 167 N",
    "8 pipes of 3 m, intake at 24.4 m, lowest water 19.699 m, effort 93 N",
  )
}

test "spare pipes put no pump in the screen or on the bottom" with scenarios {
  expect run_text(example_asking_for("3")) == example_report(
    "11 pipes of 2.85 m (3 spare), intake at 32.05 m, lowest water 20.668 m, effort 183 N",
    "10 pipes of 3 m (2 spare of 3 asked for), intake at 30.4 m, lowest water 19.699 m, effort 101 N",
  )

  expect run_text(example_asking_for("10")) == example_report(
    "15 pipes of 2.85 m (7 spare of 10 asked for), intake at 43.45 m, lowest water 20.668 m, effort 204 N",
    "14 pipes of 3 m (6 spare of 10 asked for), intake at 42.4 m, lowest water 19.699 m, effort 118 N",
  )
}

test "a line says how many spare pipes were asked for if it has fewer" with scenarios {
  var survey = example()
  survey.clearances.spare_pipes = 2
  survey.borehole.casing = [
    Section { from_m: 0, to_m: 27, lining: :plain, inner_diameter_mm: 103 },
    Section { from_m: 27, to_m: 42, lining: :screen, inner_diameter_mm: 103 },
    Section { from_m: 42, to_m: 43, lining: :plain, inner_diameter_mm: 103 },
  ]

  expect run(survey) == report("""
    Verdict: approve

    The village needs 6000 L a day, or 10 L/min.
    At that rate, the water is predicted to fall to 19.202 m.

    Acceptable pumps:
    - Lever with PVC pipe: 9 pipes of 2.85 m (1 spare of 2 asked for), intake at 26.35 m, lowest water 20.668 m, effort 172 N
    - Deep lever with stainless pipe: 8 pipes of 3 m (0 spare of 2 asked for), intake at 24.4 m, lowest water 19.699 m, effort 93 N

    Pumps not accepted:
    - Lever with galvanised pipe: would corrode at pH 6.2; it needs at least 6.5
    - Direct action: needs its intake at 24.4 m, and reaches 15 m
    """)

  expect_capacity(survey, 0, """
    Capacity: 413 people
    The borehole alone would allow 522 people (with 523: the test pumped 20 L/min, less than the village needs).

    Capacity of each pump:
    - Lever with PVC pipe: 413 people, 9 pipes of 2.85 m (1 spare of 2 asked for), intake at 26.35 m, lowest water 21.122 m, effort 175 N (with 414: gives 16 L/min, less than the village needs)
    - Deep lever with stainless pipe: 304 people, 8 pipes of 3 m (0 spare of 2 asked for), intake at 24.4 m, lowest water 19.842 m, effort 93 N (with 305: gives 12 L/min, less than the village needs)
    - Lever with galvanised pipe: nobody (with 1: would corrode at pH 6.2; it needs at least 6.5)
    - Direct action: nobody (with 1: needs its intake at 24.4 m, and reaches 15 m)

    """)
}

test "a pump with no room for a spare pipe is still accepted, and says so" with scenarios {
  short = example_pumps.replace("0.7,90,45,", "0.7,90,26,")
  expect run_text(example_asking_for("1"), short).stdout.contains(
    "- Lever with PVC pipe: 8 pipes of 2.85 m (0 spare of 1 asked for), intake at 23.5 m, lowest water 20.668 m, effort 167 N\n"
  )
}

test "a pump that needs one pipe may have more spare ones" with scenarios {
  var survey = example()
  survey.clearances.spare_pipes = 3
  survey.clearances.below_water_m = 0.5
  survey.dry_season.drop_m = 0.5
  levels: List<Depth> = [1.526, 1.586, 1.646, 1.706, 1.76, 1.82, 1.88, 1.94, 1.976, 2]
  survey.test.rest_level_m = 1
  for at, level in levels { survey.test.pumping[at].level_m = level }
  survey.test.recovery = readings([(1, 1.474), (10, 1.278), (60, 1.138)])
  expect run(survey) == report("""
    Verdict: approve

    The village needs 6000 L a day, or 10 L/min.
    At that rate, the water is predicted to fall to 2.141 m.

    Acceptable pumps:
    - Lever with PVC pipe: 4 pipes of 2.85 m (3 spare), intake at 12.1 m, lowest water 2.434 m, effort 36 N
    - Deep lever with stainless pipe: 4 pipes of 3 m (3 spare), intake at 12.4 m, lowest water 2.24 m, effort 24 N
    - Direct action: 4 pipes of 3 m (3 spare), intake at 12.4 m, lowest water 2.529 m, effort 48 N

    Pumps not accepted:
    - Lever with galvanised pipe: would corrode at pH 6.2; it needs at least 6.5
    """)
}

test "a deep borehole takes all 10 spare pipes" with scenarios {
  var survey = example()
  survey.clearances.spare_pipes = 10
  survey.borehole = Borehole {
    casing: [
      Section { from_m: 0, to_m: 63, lining: :plain, inner_diameter_mm: 103 },
      Section { from_m: 63, to_m: 72, lining: :screen, inner_diameter_mm: 103 },
      Section { from_m: 72, to_m: 78, lining: :plain, inner_diameter_mm: 103 },
    ],
    main_inflow_m: 65,
  }

  expect run(survey, pump_table([stainless, direct_action])) == report("""
    Verdict: approve

    The village needs 6000 L a day, or 10 L/min.
    At that rate, the water is predicted to fall to 19.202 m.

    Acceptable pumps:
    - Deep lever with stainless pipe: 18 pipes of 3 m (10 spare), intake at 54.4 m, lowest water 19.699 m, effort 134 N

    Pumps not accepted:
    - Direct action: needs its intake at 24.4 m, and reaches 15 m
    """)
}

test "spare pipes change nothing in a retest" with scenarios {
  var survey = example()
  survey.clearances.spare_pipes = 2
  survey.water.results.retain(each => each.test != "arsenic_mg_l")
  expect run(survey) == report("""
    Verdict: retest

    The village needs 6000 L a day, or 10 L/min.
    At that rate, the water is predicted to fall to 19.202 m.

    Reasons:
    - there is no result for arsenic_mg_l

    Pumps not accepted:
    - Lever with galvanised pipe: would corrode at pH 6.2; it needs at least 6.5
    - Direct action: needs its intake at 24.4 m, and reaches 15 m
    """)
}

test "the installations under --capacity get their spare pipes" with scenarios {
  var survey = example()
  survey.clearances.spare_pipes = 2
  survey.village.people = 450
  expect run(survey) == report("""
    Verdict: unsuitable

    The village needs 10400 L a day, or 17.34 L/min.
    At that rate, the water is predicted to fall to 21.553 m.

    Pumps not accepted:
    - Lever with PVC pipe: gives 16 L/min, less than the village needs
    - Lever with galvanised pipe: gives 15 L/min, less than the village needs
    - Lever with galvanised pipe: would corrode at pH 6.2; it needs at least 6.5
    - Deep lever with stainless pipe: gives 12 L/min, less than the village needs
    - Direct action: needs its intake at 24.4 m, and reaches 15 m
    """)

  expect_capacity(survey, 1, """
    Capacity: 413 people
    The borehole alone would allow 522 people (with 523: the test pumped 20 L/min, less than the village needs).
    The whole village could be served by pumping 10.9 hours a day.

    Capacity of each pump:
    - Lever with PVC pipe: 413 people, 10 pipes of 2.85 m (2 spare), intake at 29.2 m, lowest water 21.122 m, effort 180 N (with 414: gives 16 L/min, less than the village needs)
    - Deep lever with stainless pipe: 304 people, 10 pipes of 3 m (2 spare), intake at 30.4 m, lowest water 19.842 m, effort 102 N (with 305: gives 12 L/min, less than the village needs)
    - Lever with galvanised pipe: nobody (with 1: would corrode at pH 6.2; it needs at least 6.5)
    - Direct action: nobody (with 1: needs its intake at 24.4 m, and reaches 15 m)

    """)
}

// ---- Capacity ----

test "after an approval, the capacity shows how far the village may grow" with scenarios {
  expect_capacity(example(), 0, """
    Capacity: 413 people
    The borehole alone would allow 522 people (with 523: the test pumped 20 L/min, less than the village needs).

    Capacity of each pump:
    - Lever with PVC pipe: 413 people, 8 pipes of 2.85 m, intake at 23.5 m, lowest water 21.122 m, effort 170 N (with 414: gives 16 L/min, less than the village needs)
    - Deep lever with stainless pipe: 304 people, 8 pipes of 3 m, intake at 24.4 m, lowest water 19.842 m, effort 93 N (with 305: gives 12 L/min, less than the village needs)
    - Lever with galvanised pipe: nobody (with 1: would corrode at pH 6.2; it needs at least 6.5)
    - Direct action: nobody (with 1: needs its intake at 24.4 m, and reaches 15 m)

    """)
}

test "a village that is too large is told how many could be served, and how" with scenarios {
  var survey = example()
  survey.village.people = 450
  expect_capacity(survey, 1, """
    Capacity: 413 people
    The borehole alone would allow 522 people (with 523: the test pumped 20 L/min, less than the village needs).
    The whole village could be served by pumping 10.9 hours a day.

    Capacity of each pump:
    - Lever with PVC pipe: 413 people, 8 pipes of 2.85 m, intake at 23.5 m, lowest water 21.122 m, effort 170 N (with 414: gives 16 L/min, less than the village needs)
    - Deep lever with stainless pipe: 304 people, 8 pipes of 3 m, intake at 24.4 m, lowest water 19.842 m, effort 93 N (with 305: gives 12 L/min, less than the village needs)
    - Lever with galvanised pipe: nobody (with 1: would corrode at pH 6.2; it needs at least 6.5)
    - Direct action: nobody (with 1: needs its intake at 24.4 m, and reaches 15 m)

    """)
}

test "a whole village may be served by pumping 1 hour" with scenarios {
  var survey = example()
  survey.village = Village { people: 40, litres_per_person: 24, pumping_hours: 0.5 }
  pumps = pump_table([pvc])
  expect run(survey, pumps) == report("""
    Verdict: unsuitable

    The village needs 960 L a day, or 32 L/min.

    Reasons:
    - the test pumped 20 L/min, less than the village needs

    Pumps not accepted:
    - Lever with PVC pipe: gives 16 L/min, less than the village needs
    """)

  added = """
    Capacity: 20 people
    The borehole alone would allow 25 people (with 26: the test pumped 20 L/min, less than the village needs).
    The whole village could be served by pumping 1 hour a day.

    Capacity of each pump:
    - Lever with PVC pipe: 20 people, 8 pipes of 2.85 m, intake at 23.5 m, lowest water 20.043 m, effort 163 N (with 21: gives 16 L/min, less than the village needs)

    """
  expect_capacity(survey, 1, added, pumps)
}

test "longer hours don't help where the pumps draw the water too low" with scenarios {
  var survey = example()
  survey.dry_season.drop_m = 19.5
  pumps = pump_table([pvc.replace(",250,", ",300,"), stainless])
  expect_capacity(
    survey,
    1,
    """
      Capacity: 181 people
      The borehole alone would allow 275 people (with 276: the water would fall below the main inflow at 35 m).
      Longer hours wouldn't serve the whole village.

      Capacity of each pump:
      - Deep lever with stainless pipe: 181 people, 14 pipes of 3 m, intake at 42.4 m, lowest water 34.998 m, effort 164 N (with 182: would draw the water down to 35.001 m, below the main inflow)
      - Lever with PVC pipe: nobody (with 1: would draw the water down to 35.547 m, below the main inflow)

      """,
    pumps,
  )
}

test "a test that is too slow for the village still counts for fewer people" with scenarios {
  var survey = example()
  survey.village.people = 400
  survey.test.rates_l_min = [13]
  expect run(survey) == report("""
    Verdict: retest

    The village needs 9300 L a day, or 15.5 L/min.

    Reasons:
    - the test pumped 13 L/min, less than the village needs

    Pumps not accepted:
    - Lever with PVC pipe: can't be judged until the pumping test is repeated
    - Lever with galvanised pipe: gives 15 L/min, less than the village needs
    - Lever with galvanised pipe: would corrode at pH 6.2; it needs at least 6.5
    - Deep lever with stainless pipe: gives 12 L/min, less than the village needs
    - Direct action: needs its intake at 27.4 m, and reaches 15 m
    """)

  expect_capacity(survey, 1, """
    Capacity: 304 people
    The borehole alone would allow 331 people (with 332: the test pumped 13 L/min, less than the village needs).
    The whole village could be served by pumping 13 hours a day.

    Capacity of each pump:
    - Deep lever with stainless pipe: 304 people, 8 pipes of 3 m, intake at 24.4 m, lowest water 21.91 m, effort 100 N (with 305: gives 12 L/min, less than the village needs)
    - Lever with PVC pipe: nobody (with 1: draws 16 L/min, but the test only pumped 13)
    - Lever with galvanised pipe: nobody (with 1: draws 15 L/min, but the test only pumped 13)
    - Direct action: nobody (with 1: needs its intake at 21.4 m, and reaches 15 m)

    """)
}

test "the borehole's own capacity shows that a better pump would help" with scenarios {
  expect_capacity(
    example(),
    1,
    """
      Capacity: nobody
      The borehole alone would allow 522 people (with 523: the test pumped 20 L/min, less than the village needs).
      Longer hours wouldn't serve the whole village.

      Capacity of each pump:
      - Direct action: nobody (with 1: needs its intake at 24.4 m, and reaches 15 m)

      """,
    pumps: pump_table([direct_action]),
  )
}

test "the borehole's brackets give the first of two reasons" with scenarios {
  var survey = example()
  survey.dry_season.drop_m = 17
  survey.village.people = 1
  survey.village.litres_per_person = 7000
  pumps = pump_table([pvc.replace(",250,", ",400,")])
  expect run(survey, pumps) == report("""
    Verdict: approve

    The village needs 7500 L a day, or 12.5 L/min.
    At that rate, the water is predicted to fall to 33.003 m.

    Acceptable pumps:
    - Lever with PVC pipe: 15 pipes of 2.85 m, intake at 43.45 m, lowest water 33.868 m, effort 283 N
    """)

  added = """
    Capacity: 1 person
    The borehole alone would allow 1 person (with 2: the test pumped 20 L/min, less than the village needs).

    Capacity of each pump:
    - Lever with PVC pipe: 1 person, 15 pipes of 2.85 m, intake at 43.45 m, lowest water 33.868 m, effort 283 N (with 2: gives 16 L/min, less than the village needs)

    """
  expect_capacity(survey, 0, added, pumps)

  survey.village.people = 2
  expect run(survey, pumps).stdout.contains("less than the village needs\n- {runs_dry}\n")
}

test "other litres stay as they are, and may leave water for one person" with scenarios {
  var survey = example()
  survey.village.people = 10
  survey.village.other_litres = 9570
  pumps = pump_table([stainless, pvc, "Another lever,16,3,0.7,90,45,50,0.6,4,80,250,,"])
  expect_capacity(
    survey,
    1,
    """
      Capacity: 1 person
      The borehole alone would allow 110 people (with 111: the test pumped 20 L/min, less than the village needs).
      The whole village could be served by pumping 10.2 hours a day.

      Capacity of each pump:
      - Lever with PVC pipe: 1 person, 8 pipes of 2.85 m, intake at 23.5 m, lowest water 21.123 m, effort 170 N (with 2: gives 16 L/min, less than the village needs)
      - Another lever: 1 person, 8 pipes of 3 m, intake at 24.7 m, lowest water 21.123 m, effort 172 N (with 2: gives 16 L/min, less than the village needs)
      - Deep lever with stainless pipe: nobody (with 1: gives 12 L/min, less than the village needs)

      """,
    pumps,
  )
}

test "a count stops at a million people, and then has no brackets" with scenarios {
  var survey = example()
  survey.test.rates_l_min = [200]
  survey.village = Village { people: 250, litres_per_person: 0.1, pumping_hours: 10 }
  pumps = pump_table([pvc, "Fast,200,3,0.4,85,80,50,0.9,8,80,250,,"])
  expect run(survey, pumps) == report("""
    Verdict: approve

    The village needs 25 L a day, or 0.05 L/min.
    At that rate, the water is predicted to fall to 16.002 m.

    Acceptable pumps:
    - Lever with PVC pipe: 7 pipes of 2.85 m, intake at 20.65 m, lowest water 16.401 m, effort 136 N
    - Fast: 8 pipes of 3 m, intake at 24.4 m, lowest water 21.001 m, effort 97 N
    """)

  added = """
    Capacity: 1000000 people
    The borehole alone would allow 1000000 people.

    Capacity of each pump:
    - Fast: 1000000 people, 8 pipes of 3 m, intake at 24.4 m, lowest water 22.164 m, effort 100 N
    - Lever with PVC pipe: 96000 people, 7 pipes of 2.85 m, intake at 20.65 m, lowest water 16.513 m, effort 137 N (with 96001: gives 16 L/min, less than the village needs)

    """
  expect_capacity(survey, 0, added, pumps)
}

test "a missing water result leaves the capacity unknown" with scenarios {
  var survey = example()
  survey.water.results.retain(each => each.test != "arsenic_mg_l")
  expect_capacity(
    survey,
    1,
    "Capacity: unknown until a retest (with 1: there is no result for arsenic_mg_l)\n",
  )
}

test "unsafe water serves nobody" with scenarios {
  var survey = example()
  survey.water.results[2].value = 3
  expect_capacity(
    survey,
    1,
    "Capacity: nobody (with 1: fluoride_mg_l is 3, and should be at most 1.5)\n",
  )
}

test "the capacity names the first reason, though it is curable and the next isn't" with scenarios {
  var survey = example()
  survey.test.rates_l_min = [20]
  survey.water.results[0].value = 5
  survey.water.results[1].value = 0.5
  pumps = pump_table([pvc])
  expect run(survey, pumps) == report("""
    Verdict: unsuitable

    The village needs 6000 L a day, or 10 L/min.
    At that rate, the water is predicted to fall to 19.202 m.

    Reasons:
    - e_coli_per_100_ml is 5, and should be at most 0; treat the borehole and sample it again
    - arsenic_mg_l is 0.5, and should be at most 0.01
    """)

  added = """
    Capacity: nobody (with 1: e_coli_per_100_ml is 5, and should be at most 0; treat the borehole and sample it again)

    """
  expect_capacity(survey, 1, added, pumps)
}

// ---- Reading the survey ----

table SurveySlip | from: Str            | to: Str               | message: Str {
  misspelled     | "other_litres"       | "other_liters"        | `"village": line 38: other_liters isn't allowed here. Did you mean other_litres?`
  no_margin      | `"below_water_m": 2` | `"below_water_m": 0`  | `"clearances.below_water_m": must be more than 0 and at most 2000`
  rising         | `"drop_m": 4`        | `"drop_m": -4`        | `"dry_season.drop_m": must be 0 to 2000`
  too_deep       | "16.88"              | "168.8"               | "a water level is below the bottom of the borehole"
  deep_rest      | `"rest_level_m": 12` | `"rest_level_m": 120` | "a water level is below the bottom of the borehole"
  deep_recovery  | "13.39"              | "133.9"               | "a water level is below the bottom of the borehole"
  no_rate        | "20.5, 20, 21"       | ""                    | `"test.rates_l_min": needs at least one rate`
  zero_rate      | "20.5"               | "0"                   | `"test.rates_l_min[0]": must be more than 0 and at most 10000`
  no_value       | "0.002"              | "null"                | `"water.results[1].value": is null`
}

test "a mistake in the survey is refused" with scenarios {
  slip = each(SurveySlip.all)
  expect run_text(example_survey.replace(slip.from, slip.to)) == refused("s: {slip.message}")
}

test "bad input is refused in the same way with --capacity" with scenarios {
  slip = each(SurveySlip.all)
  expect run_text(example_survey.replace(slip.from, slip.to), args: "--capacity s p")
    == refused("s: {slip.message}")
}

test "a poor recovery can't pass by being entered as drawdowns" with scenarios {
  var survey = example()
  survey.test.recovery = readings([(10, 16.9), (60, 16.5), (240, 16)])
  levels = json.encode(survey)
  expect run_text(levels).stdout.starts_with("Verdict: unsuitable\n")

  drawdowns = levels.replace("16.900", "4.9").replace("16.500", "4.5").replace("16.000", "4")
  expect run_text(drawdowns) == refused("s: {above_rest}")
}

test "a pumping reading that is too far above the rest level is refused" with scenarios {
  expect run_text(example_survey.replace("14.63", "11.499")) == refused("s: {above_rest}")
}

table SpareSlip | value: Str | message: Str {
  too_many      | "11"       | "must be 0 to 10"
  negative      | "-1"       | "must be 0 to 10"
  fraction      | "1.5"      | "must be a whole number"
  quoted        | `"1"`      | "must be a whole number"
  yes           | "true"     | "must be a whole number"
  no_value      | "null"     | "is null"
}

test "any other value for spare_pipes is refused by name" with scenarios {
  slip = each(SpareSlip.all)
  expect run_text(example_asking_for(slip.value))
    == refused("s: \"clearances.spare_pipes\": {slip.message}")
}

// ---- Reading the pump table ----

table TableSlip | from: Str       | to: Str               | message: Str {
  no_column     | "min_ph"        | "minph"               | "min_ph: there's no column with this name (no field matches 'minph'), on line 1"
  no_pipe       | "2.85"          | "0"                   | "pipe_m: must be 0.1 to 100, on line 2"
  long_pipe     | "2.85"          | "100.001"             | "pipe_m: must be 0.1 to 100, on line 2"
  no_lever      | "0.6,4,80"      | "0.6,0,80"            | "lever_ratio: must be 0.01 to 100, on line 2"
  free_work     | "0.6,4,80"      | "0.6,4,101"           | "efficiency_percent: must be 1 to 100, on line 2"
  buoyant_rods  | "0.6,4,80"      | "-0.6,4,80"           | "rod_kg_per_m: must be 0 to 100, on line 2"
  no_effort     | "80,250"        | "80,0"                | "max_effort_n: must be 1 to 100000, on line 2"
  no_name       | "Direct action" | " "                   | "name: can't be blank, on line 5"
  same_name     | "Direct action" | "Lever with PVC pipe" | "needs at least one pump, and a different name for each"
}

test "a mistake in the pump table is refused" with scenarios {
  slip = each(TableSlip.all)
  expect run_text(example_survey, example_pumps.replace(slip.from, slip.to))
    == refused("p: {slip.message}")
}

test "two names that differ only in case, or in the spaces between words, are refused"
    with scenarios {
  pumps = pump_table([
    "India Mk 2,16,2.85,0.7,90,45,50,0.6,4,80,250,,",
    "india  MK 2,12,3,0.4,85,80,50,0.9,8,80,250,5,500",
  ])

  expect run(example(), pumps)
    == refused("p: needs at least one pump, and a different name for each")
}

test "extra columns, and spaces around a cell, change nothing" with scenarios {
  padded = example_pumps.lines().map(line => line.replace(",", " , ") + ",price\n").join("")
  expect run_text(example_survey, padded) == run_text(example_survey)
}

// ---- The command line ----

test "a missing file or operand is refused" with scenarios {
  expect run_text(example_survey, args: each("x p", "s x"))
    == refused(`"x": no such file or folder`)
  expect run_text(example_survey, args: "s").exit_code == 2
}

test "--help explains --capacity" with scenarios {
  help = run_text(example_survey, args: "--help").stdout
  expect help.lines().any(line => line.contains("--capacity") and line.contains("how many people"))
}
