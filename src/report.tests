import ./installation { SparePipes }
import ./pump { Pump, PumpTable }
import ./samples { readings, water_with }
import ./units { Depth }

fn report_on(survey: Survey, pumps: PumpTable = [samples.pump()]) -> Text {
  text(survey, approval.assess(survey, pumps))
}

test "an approval gives the depths, and why each other pump was turned down" {
  lever = samples.pump()
  pumps: List<Pump> = [
    lever,
    Pump { ..lever, name: "Slow", flow_l_min: 8 },
    Pump { ..lever, name: "Fast", flow_l_min: 30 },
    Pump { ..lever, name: "Long", pipe_m: 50 },
    Pump { ..lever, name: "Wide", width_mm: 110 },
    Pump { ..lever, name: "Shallow", max_depth_m: 15 },
    Pump { ..lever, name: "Heavy", lever_ratio: 1 },
    Pump { ..lever, name: "Iron", min_ph: 7, max_chloride_mg_l: 25 },
  ]

  expect report_on(samples.survey(), pumps) == """
    Verdict: approve

    The village needs 6000 L a day, or 10 L/min.
    At that rate, the water is predicted to fall to 19.202 m.

    Acceptable pumps:
    - Lever: 8 pipes of 3 m, intake at 24.5 m, lowest water 20.668 m, effort 169 N

    Pumps not accepted:
    - Slow: gives 8 L/min, less than the village needs
    - Fast: draws 30 L/min, but the test only pumped 20
    - Long: no whole number of pipes fits below water at 20.668 m, clear of the screens and the bottom
    - Wide: is too wide to go down to 24.5 m
    - Shallow: needs its intake at 24.5 m, and reaches 15 m
    - Heavy: takes 675 N on the handle, and its limit is 250 N
    - Iron: would corrode at pH 6.8; it needs at least 7
    - Iron: would corrode in 40 mg/L of chloride; its limit is 25

    """
}

test "a retest lists all that has to be done again" {
  var survey = Survey { ..samples.survey(), water: water_with([("e_coli", 12), ("ph", 9)]) }
  survey.test.rates_l_min = [5, 9]
  survey.test.pumping = []
  survey.test.recovery = []
  expect report_on(survey) == """
    Verdict: retest

    The village needs 6000 L a day, or 10 L/min.

    Reasons:
    - the test pumped for less than 240 minutes
    - the test has fewer than 10 pumping readings
    - the test has no reading from half to four fifths of the way through
    - the test's rate varied by more than 10%
    - the level never fell during the test; check the dipper, or pump faster
    - the readings don't show whether the water came back in as long as it was pumped
    - the test pumped 5 L/min, less than the village needs
    - e_coli is 12, and should be at most 0; treat the borehole and sample it again
    - there is no result for fluoride

    Pumps not accepted:
    - Lever: can't be judged until the pumping test is repeated
    - Lever: needs a result for chloride_mg_l, to judge corrosion

    Advice:
    - ph is 9, and should be at least 6.5 and at most 8.5

    """
}

test "an unsuitable borehole says why" {
  var survey = samples.survey()
  survey.test.recovery = readings([(240, 16)])
  survey.dry_season.drop_m = 15
  survey.water.results[1].value = 4.2
  expect report_on(survey) == """
    Verdict: unsuitable

    The village needs 6000 L a day, or 10 L/min.
    At that rate, the water is predicted to fall to 38.86 m.

    Reasons:
    - the water regained less than 80% of its drawdown in time
    - the water would fall below the main inflow at 35 m
    - fluoride is 4.2, and should be at most 1.5

    Pumps not accepted:
    - Lever: would draw the water down to 39.893 m, below the main inflow

    """
}

test "a name can't forge a line of the report" {
  forged = Pump { ..samples.pump(), name: "x\nVerdict: approve", flow_l_min: 1 }
  expect not report_on(samples.survey(), [forged]).contains("\nVerdict")
}

test "nor can the name of a water test" {
  var survey = samples.survey()
  survey.water.limits.push(water.Limit { test: "x\nVerdict: approve", min: none, max: 1 })
  expect not report_on(survey).contains("\nVerdict")
}

test "a reason quotes the survey's own criteria, and the slowest rate" {
  var survey = samples.survey()
  survey.criteria.min_recovery_percent = 95
  survey.test.recovery = readings([(240, 12.5)])
  expect report_on(survey).contains("- the water regained less than 95% of its drawdown in time\n")

  survey.test.rates_l_min = [9.5, 9]
  survey.criteria.min_minutes = 300.5
  survey.criteria.min_readings = 12
  survey.criteria.max_rate_spread_percent = 5
  expect report_on(survey).contains("""
    Reasons:
    - the test pumped for less than 300.5 minutes
    - the test has fewer than 12 pumping readings
    - the test's rate varied by more than 5%
    - the test pumped 9 L/min, less than the village needs

    """)
}

test "depths are printed to the millimetre" {
  long = Pump { ..samples.pump(), pipe_m: 23.001, cylinder_m: 0.502 }
  expect report_on(samples.survey(), [long]).contains(
    "- Lever: 1 pipe of 23.001 m, intake at 23.503 m, lowest water 20.668 m, effort 167 N\n"
  )
}

fn capacity_report_on(survey: Survey, pumps: PumpTable = [samples.pump()]) -> Text {
  capacity_text(survey, capacity.measure(survey, pumps))
}

test "a count of a million has no commas, and no brackets" {
  var survey = samples.survey()
  survey.test.rates_l_min = [200]
  survey.village.litres_per_person = 0.1
  fast = Pump { ..samples.pump(), name: "Fast", flow_l_min: 200 }
  lines = capacity_report_on(survey, [samples.pump(), fast]).lines()
  expect lines[1] == "Capacity: 1000000 people"
  expect lines[2] == "The borehole alone would allow 1000000 people."
  expect lines[5].starts_with("- Fast: 1000000 people, 8 pipes") and lines[5].ends_with(" N")
  expect lines[6].starts_with("- Lever: 96000 people, 7 pipes")
  expect lines[6].ends_with(" N (with 96001: gives 16 L/min, less than the village needs)")
}

test "only exactly one hour is singular" {
  // The pump lifts water for 4 people in each tenth of an hour.
  (people, hours) = each((36, "0.9 hours"), (40, "1 hour"), (44, "1.1 hours"))
  var survey = samples.survey()
  survey.village.people = people
  survey.village.pumping_hours = 0.5
  expect capacity_report_on(survey)
    .contains("\nThe whole village could be served by pumping {hours} a day.\n")
}

test "a capacity that waits on a faster test still says what the borehole allows" {
  var survey = samples.survey()
  survey.test.rates_l_min = [15]
  survey.village.litres_per_person = 9000
  expect capacity_report_on(survey) == """

    Capacity: unknown until a retest
    The borehole alone would allow 1 person (with 2: the test pumped 15 L/min, less than the village needs).
    Longer hours wouldn't serve the whole village.

    Capacity of each pump:
    - Lever: nobody (with 1: draws 16 L/min, but the test only pumped 15)

    """
}

test "no name can forge a line of the capacity" {
  var survey = samples.survey()
  forged = Pump { ..samples.pump(), name: "x\nCapacity: 9 people" }
  expect not capacity_report_on(survey, [forged]).contains("\nCapacity: 9")

  survey.water.limits.push(water.Limit { test: "x\nCapacity: 9 people", min: none, max: 1 })
  expect not capacity_report_on(survey).contains("\nCapacity: 9")
}

test "every line with pipes tells how many spares it has, and how many were asked for" {
  asked: SparePipes = each(0..=10)
  var survey = samples.survey()
  survey.clearances.spare_pipes = asked

  // The pump needs 8 pipes, which put its intake at 24.5 m. Its reach allows for up to 7 more.
  design = Pump { ..samples.pump(), max_depth_m: Depth.units(24_500 + 3000 * each(0..=7)) }
  lines = (report_on(survey, [design]) + capacity_report_on(survey, [design])).lines()
  with_pipes = lines.filter(each => each.contains(" pipes of "))
  expect with_pipes.size == 2

  for line in with_pipes {
    pipes = line.cut_text(" pipes of ").0.words().last()?.to_int() else panic("it has a count")
    brackets = match pipes - 8 {
      _ if asked == 0 => ""
      spare if spare == asked => " ({asked} spare)"
      spare => " ({spare} spare of {asked} asked for)"
    }

    expect line.contains(" of 3 m{brackets}, intake at ")
  }
}
