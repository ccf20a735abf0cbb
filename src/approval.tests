import ./samples { readings, water_with }
import ./village { Village }

// Assesses the sample survey and the sample pump, after a change to the survey.
fn assess_with(change: fn(edit Survey)) -> Assessment {
  var survey = samples.survey()
  change(edit survey)
  assess(survey, [samples.pump()])
}

fn objections(assessment: Assessment) -> List<Objection> {
  assessment.rejections.flat_map(rejection => rejection.objections)
}

test "a good borehole is approved, with the pumps that suit it" {
  slow = Pump { ..samples.pump(), name: "Slow", flow_l_min: 9.99 }
  gentle = Pump { ..samples.pump(), name: "Gentle", flow_l_min: 10 }
  assessment = assess(samples.survey(), [samples.pump(), slow, gentle])

  // The faster pump takes the water lower, and so needs another pipe.
  :approve([first, second]) = assessment.verdict else panic("two pumps suit it")
  expect first is Installation { pipes: 8, intake_m: 24.5, .. }
  expect second is Installation { pipes: 7, intake_m: 21.5, .. }
  expect assessment.lowest_level_m == second.lowest_level_m
  expect assessment.rejections == [Rejection { pump: slow, objections: [:too_slow] }]
}

test "a flawed test gives no forecast, and asks for another" {
  assessment = assess_with(survey => survey.criteria.min_minutes = 360)
  expect assessment is Assessment { verdict: :retest, lowest_level_m: none, .. }
  expect assessment.findings == [:flawed_test(:too_short)]
  expect objections(assessment) == [:no_forecast]
}

test "a test that was slower than the village or the pump has to be repeated" {
  below_village = assess_with(survey => survey.test.rates_l_min = [9.99])
  expect below_village.verdict == :retest and below_village.findings == [:tested_too_slowly]

  below_pump = assess_with(survey => survey.test.rates_l_min = [15.99])
  expect below_pump.verdict == :retest and objections(below_pump) == [:faster_than_test]

  expect assess_with(survey => survey.test.rates_l_min = [16]).verdict is :approve(_)
}

test "a borehole that doesn't refill is unsuitable, unless the test was flawed" {
  var survey = samples.survey()
  survey.test.recovery = readings([(240, 13.1)])
  sound = assess(survey, [samples.pump()])
  expect sound.verdict == :unsuitable and sound.findings == [:poor_recovery]

  survey.test.rates_l_min = [20, 30]
  expect assess(survey, [samples.pump()]).verdict == :retest
}

test "water that would fall below the main inflow is unsuitable, though the sump has room" {
  assessment = assess_with(survey => survey.dry_season.drop_m = 21)
  expect assessment.verdict == :unsuitable
  expect assessment.findings is [:runs_dry(_)]
}

test "a pump may draw the water below the inflow where the village's own rate doesn't" {
  assessment = assess_with(survey => survey.dry_season.drop_m = 19)
  expect assessment.verdict == :unsuitable and assessment.findings == []
  expect objections(assessment) is [:draws_below_inflow(_)]
}

fn verdict_on(results: [(Str, water.Value)]) -> Verdict {
  assess_with(
    survey => survey.water = water_with([("ph", 7), ("chloride_mg_l", 9)] + results)
  ).verdict
}

test "missing or curable water results mean a retest, and other failures are final" {
  expect verdict_on([("e_coli", 0), ("fluoride", 1)]) is :approve(_)
  expect verdict_on([("e_coli", 0)]) == :retest
  expect verdict_on([("e_coli", 4), ("fluoride", 1)]) == :retest
  expect verdict_on([("e_coli", 0), ("fluoride", 2)]) == :unsuitable
  expect verdict_on([("fluoride", 2)]) == :unsuitable
}

test "acid water can be drunk, but only through a pump that withstands it" {
  acid = Survey {
    ..samples.survey(),
    water: water_with([("e_coli", 0), ("fluoride", 1), ("ph", 5.9)]),
  }

  expect assess(acid, [samples.pump()]).verdict == :unsuitable

  plastic = Pump { ..samples.pump(), name: "Plastic", min_ph: none, max_chloride_mg_l: none }
  assessment = assess(acid, [samples.pump(), plastic])
  expect assessment.verdict is :approve([only]) and only.pump == plastic
  expect assessment.advice == [:failed(acid.water.limits[2], 5.9)]
}

test "a missing corrosion result means a retest" {
  assessment =
    assess_with(survey => survey.water = water_with([("e_coli", 0), ("fluoride", 1), ("ph", 7)]))
  expect assessment.verdict == :retest
  expect objections(assessment) == [:corrodes(:untested("chloride_mg_l"))]
}

test "no retest is asked for if no pump could serve the village anyway" {
  assessment = assess_with(survey => survey.village = Village { ..samples.village(), people: 2000 })
  expect assessment.verdict == :unsuitable and assessment.findings == [:tested_too_slowly]
  expect objections(assessment) == [:too_slow]
}
