import ./drawn { Drawn, Ranges }
import ./pumping_test { PumpingTest, Rates, Reading }
import ./samples { logged, readings, water_with }
import ./units { Depth, Minutes }
import ./village { Village }

// Assesses the sample survey and the sample pump, after a change to the survey.
fn assess_with(change: fn(edit Survey)) -> Assessment {
  var survey = samples.survey()
  change(edit survey)
  assess(survey, [samples.pump()])
}

fn objections(assessment: Assessment) -> List<Objection> {
  assessment.rejections.flat_map(rejection => rejection.objections)
}

test "a good borehole is approved, with the pumps that suit it" {
  slow = Pump { ..samples.pump(), name: "Slow", flow_l_min: 9.99 }
  gentle = Pump { ..samples.pump(), name: "Gentle", flow_l_min: 10 }
  assessment = assess(samples.survey(), [samples.pump(), slow, gentle])

  // The faster pump takes the water lower, and so needs another pipe.
  :approve([first, second]) = assessment.verdict else panic("two pumps suit it")
  expect first is Installation { pipes: 8, intake_m: 24.5, .. }
  expect second is Installation { pipes: 7, intake_m: 21.5, .. }
  expect assessment.lowest_level_m == second.lowest_level_m
  expect assessment.rejections == [Rejection { pump: slow, objections: [:too_slow] }]
}

test "a flawed test gives no forecast, and asks for another" {
  assessment = assess_with(survey => survey.criteria.min_minutes = 360)
  expect assessment is Assessment { verdict: :retest, lowest_level_m: none, .. }
  expect assessment.findings == [:flawed_test(:too_short)]
  expect objections(assessment) == [:no_forecast]
}

test "a test that was slower than the village or the pump has to be repeated" {
  below_village = assess_with(survey => survey.test.rates_l_min = [9.99])
  expect below_village.verdict == :retest and below_village.findings == [:tested_too_slowly]

  below_pump = assess_with(survey => survey.test.rates_l_min = [15.99])
  expect below_pump.verdict == :retest and objections(below_pump) == [:faster_than_test]

  expect assess_with(survey => survey.test.rates_l_min = [16]).verdict is :approve(_)
}

test "a borehole that doesn't refill is unsuitable, unless the test was flawed" {
  var survey = samples.survey()
  survey.test.recovery = readings([(240, 13.1)])
  sound = assess(survey, [samples.pump()])
  expect sound.verdict == :unsuitable and sound.findings == [:poor_recovery]

  survey.test.rates_l_min = [20, 30]
  expect assess(survey, [samples.pump()]).verdict == :retest
}

test "the survey's own figure for recovery decides the verdict" {
  // The water regained 78% of its drawdown.
  var survey = samples.survey()
  survey.test.recovery = readings([(240, 13.1)])
  survey.criteria.min_recovery_percent = 78
  expect assess(survey, [samples.pump()]).verdict is :approve(_)

  survey.criteria.min_recovery_percent = 79
  expect assess(survey, [samples.pump()]).findings == [:poor_recovery]
}

test "water that would fall below the main inflow is unsuitable, though the sump has room" {
  assessment = assess_with(survey => survey.dry_season.drop_m = 21)
  expect assessment.verdict == :unsuitable
  expect assessment.findings is [:runs_dry(_)]
}

test "a flawed test can show that the water runs dry, by less than a millimetre" {
  // At 10 of the 21 L/min, the drawdown of 5 m would be 2.38095 m.
  var survey = samples.survey()
  survey.criteria.min_minutes = 360
  survey.dry_season.drop_m = 20.619
  gentle = Pump { ..samples.pump(), flow_l_min: 10, max_effort_n: 400 }
  expect assess(survey, [gentle]).verdict == :retest

  // And now it would be 2.38143 m.
  survey.test.pumping[3].level_m = 17.001
  assessment = assess(survey, [gentle])
  expect assessment is Assessment { verdict: :unsuitable, lowest_level_m: none, .. }
  expect assessment.findings == [:flawed_test(:too_short), :runs_dry(none)]
  expect objections(assessment) == [:draws_below_inflow(none)]
}

test "a pump may draw the water below the inflow where the village's own rate doesn't" {
  assessment = assess_with(survey => survey.dry_season.drop_m = 19)
  expect assessment.verdict == :unsuitable and assessment.findings == []
  expect objections(assessment) is [:draws_below_inflow(_)]
}

test "one pumping reading a millimetre below the inflow is enough for a retest" {
  var survey = samples.survey()
  survey.test.rates_l_min = [60]
  survey.test.pumping[3].level_m = 35
  expect assess(survey, [samples.pump()]).verdict is :approve(_)

  survey.test.pumping[3].level_m = 35.001
  assessment = assess(survey, [samples.pump()])
  expect assessment is Assessment { verdict: :retest, lowest_level_m: some(_), .. }
  expect assessment.findings == [:tested_below_inflow]
}

test "a test below the inflow hides no poor recovery, and gives way to running dry" {
  var survey = samples.survey()
  survey.test.rates_l_min = [200]
  survey.test.pumping[3].level_m = 36
  survey.test.recovery = readings([(240, 17)])
  survey.water.results[0].value = 9
  assessment = assess(survey, [samples.pump()])
  expect assessment.verdict == :unsuitable
  expect assessment.findings is [:poor_recovery, :tested_below_inflow, :unsafe_water(_)]

  survey.dry_season.drop_m = 22
  expect assess(survey, [samples.pump()]).findings
    is [:poor_recovery, :runs_dry(some(_)), :unsafe_water(_)]
}

fn verdict_on(results: [(Str, water.Value)]) -> Verdict {
  assess_with(
    survey => survey.water = water_with([("ph", 7), ("chloride_mg_l", 9)] + results)
  ).verdict
}

test "missing or curable water results mean a retest, and other failures are final" {
  expect verdict_on([("e_coli", 0), ("fluoride", 1)]) is :approve(_)
  expect verdict_on([("e_coli", 0)]) == :retest
  expect verdict_on([("e_coli", 4), ("fluoride", 1)]) == :retest
  expect verdict_on([("e_coli", 0), ("fluoride", 2)]) == :unsuitable
  expect verdict_on([("fluoride", 2)]) == :unsuitable
}

test "acid water can be drunk, but only through a pump that withstands it" {
  acid = Survey {
    ..samples.survey(),
    water: water_with([("e_coli", 0), ("fluoride", 1), ("ph", 5.9)]),
  }

  expect assess(acid, [samples.pump()]).verdict == :unsuitable

  plastic = Pump { ..samples.pump(), name: "Plastic", min_ph: none, max_chloride_mg_l: none }
  assessment = assess(acid, [samples.pump(), plastic])
  expect assessment.verdict is :approve([only]) and only.pump == plastic
  expect assessment.advice == [:failed(acid.water.limits[2], 5.9)]
}

test "salt rules a pump out for good, but one pump that may yet suit is worth a retest" {
  salty = Survey {
    ..samples.survey(),
    water: water_with([("e_coli", 0), ("fluoride", 1), ("ph", 7), ("chloride_mg_l", 201)]),
  }

  assessment = assess(salty, [samples.pump()])
  expect assessment.verdict == :unsuitable
  expect objections(assessment) == [:corrodes(:too_salty(201, 200))]

  fast = Pump { ..samples.pump(), name: "Fast", flow_l_min: 30, max_chloride_mg_l: none }
  expect assess(salty, [samples.pump(), fast]).verdict == :retest
  expect assess(salty, [fast, samples.pump()]).verdict == :retest
}

test "a missing corrosion result means a retest" {
  assessment =
    assess_with(survey => survey.water = water_with([("e_coli", 0), ("fluoride", 1), ("ph", 7)]))
  expect assessment.verdict == :retest
  expect objections(assessment) == [:corrodes(:untested("chloride_mg_l"))]
}

test "no retest is asked for if no pump could serve the village anyway" {
  assessment = assess_with(survey => survey.village = Village { ..samples.village(), people: 2000 })
  expect assessment.verdict == :unsuitable and assessment.findings == [:tested_too_slowly]
  expect objections(assessment) == [:too_slow]
}

test "the village and a pump may be exactly as fast as the test, but not as its fastest rate" {
  gentle = Pump { ..samples.pump(), flow_l_min: 10 }
  var survey = samples.survey()
  survey.test.rates_l_min = [10.5, 10]
  expect assess(survey, [gentle]).verdict is :approve(_)
  expect objections(assess(survey, [Pump { ..gentle, flow_l_min: 10.01 }])) == [:faster_than_test]

  survey.test.rates_l_min = [10.5, 9.99]
  expect assess(survey, [gentle]).findings == [:tested_too_slowly]
}

test "a forecast may reach the main inflow, and go no lower" {
  // At the village's rate, the drawdown is 3.202 m.
  gentle = Pump { ..samples.pump(), flow_l_min: 10, max_effort_n: 400 }
  var survey = samples.survey()
  survey.dry_season.drop_m = 19.798
  expect assess(survey, [gentle]).verdict is :approve([Installation { lowest_level_m: 35, .. }])

  survey.dry_season.drop_m = 19.799
  assessment = assess(survey, [gentle])
  expect assessment.findings == [:runs_dry(35.001)]
  expect objections(assessment) == [:draws_below_inflow(35.001)]
}

test "a rejected pump is given its first obstacle, and then each risk of corrosion" {
  hopeless = Pump {
    ..samples.pump(),
    max_depth_m: 15,
    width_mm: 110,
    max_effort_n: 1,
    min_ph: 7,
    max_chloride_mg_l: 25,
  }

  risks: List<Objection> = [:corrodes(:too_acid(6.8, 7)), :corrodes(:too_salty(40, 25))]
  cases: List<(Pump, Objection)> = [
    (Pump { ..hopeless, flow_l_min: 5, pipe_m: 50 }, :too_slow),
    (
      Pump { ..samples.pump(), flow_l_min: 30, min_ph: 7, max_chloride_mg_l: 25 },
      :faster_than_test,
    ),
    (Pump { ..hopeless, flow_l_min: 30, pipe_m: 50 }, :cannot_install(:no_room(19.202))),
    (Pump { ..hopeless, pipe_m: 50 }, :cannot_install(:no_room(20.668))),
    (hopeless, :cannot_install(:out_of_reach(24.5, 15))),
    (Pump { ..hopeless, max_depth_m: 45 }, :cannot_install(:too_wide(24.5))),
    (Pump { ..hopeless, max_depth_m: 45, width_mm: 75 }, :cannot_install(:too_heavy(169, 1))),
  ]

  for (design, first) in cases {
    expect objections(assess(samples.survey(), [design])) == [first] + risks
  }
}

test "a pump with no forecast is tried at the village's level, or else at the season's" {
  is_flawed = each(false, true)
  (level, intake): (Depth, Depth) = if is_flawed { (16, 18.5) } else { (19.202, 21.5) }
  effort = if is_flawed { 130 } else { 155 }
  var survey = samples.survey()
  if is_flawed { survey.criteria.min_minutes = 360 }

  just_fits = Pump { ..samples.pump(), flow_l_min: 30, max_depth_m: intake, max_effort_n: effort }
  assessment = assess(survey, [just_fits])
  expect assessment.verdict == :retest
  expect objections(assessment) == [if is_flawed { :no_forecast } else { :faster_than_test }]

  cases: List<(Pump, Obstacle)> = [
    (Pump { ..just_fits, pipe_m: 50 }, :no_room(level)),
    (Pump { ..just_fits, max_depth_m: intake - 0.001 }, :out_of_reach(intake, intake - 0.001)),
    (Pump { ..just_fits, width_mm: 103 }, :too_wide(intake)),
    (Pump { ..just_fits, max_effort_n: effort - 1 }, :too_heavy(effort, effort - 1)),
  ]

  for (design, obstacle) in cases {
    ruled_out = assess(survey, [design])
    expect ruled_out.verdict == :unsuitable and objections(ruled_out) == [:cannot_install(obstacle)]
  }
}

test "the best-case level at a pump's flow may reach the inflow, and comes before any obstacle" {
  // The pump is faster than every rate, so the drawdown of 5 m isn't scaled.
  fast = Pump { ..samples.pump(), flow_l_min: 30, max_effort_n: 400 }
  var survey = samples.survey()
  survey.dry_season.drop_m = 18
  expect objections(assess(survey, [fast])) == [:faster_than_test]

  survey.dry_season.drop_m = 18.001
  assessment = assess(survey, [Pump { ..fast, max_depth_m: 15 }])
  expect assessment.verdict == :unsuitable and assessment.findings == []
  expect objections(assessment) == [:draws_below_inflow(none)]

  // At 20.5 of the 21 L/min, it would be 4.881 m.
  expect objections(assess(survey, [Pump { ..fast, flow_l_min: 20.5 }])) == [:faster_than_test]
}

test "a village's level below the inflow rules out a pump that is faster than the test" {
  // The best-case level is 32 m, but the poor recovery makes for a steep forecast.
  var survey = samples.survey()
  survey.test.recovery = readings([(240, 16)])
  survey.dry_season.drop_m = 15
  assessment = assess(survey, [Pump { ..samples.pump(), flow_l_min: 30 }])
  expect assessment.lowest_level_m == 38.86
  expect objections(assessment) == [:draws_below_inflow(none)]
}

// Each mishap alone leads to its verdict. One that spoils the test hides those that only it shows.
table Mishap         | is_final: Bool | spoils_test: Bool | needs_test: Bool {
  short_test         | false          | true              | false
  unsteady_rate      | false          | true              | false
  poor_recovery      | true           | false             | true
  mild_drought       | true           | false             | false
  drought            | true           | false             | false
  bacteria           | false          | false             | false
  fluoride           | true           | false             | false
  no_chloride_result | false          | false             | false
  acid               | true           | false             | false
  salt               | true           | false             | false
  modest_reach       | true           | false             | true
  short_reach        | true           | false             | false
  weak_pump          | true           | false             | false
}

test "every mix of mishaps gets the verdict of the worst one that can be seen" {
  mix = each(0..(1 << Mishap.all.size))
  mishaps = Mishap.all.filter(mishap => ((mix >> Int(mishap)) & 1) == 1)
  var survey = samples.survey(), design = samples.pump()
  for mishap in mishaps {
    match mishap {
      :short_test => survey.criteria.min_minutes = 360
      :unsteady_rate => survey.test.rates_l_min = [20, 30]
      :poor_recovery => survey.test.recovery = readings([(240, 13.1)])
      :mild_drought => survey.dry_season.drop_m = 20.5
      :drought => survey.dry_season.drop_m = 25
      :bacteria => survey.water.results[0].value = 9
      :fluoride => survey.water.results[1].value = 9
      :no_chloride_result => survey.water.results.truncate(3)
      :acid => survey.water.results[2].value = 5
      :salt => survey.water.results.push(water.Result { test: "chloride_mg_l", value: 201 })
      :modest_reach => design.max_depth_m = 20
      :short_reach => design.max_depth_m = 15
      :weak_pump => design.flow_l_min = 5
    }
  }

  is_spoiled = mishaps.any(mishap => mishap.spoils_test)
  given = assess(survey, [design]).verdict
  if mishaps.is_empty() {
    expect given is :approve(_)
  } else if mishaps.any(mishap => mishap.is_final and not (is_spoiled and mishap.needs_test)) {
    expect given == :unsuitable
  } else {
    expect given == :retest
  }
}

type Level = Depth where it <= 48

// A survey refuses a level that is over 0.5 m above rest, so those are moved down to there.
fn valid_readings(pairs: [(Minutes, Level)], rest: Level) -> List<Reading> {
  samples.in_order(pairs.map(((minute, level)) => (minute, Depth(max(level, rest - 0.5)))))
}

test "however odd the readings, an approved intake is below the end-of-season rest level" (
  rest: Level,
  pumping: List<(Minutes, Level)>,
  recovery: List<(Minutes, Level)>,
  season: forecast.DrySeason,
  design: Pump,
) {
  var survey = Survey { ..samples.survey(), dry_season: season }
  survey.criteria = pumping_test.Criteria {
    min_minutes: 0,
    min_readings: 0,
    min_recovery_percent: 0,
  }

  survey.test = PumpingTest {
    ..survey.test,
    rest_level_m: rest,
    pumping: valid_readings(pumping, rest),
    recovery: valid_readings(recovery, rest),
  }

  assessment = assess(survey, [design, Pump { ..samples.pump(), name: "{design.name} too" }])
  :approve(installations) = assessment.verdict else return
  for planned in installations { expect rest + season.drop_m + 2 < planned.intake_m <= 45.5 }
}

test "however odd its readings, a flawed test is repeated unless they rule the pump out" (
  rest: Level,
  drop: Level,
  rates: Rates,
  pumping: List<(Minutes, Level)>,
  recovery: List<(Minutes, Level)>,
) {
  assessment = assess_with(survey => {
    survey.criteria.min_readings = pumping.size + 1
    survey.dry_season.drop_m = drop
    survey.test = PumpingTest {
      rest_level_m: rest,
      rates_l_min: rates,
      pumping: valid_readings(pumping, rest),
      recovery: valid_readings(recovery, rest),
    }
  })

  // The village needs 10 L/min, the pump draws 16, and the inflow is at 35 m. Multiplying through
  // avoids rounding.
  var drawdown = 0, fastest = 1000
  for reading in valid_readings(pumping, rest) {
    drawdown = max(drawdown, reading.level_m.units - rest.units)
  }

  for rate in rates { fastest = max(fastest, rate.units) }
  room = (35_000 - rest.units - drop.units) * fastest
  expect assessment.findings.has(:runs_dry(none)) == (drawdown * 1000 > room)
  if drawdown * min(1600, fastest) > room {
    expect assessment.verdict == :unsuitable
    expect objections(assessment) == [:draws_below_inflow(none)]
  } else if rest + drop > 28.698 {
    // Its cylinder has to go below the screen, where it takes more than 250 N to lift this far.
    expect assessment.verdict == :unsuitable
    expect objections(assessment) is [:cannot_install(:too_heavy(_, 250))]
  } else {
    expect assessment.verdict == :retest and objections(assessment) == [:no_forecast]
  }
}

// Tests aren't optimized, so any pass over the readings that is repeated for each reading runs out
// of time here, even one that a build would hide.
test "days of logger readings get their verdict, whatever they show" {
  drawdown: Level = each(0, 5)
  is_back = each(true, false)
  is_watched = each(true, false)
  assessment = assess_with(survey => {
    survey.test.pumping = logged(0, 12 + drawdown)
    survey.test.recovery = logged(if is_watched { 0 } else { 4320 }, if is_back { 12 } else { 16 })
  })

  if drawdown == 0 or (is_back and not is_watched) {
    expect assessment.verdict == :retest
  } else if is_back {
    expect assessment.verdict is :approve(_)
  } else {
    expect assessment.verdict == :unsuitable
  }
}

test "a slow test's level may reach the inflow, as may the largest village's that it serves" {
  // One person takes all that the test's rate gives in its 4 hours, so the drawdown is just 5 m.
  var survey = samples.survey()
  survey.test.rates_l_min = [10.02]
  survey.dry_season = forecast.DrySeason { days: 1, drop_m: 18 }
  survey.village = Village { people: each(1, 2), litres_per_person: 2404.8, pumping_hours: 4 }
  fast = Pump { ..samples.pump(), flow_l_min: 30, max_effort_n: 400 }
  expect assess(survey, [fast]).verdict == :retest

  survey.dry_season.drop_m = 18.001
  expect assess(survey, [fast]).findings.last() is some(:runs_dry(_))
}

test "a slow test that is also flawed goes by the best-case level alone" {
  // At its own rate, it would take the water to 35.904 m. The best-case level is 34.5 m.
  var survey = samples.survey()
  survey.test.rates_l_min = [9]
  survey.dry_season.drop_m = 17.5
  strong = Pump { ..samples.pump(), max_effort_n: 400 }
  expect assess(survey, [strong]).findings == [:tested_too_slowly, :runs_dry(none)]

  survey.criteria.min_minutes = 360
  expect assess(survey, [strong]).verdict == :retest
}

// A borehole, and pumps, that are near their limits somewhere between 1 and 60 people.
const marginal = Ranges {
  test_l_min: (12, 19.4),
  plunge_m: (0, 0.6),
  drop_m: (18, 4),
  hours: (10, 2),
  flow_l_min: (30, 10),
  reach_m: (45, 25),
  effort_n: (400, 200),
}

test "a village too large for its test gets no retest where fewer people are unsuitable" (
  drawn: Drawn,
  days: forecast.Days,
  is_flawed: Bool,
) {
  var survey = drawn.survey(marginal, samples.survey(), days)
  if is_flawed { survey.criteria.min_minutes = 360 }
  for design in drawn.pumps(marginal) {
    var is_given_up = false
    for people in 1..=60 {
      survey.village.people = people
      assessment = assess(survey, [design])
      is_given_up = is_given_up or assessment.verdict == :unsuitable
      if is_given_up and assessment.findings.has(:tested_too_slowly) {
        expect assessment.verdict == :unsuitable
      }
    }
  }
}
