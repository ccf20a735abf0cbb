import ./drawn { Drawn, Ranges }
import ./samples { readings, water_with }
import ./units

test "a count is found anywhere from nobody to the most that a survey takes" {
  most = each(0, 1, 2, 249, 250, 251, 999_999, 1_000_000)

  // The test pumped 120,000 L in 10 hours, and the other litres leave a tenth each for that many.
  var survey = with_people(samples.survey(), each(1, 250, 1_000_000))
  survey.test.rates_l_min = [200]
  survey.village.litres_per_person = 0.1
  survey.village.other_litres = village.Litres.units(1_200_000 - most)
  expect most_people(survey, :borehole) == most
}

test "where rounding leaves a gap, the count agrees with the village's own report" {
  var survey = steepening_survey()
  survey.village = Village { people: 1, litres_per_person: 0.1, pumping_hours: 4.2 }
  survey.dry_season.drop_m = 22.415

  var passing = List<People>()
  for size in 25_100..25_400 {
    count = most_people(with_people(survey, size), :borehole)
    expect passes_trial(survey, :borehole, count) and not passes_trial(survey, :borehole, count + 1)
    expect (count >= size) == passes_trial(survey, :borehole, size)
    if count >= size { passing.push(size) }
  }

  expect passing[passing.size - 1] - passing[0] >= passing.size  // So there was a gap.
}

test "a pump serves as many people as it can lift water for, whatever the village's size" {
  // 16 L/min for 10 hours is 24 L each for 400.
  survey = with_people(samples.survey(), each(1, 400, 401, 1_000_000))
  found = pump_capacity(survey, samples.pump())
  expect found is PumpCapacity { people: 400, next_objection: some(:too_slow), .. }
  expect found.installation is some(Installation { pipes: 8, lowest_level_m: 21.124, .. })
}

test "more people take the water lower, until a pump is out of reach or too heavy" {
  // With 7 pipes, the intake is at 22.5 m, and the water may fall to 20.5 m.
  short = Pump { ..samples.pump(), cylinder_m: 1.5, max_depth_m: 22.5 }
  reach = pump_capacity(samples.survey(), short)
  expect reach.installation is some(Installation { pipes: 7, lowest_level_m: 20.498, .. })
  expect reach.next_objection == :cannot_install(:out_of_reach(25.5, 22.5))

  effort = pump_capacity(samples.survey(), Pump { ..samples.pump(), max_effort_n: 169 })
  expect 250 <= effort.people < 400
  expect effort.next_objection == :cannot_install(:too_heavy(170, 169))
}

test "a pump that serves nobody has no installation, and gives its first objection" {
  design = Pump { ..samples.pump(), flow_l_min: 30, min_ph: 7 }
  expect pump_capacity(samples.survey(), design) == PumpCapacity {
    pump: design,
    people: 0,
    installation: none,
    next_objection: :faster_than_test,
  }
}

fn counts_for(survey: Survey, pumps: PumpTable = [samples.pump()]) -> Counts {
  :counted(counts) = measure(survey, pumps).details else panic("a village of 1 has no finding")
  counts
}

test "the best pump sets the capacity, and ties keep the table's order" {
  flows: List<(Text, units.Rate)> = [("e", 30), ("d", 12), ("c", 16), ("b", 25), ("a", 16)]
  pumps = flows.map(((name, flow_l_min)) => Pump { ..samples.pump(), name, flow_l_min })
  expect measure(samples.survey(), pumps).served == :people(400)
  expect counts_for(samples.survey(), pumps).pumps.map(each => "{each.pump.name} {each.people}")
    == ["c 400", "a 400", "d 300", "e 0", "b 0"]
}

test "the borehole alone is limited by the test's rate, or by running dry" {
  var survey = samples.survey()
  expect counts_for(survey).borehole
    == BoreholeCapacity { people: 500, next_finding: :tested_too_slowly }

  // At the rate for 250, the drawdown is 3.202 m.
  survey.dry_season.drop_m = 19.798
  expect counts_for(survey).borehole
    is BoreholeCapacity { people: 250, next_finding: some(:runs_dry(_)) }
}

test "if no pump serves anyone, a village of 1's verdict says whether a retest may help" {
  // The village as it stands is too large for either pump.
  survey = with_people(samples.survey(), 2000)
  fast = Pump { ..samples.pump(), flow_l_min: 30 }
  short = Pump { ..samples.pump(), max_depth_m: 15 }
  expect measure(survey, [fast]) is Capacity { served: :unknown_until_retest, details: :counted(_) }
  expect measure(survey, [short]) is Capacity { served: :nobody, details: :counted(_) }
}

fn expect_barred(served: Served, finding: Finding, change: fn(edit Survey)) {
  var survey = samples.survey()
  change(edit survey)
  expect measure(survey, [samples.pump()]) == Capacity { served, details: :barred(finding) }
}

test "nothing is counted if even a village of 1 has a reason against it" {
  expect_barred(:unknown_until_retest, :flawed_test(:too_short), survey => {
    survey.criteria.min_minutes = 360
    survey.water = water_with([])
  })

  expect_barred(:nobody, :flawed_test(:too_short), survey => {
    survey.criteria.min_minutes = 360
    survey.water.results[1].value = 9
  })

  expect_barred(:nobody, :poor_recovery, survey => survey.test.recovery = readings([(240, 13.1)]))
  expect_barred(:nobody, :tested_too_slowly, survey => survey.village.other_litres = 12_000)
}

test "a count stops at a million people, with nothing said of one more" {
  var survey = samples.survey()
  survey.test.rates_l_min = [200]
  survey.village.litres_per_person = 0.1
  counts = counts_for(survey, [Pump { ..samples.pump(), flow_l_min: 200 }])
  expect counts.borehole == BoreholeCapacity { people: 1_000_000, next_finding: none }
  expect counts.pumps
    is [PumpCapacity { people: 1_000_000, installation: some(_), next_objection: none, .. }]
}

test "the largest village that a survey takes gets an answer" {
  village = Village {
    people: 1_000_000,
    litres_per_person: 10_000,
    other_litres: each(0, 100_000_000),
    pumping_hours: each(0.1, 24),
  }

  served = measure(Survey { ..samples.survey(), village }, [samples.pump()]).served
  expect served
    == if village.other_litres == 0 and village.pumping_hours == 24 { :people(2) } else { :nobody }
}

test "longer hours are the fewest tenths that get the village approved, up to 24" {
  // The pump lifts water for 4 people in each tenth of an hour.
  cases: List<(People, LongerHours)> = [
    (400, :not_needed),
    (401, :enough(10.1)),
    (404, :enough(10.1)),
    (405, :enough(10.2)),
    (960, :enough(24)),
    (961, :no_help),
  ]

  for (people, hours) in cases {
    expect counts_for(with_people(samples.survey(), people)).longer_hours == hours
  }

  expect counts_for(with_hours(with_people(samples.survey(), 961), 24)).longer_hours == :no_help
}

// The level only falls in the last quarter of the test, which makes for a very steep trend.
fn steepening_survey() -> Survey {
  var survey = samples.survey()
  for edit reading in survey.test.pumping { reading.level_m = 12 }
  survey.test.pumping[9].level_m = 13
  survey.test.recovery = readings([(60, 12)])
  survey.dry_season.days = 1
  survey
}

test "the fewest hours are found, though some longer ones would run the borehole dry" {
  var survey = steepening_survey()
  survey.village = Village { people: 160, litres_per_person: 24, pumping_hours: 3 }
  survey.dry_season.drop_m = 22
  pumps: PumpTable = [Pump { ..samples.pump(), max_effort_n: 400 }]
  expect counts_for(survey, pumps).longer_hours == :enough(4)
  expect approval.assess(with_hours(survey, each(4.5, 12)), pumps).findings is [:runs_dry(_)]
  expect approval.assess(with_hours(survey, 24), pumps).verdict is :approve(_)
}

// What the usual report says of one pump: its installation, or else its first objection.
fn reported(usual: approval.Assessment, design: Pump) -> (Installation?, Objection?) {
  approved: List<Installation> = if usual.verdict is :approve(all) { all } else { [] }
  rejection = usual.rejections.first_where(each => each.pump == design)
  (approved.first_where(each => each.pump == design), rejection.map(each => each.objections[0]))
}

// The capacity as README.md gives it, found by trying every count and every tenth of an hour. The
// `ranges` below keep every count under 61.
fn plain_capacity(survey: Survey, pumps: PumpTable) -> Capacity {
  var edited = copy survey
  reports = List.filled_by(61, at => {
    edited.village.people = at + 1
    approval.assess(edited, pumps)
  })

  var served: Served = if reports[0].verdict == :retest { :unknown_until_retest } else { :nobody }
  if reports[0].findings.size > 0 {
    return Capacity { served, details: :barred(reports[0].findings[0]) }
  }

  var ranked = List<PumpCapacity>()
  for design in pumps {
    people = (reports.find_last_where(usual => reported(usual, design).0 is not none) else -1) + 1
    ranked.insert(ranked.count(other => other.people >= people), PumpCapacity {
      pump: design,
      people,
      installation: if people == 0 { none } else { reported(reports[people - 1], design).0 },
      next_objection: reported(reports[people], design).1,
    })
  }

  if ranked[0].people > 0 { served = :people(ranked[0].people) }
  allowed = (reports.find_last_where(usual => usual.findings.is_empty()) else -1) + 1
  borehole = BoreholeCapacity { people: allowed, next_finding: reports[allowed].findings[0] }

  edited.village.people = survey.village.people
  var longer_hours: LongerHours = :no_help
  for tenths in reverse survey.village.pumping_hours.units..=240 {
    edited.village.pumping_hours = Hours.units(tenths)
    if approval.assess(edited, pumps).verdict is not :approve(_) { continue }
    longer_hours = if edited == survey { :not_needed } else { :enough(Hours.units(tenths)) }
  }

  Capacity { served, details: :counted(Counts { borehole, longer_hours, pumps: ranked }) }
}

// No more than 60 people can pass, since 20 L/min for 15 hours is 300 L each for 60.
const ranges = Ranges {
  test_l_min: (20, 20),
  drop_m: (0, 22),
  other_litres: (0, 4000),
  hours: (15, 1),
  flow_l_min: (2, 22),
  reach_m: (45, 15),
  effort_n: (320, 120),
}

// The season is short, to keep each of the many forecasts quick.
fn survey_of(drawn: Drawn, is_steepening: Bool) -> Survey {
  drawn.survey(ranges, if is_steepening { steepening_survey() } else { samples.survey() }, days: 5)
}

test "the capacity is what editing the survey again and again would find" (
  drawn: Drawn,
  is_steepening: Bool,
) {
  (survey, pumps) = (survey_of(drawn, is_steepening), drawn.pumps(ranges))
  expect measure(survey, pumps) == plain_capacity(survey, pumps)
}

// Works out by hand what the installation would be with its spare pipes taken off.
fn take_off_spares(edit planned: Installation) {
  planned.pipes -= planned.spare_pipes
  planned.spare_pipes = 0
  rods = planned.pump.pipe_m * planned.pipes
  planned.intake_m = rods + planned.pump.cylinder_m
  planned.effort_n = planned.pump.effort(rods, planned.lowest_level_m)
}

test "spare pipes change no verdict, reason or count, and only add to each installation" (
  drawn: Drawn,
  is_steepening: Bool,
) {
  (survey, pumps) = (survey_of(drawn, is_steepening), drawn.pumps(ranges))
  unspared = survey_of(Drawn { ..drawn, spare_pipes: 0 }, is_steepening)

  var usual = approval.assess(survey, pumps)
  if edit usual.verdict is :approve(approved) {
    for edit planned in approved { take_off_spares(edit planned) }
  }

  expect usual == approval.assess(unspared, pumps)

  var found = measure(survey, pumps)
  if edit found.details is :counted(counts) {
    for edit each in counts.pumps {
      if edit each.installation is some(planned) { take_off_spares(edit planned) }
    }
  }

  expect found == measure(unspared, pumps)
}
