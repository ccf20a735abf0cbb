// The library's entry point: `assess` gives the verdict on a survey, and the pumps that suit it.
part proofs/growth, proofs/spares, proofs/tables

import ./forecast
import ./installation { Installation, Obstacle, needed_pipes }
import ./pump { Corrosion, Pump, PumpTable }
import ./pumping_test { Flaw }
import ./survey { Survey }
import ./units { Hundredths, Metres }
import ./village
import ./water { Concern }

// Only an approval has installation depths, so that nobody installs from any other verdict.
pub type Verdict = approve(List<Installation>) | retest | unsuitable

// Something that stands in the way of approval, whichever pump is chosen. Here and in an
// Objection, there is a lowest level only if the village or that pump has its own forecast.
pub type Finding =
  | flawed_test(Flaw)
  | tested_too_slowly
  | poor_recovery
  | runs_dry(lowest_level: Metres?)
  | tested_below_inflow
  | unsafe_water(Concern)

// Something that stands in the way of one pump.
pub type Objection =
  | too_slow
  | no_forecast
  | faster_than_test
  | draws_below_inflow(lowest_level: Metres?)
  | cannot_install(Obstacle)
  | corrodes(Corrosion)

pub data Rejection { pump: Pump, objections: List<Objection> }

pub data Assessment {
  verdict: Verdict,
  // The lowest level if the village draws as slowly as it can. An inadequate test gives none.
  lowest_level_m: Metres?,
  findings: List<Finding>,
  rejections: List<Rejection>,
  // Water tests that failed, but aren't required.
  advice: List<Concern>,
}

// Whether another test could clear this finding.
pub fn Finding.can_be_retested(self) -> Bool {
  match self {
    :flawed_test(_) | :tested_too_slowly | :tested_below_inflow => true
    :unsafe_water(:missing(_)) => true
    :unsafe_water(:failed(limit, _)) => limit.is_curable
    :poor_recovery | :runs_dry(_) => false
  }
}

// Whether another test could clear this objection.
pub fn Objection.can_be_retested(self) -> Bool {
  match self {
    :no_forecast | :faster_than_test | :corrodes(:untested(_)) => true
    :too_slow | :draws_below_inflow(_) | :cannot_install(_) => false
    :corrodes(:too_acid(_, _) | :too_salty(_, _)) => false
  }
}

fn Rejection.can_be_retested(self) -> Bool { @objections.all(each => each.can_be_retested()) }

spec fn can_predict(survey: Survey) -> Bool {
  pumping_test.is_adequate(survey.test, survey.criteria)
    and village.is_served(survey.village, survey.test.rate())
}

// What the test says of the water at the village's own rate. One that is too flawed or slow to
// predict a level may still show that the borehole runs dry, or how far the water falls at least.
type Outlook = predicted(lowest_level: Metres) | dry | at_least(level: Metres)

spec fn is_village_outlook(survey: Survey, outlook: Outlook) -> Bool {
  match outlook {
    :predicted(lowest) => can_predict(survey)
      and lowest == predicted_level(survey, survey.village.needed_rate())
      and forecast.allows_for(lowest, survey.test, survey.dry_season, survey.village.needed_rate())
      and if is_shown_dry(survey) { lowest > survey.borehole.main_inflow_m }
    :dry => not can_predict(survey) and runs_dry(survey)
    :at_least(level) => not can_predict(survey)
      and not runs_dry(survey)
      and not is_shown_dry(survey)
      and level == least_level(survey)
      and level >= survey.test.rest_level_m + survey.dry_season.drop_m
  }
}

fn village_outlook(survey: Survey) -> Outlook {
  claim is_village_outlook(survey, result)

  rate = survey.village.needed_rate()
  inflow = survey.borehole.main_inflow_m
  if not survey.test.flaws(survey.criteria).is_empty() {
    if forecast.best_case_level(survey.test, survey.dry_season, rate) > inflow { return :dry }
    return :at_least(survey.test.rest_level_m + survey.dry_season.drop_m)
  }

  if rate <= survey.test.rate() {
    return :predicted(forecast.lowest_level(survey.test, survey.dry_season, survey.village, rate))
  }

  // This is at least as deep as the sum for a dry borehole, so that needn't be made too.
  level = forecast.level_at_test_rate(survey.test, survey.dry_season, survey.village.pumping_hours)
  if level > inflow { :dry } else { :at_least(level) }
}

fn borehole_findings(survey: Survey, outlook: Outlook) -> List<Finding> {
  proved require is_village_outlook(survey, outlook)

  claim result.is_empty() == is_sound(survey)
  claim if result.has(:poor_recovery) {
    pumping_test.is_seen_not_back(survey.test, survey.criteria)
  }

  claim result.all(each => each.can_be_retested()) == not is_ruled_out(survey)
  claim if is_shown_dry(survey) { result.any(each => each is :runs_dry(_)) }
  claim result.any(each => each is :runs_dry(_)) == runs_dry(survey)
  claim result.has(:tested_below_inflow) == (went_below_inflow(survey) and not runs_dry(survey))

  var findings = survey.test.flaws(survey.criteria).map(flaw => Finding.flawed_test(flaw))

  // A flawed test can't condemn a borehole for its recovery.
  if findings.is_empty() and not survey.test.has_recovered(survey.criteria) {
    findings.push(:poor_recovery)
  }

  if survey.village.needed_rate() > survey.test.rate() { findings.push(:tested_too_slowly) }

  inflow = survey.borehole.main_inflow_m
  match outlook {
    :predicted(lowest) if lowest > inflow => findings.push(:runs_dry(lowest))
    :dry => findings.push(:runs_dry(none))
    :predicted(_) | :at_least(_) => {
      is_below = survey.test.pumping.any(reading => reading.level_m > inflow)
      if is_below { findings.push(:tested_below_inflow) }
    }
  }

  findings + survey.water.concerns().map(concern => Finding.unsafe_water(concern))
}

// The same findings as `assess` gives, without trying any pump.
pub fn findings_on(survey: Survey) -> List<Finding> {
  claim result.is_empty() == is_sound(survey)

  borehole_findings(survey, village_outlook(survey))
}

// What already rules out a pump that has no forecast of its own, given that the water will fall at
// least to `level`.
fn objection_at_best(survey: Survey, pump: Pump, level: Metres) -> Objection? {
  proved require level >= survey.test.rest_level_m + survey.dry_season.drop_m

  claim (result is none) == may_fit_at(survey, pump, level)
  claim if result is none { has_a_chance(survey, pump) }
  claim result is none | some(:draws_below_inflow(none) | :cannot_install(_))

  proof sum_shows_dry(survey, pump.flow_l_min)
  at_best = forecast.best_case_level(survey.test, survey.dry_season, pump.flow_l_min)
  if max(at_best, level) > survey.borehole.main_inflow_m { return :draws_below_inflow(none) }

  _ = installation.plan(pump, level, survey.borehole, survey.clearances) catch obstacle {
    return :cannot_install(obstacle)
  }

  none
}

// A fast pump takes the water lower than the village's average rate would, so each pump gets a
// forecast of its own.
fn install(survey: Survey, pump: Pump, outlook: Outlook) -> Installation fails Objection {
  proved require is_village_outlook(survey, outlook)

  claim every pipes: Int {
    if is_sound(survey) and suits(survey, pump, pipes) {
      succeeds and needed_pipes(result) <= pipes
    }
  }

  claim may_fit(survey, pump) == (succeeds or fails :no_forecast or fails :faster_than_test)
  claim if succeeds or fails :no_forecast or fails :faster_than_test { has_a_chance(survey, pump) }

  if pump.flow_l_min < survey.village.needed_rate() { fail :too_slow }
  at_village_rate = match outlook {
    :predicted(lowest) => lowest
    :dry => fail :draws_below_inflow(none)
    :at_least(level) => fail objection_at_best(survey, pump, level) else :no_forecast
  }

  if pump.flow_l_min > survey.test.rate() {
    fail objection_at_best(survey, pump, at_village_rate) else :faster_than_test
  }

  at_pump_rate =
    forecast.lowest_level(survey.test, survey.dry_season, survey.village, pump.flow_l_min)
  lowest = max(at_village_rate, at_pump_rate)
  if lowest > survey.borehole.main_inflow_m { fail :draws_below_inflow(lowest) }

  proof fits_in_higher_water(survey, pump, lowest)
  installation.plan(pump, lowest, survey.borehole, survey.clearances) catch obstacle {
    fail :cannot_install(obstacle)
  }
}

type Fit = suits(Installation) | rejected(Rejection)

fn fit(survey: Survey, pump: Pump, outlook: Outlook) -> Fit {
  proved require is_village_outlook(survey, outlook)

  claim if result is :suits(planned) {
    planned.pump == pump and suits(survey, pump, planned.pipes) and is_safe(survey, planned)
  }

  claim every pipes: Int {
    if is_sound(survey) and suits(survey, pump, pipes) {
      result is :suits(planned) and needed_pipes(planned) <= pipes
    }
  }

  claim (result is :rejected(rejection) and not rejection.can_be_retested())
    == not may_suit(survey, pump)

  claim if may_suit(survey, pump) { has_a_chance(survey, pump) }

  claim if result is :rejected(rejection) {
    rejection.pump == pump and rejection.objections.size > 0
  }

  corrosion = pump.corrosion(survey.water).map(risk => Objection.corrodes(risk))
  planned = install(survey, pump, outlook) catch objection {
    return :rejected(Rejection { pump, objections: [objection] + corrosion })
  }

  if corrosion.is_empty() {
    :suits(planned)
  } else {
    :rejected(Rejection { pump, objections: corrosion })
  }
}

// It takes a retest only if tests could clear every finding, and every objection to some pump.
fn verdict(findings: [Finding], installations: [Installation], rejections: [Rejection]) -> Verdict {
  if findings.is_empty() and not installations.is_empty() { return :approve(copy installations) }

  some_pump_may_suit =
    not installations.is_empty() or rejections.any(each => each.can_be_retested())
  if some_pump_may_suit and findings.all(each => each.can_be_retested()) {
    :retest
  } else {
    :unsuitable
  }
}

spec fn went_below_inflow(survey: Survey) -> Bool {
  any reading in survey.test.pumping { reading.level_m > survey.borehole.main_inflow_m }
}

// The test was adequate and stayed at or above the inflow, the water came back and is drinkable,
// and the borehole can give the village's rate all season.
pub spec fn is_sound(survey: Survey) -> Bool {
  pumping_test.is_adequate(survey.test, survey.criteria)
    and not went_below_inflow(survey)
    and pumping_test.is_back_in_time(survey.test, survey.criteria)
    and water.is_drinkable(survey.water)
    and village.is_served(survey.village, survey.test.rate())
    and predicted_level(survey, survey.village.needed_rate()) <= survey.borehole.main_inflow_m
}

// All that a pump must meet with this many pipes, in a borehole that is sound.
spec fn suits(survey: Survey, design: Pump, pipes: Int) -> Bool {
  village.is_served(survey.village, design.flow_l_min)
    and design.flow_l_min <= survey.test.rate()
    and pump.withstands(design, survey.water)
    and fits(survey, design, pipes)
}

// The pump keeps the water at or above the inflow, and can work under it with this many pipes.
spec fn fits(survey: Survey, design: Pump, pipes: Int) -> Bool {
  level_with(survey, design) <= survey.borehole.main_inflow_m
    and installation.can_install(
      design,
      pipes,
      level_with(survey, design),
      survey.borehole,
      survey.clearances,
    )
}

// Only a flawed test goes by the sum for a dry borehole.
spec fn runs_dry(survey: Survey) -> Bool {
  if can_predict(survey) {
    predicted_level(survey, survey.village.needed_rate()) > survey.borehole.main_inflow_m
  } else if pumping_test.is_adequate(survey.test, survey.criteria) {
    least_level(survey) > survey.borehole.main_inflow_m
  } else {
    is_shown_dry(survey)
  }
}

// How far the water is known to fall for a village that has no forecast. A test that was only too
// slow shows what its own rate would do, and a flawed one leaves just the season.
spec fn least_level(survey: Survey) -> Metres {
  if pumping_test.is_adequate(survey.test, survey.criteria) {
    forecast.level_at_test_rate(survey.test, survey.dry_season, survey.village.pumping_hours)
  } else {
    survey.test.rest_level_m + survey.dry_season.drop_m
  }
}

// No further test or treatment could make the borehole sound.
spec fn is_ruled_out(survey: Survey) -> Bool {
  recovers_poorly = pumping_test.is_adequate(survey.test, survey.criteria)
    and not pumping_test.is_back_in_time(survey.test, survey.criteria)
  runs_dry(survey) or recovers_poorly or water.is_incurable(survey.water)
}

// Nothing that is known so far is against the pump.
spec fn may_suit(survey: Survey, design: Pump) -> Bool {
  may_fit(survey, design) and not pump.is_attacked(design, survey.water)
}

// The same, leaving corrosion aside. Where a pump has its own forecast, nothing else counts.
spec fn may_fit(survey: Survey, design: Pump) -> Bool {
  if not village.is_served(survey.village, design.flow_l_min) { return false }
  if not can_predict(survey) {
    may_fit_at(survey, design, least_level(survey))
  } else if design.flow_l_min > survey.test.rate() {
    may_fit_at(survey, design, predicted_level(survey, survey.village.needed_rate()))
  } else {
    any pipes: Int { fits(survey, design, pipes) }
  }
}

// Neither this level nor the sum at the pump's flow is below the inflow, and the pump could be
// installed with the water at this level.
spec fn may_fit_at(survey: Survey, design: Pump, level: Metres) -> Bool {
  0 <= level <= survey.borehole.main_inflow_m
    and not is_shown_dry_at(survey, design.flow_l_min)
    and any pipes: Int {
      installation.can_install(design, pipes, level, survey.borehole, survey.clearances)
    }
}

spec fn predicted_level(survey: Survey, rate: Hundredths) -> Metres {
  forecast.lowest_level(survey.test, survey.dry_season, survey.village, rate)
}

spec fn level_with(survey: Survey, design: Pump) -> Metres {
  max(
    predicted_level(survey, survey.village.needed_rate()),
    predicted_level(survey, design.flow_l_min),
  )
}

// What the village depends on, in the figures that the installer is given.
spec fn is_safe(survey: Survey, planned: Installation) -> Bool {
  planned.intake_m >= planned.lowest_level_m + survey.clearances.below_water_m
    and planned.lowest_level_m == level_with(survey, planned.pump)
    and forecast.allows_for(
      planned.lowest_level_m, survey.test, survey.dry_season, planned.pump.flow_l_min,
    )
    and planned.intake_m > survey.test.rest_level_m + survey.dry_season.drop_m
    and planned.intake_m == planned.pump.pipe_m * planned.pipes + planned.pump.cylinder_m
    and planned.intake_m + survey.clearances.above_bottom_m <= survey.borehole.depth()
    and installation.has_true_effort(planned)
    and installation.has_right_pipes(planned, survey.borehole, survey.clearances)
}

spec fn has_a_chance(survey: Survey, design: Pump) -> Bool {
  not is_shown_dry_at(survey, design.flow_l_min) and fits_unpumped(survey, design)
}

// The pump could be installed with the water where the season alone would leave it.
spec fn fits_unpumped(survey: Survey, design: Pump) -> Bool {
  level = survey.test.rest_level_m + survey.dry_season.drop_m
  level <= survey.borehole.depth() and any pipes: Int {
    installation.can_install(design, pipes, level, survey.borehole, survey.clearances)
  }
}

spec fn is_shown_dry(survey: Survey) -> Bool {
  is_shown_dry_at(survey, survey.village.needed_rate())
}

// The rest level, the seasonal drop and some reading's drawdown add up to below the main inflow,
// both as it was measured and when it is scaled to this flow from any measured rate.
spec fn is_shown_dry_at(survey: Survey, flow: Hundredths) -> Bool {
  rest = survey.test.rest_level_m.units
  room = survey.borehole.main_inflow_m.units - rest - survey.dry_season.drop_m.units
  room < 0 or any reading in survey.test.pumping {
    drawdown = reading.level_m.units - rest
    drawdown > room
      and every rate in survey.test.rates_l_min { drawdown * flow.units > room * rate.units }
  }
}

proof fn sum_shows_dry(survey: Survey, flow: Hundredths) {
  require flow > 0

  spec at_best = forecast.best_case_level(survey.test, survey.dry_season, flow)
  claim is_shown_dry_at(survey, flow) == (at_best > survey.borehole.main_inflow_m)

  rest = survey.test.rest_level_m.units
  room = survey.borehole.main_inflow_m.units - rest - survey.dry_season.drop_m.units
  deepest = survey.test.drawdown().units
  fastest = survey.test.fastest_rate().units
  prove (at_best > survey.borehole.main_inflow_m)
    == (deepest * min(flow.units, fastest) > room * fastest)
}

proof fn fits_in_higher_water(survey: Survey, design: Pump, level: Metres) {
  spec at_rest = survey.test.rest_level_m + survey.dry_season.drop_m

  require at_rest <= level

  claim every pipes: Int {
    if level <= survey.borehole.main_inflow_m
        and installation.can_install(design, pipes, level, survey.borehole, survey.clearances) {
      fits_unpumped(survey, design)
    }
  }
}

pub fn assess(survey: Survey, pumps: PumpTable) -> Assessment {
  // Every survey gets an answer, unless the forecast's floats fail their own check.
  claim terminates
  claim never panics except [forecast.further_drawdown]

  claim if result.verdict is :approve(approved) {
    is_sound(survey) and approved.size > 0 and every planned in approved {
      pumps.has(planned.pump)
        and suits(survey, planned.pump, planned.pipes)
        and is_safe(survey, planned)
    }
  }

  // Below the inflow, the test pump may only have been emptying the hole.
  claim if result.verdict is :approve(_) {
    every reading in survey.test.pumping { reading.level_m <= survey.borehole.main_inflow_m }
  }

  // A test pump that faltered gets no borehole approved, and none condemned for its trend or its
  // recovery.
  claim if pumping_test.water_rose(survey.test, survey.criteria) {
    result.verdict is not :approve(_)
      and result.lowest_level_m is none
      and not result.findings.has(:poor_recovery)
  }

  // Water that is well below rest, and never rose after the pump stopped, is never approved, unless
  // the survey asks for no recovery at all.
  claim if result.verdict is :approve(_) and survey.criteria.min_recovery_percent > 0 {
    survey.test.pumping.last() is some(stop) and any reading in survey.test.recovery {
      reading.level_m < stop.level_m or reading.level_m <= survey.test.rest_level_m + 0.05
    }
  }

  // No good borehole is turned down, and no pump that suits it is left out or set too deep.
  claim every design in pumps {
    every pipes: Int {
      if is_sound(survey) and suits(survey, design, pipes) {
        result.verdict is :approve(approved)
          and approved.any(planned => planned.pump == design and needed_pipes(planned) <= pipes)
      }
    }
  }

  // It is given up on exactly when no test could help, either the borehole or any of the pumps.
  // With the claims above, that leaves a retest for every other case.
  claim (result.verdict is :unsuitable)
    == (is_ruled_out(survey) or not pumps.any(design => may_suit(survey, design)))

  // No crew is sent back to a borehole whose readings already show that it runs dry.
  claim if is_shown_dry(survey) { result.verdict is :unsuitable }

  // Nor for pumps that could never work.
  claim if result.verdict is :retest { pumps.any(design => has_a_chance(survey, design)) }

  // A flawed test can only show that the borehole runs dry by the sum. One that is just too slow
  // shows it by the level at its own rate. Neither gives a predicted level.
  claim if not can_predict(survey) {
    result.lowest_level_m is none
      and result.findings.any(each => each is :runs_dry(_)) == runs_dry(survey)
  }

  claim if can_predict(survey) {
    result.lowest_level_m is some(level)
      and level == predicted_level(survey, survey.village.needed_rate())
      and forecast.allows_for(level, survey.test, survey.dry_season, survey.village.needed_rate())
  }

  // A test that went below the inflow is given as a reason, unless the borehole runs dry anyway.
  claim result.findings.has(:tested_below_inflow)
    == (went_below_inflow(survey) and not runs_dry(survey))

  // Nobody is told that the water recovers poorly unless a reading shows it.
  claim if result.findings.has(:poor_recovery) {
    pumping_test.is_seen_not_back(survey.test, survey.criteria)
  }

  // Nor over 5 cm or less, whatever share the survey asks for.
  claim if result.findings.has(:poor_recovery) {
    any reading in survey.test.recovery {
      reading.minute >= survey.test.duration() and reading.level_m > survey.test.rest_level_m + 0.05
    }
  }

  // Nothing is turned down without a reason, and no pump goes missing.
  claim every rejection in result.rejections {
    pumps.has(rejection.pump) and rejection.objections.size > 0
  }

  claim result.findings.is_empty() == is_sound(survey)
  claim if result.verdict is :approve(approved) {
    result.findings.is_empty() and approved.size + result.rejections.size == pumps.size
  } else {
    result.findings.size > 0 or result.rejections.size == pumps.size
  }

  outlook = village_outlook(survey)
  findings = borehole_findings(survey, outlook)

  var installations = List<Installation>(), rejections = List<Rejection>()
  for at, design in pumps {
    invariant every done in pumps[..at] {
      every pipes: Int {
        if is_sound(survey) and suits(survey, done, pipes) {
          installations.any(planned => planned.pump == done and needed_pipes(planned) <= pipes)
        }
      }
    }

    invariant (not installations.is_empty() or rejections.any(each => each.can_be_retested()))
      == pumps[..at].any(done => may_suit(survey, done))

    invariant every done in pumps[..at] {
      if may_suit(survey, done) { has_a_chance(survey, done) }
    }

    match fit(survey, design, outlook) {
      :suits(planned) => installations.push(planned)
      :rejected(rejection) => rejections.push(rejection)
    }
  }

  Assessment {
    verdict: verdict(findings, installations, rejections),
    lowest_level_m: if outlook is :predicted(level) { level } else { none },
    findings,
    rejections,
    advice: survey.water.advice(),
  }
}
