// Judges a survey: `assess` gives the verdict, and the pumps that suit it. Its claims say that it
// follows rules.stet, and the parts in proofs/ compare one assessment with another.
part proofs/growth, proofs/spares, proofs/tables

import ./forecast
import ./installation { Installation, Obstacle, needed_pipes }
import ./pump { Corrosion, Pump, PumpTable }
import ./pumping_test { Flaw }
import ./rules
import ./survey { Survey }
import ./units { Hundredths, Metres }
import ./village
import ./water { Concern }

// Only an approval has installation depths, so that nobody installs from any other verdict.
pub type Verdict = approve(List<Installation>) | retest | unsuitable

// Something that stands in the way of approval, whichever pump is chosen. Here and in an
// Objection, there is a lowest level only if the village or that pump has its own forecast.
pub type Finding =
  | flawed_test(Flaw)
  | tested_too_slowly
  | poor_recovery
  | runs_dry(lowest_level: Metres?)
  | tested_below_inflow
  | unsafe_water(Concern)

// Something that stands in the way of one pump.
pub type Objection =
  | too_slow
  | no_forecast
  | faster_than_test
  | draws_below_inflow(lowest_level: Metres?)
  | cannot_install(Obstacle)
  | corrodes(Corrosion)

pub data Rejection { pump: Pump, objections: List<Objection> }

pub data Assessment {
  verdict: Verdict,
  // The lowest level if the village draws as slowly as it can. There is none if the test was
  // flawed, or was too slow for the village.
  lowest_level_m: Metres?,
  findings: List<Finding>,
  rejections: List<Rejection>,
  // Water tests that failed, but aren't required.
  advice: List<Concern>,
}

pub fn assess(survey: Survey, pumps: PumpTable) -> Assessment {
  // Every survey gets an answer, unless the forecast's floats fail their own check.
  claim terminates
  claim never panics except [forecast.further_drawdown]

  claim if result.verdict is :approve(approved) {
    rules.is_sound(survey) and approved.size > 0 and every planned in approved {
      pumps.has(planned.pump)
        and rules.is_acceptable(survey, planned.pump, planned.pipes)
        and rules.is_safe(survey, planned)
    }
  }

  // Below the inflow, the test pump may only have been emptying the hole.
  claim if result.verdict is :approve(_) {
    every reading in survey.test.pumping { reading.level_m <= survey.borehole.main_inflow_m }
  }

  // A test pump that faltered gets no borehole approved, and none condemned for its trend or its
  // recovery.
  claim if pumping_test.water_rose(survey.test, survey.criteria) {
    result.verdict is not :approve(_)
      and result.lowest_level_m is none
      and not result.findings.has(:poor_recovery)
  }

  // Water that is well below rest, and never rose after the pump stopped, is never approved, unless
  // the survey asks for no recovery at all.
  claim if result.verdict is :approve(_) and survey.criteria.min_recovery_percent > 0 {
    survey.test.pumping.last() is some(stop) and any reading in survey.test.recovery {
      reading.level_m < stop.level_m or reading.level_m <= survey.test.rest_level_m + 0.05
    }
  }

  // No good borehole is turned down, and no pump that suits it is left out or set too deep.
  claim every design in pumps {
    every pipes: Int {
      if rules.is_sound(survey) and rules.is_acceptable(survey, design, pipes) {
        result.verdict is :approve(approved)
          and approved.any(planned => planned.pump == design and needed_pipes(planned) <= pipes)
      }
    }
  }

  // It is given up on exactly when no test could help, either the borehole or any of the pumps.
  // With the claims above, that leaves a retest for every other case.
  claim (result.verdict is :unsuitable)
    == (rules.is_ruled_out(survey) or not pumps.any(design => rules.is_candidate(survey, design)))

  // No crew is sent back to a borehole whose readings already show that it runs dry.
  claim if rules.is_dry_in_best_case(survey) { result.verdict is :unsuitable }

  // Nor for pumps that could never work.
  claim if result.verdict is :retest {
    pumps.any(design => rules.works_in_best_case(survey, design))
  }

  // A flawed test can only show that the borehole runs dry by the best-case level. One that is just
  // too slow shows it by the level at its own rate. Neither gives a predicted level.
  claim if not rules.can_predict(survey) {
    result.lowest_level_m is none
      and result.findings.any(each => each is :runs_dry(_)) == rules.is_judged_dry(survey)
  }

  claim if rules.can_predict(survey) {
    result.lowest_level_m is some(level)
      and level == rules.predicted_level(survey, survey.village.needed_rate())
      and forecast.allows_for(level, survey.test, survey.dry_season, survey.village.needed_rate())
  }

  // A test that went below the inflow is given as a reason, unless the borehole runs dry anyway.
  claim result.findings.has(:tested_below_inflow)
    == (rules.went_below_inflow(survey) and not rules.is_judged_dry(survey))

  // Nobody is told that the water recovers poorly unless a reading shows it.
  claim if result.findings.has(:poor_recovery) {
    pumping_test.is_seen_not_back(survey.test, survey.criteria)
  }

  // Nor over 5 cm or less, whatever share the survey asks for.
  claim if result.findings.has(:poor_recovery) {
    any reading in survey.test.recovery {
      reading.minute >= survey.test.duration() and reading.level_m > survey.test.rest_level_m + 0.05
    }
  }

  // Nothing is turned down without a reason, and no pump goes missing.
  claim every rejection in result.rejections {
    pumps.has(rejection.pump) and rejection.objections.size > 0
  }

  claim result.findings.is_empty() == rules.is_sound(survey)
  claim if result.verdict is :approve(approved) {
    result.findings.is_empty() and approved.size + result.rejections.size == pumps.size
  } else {
    result.findings.size > 0 or result.rejections.size == pumps.size
  }

  outlook = village_outlook(survey)
  findings = borehole_findings(survey, outlook)

  var installations = List<Installation>(), rejections = List<Rejection>()
  for at, design in pumps {
    invariant every done in pumps[..at] {
      every pipes: Int {
        if rules.is_sound(survey) and rules.is_acceptable(survey, done, pipes) {
          installations.any(planned => planned.pump == done and needed_pipes(planned) <= pipes)
        }
      }
    }

    invariant (not installations.is_empty() or rejections.any(each => each.can_be_retested()))
      == pumps[..at].any(done => rules.is_candidate(survey, done))

    invariant every done in pumps[..at] {
      if rules.is_candidate(survey, done) { rules.works_in_best_case(survey, done) }
    }

    match fit(survey, design, outlook) {
      :suits(planned) => installations.push(planned)
      :rejected(rejection) => rejections.push(rejection)
    }
  }

  Assessment {
    verdict: verdict(findings, installations, rejections),
    lowest_level_m: if outlook is :predicted(level) { level } else { none },
    findings,
    rejections,
    advice: survey.water.advice(),
  }
}

// The same findings as `assess` gives, without trying any pump.
pub fn findings_on(survey: Survey) -> List<Finding> {
  claim result.is_empty() == rules.is_sound(survey)

  borehole_findings(survey, village_outlook(survey))
}

// ---- The verdict ----

// It takes a retest only if tests could clear every finding, and every objection to some pump.
fn verdict(findings: [Finding], installations: [Installation], rejections: [Rejection]) -> Verdict {
  if findings.is_empty() and not installations.is_empty() { return :approve(copy installations) }

  some_pump_may_suit =
    not installations.is_empty() or rejections.any(each => each.can_be_retested())
  if some_pump_may_suit and findings.all(each => each.can_be_retested()) {
    :retest
  } else {
    :unsuitable
  }
}

// Whether another test could clear this finding.
pub fn Finding.can_be_retested(self) -> Bool {
  match self {
    :flawed_test(_) | :tested_too_slowly | :tested_below_inflow => true
    :unsafe_water(:missing(_)) => true
    :unsafe_water(:failed(limit, _)) => limit.is_curable
    :poor_recovery | :runs_dry(_) => false
  }
}

// Whether another test could clear this objection.
pub fn Objection.can_be_retested(self) -> Bool {
  match self {
    :no_forecast | :faster_than_test | :corrodes(:untested(_)) => true
    :too_slow | :draws_below_inflow(_) | :cannot_install(_) => false
    :corrodes(:too_acid(_, _) | :too_salty(_, _)) => false
  }
}

fn Rejection.can_be_retested(self) -> Bool { @objections.all(each => each.can_be_retested()) }

// ---- The borehole, whichever pump is chosen ----

// What the test says of the water at the village's own rate. One that is too flawed or slow to
// predict a level may still show that the borehole runs dry, or how far the water falls at least.
type Outlook = predicted(lowest_level: Metres) | dry | at_least(level: Metres)

spec fn is_village_outlook(survey: Survey, outlook: Outlook) -> Bool {
  match outlook {
    :predicted(lowest) => rules.can_predict(survey)
      and lowest == rules.predicted_level(survey, survey.village.needed_rate())
      and forecast.allows_for(lowest, survey.test, survey.dry_season, survey.village.needed_rate())
      and if rules.is_dry_in_best_case(survey) { lowest > survey.borehole.main_inflow_m }
    :dry => not rules.can_predict(survey) and rules.is_judged_dry(survey)
    :at_least(level) => not rules.can_predict(survey)
      and not rules.is_judged_dry(survey)
      and not rules.is_dry_in_best_case(survey)
      and level == rules.least_level(survey)
      and level >= rules.seasonal_rest_level(survey)
  }
}

fn village_outlook(survey: Survey) -> Outlook {
  claim is_village_outlook(survey, result)

  rate = survey.village.needed_rate()
  inflow = survey.borehole.main_inflow_m
  if not survey.test.flaws(survey.criteria).is_empty() {
    if forecast.best_case_level(survey.test, survey.dry_season, rate) > inflow { return :dry }
    return :at_least(forecast.seasonal_rest_level(survey.test, survey.dry_season))
  }

  if rate <= survey.test.rate() {
    return :predicted(forecast.lowest_level(survey.test, survey.dry_season, survey.village, rate))
  }

  // This is at least as deep as the best-case level, so that needn't be worked out too.
  level = forecast.level_at_test_rate(survey.test, survey.dry_season, survey.village.pumping_hours)
  if level > inflow { :dry } else { :at_least(level) }
}

fn borehole_findings(survey: Survey, outlook: Outlook) -> List<Finding> {
  proved require is_village_outlook(survey, outlook)

  claim result.is_empty() == rules.is_sound(survey)
  claim if result.has(:poor_recovery) {
    pumping_test.is_seen_not_back(survey.test, survey.criteria)
      and not pumping_test.water_rose(survey.test, survey.criteria)
  }

  claim result.all(each => each.can_be_retested()) == not rules.is_ruled_out(survey)
  claim if rules.is_dry_in_best_case(survey) { result.any(each => each is :runs_dry(_)) }
  claim result.any(each => each is :runs_dry(_)) == rules.is_judged_dry(survey)
  claim result.has(:tested_below_inflow)
    == (rules.went_below_inflow(survey) and not rules.is_judged_dry(survey))

  var findings = survey.test.flaws(survey.criteria).map(flaw => Finding.flawed_test(flaw))

  // A flawed test can't condemn a borehole for its recovery.
  if findings.is_empty() and not survey.test.has_recovered(survey.criteria) {
    findings.push(:poor_recovery)
  }

  if survey.village.needed_rate() > survey.test.rate() { findings.push(:tested_too_slowly) }

  inflow = survey.borehole.main_inflow_m
  match outlook {
    :predicted(lowest) if lowest > inflow => findings.push(:runs_dry(lowest))
    :dry => findings.push(:runs_dry(none))
    :predicted(_) | :at_least(_) => {
      is_below = survey.test.pumping.any(reading => reading.level_m > inflow)
      if is_below { findings.push(:tested_below_inflow) }
    }
  }

  findings + survey.water.concerns().map(concern => Finding.unsafe_water(concern))
}

// ---- Each pump ----

type Fit = suits(Installation) | rejected(Rejection)

fn fit(survey: Survey, pump: Pump, outlook: Outlook) -> Fit {
  proved require is_village_outlook(survey, outlook)

  claim if result is :suits(planned) {
    planned.pump == pump
      and rules.is_acceptable(survey, pump, planned.pipes)
      and rules.is_safe(survey, planned)
  }

  claim every pipes: Int {
    if rules.is_sound(survey) and rules.is_acceptable(survey, pump, pipes) {
      result is :suits(planned) and needed_pipes(planned) <= pipes
    }
  }

  claim (result is :rejected(rejection) and not rejection.can_be_retested())
    == not rules.is_candidate(survey, pump)

  claim if rules.is_candidate(survey, pump) { rules.works_in_best_case(survey, pump) }

  claim if result is :rejected(rejection) {
    rejection.pump == pump and rejection.objections.size > 0
  }

  corrosion = pump.corrosion(survey.water).map(risk => Objection.corrodes(risk))
  planned = install(survey, pump, outlook) catch objection {
    return :rejected(Rejection { pump, objections: [objection] + corrosion })
  }

  if corrosion.is_empty() {
    :suits(planned)
  } else {
    :rejected(Rejection { pump, objections: corrosion })
  }
}

// A fast pump takes the water lower than the village's average rate would, so each pump gets a
// forecast of its own.
fn install(survey: Survey, pump: Pump, outlook: Outlook) -> Installation fails Objection {
  proved require is_village_outlook(survey, outlook)

  claim every pipes: Int {
    if rules.is_sound(survey) and rules.is_acceptable(survey, pump, pipes) {
      succeeds and needed_pipes(result) <= pipes
    }
  }

  claim rules.is_candidate_but_for_corrosion(survey, pump)
    == (succeeds or fails :no_forecast or fails :faster_than_test)
  claim if succeeds or fails :no_forecast or fails :faster_than_test {
    rules.works_in_best_case(survey, pump)
  }

  if pump.flow_l_min < survey.village.needed_rate() { fail :too_slow }
  at_village_rate = match outlook {
    :predicted(lowest) => lowest
    :dry => fail :draws_below_inflow(none)
    :at_least(level) => fail objection_at_best(survey, pump, level) else :no_forecast
  }

  if pump.flow_l_min > survey.test.rate() {
    fail objection_at_best(survey, pump, at_village_rate) else :faster_than_test
  }

  at_pump_rate =
    forecast.lowest_level(survey.test, survey.dry_season, survey.village, pump.flow_l_min)
  lowest = max(at_village_rate, at_pump_rate)
  if lowest > survey.borehole.main_inflow_m { fail :draws_below_inflow(lowest) }

  proof rules.installs_in_higher_water(survey, pump, lowest)
  installation.plan(pump, lowest, survey.borehole, survey.clearances) catch obstacle {
    fail :cannot_install(obstacle)
  }
}

// What already rules out a pump that has no forecast of its own, given that the water will fall at
// least to `level`.
fn objection_at_best(survey: Survey, pump: Pump, level: Metres) -> Objection? {
  proved require level >= rules.seasonal_rest_level(survey)

  claim (result is none) == rules.passes_without_forecast(survey, pump, level)
  claim if result is none { rules.works_in_best_case(survey, pump) }
  claim result is none | some(:draws_below_inflow(none) | :cannot_install(_))

  proof rules.best_case_level_shows_dry(survey, pump.flow_l_min)
  at_best = forecast.best_case_level(survey.test, survey.dry_season, pump.flow_l_min)
  if max(at_best, level) > survey.borehole.main_inflow_m { return :draws_below_inflow(none) }

  _ = installation.plan(pump, level, survey.borehole, survey.clearances) catch obstacle {
    return :cannot_install(obstacle)
  }

  none
}
