// The library's entry point: `assess` gives the verdict on a survey, and the pumps that suit it.
import ./forecast
import ./installation { Installation, Obstacle }
import ./pump { Corrosion, Pump, PumpTable }
import ./pumping_test { Flaw }
import ./survey { Survey }
import ./units { Metres }
import ./water { Concern }

// Only an approval has installation depths, so that nobody installs from any other verdict.
pub type Verdict = approve(List<Installation>) | retest | unsuitable

// Something that stands in the way of approval, whichever pump is chosen.
pub type Finding =
  | flawed_test(Flaw)
  | tested_too_slowly
  | poor_recovery
  | runs_dry(lowest_level: Metres)
  | unsafe_water(Concern)

// Something that stands in the way of one pump.
pub type Objection =
  | too_slow
  | no_forecast
  | faster_than_test
  | draws_below_inflow(lowest_level: Metres)
  | cannot_install(Obstacle)
  | corrodes(Corrosion)

pub data Rejection { pump: Pump, objections: List<Objection> }

pub data Assessment {
  verdict: Verdict,
  // The lowest level if the village draws as slowly as it can. An inadequate test gives none.
  lowest_level_m: Metres?,
  findings: List<Finding>,
  rejections: List<Rejection>,
  // Water tests that failed, but aren't required.
  advice: List<Concern>,
}

// Whether another test could clear this finding.
pub fn Finding.can_be_retested(self) -> Bool {
  match self {
    :flawed_test(_) | :tested_too_slowly | :unsafe_water(:missing(_)) => true
    :unsafe_water(:failed(limit, _)) => limit.is_curable
    :poor_recovery | :runs_dry(_) => false
  }
}

// Whether another test could clear this objection.
pub fn Objection.can_be_retested(self) -> Bool {
  match self {
    :no_forecast | :faster_than_test | :corrodes(:untested(_)) => true
    :too_slow | :draws_below_inflow(_) | :cannot_install(_) => false
    :corrodes(:too_acid(_, _) | :too_salty(_, _)) => false
  }
}

fn Rejection.can_be_retested(self) -> Bool { @objections.all(each => each.can_be_retested()) }

// The lowest level at the village's own rate, if the test is good enough to predict it.
fn village_level(survey: Survey) -> Metres? {
  rate = survey.village.needed_rate()
  if not survey.test.flaws(survey.criteria).is_empty() or rate > survey.test.rate() { return none }
  forecast.lowest_level(survey.test, survey.dry_season, survey.village, rate)
}

fn borehole_findings(survey: Survey, level: Metres?) -> List<Finding> {
  var findings = survey.test.flaws(survey.criteria).map(flaw => Finding.flawed_test(flaw))

  // A flawed test can't condemn a borehole.
  if findings.is_empty() and not survey.test.has_recovered(survey.criteria) {
    findings.push(:poor_recovery)
  }

  if survey.village.needed_rate() > survey.test.rate() { findings.push(:tested_too_slowly) }
  if level is some(lowest) and lowest > survey.borehole.main_inflow_m {
    findings.push(:runs_dry(lowest))
  }

  findings + survey.water.concerns().map(concern => Finding.unsafe_water(concern))
}

// A fast pump takes the water lower than the village's average rate would, so each pump gets a
// forecast of its own.
fn install(survey: Survey, pump: Pump, level: Metres?) -> Installation fails Objection {
  if pump.flow_l_min < survey.village.needed_rate() { fail :too_slow }
  at_village_rate = level else fail :no_forecast
  if pump.flow_l_min > survey.test.rate() { fail :faster_than_test }

  at_pump_rate =
    forecast.lowest_level(survey.test, survey.dry_season, survey.village, pump.flow_l_min)
  lowest = max(at_village_rate, at_pump_rate)
  if lowest > survey.borehole.main_inflow_m { fail :draws_below_inflow(lowest) }

  installation.plan(pump, lowest, survey.borehole, survey.clearances) catch obstacle {
    fail :cannot_install(obstacle)
  }
}

type Fit = suits(Installation) | rejected(Rejection)

fn fit(survey: Survey, pump: Pump, level: Metres?) -> Fit {
  corrosion = pump.corrosion(survey.water).map(risk => Objection.corrodes(risk))
  planned = install(survey, pump, level) catch objection {
    return :rejected(Rejection { pump, objections: [objection] + corrosion })
  }

  if corrosion.is_empty() {
    :suits(planned)
  } else {
    :rejected(Rejection { pump, objections: corrosion })
  }
}

// It takes a retest only if tests could clear every finding, and every objection to some pump.
fn verdict(findings: [Finding], installations: [Installation], rejections: [Rejection]) -> Verdict {
  if findings.is_empty() and not installations.is_empty() { return :approve(copy installations) }

  some_pump_may_suit =
    not installations.is_empty() or rejections.any(each => each.can_be_retested())
  if some_pump_may_suit and findings.all(each => each.can_be_retested()) {
    :retest
  } else {
    :unsuitable
  }
}

pub fn assess(survey: Survey, pumps: PumpTable) -> Assessment {
  level = village_level(survey)
  findings = borehole_findings(survey, level)

  var installations = List<Installation>(), rejections = List<Rejection>()
  for pump in pumps {
    match fit(survey, pump, level) {
      :suits(planned) => installations.push(planned)
      :rejected(rejection) => rejections.push(rejection)
    }
  }

  Assessment {
    verdict: verdict(findings, installations, rejections),
    lowest_level_m: level,
    findings,
    rejections,
    advice: survey.water.advice(),
  }
}
