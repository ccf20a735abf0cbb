// The rules that a survey and its pumps are judged by, in the words that the claims use. Nothing
// here runs. It is written apart from the judging in approval.stet, which is proved to follow it.
import ./forecast
import ./installation { Installation, needed_pipes }
import ./pump { Pump }
import ./pumping_test
import ./survey { Survey }
import ./units { Hundredths, Metres }
import ./village
import ./water

// ---- How low the water gets ----

// Where the water would stand at the end of the dry season, if nobody pumped.
pub spec fn seasonal_rest_level(survey: Survey) -> Metres {
  survey.test.rest_level_m + survey.dry_season.drop_m
}

// The village has a forecast only if the test was adequate, and fast enough for it.
pub spec fn can_predict(survey: Survey) -> Bool {
  pumping_test.is_adequate(survey.test, survey.criteria)
    and village.is_served(survey.village, survey.test.rate())
}

pub spec fn predicted_level(survey: Survey, rate: Hundredths) -> Metres {
  forecast.lowest_level(survey.test, survey.dry_season, survey.village, rate)
}

// A pump's own forecast, which is never above the village's.
spec fn level_with(survey: Survey, design: Pump) -> Metres {
  max(
    predicted_level(survey, survey.village.needed_rate()),
    predicted_level(survey, design.flow_l_min),
  )
}

// How far the water is known to fall for a village that has no forecast. A test that was only too
// slow shows what its own rate would do, and a flawed one leaves just the season.
pub spec fn least_level(survey: Survey) -> Metres {
  if pumping_test.is_adequate(survey.test, survey.criteria) {
    forecast.level_at_test_rate(survey.test, survey.dry_season, survey.village.pumping_hours)
  } else {
    seasonal_rest_level(survey)
  }
}

// Even the best-case level is below the main inflow. That is, the rest level, the seasonal drop and
// some reading's drawdown add up to below it, both as that was measured and when it is scaled to
// this flow from any measured rate.
spec fn is_dry_in_best_case_at(survey: Survey, flow: Hundredths) -> Bool {
  room = survey.borehole.main_inflow_m.units - seasonal_rest_level(survey).units
  room < 0 or any reading in survey.test.pumping {
    drawdown = reading.level_m.units - survey.test.rest_level_m.units
    drawdown > room
      and every rate in survey.test.rates_l_min { drawdown * flow.units > room * rate.units }
  }
}

// The same, at the village's rate.
pub spec fn is_dry_in_best_case(survey: Survey) -> Bool {
  is_dry_in_best_case_at(survey, survey.village.needed_rate())
}

pub proof fn best_case_level_shows_dry(survey: Survey, flow: Hundredths) {
  require flow > 0

  spec at_best = forecast.best_case_level(survey.test, survey.dry_season, flow)
  claim is_dry_in_best_case_at(survey, flow) == (at_best > survey.borehole.main_inflow_m)

  room = survey.borehole.main_inflow_m.units - seasonal_rest_level(survey).units
  deepest = survey.test.drawdown().units
  fastest = survey.test.fastest_rate().units
  prove (at_best > survey.borehole.main_inflow_m)
    == (deepest * min(flow.units, fastest) > room * fastest)
}

// ---- The borehole, whichever pump is chosen ----

// The test was adequate and stayed at or above the inflow, the water came back and is drinkable,
// and the borehole can give the village's rate all season.
pub spec fn is_sound(survey: Survey) -> Bool {
  pumping_test.is_adequate(survey.test, survey.criteria)
    and not went_below_inflow(survey)
    and pumping_test.is_back_in_time(survey.test, survey.criteria)
    and water.is_drinkable(survey.water)
    and village.is_served(survey.village, survey.test.rate())
    and predicted_level(survey, survey.village.needed_rate()) <= survey.borehole.main_inflow_m
}

pub spec fn went_below_inflow(survey: Survey) -> Bool {
  any reading in survey.test.pumping { reading.level_m > survey.borehole.main_inflow_m }
}

// No further test or treatment could make the borehole sound.
pub spec fn is_ruled_out(survey: Survey) -> Bool {
  recovers_poorly = pumping_test.is_adequate(survey.test, survey.criteria)
    and not pumping_test.is_back_in_time(survey.test, survey.criteria)
  is_judged_dry(survey) or recovers_poorly or water.is_incurable(survey.water)
}

// Running dry is a reason against the borehole. That goes by the most that the test can show, so
// only a flawed one is left with the best case.
pub spec fn is_judged_dry(survey: Survey) -> Bool {
  if can_predict(survey) {
    predicted_level(survey, survey.village.needed_rate()) > survey.borehole.main_inflow_m
  } else if pumping_test.is_adequate(survey.test, survey.criteria) {
    least_level(survey) > survey.borehole.main_inflow_m
  } else {
    is_dry_in_best_case(survey)
  }
}

// ---- A pump that is approved ----

// All that a pump must meet with this many pipes, in a borehole that is sound.
pub spec fn is_acceptable(survey: Survey, design: Pump, pipes: Int) -> Bool {
  village.is_served(survey.village, design.flow_l_min)
    and design.flow_l_min <= survey.test.rate()
    and pump.withstands(design, survey.water)
    and works_at_own_forecast(survey, design, pipes)
}

// The pump keeps the water at or above the inflow, and can work under it with this many pipes.
spec fn works_at_own_forecast(survey: Survey, design: Pump, pipes: Int) -> Bool {
  level_with(survey, design) <= survey.borehole.main_inflow_m
    and installation.can_install(
      design,
      pipes,
      level_with(survey, design),
      survey.borehole,
      survey.clearances,
    )
}

// What the village depends on, in the figures that the installer is given.
pub spec fn is_safe(survey: Survey, planned: Installation) -> Bool {
  planned.intake_m >= planned.lowest_level_m + survey.clearances.below_water_m
    and planned.lowest_level_m == level_with(survey, planned.pump)
    and forecast.allows_for(
      planned.lowest_level_m, survey.test, survey.dry_season, planned.pump.flow_l_min,
    )
    and planned.intake_m > seasonal_rest_level(survey)
    and planned.intake_m == planned.pump.pipe_m * planned.pipes + planned.pump.cylinder_m
    and planned.intake_m + survey.clearances.above_bottom_m <= survey.borehole.depth()
    and installation.has_true_effort(planned)
    and installation.has_right_pipes(planned, survey.borehole, survey.clearances)
}

// The next two leave out the rest of the table, which never changes what a pump is approved with.
pub spec fn is_approvable(survey: Survey, design: Pump) -> Bool {
  is_sound(survey) and any pipes: Int { is_acceptable(survey, design, pipes) }
}

pub spec fn is_as_approved(survey: Survey, planned: Installation) -> Bool {
  is_sound(survey)
    and is_acceptable(survey, planned.pump, planned.pipes)
    and is_safe(survey, planned)
    and every pipes: Int {
      if is_acceptable(survey, planned.pump, pipes) { needed_pipes(planned) <= pipes }
    }
}

// ---- A pump that is worth a retest ----

// Nothing that is known so far is against the pump.
pub spec fn is_candidate(survey: Survey, design: Pump) -> Bool {
  is_candidate_but_for_corrosion(survey, design) and not pump.is_attacked(design, survey.water)
}

// Where a pump has its own forecast, nothing else counts.
pub spec fn is_candidate_but_for_corrosion(survey: Survey, design: Pump) -> Bool {
  if not village.is_served(survey.village, design.flow_l_min) { return false }
  if not can_predict(survey) {
    passes_without_forecast(survey, design, least_level(survey))
  } else if design.flow_l_min > survey.test.rate() {
    passes_without_forecast(survey, design, predicted_level(survey, survey.village.needed_rate()))
  } else {
    any pipes: Int { works_at_own_forecast(survey, design, pipes) }
  }
}

// Neither this level nor the best-case level at the pump's flow is below the inflow, and the pump
// could be installed with the water at this level.
pub spec fn passes_without_forecast(survey: Survey, design: Pump, level: Metres) -> Bool {
  0 <= level <= survey.borehole.main_inflow_m
    and not is_dry_in_best_case_at(survey, design.flow_l_min)
    and any pipes: Int {
      installation.can_install(design, pipes, level, survey.borehole, survey.clearances)
    }
}

// The least that any retest needs of a pump. It is stated apart from `is_candidate`, so that a slip
// in that rule can't send a crew back for a pump that could never work.
pub spec fn works_in_best_case(survey: Survey, design: Pump) -> Bool {
  not is_dry_in_best_case_at(survey, design.flow_l_min)
    and can_install_at_seasonal_rest(survey, design)
}

spec fn can_install_at_seasonal_rest(survey: Survey, design: Pump) -> Bool {
  level = seasonal_rest_level(survey)
  level <= survey.borehole.depth() and any pipes: Int {
    installation.can_install(design, pipes, level, survey.borehole, survey.clearances)
  }
}

pub proof fn installs_in_higher_water(survey: Survey, design: Pump, level: Metres) {
  require seasonal_rest_level(survey) <= level

  claim every pipes: Int {
    if level <= survey.borehole.main_inflow_m
        and installation.can_install(design, pipes, level, survey.borehole, survey.clearances) {
      can_install_at_seasonal_rest(survey, design)
    }
  }
}
