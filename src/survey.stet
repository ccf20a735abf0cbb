// All that the technician knows about one borehole.
import json { Json }
import ./borehole { Borehole }
import ./forecast { DrySeason }
import ./installation { Clearances }
import ./pumping_test { Criteria, PumpingTest }
import ./village { Village }
import ./water { Water }

pub data Survey {
  borehole: Borehole,
  test: PumpingTest,
  criteria: Criteria = Criteria {},
  dry_season: DrySeason,
  village: Village,
  water: Water,
  clearances: Clearances,
}
  where has_levels_inside(test, borehole), "a water level is below the bottom of the borehole",
    has_no_level_far_above_rest(test),
    "a water level is more than 0.5 m above the rest level; check the rest level, and give levels and not drawdowns"

pub Survey is Json

fn has_levels_inside(test: PumpingTest, borehole: Borehole) -> Bool {
  test.rest_level_m <= borehole.depth()
    and test.pumping.all(reading => reading.level_m <= borehole.depth())
    and test.recovery.all(reading => reading.level_m <= borehole.depth())
}

fn has_no_level_far_above_rest(test: PumpingTest) -> Bool {
  highest = test.rest_level_m - 0.5
  test.pumping.all(reading => reading.level_m >= highest)
    and test.recovery.all(reading => reading.level_m >= highest)
}

// The `where` above is tested wherever a Survey is read or built, so this holds of every one.
pub proof fn no_level_is_below_the_bottom(survey: Survey) {
  spec bottom = survey.borehole.casing[survey.borehole.casing.size - 1].to_m

  claim survey.test.rest_level_m <= bottom
  claim every reading in survey.test.pumping { reading.level_m <= bottom }
  claim every reading in survey.test.recovery { reading.level_m <= bottom }
}

// Neither pumping nor resting can lift the water much above where it stood, so no verdict and no
// forecast may rest on such a reading.
pub proof fn no_level_is_far_above_rest(survey: Survey) {
  spec highest = survey.test.rest_level_m.units - 500

  claim every reading in survey.test.pumping { reading.level_m.units >= highest }
  claim every reading in survey.test.recovery { reading.level_m.units >= highest }
}
