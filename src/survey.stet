// All that the technician knows about one borehole.
import json { Json }
import ./borehole { Borehole }
import ./forecast { DrySeason }
import ./installation { Clearances }
import ./pumping_test { Criteria, PumpingTest }
import ./village { Village }
import ./water { Water }

pub data Survey {
  borehole: Borehole,
  test: PumpingTest,
  criteria: Criteria = Criteria {},
  dry_season: DrySeason,
  village: Village,
  water: Water,
  clearances: Clearances,
} where has_levels_inside(test, borehole), "a water level is below the bottom of the borehole"

pub Survey is Json

fn has_levels_inside(test: PumpingTest, borehole: Borehole) -> Bool {
  test.rest_level_m <= borehole.depth()
    and test.pumping.all(reading => reading.level_m <= borehole.depth())
    and test.recovery.all(reading => reading.level_m <= borehole.depth())
}
