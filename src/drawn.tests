// A survey and three pumps for tests to generate. Each figure is drawn as a step along a range, and
// a test gives the ranges that come near the limits it is about. One wide range for every test
// would seldom come near any of them.
import ./forecast { Days, DrySeason }
import ./installation { SparePipes }
import ./pump { Pump, PumpTable }
import ./samples
import ./survey { Survey }
import ./units { Depth, Hundredths, Rate }
import ./village { Hours, Litres, Village }

const last_step = 20

type Step = Int where 0 <= it <= last_step

// A figure at the first step and at the last. Generated steps lean toward the first.
pub type Range = (Hundredths, Hundredths)

fn hundredths_at(step: Step, range: Range) -> Int {
  (first, last) = range
  first.units + (last - first).units * step / last_step
}

pub data Ranges {
  test_l_min: Range,
  // How much deeper the last pumping reading is.
  plunge_m: Range = (0, 0),
  drop_m: Range,
  other_litres: Range = (0, 0),
  hours: Range,
  flow_l_min: Range,
  reach_m: Range,
  effort_n: Range,
}

pub data Design { flow: Step, reach: Step, effort: Step }

pub data Drawn {
  rate: Step,
  plunge: Step,
  drop: Step,
  people: Step,
  other: Step,
  hours: Step,
  spare_pipes: SparePipes,
  designs: [Design; 3],
}

// The base survey with the drawn figures. Its village has 1 to 61 people, who take 300 L each.
pub fn Drawn.survey(self, ranges: Ranges, base: Survey, days: Days) -> Survey {
  var survey = copy base
  rate = Rate.units(hundredths_at(@rate, ranges.test_l_min))
  survey.test.rates_l_min = [rate, rate + 1]
  survey.test.pumping[9].level_m += Depth.units(10 * hundredths_at(@plunge, ranges.plunge_m))
  survey.dry_season = DrySeason {
    days,
    drop_m: Depth.units(10 * hundredths_at(@drop, ranges.drop_m)),
  }

  survey.clearances.spare_pipes = @spare_pipes
  survey.village = Village {
    people: 1 + 3 * @people,
    litres_per_person: 300,
    other_litres: Litres.units(hundredths_at(@other, ranges.other_litres) / 10),
    pumping_hours: Hours.units(hundredths_at(@hours, ranges.hours) / 10),
  }

  survey
}

pub fn Drawn.pumps(self, ranges: Ranges) -> PumpTable {
  List.filled_by(3, at => Pump {
    ..samples.pump(),
    name: "{at}",
    flow_l_min: Rate.units(hundredths_at(@designs[at].flow, ranges.flow_l_min)),
    max_depth_m: Depth.units(10 * hundredths_at(@designs[at].reach, ranges.reach_m)),
    max_effort_n: hundredths_at(@designs[at].effort, ranges.effort_n) / 100,
  })
}
