// A borehole that passes everything. Each test changes the part that it is about.
import ./borehole { Borehole, Section }
import ./forecast { DrySeason }
import ./installation { Clearances }
import ./pump { Pump }
import ./pumping_test { PumpingTest, Reading }
import ./survey { Survey }
import ./units { Depth, Minutes }
import ./village { Village }
import ./water { Limit, Result, Value, Water }

pub fn borehole() -> Borehole {
  Borehole {
    casing: [
      Section { from_m: 0, to_m: 33, lining: :plain, inner_diameter_mm: 103 },
      Section { from_m: 33, to_m: 42, lining: :screen, inner_diameter_mm: 103 },
      Section { from_m: 42, to_m: 48, lining: :plain, inner_diameter_mm: 80 },
    ],
    main_inflow_m: 35,
  }
}

pub fn readings(pairs: [(Minutes, Depth)]) -> List<Reading> {
  pairs.map(((minute, level_m)) => Reading { minute, level_m })
}

// Generated readings, sorted by time, with only the first for each time.
pub fn in_order(pairs: [(Minutes, Depth)]) -> List<Reading> {
  var ordered = readings(pairs).sorted_by(each => each.minute)
  ordered.dedup_by(each => each.minute)
  ordered
}

// A reading every 0.02 minutes for three days, all at one level.
pub fn logged(after: Minutes, level_m: Depth) -> List<Reading> {
  List.filled_by(216_000, at => Reading { minute: after + Minutes.units(2 * (at + 1)), level_m })
}

// The level falls by 0.3 m each time the minutes double, to 5 m below rest.
pub fn pumping_test() -> PumpingTest {
  PumpingTest {
    rest_level_m: 12,
    rates_l_min: [20.5, 20, 21],
    pumping: readings([
      (1, 14.63),
      (2, 14.93),
      (4, 15.23),
      (8, 15.53),
      (15, 15.8),
      (30, 16.1),
      (60, 16.4),
      (120, 16.7),
      (180, 16.88),
      (240, 17),
    ]),
    recovery: readings([(1, 14.37), (10, 13.39), (60, 12.69)]),
  }
}

// It needs 10 litres a minute.
pub fn village() -> Village {
  Village { people: 250, litres_per_person: 24, pumping_hours: 10 }
}

pub fn dry_season() -> DrySeason { DrySeason { days: 200, drop_m: 4 } }

pub fn water_with(results: [(Str, Value)]) -> Water {
  Water {
    limits: [
      Limit { test: "e_coli", min: none, max: 0, is_curable: true },
      Limit { test: "fluoride", min: none, max: 1.5 },
      Limit { test: "ph", min: 6.5, max: 8.5, is_required: false },
    ],
    results: results.map(((test, value)) => Result { test, value }),
  }
}

pub fn water() -> Water {
  water_with([("e_coli", 0), ("fluoride", 0.4), ("ph", 6.8), ("chloride_mg_l", 40)])
}

pub fn pump() -> Pump {
  Pump {
    name: "Lever",
    flow_l_min: 16,
    pipe_m: 3,
    cylinder_m: 0.5,
    width_mm: 75,
    max_depth_m: 45,
    piston_mm: 50,
    rod_kg_per_m: 0.6,
    lever_ratio: 4,
    efficiency_percent: 80,
    max_effort_n: 250,
    min_ph: 6.5,
    max_chloride_mg_l: 200,
  }
}

pub fn clearances() -> Clearances { Clearances { below_water_m: 2, above_bottom_m: 2.5 } }

pub fn survey() -> Survey {
  Survey {
    borehole: borehole(),
    test: pumping_test(),
    dry_season: dry_season(),
    village: village(),
    water: water(),
    clearances: clearances(),
  }
}
