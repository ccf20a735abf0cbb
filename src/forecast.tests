import math { pi }
import ./samples { readings }
import ./units { Minutes }

// Falls by 1 m as the minutes double, and recovers at once.
fn steep_test() -> PumpingTest {
  PumpingTest {
    rest_level_m: 10,
    rates_l_min: [20],
    pumping: readings([(180, 14), (360, 15)]),
    recovery: readings([(60, 10)]),
  }
}

fn village_using(litres: Int) -> Village {
  Village { people: litres, litres_per_person: 1, pumping_hours: 24 }
}

const one_day = DrySeason { days: 1, drop_m: 0 }

test "repeating the test gives its level, and a shorter run earns no credit" {
  expect lowest_level(steep_test(), one_day, village_using(each(7200, 100)), 20) == 15
}

test "the seasonal drop is added whole, and the drawdown in proportion to the rate" {
  season = DrySeason { days: 1, drop_m: 3 }
  expect lowest_level(steep_test(), season, village_using(100), 10) == 15.5
  expect lowest_level(steep_test(), season, village_using(1), 0.01) == 13.003
}

test "pumping day and night carries the test's line on" {
  // 200 days are 800 times the test, which is 9.6439 doublings.
  season = DrySeason { days: 200, drop_m: 0 }
  expect lowest_level(steep_test(), season, village_using(28_800), 20) == 24.644
}

test "a late steepening sets the slope" {
  steepening = PumpingTest { ..steep_test(), pumping: readings([(180, 14), (288, 14), (360, 15)]) }

  // The last metre took a quarter more time, and so does this run.
  level = lowest_level(steepening, one_day, village_using(9000), 20)
  expect 16 <= level <= 16.001
}

test "a poor recovery sets the slope" {
  // After as long again, what is left is the fall for one doubling.
  depleted = PumpingTest { ..steep_test(), recovery: readings([(360, 12)]) }
  expect 17 <= lowest_level(depleted, one_day, village_using(14_400), 20) <= 17.001
}

test "a full recovery days later doesn't hide a poor one" {
  sluggish = PumpingTest { ..steep_test(), recovery: readings([(360, 12), (4320, 10)]) }
  expect 17 <= lowest_level(sluggish, one_day, village_using(14_400), 20) <= 17.001
}

test "water that is still down long afterwards sets the slope, though it was back in time" {
  // Three times as long again leaves the fall for a third more time, and this run takes that long.
  depleted = PumpingTest { ..steep_test(), recovery: readings([(360, 10.5), (1080, 10.5)]) }
  expect 15.5 <= lowest_level(depleted, one_day, village_using(9600), 20) <= 15.501
}

test "a recovery reading at minute 0 shows no trend, whether or not another follows it" {
  recovery = readings(each<List<(Minutes, Depth)>>([(0, 15)], [(0, 15), (720, 10)]))
  sheet = PumpingTest { ..steep_test(), recovery }
  expect 16 <= lowest_level(sheet, one_day, village_using(14_400), 20) <= 16.001
}

test "a recovery reading counts however soon after minute 0 it is" {
  // 5 m are left over 4.5563 cycles, which is 0.3303 m for a doubling.
  flat = PumpingTest {
    ..steep_test(),
    pumping: readings([(180, 15), (360, 15)]),
    recovery: readings([(0.01, 15)]),
  }

  expect lowest_level(flat, one_day, village_using(14_400), 20) == 15.331
}

test "a level that rose during the test isn't expected to go on rising" {
  rising = PumpingTest { ..steep_test(), pumping: readings([(180, 15), (360, 14)]) }
  expect lowest_level(rising, samples.dry_season(), village_using(14_400), 20) == 15 + 4
}

test "the most extreme readings give a level, and don't overflow" {
  extreme = PumpingTest {
    rest_level_m: 0,
    rates_l_min: [10_000],
    pumping: readings([(0.01, 0), (0.02, 2000)]),
    recovery: readings([(1_000_000, 2000)]),
  }

  village = Village { people: 1_000_000, litres_per_person: 14.4, pumping_hours: 24 }
  expect lowest_level(extreme, DrySeason { days: 3650, drop_m: 2000 }, village, 10_000) > 4000
}

test "the steepest slope and the most cycles that the ranges allow still give a level" {
  briefest = PumpingTest {
    rest_level_m: 0,
    rates_l_min: [10],
    pumping: readings([(0.01, 2000)]),
    recovery: readings([(1_000_000, 2000)]),
  }

  level = lowest_level(briefest, DrySeason { days: 3650, drop_m: 0 }, village_using(14_400), 10)
  expect 4.0e12 < F64(level) < 4.1e12
}

// The drawdown in an ideal aquifer, by Theis's exact solution, which the forecast approximates.
// Transmissivity is in square metres a day.
fn theis(transmissivity: F64, litres_a_minute: F64, minutes: F64) -> F64 {
  if minutes <= 0.0 { return 0.0 }
  (radius, storativity) = (0.08, 0.01)
  u = radius * radius * storativity / (4.0 * transmissivity * minutes / 1440.0)
  well_function = -0.5772156649 - u.ln() + u - u * u / 4.0 + u * u * u / 18.0
  litres_a_minute * 1.44 / (4.0 * pi * transmissivity) * well_function
}

fn reading_of(minute: Minutes, drawdown: F64) -> Reading {
  Reading { minute, level_m: Metres.from_float(10.0 + drawdown, :half_up) else panic("it's small") }
}

test "the forecast is within 2 cm of an ideal aquifer that is pumped every day" {
  transmissivity = each(0.5, 2.0, 20.0)
  days = each(1, 30, 200)
  times: List<Minutes> = [30, 60, 120, 180, 240]
  ideal = PumpingTest {
    rest_level_m: 10,
    rates_l_min: [20],
    pumping: times.map(minute => reading_of(minute, theis(transmissivity, 20.0, F64(minute)))),
    recovery: [
      reading_of(60, theis(transmissivity, 20.0, 300.0) - theis(transmissivity, 20.0, 60.0)),
    ],
  }

  // 6,000 litres take 400 minutes at 15 litres a minute.
  var exact = 14.0
  for day in 0..days {
    stopped = 1440.0 * F64(day)
    exact += theis(transmissivity, 15.0, stopped + 400.0) - theis(transmissivity, 15.0, stopped)
  }

  level = lowest_level(ideal, DrySeason { days, drop_m: 4 }, samples.village(), 15)
  expect (F64(level) - exact).abs() < 0.02
}

type Time = Int where 0 <= it <= 24
type TensOfMinutes = Int where 1 <= it <= 30
type Centimetres = Int where 0 <= it <= 3000
type People = Int where 1 <= it <= 14_400

// Readings at round times, so that they often fall at the ends of the windows that the rules give.
fn round_readings(levels: [(Int, Centimetres)]) -> List<Reading> {
  samples.in_order(levels.map(((minute, level)) => {
    (Minutes.units(100 * minute), Depth.units(10 * level))
  }))
}

// Five hours of pumping at 20 L/min from a rest level of 10 m, with any levels at all. Its
// pumping readings are timed back from the stop, and its recovery's are in half hours.
fn odd_test(
  end: Centimetres,
  pumping: [(TensOfMinutes, Centimetres)],
  recovery: [(Time, Centimetres)],
) -> PumpingTest {
  PumpingTest {
    rest_level_m: 10,
    rates_l_min: [21, 20],
    pumping: round_readings(
      pumping.map(((early, level)) => (300 - 10 * early, level)) + [(300, end)]
    ),
    recovery: round_readings(recovery.map(((time, level)) => (30 * time, level))),
  }
}

// The forecast for an `odd_test`, as README.md and NOTES.md give it, with none of the code's
// helpers.
fn plain_level(test: PumpingTest, season: DrySeason, litres: F64, rate: F64) -> F64 {
  var drawdown = 0.0, trend = 0.0
  for at, reading in test.pumping {
    (minute, level) = (F64(reading.minute), F64(reading.level_m))
    drawdown = max(drawdown, level - 10.0)
    if minute < 150.0 { continue }
    for later in test.pumping[at + 1..] {
      trend = max(trend, (F64(later.level_m) - level) / (300.0 / min(minute, 270.0)).ln())
    }
  }

  for at, reading in test.recovery {
    (minute, level) = (F64(reading.minute), F64(reading.level_m))
    counts = at == test.recovery.size - 1 or minute <= 300.0 < F64(test.recovery[at + 1].minute)
    if counts and minute > 0.0 {
      trend = max(trend, (level - 10.0) / (1.0 + 300.0 / minute).ln())
    }
  }

  // The last day's run, and then what is left of each run before it.
  run = litres / rate
  if run > 300.0 { drawdown += trend * (run / 300.0).ln() }
  for day in 1..season.days {
    stopped = 1440.0 * F64(day)
    drawdown += trend * ((stopped + run).ln() - stopped.ln())
  }

  10.0 + F64(season.drop_m) + drawdown * rate / 20.0
}

test "the forecast is a plain version's, rounded down the hole" (
  end: Centimetres,
  pumping: List<(TensOfMinutes, Centimetres)>,
  recovery: List<(Time, Centimetres)>,
  season: DrySeason,
  people: People,
  is_gentle: Bool,
) {
  test = odd_test(end, pumping, recovery)
  rate: Hundredths = if is_gentle { 10.01 } else { 20 }
  plain = plain_level(test, season, F64(people), F64(rate))

  // The code rounds up to the millimetre twice. The nanometre is for the floats.
  level = F64(lowest_level(test, season, village_using(people), rate))
  expect plain - 1e-9 <= level < plain + 0.002
}

test "the level at the test's rate is a plain version's, and no village that it serves is lower" (
  end: Centimetres,
  pumping: List<(TensOfMinutes, Centimetres)>,
  recovery: List<(Time, Centimetres)>,
  season: DrySeason,
  pumping_hours: Hours,
  spared: People,
) {
  test = odd_test(end, pumping, recovery)
  litres = 120 * pumping_hours.units
  plain = plain_level(test, season, F64(litres), 20.0)
  level = level_at_test_rate(test, season, pumping_hours)
  expect plain - 1e-9 <= F64(level) < plain + 0.002

  for people in [litres, max(1, litres - spared)] {
    village = Village { people, litres_per_person: 1, pumping_hours }
    expect lowest_level(test, season, village, village.needed_rate()) <= level
  }
}

test "a longer season, more people or a worse recovery never gives a shallower level" (
  end: Centimetres,
  pumping: List<(TensOfMinutes, Centimetres)>,
  recovery: List<(Time, Centimetres)>,
  season: DrySeason,
  people: People,
  worsened: Size,
) {
  var test = odd_test(end, pumping, recovery)
  village = village_using(people)
  level = lowest_level(test, season, village, 20)
  expect lowest_level(test, DrySeason { ..season, days: 3650 }, village, 20) >= level
  expect lowest_level(test, season, village_using(2 * people), 20) >= level

  if test.recovery.is_empty() { return }
  test.recovery[worsened % test.recovery.size].level_m += 1
  expect lowest_level(test, season, village, 20) >= level
}

// A run that is twice the test has its whole second half over again, on a scale of tenfolds. One
// that is a quarter longer has its last fifth, and one that is a ninth longer has its last tenth.
test "whatever the water fell late in the test, it is forecast to fall again in a longer run" (
  end: Centimetres,
  pumping: List<(TensOfMinutes, Centimetres)>,
  recovery: List<(Time, Centimetres)>,
) {
  test = odd_test(end, pumping, recovery)
  stretches: List<(Minutes, Int)> = [(150, 12_000), (240, 7500), (270, 6667)]
  for (from, litres) in stretches {
    level = lowest_level(test, one_day, village_using(litres), 20)
    late = test.pumping.filter(reading => reading.minute >= from)
    for at, earlier in late {
      for later in late[at + 1..] {
        expect level >= later.level_m + (later.level_m - earlier.level_m)
      }
    }
  }
}
