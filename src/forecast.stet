// Predicts how low the water will be on the last day of the dry season.
//
// This is the Cooper-Jacob method: at a constant rate, the level falls by the same amount, called
// the slope here, each time the minutes of pumping grow tenfold. Wherever there is a choice, it
// takes the one that gives the deeper level.
import json { Json }
import ./pumping_test { PumpingTest, Reading }
import ./units { Depth, Hundredths, Metres, Minutes, Rate }
import ./village { Hours, Village }

const minutes_a_day = 1440.0

// The cycles, or tenfolds of time, from nine tenths of the way through any test to its end.
const cycles_in_last_tenth = (10.0 / 9.0).log10()

// The ranges of the readings allow a slope of under 5e11 m, and under 9 cycles. No real borehole
// comes near this, which only shows that the sums can't overflow.
const max_further_drawdown: Metres = 5_000_000_000_000

pub type Days = Int where 1 <= it <= 3650

pub data DrySeason {
  days: Days,
  // How much further the rest level would fall after the day of the test, if nobody pumped.
  drop_m: Depth,
}

pub DrySeason is Json

// How many times the minutes grow tenfold from one time to another. Floats would divide by zero
// without a word, so each caller has to prove that the times are apart, and after minute 0.
fn cycles_between(earlier: Minutes, later: Hundredths) -> F64 {
  proved require 0 < earlier < later

  (F64(later) / F64(earlier)).log10()
}

// The steepest slope, in metres, that either the pumping's second half or the recovery shows. A
// small aquifer that is being emptied may only give itself away by not refilling.
fn slope(test: PumpingTest) -> F64 {
  proved require test.duration() > 0

  max(
    pumping_slope(test),
    max(recovery_slope(test, test.timely_recovery()), recovery_slope(test, test.recovery.last())),
  )
}

// The steepest slope from any reading in the second half to the deepest level after it, as if that
// were read at the stop. Earlier readings would hide a late steepening.
fn pumping_slope(test: PumpingTest) -> F64 {
  proved require test.duration() > 0

  end = test.pumping.last() else return 0.0

  var steepest = 0.0, deepest_after = end.level_m, largest_fall: Metres = 0
  for reading in reverse test.pumping[..test.pumping.size - 1] {
    if reading.minute * 2 < end.minute { break }
    fall = deepest_after - reading.level_m
    deepest_after = max(deepest_after, reading.level_m)

    // An earlier reading can only be steeper if the water fell further from it. That spares most of
    // a logger's readings a logarithm.
    if fall <= largest_fall { continue }
    largest_fall = fall

    // A fall is spread over at least the last tenth, or a centimetre near the end would skew it.
    cycles = max(cycles_in_last_tenth, cycles_between(reading.minute, end.minute))
    steepest = max(steepest, F64(fall) / cycles)
  }

  steepest
}

// The slope that would leave this much drawdown, this long after the pump stopped.
fn recovery_slope(test: PumpingTest, reading: Reading?) -> F64 {
  proved require test.duration() > 0

  Reading { minute, level_m } = reading else return 0.0
  if minute == 0 { return 0.0 }
  F64(level_m - test.rest_level_m) / cycles_between(minute, test.duration() + minute)
}

// How many slopes to add to the test's drawdown, when the pump runs this long without a break every
// day. A run that is shorter than the test earns no credit.
fn log_cycles(test_minutes: F64, run_minutes: F64, days: Days) -> F64 {
  var cycles = max(0.0, (run_minutes / test_minutes).log10())

  // Each earlier day's run has left a little drawdown that hasn't yet recovered.
  for days_ago in 1..days {
    cycles += (1.0 + run_minutes / (minutes_a_day * F64(days_ago))).log10()
  }

  cycles
}

// What a season of pumping at the test's rate would add to the drawdown that the test showed.
fn further_drawdown(test: PumpingTest, run_minutes: F64, days: Days) -> Metres {
  proved require test.duration() > 0

  claim 0 <= result <= max_further_drawdown

  metres = slope(test) * log_cycles(F64(test.duration()), run_minutes, days)
  if Metres.from_float(metres, :up) is some(rounded) and 0 <= rounded <= max_further_drawdown {
    return rounded
  }

  panic("neither factor is negative, and the ranges of the readings limit both")
}

// The drawdown on the season's last day, if the test's rate were pumped for this long every day.
fn season_drawdown(test: PumpingTest, run_minutes: F64, days: Days) -> Metres {
  proved require test.duration() > 0

  test.drawdown() + further_drawdown(test, run_minutes, days)
}

// What a drawdown at one rate would be at another that is no faster. Rounding up keeps a level that
// is less than a millimetre below the inflow below it.
fn scaled_down(drawdown: Metres, from: Rate, to: Hundredths) -> Metres {
  drawdown.mul_div(to.units, from.units, :up) else panic("scaling down can't overflow")
}

// Where the water would stand at the end of the dry season, if nobody pumped.
pub fn seasonal_rest_level(test: PumpingTest, season: DrySeason) -> Metres {
  test.rest_level_m + season.drop_m
}

// Whether a level allows for the whole seasonal drop, and on top of that for each drawdown that the
// test measured, in proportion to the rate.
pub spec fn allows_for(
  level: Metres,
  test: PumpingTest,
  season: DrySeason,
  rate: Hundredths,
) -> Bool {
  drawdown = level.units - test.rest_level_m.units - season.drop_m.units
  drawdown >= 0 and every reading in test.pumping {
    drawdown * test.rate().units >= (reading.level_m.units - test.rest_level_m.units) * rate.units
  }
}

// The lowest level, if the village draws each day's water at this rate. Drawdown is only ever
// scaled down from the test's rate, since friction in the screen makes it grow faster than the
// rate.
pub fn lowest_level(
  test: PumpingTest,
  season: DrySeason,
  village: Village,
  rate: Hundredths,
) -> Metres {
  require test.duration() > 0, village.needed_rate() <= rate <= test.rate()

  claim allows_for(result, test, season, rate)

  // Floats hold whole hundredths exactly, so a run never comes out longer than the village's hours.
  run_minutes = F64(village.daily_litres().units * 10) / F64(rate.units)
  drawdown = season_drawdown(test, run_minutes, season.days)
  seasonal_rest_level(test, season) + scaled_down(drawdown, from: test.rate(), to: rate)
}

// The lowest level, if the test's own rate were pumped for these hours every day. A village that
// needs a faster rate would take the water at least this low.
pub fn level_at_test_rate(test: PumpingTest, season: DrySeason, hours: Hours) -> Metres {
  require test.duration() > 0

  claim allows_for(result, test, season, test.rate())

  seasonal_rest_level(test, season) + season_drawdown(test, F64(hours * 60), season.days)
}

// The best-case level is how low the water would get at this rate, on the kindest view of any test,
// however flawed or slow: the fastest rate caused all of the drawdown, and neither more time nor a
// faster rate adds to it. So it can rule a borehole out, but is no forecast.
pub fn best_case_level(test: PumpingTest, season: DrySeason, rate: Hundredths) -> Metres {
  require rate > 0

  fastest = test.fastest_rate()
  drawdown = scaled_down(test.drawdown(), from: fastest, to: min(rate, fastest))
  seasonal_rest_level(test, season) + drawdown
}
