// A constant-rate pumping test, and whether it is good enough to judge a borehole by.
import json { Json }
import ./units { Depth, Minutes, Percent, Rate }

// The spec functions below write these figures out again, so that a slip here fails a proof.

// Until this minute the test pump's rate is still being set, so the water may well rise.
const first_steady_minute: Minutes = 10

// A rise of no more than this is never a flaw, however small the drawdown.
const max_harmless_rise: Depth = 0.2

// Water this near its rest level has come back, so that a centimetre can't fail a tiny drawdown.
const near_rest: Depth = 0.05

pub data Reading { minute: Minutes, level_m: Depth }

pub type Readings = List<Reading>
  where every i in 1..it.size { it[i - 1].minute < it[i].minute },
    "must be in order of time, with one reading for each time"

pub type Rates = List<Rate> where it.size > 0, "needs at least one rate"

pub data PumpingTest {
  rest_level_m: Depth,
  // Each measurement of the test pump's flow.
  rates_l_min: Rates,
  // Timed from when the pump started. The last reading is when it stopped.
  pumping: Readings,
  // Timed from when the pump stopped.
  recovery: Readings,
}

pub PumpingTest is Json

// What an adequate test has to show.
pub data Criteria {
  min_minutes: Minutes = 240,
  min_readings: Size = 10,
  max_rate_spread_percent: Percent = 10,
  min_recovery_percent: Percent = 80,
}

pub Criteria is Json

// A fault of the test, and not of the borehole.
pub type Flaw =
  | too_short
  | too_few_readings
  | no_late_reading  // There is none from half to four fifths of the way through.
  | unsteady_rate
  | no_drawdown
  | unclear_recovery
  | water_rose(minute: Minutes)

pub fn PumpingTest.duration(self) -> Minutes {
  claim result == if @pumping.last() is some(end) { end.minute } else { 0 }

  @pumping.last()?.minute else 0
}

// The borehole is only credited with the slowest rate that was measured.
pub fn PumpingTest.rate(self) -> Rate {
  claim @rates_l_min.has(result) and every rate in @rates_l_min { result <= rate }

  @rates_l_min.min() else panic("a test has at least one rate")
}

pub fn PumpingTest.fastest_rate(self) -> Rate {
  claim @rates_l_min.has(result) and every rate in @rates_l_min { result >= rate }

  @rates_l_min.max() else panic("a test has at least one rate")
}

// The furthest that pumping took the water below its rest level.
pub fn PumpingTest.drawdown(self) -> Depth {
  claim every reading in @pumping { reading.level_m <= @rest_level_m + result }
  claim result == 0 or any reading in @pumping { reading.level_m == @rest_level_m + result }

  deepest = @pumping.max_by(reading => reading.level_m) else return 0
  if deepest.level_m > @rest_level_m { deepest.level_m - @rest_level_m } else { 0 }
}

// A test needs a reading between half and four fifths of the way through, so that its trend never
// rests on the last few minutes alone.
fn PumpingTest.is_half_to_four_fifths(self, reading: Reading) -> Bool {
  reading.minute > 0 and reading.minute * 2 >= @duration() and reading.minute * 5 <= @duration() * 4
}

fn PumpingTest.has_steady_rate(self, criteria: Criteria) -> Bool {
  slowest = @rate()
  @rates_l_min.all(rate => (rate - slowest) * 100 <= rate * criteria.max_rate_spread_percent)
}

// The reading is above an earlier one from minute 10 on, both by more than 0.2 m and by more than
// the share of that one's drawdown that the rate may vary by. The units are millimetres.
spec fn shows_a_rise(test: PumpingTest, criteria: Criteria, reading: Reading) -> Bool {
  any earlier in test.pumping {
    rise = earlier.level_m.units - reading.level_m.units
    drawdown = earlier.level_m.units - test.rest_level_m.units
    10 <= earlier.minute < reading.minute
      and rise > 200
      and rise * 100 > drawdown * criteria.max_rate_spread_percent
  }
}

pub spec fn water_rose(test: PumpingTest, criteria: Criteria) -> Bool {
  any reading in test.pumping { shows_a_rise(test, criteria, reading) }
}

// Water can't rise under a steady pump. This is the minute of the first reading that shows it did.
fn PumpingTest.first_rise(self, criteria: Criteria) -> Minutes? {
  claim every reading in @pumping {
    if shows_a_rise(self, criteria, reading) { result is some(first) and first <= reading.minute }
  }

  claim if result is some(first) {
    any reading in @pumping {
      reading.minute == first and shows_a_rise(self, criteria, reading)
    }
  }

  // A reading that is too far above any earlier one is too far above the deepest of them.
  var deepest: Depth = 0
  for at, reading in @pumping {
    invariant every done in @pumping[..at] {
      done.minute < first_steady_minute or done.level_m <= deepest
    }

    invariant deepest == 0 or any done in @pumping[..at] {
      done.minute >= first_steady_minute and done.level_m == deepest
    }

    invariant every done in @pumping[..at] { not shows_a_rise(self, criteria, done) }

    if reading.minute < first_steady_minute { continue }

    rise = deepest - reading.level_m
    if rise > max_harmless_rise
        and rise * 100 > (deepest - @rest_level_m) * criteria.max_rate_spread_percent {
      return reading.minute
    }

    deepest = max(deepest, reading.level_m)
  }

  none
}

// The level is at most 5 cm below rest, or has made up the required share of the drawdown at the
// last pumping reading.
spec fn has_regained(test: PumpingTest, criteria: Criteria, level: Depth) -> Bool {
  if level.units <= test.rest_level_m.units + 50 { return true }

  stop = test.pumping.last() else return false
  regained = stop.level_m.units - level.units
  drawdown = stop.level_m.units - test.rest_level_m.units
  regained * 100 >= drawdown * criteria.min_recovery_percent
}

fn PumpingTest.is_back(self, reading: Reading, criteria: Criteria) -> Bool {
  claim result == has_regained(self, criteria, reading.level_m)

  left = reading.level_m - @rest_level_m
  if left <= near_rest { return true }

  stop = @pumping.last() else return false
  left * 100 <= (stop.level_m - @rest_level_m) * (100 - criteria.min_recovery_percent)
}

// The reading is within as long as the pumping lasted, and no later one is.
pub spec fn is_last_in_time(test: PumpingTest, reading: Reading) -> Bool {
  reading.minute <= test.duration() and every other in test.recovery {
    other.minute <= reading.minute or other.minute > test.duration()
  }
}

// The water gets as long to come back as it was pumped for, since even a poor borehole refills if
// it is left for days. This is the last reading within that time.
pub fn PumpingTest.timely_recovery(self) -> Reading? {
  claim if result is some(found) { @recovery.has(found) and is_last_in_time(self, found) }
  claim every reading in @recovery {
    if is_last_in_time(self, reading) { result == reading }
  }

  @recovery.last_where(reading => reading.minute <= @duration())
}

// A reading at minute 0 was taken before any water could have come back.
pub spec fn is_back_in_time(test: PumpingTest, criteria: Criteria) -> Bool {
  any reading in test.recovery {
    reading.minute > 0
      and is_last_in_time(test, reading)
      and has_regained(test, criteria, reading.level_m)
  }
}

// The water was still down once it had had as long as the pumping lasted.
pub spec fn is_seen_not_back(test: PumpingTest, criteria: Criteria) -> Bool {
  any reading in test.recovery {
    reading.minute >= test.duration() and not has_regained(test, criteria, reading.level_m)
  }
}

pub fn PumpingTest.has_recovered(self, criteria: Criteria) -> Bool {
  claim result == is_back_in_time(self, criteria)

  @timely_recovery() is some(reading) and reading.minute > 0 and @is_back(reading, criteria)
}

// Whether the readings settle it: the water was back in time, or was seen not to be.
fn PumpingTest.has_clear_recovery(self, criteria: Criteria) -> Bool {
  claim result == (is_back_in_time(self, criteria) or is_seen_not_back(self, criteria))

  @has_recovered(criteria)
    or @recovery.any(reading => reading.minute >= @duration() and not @is_back(reading, criteria))
}

// No pumping reading but the last changes whether the water counts as back, or as still down.
pub proof fn only_the_stop_counts(test: PumpingTest, pumping: Readings, criteria: Criteria) {
  spec other = PumpingTest { ..test, pumping }

  require pumping.last() == test.pumping.last()

  claim other.has_recovered(criteria) == test.has_recovered(criteria)
  claim other.has_clear_recovery(criteria) == test.has_clear_recovery(criteria)
}

// The rules for an adequate test, stated on the readings themselves.
pub spec fn is_adequate(test: PumpingTest, criteria: Criteria) -> Bool {
  end = test.pumping.last() else return false
  end.minute > 0
    and end.minute >= criteria.min_minutes
    and test.pumping.size >= criteria.min_readings
    and test.pumping.any(reading => { end.minute * 5 <= reading.minute * 10 <= end.minute * 8 })
    and test.rates_l_min.all(rate => {
      test.rate() * 100 >= rate * (100 - criteria.max_rate_spread_percent)
    })
    and test.pumping.any(reading => reading.level_m > test.rest_level_m)
    and (is_back_in_time(test, criteria) or is_seen_not_back(test, criteria))
    and not water_rose(test, criteria)
}

pub fn PumpingTest.flaws(self, criteria: Criteria) -> List<Flaw> {
  claim result.is_empty() == is_adequate(self, criteria)

  var flaws = List<Flaw>()
  if @duration() < criteria.min_minutes { flaws.push(:too_short) }
  if @pumping.size < criteria.min_readings { flaws.push(:too_few_readings) }
  if not @pumping.any(reading => @is_half_to_four_fifths(reading)) { flaws.push(:no_late_reading) }
  if not @has_steady_rate(criteria) { flaws.push(:unsteady_rate) }
  if @drawdown() == 0 { flaws.push(:no_drawdown) }
  if not @has_clear_recovery(criteria) { flaws.push(:unclear_recovery) }
  if @first_rise(criteria) is some(minute) { flaws.push(:water_rose(minute)) }
  flaws
}
