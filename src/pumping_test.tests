import ./samples { logged, readings }

fn with_rates(take rates_l_min: Rates) -> PumpingTest {
  PumpingTest { ..samples.pumping_test(), rates_l_min }
}

fn with_recovery(pairs: [(Minutes, Depth)]) -> PumpingTest {
  PumpingTest { ..samples.pumping_test(), recovery: readings(pairs) }
}

test "a test that just meets the criteria is adequate" {
  sample = samples.pumping_test()
  expect sample.flaws(Criteria {}) == []
  expect sample.flaws(Criteria { min_minutes: 240.01 }) == [:too_short]
  expect sample.flaws(Criteria { min_readings: 11 }) == [:too_few_readings]
}

test "the slowest rate and the deepest level are the ones that count" {
  var sample = samples.pumping_test()
  sample.pumping[5].level_m = 18
  expect sample.rate() == 20
  expect sample.drawdown() == 6
}

test "the rate may fall a tenth below the fastest" {
  expect with_rates([20, 18]).flaws(Criteria {}) == []
  expect with_rates([17.99, 20]).flaws(Criteria {}) == [:unsteady_rate]
}

fn flaws_with_reading_at(minute: Minutes) -> List<Flaw> {
  pumping = readings([(minute, 16), (240, 17)])
  PumpingTest { ..samples.pumping_test(), pumping }.flaws(Criteria { min_readings: 2 })
}

test "a reading is needed between half and four fifths of the way through" {
  expect flaws_with_reading_at(each(120, 192)) == []
  expect flaws_with_reading_at(each(119.99, 192.01)) == [:no_late_reading]
}

// The sample test's flaws, with these readings before its usual ones at minutes 180 and 240.
fn flaws_after(early: [(Minutes, Depth)], max_rate_spread_percent: Percent = 10) -> List<Flaw> {
  pumping = readings(early + [(180, 16.88), (240, 17)])
  PumpingTest { ..samples.pumping_test(), pumping }.flaws(Criteria {
    min_readings: 0,
    max_rate_spread_percent,
  })
}

test "the water may rise by 0.2 m, or by the rate's spread of its drawdown if that is more" {
  expect flaws_after([(20, 13), (30, 12.8)]) == []
  expect flaws_after([(20, 13), (30, 12.799)]) == [:water_rose(30)]

  expect flaws_after([(20, 16), (30, 15.6)]) == []
  expect flaws_after([(20, 16), (30, 15.599)]) == [:water_rose(30)]

  expect flaws_after([(20, 16), (30, 15)], max_rate_spread_percent: 25) == []
  expect flaws_after([(20, 16), (30, 14.999)], max_rate_spread_percent: 25) == [:water_rose(30)]
}

test "small rises add up, and the first reading that is too high is named" {
  expect flaws_after([(20, 16), (30, 15.7), (40.5, 15.4), (50, 13)]) == [:water_rose(40.5)]
}

test "readings before minute 10 are left out of the check for a rise" {
  expect flaws_after([(1, 21), (9.99, 16), (10, 14)]) == []
  expect flaws_after([(10, 16), (10.01, 14)]) == [:water_rose(10.01)]
}

test "a level that never fell shows nothing" {
  sample = PumpingTest { ..samples.pumping_test(), rest_level_m: each(17, 20) }
  expect sample.flaws(Criteria {}) == [:no_drawdown]
}

test "recovery is watched until the water is back, or for as long as the pumping" {
  expect with_recovery([(30, 13)]).flaws(Criteria {}) == []
  expect with_recovery([]).flaws(Criteria {}) == [:unclear_recovery]
  expect with_recovery([(239, 13.001)]).flaws(Criteria {}) == [:unclear_recovery]

  slow = with_recovery([(240, 13.001)])
  expect slow.flaws(Criteria {}) == []
  expect not slow.has_recovered(Criteria {})
}

test "a test with no readings is flawed, however lax the criteria" {
  empty = PumpingTest { rest_level_m: 12, rates_l_min: [20], pumping: [], recovery: [] }
  lax = Criteria { min_minutes: 0.01, min_readings: 0, min_recovery_percent: 0 }
  expect empty.flaws(lax) == [:too_short, :no_late_reading, :no_drawdown, :unclear_recovery]
}

test "readings out of order, or two for one time, are refused" {
  text = json.encode(samples.pumping_test()).replace("180.00", each("120", "100"))
  expect json.decode<PumpingTest>(text) fails json.Error { path: "pumping", .. }
}

test "a field sheet may start at minute 0, but can't end there" {
  var sample = with_recovery([(0, 17), (30, 13)])
  sample.pumping.insert(0, Reading { minute: 0, level_m: 12 })
  expect sample.flaws(Criteria {}) == []

  sample.pumping = readings([(0, 17)])
  expect sample.flaws(Criteria { min_minutes: 0, min_readings: 0 }) == [:no_late_reading]
}

test "a reading at minute 0 never shows that the water came back" {
  criteria = Criteria { min_recovery_percent: each(0, 80) }
  expect with_recovery([(0, 12)]).flaws(criteria) == [:unclear_recovery]
  expect with_recovery([(0, 12), (240.01, 12)]).flaws(criteria) == [:unclear_recovery]
  expect with_recovery([(0.01, 12)]).has_recovered(criteria)

  still_down = with_recovery([(0, 12), (300, 17.001)])
  expect still_down.flaws(criteria) == [] and not still_down.has_recovered(criteria)
}

test "coming back days later doesn't count as recovering" {
  sluggish = with_recovery([(240, 15), (4320, 12)])
  expect sluggish.flaws(Criteria {}) == []
  expect not sluggish.has_recovered(Criteria {})

  // Nobody saw when this one came back.
  expect with_recovery([(60, 15), (1440, 12)]).flaws(Criteria {}) == [:unclear_recovery]
}

test "the water has to regain the share that the survey asks for" {
  // Each per cent of the drawdown of 5 m is 5 cm.
  min_recovery_percent: Percent = each(0, 50, 79, 81, 95, 99)
  criteria = Criteria { min_recovery_percent }
  enough = Depth.units(17_000 - 50 * min_recovery_percent)
  expect with_recovery([(240, enough)]).has_recovered(criteria)
  expect not with_recovery([(240, enough + 0.001)]).has_recovered(criteria)
}

test "the share is of the drawdown at the stop, though an earlier reading was deeper" {
  var sample = with_recovery([(240, 13)])
  sample.pumping[each(0, 8)].level_m = 17.4
  expect sample.has_recovered(Criteria {})

  sample.recovery[0].level_m = 13.001
  expect sample.flaws(Criteria {}) == [] and not sample.has_recovered(Criteria {})
}

test "water within 5 cm of rest has come back, even if the survey asks for all of it" {
  criteria = Criteria { min_recovery_percent: 100 }
  expect with_recovery([(240, each(12, 12.001, 12.05))]).has_recovered(criteria)
  expect not with_recovery([(240, 12.051)]).has_recovered(criteria)

  // It still has to be seen in time.
  expect with_recovery([(each(0, 240.01), 12.05)]).flaws(criteria) == [:unclear_recovery]
}

test "water that came back and then fell again in time hasn't recovered" {
  relapsed = with_recovery([(30, 12.5), (240, 15)])
  expect not relapsed.has_recovered(Criteria {})
  expect relapsed.flaws(Criteria {}) == []

  expect with_recovery([(30, 12.5), (239.99, 15)]).flaws(Criteria {}) == [:unclear_recovery]
  expect with_recovery([(30, 12.5), (240.01, 15)]).has_recovered(Criteria {})
}

test "the criteria that a survey leaves out are those in README.md" {
  expect json.decode_strict<Criteria>("\{}") == Criteria {
    min_minutes: 240,
    min_readings: 10,
    max_rate_spread_percent: 10,
    min_recovery_percent: 80,
  }
}

// Each late reading has to be looked at. If that meant going through the pumping readings again,
// this would run out of time.
test "a logger's readings are judged quickly, even if it missed the first days of recovery" {
  sample = PumpingTest {
    ..samples.pumping_test(),
    pumping: logged(0, 17),
    recovery: logged(4320, 12),
  }

  expect sample.flaws(Criteria {}) == [:unclear_recovery]
}
