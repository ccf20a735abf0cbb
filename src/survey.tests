import ./samples { readings }
import ./units { Depth }

// Returns why the sample survey is refused with this test, or "" if it isn't. Its hole ends at 48
// m.
fn refusal(rest: Depth = 12, pumped: Depth = 16, recovering: Depth = 13) -> Text {
  test = PumpingTest {
    rest_level_m: rest,
    rates_l_min: [20],
    pumping: readings([(1, 47.6), (120, pumped), (240, 47.8)]),
    recovery: readings([(1, 47.7), (10, recovering), (60, 47.6)]),
  }

  text =
    json.encode(samples.survey()).replace(json.encode(samples.pumping_test()), json.encode(test))
  _ = json.decode_strict<Survey>(text) catch e { return "{e}" }
  ""
}

test "any level may be at the bottom, and none may be below it" {
  expect refusal(rest: 48, pumped: 48, recovering: 48) == ""

  too_deep = "a water level is below the bottom of the borehole"
  expect refusal(rest: 48.001) == too_deep
  expect refusal(pumped: 48.001) == too_deep
  expect refusal(recovering: 48.001) == too_deep
}

test "a reading may be half a metre above the rest level, and no more" {
  expect refusal(pumped: 11.5, recovering: 11.5) == ""
  expect refusal(rest: 0.2, pumped: 0, recovering: 0) == ""
  expect refusal(pumped: 11.499).ends_with("give levels and not drawdowns")
  expect refusal(recovering: 11.499).ends_with("give levels and not drawdowns")
}

const example: Str = embed "../examples/survey.json"

// Whether the example is accepted with this value for the first field of this name.
fn accepts(field: Str, value: Str) -> Bool {
  (before, after) = example.cut_text("\"{field}\": ")
  rest = after else panic("the example has every field")
  end = rest.find_in(ascii_set(",}\n")) else panic("something follows each value")
  _ = json.decode_strict<Survey>("{before}\"{field}\": {value}{rest[end..]}") catch _ {
    return false
  }

  true
}

table Field               | least: Str | too_low: Str | most: Str   | too_high: Str {
  inner_diameter_mm       | "0.1"      | "0"          | "2000"      | "2000.1"
  main_inflow_m           | "0"        | "-0.001"     | "42"        | "42.001"
  min_minutes             | "0"        | "-0.01"      | "1000000"   | "1000000.01"
  max_rate_spread_percent | "0"        | "-1"         | "100"       | "101"
  min_recovery_percent    | "0"        | "-1"         | "100"       | "101"
  days                    | "1"        | "0"          | "3650"      | "3651"
  drop_m                  | "0"        | "-0.001"     | "2000"      | "2000.001"
  people                  | "1"        | "0"          | "1000000"   | "1000001"
  litres_per_person       | "0.1"      | "0"          | "10000"     | "10000.1"
  other_litres            | "0"        | "-0.1"       | "100000000" | "100000000.1"
  pumping_hours           | "0.1"      | "0"          | "24"        | "24.1"
  below_water_m           | "0.001"    | "0"          | "2000"      | "2000.001"
  above_bottom_m          | "0"        | "-0.001"     | "2000"      | "2000.001"
}

test "a number is accepted up to the ends of its range, and no further" {
  field = each(Field.all)
  expect accepts(field.name, field.least) and accepts(field.name, field.most)
  expect not accepts(field.name, field.too_low) and not accepts(field.name, field.too_high)
}

test "a number that is too fine is refused, and not rounded" {
  expect not accepts("below_water_m", "2.0004")
  expect not accepts("value", "0.0000004")
}
