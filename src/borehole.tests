import ./samples

test "the depth is the end of the last section" { expect samples.borehole().depth() == 48 }

test "touching the end of a screen isn't being beside it" {
  borehole = samples.borehole()
  expect not borehole.has_screen_between(32, 33)
  expect borehole.has_screen_between(32, 33.001)
  expect borehole.has_screen_between(41.999, 43)
  expect not borehole.has_screen_between(42, 43)
  expect borehole.has_screen_between(30, 45)
}

test "a narrow section only stops what has to enter it" {
  borehole = samples.borehole()
  expect borehole.lets_through(90, 42)
  expect not borehole.lets_through(90, 42.001)
  expect borehole.lets_through(102.9, 10)
  expect not borehole.lets_through(103, 10)
}

// Returns why a borehole with these sections is refused, or "" if it isn't.
fn refusal(sections: [(Int, Int, Str)], main_inflow: Int) -> Text {
  casing = sections.map(((from, to, lining)) => {
    "\{\"from_m\":{from},\"to_m\":{to},\"lining\":\"{lining}\",\"inner_diameter_mm\":103}"
  })

  text = "\{\"casing\":[{casing.join(",")}],\"main_inflow_m\":{main_inflow}}"
  _ = json.decode_strict<Borehole>(text) catch e { return "{e}" }
  ""
}

test "casing that doesn't describe one hole is refused" {
  expect refusal([(0, 30, "plain"), (30, 40, "open")], 40) == ""
  expect refusal([], 5).contains("from 0 to the bottom")
  expect refusal([(1, 30, "screen")], 5).contains("from 0 to the bottom")
  expect refusal([(0, 30, "plain"), (each(29, 31), 40, "screen")], 35).contains("no gap or overlap")
  expect refusal([(0, 0, "screen")], 0).contains("must end below")
}

test "water can't come in through a sump or an unbroken pipe" {
  expect refusal([(0, 30, "screen"), (30, 40, "plain")], 35).contains("main_inflow_m")
  expect refusal([(0, 30, "plain")], 20).contains("main_inflow_m")
}
