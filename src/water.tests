import ./samples { water_with }

test "a result that equals its limit passes" {
  water = water_with([("e_coli", 0), ("fluoride", 1.5), ("ph", each(6.5, 8.5))])
  expect water.concerns() == []
  expect water.advice() == []
}

test "each required test that is missing or failed is a concern" {
  water = water_with([("fluoride", 1.500001)])
  expect water.concerns() == [:missing(water.limits[0]), :failed(water.limits[1], 1.500001)]
}

test "a good sample doesn't cancel a bad one, in either order" {
  first = each(0, 3)
  water = water_with([("e_coli", Value(first)), ("e_coli", Value(3 - first)), ("fluoride", 1)])
  expect water.concerns() == [:failed(water.limits[0], 3)]
}

test "a test that isn't required is advice when it fails, and nothing when it's missing" {
  acid = water_with([("e_coli", 0), ("fluoride", 1), ("ph", 6.4)])
  expect acid.concerns() == []
  expect acid.advice() == [:failed(acid.limits[2], 6.4)]
  expect water_with([("e_coli", 0), ("fluoride", 1)]).advice() == []
}

// Returns why these limits and results are refused, or "" if they aren't.
fn refusal(limits: Str, results: Str) -> Text {
  _ = json.decode_strict<Water>("\{\"limits\":[{limits}],\"results\":[{results}]}") catch e {
    return "{e}"
  }

  ""
}

test "a standard that would pass any water is refused" {
  expect refusal("", "").contains("at least one required")
  expect refusal(`{"test":"iron","max":1,"is_required":false}`, "")
    .contains("at least one required")
  expect refusal(`{"test":"iron"}`, "").contains("needs a min or a max")
  expect refusal(`{"test":"iron","min":2,"max":1}`, "").contains("min is above max")
}

test "a misspelled or impossible result is refused" {
  iron = `{"test":"iron","max":1}`
  expect refusal(iron, `{"test":"ph","value":6.5},{"test":"chloride_mg_l","value":9}`) == ""
  expect refusal(iron, `{"test":"Iron","value":5}`).contains("same name as a limit")
  expect refusal(iron, `{"test":"chloride","value":5}`).contains("same name as a limit")
  expect refusal(iron, `{"test":"iron","value":-1}`).contains("results[0].value")
  expect refusal(iron, `{"test":"ph","value":65}`).contains("at most 14")
}

test "a limit may have just a min, or a min that equals its max, and a pH may be 14" {
  expect refusal(`{"test":"chlorine","min":0.2}`, "") == ""
  expect refusal(`{"test":"chlorine","min":1,"max":1}`, `{"test":"ph","value":14}`) == ""
  expect refusal(`{"test":"iron","max":1}`, `{"test":"ph","value":14.000001}`)
    .contains("at most 14")
}

test "a limit is required and can't be cured, unless it says otherwise" {
  expect json.decode_strict<Water>(`{"limits":[{"test":"iron","max":1}],"results":[]}`).limits
    == [Limit { test: "iron", min: none, max: 1, is_required: true, is_curable: false }]
}

test "of several results that fail, the first is the one that is quoted" {
  water = water_with([("e_coli", 0), ("fluoride", 1), ("fluoride", 2), ("fluoride", 3)])
  expect water.concerns() == [:failed(water.limits[1], 2)]
}
