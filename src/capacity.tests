import ./samples

test "a count is found anywhere from nobody to the most that a survey takes" {
  most = each(0, 1, 2, 249, 250, 251, 999_999, 1_000_000)
  expect most_people(each(1, 250, 1_000_000), people => people <= most) == most
}

test "where rounding leaves a gap, the count agrees with the village's own report" {
  size = each(1..=12)
  passing = [2, 3, 4, 6, 9, 10]
  count = most_people(size, people => passing.has(people))
  expect [0, 4, 6, 10].has(count) and (count >= size) == passing.has(size)
}

test "a pump serves as many people as it can lift water for, whatever the village's size" {
  // 16 L/min for 10 hours is 24 L each for 400.
  survey = with_people(samples.survey(), each(1, 400, 401, 1_000_000))
  found = pump_capacity(survey, samples.pump())
  expect found is PumpCapacity { people: 400, next_objection: some(:too_slow), .. }
  expect found.installation is some(Installation { pipes: 8, lowest_level_m: 21.124, .. })
}

test "more people take the water lower, until a pump is out of reach or too heavy" {
  // With 7 pipes, the intake is at 22.5 m, and the water may fall to 20.5 m.
  short = Pump { ..samples.pump(), cylinder_m: 1.5, max_depth_m: 22.5 }
  reach = pump_capacity(samples.survey(), short)
  expect reach.installation is some(Installation { pipes: 7, lowest_level_m: 20.498, .. })
  expect reach.next_objection == :cannot_install(:out_of_reach(25.5, 22.5))

  effort = pump_capacity(samples.survey(), Pump { ..samples.pump(), max_effort_n: 169 })
  expect 250 <= effort.people < 400
  expect effort.next_objection == :cannot_install(:too_heavy(170, 169))
}

test "a pump that serves nobody has no installation, and gives its first objection" {
  design = Pump { ..samples.pump(), flow_l_min: 30, min_ph: 7 }
  expect pump_capacity(samples.survey(), design) == PumpCapacity {
    pump: design,
    people: 0,
    installation: none,
    next_objection: :faster_than_test,
  }
}
