import math { pi }
import ./samples { water_with }

test "effort lifts the water and the rods, through the lever, against friction" {
  // 39.27 kg of water and 14.4 kg of rods weigh 526.5 N, and the lever gains 3.2 times.
  expect samples.pump().effort(rods: 24, lift: 20) == 165
  expect samples.pump().effort(rods: 0, lift: 0) == 0
}

test "effort agrees with the formula in SI units" (pump: Pump, rods: Depth, lift: Depth) {
  radius = F64(pump.piston_mm) / 2000.0
  kilograms = 1000.0 * pi * radius * radius * F64(lift) + F64(pump.rod_kg_per_m) * F64(rods)
  newtons = kilograms * 9.81 / F64(pump.lever_ratio) / (F64(pump.efficiency_percent) / 100.0)

  // The code rounds pi up in its fifth digit, and the answer up to a whole newton.
  expect newtons * 0.999999999 <= F64(pump.effort(rods, lift)) <= newtons * 1.00001 + 1.0
}

test "water at a pump's corrosion limits is allowed" {
  expect samples.pump().corrosion(water_with([("ph", 6.5), ("chloride_mg_l", 200)])) == []
}

test "corrosion goes by the worst sample" {
  sample = water_with([("ph", 7), ("ph", 6.4), ("chloride_mg_l", 201), ("chloride_mg_l", 5)])
  expect samples.pump().corrosion(sample) == [:too_acid(6.4, 6.5), :too_salty(201, 200)]
}

test "only a pump with a limit needs the result for it" {
  expect samples.pump().corrosion(water_with([])) == [:untested("ph"), :untested("chloride_mg_l")]
  plastic = Pump { ..samples.pump(), min_ph: none, max_chloride_mg_l: none }
  expect plastic.corrosion(water_with([])) == []
}

test "a table needs a pump, and a different name for each" {
  expect PumpTable.of([samples.pump(), Pump { ..samples.pump(), name: "Other" }]) is not none
  expect PumpTable.of([samples.pump(), samples.pump()]) is none
  expect PumpTable.of(List<Pump>()) is none
}

test "a name of spaces alone is refused" { expect Name.of("  ") is none }

// A spreadsheet keeps the no-break spaces of text that was pasted from a maker's catalogue.
test "names that differ only in spaces, case or how an accent was typed are the same name" {
  name: Name =
    each("Volanté II\u{a0}", "Volanté\u{a0}II", " Volanté  II", "VOLANTÉ ii", "Volante\u{301} II")

  first = Pump { ..samples.pump(), name: "Volanté II" }
  expect PumpTable.of([first, Pump { ..first, name }]) is none
  expect PumpTable.of([Pump { ..first, name: "Volanté III" }, Pump { ..first, name }]) is not none
}
