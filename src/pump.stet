// A hand pump's design: how deep its pipes take it, how hard it is to work, and what corrodes it.
import csv
import unicode
import ./units { Depth, Diameter, Hundredths, Metres, Rate }
import ./water { Value, Water }

pub type Name = Text where not it.is_blank(), "can't be blank"
pub type PipeLength = Metres where 0.1 <= it <= 100
pub type RodMass = Hundredths where 0 <= it <= 100
pub type LeverRatio = Hundredths where 0.01 <= it <= 100
pub type Efficiency = Int where 1 <= it <= 100
pub type Newtons = Int where 1 <= it <= 100_000

pub data Pump {
  name: Name,
  flow_l_min: Rate,
  pipe_m: PipeLength,
  // From the end of the last pipe down to the intake.
  cylinder_m: Depth,
  // The widest part that goes down the hole.
  width_mm: Diameter,
  // The pump's reach, which is the deepest that its intake may be.
  max_depth_m: Depth,
  piston_mm: Diameter,
  rod_kg_per_m: RodMass,
  lever_ratio: LeverRatio,
  // How much of the force on the handle is left after friction.
  efficiency_percent: Efficiency,
  max_effort_n: Newtons,
  min_ph: Value?,
  max_chloride_mg_l: Value?,
}

pub Pump is csv.Csv

// If two designs shared a name, the one that was rejected could be bought in place of the other.
pub type PumpTable = List<Pump>
  where it.size > 0 and Set.of(it.map(pump => name_key(pump.name))).size == it.size

// A reader wouldn't tell two designs apart by their names' case or spacing.
fn name_key(name: Str) -> Text { unicode.words(unicode.name_key(name)).join(" ") }

pub fn Pump.intake_depth(self, pipes: Int) -> Metres { @pipe_m * pipes + @cylinder_m }

// Whether this many newtons on the handle, through the lever and less friction, bear the weight of
// the rods and of the water over the piston. It takes pi as 3.1416, and gravity as 9.81.
pub spec fn can_lift(pump: Pump, force: Int, rods: Depth, lift: Depth) -> Bool {
  // The bore is in tenths of a millimetre, and a cubic millimetre of water is a million nanograms.
  water_ng = (31_416 / 4) * pump.piston_mm.units * pump.piston_mm.units * lift.units
  rods_ng = pump.rod_kg_per_m.units * rods.units * 10_000_000

  // Both sides are in units of 1e-14 N.
  force * pump.lever_ratio.units * pump.efficiency_percent * 10_000_000_000
    >= (water_ng + rods_ng) * 981
}

// The force on the handle, in newtons, that raises the rods and the water above the piston. Only
// the water above the borehole's own level weighs on the piston. The rods' buoyancy is left out.
pub fn Pump.effort(self, rods: Depth, lift: Depth) -> Int {
  claim every force: Int { (force >= result) == can_lift(self, force, rods, lift) }

  // A tenth of a millimetre of bore, squared, and a millimetre of water make 7.854e-9 kg.
  water = i128(@piston_mm.units) * @piston_mm.units * lift.units * 7854
  nanograms = water + i128(@rod_kg_per_m.units) * rods.units * 10_000_000

  // Gravity is 9.81, the lever ratio is in hundredths, and the efficiency is a percentage.
  divisor = i128(@lever_ratio.units) * @efficiency_percent * 10_000_000_000
  Int((nanograms * 981 + divisor - 1) / divisor)
}

pub type Corrosion =
  | too_acid(ph: Value, min: Value)
  | too_salty(chloride: Value, max: Value)
  | untested(test: Text)

// Each corrosion limit that the pump has was tested for, and no result is beyond it.
pub spec fn withstands(pump: Pump, sample: Water) -> Bool {
  ph_is_safe = if pump.min_ph is some(least) {
    sample.results.any(each => each.test == "ph")
      and sample.results.all(each => each.test != "ph" or each.value >= least)
  } else {
    true
  }

  chloride_is_safe = if pump.max_chloride_mg_l is some(most) {
    sample.results.any(each => each.test == "chloride_mg_l")
      and sample.results.all(each => each.test != "chloride_mg_l" or each.value <= most)
  } else {
    true
  }

  ph_is_safe and chloride_is_safe
}

// Some result is beyond one of the pump's corrosion limits.
pub spec fn is_attacked(pump: Pump, sample: Water) -> Bool {
  any each in sample.results {
    (each.test == "ph" and pump.min_ph is some(least) and each.value < least)
      or (each.test == "chloride_mg_l"
        and pump.max_chloride_mg_l is some(most)
        and each.value > most)
  }
}

pub fn Pump.corrosion(self, sample: Water) -> List<Corrosion> {
  claim result.is_empty() == withstands(self, sample)
  claim result.any(risk => risk is not :untested(_)) == is_attacked(self, sample)

  var risks = List<Corrosion>()
  if @min_ph is some(least) {
    match sample.values(water.ph).min() {
      none => risks.push(:untested(water.ph))
      some(ph) => if ph < least { risks.push(:too_acid(ph, least)) }
    }
  }

  if @max_chloride_mg_l is some(most) {
    match sample.values(water.chloride).max() {
      none => risks.push(:untested(water.chloride))
      some(chloride) => if chloride > most { risks.push(:too_salty(chloride, most)) }
    }
  }

  risks
}
