import ./borehole { Lining, Section }
import ./samples

// Plans in the sample borehole, which is screened from 33 m to 42 m, and ends at 48 m.
fn plan_at(level: Depth, pump: Pump = samples.pump()) -> Installation {
  plan(pump, level, samples.borehole(), samples.clearances())
}

fn strong_pump() -> Pump {
  Pump { ..samples.pump(), max_depth_m: 100, max_effort_n: 1000 }
}

test "a millimetre short of the margin takes another whole pipe" {
  expect plan_at(19.5) is Installation { pipes: 7, intake_m: 21.5, .. }
  expect plan_at(19.501) is Installation { pipes: 8, intake_m: 24.5, .. }
}

test "even a long cylinder in shallow water hangs from a pipe" {
  expect plan_at(0, Pump { ..samples.pump(), cylinder_m: 8 }).pipes == 1
}

test "a cylinder that would be beside a screen goes below it" {
  expect plan_at(28.5).intake_m == 30.5
  expect plan_at(28.501).intake_m == 42.5
}

test "the joint between two lengths of screen is no place for an intake" {
  hole = Borehole {
    casing: [
      Section { from_m: 0, to_m: 21, lining: :plain, inner_diameter_mm: 103 },
      Section { from_m: 21, to_m: 24, lining: :screen, inner_diameter_mm: 103 },
      Section { from_m: 24, to_m: 30, lining: :screen, inner_diameter_mm: 103 },
      Section { from_m: 30, to_m: 36, lining: :plain, inner_diameter_mm: 103 },
    ],
    main_inflow_m: 25,
  }

  // This pump draws at the very end of its last pipe.
  pump = Pump { ..samples.pump(), cylinder_m: 0 }
  expect plan(pump, 20, hole, samples.clearances()).intake_m == 30
}

test "the intake may come down to the clearance above the bottom, and no further" {
  expect plan_at(43.5, strong_pump()).intake_m == 45.5
  expect plan_at(43.501, strong_pump()) fails :no_room(43.501)
  expect plan_at(43, Pump { ..strong_pump(), cylinder_m: 0.501 }) fails :no_room(43)
}

test "a pump has to pass the narrowest casing above its intake" {
  wide = Pump { ..strong_pump(), width_mm: 80 }
  expect plan_at(20, wide).pipes == 8
  expect plan_at(30, wide) fails :too_wide(42.5)
}

test "reach and effort may be at their limits, and no more" {
  at_limits = Pump { ..samples.pump(), max_depth_m: 24.5, max_effort_n: 165 }
  expect plan_at(20, at_limits).effort_n == 165
  expect plan_at(20, Pump { ..at_limits, max_depth_m: 24.499 }) fails :out_of_reach(24.5, 24.499)
  expect plan_at(20, Pump { ..at_limits, max_effort_n: 164 }) fails :too_heavy(165, 164)
}

// The pipes in all, and how many are spare. With the water at 20 m, the sample pump needs 8.
fn with_spares(
  spare_pipes: SparePipes,
  pump: Pump = strong_pump(),
  level: Depth = 20,
) -> (Int, Int) {
  planned =
    plan(pump, level, samples.borehole(), Clearances { ..samples.clearances(), spare_pipes })
  (planned.pipes, planned.spare_pipes)
}

test "spare pipes lower the intake and add their rods to the effort, but leave the water" {
  gaps = Clearances { ..samples.clearances(), spare_pipes: 2 }
  expect plan(samples.pump(), 20, samples.borehole(), gaps)
    == Installation { ..plan_at(20), pipes: 10, spare_pipes: 2, intake_m: 30.5, effort_n: 176 }
}

test "spare pipes stop above a screen, unless there are enough to pass it" {
  expect with_spares(each(2, 3, 4, 5)) == (10, 2)
  expect with_spares(6) == (14, 6)
}

test "spare pipes are added to those that it took to pass a screen" {
  expect with_spares(1, level: 28.501) == (15, 1)
}

test "spare pipes may come down to the clearance above the bottom, and no further" {
  expect with_spares(each(7, 8, 10)) == (15, 7)
  expect with_spares(7, Pump { ..strong_pump(), cylinder_m: 0.501 }) == (14, 6)
  expect with_spares(10, level: 43.5) == (15, 0)
}

test "spare pipes stop above casing that is too narrow" {
  expect with_spares(6, Pump { ..strong_pump(), width_mm: 80 }) == (10, 2)
}

test "spare pipes may take a pump to its reach and effort, and no further" {
  at_limits = Pump { ..samples.pump(), max_depth_m: 30.5, max_effort_n: 176 }
  expect with_spares(2, at_limits) == (10, 2)
  expect with_spares(2, Pump { ..at_limits, max_depth_m: 30.499 }) == (9, 1)
  expect with_spares(2, Pump { ..at_limits, max_effort_n: 175 }) == (9, 1)
  expect with_spares(2, Pump { ..at_limits, max_effort_n: 165 }) == (8, 0)
}

test "an obstacle counts no spare pipes" {
  expect with_spares(2, Pump { ..samples.pump(), max_depth_m: 15 }) fails :out_of_reach(24.5, 15)
  expect with_spares(2, Pump { ..samples.pump(), width_mm: 103 }) fails :too_wide(24.5)
  expect with_spares(2, Pump { ..samples.pump(), max_effort_n: 164 }) fails :too_heavy(165, 164)
}

// Lengths are in half metres, so that a pipe often ends just where a section does.
type Length = Int where 1 <= it <= 12
type Cylinder = Int where 0 <= it <= 2
type Level = Int where 0 <= it <= 40

fn half_metres(count: Int) -> Depth { Depth.units(500 * count) }

// A hole with these sections, from the top, and then some open rock.
fn hole_of(sections: [(Length, Lining, Bool)]) -> Borehole {
  var casing = List<Section>(), top = 0
  for (length, lining, is_narrow) in sections + [(12, :open, false)] {
    casing.push(Section {
      from_m: half_metres(top),
      to_m: half_metres(top + length),
      lining,
      inner_diameter_mm: if is_narrow { 70 } else { 103 },
    })

    top += length
  }

  Borehole { casing, main_inflow_m: 0 }
}

type Outcome = planned(Installation) | blocked(Obstacle)

fn outcome(pump: Pump, level: Depth, hole: Borehole) -> Outcome {
  :planned(plan(pump, level, hole, samples.clearances()) catch e { return :blocked(e) })
}

test "listing the same casing in shorter sections changes nothing" (
  drawn: List<(Length, Lining, Bool)>,
  pipe: Length,
  cylinder: Cylinder,
  level: Level,
) {
  sections = drawn.first_items(20)
  pieces = sections.flat_map(((length, lining, is_narrow)) => {
    List<(Length, Lining, Bool)>.filled(length, (1, lining, is_narrow))
  })

  pump = Pump { ..strong_pump(), pipe_m: half_metres(pipe), cylinder_m: half_metres(cylinder) }
  expect outcome(pump, half_metres(level), hole_of(pieces))
    == outcome(pump, half_metres(level), hole_of(sections))
}
