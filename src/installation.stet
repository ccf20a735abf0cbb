// Finds how many pipes a pump needs in a borehole, and whether it can work at that depth.
import json { Json }
import ./borehole { Borehole }
import ./pump { Pump, can_lift }
import ./units { Depth, Metres }

// With no margin, an intake could be level with the water.
pub type Margin = Metres where 0 < it <= 2000

pub type SparePipes = Int where 0 <= it <= 10

pub data Clearances {
  // The least water that must stand above the intake.
  below_water_m: Margin,
  // The room to leave under the intake, for silt.
  above_bottom_m: Depth,
  // The pipes to hang beyond the fewest that would do, in case the water falls further.
  spare_pipes: SparePipes = 0,
}

pub Clearances is Json

pub data Installation {
  pump: Pump,
  // All the pipes, including the spare ones. The intake and the effort count them all.
  pipes: Int,
  // It is less than the survey asked for if that many wouldn't fit.
  spare_pipes: SparePipes,
  intake_m: Depth,
  // The lowest that the water is predicted to be while this pump is at work.
  lowest_level_m: Depth,
  effort_n: Int,
}

pub type Obstacle =
  | no_room(lowest_level: Depth)
  | too_wide(intake: Depth)
  | out_of_reach(intake: Depth, max: Depth)
  | too_heavy(effort: Int, max: Int)

// There is screen both just above and just below this depth, whichever sections it is listed in.
spec fn is_inside_screen(hole: Borehole, depth: Int) -> Bool {
  screen_above = any section in hole.casing {
    section.lining == :screen and section.from_m.units < depth <= section.to_m.units
  }

  screen_below = any section in hole.casing {
    section.lining == :screen and section.from_m.units <= depth < section.to_m.units
  }

  screen_above and screen_below
}

// With this many pipes, the intake is under the water by the margin and clear of the bottom, and no
// part of the cylinder is beside a screen.
pub spec fn has_room(
  pump: Pump,
  pipes: Int,
  level: Depth,
  hole: Borehole,
  gaps: Clearances,
) -> Bool {
  cylinder_top = pipes * pump.pipe_m.units
  intake = cylinder_top + pump.cylinder_m.units
  pipes >= 1
    and intake >= level.units + gaps.below_water_m.units
    and intake + gaps.above_bottom_m.units <= hole.casing[hole.casing.size - 1].to_m.units
    and not is_inside_screen(hole, intake)
    and every section in hole.casing {
      section.lining != :screen
        or intake <= section.from_m.units
        or section.to_m.units <= cylinder_top
    }
}

// Where a number of pipes leaves the cylinder. More pipes may take it past a screen, but can't help
// once it is too near the bottom.
type Position = clear | beside_screen | too_deep

fn position(pump: Pump, pipes: Int, hole: Borehole, gaps: Clearances) -> Position {
  intake = pump.intake_depth(pipes)
  if intake + gaps.above_bottom_m > hole.depth() { return :too_deep }
  if hole.has_screen_between(pump.pipe_m * pipes, intake) { :beside_screen } else { :clear }
}

fn fewest_pipes(pump: Pump, level: Depth, hole: Borehole, gaps: Clearances) -> Int? {
  claim if result is some(pipes) { has_room(pump, pipes, level, hole, gaps) }
  claim every other: Int {
    if has_room(pump, other, level, hole, gaps) { result is some(pipes) and pipes <= other }
  }

  pipe_needed = level + gaps.below_water_m - pump.cylinder_m
  var pipes = max(1, pipe_needed.units.ceil_div(pump.pipe_m.units))
  loop {
    match position(pump, pipes, hole, gaps) {
      :clear => return pipes
      :beside_screen => pipes += 1
      :too_deep => return none
    }
  }
}

// With this many pipes, the pump has room, goes down the casing, and is within its reach and
// effort.
pub spec fn can_install(
  pump: Pump,
  pipes: Int,
  level: Depth,
  hole: Borehole,
  gaps: Clearances,
) -> Bool {
  intake = pipes * pump.pipe_m.units + pump.cylinder_m.units
  has_room(pump, pipes, level, hole, gaps)
    and intake <= pump.max_depth_m.units
    and can_lift(pump, pump.max_effort_n, pump.pipe_m * pipes, level)
    and every section in hole.casing {
      if section.from_m.units < intake { pump.width_mm < section.inner_diameter_mm }
    }
}

pub spec fn needed_pipes(planned: Installation) -> Int { planned.pipes - planned.spare_pipes }

// Apart from its spares, the pump has the fewest pipes that it can work with. It has no more spares
// than were asked for, and has fewer only if it couldn't work with any more up to that number.
pub spec fn has_right_pipes(planned: Installation, hole: Borehole, gaps: Clearances) -> Bool {
  needed = needed_pipes(planned)
  planned.spare_pipes <= gaps.spare_pipes
    and can_install(planned.pump, needed, planned.lowest_level_m, hole, gaps)
    and every other: Int {
      if can_install(planned.pump, other, planned.lowest_level_m, hole, gaps) {
        needed <= other and not (planned.pipes < other <= needed + gaps.spare_pipes)
      }
    }
}

// The effort that the installer is given is the least whole number of newtons that works the pump.
pub spec fn has_true_effort(planned: Installation) -> Bool {
  rods = planned.intake_m - planned.pump.cylinder_m
  rods >= 0
    and can_lift(planned.pump, planned.effort_n, rods, planned.lowest_level_m)
    and not can_lift(planned.pump, planned.effort_n - 1, rods, planned.lowest_level_m)
}

pub proof fn has_one_true_effort(one: Installation, other: Installation) {
  require has_true_effort(one), has_true_effort(other)
  require one.pump == other.pump,
    one.intake_m == other.intake_m,
    one.lowest_level_m == other.lowest_level_m

  claim one.effort_n == other.effort_n
}

// Hangs the pump on these pipes, of which some are spare, unless its reach, width or effort is in
// the way. Each caller has to prove that the cylinder has room there.
fn hang(
  pump: Pump,
  pipes: Int,
  spare_pipes: SparePipes,
  level: Depth,
  hole: Borehole,
  gaps: Clearances,
) -> Installation {
  proved require has_room(pump, pipes, level, hole, gaps)

  intake: Depth = pump.intake_depth(pipes)
  if intake > pump.max_depth_m { fail Obstacle.out_of_reach(intake, pump.max_depth_m) }
  if not hole.lets_through(pump.width_mm, intake) { fail Obstacle.too_wide(intake) }

  effort = pump.effort(rods: pump.pipe_m * pipes, lift: level)
  if effort > pump.max_effort_n { fail Obstacle.too_heavy(effort, pump.max_effort_n) }
  Installation {
    pump,
    pipes,
    spare_pipes,
    intake_m: intake,
    lowest_level_m: level,
    effort_n: effort,
  }
}

// The shallowest place decides whether the pump can be installed, since going deeper never helps
// with width, reach or effort. It then gets as many of the spare pipes as it can work with.
pub fn plan(pump: Pump, level: Depth, hole: Borehole, gaps: Clearances) -> Installation {
  claim if succeeds {
    can_install(pump, result.pipes, level, hole, gaps)
      and result.pump == pump
      and result.lowest_level_m == level
      and result.intake_m.units == result.pipes * pump.pipe_m.units + pump.cylinder_m.units
      and has_true_effort(result)
      and has_right_pipes(result, hole, gaps)
  }

  claim every other: Int {
    if can_install(pump, other, level, hole, gaps) { succeeds and needed_pipes(result) <= other }
  }

  fewest = fewest_pipes(pump, level, hole, gaps) else fail Obstacle.no_room(level)
  shallowest = hang(pump, fewest, spare_pipes: 0, level, hole, gaps)

  // The most are tried first, as they may pass a screen that fewer would end beside.
  for spare_pipes in reverse 1..gaps.spare_pipes + 1 {
    pipes = fewest + spare_pipes
    if position(pump, pipes, hole, gaps) != :clear { continue }
    return hang(pump, pipes, spare_pipes, level, hole, gaps) catch _ { continue }
  }

  shallowest
}
