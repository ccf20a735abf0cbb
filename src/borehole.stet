// The hole that was drilled, and where there is room for a pump in it.
import json { Json }
import ./units { Depth, Diameter }

// Water comes in through a screen, or through open rock that has no casing.
pub type Lining = plain | screen | open

pub data Section { from_m: Depth, to_m: Depth, lining: Lining, inner_diameter_mm: Diameter }
  where from_m < to_m, "a section must end below where it starts"

pub type Casing = List<Section>
  where it.size > 0
      and it[0].from_m == 0
      and every i in 1..it.size { it[i - 1].to_m == it[i].from_m },
    "must run from 0 to the bottom, in order, with no gap or overlap"

pub data Borehole {
  casing: Casing,
  // The main water strike. The test says nothing about what happens once the level is below it.
  main_inflow_m: Depth,
}
  where casing.any(section => section.lining != :plain and section.to_m >= main_inflow_m),
    "there must be a screen or an open section at or below main_inflow_m"

pub Borehole is Json

pub fn Borehole.depth(self) -> Depth { @casing[@casing.size - 1].to_m }

// A cylinder beside a screen would draw sand in. One that only touches a screen's end is clear,
// unless more screen carries on from there.
pub fn Borehole.has_screen_between(self, top: Depth, bottom: Depth) -> Bool {
  claim result
    == (@has_screen_joint_at(bottom) or any section in @casing {
      section.lining == :screen and section.from_m < bottom and top < section.to_m
    })

  @has_screen_joint_at(bottom) or @casing.any(section => {
    section.lining == :screen and section.from_m < bottom and top < section.to_m
  })
}

// A cylinder of no length overlaps neither of the two screens that meet at such a joint.
fn Borehole.has_screen_joint_at(self, depth: Depth) -> Bool {
  @casing.any(section => section.lining == :screen and section.to_m == depth)
    and @casing.any(section => section.lining == :screen and section.from_m == depth)
}

// Whether something of this width can be lowered from the top to this depth.
pub fn Borehole.lets_through(self, width: Diameter, depth: Depth) -> Bool {
  claim result == every section in @casing {
    if section.from_m < depth { width < section.inner_diameter_mm }
  }

  @casing.all(section => section.from_m >= depth or width < section.inner_diameter_mm)
}
