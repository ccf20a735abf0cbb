// Judges from a pumping test whether a borehole can serve a village through the dry season, and
// which hand pumps suit it.
//
// This is all that another project can import. Each type is described in its own module in src/.

pub module

import ./src/approval
import ./src/borehole
import ./src/capacity
import ./src/forecast
import ./src/installation
import ./src/pump
import ./src/pumping_test
import ./src/survey
import ./src/units
import ./src/village
import ./src/water

// Returns the verdict on a survey, with each reason for it, and the pumps that suit it.
pub fn assess(site: Survey, pumps: PumpTable) -> Assessment { approval.assess(site, pumps) }

// Returns how many people the borehole and each pump can serve, and whether longer hours would
// serve the whole village. An installation here is only for the number of people beside it.
pub fn measure_capacity(site: Survey, pumps: PumpTable) -> Capacity {
  capacity.measure(site, pumps)
}

// The survey. Read one with `json.decode_strict`, which refuses a misspelled field.
pub type Survey = survey.Survey
pub type Borehole = borehole.Borehole
pub type Casing = borehole.Casing
pub type Section = borehole.Section
pub type Lining = borehole.Lining
pub type PumpingTest = pumping_test.PumpingTest
pub type Rates = pumping_test.Rates
pub type Readings = pumping_test.Readings
pub type Reading = pumping_test.Reading
pub type Criteria = pumping_test.Criteria
pub type DrySeason = forecast.DrySeason
pub type Days = forecast.Days
pub type Village = village.Village
pub type People = village.People
pub type Ration = village.Ration
pub type Litres = village.Litres
pub type Hours = village.Hours
pub type Water = water.Water
pub type Standard = water.Standard
pub type Limit = water.Limit
pub type Result = water.Result
pub type Value = water.Value
pub type Clearances = installation.Clearances
pub type Margin = installation.Margin
pub type SparePipes = installation.SparePipes

// The pump table. Read its rows with `csv.decode`.
pub type PumpTable = pump.PumpTable
pub type Pump = pump.Pump
pub type Name = pump.Name
pub type PipeLength = pump.PipeLength
pub type RodMass = pump.RodMass
pub type LeverRatio = pump.LeverRatio
pub type Efficiency = pump.Efficiency
pub type Newtons = pump.Newtons

// The answer.
pub type Assessment = approval.Assessment
pub type Verdict = approval.Verdict
pub type Installation = installation.Installation
pub type Finding = approval.Finding
pub type Flaw = pumping_test.Flaw
pub type Concern = water.Concern
pub type Rejection = approval.Rejection
pub type Objection = approval.Objection
pub type Obstacle = installation.Obstacle
pub type Corrosion = pump.Corrosion

// The capacity.
pub type Capacity = capacity.Capacity
pub type Served = capacity.Served
pub type CapacityDetails = capacity.CapacityDetails
pub type Counts = capacity.Counts
pub type Count = capacity.Count
pub type BoreholeCapacity = capacity.BoreholeCapacity
pub type LongerHours = capacity.LongerHours
pub type PumpCapacity = capacity.PumpCapacity

// Units.
pub type Tenths = units.Tenths
pub type Hundredths = units.Hundredths
pub type Millionths = water.Millionths
pub type Metres = units.Metres
pub type Depth = units.Depth
pub type Diameter = units.Diameter
pub type Rate = units.Rate
pub type Minutes = units.Minutes
pub type Percent = units.Percent
