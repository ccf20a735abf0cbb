// How much water the village needs, and how fast it has to be drawn.
import json { Json }
import ./units { Hundredths, Tenths }

pub const max_people = 1_000_000

pub type People = Int where 1 <= it <= max_people
pub type Ration = Tenths where 0 < it <= 10_000
pub type Litres = Tenths where 0 <= it <= 100_000_000
pub type Hours = Tenths where 0 < it <= 24

// Each figure is for one day.
pub data Village {
  people: People,
  litres_per_person: Ration,
  // For a school, a clinic or livestock.
  other_litres: Litres = 0,
  pumping_hours: Hours,
}

pub Village is Json

pub fn Village.daily_litres(self) -> Tenths { @litres_per_person * @people + @other_litres }

// The slowest rate, in litres a minute, that draws a day's water within the pumping hours.
pub fn Village.needed_rate(self) -> Hundredths {
  claim every rate: Hundredths { (rate >= result) == is_served(self, rate) }

  Hundredths.units((@daily_litres().units * 100).ceil_div(@pumping_hours.units * 60))
}

// Both sides are in thousandths of a litre.
pub spec fn is_served(village: Village, rate: Hundredths) -> Bool {
  rate.units * 60 * village.pumping_hours.units
    >= (village.people * village.litres_per_person.units + village.other_litres.units) * 100
}

test "the needed rate covers everyone, and is rounded up" {
  village = Village { people: 250, litres_per_person: 24, pumping_hours: 10 }
  expect village.needed_rate() == 10
  expect Village { ..village, other_litres: 0.1 }.needed_rate() == 10.01
  expect Village { ..village, pumping_hours: 7.5 }.needed_rate() == 13.34
}
