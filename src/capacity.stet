// How many people a borehole can serve. It has no rules of its own: each figure is found by asking
// `assess` about the same survey with another village.
import ./approval { Objection }
import ./installation { Installation }
import ./pump { Pump }
import ./survey { Survey }
import ./village { People, Village, max_people }

// A number of people, where 0 is nobody.
pub type Count = Int where 0 <= it <= max_people

pub data PumpCapacity {
  pump: Pump,
  // The most people for whom the pump would be approved.
  people: Count,
  // It is only for that many people, so there is none for nobody.
  installation: Installation?,
  // The first objection with one more person. There is none where the count stops.
  next_objection: Objection?,
}

fn with_people(survey: Survey, people: People) -> Survey {
  Survey { ..survey, village: Village { ..survey.village, people } }
}

// Finds a count that passes while the next fails. More people never help, except by rounding. The
// village's own size is tried first, so that even then the count agrees with its report.
fn most_people(village_size: People, passes: fn(People) -> Bool) -> Count {
  var passing = 0, failing = max_people + 1, tried: Int = village_size
  while passing + 1 < failing {
    if passes(tried) { passing = tried } else { failing = tried }
    tried = (passing + failing) / 2
  }

  passing
}

// No pump's approval depends on the rest of the table, so each is tried alone.
fn installation_for(survey: Survey, design: Pump, people: People) -> Installation? {
  :approve(approved) =
    approval.assess(with_people(survey, people), [design]).verdict else return none
  approved[0]
}

fn objection_for(survey: Survey, design: Pump, people: People) -> Objection? {
  rejection = try approval.assess(with_people(survey, people), [design]).rejections.first()
  rejection.objections[0]
}

fn pump_capacity(survey: Survey, design: Pump) -> PumpCapacity {
  people =
    most_people(survey.village.people, tried => installation_for(survey, design, tried) is not none)
  PumpCapacity {
    pump: design,
    people,
    installation: if people > 0 { installation_for(survey, design, people) } else { none },
    next_objection: if people < max_people {
      objection_for(survey, design, people + 1)
    } else {
      none
    },
  }
}
