// How many people a borehole can serve. It has no rules of its own: each figure is found by judging
// the same survey with another village.
part proofs/capacity

import ./approval { Assessment, Finding, Objection }
import ./installation { Installation }
import ./pump { Pump, PumpTable }
import ./pumping_test
import ./rules
import ./survey { Survey }
import ./village { Hours, People, Village, max_people }
import ./water

// A number of people, where 0 is nobody.
pub type Count = Int where 0 <= it <= max_people

pub data Capacity { served: Served, details: CapacityDetails }

// The largest capacity of any pump. If no pump serves anyone, it goes by a village of 1's verdict.
pub type Served = people(People) | unknown_until_retest | nobody

// Nothing is counted if even a village of 1 has a reason against it. `barred` holds the first.
pub type CapacityDetails = barred(Finding) | counted(Counts)

pub data Counts {
  borehole: BoreholeCapacity,
  longer_hours: LongerHours,
  // Every pump, largest capacity first, with ties in the table's order.
  pumps: List<PumpCapacity>,
}

pub data BoreholeCapacity {
  // The most people for whom there would be no finding, whether or not a pump suits.
  people: Count,
  // The first finding with one more person. There is none where the count stops.
  next_finding: Finding?,
}

// The fewest hours a day, above the survey's, with which the whole village would be approved. They
// aren't needed if it is approved as it stands.
pub type LongerHours = not_needed | enough(Hours) | no_help

pub data PumpCapacity {
  pump: Pump,
  // The most people for whom the pump would be approved.
  people: Count,
  // It is only for that many people, so there is none for nobody.
  installation: Installation?,
  // The first objection with one more person. There is none where the count stops.
  next_objection: Objection?,
}

pub fn measure(survey: Survey, pumps: PumpTable) -> Capacity {
  claim terminates
  claim never panics except [forecast.further_drawdown]

  // A pump's capacity is never a guess.
  claim if result.details is :counted(counts) {
    every found in counts.pumps { is_limit_by_reports(survey, pumps, found) }
  }

  // Nobody is counted on an inadequate test, or with a failed or missing required water test.
  claim if not pumping_test.is_adequate(survey.test, survey.criteria)
      or not water.is_drinkable(survey.water) {
    result.served is not :people(_) and result.details is :barred(_)
  }

  // Everything is counted unless even a village of 1 has a finding.
  claim (result.details is :counted(_)) == rules.is_sound(with_people(survey, 1))
  claim if result.details is :counted(counts) {
    is_borehole_limit(survey, counts.borehole.people)
      and are_fewest_hours(survey, pumps, counts.longer_hours)
      and counts.pumps.size == pumps.size
      and pumps.all(design => counts.pumps.any(found => found.pump == design))
      and every at in 1..counts.pumps.size {
        counts.pumps[at - 1].people >= counts.pumps[at].people
      }
  }

  // The first line is the largest of the pumps' capacities.
  claim if result.details is :counted(counts) {
    most = if result.served is :people(people) { people } else { 0 }
    counts.pumps.any(found => found.people == most)
      and counts.pumps.all(found => found.people <= most)
  }

  // A village is never told that a pump has enough for it while the report turns that pump down,
  // nor the other way round.
  claim if result.details is :counted(counts) {
    every found in counts.pumps {
      (found.people >= survey.village.people) == rules.is_approvable(survey, found.pump)
    }
  }

  for_one = approval.assess(with_people(survey, 1), pumps)
  unserved: Served = if for_one.verdict is :retest { :unknown_until_retest } else { :nobody }
  if for_one.findings.first() is some(finding) {
    return Capacity { served: unserved, details: :barred(finding) }
  }

  ranked = rank_pumps(survey, pumps)
  Capacity {
    served: if ranked[0].people > 0 { :people(ranked[0].people) } else { unserved },
    details: :counted(Counts {
      borehole: borehole_capacity(survey),
      longer_hours: longer_hours(survey, pumps),
      pumps: ranked,
    }),
  }
}

// ---- The searches ----

// What is being counted for: one pump, or the borehole with whichever pump.
type Subject = pump(Pump) | borehole

// Finds a count that passes while the next fails. More people never help, except by rounding. The
// village's own size is tried first, so that even then the count agrees with its report.
fn most_people(survey: Survey, subject: Subject) -> Count {
  claim result == 0 or is_allowed_by_rules(survey, subject, result)
  claim result == max_people or not is_allowed_by_rules(survey, subject, result + 1)
  claim (result >= survey.village.people)
    == is_allowed_by_rules(survey, subject, survey.village.people)

  size = survey.village.people
  var passing = 0, failing = max_people + 1
  if passes_trial(survey, subject, size) { passing = size } else { failing = size }
  while passing + 1 < failing {
    invariant 0 <= passing < failing <= max_people + 1
    invariant passing == 0 or is_allowed_by_rules(survey, subject, passing)
    invariant failing > max_people or not is_allowed_by_rules(survey, subject, failing)
    invariant if is_allowed_by_rules(survey, subject, size) {
      passing >= size
    } else {
      failing <= size
    }

    middle = (passing + failing) / 2
    if passes_trial(survey, subject, middle) { passing = middle } else { failing = middle }
  }

  passing
}

// Tries that many people, by running the judging.
fn passes_trial(survey: Survey, subject: Subject, people: People) -> Bool {
  claim result == is_allowed_by_rules(survey, subject, people)

  match subject {
    :pump(design) => installation_for(survey, design, people) is not none
    :borehole => first_finding(survey, people) is none
  }
}

// Every tenth is tried in turn, since longer hours can hurt: with a steep trend, a slower and
// longer run takes the water lower.
fn longer_hours(survey: Survey, pumps: PumpTable) -> LongerHours {
  claim are_fewest_hours(survey, pumps, result)

  if is_approved(survey, pumps) { return :not_needed }

  var hours = survey.village.pumping_hours
  while hours < 24 {
    invariant none_approved_up_to(survey, pumps, hours)

    hours += 0.1
    if is_approved(with_hours(survey, hours), pumps) { return :enough(hours) }
  }

  :no_help
}

// ---- The counts ----

fn rank_pumps(survey: Survey, pumps: PumpTable) -> List<PumpCapacity> {
  claim result.size == pumps.size
  claim every design in pumps { result.any(found => found.pump == design) }
  claim every at in 1..result.size { result[at - 1].people >= result[at].people }
  claim every found in result { found.people <= result[0].people }
  claim every found in result {
    pumps.has(found.pump)
      and (found.people >= survey.village.people) == rules.is_approvable(survey, found.pump)
  }

  claim every found in result { is_limit_by_reports(survey, pumps, found) }

  var ranked = List<PumpCapacity>()
  for at, design in pumps {
    invariant every done in pumps[..at] { ranked.any(found => found.pump == done) }
    invariant every found in ranked {
      pumps.has(found.pump)
        and (found.people >= survey.village.people) == rules.is_approvable(survey, found.pump)
    }

    invariant every found in ranked { is_limit_by_reports(survey, pumps, found) }

    found = pump_capacity(survey, design)
    proof reports_confirm_limit(survey, pumps, found)
    ranked.push(found)
  }

  ranked.sort_by(each => -each.people)
  ranked
}

fn pump_capacity(survey: Survey, design: Pump) -> PumpCapacity {
  claim result.pump == design and is_limit_by_rules(survey, result)
  claim (result.people >= survey.village.people) == rules.is_approvable(survey, design)

  prove identical(with_people(survey, survey.village.people), survey)
  people = most_people(survey, :pump(design))
  PumpCapacity {
    pump: design,
    people,
    installation: if people > 0 { installation_for(survey, design, people) } else { none },
    next_objection: if people < max_people {
      objection_for(survey, design, people + 1)
    } else {
      none
    },
  }
}

fn borehole_capacity(survey: Survey) -> BoreholeCapacity {
  claim if rules.is_sound(with_people(survey, 1)) { is_borehole_limit(survey, result.people) }

  people = most_people(survey, :borehole)
  BoreholeCapacity {
    people,
    next_finding: if people < max_people { first_finding(survey, people + 1) } else { none },
  }
}

// ---- Trials of the survey with another village ----

fn with_people(survey: Survey, people: People) -> Survey {
  Survey { ..survey, village: Village { ..survey.village, people } }
}

fn with_hours(survey: Survey, pumping_hours: Hours) -> Survey {
  Survey { ..survey, village: Village { ..survey.village, pumping_hours } }
}

// No pump's approval depends on the rest of the table, so each is tried alone.
fn assess_alone(survey: Survey, design: Pump, people: People) -> Assessment {
  approval.assess(with_people(survey, people), [design])
}

fn installation_for(survey: Survey, design: Pump, people: People) -> Installation? {
  claim (result is not none) == rules.is_approvable(with_people(survey, people), design)
  claim if result is some(planned) {
    planned.pump == design and rules.is_as_approved(with_people(survey, people), planned)
  }

  :approve(approved) = assess_alone(survey, design, people).verdict else return none
  approved[0]
}

fn objection_for(survey: Survey, design: Pump, people: People) -> Objection? {
  rejection = try assess_alone(survey, design, people).rejections.first()
  rejection.objections[0]
}

fn first_finding(survey: Survey, people: People) -> Finding? {
  claim (result is none) == rules.is_sound(with_people(survey, people))

  approval.findings_on(with_people(survey, people)).first()
}

fn is_approved(survey: Survey, pumps: PumpTable) -> Bool {
  approval.assess(survey, pumps).verdict is :approve(_)
}
