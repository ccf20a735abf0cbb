// Proves that outgrowing its test never earns a village a kinder verdict.
part of approval

import ../village { People, Village }
import ../rules

spec fn with_village_of(survey: Survey, people: People) -> Survey {
  Survey { ..survey, village: Village { ..survey.village, people } }
}

// The test is too slow for the village, which has at least this many people. Any level that is
// predicted for that many is no deeper than the one at the test's rate. That always holds, but it
// rests on logarithms, and so is only tested.
spec fn is_outgrown(survey: Survey, people: People) -> Bool {
  smaller = with_village_of(survey, people)
  people <= survey.village.people
    and not village.is_served(survey.village, survey.test.rate())
    and if rules.can_predict(smaller) {
      rules.predicted_level(smaller, smaller.village.needed_rate()) <= rules.least_level(survey)
    }
}

proof fn more_people_stay_dry(survey: Survey, people: People) {
  spec smaller = with_village_of(survey, people)

  require is_outgrown(survey, people)

  claim if rules.is_judged_dry(smaller) { rules.is_judged_dry(survey) }

  prove village.is_served(smaller.village, survey.village.needed_rate())
  prove if rules.is_dry_in_best_case(smaller) { rules.is_dry_in_best_case(survey) }
}

proof fn fewer_people_keep_a_pump(survey: Survey, people: People, design: Pump) {
  require is_outgrown(survey, people)

  claim if rules.is_candidate(survey, design) {
    rules.is_candidate(with_village_of(survey, people), design)
  }
}

// A village that is too large for its test never gets a retest where fewer people are unsuitable.
pub proof fn growing_earns_no_retest(survey: Survey, pumps: PumpTable, people: People) {
  spec smaller = with_village_of(survey, people)

  require is_outgrown(survey, people)

  claim if assess(smaller, pumps) returns few and assess(survey, pumps) returns many {
    if few.verdict is :unsuitable { many.verdict is :unsuitable }
  }

  more_people_stay_dry(survey, people)
  prove every design in pumps {
    if rules.is_candidate(survey, design) { rules.is_candidate(smaller, design) }
  } by {
    fewer_people_keep_a_pump(survey, people, design)
  }
}
