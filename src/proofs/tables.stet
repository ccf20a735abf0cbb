// Proves that the rest of a pump table never changes a pump's approval. The capacity relies on
// this, since it tries each pump alone.
part of approval

import ../rules

pub spec fn approves(assessment: Assessment, design: Pump) -> Bool {
  assessment.verdict is :approve(approved) and approved.any(planned => planned.pump == design)
}

pub proof fn any_table_approves(survey: Survey, pumps: PumpTable, design: Pump) {
  require pumps.has(design)

  claim if assess(survey, pumps) returns usual {
    approves(usual, design) == rules.is_approvable(survey, design)
  }
}

pub proof fn any_table_lists(survey: Survey, pumps: PumpTable, planned: Installation) {
  require pumps.has(planned.pump), rules.is_as_approved(survey, planned)

  claim if assess(survey, pumps) returns usual {
    usual.verdict is :approve(approved) and approved.has(planned)
  }

  if assess(survey, pumps) returns usual and usual.verdict is :approve(approved) {
    prove approved.any(other => other.pump == planned.pump and other.pipes == planned.pipes)
    prove every other in approved {
      if other.pump == planned.pump and other.pipes == planned.pipes { other == planned }
    } by {
      installation.has_one_true_effort(other, planned)
    }
  }
}
