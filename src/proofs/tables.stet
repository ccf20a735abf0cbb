// Proves that the rest of a pump table never changes a pump's approval. The capacity relies on
// this, since it tries each pump alone.
part of approval

pub spec fn approves(assessment: Assessment, design: Pump) -> Bool {
  assessment.verdict is :approve(approved) and approved.any(planned => planned.pump == design)
}

// The next two leave out the rest of the table, which never changes what a pump is approved with.
pub spec fn is_approvable(survey: Survey, design: Pump) -> Bool {
  is_sound(survey) and any pipes: Int { suits(survey, design, pipes) }
}

pub spec fn is_as_approved(survey: Survey, planned: Installation) -> Bool {
  is_sound(survey)
    and suits(survey, planned.pump, planned.pipes)
    and is_safe(survey, planned)
    and every pipes: Int {
      if suits(survey, planned.pump, pipes) { needed_pipes(planned) <= pipes }
    }
}

pub proof fn any_table_approves(survey: Survey, pumps: PumpTable, design: Pump) {
  require pumps.has(design)

  claim if assess(survey, pumps) returns usual {
    approves(usual, design) == is_approvable(survey, design)
  }
}

pub proof fn any_table_lists(survey: Survey, pumps: PumpTable, planned: Installation) {
  require pumps.has(planned.pump), is_as_approved(survey, planned)

  claim if assess(survey, pumps) returns usual {
    usual.verdict is :approve(approved) and approved.has(planned)
  }

  if assess(survey, pumps) returns usual and usual.verdict is :approve(approved) {
    prove approved.any(other => other.pump == planned.pump and other.pipes == planned.pipes)
    prove every other in approved {
      if other.pump == planned.pump and other.pipes == planned.pipes { other == planned }
    } by {
      installation.has_one_true_effort(other, planned)
    }
  }
}
