// Proves that asking for spare pipes changes no decision.
part of approval

import ../installation { Clearances, SparePipes }
import ../rules

spec fn with_spares(survey: Survey, spare_pipes: SparePipes) -> Survey {
  Survey { ..survey, clearances: Clearances { ..survey.clearances, spare_pipes } }
}

proof fn spares_change_no_rule(survey: Survey, spares: SparePipes, design: Pump) {
  spec other = with_spares(survey, spares)

  claim rules.is_approvable(other, design) == rules.is_approvable(survey, design)
  claim rules.is_candidate(other, design) == rules.is_candidate(survey, design)
}

// Spare pipes never change the verdict, or which pumps are accepted. That holds for a village of
// any size, so the same numbers of people can be served, by each pump and by the borehole alone.
pub proof fn spares_change_no_verdict(survey: Survey, pumps: PumpTable, spares: SparePipes) {
  spec other = with_spares(survey, spares)

  claim if assess(survey, pumps) returns one and assess(other, pumps) returns two {
    (one.verdict is :approve(_)) == (two.verdict is :approve(_))
      and (one.verdict is :unsuitable) == (two.verdict is :unsuitable)
      and one.findings.is_empty() == two.findings.is_empty()
      and every design in pumps { approves(one, design) == approves(two, design) }
  }

  prove every design in pumps {
    rules.is_approvable(other, design) == rules.is_approvable(survey, design)
      and rules.is_candidate(other, design) == rules.is_candidate(survey, design)
  } by {
    spares_change_no_rule(survey, spares, design)
  }

  if assess(survey, pumps) returns one and assess(other, pumps) returns two {
    prove every design in pumps { approves(one, design) == approves(two, design) } by {
      any_table_approves(survey, pumps, design)
      any_table_approves(other, pumps, design)  // Both reports go by `is_approvable` alone.
    }

    prove if two.verdict is :approve(approved) {
      pumps.has(approved[0].pump) and approves(two, approved[0].pump)
    }

    prove (one.verdict is :approve(_)) == any design in pumps { approves(one, design) }

    // The same goes for the other report, so the two verdicts agree.
    prove (two.verdict is :approve(_)) == any design in pumps { approves(two, design) }
  }
}
