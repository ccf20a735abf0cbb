// What the claims in capacity.stet mean by a limit, and by the fewest hours. Nothing here runs.
part of capacity

import ../approval { approves }
import ../units { Tenths }

// The rule that `passes_trial` is proved to follow.
spec fn is_allowed_by_rules(survey: Survey, subject: Subject, people: People) -> Bool {
  match subject {
    :pump(design) => rules.is_approvable(with_people(survey, people), design)
    :borehole => rules.is_sound(with_people(survey, people))
  }
}

// With that many people, the rules approve the pump with this installation, and with one more, they
// don't. This is what the search can show, since it tries the pump without the rest of its table.
spec fn is_limit_by_rules(survey: Survey, found: PumpCapacity) -> Bool {
  serves_them = match found.installation {
    none => found.people == 0
    some(planned) => found.people > 0
      and planned.pump == found.pump
      and rules.is_as_approved(with_people(survey, found.people), planned)
  }

  serves_them
    and if found.people < max_people {
      not rules.is_approvable(with_people(survey, found.people + 1), found.pump)
    }
}

// With that many people, the usual report on the whole table approves the pump with the very same
// installation, and with one more, it doesn't. This is what a user is promised.
spec fn is_limit_by_reports(survey: Survey, pumps: PumpTable, found: PumpCapacity) -> Bool {
  serves_them = match found.installation {
    none => found.people == 0
    some(planned) => found.people > 0
      and planned.pump == found.pump
      and if approval.assess(with_people(survey, found.people), pumps) returns usual {
        usual.verdict is :approve(approved) and approved.has(planned)
      }
  }

  serves_them
    and if found.people < max_people {
      if approval.assess(with_people(survey, found.people + 1), pumps) returns usual {
        not approves(usual, found.pump)
      }
    }
}

// What the search shows is enough for the promise.
proof fn reports_confirm_limit(survey: Survey, pumps: PumpTable, found: PumpCapacity) {
  require pumps.has(found.pump), is_limit_by_rules(survey, found)

  claim is_limit_by_reports(survey, pumps, found)

  if found.installation is some(planned) {
    approval.any_table_lists(with_people(survey, found.people), pumps, planned)
  }

  if found.people < max_people {
    approval.any_table_approves(with_people(survey, found.people + 1), pumps, found.pump)
  }
}

// There is no finding with that many people, and there is one with one more.
spec fn is_borehole_limit(survey: Survey, people: Count) -> Bool {
  people > 0
    and rules.is_sound(with_people(survey, people))
    and if people < max_people { not rules.is_sound(with_people(survey, people + 1)) }
}

spec fn are_fewest_hours(survey: Survey, pumps: PumpTable, longer: LongerHours) -> Bool {
  match longer {
    :not_needed => is_approved(survey, pumps)
    :enough(hours) => hours > survey.village.pumping_hours
      and is_approved(with_hours(survey, hours), pumps)
      and none_approved_up_to(survey, pumps, hours - 0.1)
    :no_help => none_approved_up_to(survey, pumps, 24)
  }
}

// The village isn't approved as it stands, nor with any longer hours up to these.
spec fn none_approved_up_to(survey: Survey, pumps: PumpTable, most: Tenths) -> Bool {
  not is_approved(survey, pumps) and every hours: Hours {
    if survey.village.pumping_hours < hours <= most {
      not is_approved(with_hours(survey, hours), pumps)
    }
  }
}
