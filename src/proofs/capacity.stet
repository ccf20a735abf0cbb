// What the claims in capacity.stet mean by a limit, and by the fewest hours. Nothing here runs.
part of capacity

import ../approval { approves }

spec fn allows(survey: Survey, subject: Subject, people: People) -> Bool {
  opaque
  match subject {
    :pump(design) => rules.is_approvable(with_people(survey, people), design)
    :borehole => rules.is_sound(with_people(survey, people))
  }
}

spec fn is_pump_limit(survey: Survey, found: PumpCapacity) -> Bool {
  opaque
  serves_them = match found.installation {
    none => found.people == 0
    some(planned) => found.people > 0
      and planned.pump == found.pump
      and rules.is_as_approved(with_people(survey, found.people), planned)
  }

  serves_them
    and if found.people < max_people {
      not rules.is_approvable(with_people(survey, found.people + 1), found.pump)
    }
}

// With that many people, the usual report approves the pump with the very same installation, and
// with one more, it doesn't.
spec fn is_confirmed(survey: Survey, pumps: PumpTable, found: PumpCapacity) -> Bool {
  opaque
  serves_them = match found.installation {
    none => found.people == 0
    some(planned) => found.people > 0
      and planned.pump == found.pump
      and if approval.assess(with_people(survey, found.people), pumps) returns usual {
        usual.verdict is :approve(approved) and approved.has(planned)
      }
  }

  serves_them
    and if found.people < max_people {
      if approval.assess(with_people(survey, found.people + 1), pumps) returns usual {
        not approves(usual, found.pump)
      }
    }
}

proof fn limit_is_confirmed(survey: Survey, pumps: PumpTable, found: PumpCapacity) {
  require pumps.has(found.pump), is_pump_limit(survey, found)

  claim is_confirmed(survey, pumps, found)

  if found.installation is some(planned) {
    approval.any_table_lists(with_people(survey, found.people), pumps, planned)
  }

  if found.people < max_people {
    approval.any_table_approves(with_people(survey, found.people + 1), pumps, found.pump)
  }
}

// There is no finding with that many people, and there is one with one more.
spec fn is_borehole_limit(survey: Survey, people: Count) -> Bool {
  people > 0
    and rules.is_sound(with_people(survey, people))
    and if people < max_people { not rules.is_sound(with_people(survey, people + 1)) }
}

spec fn are_fewest_hours(survey: Survey, pumps: PumpTable, longer: LongerHours) -> Bool {
  match longer {
    :not_needed => is_approved(survey, pumps)
    :enough(hours) => hours > survey.village.pumping_hours
      and is_approved(with_hours(survey, hours), pumps)
      and none_approved_below(survey, pumps, hours.units)
    :no_help => none_approved_below(survey, pumps, 241)
  }
}

// The village isn't approved as it stands, nor with any longer hours under this many tenths.
spec fn none_approved_below(survey: Survey, pumps: PumpTable, tenths: Int) -> Bool {
  not is_approved(survey, pumps) and every hours: Hours {
    if survey.village.pumping_hours.units < hours.units < tenths {
      not is_approved(with_hours(survey, hours), pumps)
    }
  }
}
