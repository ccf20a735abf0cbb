// Puts an assessment, or a capacity, into words for the technician.
import printf
import ./approval { Assessment, Finding, Objection }
import ./capacity { Capacity, Count, Counts, PumpCapacity }
import ./installation { Installation, Obstacle, SparePipes }
import ./pump { Corrosion }
import ./pumping_test { Criteria, Flaw }
import ./survey { Survey }
import ./units { Rate }
import ./water { Concern, Limit }

pub fn text(survey: Survey, assessment: Assessment) -> Text {
  verdict = match assessment.verdict {
    :approve(_) => "approve"
    :retest => "retest"
    :unsuitable => "unsuitable"
  }

  village = survey.village
  var out = "Verdict: {verdict}\n\n"
  out.add("The village needs {number(village.daily_litres())} L a day, ")
  out.add("or {number(village.needed_rate())} L/min.\n")
  if assessment.lowest_level_m is some(level) {
    out.add("At that rate, the water is predicted to fall to {number(level)} m.\n")
  }

  out.add(section("Reasons", assessment.findings.map(each => finding_text(each, survey))))
  if assessment.verdict is :approve(installations) {
    out.add(
      section(
        "Acceptable pumps",
        installations.map(each => "{each.pump.name}: {installation_text(each, survey)}"),
      )
    )
  }

  objections = assessment.rejections.flat_map(rejection => {
    rejection.objections.map(each => {
      "{rejection.pump.name}: {objection_text(each, rejection.pump.flow_l_min, survey)}"
    })
  })

  out.add(section("Pumps not accepted", objections))
  out.add(section("Advice", assessment.advice.map(each => concern_text(each))))
  out
}

// What follows the usual report, starting with an empty line.
pub fn capacity_text(survey: Survey, found: Capacity) -> Text {
  served = match found.served {
    :people(people) => people_text(people)
    :unknown_until_retest => "unknown until a retest"
    :nobody => "nobody"
  }

  match found.details {
    :barred(finding) =>
      "\n" + line("Capacity: {served}{with_one_more(0, finding_text(finding, survey))}")
    :counted(counts) => "\n" + line("Capacity: {served}") + counts_text(counts, survey)
  }
}

fn counts_text(counts: Counts, survey: Survey) -> Text {
  alone = counts.borehole
  limit = with_one_more(alone.people, alone.next_finding.map(each => finding_text(each, survey)))
  hours = match counts.longer_hours {
    :not_needed => ""
    :enough(fewest) => {
      unit = if fewest == 1 { "hour" } else { "hours" }
      line("The whole village could be served by pumping {number(fewest)} {unit} a day.")
    }
    :no_help => line("Longer hours wouldn't serve the whole village.")
  }

  line("The borehole alone would allow {people_text(alone.people)}{limit}.")
    + hours
    + section("Capacity of each pump", counts.pumps.map(each => pump_capacity_text(each, survey)))
}

fn pump_capacity_text(found: PumpCapacity, survey: Survey) -> Text {
  var out = "{found.pump.name}: {people_text(found.people)}"
  if found.installation is some(planned) { out.add(", {installation_text(planned, survey)}") }
  objection = found.next_objection.map(each => objection_text(each, found.pump.flow_l_min, survey))
  out + with_one_more(found.people, objection)
}

fn people_text(people: Count) -> Text {
  match people {
    0 => "nobody"
    1 => "1 person"
    else => "{people} people"
  }
}

fn with_one_more(people: Count, reason: Text?) -> Text {
  if reason is some(words) { " (with {people + 1}: {words})" } else { "" }
}

// A line holds names from the input files, which mustn't be able to forge a line of their own.
fn line(words: Str) -> Text { "{printf.replace_control_chars(words)}\n" }

fn section(title: Str, items: [Text]) -> Text {
  if items.is_empty() { return "" }
  "\n{title}:\n" + items.map(item => line("- {item}")).join("")
}

fn number<D: Decimal>(value: D) -> Text { value.text().without_trailing_zeros() }

fn spares_text(given: SparePipes, asked: SparePipes) -> Text {
  if asked == 0 { return "" }
  if given < asked { " ({given} spare of {asked} asked for)" } else { " ({given} spare)" }
}

fn installation_text(planned: Installation, survey: Survey) -> Text {
  spare = spares_text(planned.spare_pipes, survey.clearances.spare_pipes)
  "{planned.pipes.with_noun("pipe", "pipes")} of {number(planned.pump.pipe_m)} m{spare}, "
    + "intake at {number(planned.intake_m)} m, lowest water {number(planned.lowest_level_m)} m, "
    + "effort {planned.effort_n} N"
}

fn finding_text(finding: Finding, survey: Survey) -> Text {
  match finding {
    :flawed_test(flaw) => flaw_text(flaw, survey.criteria)
    :tested_too_slowly =>
      "the test pumped {number(survey.test.rate())} L/min, less than the village needs"
    :poor_recovery =>
      "the water regained less than {survey.criteria.min_recovery_percent}% of its drawdown in time"
    :runs_dry(_) =>
      "the water would fall below the main inflow at {number(survey.borehole.main_inflow_m)} m"
    :tested_below_inflow =>
      "the test drew the water below the main inflow at {number(survey.borehole.main_inflow_m)} m"
    :unsafe_water(:failed(limit, value)) if limit.is_curable => {
      "{concern_text(:failed(limit, value))}; treat the borehole and sample it again"
    }
    :unsafe_water(concern) => concern_text(concern)
  }
}

fn flaw_text(flaw: Flaw, criteria: Criteria) -> Text {
  match flaw {
    :too_short => "the test pumped for less than {number(criteria.min_minutes)} minutes"
    :too_few_readings => "the test has fewer than {criteria.min_readings} pumping readings"
    :no_late_reading => "the test has no reading from half to four fifths of the way through"
    :unsteady_rate => "the test's rate varied by more than {criteria.max_rate_spread_percent}%"
    :no_drawdown => "the level never fell during the test; check the dipper, or pump faster"
    :unclear_recovery =>
      "the readings don't show whether the water came back in as long as it was pumped"
    :water_rose(minute) => "the water rose during pumping at minute {number(minute)}; "
      + "check the readings and the test pump"
  }
}

fn concern_text(concern: Concern) -> Text {
  match concern {
    :missing(limit) => "there is no result for {limit.test}"
    :failed(limit, value) => "{limit.test} is {number(value)}, and should be {bounds_text(limit)}"
  }
}

fn bounds_text(limit: Limit) -> Text {
  var bounds = List<Text>()
  if limit.min is some(least) { bounds.push("at least {number(least)}") }
  if limit.max is some(most) { bounds.push("at most {number(most)}") }
  bounds.join(" and ")
}

fn objection_text(objection: Objection, flow: Rate, survey: Survey) -> Text {
  match objection {
    :too_slow => "gives {number(flow)} L/min, less than the village needs"
    :no_forecast => "can't be judged until the pumping test is repeated"
    :faster_than_test =>
      "draws {number(flow)} L/min, but the test only pumped {number(survey.test.rate())}"
    :draws_below_inflow(none) => "would draw the water below the main inflow"
    :draws_below_inflow(some(level)) =>
      "would draw the water down to {number(level)} m, below the main inflow"
    :cannot_install(obstacle) => obstacle_text(obstacle)
    :corrodes(risk) => corrosion_text(risk)
  }
}

fn obstacle_text(obstacle: Obstacle) -> Text {
  match obstacle {
    :no_room(level) => "no whole number of pipes fits below water at {number(level)} m, clear of the screens and the bottom"
    :too_wide(intake) => "is too wide to go down to {number(intake)} m"
    :out_of_reach(intake, most) =>
      "needs its intake at {number(intake)} m, and reaches {number(most)} m"
    :too_heavy(effort, most) => "takes {effort} N on the handle, and its limit is {most} N"
  }
}

fn corrosion_text(risk: Corrosion) -> Text {
  match risk {
    :too_acid(ph, least) => "would corrode at pH {number(ph)}; it needs at least {number(least)}"
    :too_salty(chloride, most) =>
      "would corrode in {number(chloride)} mg/L of chloride; its limit is {number(most)}"
    :untested(test) => "needs a result for {test}, to judge corrosion"
  }
}
