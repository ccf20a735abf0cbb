// borehole [--capacity] SURVEY PUMPS
//
// Reads a survey and a pump table, and prints the verdict.

must only panic explicitly

import cli
import csv
import io
import json
import system
import ./approval
import ./capacity
import ./pump { Pump, PumpTable }
import ./report
import ./survey { Survey }

// Judges whether a borehole can serve a village through the dry season, and which hand pumps suit
// it. Exits with 0 for approve, 1 for retest or unsuitable, and 2 for input that it can't use.
data Options {
  survey: cli.File,  // the technician's survey, in JSON
  pumps: cli.File,   // the table of pump designs, in CSV
  capacity: Bool,    // also say how many people can be served, by each pump or with longer hours
}

Options is cli.Cli { survey as "SURVEY", pumps as "PUMPS" }

type BadInput { message: Text }

// An unknown name is refused, or a misspelled one would silently leave a default in force.
fn read_survey(file: cli.File) -> Survey {
  text = io.read(file.path()) catch e { fail BadInput { message: "{e}" } }
  json.decode_strict<Survey>(text) catch e { fail BadInput { message: "{file}: {e}" } }
}

fn read_pumps(file: cli.File) -> PumpTable {
  text = io.read_text(file.path()) catch e { fail BadInput { message: "{e}" } }
  pumps = csv.decode<Pump>(text, ',', csv.RecordOptions { trim_cells: true }) catch e {
    fail BadInput { message: "{file}: {e}" }
  }

  PumpTable.of(pumps)
    else fail BadInput { message: "{file}: needs at least one pump, and a different name for each" }
}

fn main() -> u8 {
  // A script can go by the exit code: 0 means that the files were approved, and 1 that they
  // weren't. `--help` ends the program inside `cli.read`, so it is outside this claim.
  claim if result <= 1 {
    any approval.assess(survey, pumps) returned assessment {
      read_survey returned survey
        and read_pumps returned pumps
        and (result == 0) == (assessment.verdict is :approve(_))
    }
  }

  // With or without `--capacity`, the output begins with the whole of the usual report.
  claim if result <= 1 {
    any report.text(survey, assessment) returned usual {
      read_survey returned survey
        and approval.assess returned assessment
        and io.printed() is some(printed)
        and printed.starts_with(usual.bytes)
    }
  }

  options = cli.read<Options>("borehole") catch e { return cli.report(e) }
  (survey, pumps) = (read_survey(options.survey), read_pumps(options.pumps)) catch e {
    return io.report(2, "borehole: {system.unquoted_line(e.message)}")
  }

  assessment = approval.assess(survey, pumps)
  var out = report.text(survey, assessment)
  if options.capacity {
    out.add(report.capacity_text(survey, capacity.measure(survey, pumps)))
  }

  io.write_stdout(out) catch e {
    return io.report(3, "borehole: the report is incomplete: {e}")
  }

  if assessment.verdict is :approve(_) { 0 } else { 1 }
}
