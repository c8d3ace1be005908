// The command line. Only this module reads files or prints.
import cli
import io
import system
import ./checkpoints { Reading }
import ./input
import ./library { NonNegative, Positive }
import ./plan { NoSuchCartload, Plan }
import ./report
import ./spacing
import ./teams { NoSuchStretch }
import ./worksheet

// Plans a shift of a library's books. FOLDER holds shelves.csv, runs.csv and survey.csv, and
// may hold settings.csv.
type Command =
  | plan(folder: cli.File)  // say where each run should begin, and which stretches move
  | carts(folder: cli.File, Team)  // list the cartloads and checkpoints
  | check(folder: cli.File, Measurement)  // say whether the shift is drifting
  | survey(folder: cli.File, Progress)  // write what each shelf will hold, as CSV

data Team {
  stretch: Positive?,  // print the sheet for just this stretch, numbered as in plan
}

data Measurement {
  after: Positive,           // the cartload that was just shelved
  measured: NonNegative,     // the length of books on the checkpoint's shelves
  noted: List<NonNegative>,  // a difference noted for the stretch's other shelves
}

data Progress {
  after: NonNegative?,  // stop at this cartload, and not at the end of the shift
}

Command is cli.Cli

Team is cli.Cli { stretch as "--stretch N" }

Measurement is cli.Cli {
  after as "--after CARTLOAD", measured as "--measured MM", noted as "--noted MM"
}

Progress is cli.Cli { after as "--after CARTLOAD" }

const exit_drifting: u8 = 1
const exit_bad_input: u8 = 2
const exit_output_lost: u8 = 3
const exit_does_not_fit: u8 = 4

fn read_plan(folder: Path) -> Plan {
  library = input.parse(input.Sheets {
    shelves: io.read_text("{folder}/{input.shelves_file}"),
    runs: io.read_text("{folder}/{input.runs_file}"),
    survey: io.read_text("{folder}/{input.survey_file}"),
    settings: io.read_text(
      "{folder}/{input.settings_file}"
    ) catch io.Error { reason: :missing, .. } {
      ""
    },
  })

  Plan(library)
}

data Output { text: Text, exit_code: u8 = 0 }

fn list_cartloads(plan: Plan, team: Team) -> Text {
  stretch = team.stretch else return worksheet.write(plan)
  worksheet.write_for_team(plan, stretch)
}

fn check_drift(plan: Plan, measurement: Measurement) -> Output {
  noted = checkpoints.add_up(measurement.noted)
  reading = Reading(plan, measurement.after, measurement.measured, noted)
  Output {
    text: report.verdict(reading, plan.library.shelves),
    exit_code: if reading.is_drifting { exit_drifting } else { 0 },
  }
}

fn run(command: Command) -> Output {
  match command {
    :plan(folder) => Output { text: report.overview(read_plan(folder.path())) }
    :carts(folder, team) => Output { text: list_cartloads(read_plan(folder.path()), team) }
    :check(folder, measurement) => check_drift(read_plan(folder.path()), measurement)
    :survey(folder, progress) => {
      plan = read_plan(folder.path())
      Output { text: report.survey(plan, progress.after else plan.cartloads.size) }
    }
  }
}

fn report_error(exit_code: u8, message: Str) -> u8 {
  io.report(exit_code, "shelfshift: {system.unquoted_line(message)}")
}

fn main() -> u8 {
  command = cli.read<Command>("shelfshift", reject_repeats: true) catch e { return cli.report(e) }
  output = run(command) catch e {
    return match e {
      io.Error(reason) => report_error(exit_bad_input, "{reason}")
      input.Invalid(invalid) => report_error(exit_bad_input, invalid.message)
      spacing.DoesNotFit(misfit) => report_error(exit_does_not_fit, report.misfit(misfit))
      checkpoints.TooMuchNoted(_) =>
        report_error(exit_bad_input, "the --noted differences are too large to add up")
      NoSuchCartload { number, count } =>
        report_error(exit_bad_input, "there's no cartload {number}: the plan has {count}")
      NoSuchStretch { number, count } =>
        report_error(exit_bad_input, "there's no stretch {number}: the plan has {count}")
    }
  }

  io.with_stdout(add => add(output.text)) catch e {
    return report_error(exit_output_lost, "the output is incomplete: {e}")
  }

  output.exit_code
}
