// These tests and those in commands/ run the real main, on a simulated machine that has a library's
// files in stacks/. This file has the helpers that they share, and tests the command line itself.
import server/scenarios { CommandResult, run_command, start_command, write_file }
import ./input { Sheets }
import ./samples { plain_shelves, sheets }

const example_shelves: Str = embed "../example/shelves.csv"
const example_runs: Str = embed "../example/runs.csv"
const example_survey: Str = embed "../example/survey.csv"
pub const example = Sheets { shelves: example_shelves, runs: example_runs, survey: example_survey }

pub const expected_plan: Str = embed "../test/plan.out"
pub const expected_carts: Str = embed "../test/carts.out"

pub const closing = "The shift isn't finished until these closed shelves are quite empty. "
  + "Report any book that's left on one.\n"

pub fn with_files(given: Sheets, scene: fn()) {
  var files: List<(Str, [u8])> = [
    ("stacks/shelves.csv", given.shelves.bytes),
    ("stacks/runs.csv", given.runs.bytes),
    ("stacks/survey.csv", given.survey.bytes),
  ]
  if not given.settings.is_empty() { files.push(("stacks/settings.csv", given.settings.bytes)) }
  scenarios.run(main, autostart: false, files: files, scene)
}

pub fn write_settings(rows: Str) {
  write_file("stacks/settings.csv", sheets(settings: rows).settings)
}

// What comes before the first stretch on a worksheet, if the tolerance is the default.
pub fn introduction() -> Text { expected_carts.cut_text("STRETCH").0 }

pub fn printed(output: Str) -> CommandResult { CommandResult { stdout: output } }

pub fn refused(exit_code: u8, message: Str) -> CommandResult {
  CommandResult { exit_code, stderr: "shelfshift: {message}\n" }
}

// After cartload 1, C and D should hold 800 mm.
pub fn library_to_check() -> Sheets {
  sheets(
    plain_shelves("ABCD"),
    "Law,250,100",
    "A,Law,800\nB,Law,800\nC,Law,800",
    settings: "cart_mm,600",
  )
}

test "repeating any option but --noted exits with 2" with scenarios {
  with_files(library_to_check(), () => {
    (command, option) = each(
      ("check stacks --after 1 --measured 400", "--after"),
      ("check stacks --after 1 --measured 400", "--measured"),
      ("survey stacks --after 1", "--after"),
      ("carts stacks --stretch 1", "--stretch"),
    )
    result = run_command("{command} {option}{each(" ", "=")}{each(1, 800)}")
    expect result.exit_code == 2 and result.stdout == ""
    expect result.stderr.contains("{option} was given twice")
  })
}

test "input that's missing or invalid exits with 2" with scenarios {
  with_files(example, () => {
    expect run_command("plan annex") == refused(2, "\"annex/shelves.csv\": no such file or folder")
    write_file("stacks/runs.csv", "")
    expect run_command("plan stacks") == refused(2, "runs.csv: there are no rows")
    expect run_command("plan").exit_code == 2
  })
}

test "a reader that goes away ends the tool with 141" with scenarios {
  with_files(example, () => {
    process = start_command("plan stacks")
    process.close_output()
    expect process.wait_for_exit(1m) == 141
  })
}
