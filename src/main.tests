// These tests run the real main on a simulated machine that has the example library in stacks/.
import server/scenarios { CommandResult, run_command, start_command, write_file }

const shelves: [u8] = embed "../example/shelves.csv"
const runs: [u8] = embed "../example/runs.csv"
const survey: [u8] = embed "../example/survey.csv"

fn with_example(scene: fn()) {
  files = [
    ("stacks/shelves.csv", shelves),
    ("stacks/runs.csv", runs),
    ("stacks/survey.csv", survey),
  ]
  scenarios.run(main, autostart: false, files: files, scene)
}

fn refused(exit_code: u8, message: Str) -> CommandResult {
  CommandResult { exit_code, stderr: "shelfshift: {message}\n" }
}

test "plan describes the example" with scenarios {
  with_example(() => {
    expect run_command("plan stacks")
      == CommandResult { stdout: "7,000 mm of books on 10,800 mm of usable shelving.\n" }
  })
}

test "input that's missing or invalid exits with 2" with scenarios {
  with_example(() => {
    expect run_command("plan annex") == refused(2, "\"annex/shelves.csv\": no such file or folder")
    write_file("stacks/runs.csv", "")
    expect run_command("plan stacks") == refused(2, "runs.csv: there are no rows")
    expect run_command("plan").exit_code == 2
  })
}

test "a reader that goes away ends the tool with 141" with scenarios {
  with_example(() => {
    process = start_command("plan stacks")
    process.close_output()
    expect process.wait_for_exit(1m) == 141
  })
}
