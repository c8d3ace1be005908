// These tests run the real main on a simulated machine that has the example library in stacks/.
import server/scenarios { CommandResult, run_command, start_command, write_file }

const shelves: [u8] = embed "../example/shelves.csv"
const runs: [u8] = embed "../example/runs.csv"
const survey: [u8] = embed "../example/survey.csv"
const expected_plan: [u8] = embed "../test/plan.out"
const expected_carts: [u8] = embed "../test/carts.out"

fn with_example(scene: fn()) {
  files = [
    ("stacks/shelves.csv", shelves),
    ("stacks/runs.csv", runs),
    ("stacks/survey.csv", survey),
  ]
  scenarios.run(main, autostart: false, files: files, scene)
}

fn printed(output: [u8]) -> CommandResult { CommandResult { stdout: output.utf8_lossy() } }

fn refused(exit_code: u8, message: Str) -> CommandResult {
  CommandResult { exit_code, stderr: "shelfshift: {message}\n" }
}

test "plan describes the example" with scenarios {
  with_example(() => { expect run_command("plan stacks") == printed(expected_plan) })
}

test "carts lists the example's cartloads" with scenarios {
  with_example(() => {
    expect run_command("carts stacks") == printed(expected_carts)
  })
}

test "settings.csv sets the cart's size" with scenarios {
  with_example(() => {
    write_file("stacks/settings.csv", "setting,value\ncart_mm,9000\n")
    expect run_command("carts stacks").stdout.count("\nCartload ") == 2
  })
}

test "input that's missing or invalid exits with 2" with scenarios {
  with_example(() => {
    expect run_command("plan annex") == refused(2, "\"annex/shelves.csv\": no such file or folder")
    write_file("stacks/runs.csv", "")
    expect run_command("plan stacks") == refused(2, "runs.csv: there are no rows")
    expect run_command("plan").exit_code == 2
  })
}

test "a collection that doesn't fit exits with 4" with scenarios {
  with_example(() => {
    write_file("stacks/runs.csv", runs.replace("History,260", "History,300"))
    expect run_command("plan stacks") == refused(
      4,
      "the collection doesn't fit: packed tight, it runs out of shelves that clear 300 mm "
        + "with 1,650 mm of History still to place",
    )
  })
}

test "shelving that no run can use is reported" with scenarios {
  with_example(() => {
    write_file("stacks/shelves.csv", shelves + "D1,700,100\n".bytes)
    expect run_command("plan stacks").stdout.contains("\n700 mm of shelving is too low")
  })
}

test "a reader that goes away ends the tool with 141" with scenarios {
  with_example(() => {
    process = start_command("plan stacks")
    process.close_output()
    expect process.wait_for_exit(1m) == 141
  })
}
