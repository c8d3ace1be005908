// The command `check`.
import server/scenarios { CommandResult, run_command }
import ../main { example, library_to_check, printed, refused, with_files, write_settings }

test "check compares a measurement with the worksheet's checkpoint" with scenarios {
  with_files(example, () => {
    write_settings("margin_mm,0")
    expect run_command("check stacks --after 2 --measured 818") == printed(
      "B1 to B2 should hold 818 mm in all, give or take 50 mm.\nOn course: exactly as planned.\n"
    )
    expect run_command("check stacks --after 3 --measured 948") == printed(
      "A1 to A2 should hold 998 mm in all, give or take 50 mm.\nOn course: 50 mm under the plan.\n"
    )

    // B1 to C2 hold 2,730 mm of the stretch's 5,380.
    stdout = """
      B1 to B2 should hold 818 mm in all, give or take 50 mm.
      Drifting: 82 mm over the plan.
      At this rate the stretch will end about 161 mm over.
      Stop, measure the shelves ahead again, and make a new plan.

      """
    expect run_command("check stacks --after 2 --measured 900")
      == CommandResult { exit_code: 1, stdout }
    expect run_command("check stacks --after 4 --measured 1")
      == refused(2, "there's no cartload 4: the plan has 3")
    expect run_command("check stacks --after 0 --measured 1").exit_code == 2
    expect run_command("check stacks --after 2 --measured {Int.max_value()}").exit_code == 1
  })
}

test "check forecasts only from a measurement that's beyond the tolerance" with scenarios {
  with_files(library_to_check(), () => {
    expectation = "C to D should hold 800 mm in all, give or take 50 mm."
    expect run_command("check stacks --after 1 --measured 850")
      == printed("{expectation}\nOn course: 50 mm over the plan.\n")

    beyond = """
      {expectation}
      Drifting: 51 mm under the plan.
      At this rate the stretch will end about 153 mm under.
      Stop, measure the shelves ahead again, and make a new plan.

      """
    expect run_command("check stacks --after 1 --measured 749")
      == CommandResult { exit_code: 1, stdout: beyond }

    with_notes = """
      {expectation}
      Drifting: 10 mm over the plan, with 45 mm noted on other shelves.
      Stop, measure those and the shelves ahead again, and make a new plan.

      """
    expect run_command("check stacks --after 1 --measured 810 --noted 45")
      == CommandResult { exit_code: 1, stdout: with_notes }
  })
}

test "a forecast has commas, and leaves out what was noted" with scenarios {
  with_files(library_to_check(), () => {
    stdout = """
      C to D should hold 800 mm in all, give or take 50 mm.
      Drifting: 400 mm over the plan, with 5 mm noted on other shelves.
      At this rate the stretch will end about 1,200 mm over.
      Stop, measure those and the shelves ahead again, and make a new plan.

      """
    expect run_command("check stacks --after 1 --measured 1200 --noted 5")
      == CommandResult { exit_code: 1, stdout }
  })
}

test "what staff noted on other shelves counts toward the tolerance" with scenarios {
  with_files(example, () => {
    write_settings("margin_mm,0")
    expect run_command("check stacks --after 3 --measured 978 --noted 30").exit_code == 0
    stdout = """
      A1 to A2 should hold 998 mm in all, give or take 50 mm.
      Drifting: 20 mm under the plan, with 31 mm noted on other shelves.
      Stop, measure those and the shelves ahead again, and make a new plan.

      """
    expect run_command("check stacks --after 3 --measured 978 --noted 31")
      == CommandResult { exit_code: 1, stdout }
    expect run_command("check stacks --after 3 --measured 998 --noted -1").exit_code == 2
    most = Int.max_value()
    expect run_command("check stacks --after 3 --measured {most} --noted {most}").exit_code == 1
  })
}

test "notes that add up to just the tolerance are on course" with scenarios {
  with_files(library_to_check(), () => {
    expect run_command("check stacks --after 1 --measured 800 --noted 20 --noted 30") == printed("""
      C to D should hold 800 mm in all, give or take 50 mm.
      On course: exactly as planned, with 50 mm noted on other shelves.

      """)
  })
}

test "two notes that are each within the tolerance can add up to drift" with scenarios {
  with_files(library_to_check(), () => {
    stdout = """
      C to D should hold 800 mm in all, give or take 50 mm.
      Drifting: these shelves are as planned, but 80 mm is noted on other shelves.
      Stop, measure those and the shelves ahead again, and make a new plan.

      """
    notes = each("--noted 40 --noted 40", "--noted 80")
    expect run_command("check stacks --after 1 --measured 800 {notes}")
      == CommandResult { exit_code: 1, stdout }
    expect run_command("check stacks --after 1 --measured 800 --noted 40").stdout
      .ends_with("\nOn course: exactly as planned, with 40 mm noted on other shelves.\n")
  })
}

test "any notes count as their total does" (notes: List<u8>) with scenarios {
  with_files(library_to_check(), () => {
    command = "check stacks --after 1 --measured {each(800, 810)}"
    expect run_command(command + notes.map(note => " --noted {note}").join(""))
      == run_command("{command} --noted {notes.sum(note => Int(note))}")
  })
}

test "notes can't cancel out, or be too large to add up" with scenarios {
  with_files(example, () => {
    command = "check stacks --after 1 --measured 800 --noted {Int.max_value() - 1}"
    expect run_command("{command} --noted 1").exit_code == 1
    expect run_command("{command} --noted 2")
      == refused(2, "the --noted differences are too large to add up")
    expect run_command("{command} --noted -1 --noted 1").exit_code == 2
  })
}
