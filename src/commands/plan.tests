// The command `plan`.
import server/scenarios { run_command }
import ../input { Sheets }
import ../main { example, expected_plan, printed, refused, with_files }
import ../samples { sheets }

test "plan describes the example" with scenarios {
  with_files(example, () => { expect run_command("plan stacks") == printed(expected_plan) })
}

test "shelving that no run can use is reported" with scenarios {
  given = Sheets { ..example, shelves: example.shelves + "D1,700,100\n" }
  with_files(given, () => {
    expect run_command("plan stacks").stdout.contains("\n675 mm of shelving is too low")
  })
}

test "a low shelf in the middle of a tall run stays empty, and plan says so" with scenarios {
  given = sheets("A,900,400\nB,900,300\nC,900,400", "Folios,380,100", "A,Folios,800")
  with_files(given, () => {
    expect run_command("plan stacks") == printed("""
      800 mm of books on 2,625 mm of usable shelving.
      875 mm of shelving is too low for the runs that pass it, and stays empty.

      Run     Begins on  After  Ends on   Books    Room  Years
      Folios  A           0 mm  C        800 mm  950 mm    9.5

      Stretch  Moves    Start at  Finish at   Books  Cartloads
      1        forward  C         A          400 mm  1

      """)
  })
}

test "a collection that doesn't fit exits with 4" with scenarios {
  given = Sheets { ..example, runs: example.runs.replace("History,260", "History,300") }
  with_files(given, () => {
    expect run_command("plan stacks") == refused(
      4,
      "the collection doesn't fit: packed tight, it runs out of shelves that clear 300 mm "
        + "with 1,650 mm of History still to place",
    )
  })
}
