// The command `carts`, for one team.
import server/scenarios { run_command, write_file }
import ../main {
  closing, example, expected_carts, introduction, printed, with_files, write_settings,
}
import ../samples { sheets }

test "carts lists the example's cartloads" with scenarios {
  with_files(example, () => {
    expect run_command("carts stacks") == printed(expected_carts)
  })
}

test "settings.csv sets the cart's size" with scenarios {
  with_files(example, () => {
    write_settings("cart_mm,9000")
    expect run_command("carts stacks").stdout.count("\nCartload ") == 2
  })
}

test "the worksheet ends with the closed shelves, even if nothing moves" with scenarios {
  given = sheets(
    "A,900,300,\nB,900,300,yes\nC,900,300,\nD,900,300,yes\nE,900,300,yes\nF,900,300,yes",
    "Law,250,100",
    "A,Law,300\nB,Law,200\nC,Law,500",
  )
  with_files(given, () => {
    expect run_command("carts stacks") == printed(
      introduction() + """
        STRETCH 1 moves backward. Start at A and finish at B.
        Take a shelf's first books, and put them after any on the new shelf.

        Cartload 1: 200 mm
               Take  From  To  Fill to  Books  Allowed
        [ ]  200 mm  B     A    500 mm  Law    any
        CHECKPOINT: A to B should hold 500 mm in all, give or take 50 mm. Measured: ______ Noted: ______

        The shift isn't finished until these closed shelves are quite empty. Report any book that's left on one.
        [ ] B
        [ ] D to F

        """
    )

    write_file("stacks/survey.csv", run_command("survey stacks").stdout)
    expect run_command("plan stacks").stdout.ends_with("\n\nNo books need to move.\n")
    expect run_command("carts stacks")
      == printed("No books need to move.\n\n{closing}[ ] B\n[ ] D to F\n")
  })
}
