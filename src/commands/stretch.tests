// The command `carts --stretch`, which prints one team's sheet.
import server/scenarios { run_command, write_file }
import ../input { Sheets }
import ../main { closing, example, introduction, printed, refused, with_files, write_settings }
import ../samples { plain_shelves, sheets }

// Two stretches, on either side of a kept run.
fn library_for_two_teams() -> Sheets {
  sheets(
    "A1,925,300,\nA2,925,300,\nK1,925,300,\nB1,925,300,\nB2,925,300,\nB3,925,300,",
    "Law,250,100,\nRare,250,100,yes\nArt,250,100,",
    "A2,Law,800\nK1,Rare,500\nB1,Art,900\nB2,Art,600",
    settings: "cart_mm,600",
  )
}

const same_totals = "Don't begin unless every team's sheet has these same totals.\n\n"

test "a team's sheet has just its stretch, numbered as on the whole worksheet" with scenarios {
  with_files(library_for_two_teams(), () => {
    expect run_command("carts stacks --stretch 1") == printed(
      "Sheet 1 of 2, for a plan that moves 1,300 mm in 3 cartloads.\n{same_totals}{introduction()}"
        + """
          STRETCH 1 moves backward. Start at A1 and finish at A2.
          Take a shelf's first books, and put them after any on the new shelf.

          Cartload 1: 400 mm
                 Take  From  To  Fill to  Books  Allowed
          [ ]  400 mm  A2    A1   400 mm  Law    Law
          CHECKPOINT: A1 to A2 should hold 800 mm in all, give or take 50 mm. Measured: ______ Noted: ______

          """
    )
    expect run_command("carts stacks --stretch 2") == printed(
      "Sheet 2 of 2, for a plan that moves 1,300 mm in 3 cartloads.\n{same_totals}{introduction()}"
        + """
          STRETCH 2 moves forward. Start at B3 and finish at B1.
          Take a shelf's last books, and put them before any on the new shelf.

          Cartload 2: 500 mm
                 Take  From  To  Fill to  Books  Allowed
          [ ]  500 mm  B2    B3   500 mm  Art    Art
          CHECKPOINT: B2 to B3 should hold 600 mm in all, give or take 50 mm. Measured: ______ Noted: ______

          Cartload 3: 400 mm
                 Take  From  To  Fill to  Books  Allowed
          [ ]  400 mm  B1    B2   500 mm  Art    Art
          CHECKPOINT: B1 to B2 should hold 1,000 mm in all, give or take 50 mm. Measured: ______ Noted: ______

          """
    )
  })
}

test "the sheet for the only stretch is the whole worksheet, below the totals" with scenarios {
  given = sheets("A,900,300\nB,900,300", "Law,250,10", "A,Law,600")
  with_files(given, () => {
    expect run_command("carts stacks --stretch 1") == printed(
      "Sheet 1 of 1, for a plan that moves 300 mm in 1 cartload.\n{same_totals}"
        + run_command("carts stacks").stdout
    )
  })
}

test "sheets from different plans begin differently" with scenarios {
  with_files(example, () => {
    expect run_command("carts stacks --stretch 1").stdout
      .starts_with("Sheet 1 of 2, for a plan that moves 4,994 mm in 3 cartloads.\n{same_totals}")

    write_file("stacks/runs.csv", example.runs.replace("History,260,120", "History,260,20"))
    title = run_command("carts stacks --stretch 2").stdout.lines()[0]
    expect title.starts_with("Sheet 2 of ") and not title.contains("4,994 mm")
  })
}

test "a stretch that the plan doesn't have exits with 2" with scenarios {
  with_files(library_for_two_teams(), () => {
    number = each(3, Int.max_value())
    expect run_command("carts stacks --stretch {number}")
      == refused(2, "there's no stretch {number}: the plan has 2")
  })
}

test "if nothing moves, the plan has no stretches" with scenarios {
  given = sheets("A1,925,300\nA2,925,300", "Law,250,100", "A1,Law,400\nA2,Law,400")
  with_files(given, () => {
    expect run_command("carts stacks --stretch 1")
      == refused(2, "there's no stretch 1: the plan has 0")
  })
}

test "--stretch takes a whole number from 1, and only carts takes it" with scenarios {
  with_files(example, () => {
    result = run_command(
      each(
        "carts stacks --stretch 0",
        "carts stacks --stretch -1",
        "carts stacks --stretch 1.5",
        "carts stacks --stretch one",
        "carts stacks --stretch 99999999999999999999",
        "carts stacks --stretch",
        "plan stacks --stretch 1",
        "survey stacks --stretch 1",
        "check stacks --after 1 --measured 1082 --stretch 1",
      )
    )
    expect result.exit_code == 2 and result.stdout == "" and result.stderr.contains("--stretch")
  })
}

test "a sheet lists the closed shelves that it reaches, and the last has the rest" with scenarios {
  given = sheets(
    "A1,925,300,\nA2,925,300,\nA3,925,300,yes\nK1,925,300,\nK2,925,300,yes\nK3,925,300,yes\n"
      + "K4,925,300,\nB1,925,300,yes\nB2,925,300,\nB3,925,300,\nM1,925,300,\nC1,925,300,\n"
      + "C2,925,300,",
    "Law,250,100,\nRare,250,100,yes\nArt,250,100,\nMaps,250,100,yes\nMusic,250,100,",
    "A2,Law,200\nA3,Law,600\nK1,Rare,500\nK4,Rare,500\nB1,Art,900\nB2,Art,300\nM1,Maps,400\n"
      + "C1,Music,900",
    settings: "tolerance_mm,40",
  )
  with_files(given, () => {
    opening = same_totals + introduction().replace("50 mm", "40 mm")
    expect run_command("carts stacks --stretch 1") == printed(
      "Sheet 1 of 3, for a plan that moves 2,450 mm in 3 cartloads.\n{opening}" + """
        STRETCH 1 moves backward. Start at A1 and finish at A3.
        Take a shelf's first books, and put them after any on the new shelf.

        Cartload 1: 800 mm
               Take  From  To  Fill to  Books  Allowed
        [ ]  200 mm  A2    A1   200 mm  Law    Law
        [ ]  200 mm  A3    A1   400 mm  Law    Law
        [ ]  400 mm  A3    A2   400 mm  Law    Law
        CHECKPOINT: A2 to A3 should hold 400 mm in all, give or take 40 mm. Measured: ______ Noted: ______

        The shift isn't finished until these closed shelves are quite empty. Report any book that's left on one.
        [ ] A3

        """
    )
    expect run_command("carts stacks --stretch 2") == printed(
      "Sheet 2 of 3, for a plan that moves 2,450 mm in 3 cartloads.\n{opening}" + """
        STRETCH 2 moves forward. Start at C2 and finish at C1.
        Take a shelf's last books, and put them before any on the new shelf.

        Cartload 2: 450 mm
               Take  From  To  Fill to  Books  Allowed
        [ ]  450 mm  C1    C2   450 mm  Music  Music
        CHECKPOINT: C1 to C2 should hold 900 mm in all, give or take 40 mm. Measured: ______ Noted: ______

        """
    )
    expect run_command("carts stacks --stretch 3") == printed(
      "Sheet 3 of 3, for a plan that moves 2,450 mm in 3 cartloads.\n{opening}" + """
        STRETCH 3 moves forward. Start at B3 and finish at B1.
        Take a shelf's last books, and put them before any on the new shelf.

        Cartload 3: 1,200 mm
               Take  From  To  Fill to  Books  Allowed
        [ ]  300 mm  B2    B3   300 mm  Art    Art
        [ ]  300 mm  B1    B3   600 mm  Art    Art
        [ ]  600 mm  B1    B2   600 mm  Art    Art
        CHECKPOINT: B1 to B2 should hold 600 mm in all, give or take 40 mm. Measured: ______ Noted: ______

        The shift isn't finished until these closed shelves are quite empty. Report any book that's left on one.
        [ ] K2 to K3
        [ ] B1

        """
    )
  })
}

test "a closed shelf that two stretches reach is only on the later one's sheet" with scenarios {
  given = sheets(
    "A,900,300,\nB,900,300,yes\nC,900,300,yes\nD,900,300,yes\nE,900,300,",
    "Law,250,100,",
    "C,Law,800",
  )
  with_files(given, () => {
    expect run_command("carts stacks").stdout.ends_with("{closing}[ ] B to D\n")
    expect run_command("carts stacks --stretch 1").stdout.ends_with("{closing}[ ] B\n")
    expect run_command("carts stacks --stretch 2").stdout.ends_with("{closing}[ ] C to D\n")
  })
}

fn wait_notice(stretch: Int, shelf: Str, before: Int, until: Int) -> Text {
  "\nWAIT: stretch {stretch} works on {shelf} first. Don't begin cartload {before}\n"
    + "until that team has finished cartload {until} and passed its checkpoint, if it has one.\n"
    + "\nCartload {before}: "
}

test "the example's second team waits for the first" with scenarios {
  with_files(example, () => {
    expect run_command("carts stacks --stretch 2").stdout.contains(wait_notice(1, "C2", 2, 1))
  })
}

test "of two teams that start on one shelf, the later waits until the other has moved on"
    with scenarios {
  // Cartloads 1 and 2 fill C, and 3 to 6 fill D.
  given = sheets(
    plain_shelves("ABCDE"),
    "Law,250,100,",
    "A,Law,600\nB,Law,300\nE,Law,850",
    settings: "cart_mm,100",
  )
  with_files(given, () => {
    expect run_command("carts stacks --stretch 2").stdout.contains(wait_notice(1, "C", 7, 3))
    expect not run_command("carts stacks --stretch 1").stdout.contains("WAIT")
    expect not run_command("carts stacks").stdout.contains("WAIT")
  })
}

test "a sheet has its wait below the heading, if another team starts on the same shelf"
    with scenarios {
  given = sheets(plain_shelves("ABC"), "Law,250,100", "A,Law,450\nC,Law,450")
  with_files(given, () => {
    expect run_command("carts stacks --stretch 2") == printed(
      "Sheet 2 of 2, for a plan that moves 300 mm in 2 cartloads.\n{same_totals}{introduction()}"
        + """
          STRETCH 2 moves forward. Start at B and finish at A.
          Take a shelf's last books, and put them before any on the new shelf.

          WAIT: stretch 1 works on B first. Don't begin cartload 2
          until that team has finished cartload 1 and passed its checkpoint, if it has one.

          Cartload 2: 150 mm
                 Take  From  To  Fill to  Books  Allowed
          [ ]  150 mm  A     B    300 mm  Law    any
          CHECKPOINT: A to B should hold 600 mm in all, give or take 50 mm. Measured: ______ Noted: ______

          """
    )
  })
}

test "of two teams that finish on one shelf, the later waits before it could measure that"
    with scenarios {
  // Cartloads 1 and 2 fill A from B. Then 3 and 4 fill D from C, and 5 and 6 fill C from B.
  given = sheets(
    plain_shelves("ABCD"),
    "Law,250,100,",
    "B,Law,900\nC,Law,300",
    settings: "cart_mm,260\ntolerance_mm,39",
  )
  with_files(given, () => {
    expect run_command("carts stacks --stretch 2").stdout.contains(wait_notice(1, "B", 4, 2))

    // Cartload 3 leaves only 40 mm on C, so now its checkpoint takes in B.
    write_settings("cart_mm,260\ntolerance_mm,40")
    expect run_command("carts stacks --stretch 2").stdout.contains(wait_notice(1, "B", 3, 2))
  })
}

test "a team with one cartload waits to begin, if another finishes on the same shelf"
    with scenarios {
  given = sheets(plain_shelves("ABC"), "Law,250,100", "B,Law,900")
  with_files(given, () => {
    expect run_command("carts stacks --stretch 2") == printed(
      "Sheet 2 of 2, for a plan that moves 600 mm in 2 cartloads.\n{same_totals}{introduction()}"
        + """
          STRETCH 2 moves forward. Start at C and finish at B.
          Take a shelf's last books, and put them before any on the new shelf.

          WAIT: stretch 1 works on B first. Don't begin cartload 2
          until that team has finished cartload 1 and passed its checkpoint, if it has one.

          Cartload 2: 300 mm
                 Take  From  To  Fill to  Books  Allowed
          [ ]  300 mm  B     C    300 mm  Law    any
          CHECKPOINT: B to C should hold 600 mm in all, give or take 50 mm. Measured: ______ Noted: ______

          """
    )
  })
}
