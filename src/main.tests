// These tests run the real main on a simulated machine that has a library's files in stacks/.
import server/scenarios { CommandResult, run_command, start_command, write_file }
import ./input { Sheets }
import ./samples { plain_shelves, sheets }

const example_shelves: Str = embed "../example/shelves.csv"
const example_runs: Str = embed "../example/runs.csv"
const example_survey: Str = embed "../example/survey.csv"
pub const example = Sheets { shelves: example_shelves, runs: example_runs, survey: example_survey }

pub const expected_plan: Str = embed "../test/plan.out"
pub const expected_carts: Str = embed "../test/carts.out"

pub const closing = "The shift isn't finished until these closed shelves are quite empty. "
  + "Report any book that's left on one.\n"

pub fn with_files(given: Sheets, scene: fn()) {
  var files: List<(Str, [u8])> = [
    ("stacks/shelves.csv", given.shelves.bytes),
    ("stacks/runs.csv", given.runs.bytes),
    ("stacks/survey.csv", given.survey.bytes),
  ]
  if not given.settings.is_empty() { files.push(("stacks/settings.csv", given.settings.bytes)) }
  scenarios.run(main, autostart: false, files: files, scene)
}

pub fn write_settings(rows: Str) {
  write_file("stacks/settings.csv", sheets(settings: rows).settings)
}

// The example's sheet begins like any other that has the default tolerance.
pub fn introduction() -> Text { expected_carts.cut_text("STRETCH").0 }

pub fn printed(output: Str) -> CommandResult { CommandResult { stdout: output } }

pub fn refused(exit_code: u8, message: Str) -> CommandResult {
  CommandResult { exit_code, stderr: "shelfshift: {message}\n" }
}

test "a margin is left free on every shelf, even if the collection then doesn't fit"
    with scenarios {
  given = sheets(
    "A,900,300\nB,100,300\nC,500,300",
    "Law,250,10",
    "A,Law,900\nB,Law,100\nC,Law,200",
    settings: "margin_mm,100",
  )
  with_files(given, () => {
    expect run_command("survey stacks") == printed("shelf,run,length_mm\nA,Law,800\nC,Law,400\n")

    write_settings("margin_mm,101")
    expect run_command("plan stacks") == refused(
      4,
      "the collection doesn't fit: packed tight, it runs out of shelves that clear 250 mm "
        + "with 2 mm of Law still to place",
    )
  })
}

test "the margin is 25 mm unless it's set" with scenarios {
  given = sheets(
    plain_shelves("ABCDEF"),
    "Archive,250,0\nLaw,250,100",
    "A,Archive,720\nB,Archive,720\nC,Archive,720\nD,Archive,720\nE,Archive,720\nF,Law,400",
  )
  with_files(given, () => {
    expect run_command("survey stacks") == printed(
      "shelf,run,length_mm\nA,Archive,875\nB,Archive,875\nC,Archive,875\nD,Archive,875\n"
        + "E,Archive,100\nE,Law,188\nF,Law,212\n"
    )

    write_settings("margin_mm,0")
    expect run_command("survey stacks") == printed(
      "shelf,run,length_mm\nA,Archive,900\nB,Archive,900\nC,Archive,900\nD,Archive,900\n"
        + "E,Law,200\nF,Law,200\n"
    )
  })
}

test "only a margin that isn't set is reduced to fit, and plan says so" with scenarios {
  given = sheets(
    "A,900,400\nB,900,300\nC,900,300",
    "Folios,380,10\nLaw,250,100",
    "A,Folios,888\nB,Law,500",
  )
  with_files(given, () => {
    notice = "The margin is only 12 mm, since the collection doesn't fit with 25 mm.\n"
    overview = """
      1,388 mm of books on 2,664 mm of usable shelving.
      {notice}
      Run     Begins on  After  Ends on   Books      Room  Years
      Folios  A           0 mm  A        888 mm      0 mm    0.0
      Law     B           0 mm  C        500 mm  1,276 mm   12.7

      Stretch  Moves    Start at  Finish at   Books  Cartloads
      1        forward  C         B          250 mm  1

      """
    expect run_command("plan stacks") == printed(overview)

    write_settings("margin_mm,12")
    expect run_command("plan stacks") == printed(overview.replace(notice, ""))

    write_settings("margin_mm,25")
    expect run_command("plan stacks") == refused(
      4,
      "the collection doesn't fit: packed tight, it runs out of shelves that clear 380 mm "
        + "with 13 mm of Folios still to place",
    )
  })
}

test "every command uses the reduced margin, and only plan mentions it" with scenarios {
  margin = each(0, 1, 24)
  given = sheets(
    "A,900,400\nB,900,300\nC,900,300\nD,900,300\nE,900,100",
    "Folios,380,10\nArchive,250,0\nLaw,250,100",
    "A,Folios,{900 - margin}\nB,Archive,500\nC,Archive,500\nC,Law,300",
  )
  with_files(given, () => {
    expect run_command("plan stacks").stdout.lines()[1..3] == [
      "The margin is only {margin} mm, since the collection doesn't fit with 25 mm.",
      "{900 - margin} mm of shelving is too low for the runs that pass it, and stays empty.",
    ]

    command = each("carts stacks", "survey stacks", "check stacks --after 1 --measured 300")
    reduced = run_command(command)
    write_settings("margin_mm,{margin}")
    expect run_command(command) == reduced and reduced.stderr == ""
  })
}

// After cartload 1, C and D should hold 800 mm.
pub fn library_to_check() -> Sheets {
  sheets(
    plain_shelves("ABCD"),
    "Law,250,100",
    "A,Law,800\nB,Law,800\nC,Law,800",
    settings: "cart_mm,600",
  )
}

test "any other option that's repeated exits with 2" with scenarios {
  with_files(library_to_check(), () => {
    (command, option) = each(
      ("check stacks --after 1 --measured 400", "--after"),
      ("check stacks --after 1 --measured 400", "--measured"),
      ("survey stacks --after 1", "--after"),
      ("carts stacks --stretch 1", "--stretch"),
    )
    result = run_command("{command} {option}{each(" ", "=")}{each(1, 800)}")
    expect result.exit_code == 2 and result.stdout == ""
    expect result.stderr.contains("{option} was given twice")
  })
}

test "input that's missing or invalid exits with 2" with scenarios {
  with_files(example, () => {
    expect run_command("plan annex") == refused(2, "\"annex/shelves.csv\": no such file or folder")
    write_file("stacks/runs.csv", "")
    expect run_command("plan stacks") == refused(2, "runs.csv: there are no rows")
    expect run_command("plan").exit_code == 2
  })
}

test "a reader that goes away ends the tool with 141" with scenarios {
  with_files(example, () => {
    process = start_command("plan stacks")
    process.close_output()
    expect process.wait_for_exit(1m) == 141
  })
}

test "a marked run is kept, and the areas on either side are shared out apart" with scenarios {
  given = sheets(
    plain_shelves("ABCDEF"),
    "Art,250,100,no\nRare,250,10,yes\nLaw,250,100,",
    "A,Art,850\nB,Art,300\nB,Rare,400\nC,Rare,890\nD,Rare,200\nD,Law,600\nE,Law,800",
  )
  with_files(given, () => {
    expect run_command("plan stacks") == printed("""
      4,040 mm of books on 5,250 mm of usable shelving.

      Run   Begins on   After  Ends on     Books      Room  Years  Kept
      Art   A            0 mm  B        1,150 mm    100 mm    1.0  no
      Rare  B          345 mm  D        1,490 mm    118 mm   11.8  yes
      Law   D          200 mm  F        1,400 mm  1,007 mm   10.0  no

      Stretch  Moves    Start at  Finish at   Books  Cartloads
      1        forward  F         D          725 mm  1
      2        forward  B         A           45 mm  2

      """)
    expect run_command("survey stacks") == printed(
      "shelf,run,length_mm\nA,Art,805\nB,Art,345\nB,Rare,400\nC,Rare,890\nD,Rare,200\n"
        + "D,Law,383\nE,Law,509\nF,Law,508\n"
    )
  })
}

test "a keep column with no marks changes nothing" with scenarios {
  rows = example.runs.lines()[1..].map(row => "{row},no").join("\n")
  given = Sheets { ..example, runs: "run,height_mm,growth_mm,keep\n{rows}" }
  with_files(given, () => {
    expect run_command("plan stacks") == printed(expected_plan)
    expect run_command("carts stacks") == printed(expected_carts)
  })
}

test "marking a run that has books on a closed shelf exits with 2" with scenarios {
  given = sheets(
    "A,900,300,\nB,900,300,yes\nC,900,300,",
    "Rare,250,10,yes\nLaw,250,100,",
    "A,Rare,300\nB,Rare,200\nC,Law,500",
  )
  with_files(given, () => {
    expect run_command("plan stacks") == refused(
      2,
      "runs.csv: line 2: Rare can't be kept, since it has books on B, which is closed",
    )
  })
}

test "an area that doesn't fit is refused, whatever is free beyond a marked run" with scenarios {
  given = sheets(plain_shelves("ABCD"), "Law,250,100,\nRare,250,10,yes", "A,Law,888\nB,Rare,100")
  with_files(given, () => {
    expect run_command("plan stacks").stdout.contains("The margin is only 12 mm")

    write_settings("margin_mm,25")
    expect run_command("plan stacks") == refused(
      4,
      "the collection doesn't fit: packed tight, it runs out of shelves that clear 250 mm "
        + "with 13 mm of Law still to place",
    )
  })
}

test "only shelving in an area is reported as too low" with scenarios {
  given = sheets(
    "A,900,300,\nB,900,100,\nC,900,300,\nD,900,300,\nE,900,300,\nF,900,300,\nG,525,100,",
    "Rare,250,10,yes\nMaps,250,10,yes\nLaw,250,100,",
    "A,Rare,100\nC,Rare,100\nE,Maps,100\nF,Law,100",
  )
  with_files(given, () => {
    expect run_command("plan stacks").stdout.contains("\n500 mm of shelving is too low")
  })
}

test "a run that's short of room takes in the neighbor with more to spare" with scenarios {
  given = sheets(
    plain_shelves("ABCDEF"),
    "Art,250,50\nLaw,250,100\nMaps,250,50\nMusic,250,0",
    "A,Art,500\nB,Law,850\nC,Law,850\nD,Maps,400\nE,Maps,400\nF,Music,890",
    settings: "enough_years,3",
  )
  with_files(given, () => {
    expect run_command("plan stacks") == printed("""
      3,890 mm of books on 5,250 mm of usable shelving.

      Run    Begins on   After  Ends on     Books    Room  Years  Kept
      Art    A            0 mm  A          500 mm  375 mm    7.5  yes
      Law    B            0 mm  D        1,700 mm  667 mm    6.6  no
      Maps   D          442 mm  E          800 mm  333 mm    6.6  no
      Music  F            0 mm  F          890 mm    0 mm      -  yes

      Stretch  Moves    Start at  Finish at   Books  Cartloads
      1        forward  E         B          880 mm  1

      """)
  })
}

test "a run needs no more whole years than the full shift gives it, and a tie goes to the earlier"
    with scenarios {
  given = sheets(
    "A,900,400\nB,900,300\nC,900,300\nD,900,300\nE,900,300\nF,900,300",
    "Folios,380,50\nArt,250,10\nLaw,250,100\nMaps,250,10\nMusic,250,10",
    "A,Folios,750\nB,Art,400\nC,Law,850\nD,Maps,400\nE,Music,100",
    settings: "enough_years,4",
  )
  with_files(given, () => {
    expect run_command("plan stacks") == printed("""
      2,500 mm of books on 5,250 mm of usable shelving.

      Run     Begins on   After  Ends on   Books    Room  Years  Kept
      Folios  A            0 mm  A        750 mm  125 mm    2.5  yes
      Art     B            0 mm  B        400 mm   45 mm    4.5  no
      Law     B          400 mm  C        850 mm  455 mm    4.5  no
      Maps    D            0 mm  D        400 mm  475 mm   47.5  yes
      Music   E            0 mm  E        100 mm  775 mm   77.5  yes

      Stretch  Moves     Start at  Finish at   Books  Cartloads
      1        backward  B         C          281 mm  1

      """)
  })
}

test "the margin is the full shift's, even if no run then moves" with scenarios {
  given = sheets(
    plain_shelves("ABCD"),
    "Art,250,10,yes\nLaw,250,100,\nMaps,250,10,yes",
    "A,Art,100\nB,Law,888\nC,Maps,100",
    settings: "enough_years,2",
  )
  with_files(given, () => {
    expect run_command("plan stacks") == printed("""
      1,088 mm of books on 3,552 mm of usable shelving.
      The margin is only 12 mm, since the collection doesn't fit with 25 mm.

      Run   Begins on  After  Ends on   Books    Room  Years  Kept
      Art   A           0 mm  A        100 mm  788 mm   78.8  yes
      Law   B           0 mm  B        888 mm    0 mm    0.0  yes
      Maps  C           0 mm  C        100 mm  788 mm   78.8  yes

      No books need to move.

      """)
  })
}

test "with 0 years, only enough moves to clear a closed shelf" with scenarios {
  given = sheets(
    "A,900,300,\nB,900,300,\nC,900,300,yes\nD,900,300,\nE,900,300,",
    "Art,250,100,\nLaw,250,100,\nMaps,250,100,\nMusic,250,100,",
    "A,Art,880\nB,Law,700\nC,Law,500\nD,Maps,400\nE,Music,100",
    settings: "enough_years,0",
  )
  with_files(given, () => {
    expect run_command("carts stacks") == printed(
      introduction() + """
        STRETCH 1 moves backward. Start at B and finish at C.
        Take a shelf's first books, and put them after any on the new shelf.

        Cartload 1: 124 mm
               Take  From  To  Fill to  Books  Allowed
        [ ]  124 mm  C     B    824 mm  Law    Law to Maps
        CHECKPOINT: B to C should hold 1,200 mm in all, give or take 50 mm. Measured: ______ Noted: ______

        STRETCH 2 moves forward. Start at D and finish at C.
        Take a shelf's last books, and put them before any on the new shelf.

        Cartload 2: 376 mm
               Take  From  To  Fill to  Books  Allowed
        [ ]  376 mm  C     D    776 mm  Law    Law to Maps
        CHECKPOINT: C to D should hold 776 mm in all, give or take 50 mm. Measured: ______ Noted: ______

        The shift isn't finished until these closed shelves are quite empty. Report any book that's left on one.
        [ ] C

        """
    )
  })
}

test "if every run is kept, the worksheet still lists the closed shelves" with scenarios {
  given = sheets(
    "A,900,300,\nB,900,300,yes\nC,900,300,",
    "Law,250,100,",
    "A,Law,800\nC,Law,200",
    settings: "enough_years,5",
  )
  with_files(given, () => {
    expect run_command("carts stacks") == printed("""
      No books need to move.

      The shift isn't finished until these closed shelves are quite empty. Report any book that's left on one.
      [ ] B

      """)
  })
}

test "nothing moves if a run can make up its need on a neighbor's shelf" with scenarios {
  given = sheets(
    plain_shelves("ABC"),
    "X,250,200,\nY,250,400,\nZ,250,10,",
    "A,X,500\nB,Y,100\nC,Z,500",
    settings: "enough_years,2",
  )
  with_files(given, () => {
    expect run_command("plan stacks") == printed("""
      1,100 mm of books on 2,625 mm of usable shelving.

      Run  Begins on  After  Ends on   Books    Room  Years  Kept
      X    A           0 mm  A        500 mm  375 mm    1.8  yes
      Y    B           0 mm  B        100 mm  775 mm    1.9  yes
      Z    C           0 mm  C        500 mm  375 mm   37.5  yes

      No books need to move.

      """)
  })
}

test "two runs can't both count the room on the shelf between them" with scenarios {
  given = sheets(
    plain_shelves("ABCD"),
    "X,250,200,\nY,250,0,\nZ,250,200,",
    "A,X,500\nB,Y,835\nC,Z,500",
    settings: "enough_years,2",
  )
  with_files(given, () => {
    expect run_command("survey stacks")
      == printed("shelf,run,length_mm\nA,X,329\nB,X,171\nB,Y,417\nC,Y,418\nC,Z,172\nD,Z,328\n")

    write_file("stacks/survey.csv", "shelf,run,length_mm\nA,X,500\nB,Y,825\nC,Z,500")
    expect run_command("carts stacks") == printed("No books need to move.\n")
  })
}

// Two stretches, on either side of a kept run.
fn library_for_two_teams() -> Sheets {
  sheets(
    "A1,925,300,\nA2,925,300,\nK1,925,300,\nB1,925,300,\nB2,925,300,\nB3,925,300,",
    "Law,250,100,\nRare,250,100,yes\nArt,250,100,",
    "A2,Law,800\nK1,Rare,500\nB1,Art,900\nB2,Art,600",
    settings: "cart_mm,600",
  )
}

const same_totals = "Don't begin unless every team's sheet has these same totals.\n\n"

test "sheets from different plans begin differently" with scenarios {
  with_files(example, () => {
    expect run_command("carts stacks --stretch 1").stdout
      .starts_with("Sheet 1 of 2, for a plan that moves 4,994 mm in 3 cartloads.\n{same_totals}")

    write_file("stacks/runs.csv", example.runs.replace("History,260,120", "History,260,20"))
    title = run_command("carts stacks --stretch 2").stdout.lines()[0]
    expect title.starts_with("Sheet 2 of ") and not title.contains("4,994 mm")
  })
}

test "the sheet for the only stretch is the whole worksheet, below the totals" with scenarios {
  given = sheets("A,900,300\nB,900,300", "Law,250,10", "A,Law,600")
  with_files(given, () => {
    expect run_command("carts stacks --stretch 1") == printed(
      "Sheet 1 of 1, for a plan that moves 300 mm in 1 cartload.\n{same_totals}"
        + run_command("carts stacks").stdout
    )
  })
}

test "a team's sheet has just its stretch, numbered as on the whole worksheet" with scenarios {
  with_files(library_for_two_teams(), () => {
    expect run_command("carts stacks --stretch 1") == printed(
      "Sheet 1 of 2, for a plan that moves 1,300 mm in 3 cartloads.\n{same_totals}{introduction()}"
        + """
          STRETCH 1 moves backward. Start at A1 and finish at A2.
          Take a shelf's first books, and put them after any on the new shelf.

          Cartload 1: 400 mm
                 Take  From  To  Fill to  Books  Allowed
          [ ]  400 mm  A2    A1   400 mm  Law    Law
          CHECKPOINT: A1 to A2 should hold 800 mm in all, give or take 50 mm. Measured: ______ Noted: ______

          """
    )
    expect run_command("carts stacks --stretch 2") == printed(
      "Sheet 2 of 2, for a plan that moves 1,300 mm in 3 cartloads.\n{same_totals}{introduction()}"
        + """
          STRETCH 2 moves forward. Start at B3 and finish at B1.
          Take a shelf's last books, and put them before any on the new shelf.

          Cartload 2: 500 mm
                 Take  From  To  Fill to  Books  Allowed
          [ ]  500 mm  B2    B3   500 mm  Art    Art
          CHECKPOINT: B2 to B3 should hold 600 mm in all, give or take 50 mm. Measured: ______ Noted: ______

          Cartload 3: 400 mm
                 Take  From  To  Fill to  Books  Allowed
          [ ]  400 mm  B1    B2   500 mm  Art    Art
          CHECKPOINT: B1 to B2 should hold 1,000 mm in all, give or take 50 mm. Measured: ______ Noted: ______

          """
    )
  })
}

test "a stretch that the plan doesn't have exits with 2" with scenarios {
  with_files(library_for_two_teams(), () => {
    number = each(3, Int.max_value())
    expect run_command("carts stacks --stretch {number}")
      == refused(2, "there's no stretch {number}: the plan has 2")
  })
}

test "if nothing moves, the plan has no stretches" with scenarios {
  given = sheets("A1,925,300\nA2,925,300", "Law,250,100", "A1,Law,400\nA2,Law,400")
  with_files(given, () => {
    expect run_command("carts stacks --stretch 1")
      == refused(2, "there's no stretch 1: the plan has 0")
  })
}

test "--stretch takes a whole number from 1, and only carts takes it" with scenarios {
  with_files(example, () => {
    result = run_command(
      each(
        "carts stacks --stretch 0",
        "carts stacks --stretch -1",
        "carts stacks --stretch 1.5",
        "carts stacks --stretch one",
        "carts stacks --stretch 99999999999999999999",
        "carts stacks --stretch",
        "plan stacks --stretch 1",
        "survey stacks --stretch 1",
        "check stacks --after 1 --measured 1082 --stretch 1",
      )
    )
    expect result.exit_code == 2 and result.stdout == "" and result.stderr.contains("--stretch")
  })
}

test "a sheet lists the closed shelves that it reaches, and the last has the rest" with scenarios {
  given = sheets(
    "A1,925,300,\nA2,925,300,\nA3,925,300,yes\nK1,925,300,\nK2,925,300,yes\nK3,925,300,yes\n"
      + "K4,925,300,\nB1,925,300,yes\nB2,925,300,\nB3,925,300,\nM1,925,300,\nC1,925,300,\n"
      + "C2,925,300,",
    "Law,250,100,\nRare,250,100,yes\nArt,250,100,\nMaps,250,100,yes\nMusic,250,100,",
    "A2,Law,200\nA3,Law,600\nK1,Rare,500\nK4,Rare,500\nB1,Art,900\nB2,Art,300\nM1,Maps,400\n"
      + "C1,Music,900",
    settings: "tolerance_mm,40",
  )
  with_files(given, () => {
    opening = same_totals + introduction().replace("50 mm", "40 mm")
    expect run_command("carts stacks --stretch 1") == printed(
      "Sheet 1 of 3, for a plan that moves 2,450 mm in 3 cartloads.\n{opening}" + """
        STRETCH 1 moves backward. Start at A1 and finish at A3.
        Take a shelf's first books, and put them after any on the new shelf.

        Cartload 1: 800 mm
               Take  From  To  Fill to  Books  Allowed
        [ ]  200 mm  A2    A1   200 mm  Law    Law
        [ ]  200 mm  A3    A1   400 mm  Law    Law
        [ ]  400 mm  A3    A2   400 mm  Law    Law
        CHECKPOINT: A2 to A3 should hold 400 mm in all, give or take 40 mm. Measured: ______ Noted: ______

        The shift isn't finished until these closed shelves are quite empty. Report any book that's left on one.
        [ ] A3

        """
    )
    expect run_command("carts stacks --stretch 2") == printed(
      "Sheet 2 of 3, for a plan that moves 2,450 mm in 3 cartloads.\n{opening}" + """
        STRETCH 2 moves forward. Start at C2 and finish at C1.
        Take a shelf's last books, and put them before any on the new shelf.

        Cartload 2: 450 mm
               Take  From  To  Fill to  Books  Allowed
        [ ]  450 mm  C1    C2   450 mm  Music  Music
        CHECKPOINT: C1 to C2 should hold 900 mm in all, give or take 40 mm. Measured: ______ Noted: ______

        """
    )
    expect run_command("carts stacks --stretch 3") == printed(
      "Sheet 3 of 3, for a plan that moves 2,450 mm in 3 cartloads.\n{opening}" + """
        STRETCH 3 moves forward. Start at B3 and finish at B1.
        Take a shelf's last books, and put them before any on the new shelf.

        Cartload 3: 1,200 mm
               Take  From  To  Fill to  Books  Allowed
        [ ]  300 mm  B2    B3   300 mm  Art    Art
        [ ]  300 mm  B1    B3   600 mm  Art    Art
        [ ]  600 mm  B1    B2   600 mm  Art    Art
        CHECKPOINT: B1 to B2 should hold 600 mm in all, give or take 40 mm. Measured: ______ Noted: ______

        The shift isn't finished until these closed shelves are quite empty. Report any book that's left on one.
        [ ] K2 to K3
        [ ] B1

        """
    )
  })
}

test "a closed shelf that two stretches reach is only on the later one's sheet" with scenarios {
  given = sheets(
    "A,900,300,\nB,900,300,yes\nC,900,300,yes\nD,900,300,yes\nE,900,300,",
    "Law,250,100,",
    "C,Law,800",
  )
  with_files(given, () => {
    expect run_command("carts stacks").stdout.ends_with("{closing}[ ] B to D\n")
    expect run_command("carts stacks --stretch 1").stdout.ends_with("{closing}[ ] B\n")
    expect run_command("carts stacks --stretch 2").stdout.ends_with("{closing}[ ] C to D\n")
  })
}

fn wait_notice(stretch: Int, shelf: Str, before: Int, until: Int) -> Text {
  "\nWAIT: stretch {stretch} works on {shelf} first. Don't begin cartload {before}\n"
    + "until that team has finished cartload {until} and passed its checkpoint, if it has one.\n"
    + "\nCartload {before}: "
}

test "the example's second team waits for the first" with scenarios {
  with_files(example, () => {
    expect run_command("carts stacks --stretch 2").stdout.contains(wait_notice(1, "C2", 2, 1))
  })
}

test "of two teams that start on one shelf, the later waits until the other has moved on"
    with scenarios {
  // Cartloads 1 and 2 fill C, and 3 to 6 fill D.
  given = sheets(
    plain_shelves("ABCDE"),
    "Law,250,100,",
    "A,Law,600\nB,Law,300\nE,Law,850",
    settings: "cart_mm,100",
  )
  with_files(given, () => {
    expect run_command("carts stacks --stretch 2").stdout.contains(wait_notice(1, "C", 7, 3))
    expect not run_command("carts stacks --stretch 1").stdout.contains("WAIT")
    expect not run_command("carts stacks").stdout.contains("WAIT")
  })
}

test "of two teams that finish on one shelf, the later waits before it could measure that"
    with scenarios {
  // Cartloads 1 and 2 fill A from B. Then 3 and 4 fill D from C, and 5 and 6 fill C from B.
  given = sheets(
    plain_shelves("ABCD"),
    "Law,250,100,",
    "B,Law,900\nC,Law,300",
    settings: "cart_mm,260\ntolerance_mm,39",
  )
  with_files(given, () => {
    expect run_command("carts stacks --stretch 2").stdout.contains(wait_notice(1, "B", 4, 2))

    // Cartload 3 leaves only 40 mm on C, so now its checkpoint takes in B.
    write_settings("cart_mm,260\ntolerance_mm,40")
    expect run_command("carts stacks --stretch 2").stdout.contains(wait_notice(1, "B", 3, 2))
  })
}

test "a sheet has its wait below the heading, if another team starts on the same shelf"
    with scenarios {
  given = sheets(plain_shelves("ABC"), "Law,250,100", "A,Law,450\nC,Law,450")
  with_files(given, () => {
    expect run_command("carts stacks --stretch 2") == printed(
      "Sheet 2 of 2, for a plan that moves 300 mm in 2 cartloads.\n{same_totals}{introduction()}"
        + """
          STRETCH 2 moves forward. Start at B and finish at A.
          Take a shelf's last books, and put them before any on the new shelf.

          WAIT: stretch 1 works on B first. Don't begin cartload 2
          until that team has finished cartload 1 and passed its checkpoint, if it has one.

          Cartload 2: 150 mm
                 Take  From  To  Fill to  Books  Allowed
          [ ]  150 mm  A     B    300 mm  Law    any
          CHECKPOINT: A to B should hold 600 mm in all, give or take 50 mm. Measured: ______ Noted: ______

          """
    )
  })
}

test "a team with one cartload waits to begin, if another finishes on the same shelf"
    with scenarios {
  given = sheets(plain_shelves("ABC"), "Law,250,100", "B,Law,900")
  with_files(given, () => {
    expect run_command("carts stacks --stretch 2") == printed(
      "Sheet 2 of 2, for a plan that moves 600 mm in 2 cartloads.\n{same_totals}{introduction()}"
        + """
          STRETCH 2 moves forward. Start at C and finish at B.
          Take a shelf's last books, and put them before any on the new shelf.

          WAIT: stretch 1 works on B first. Don't begin cartload 2
          until that team has finished cartload 1 and passed its checkpoint, if it has one.

          Cartload 2: 300 mm
                 Take  From  To  Fill to  Books  Allowed
          [ ]  300 mm  B     C    300 mm  Law    any
          CHECKPOINT: B to C should hold 600 mm in all, give or take 50 mm. Measured: ______ Noted: ______

          """
    )
  })
}

test "a cartload that passes a kept run says which books aren't left over" with scenarios {
  given = sheets(
    plain_shelves("ABC"),
    "Art,250,10,\nRare,250,10,yes\nLaw,250,10,",
    "A,Art,100\nB,Art,300\nB,Rare,100\nB,Law,100\nC,Law,900",
    settings: "margin_mm,0",
  )
  with_files(given, () => {
    expect run_command("carts stacks") == printed(
      introduction() + """
        STRETCH 1 moves backward. Start at A and finish at C.
        Take a shelf's first books, and put them after any on the new shelf.

        Cartload 1: 217 mm
        The books that B has and doesn't allow aren't left over. Leave them there.
               Take  From  To  Fill to  Books  Allowed
        [ ]  150 mm  B     A    250 mm  Art    Art
        [ ]   67 mm  C     B    417 mm  Law    Law
        CHECKPOINT: B to C should hold 1,250 mm in all, give or take 50 mm. Measured: ______ Noted: ______

        """
    )
  })
}

test "an area of 201 runs that doesn't fit takes in four neighbors, though one would do"
    with scenarios {
  // R1 to R201 have to leave the closed shelf A. K1 to K5 each have a shelf of their own.
  small = List.filled_by(200, at => "R{at + 1}")
  given = sheets(
    "A,900,300,yes\nB,900,300,\nC,900,300,\nD,900,300,\nE,900,300,\nF,900,300,",
    small.map(run => "{run},250,0,\n").join("")
      + "R201,250,0,\nK1,250,10,\nK2,250,10,\nK3,250,10,\nK4,250,10,\nK5,250,10,",
    small.map(run => "A,{run},1\n").join("")
      + "A,R201,100\nB,K1,100\nC,K2,100\nD,K3,100\nE,K4,100\nF,K5,100",
    settings: "enough_years,0",
  )
  with_files(given, () => {
    small_rows = List.filled_by(200, at => {
      after = "{at} mm".pad_start(6)
      "{small[at].pad_end(4)}  B          {after}  B          1 mm    0 mm      -  no\n"
    })

    expect run_command("plan stacks") == printed(
      "800 mm of books on 4,375 mm of usable shelving.\n\n"
        + "Run   Begins on   After  Ends on   Books    Room  Years  Kept\n"
        + small_rows.join("")
        + """
          R201  B          200 mm  B        100 mm    0 mm      -  no
          K1    B          300 mm  C        100 mm  700 mm   70.0  no
          K2    C           28 mm  C        100 mm  700 mm   70.0  no
          K3    D            0 mm  D        100 mm  700 mm   70.0  no
          K4    E            0 mm  E        100 mm  700 mm   70.0  no
          K5    F            0 mm  F        100 mm  775 mm   77.5  yes

          Stretch  Moves    Start at  Finish at   Books  Cartloads
          1        forward  C         A          328 mm  1

          """
    )
  })
}
