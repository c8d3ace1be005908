// Runs that are marked in the `keep` column.
import server/scenarios { run_command }
import ../input { Sheets }
import ../main {
  example, expected_carts, expected_plan, introduction, printed, refused, with_files,
  write_settings,
}
import ../samples { plain_shelves, sheets }

test "a marked run is kept, and the areas on either side are shared out apart" with scenarios {
  given = sheets(
    plain_shelves("ABCDEF"),
    "Art,250,100,no\nRare,250,10,yes\nLaw,250,100,",
    "A,Art,850\nB,Art,300\nB,Rare,400\nC,Rare,890\nD,Rare,200\nD,Law,600\nE,Law,800",
  )
  with_files(given, () => {
    expect run_command("plan stacks") == printed("""
      4,040 mm of books on 5,250 mm of usable shelving.

      Run   Begins on   After  Ends on     Books      Room  Years  Kept
      Art   A            0 mm  B        1,150 mm    100 mm    1.0  no
      Rare  B          345 mm  D        1,490 mm    118 mm   11.8  yes
      Law   D          200 mm  F        1,400 mm  1,007 mm   10.0  no

      Stretch  Moves    Start at  Finish at   Books  Cartloads
      1        forward  F         D          725 mm  1
      2        forward  B         A           45 mm  2

      """)
    expect run_command("survey stacks") == printed(
      "shelf,run,length_mm\nA,Art,805\nB,Art,345\nB,Rare,400\nC,Rare,890\nD,Rare,200\n"
        + "D,Law,383\nE,Law,509\nF,Law,508\n"
    )
  })
}

test "a keep column with no marks changes nothing" with scenarios {
  rows = example.runs.lines()[1..].map(row => "{row},no").join("\n")
  given = Sheets { ..example, runs: "run,height_mm,growth_mm,keep\n{rows}" }
  with_files(given, () => {
    expect run_command("plan stacks") == printed(expected_plan)
    expect run_command("carts stacks") == printed(expected_carts)
  })
}

test "marking a run that has books on a closed shelf exits with 2" with scenarios {
  given = sheets(
    "A,900,300,\nB,900,300,yes\nC,900,300,",
    "Rare,250,10,yes\nLaw,250,100,",
    "A,Rare,300\nB,Rare,200\nC,Law,500",
  )
  with_files(given, () => {
    expect run_command("plan stacks") == refused(
      2,
      "runs.csv: line 2: Rare can't be kept, since it has books on B, which is closed",
    )
  })
}

test "an area that doesn't fit is refused, whatever is free beyond a marked run" with scenarios {
  given = sheets(plain_shelves("ABCD"), "Law,250,100,\nRare,250,10,yes", "A,Law,888\nB,Rare,100")
  with_files(given, () => {
    expect run_command("plan stacks").stdout.contains("The margin is only 12 mm")

    write_settings("margin_mm,25")
    expect run_command("plan stacks") == refused(
      4,
      "the collection doesn't fit: packed tight, it runs out of shelves that clear 250 mm "
        + "with 13 mm of Law still to place",
    )
  })
}

test "only shelving in an area is reported as too low" with scenarios {
  given = sheets(
    "A,900,300,\nB,900,100,\nC,900,300,\nD,900,300,\nE,900,300,\nF,900,300,\nG,525,100,",
    "Rare,250,10,yes\nMaps,250,10,yes\nLaw,250,100,",
    "A,Rare,100\nC,Rare,100\nE,Maps,100\nF,Law,100",
  )
  with_files(given, () => {
    expect run_command("plan stacks").stdout.contains("\n500 mm of shelving is too low")
  })
}

test "a cartload that passes a kept run says which books aren't left over" with scenarios {
  given = sheets(
    plain_shelves("ABC"),
    "Art,250,10,\nRare,250,10,yes\nLaw,250,10,",
    "A,Art,100\nB,Art,300\nB,Rare,100\nB,Law,100\nC,Law,900",
    settings: "margin_mm,0",
  )
  with_files(given, () => {
    expect run_command("carts stacks") == printed(
      introduction() + """
        STRETCH 1 moves backward. Start at A and finish at C.
        Take a shelf's first books, and put them after any on the new shelf.

        Cartload 1: 217 mm
        The books that B has and doesn't allow aren't left over. Leave them there.
               Take  From  To  Fill to  Books  Allowed
        [ ]  150 mm  B     A    250 mm  Art    Art
        [ ]   67 mm  C     B    417 mm  Law    Law
        CHECKPOINT: B to C should hold 1,250 mm in all, give or take 50 mm. Measured: ______ Noted: ______

        """
    )
  })
}
