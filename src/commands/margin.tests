// The margin, in every command.
import server/scenarios { run_command }
import ../main { printed, refused, with_files, write_settings }
import ../samples { plain_shelves, sheets }

test "the margin is 25 mm unless it's set" with scenarios {
  given = sheets(
    plain_shelves("ABCDEF"),
    "Archive,250,0\nLaw,250,100",
    "A,Archive,720\nB,Archive,720\nC,Archive,720\nD,Archive,720\nE,Archive,720\nF,Law,400",
  )
  with_files(given, () => {
    expect run_command("survey stacks") == printed(
      "shelf,run,length_mm\nA,Archive,875\nB,Archive,875\nC,Archive,875\nD,Archive,875\n"
        + "E,Archive,100\nE,Law,188\nF,Law,212\n"
    )

    write_settings("margin_mm,0")
    expect run_command("survey stacks") == printed(
      "shelf,run,length_mm\nA,Archive,900\nB,Archive,900\nC,Archive,900\nD,Archive,900\n"
        + "E,Law,200\nF,Law,200\n"
    )
  })
}

test "a margin is left free on every shelf, even if the collection then doesn't fit"
    with scenarios {
  given = sheets(
    "A,900,300\nB,100,300\nC,500,300",
    "Law,250,10",
    "A,Law,900\nB,Law,100\nC,Law,200",
    settings: "margin_mm,100",
  )
  with_files(given, () => {
    expect run_command("survey stacks") == printed("shelf,run,length_mm\nA,Law,800\nC,Law,400\n")

    write_settings("margin_mm,101")
    expect run_command("plan stacks") == refused(
      4,
      "the collection doesn't fit: packed tight, it runs out of shelves that clear 250 mm "
        + "with 2 mm of Law still to place",
    )
  })
}

test "only a margin that isn't set is reduced to fit, and plan says so" with scenarios {
  given = sheets(
    "A,900,400\nB,900,300\nC,900,300",
    "Folios,380,10\nLaw,250,100",
    "A,Folios,888\nB,Law,500",
  )
  with_files(given, () => {
    notice = "The margin is only 12 mm, since the collection doesn't fit with 25 mm.\n"
    overview = """
      1,388 mm of books on 2,664 mm of usable shelving.
      {notice}
      Run     Begins on  After  Ends on   Books      Room  Years
      Folios  A           0 mm  A        888 mm      0 mm    0.0
      Law     B           0 mm  C        500 mm  1,276 mm   12.7

      Stretch  Moves    Start at  Finish at   Books  Cartloads
      1        forward  C         B          250 mm  1

      """
    expect run_command("plan stacks") == printed(overview)

    write_settings("margin_mm,12")
    expect run_command("plan stacks") == printed(overview.replace(notice, ""))

    write_settings("margin_mm,25")
    expect run_command("plan stacks") == refused(
      4,
      "the collection doesn't fit: packed tight, it runs out of shelves that clear 380 mm "
        + "with 13 mm of Folios still to place",
    )
  })
}

test "every command uses the reduced margin, and only plan mentions it" with scenarios {
  margin = each(0, 1, 24)
  given = sheets(
    "A,900,400\nB,900,300\nC,900,300\nD,900,300\nE,900,100",
    "Folios,380,10\nArchive,250,0\nLaw,250,100",
    "A,Folios,{900 - margin}\nB,Archive,500\nC,Archive,500\nC,Law,300",
  )
  with_files(given, () => {
    expect run_command("plan stacks").stdout.lines()[1..3] == [
      "The margin is only {margin} mm, since the collection doesn't fit with 25 mm.",
      "{900 - margin} mm of shelving is too low for the runs that pass it, and stays empty.",
    ]

    command = each("carts stacks", "survey stacks", "check stacks --after 1 --measured 300")
    reduced = run_command(command)
    write_settings("margin_mm,{margin}")
    expect run_command(command) == reduced and reduced.stderr == ""
  })
}

test "the margin is the full shift's, even if no run then moves" with scenarios {
  given = sheets(
    plain_shelves("ABCD"),
    "Art,250,10,yes\nLaw,250,100,\nMaps,250,10,yes",
    "A,Art,100\nB,Law,888\nC,Maps,100",
    settings: "enough_years,2",
  )
  with_files(given, () => {
    expect run_command("plan stacks") == printed("""
      1,088 mm of books on 3,552 mm of usable shelving.
      The margin is only 12 mm, since the collection doesn't fit with 25 mm.

      Run   Begins on  After  Ends on   Books    Room  Years  Kept
      Art   A           0 mm  A        100 mm  788 mm   78.8  yes
      Law   B           0 mm  B        888 mm    0 mm    0.0  yes
      Maps  C           0 mm  C        100 mm  788 mm   78.8  yes

      No books need to move.

      """)
  })
}
