// The setting `enough_years`.
import server/scenarios { run_command, write_file }
import ../main { introduction, printed, with_files }
import ../samples { plain_shelves, sheets }

test "a run that's short of room takes in the neighbor with more to spare" with scenarios {
  given = sheets(
    plain_shelves("ABCDEF"),
    "Art,250,50\nLaw,250,100\nMaps,250,50\nMusic,250,0",
    "A,Art,500\nB,Law,850\nC,Law,850\nD,Maps,400\nE,Maps,400\nF,Music,890",
    settings: "enough_years,3",
  )
  with_files(given, () => {
    expect run_command("plan stacks") == printed("""
      3,890 mm of books on 5,250 mm of usable shelving.

      Run    Begins on   After  Ends on     Books    Room  Years  Kept
      Art    A            0 mm  A          500 mm  375 mm    7.5  yes
      Law    B            0 mm  D        1,700 mm  667 mm    6.6  no
      Maps   D          442 mm  E          800 mm  333 mm    6.6  no
      Music  F            0 mm  F          890 mm    0 mm      -  yes

      Stretch  Moves    Start at  Finish at   Books  Cartloads
      1        forward  E         B          880 mm  1

      """)
  })
}

test "a run needs no more whole years than the full shift gives it, and a tie goes to the earlier"
    with scenarios {
  given = sheets(
    "A,900,400\nB,900,300\nC,900,300\nD,900,300\nE,900,300\nF,900,300",
    "Folios,380,50\nArt,250,10\nLaw,250,100\nMaps,250,10\nMusic,250,10",
    "A,Folios,750\nB,Art,400\nC,Law,850\nD,Maps,400\nE,Music,100",
    settings: "enough_years,4",
  )
  with_files(given, () => {
    expect run_command("plan stacks") == printed("""
      2,500 mm of books on 5,250 mm of usable shelving.

      Run     Begins on   After  Ends on   Books    Room  Years  Kept
      Folios  A            0 mm  A        750 mm  125 mm    2.5  yes
      Art     B            0 mm  B        400 mm   45 mm    4.5  no
      Law     B          400 mm  C        850 mm  455 mm    4.5  no
      Maps    D            0 mm  D        400 mm  475 mm   47.5  yes
      Music   E            0 mm  E        100 mm  775 mm   77.5  yes

      Stretch  Moves     Start at  Finish at   Books  Cartloads
      1        backward  B         C          281 mm  1

      """)
  })
}

test "an area of 201 runs that doesn't fit takes in four neighbors, though one would do"
    with scenarios {
  // R1 to R201 have to leave the closed shelf A. K1 to K5 each have a shelf of their own.
  small = List.filled_by(200, at => "R{at + 1}")
  given = sheets(
    "A,900,300,yes\nB,900,300,\nC,900,300,\nD,900,300,\nE,900,300,\nF,900,300,",
    small.map(run => "{run},250,0,\n").join("")
      + "R201,250,0,\nK1,250,10,\nK2,250,10,\nK3,250,10,\nK4,250,10,\nK5,250,10,",
    small.map(run => "A,{run},1\n").join("")
      + "A,R201,100\nB,K1,100\nC,K2,100\nD,K3,100\nE,K4,100\nF,K5,100",
    settings: "enough_years,0",
  )
  with_files(given, () => {
    small_rows = List.filled_by(200, at => {
      after = "{at} mm".pad_start(6)
      "{small[at].pad_end(4)}  B          {after}  B          1 mm    0 mm      -  no\n"
    })

    expect run_command("plan stacks") == printed(
      "800 mm of books on 4,375 mm of usable shelving.\n\n"
        + "Run   Begins on   After  Ends on   Books    Room  Years  Kept\n"
        + small_rows.join("")
        + """
          R201  B          200 mm  B        100 mm    0 mm      -  no
          K1    B          300 mm  C        100 mm  700 mm   70.0  no
          K2    C           28 mm  C        100 mm  700 mm   70.0  no
          K3    D            0 mm  D        100 mm  700 mm   70.0  no
          K4    E            0 mm  E        100 mm  700 mm   70.0  no
          K5    F            0 mm  F        100 mm  775 mm   77.5  yes

          Stretch  Moves    Start at  Finish at   Books  Cartloads
          1        forward  C         A          328 mm  1

          """
    )
  })
}

test "with 0 years, only enough moves to clear a closed shelf" with scenarios {
  given = sheets(
    "A,900,300,\nB,900,300,\nC,900,300,yes\nD,900,300,\nE,900,300,",
    "Art,250,100,\nLaw,250,100,\nMaps,250,100,\nMusic,250,100,",
    "A,Art,880\nB,Law,700\nC,Law,500\nD,Maps,400\nE,Music,100",
    settings: "enough_years,0",
  )
  with_files(given, () => {
    expect run_command("carts stacks") == printed(
      introduction() + """
        STRETCH 1 moves backward. Start at B and finish at C.
        Take a shelf's first books, and put them after any on the new shelf.

        Cartload 1: 124 mm
               Take  From  To  Fill to  Books  Allowed
        [ ]  124 mm  C     B    824 mm  Law    Law to Maps
        CHECKPOINT: B to C should hold 1,200 mm in all, give or take 50 mm. Measured: ______ Noted: ______

        STRETCH 2 moves forward. Start at D and finish at C.
        Take a shelf's last books, and put them before any on the new shelf.

        Cartload 2: 376 mm
               Take  From  To  Fill to  Books  Allowed
        [ ]  376 mm  C     D    776 mm  Law    Law to Maps
        CHECKPOINT: C to D should hold 776 mm in all, give or take 50 mm. Measured: ______ Noted: ______

        The shift isn't finished until these closed shelves are quite empty. Report any book that's left on one.
        [ ] C

        """
    )
  })
}

test "if every run is kept, the worksheet still lists the closed shelves" with scenarios {
  given = sheets(
    "A,900,300,\nB,900,300,yes\nC,900,300,",
    "Law,250,100,",
    "A,Law,800\nC,Law,200",
    settings: "enough_years,5",
  )
  with_files(given, () => {
    expect run_command("carts stacks") == printed("""
      No books need to move.

      The shift isn't finished until these closed shelves are quite empty. Report any book that's left on one.
      [ ] B

      """)
  })
}

test "nothing moves if a run can make up its need on a neighbor's shelf" with scenarios {
  given = sheets(
    plain_shelves("ABC"),
    "X,250,200,\nY,250,400,\nZ,250,10,",
    "A,X,500\nB,Y,100\nC,Z,500",
    settings: "enough_years,2",
  )
  with_files(given, () => {
    expect run_command("plan stacks") == printed("""
      1,100 mm of books on 2,625 mm of usable shelving.

      Run  Begins on  After  Ends on   Books    Room  Years  Kept
      X    A           0 mm  A        500 mm  375 mm    1.8  yes
      Y    B           0 mm  B        100 mm  775 mm    1.9  yes
      Z    C           0 mm  C        500 mm  375 mm   37.5  yes

      No books need to move.

      """)
  })
}

test "two runs can't both count the room on the shelf between them" with scenarios {
  given = sheets(
    plain_shelves("ABCD"),
    "X,250,200,\nY,250,0,\nZ,250,200,",
    "A,X,500\nB,Y,835\nC,Z,500",
    settings: "enough_years,2",
  )
  with_files(given, () => {
    expect run_command("survey stacks")
      == printed("shelf,run,length_mm\nA,X,329\nB,X,171\nB,Y,417\nC,Y,418\nC,Z,172\nD,Z,328\n")

    write_file("stacks/survey.csv", "shelf,run,length_mm\nA,X,500\nB,Y,825\nC,Z,500")
    expect run_command("carts stacks") == printed("No books need to move.\n")
  })
}
