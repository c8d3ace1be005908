// The command `survey`.
import server/scenarios { run_command, write_file }
import ../input { Sheets }
import ../main { example, printed, with_files }
import ../samples { sheets }

test "a new plan made partway through ends on the same shelves" with scenarios {
  with_files(example, () => {
    expect run_command("survey stacks --after 0") == printed(example.survey)
    finished = run_command("survey stacks")
    write_file("stacks/survey.csv", run_command("survey stacks --after 2").stdout)
    expect run_command("carts stacks").stdout.count("\nCartload ") == 1
    expect run_command("survey stacks") == finished

    write_file("stacks/survey.csv", finished.stdout)
    expect run_command("carts stacks") == printed("No books need to move.\n")
  })
}

test "names that a spreadsheet would misread survive a survey" with scenarios {
  given = sheets("3-4,900,300", "004,1,1\n\"=a, é\",1,1", "3-4,004,100\n3-4,\"=a, é\",100")
  with_files(given, () => {
    written = run_command("survey stacks").stdout
    write_file("stacks/survey.csv", written)
    expect run_command("survey stacks") == printed(written)
  })
}

test "survey writes commas, even if the files have semicolons" with scenarios {
  given = Sheets {
    shelves: "shelf;width_mm;clearance_mm\nA;900;300\nB;900;300\nC;900;300\n",
    runs: "run;height_mm;growth_mm\nLaw;250;100\n",
    survey: "shelf;run;length_mm\nB;Law;900\n",
  }

  with_files(given, () => {
    expect run_command("survey stacks --after 1")
      == printed("shelf,run,length_mm\nA,Law,300\nB,Law,600\n")
  })
}
