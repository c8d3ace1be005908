import ./margins
import ./samples { sheets }

fn refusal(given: Sheets) -> Text {
  _ = parse(given) catch e { return e.message }
  "accepted"
}

test "a run is as long as all that was measured of it" {
  expect parse(sheets()).runs == [
    Run { name: "Law", length: 1000, height: 250, growth: 10 },
    Run { name: "Art", length: 200, height: 380, growth: 0 },
  ]
}

test "the shelves may be surveyed in any order" {
  expect parse(sheets(survey: "B,Law,100\nB,Art,200\nA,Law,900")) == parse(sheets())
}

test "a spreadsheet's export is read" {
  shelves = "\u{feff}Shelf;Note;Width_mm;Clearance_mm;Closed\r\n A ;damp;900;300;yes\r\n;;;;\r\nB;;800;400;\r\n"
  expect parse(Sheets { ..sheets(), shelves }).shelves == [
    Shelf { name: "A", width: 900, clearance: 300, is_closed: true },
    Shelf { name: "B", width: 800, clearance: 400 },
  ]
}

test "a bad cell is refused with its file and line" {
  expect refusal(sheets(shelves: "A,0,300"))
    == "shelves.csv: width_mm: must be more than 0, on line 2"
  expect refusal(sheets(runs: "Law,250,-1")) == "runs.csv: growth_mm: can't be negative, on line 2"
  expect refusal(sheets(survey: "A,Law,1.5"))
    == "survey.csv: length_mm: must be a whole number, on line 2"
  expect refusal(sheets(runs: "{each(" ", "\u{1b}[2J", "\"a\nb\"")},250,1"))
    == "runs.csv: run: can't be blank or have control characters, on line 2"
}

test "files that contradict each other are refused" {
  expect refusal(sheets(runs: "")) == "runs.csv: there are no rows"
  expect refusal(sheets(shelves: "A,900,300\nA,900,300"))
    == "shelves.csv: line 3: A is listed twice"
  expect refusal(sheets(runs: "Law,1,1\nLaw,1,1")) == "runs.csv: line 3: Law is listed twice"
  expect refusal(sheets(survey: "C,Law,1")) == "survey.csv: line 2: C isn't in shelves.csv"
  expect refusal(sheets(survey: "A,Maps,1")) == "survey.csv: line 2: Maps isn't in runs.csv"
  expect refusal(sheets(survey: "A,Law,1")) == "runs.csv: line 3: Art isn't in survey.csv"
  expect refusal(sheets(survey: "A,Art,1\nA,Law,1"))
    == "survey.csv: line 3: Law is shelved after Art, but runs.csv lists it before"
  expect refusal(sheets(survey: "A,Law,1\nA,Law,1"))
    == "survey.csv: line 3: Law is listed twice for this shelf"
  expect refusal(sheets(survey: "A,Law,900\nA,Art,1"))
    == "survey.csv: line 3: A holds more than its width of 900 mm"
}

test "widths that overflow are refused" {
  expect refusal(sheets(shelves: "A,{Int.max_value()},300\nB,800,400"))
    == "shelves.csv: line 3: the widths are too large to add up"
}

test "a margin comes off every shelf" {
  var library = parse(sheets(settings: "margin_mm,850"))
  expect margins.settle(edit library) == 850
  expect library.shelves.map(shelf => shelf.usable()) == [50, 0]
}

test "a setting that's unknown, repeated or out of range is refused" {
  expect refusal(sheets(settings: "margin,5")).starts_with("settings.csv: setting: ")
  expect refusal(sheets(settings: "margin_mm,5\nmargin_mm,6"))
    == "settings.csv: line 3: margin_mm is listed twice"
  expect refusal(sheets(settings: "margin_mm,-1"))
    == "settings.csv: line 2: margin_mm must be at least 0"
  expect refusal(sheets(settings: "enough_years,-1"))
    == "settings.csv: line 2: enough_years must be at least 0"
  expect refusal(sheets(settings: "enough_years,1.5"))
    == "settings.csv: value: must be a whole number, on line 2"
}

test "a settings file may have no rows" {
  expect parse(Sheets { ..sheets(), settings: "setting,value\n" }) == parse(sheets())
}

test "a setting isn't mistaken for the header and ignored" {
  expect refusal(Sheets { ..sheets(), settings: "cart_mm,500\n" })
    == "settings.csv: the first line must name the columns, and lacks setting"
}

fn with_marks(law: Str, art: Str) -> Sheets {
  Sheets { ..sheets(), runs: "run,height_mm,growth_mm,Keep\nLaw,250,10,{law}\nArt,380,0,{art}" }
}

test "keep is read as closed is" {
  cell = each("yes", " Yes ", "no", "", "true", "0")
  shelves = "shelf,width_mm,clearance_mm,closed\nA,900,300,{cell}\nB,800,400,"
  is_closed = parse(Sheets { ..sheets(), shelves }).shelves[0].is_closed
  expect parse(with_marks(cell, "")).marks() == [is_closed, false]
  expect parse(with_marks("no", "yes")).marks() == [false, true]
  expect refusal(with_marks("maybe", "")).starts_with("runs.csv: keep: ")
}

test "a run can't be marked if it has books on a shelf that's closed or too low" {
  shelves = "shelf,width_mm,clearance_mm,closed\nA,900,300,yes\nB,800,379,"
  expect refusal(Sheets { ..with_marks("yes", "no"), shelves })
    == "runs.csv: line 2: Law can't be kept, since it has books on A, which is closed"
  expect refusal(Sheets { ..with_marks("no", "yes"), shelves })
    == "runs.csv: line 3: Art can't be kept, since it has books on B, which is too low for it"
}

test "a misnamed closed or keep column is refused" {
  shelves = "shelf,width_mm,clearance_mm,closed?\nA,900,300,\nB,900,300,yes\n"
  runs = "run,height_mm,growth_mm,Kept\nLaw,250,10,yes\n"
  plain = sheets("A,900,300\nB,900,300", "Law,250,10", "A,Law,600")
  expect refusal(Sheets { ..plain, shelves })
    == "shelves.csv: the column \"closed?\" must be named \"closed\", or else given a name that's less like it"
  expect refusal(Sheets { ..plain, runs })
    == "runs.csv: the column \"Kept\" must be named \"keep\", or else given a name that's less like it"
}

// Adds a column, with the same cell in every row.
fn with_column(sheet: Str, name: Str, cell: Str) -> Text {
  lines = sheet.lines()
  "{name},{lines[0]}\n" + lines[1..].map(row => "{cell},{row}").join("\n")
}

test "a column that looks like closed or keep is obeyed or refused, unless the real one is there" {
  word = each("close", "closed", "CLOSED", "keep", "Keep", "kept", "KePt", "shut", "keap")
  name = each("", "is_", "en") + word + each("", "?", " for now")
  is_like_closed = word is "close" | "closed" | "CLOSED"
  is_like_keep = word is "keep" | "Keep" | "kept" | "KePt"
  plain = sheets(settings: "cart_mm,500")

  var given = Sheets { ..plain, shelves: with_column(plain.shelves, name, "yes") }
  if is_like_closed and name.lower_ascii() != "closed" {
    expect refusal(given).starts_with("shelves.csv: the column \"{name}\" must be named \"closed\"")
  } else {
    expect parse(given).shelves[0].is_closed == is_like_closed
  }

  if name.lower_ascii() != "closed" {
    given.shelves = with_column(given.shelves, " Closed", "")
    expect parse(given) == parse(plain)
  }

  given = Sheets { ..plain, runs: with_column(plain.runs, name, "yes") }
  if is_like_keep and name.lower_ascii() != "keep" {
    expect refusal(given).starts_with("runs.csv: the column \"{name}\" must be named \"keep\"")
  } else {
    expect parse(given).runs[0].is_marked == is_like_keep
  }

  if name.lower_ascii() != "keep" {
    given.runs = with_column(given.runs, "KEEP ", "")
    expect parse(given) == parse(plain)
  }

  // The other files have no such columns to misname.
  survey = with_column(plain.survey, name, "yes")
  settings = with_column(plain.settings, name, "yes")
  expect parse(Sheets { ..plain, survey, settings }) == parse(plain)
}
