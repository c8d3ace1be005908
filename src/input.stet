// Reads a library from its CSV files, and refuses one that contradicts itself.
import csv
import ./config { Config, Setting }
import ./library {
  Holding, Library, NonNegative, Positive, Run, Shelf, is_consistent, length_of_run,
  length_on_shelf,
}

pub const shelves_file = "shelves.csv"
pub const runs_file = "runs.csv"
pub const survey_file = "survey.csv"
pub const settings_file = "settings.csv"

type OptionalColumn = closed | keep

// A column of this name was probably meant to be this one.
fn OptionalColumn.resembles(self, name: Str) -> Bool {
  lower = name.lower_ascii()
  match self {
    :closed => lower.contains("close")
    :keep => lower.contains("keep") or lower.contains("kept")
  }
}

// The contents of each file.
pub data Sheets { shelves: Text, runs: Text, survey: Text, settings: Text = "" }

pub data Invalid { message: Text }

type Name = Text where is_name(it), "can't be blank or have control characters"

fn is_name(text: Str) -> Bool {
  not text.is_blank() and not text.chars.any(char => char.is_unsafe_to_print())
}

data ShelfRow { shelf: Name, width_mm: Positive, clearance_mm: Positive, closed: Bool? }
data RunRow { run: Name, height_mm: Positive, growth_mm: NonNegative, keep: Bool? }
data SurveyRow { shelf: Name, run: Name, length_mm: Positive }
data SettingRow { setting: Setting, value: Int }

ShelfRow is csv.Csv
RunRow is csv.Csv
SurveyRow is csv.Csv
SettingRow is csv.Csv

// Where a row came from.
data Line { file: Str, number: Int }

fn Line.invalid(self, problem: Str) -> Invalid {
  Invalid { message: "{@file}: line {@number}: {problem}" }
}

pub fn parse(sheets: Sheets) -> Library {
  claim if succeeds { is_consistent(result) }

  shelf_rows = read_rows<ShelfRow>(shelves_file, sheets.shelves)
  run_rows = read_rows<RunRow>(runs_file, sheets.runs)
  if run_rows.is_empty() { fail Invalid { message: "{runs_file}: there are no rows" } }

  chosen = to_config(read_rows<SettingRow>(settings_file, sheets.settings))
  shelves = to_shelves(shelf_rows)
  survey = to_holdings(
    read_rows<SurveyRow>(survey_file, sheets.survey),
    positions(shelf_rows, row => row.shelf),
    positions(run_rows, row => row.run),
  )
  check_order(survey, run_rows)
  check_widths(survey, shelves)
  holdings = survey.map(((_, holding)) => holding)
  runs = to_runs(run_rows, holdings)
  check_marks(holdings, shelves, runs, run_rows)
  Library { shelves, runs, survey: holdings, config: chosen }
}

fn read_rows<Row: csv.Csv + Owned>(file: Str, text: Str) -> List<(Line, Row)> {
  options = csv.RecordOptions {
    allow_missing: OptionalColumn.all.map(column => column.name[..]),
    trim_cells: true,
    unescape_formulas: true,
  }

  var rows = List<(Line, Row)>()
  {
    var reader = csv.named_reader(text, csv.guess_separator(text))
    header = reader.names.map(name => "{name.trim()}")
    reader.rename_columns(name => name.trim().lower_ascii())
    if not text.is_blank() { check_header(header, csv.column_names<Row>()) }
    while reader.next() {
      if reader.row.all(cell => cell.is_blank()) { continue }
      rows.push((Line { file, number: reader.line }, reader.decode<Row>(options)))
    }
  } catch e {
    fail Invalid { message: "{file}: {e}" }
  }

  rows
}

data MissingColumn { name: Text }

MissingColumn is Shown {
  fn text(self) -> Text { "the first line must name the columns, and lacks {@name}" }
}

data MisnamedColumn { written: Text, name: Text }

MisnamedColumn is Shown {
  fn text(self) -> Text {
    "the column \"{@written}\" must be named \"{@name}\", or else given a name that's less like it"
  }
}

fn check_header(header: [Text], columns: [Text]) {
  for name in columns {
    if header.any(written => written.equals_no_case_ascii(name)) { continue }
    optional = OptionalColumn.from_name(name) else fail MissingColumn { name }
    for written in header {
      if optional.resembles(written) { fail MisnamedColumn { written, name } }
    }
  }
}

// Maps each row's name to its position.
fn positions<Row>(rows: [(Line, Row)], name_of: fn(Row) -> Text) -> Map<Text, Size> {
  var found = Map<Text, Size>()
  for position, (line, row) in rows {
    name = name_of(row)
    if found.has(name) { fail line.invalid("{name} is listed twice") }
    found[name] = position
  }

  found
}

fn to_config(rows: [(Line, SettingRow)]) -> Config {
  var chosen = Config()
  for (line, row) in rows {
    chosen.set(row.setting, row.value) catch e { fail line.invalid(e.message) }
  }

  chosen
}

fn to_shelves(rows: [(Line, ShelfRow)]) -> List<Shelf> {
  claim if succeeds {
    result.size == rows.size and result.sum(shelf => shelf.width) <= Int.max_value()
  }

  // Every length that a plan adds up is within the total width, so only this sum can overflow.
  var total_width = 0
  for at, (line, row) in rows {
    invariant total_width == rows[..at].sum(((_, earlier)) => earlier.width_mm)

    total_width = total_width.checked_add(row.width_mm)
      else fail line.invalid("the widths are too large to add up")
  }

  rows.map(((_, row)) => Shelf {
    name: row.shelf,
    width: row.width_mm,
    clearance: row.clearance_mm,
    is_closed: row.closed else false,
  })
}

// Returns the holdings by shelf. Those on one shelf stay in the order of their rows.
fn to_holdings(
  rows: [(Line, SurveyRow)],
  shelves: Map<Text, Size>,
  runs: Map<Text, Size>,
) -> List<(Line, Holding)> {
  claim if succeeds {
    every at in 1..result.size { result[at - 1].1.shelf <= result[at].1.shelf }
  }

  var holdings = List<(Line, Holding)>()
  for (line, row) in rows {
    shelf = shelves.get(row.shelf) else fail line.invalid("{row.shelf} isn't in {shelves_file}")
    run = runs.get(row.run) else fail line.invalid("{row.run} isn't in {runs_file}")
    holdings.push((line, Holding { shelf, run, length: row.length_mm }))
  }

  holdings.sort_by_int(((_, holding)) => holding.shelf)
  holdings
}

fn check_order(survey: [(Line, Holding)], runs: [(Line, RunRow)]) {
  claim if succeeds {
    every at in 1..survey.size { survey[at - 1].1.run <= survey[at].1.run }
  }

  for index in 1..survey.size {
    (_, previous) = survey[index - 1]
    (line, holding) = survey[index]
    name = runs[holding.run].1.run
    if holding.run < previous.run {
      later_name = runs[previous.run].1.run
      fail line.invalid("{name} is shelved after {later_name}, but {runs_file} lists it before")
    }

    if holding.run == previous.run and holding.shelf == previous.shelf {
      fail line.invalid("{name} is listed twice for this shelf")
    }
  }
}

fn check_widths(survey: [(Line, Holding)], shelves: [Shelf]) {
  claim if succeeds {
    every (_, holding) in survey { holding.shelf < shelves.size } and every at, shelf in shelves {
      length_on_shelf(survey.map(((_, holding)) => holding), at) <= shelf.width
    }
  }

  var free = shelves.map(shelf => Int(shelf.width))
  spec holdings = survey.map(((_, holding)) => holding)
  for done, (line, holding) in survey {
    invariant every at, shelf in shelves {
      0 <= free[at] == shelf.width - length_on_shelf(holdings[..done], at)
    }

    shelf = shelves[holding.shelf]
    if holding.length > free[holding.shelf] {
      fail line.invalid("{shelf.name} holds more than its width of {shelf.width} mm")
    }

    free[holding.shelf] -= holding.length
  }
}

fn to_runs(rows: [(Line, RunRow)], survey: [Holding]) -> List<Run> {
  claim if succeeds {
    every holding in survey { holding.run < result.size }
      and every at, run in result { run.length == length_of_run(survey, at) }
  }

  var lengths = List.filled(rows.size, 0), runs = List<Run>()
  for holding in survey { lengths[holding.run] += holding.length }
  for index, (line, row) in rows {
    length = Positive.of(lengths[index]) else fail line.invalid("{row.run} isn't in {survey_file}")
    runs.push(Run {
      name: row.run,
      length,
      height: row.height_mm,
      growth: row.growth_mm,
      is_marked: row.keep else false,
    })
  }

  runs
}

fn check_marks(survey: [Holding], shelves: [Shelf], runs: [Run], rows: [(Line, RunRow)]) {
  claim if succeeds {
    every holding in survey {
      holding.shelf < shelves.size
        and holding.run < runs.size
        and (not runs[holding.run].is_marked or shelves[holding.shelf].suits(runs[holding.run]))
    }
  }

  for holding in survey {
    shelf = shelves[holding.shelf]
    run = runs[holding.run]
    if run.is_marked and not shelf.suits(run) {
      problem = if shelf.is_closed { "closed" } else { "too low for it" }
      fail rows[holding.run].0.invalid(
        "{run.name} can't be kept, since it has books on {shelf.name}, which is {problem}"
      )
    }
  }
}
