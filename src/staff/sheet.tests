// What the staff read on a printed sheet. The library is used only to look up names, so nothing
// comes from the plan except through the text.
import ../library { Library }

pub data Sheet { rules: Rules, steps: List<Step> }

// Staff keep each of these rules only if the introduction gives it. If they did the right thing
// out of habit, their shifts would still go well after its sentence was lost from the worksheet.
pub data Rules {
  is_told_to_load_strays: Bool,
  is_told_to_keep_order: Bool,
  is_told_to_make_up: Bool,
  limit: Int,  // A shelf that's further than this from the plan stops the work at once.
}

// Each step is one paragraph of the sheet.
pub type Step =
  | begin(Stretch)
  | wait(Wait)
  | shift(Cartload)
  | inspect(List<Int>)  // They're to report any book on these shelves.

// `ahead` is the step from a shelf toward the stretch's next books.
pub data Stretch { ahead: Int, finish: Int }

pub data Wait { for_stretch: Int, until_cartload: Int }

pub data Cartload {
  number: Int,
  left_alone: List<Int>,  // Shelves whose books, it says, aren't left over.
  rows: List<Row>,
  checkpoint: Checkpoint?,
}

pub data Row { length: Int, from: Int, to: Int, fill_to: Int, books: Span, allowed: Span }

pub data Checkpoint { shelves: Span, expected: Int, tolerance: Int }

// Shelves or runs, as in "A to C", which includes both.
pub data Span { first: Int, last: Int }

pub fn Span.has(self, at: Int) -> Bool { @first <= at <= @last }

const closing = "are quite empty. Report any book that's left on one."

pub fn Sheet.new(text: Str, library: Library) -> Sheet {
  names = Names {
    shelves: library.shelves.map(shelf => shelf.name),
    runs: library.runs.map(run => run.name),
  }

  // The list of closed shelves, if there is one, ends the sheet.
  expect not (text.cut_text(closing).1 else "").contains("\n\n")
  Sheet {
    rules: read_rules(text.cut_text("STRETCH").0.replace("\n", " ")),
    steps: text.split_text("\n\n").filter_map(paragraph => read_step(paragraph.trim(), names)),
  }
}

fn read_rules(prose: Str) -> Rules {
  stop = "Stop at once if that's more than "
  Rules {
    is_told_to_load_strays: prose.contains("still has books, load those first"),
    is_told_to_keep_order: prose.contains(
      "next book, whether it's on the cart or still on its old"
    ),
    is_told_to_make_up: prose.contains(
      "less than a volume, make it up on the stretch's next shelf"
    ),
    limit: if prose.contains(stop) { number(between(prose, stop, " mm.")) } else { 0 },
  }
}

// Returns none for a paragraph of the introduction.
fn read_step(paragraph: Str, names: Names) -> Step? {
  lines = paragraph.lines()
  top = try lines.first()
  if top.starts_with("STRETCH ") { return :begin(read_heading(top, names)) }
  if top.starts_with("WAIT: ") { return :wait(read_wait(paragraph)) }
  if top.starts_with("Cartload ") { return :shift(read_cartload(lines, names)) }
  if top.ends_with(closing) {
    return :inspect(lines[1..].flat_map(line => read_closed_shelves(line, names)))
  }

  none
}

fn read_heading(line: Str, names: Names) -> Stretch {
  Stretch {
    ahead: if between(line, " moves ", ". Start at ") == "forward" { -1 } else { 1 },
    finish: position(between(line, " and finish at ", "."), names.shelves),
  }
}

fn read_wait(paragraph: Str) -> Wait {
  Wait {
    for_stretch: number(between(paragraph, "WAIT: stretch ", " ")),
    until_cartload: number(between(paragraph, "until that team has finished cartload ", " ")),
  }
}

// Any notices come between the cartload's number and its table, and any checkpoint comes last.
fn read_cartload(lines: [Str], names: Names) -> Cartload {
  columns = ["Take", "From", "To", "Fill to", "Books", "Allowed"]
  top = lines.find_where(line => cells(line) == columns) else panic("the cartload has no table")
  checkpoint = read_checkpoint(lines[lines.size - 1], names)
  end = if checkpoint is none { lines.size } else { lines.size - 1 }
  Cartload {
    number: number(between(lines[0], "Cartload ", ":")),
    left_alone: lines[1..top].map(line => read_notice(line, names)),
    rows: lines[top + 1..end].map(line => read_row(line, names)),
    checkpoint,
  }
}

fn read_notice(line: Str, names: Names) -> Int {
  ending = " has and doesn't allow aren't left over. Leave them there."
  position(between(line, "The books that ", ending), names.shelves)
}

fn read_row(line: Str, names: Names) -> Row {
  ["[ ]", length, from, to, fill_to, books, allowed] = cells(line) else panic("not a row")
  every_run = Span { first: 0, last: names.runs.size - 1 }
  Row {
    length: millimeters(length),
    from: position(from, names.shelves),
    to: position(to, names.shelves),
    fill_to: millimeters(fill_to),
    books: span(books, names.runs),
    allowed: if allowed == "any" { every_run } else { span(allowed, names.runs) },
  }
}

fn read_checkpoint(line: Str, names: Names) -> Checkpoint? {
  if not line.starts_with("CHECKPOINT: ") { return none }
  Checkpoint {
    shelves: span(between(line, "CHECKPOINT: ", " should hold "), names.shelves),
    expected: number(between(line, " should hold ", " mm")),
    tolerance: number(between(line, " give or take ", " mm")),
  }
}

fn read_closed_shelves(line: Str, names: Names) -> List<Int> {
  listed = line.strip_prefix("[ ] ") else panic("not a line of the list")
  Span { first, last } = span(listed, names.shelves)
  List.filled_by(last + 1 - first, at => first + at)
}

data Names { shelves: List<Text>, runs: List<Text> }

fn position(name: Str, names: [Text]) -> Int {
  names.find_where(known => known == name) else panic("no such name")
}

fn span(text: Str, names: [Text]) -> Span {
  (first, last) = text.cut_text(" to ")
  Span { first: position(first, names), last: position(last else first, names) }
}

// A table's columns are at least two spaces apart.
fn cells(line: Str) -> List<Str> {
  line.split_text("  ").map(cell => cell.trim()).filter(cell => not cell.is_empty())
}

fn between(text: Str, lead: Str, ending: Str) -> Text {
  (_, some(rest)) = text.cut_text(lead) else panic("the words before it are missing")
  (wanted, some(_)) = rest.cut_text(ending) else panic("the words after it are missing")
  wanted
}

fn number(word: Str) -> Int { word.replace(",", "").to_int() else panic("not a number") }

fn millimeters(cell: Str) -> Int { number(cell.strip_suffix(" mm") else panic("not a length")) }
