// What the commands print.
import csv
import unicode
import ./areas
import ./carts { Stretch }
import ./checkpoints { Checkpoint, Reading }
import ./library { Library, Shelf }
import ./occupancy { Occupancy }
import ./plan { Plan }
import ./spacing { DoesNotFit }

pub const nothing_to_move = "No books need to move.\n"

pub fn mm(length: Int) -> Text { "{length.with_commas()} mm" }

pub fn misfit(problem: DoesNotFit) -> Text {
  DoesNotFit { run, short } = problem
  "the collection doesn't fit: packed tight, it runs out of shelves that clear {mm(run.height)} "
    + "with {mm(short)} of {run.name} still to place"
}

pub fn overview(plan: Plan) -> Text {
  books = plan.library.runs.sum(run => run.length)
  shelving = plan.library.shelves.sum(shelf => shelf.usable())
  unused = areas.unused(Occupancy(plan.library), plan.kept, plan.spaces)
  var text = "{mm(books)} of books on {mm(shelving)} of usable shelving.\n"
  wanted = plan.library.config.get(:margin_mm)
  if plan.margin < wanted {
    text.add(
      "The margin is only {mm(plan.margin)}, since the collection doesn't fit with {mm(wanted)}.\n"
    )
  }

  if unused > 0 {
    text.add("{mm(unused)} of shelving is too low for the runs that pass it, and stays empty.\n")
  }

  text + "\n" + run_table(plan) + "\n" + stretch_table(plan)
}

fn run_table(plan: Plan) -> Text {
  Library { shelves, runs, config, .. } = plan.library
  has_kept_column = config.is_set(:enough_years) or runs.any(run => run.is_marked)
  var header: List<Text> = ["Run", "Begins on", "After", "Ends on", "Books", "Room", "Years"]
  if has_kept_column { header.push("Kept") }

  var rows: List<List<Text>> = [header]
  for index, place in plan.places() {
    run = runs[index]
    room = plan.spaces[index] - run.length
    var row: List<Text> = [
      run.name,
      shelves[place.first_shelf].name,
      mm(place.offset),
      shelves[place.last_shelf].name,
      mm(run.length),
      mm(room),
      years(room, run.growth),
    ]
    if has_kept_column {
      row.push(if plan.kept[index] { "yes" } else { "no" })
    }

    rows.push(row)
  }

  unicode.format_table(rows, [:left, :left, :right, :left, :right, :right, :right])
}

// How long the room lasts, rounded down to a tenth of a year.
fn years(room: Int, growth: Int) -> Text {
  if growth == 0 { return "-" }
  "{room / growth}.{i128(room % growth) * 10 / growth}"
}

expect years(199, 100) == "1.9"
expect years(199, 0) == "-"

fn stretch_table(plan: Plan) -> Text {
  if plan.cartloads.is_empty() { return nothing_to_move }
  shelves = plan.library.shelves
  var rows: List<List<Text>> = [["Stretch", "Moves", "Start at", "Finish at", "Books", "Cartloads"]]
  for stretch in carts.stretches(plan.cartloads) {
    first = stretch.first_cartload_number()
    last = stretch.last_cartload_number()
    rows.push([
      "{stretch.number()}",
      direction(stretch),
      shelves[stretch.starting_shelf()].name,
      shelves[stretch.finishing_shelf()].name,
      mm(stretch.length()),
      if first == last { "{first}" } else { "{first} to {last}" },
    ])
  }

  unicode.format_table(rows, [:left, :left, :left, :left, :right])
}

pub fn direction(stretch: Stretch) -> Text {
  if stretch.is_forward() { "forward" } else { "backward" }
}

pub fn expectation(checkpoint: Checkpoint, shelves: [Shelf]) -> Text {
  first = shelves[checkpoint.first_shelf].name
  last = shelves[checkpoint.last_shelf].name
  "{first} to {last} should hold {mm(checkpoint.expected)} in all, give or take {mm(checkpoint.tolerance)}."
}

pub fn verdict(reading: Reading, shelves: [Shelf]) -> Text {
  state = if reading.is_drifting { "Drifting" } else { "On course" }
  var text = "{expectation(reading.checkpoint, shelves)}\n{state}: {finding(reading)}.\n"
  if reading.projected is some(projected) {
    text.add("At this rate the stretch will end about {deviation(projected)}.\n")
  }

  if reading.is_drifting {
    suspects = if reading.noted == 0 { "the shelves ahead" } else { "those and the shelves ahead" }
    text.add("Stop, measure {suspects} again, and make a new plan.\n")
  }

  text
}

fn finding(reading: Reading) -> Text {
  Reading { drift, noted, is_drifting, .. } = reading
  match (drift, noted) {
    (0, 0) => "exactly as planned"
    (_, 0) => "{deviation(drift)} the plan"
    (0, _) if is_drifting =>
      "these shelves are as planned, but {mm(noted)} is noted on other shelves"
    (0, _) => "exactly as planned, with {mm(noted)} noted on other shelves"
    (_, _) => "{deviation(drift)} the plan, with {mm(noted)} noted on other shelves"
  }
}

// A forecast multiplies a measurement, so it can be too large for the Int that `mm` takes.
fn deviation(drift: i128) -> Text {
  side = if drift < 0 { "under" } else { "over" }
  "{drift.abs().text().with_commas()} mm {side}"
}

expect deviation(-1200) == "1,200 mm under"
expect deviation(i128(Int.max_value()) * 3) == "27,670,116,110,564,327,421 mm over"

// The shelves after some number of cartloads, in the form of survey.csv.
pub fn survey(plan: Plan, cartloads_done: Int) -> Text {
  var sheet = csv.Writer.for_people(',', [:words, :words], line_ending: :lf)
  sheet.write_row(["shelf", "run", "length_mm"])
  for holding in plan.holdings_after(cartloads_done) {
    shelf = plan.library.shelves[holding.shelf]
    sheet.write_row([shelf.name, plan.library.runs[holding.run].name, "{holding.length}"])
  }

  sheet.take_text()
}
