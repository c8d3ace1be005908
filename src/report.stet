// What the commands print.
import csv
import unicode
import ./areas
import ./carts { Stretch }
import ./checkpoints { Checkpoint, Reading }
import ./library { Shelf }
import ./occupancy { Occupancy }
import ./plan { Plan }
import ./spacing { DoesNotFit }

pub const nothing_to_move = "No books need to move.\n"

pub fn mm(length: Int) -> Text { "{length.with_commas()} mm" }

pub fn misfit(problem: DoesNotFit) -> Text {
  DoesNotFit { run, short } = problem
  "the collection doesn't fit: packed tight, it runs out of shelves that clear {mm(run.height)} "
    + "with {mm(short)} of {run.name} still to place"
}

pub fn overview(plan: Plan) -> Text {
  books = plan.library.runs.sum(run => run.length)
  shelving = plan.library.shelves.sum(shelf => shelf.usable())
  unused = areas.unused(Occupancy(plan.library), plan.kept, plan.spaces)
  var text = "{mm(books)} of books on {mm(shelving)} of usable shelving.\n"
  wanted = plan.library.config.get(:margin_mm)
  if plan.margin < wanted {
    text.add(
      "The margin is only {mm(plan.margin)}, since the collection doesn't fit with {mm(wanted)}.\n"
    )
  }

  if unused > 0 {
    text.add("{mm(unused)} of shelving is too low for the runs that pass it, and stays empty.\n")
  }

  text + "\n" + run_table(plan) + "\n" + stretch_table(plan)
}

fn run_table(plan: Plan) -> Text {
  shelves = plan.library.shelves
  var rows: List<List<Text>> = [["Run", "Begins on", "After", "Ends on", "Books", "Room", "Years"]]
  for index, place in plan.places() {
    run = plan.library.runs[index]
    room = plan.spaces[index] - run.length
    rows.push([
      run.name,
      shelves[place.first_shelf].name,
      mm(place.offset),
      shelves[place.last_shelf].name,
      mm(run.length),
      mm(room),
      years(room, run.growth),
    ])
  }

  if plan.library.config.is_set(:enough_years) or plan.library.runs.any(run => run.is_marked) {
    rows[0].push("Kept")
    for index, is_kept in plan.kept {
      rows[index + 1].push(if is_kept { "yes" } else { "no" })
    }
  }

  unicode.format_table(rows, [:left, :left, :right, :left, :right, :right, :right])
}

// How long the room lasts, rounded down to a tenth of a year.
fn years(room: Int, growth: Int) -> Text {
  if growth == 0 { return "-" }
  "{room / growth}.{i128(room % growth) * 10 / growth}"
}

expect years(199, 100) == "1.9"
expect years(199, 0) == "-"

fn stretch_table(plan: Plan) -> Text {
  if plan.cartloads.is_empty() { return nothing_to_move }
  shelves = plan.library.shelves
  var rows: List<List<Text>> = [["Stretch", "Moves", "Start at", "Finish at", "Books", "Cartloads"]]
  for stretch in carts.stretches(plan.cartloads) {
    first = stretch.first_cartload_number()
    last = stretch.last_cartload_number()
    rows.push([
      "{stretch.number()}",
      direction(stretch),
      shelves[stretch.starting_shelf()].name,
      shelves[stretch.finishing_shelf()].name,
      mm(stretch.length()),
      if first == last { "{first}" } else { "{first} to {last}" },
    ])
  }

  unicode.format_table(rows, [:left, :left, :left, :left, :right])
}

pub fn direction(stretch: Stretch) -> Text {
  if stretch.is_forward() { "forward" } else { "backward" }
}

pub fn expectation(checkpoint: Checkpoint, shelves: [Shelf]) -> Text {
  first = shelves[checkpoint.first_shelf].name
  last = shelves[checkpoint.last_shelf].name
  "{first} to {last} should hold {mm(checkpoint.expected)} in all, give or take {mm(checkpoint.tolerance)}."
}

pub fn verdict(reading: Reading, shelves: [Shelf]) -> Text {
  state = if reading.is_drifting { "Drifting" } else { "On course" }
  side = if reading.drift < 0 { "under" } else { "over" }
  difference = if reading.drift == 0 {
    "exactly as planned"
  } else {
    "{mm(reading.drift.abs())} {side} the plan"
  }

  elsewhere = if reading.noted == 0 {
    ""
  } else {
    ", with {mm(reading.noted)} noted on other shelves"
  }

  finding = if reading.is_drifting and reading.drift == 0 {
    "these shelves are as planned, but {mm(reading.noted)} is noted on other shelves"
  } else {
    difference + elsewhere
  }

  var text = "{expectation(reading.checkpoint, shelves)}\n{state}: {finding}.\n"
  if reading.projected is some(projected) {
    text.add(
      "At this rate the stretch will end about {"{max(projected, -projected)}".with_commas()} mm {side}.\n"
    )
  }

  if reading.is_drifting {
    suspects = if reading.noted == 0 { "the shelves ahead" } else { "those and the shelves ahead" }
    text.add("Stop, measure {suspects} again, and make a new plan.\n")
  }

  text
}

// The shelves after some number of cartloads, in the form of survey.csv.
pub fn survey(plan: Plan, cartloads_done: Int) -> Text {
  var sheet = csv.Writer.for_people(',', [:words, :words], line_ending: :lf)
  sheet.write_row(["shelf", "run", "length_mm"])
  for holding in plan.holdings_after(cartloads_done) {
    shelf = plan.library.shelves[holding.shelf]
    sheet.write_row([shelf.name, plan.library.runs[holding.run].name, "{holding.length}"])
  }

  sheet.take_text()
}
