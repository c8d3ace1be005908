// Teams of the model staff work at once, each from its own printed sheet.
import ./checkpoints { Reading }
import ./samples { random_plan, random_volumes, tolerance }
import ./staff
import ./staff/findings { Visit }
import ./staff/stacks { Stacks, mismeasured }
import ./worksheet { write, write_for_team }

fn team_sheets(plan: Plan) -> List<Text> {
  var sheets = List<Text>()
  for number in 1..=carts.stretches(plan.cartloads).size {
    sheets.push(write_for_team(plan, number))
  }

  sheets
}

test "every sheet begins with the totals of the rows and cartloads on all the sheets" (seed: u64) {
  plan = random_plan(seed, each(0, 2)) else return
  sheets = team_sheets(plan)
  var length = 0, count = 0
  for sheet in sheets {
    count += sheet.count("\nCartload ")
    for line in sheet.lines() {
      if line.words().list() is ["[", "]", taken, "mm", ..] {
        length += taken.to_int() else panic("a row starts with its length")
      }
    }
  }

  noun = if count == 1 { "cartload" } else { "cartloads" }
  totals = "{length.with_commas()} mm in {count.with_commas()} {noun}"
  for at, sheet in sheets {
    expect sheet.lines()[..3] == [
      "Sheet {at + 1} of {sheets.size}, for a plan that moves {totals}.",
      "Don't begin unless every team's sheet has these same totals.",
      "",
    ]
  }
}

test "between them, the teams' sheets have the worksheet's cartloads, once each" (seed: u64) {
  plan = random_plan(seed, each(0, 2)) else return
  if plan.cartloads.is_empty() { return }
  introduction = write(plan).cut_text("\nSTRETCH").0
  expect introduction.count("more than {tolerance} mm.") == 2
  var joined = "{introduction}"
  for at, sheet in team_sheets(plan) {
    below_totals = sheet.cut_text("\n\n").1 else panic("there's only one paragraph")
    work = below_totals.strip_prefix(introduction) else panic("there's no introduction")
    expect work.starts_with("\nSTRETCH {at + 1} ") and work.count("STRETCH") == 1
    paragraphs = without_closed_shelves(work).split_text("\n\n")
    joined.add(paragraphs.filter(paragraph => not paragraph.starts_with("WAIT: ")).join("\n\n"))
  }

  expect joined == without_closed_shelves(write(plan))
}

fn without_closed_shelves(sheet: Str) -> Str { sheet.cut_text("\nThe shift isn't finished").0 }

test "each closed shelf is on the sheet of the last stretch to reach it, or else the last" (
  seed: u64,
) {
  plan = random_plan(seed, 0) else return
  sheets = team_sheets(plan)
  for at, sheet in sheets {
    var expected = List<Int>()
    for index, shelf in plan.library.shelves {
      reaching = plan.cartloads.filter(
        cartload => cartload.moves.any(
          move => min(move.from, move.to) <= index <= max(move.from, move.to)
        )
      )
      number = reaching.map(cartload => cartload.stretch).max() else sheets.size
      if shelf.is_closed and number == at + 1 { expected.push(index) }
    }

    // The list ends the sheet, and neighbors share a line.
    list = sheet[without_closed_shelves(sheet).size..]
    var stacks = Stacks(plan.library, plan.layout)
    found = staff.follow(list, edit stacks)
    expect found.inspected == expected and list.is_empty() == expected.is_empty()
    expect list.count("[ ]") == expected.count(index => not expected.has(index - 1))
  }
}

test "a sheet says to wait once for each earlier stretch that shares a shelf, and no more" (
  seed: u64,
) {
  plan = random_plan(seed, 0) else return
  ends = carts.stretches(plan.cartloads)
    .map(stretch => [stretch.starting_shelf(), stretch.finishing_shelf()].sorted())
  for at, sheet in team_sheets(plan) {
    for other in 0..ends.size {
      is_shared = max(ends[at][0], ends[other][0]) <= min(ends[at][1], ends[other][1])
      expect sheet.count("WAIT: stretch {other + 1} ")
        == if is_shared and other < at { 1 } else { 0 }
    }
  }
}

test "if the survey is right, teams that work at once pass every checkpoint and end as planned" (
  seed: u64,
) {
  plan = random_plan(seed, each(0, 2)) else return
  var stacks = Stacks(plan.library, plan.library.survey)
  for team in staff.follow_as_teams(team_sheets(plan), edit stacks, seed) {
    expect team.stopped_in is none and team.surprises == 0 and team.reported.is_empty()
    for visit in team.visits {
      expect visit.noted == 0 and Reading(plan, visit.cartload, visit.measured, 0).drift == 0
    }
  }

  expect stacks.shelves == Stacks(plan.library, plan.layout).shelves
}

test "teams that work at once find just what one team would, if any error is small" (seed: u64) {
  plan = random_plan(seed, tolerance) else return
  (errors, thickest) = each((0, tolerance * 2 / 3), (1, 1))
  real = mismeasured(plan.library, seed, errors, tolerance)
  var alone = Stacks(plan.library, real, random_volumes(seed, thickest))
  var together = copy alone
  by_one = staff.follow(write(plan), edit alone)
  by_teams = staff.follow_as_teams(team_sheets(plan), edit together, seed)
  expect together.shelves == alone.shelves
  expect readings(by_teams.flat_map(team => team.visits)) == readings(by_one.visits)
  expect by_teams.filter_map(team => team.stopped_in).min() == by_one.stopped_in
}

fn readings(visits: [Visit]) -> List<(Int, Int, Int)> {
  visits.map(visit => (visit.cartload, visit.measured, visit.noted))
}

test "however wrong the survey is, teams keep the order, and report the closed shelves" (
  seed: u64,
) {
  plan = random_plan(seed, each(0, 2)) else return
  if plan.cartloads.is_empty() { return }

  // Each team checks the room and the height as it shelves a book, and the order after each cart.
  real = mismeasured(plan.library, seed, each(1, 20), 30)
  var stacks = Stacks(plan.library, real, random_volumes(seed, each(1, 15)))
  kept = stacks.shelves.map(books => books.filter(book => plan.kept[book.run]))
  reported =
    staff.follow_as_teams(team_sheets(plan), edit stacks, seed).flat_map(team => team.reported)
  expect stacks.is_in_order()
  expect stacks.shelves.map(books => books.filter(book => plan.kept[book.run])) == kept
  for at, shelf in plan.library.shelves {
    expect reported.has(at) == (shelf.is_closed and not stacks.shelves[at].is_empty())
  }
}
