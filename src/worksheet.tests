// Staff follow the printed worksheet in stacks that aren't as they were surveyed.
import ./checkpoints { Reading }
import ./input
import ./library { Holding, Library }
import ./samples { plain_shelves, random_plan, random_volumes, tolerance }
import ./staff
import ./staff/findings { Findings, Visit }
import ./staff/stacks { Stacks, mismeasured }

// Having no margin keeps the lengths round.
fn without_margin(shelves: Str, runs: Str, survey: Str) -> Library {
  input.parse(samples.sheets(shelves, runs, survey, settings: "margin_mm,0"))
}

data Outcome { stacks: Stacks, found: Findings }

// `real` has the true length of each row of the survey.
fn shift(library: Library, real: [Int]) -> Outcome {
  var holdings = copy library.survey
  for at, length in real { holdings[at].length = length }
  var stacks = Stacks(library, holdings)
  found = staff.follow(write(Plan(library)), edit stacks)
  Outcome { stacks, found }
}

test "a low shelf isn't topped up with the tall run that comes next" {
  library = without_margin(
    "A,900,280\nB,900,400\nC,900,400",
    "Law,250,10\nArt,380,100",
    "B,Law,600\nB,Art,300\nC,Art,500",
  )
  expect write(Plan(library)).contains("""
           Take  From  To  Fill to  Books  Allowed
    [ ]  600 mm  B     A    600 mm  Law    Law
    [ ]  100 mm  C     B    400 mm  Art    any
    """)
  Outcome { stacks, found } = shift(library, [540, 300, 500])
  expect stacks.shelves[0].map(book => book.run) == List.filled(540, 0)
  expect found.stopped_in == 1 and not found.visits[0].is_passed
}

test "what's left over of a tall run joins the rest, and doesn't go on the next low shelf" {
  library = without_margin(
    "A,900,400\nB,900,280\nC,900,280",
    "Art,380,100\nLaw,250,10",
    "C,Art,300\nC,Law,500",
  )
  expect shift(library, [300, 500]).stacks.loads() == [300, 250, 250]
  expect shift(library, [330, 500]).stacks.loads() == [330, 250, 250]
}

test "a tall run that comes up early isn't taken for a leftover" {
  library = without_margin(
    "A,900,400\nB,100,280\nC,900,400\nD,900,400",
    "Law,250,100\nArt,380,180",
    "C,Law,450\nD,Art,900",
  )
  expect shift(library, [450, 900]).stacks.loads() == [405, 45, 450, 450]

  Outcome { stacks, found } = shift(library, [402, 900])
  expect stacks.loads() == [405, 0, 450, 447] and found.stopped_in is none
}

test "a shelf that's already over its mark is noted, and counts at the checkpoint" {
  library = without_margin(
    plain_shelves("ABCD"),
    "Law,250,10",
    "A,Law,570\nB,Law,600\nC,Law,600\nD,Law,630",
  )
  Outcome { stacks, found } = shift(library, [570, 700, 600, 630])
  expect stacks.loads() == [600, 670, 600, 630]
  expect found.visits is [Visit { measured: 1230, noted: 70, is_passed: false, .. }]

  // Errors that are each within the tolerance add up, and opposite ones don't cancel.
  expect shift(library, [570, 650, 600, 630]).found.stopped_in is none
  expect shift(library, [610, 610, 600, 630]).found.stopped_in is none
  expect shift(library, [610, 611, 600, 630]).found.stopped_in == 1
  expect shift(library, [570, 670, 600, 560]).found.stopped_in == 1
}

test "books that the survey missed aren't overtaken by those from the next shelf" {
  library = without_margin(plain_shelves("ABCD"), "Law,250,10", "B,Law,300\nC,Law,900\nD,Law,800")
  expect write(Plan(library)).contains("""
    [ ]  300 mm  B     A    300 mm  Law    any
    [ ]  200 mm  C     A    500 mm  Law    any
    """)
  Outcome { stacks, found } = shift(library, [330, 900, 800])
  expect found.stopped_in is none and stacks.loads() == [500, 500, 500, 530]
  expect stacks.is_in_order()
}

test "going to the nearest whole volume doesn't stop a shift whose survey is right" {
  // 12 full shelves of 30 mm volumes are spread over 16, at 675 mm each.
  library = without_margin(
    List.filled_by(16, at => "S{at},900,300").join("\n"),
    "Law,250,10",
    List.filled_by(12, at => "S{at},Law,900").join("\n"),
  )
  var stacks = Stacks(library, library.survey, [30])
  found = staff.follow(write(Plan(library)), edit stacks)
  expect found.stopped_in is none
  expect stacks.loads().all(load => load is 660 | 690)
}

test "with no settings, whole volumes don't stop the shift of a run that doesn't grow" {
  library = input.parse(
    samples.sheets(
      List.filled_by(6, at => "S{at},900,300").join("\n"),
      "Archive,250,0\nLaw,250,100",
      "S5,Law,400\n" + List.filled_by(5, at => "S{at},Archive,720").join("\n"),
    )
  )
  var stacks = Stacks(library, library.survey, [each(15..=25)])
  found = staff.follow(write(Plan(library)), edit stacks)
  expect found.stopped_in is none
}

test "books that the survey missed on a closed shelf are reported" {
  library =
    input.parse(samples.sheets("A,900,300,\nB,900,300,yes", "Law,250,100", "A,Law,300\nB,Law,200"))
  Outcome { stacks, found } = shift(library, [300, 240])
  expect stacks.loads() == [500, 40] and found.stopped_in is none
  expect found.reported == [1]
  expect shift(library, [300, 200]).found.reported.is_empty()
}

// The stretch goes from one area into the next, across a run that's kept on the shelf B.
fn across_a_kept_run(survey: Str) -> Library {
  var library = without_margin(plain_shelves("ABC"), "Art,1,1\nRare,1,1\nLaw,1,1", survey)
  library.runs[1].is_marked = true
  library
}

test "books that stay beside a kept run aren't taken for leftovers" {
  var library = across_a_kept_run(
    each(
      "A,Art,100\nB,Art,300\nB,Rare,100\nB,Law,100\nC,Law,900",
      "A,Art,900\nB,Art,100\nB,Rare,100\nB,Law,300\nC,Law,100",
    )
  )
  library.config.set(:cart_mm, each(150, 2400))
  plan = Plan(library)
  expect carts.stretches(plan.cartloads).size == 1
  Outcome { stacks, found } = shift(library, [])
  expect found.stopped_in is none and found.surprises == 0
  expect stacks.shelves == Stacks(library, plan.layout).shelves
  expect write(plan).count("aren't left over") == 1
}

test "nothing is said of leftovers if none of the first area stays beside the kept run" {
  library = across_a_kept_run("A,Art,100\nB,Art,20\nB,Rare,100\nB,Law,100\nC,Law,900")
  plan = Plan(library)
  expect carts.stretches(plan.cartloads).size == 1 and not write(plan).contains("aren't left over")
  expect shift(library, []).stacks.shelves == Stacks(library, plan.layout).shelves
}

test "however wrong the survey is, books stay in order, and go only where they fit" (seed: u64) {
  plan = random_plan(seed, each(0, 2)) else return

  // Staff check the room and the height as they shelve each book, and the order after each cart.
  real = mismeasured(plan.library, seed, each(1, 20), 30)
  var stacks = Stacks(plan.library, real, random_volumes(seed, each(1, 15)))
  collection = stacks.shelves.flat_map(books => books)
  _ = staff.follow(write(plan), edit stacks)
  expect stacks.shelves.flat_map(books => books) == collection
}

test "however wrong the survey is, the books of a kept run stay on their shelves" (seed: u64) {
  plan = random_plan(seed, each(0, 2)) else return
  real = mismeasured(plan.library, seed, each(1, 20), 30)
  var stacks = Stacks(plan.library, real, random_volumes(seed, each(1, 15)))
  before = stacks.shelves.map(books => books.filter(book => plan.kept[book.run]))
  _ = staff.follow(write(plan), edit stacks)
  expect stacks.shelves.map(books => books.filter(book => plan.kept[book.run])) == before
}

test "however wrong the survey is, no book is left on a closed shelf unreported" (seed: u64) {
  plan = random_plan(seed, 0) else return
  var stacks = Stacks(plan.library, mismeasured(plan.library, seed, each(1, 20), 30))
  worksheet = write(plan)
  found = staff.follow(worksheet, edit stacks)

  var closed = List<Int>()
  for at, shelf in plan.library.shelves {
    if shelf.is_closed { closed.push(at) }
  }

  expect found.reported == closed.filter(at => not stacks.shelves[at].is_empty())

  // Each is listed once, in order, and neighbors share a line.
  expect found.inspected == closed
  list = worksheet.cut_text("closed shelves").1 else ""
  expect list.count("[ ]") == closed.count(at => not closed.has(at - 1))
}

test "if the survey is right, the worksheet passes every checkpoint and ends as planned" (
  seed: u64,
) {
  plan = random_plan(seed, each(0, 2)) else return
  var stacks = Stacks(plan.library, plan.library.survey)
  found = staff.follow(write(plan), edit stacks)
  expect stacks.shelves == Stacks(plan.library, plan.layout).shelves
  expect found.stopped_in is none and found.surprises == 0
  expect plan.kept.has(true) or not write(plan).contains("aren't left over")
  for visit in found.visits {
    expect visit.noted == 0 and Reading(plan, visit.cartload, visit.measured, 0).drift == 0
  }
}

test "if the survey is right and the margin takes a volume, whole volumes never stop a shift" (
  seed: u64,
) {
  thickest = tolerance * 2 / 3
  plan = random_plan(seed, thickest) else return
  var stacks = Stacks(plan.library, plan.library.survey, random_volumes(seed, thickest))
  found = staff.follow(write(plan), edit stacks)
  expect found.stopped_in is none

  // However long the stretch, no shelf ends more than a volume from its planned place in the order.
  planned = plan.loads_after(plan.cartloads.size)
  var behind = 0
  for at, load in stacks.loads() {
    behind += load - planned[at]
    expect behind.abs() <= thickest
  }
}

test "an error within the tolerance never stops a shift with a margin" (seed: u64) {
  plan = random_plan(seed, tolerance) else return
  real = mismeasured(plan.library, seed, 1, tolerance)

  // Tall or kept books on a shelf that's listed as empty can bar the way, as the next tests show.
  for holding in real {
    is_listed = plan.library.survey.any(listed => listed.shelf == holding.shelf)
    can_bar = plan.library.runs[holding.run].height > 1 or plan.kept[holding.run]
    if not is_listed and can_bar { return }
  }

  var stacks = Stacks(plan.library, real)
  found = staff.follow(write(plan), edit stacks)
  expect found.stopped_in is none
}

test "one tall volume that the survey missed stops a shift if it bars the way" {
  library = without_margin(
    "A,900,280\nB,900,280\nC,900,400",
    "Law,250,10\nArt,380,100",
    "A,Law,800\nC,Art,500",
  )
  var real = copy library.survey
  real.insert(1, Holding { shelf: 0, run: 1, length: 20 })
  var stacks = Stacks(library, real)
  found = staff.follow(write(Plan(library)), edit stacks)
  expect found.stopped_in == 1 and stacks.loads() == [820, 0, 500]
}

test "one kept volume that the survey missed stops a shift if it bars the way" {
  var library =
    without_margin(plain_shelves("ABCD"), "Law,250,10\nRare,250,10", "A,Law,900\nD,Rare,500")
  library.runs[1].is_marked = true
  var real = copy library.survey
  real.insert(1, Holding { shelf: 1, run: 1, length: 20 })
  var stacks = Stacks(library, real)
  found = staff.follow(write(Plan(library)), edit stacks)
  expect found.stopped_in == 1 and stacks.shelves[1].count(book => book.run == 1) == 20
}

test "a row allows nothing beyond the nearest kept run on each side" {
  var library = without_margin(
    plain_shelves("ABCD"),
    "Art,1,1\nRare,1,1\nLaw,1,1\nMaps,1,1\nRolls,1,1\nMusic,1,1",
    "A,Art,100\nA,Rare,100\nB,Law,400\nB,Maps,400\nD,Rolls,100\nD,Music,100",
  )
  for run in [1, 4] { library.runs[run].is_marked = true }
  expect write(Plan(library)).contains("[ ]  400 mm  B     C    400 mm  Maps   Law to Maps\n")
}

test "a shift that hasn't been stopped is within the tolerance at each checkpoint" (seed: u64) {
  plan = random_plan(seed, 0) else return
  (count, most) = each((1, 40), (3, 10), (20, 4))
  real = mismeasured(plan.library, seed, count, most)

  // Less than a volume is made up and not noted, so it comes on top of the tolerance.
  thickest = each(1, 3)
  rounding = thickest - 1
  var stacks = Stacks(plan.library, real, random_volumes(seed, thickest))
  at_first = stacks.loads()
  found = staff.follow(write(plan), edit stacks)
  stretches = carts.stretches(plan.cartloads)
  for visit in found.visits {
    reading = Reading(plan, visit.cartload, visit.measured, visit.noted)
    expect reading.is_drifting == not visit.is_passed
    if found.stopped_in is some(stopped) and stopped <= visit.cartload { continue }

    // The shelves that have been filled are each near the plan, and so is all that's been reached.
    planned = plan.loads_after(visit.cartload)
    errors = List.filled_by(planned.size, at => visit.loads[at] - planned[at])
    cartload = plan.cartloads[visit.cartload - 1]
    stretch = stretches[cartload.stretch - 1]
    start = stretch.starting_shelf()
    reached = if stretch.is_forward() {
      reading.checkpoint.first_shelf
    } else {
      reading.checkpoint.last_shelf
    }

    expect between(errors, start, cartload.last_move().to)
      .all(error => error.abs() <= tolerance + rounding)
    expect between(errors, start, reached).sum().abs() <= tolerance + rounding
    expect min(start, reached) <= cartload.last_move().from <= max(start, reached)

    // No shortage was hidden by taking books from beyond the checkpoint.
    before = found.visits.last_where(other => other.cartload < stretch.cartloads[0].number)?.loads
      else at_first
    (first, end) = if stretch.is_forward() { (0, reached) } else { (reached + 1, planned.size) }
    taken = List.filled_by(end - first, at => (before[first + at] - visit.loads[first + at]).abs())
    expect taken.sum() <= 2 * rounding
  }

  for stretch in stretches {
    last = stretch.cartloads[stretch.cartloads.size - 1]
    expect found.visits.any(visit => visit.cartload == last.number)
  }
}

fn between(values: [Int], one_end: Int, other_end: Int) -> [Int] {
  values[min(one_end, other_end)..max(one_end, other_end) + 1]
}
