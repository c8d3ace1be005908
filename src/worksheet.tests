// Staff follow the printed worksheet in stacks that aren't as they were surveyed.
import ./input
import ./library { Holding, Library }
import ./samples
import ./spacing
import ./staff { Staff }

fn stacks_of(shelves: Str, runs: Str, survey: Str) -> Library {
  input.parse(input.Sheets {
    shelves: "shelf,width_mm,clearance_mm\n{shelves}",
    runs: "run,height_mm,growth_mm\n{runs}",
    survey: "shelf,run,length_mm\n{survey}",
  })
}

// `real` has the true length of each row of the survey.
fn shift(stacks: Library, real: [Int]) -> Staff {
  var holdings = copy stacks.survey
  for at, length in real { holdings[at].length = length }
  var workers = Staff(stacks, holdings)
  workers.follow(write(Plan(stacks)))
  workers
}

fn Staff.loads(self) -> List<Int> { @shelves.map(books => Int(books.size)) }

test "a low shelf isn't topped up with the tall run that comes next" {
  stacks = stacks_of(
    "A,900,280\nB,900,400\nC,900,400",
    "Law,250,10\nArt,380,100",
    "B,Law,600\nB,Art,300\nC,Art,500",
  )
  expect write(Plan(stacks)).contains("""
           Take  From  To  Fill to  Books  Allowed
    [ ]  600 mm  B     A    600 mm  Law    Law
    [ ]  100 mm  C     B    400 mm  Art    any
    """)
  expect shift(stacks, [540, 300, 500]).shelves[0] == List.filled(540, 0)
}

test "what's left over of a tall run joins the rest, and doesn't go on the next low shelf" {
  stacks =
    stacks_of("A,900,400\nB,900,280\nC,900,280", "Art,380,100\nLaw,250,10", "C,Art,300\nC,Law,500")
  expect shift(stacks, [300, 500]).loads() == [300, 250, 250]
  expect shift(stacks, [330, 500]).loads() == [330, 250, 250]
}

test "however wrong the survey is, books stay in order, and go only where they fit" (seed: u64) {
  var stacks = samples.random_library(seed, each(8, 60), max_shelves: 30, margin: each(0, 2))
  stacks.config.set(:cart_mm, each(10, 100))
  plan = Plan(stacks) catch spacing.DoesNotFit(_) { return }

  // Staff checks the room and the height as it shelves each book.
  var workers = Staff(stacks, staff.mismeasured(stacks, seed, each(1, 20), 30))
  collection = workers.shelves.flat_map(books => books)
  workers.follow(write(plan))
  expect workers.shelves.flat_map(books => books) == collection
}

test "if the survey is right, the worksheet ends in the plan's layout" (seed: u64) {
  var stacks = samples.random_library(seed, each(8, 60), max_shelves: 30, margin: each(0, 2))
  stacks.config.set(:cart_mm, each(10, 100))
  plan = Plan(stacks) catch spacing.DoesNotFit(_) { return }
  var workers = Staff(stacks, stacks.survey)
  workers.follow(write(plan))
  expect workers.shelves == Staff(stacks, plan.layout).shelves
}
