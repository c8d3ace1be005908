// A model of the staff. They have only the printed worksheet, and the books that are really there.
// They do nothing that it doesn't tell them to, however sensible that would be.
//
// This file has what they decide. In staff/, sheet.tests reads the worksheet, stacks.tests has the
// books, cart.tests moves them, and findings.tests records what was found.
import random
import ./staff/cart { Cart, Lifted }
import ./staff/findings { Findings, Visit }
import ./staff/sheet { Cartload, Checkpoint, Row, Rules, Sheet, Span, Step, Stretch }
import ./staff/stacks { Book, Stacks }

// They go on to the end even if they're told to stop, so that tests see what the rest would do.
pub fn follow(worksheet: Str, edit stacks: Stacks) -> Findings {
  var team = Team(Sheet(worksheet, stacks.library))
  while not team.is_finished() { team.take_step(edit stacks) }

  team.findings
}

// Gives each sheet to a team of its own. They take turns at random, for one cartload or for many.
pub fn follow_as_teams(sheets: [Text], edit stacks: Stacks, seed: u64) -> List<Findings> {
  var rng = random.new(seed), teams = sheets.map(text => Team(Sheet(text, stacks.library)))
  while teams.any(team => not team.is_finished()) {
    expect teams.any(team => team.can_go_on(teams))
    at = rng.below(teams.size)
    for _ in 0..[1, 3, 1000][rng.below(3)] {
      if not teams[at].can_go_on(teams) { break }
      teams[at].take_step(edit stacks)
    }
  }

  teams.map(team => team.findings)
}

type Team {
  rules: Rules,
  steps_left: List<Step>,        // The next one is last.
  cartload: Int = 0,             // The latest that they've begun.
  cart: Cart,                    // They take a new one for each stretch.
  previous: Row? = none,         // The stretch's latest row.
  owed: Int = 0,                 // What's added to "Fill to", to make up for the last shelf.
  notes: Map<Int, Int> = Map(),  // How far each of the stretch's shelves was left from the plan.
  findings: Findings = Findings {},
}

fn Team.new(sheet: Sheet) -> Team {
  Sheet { rules, steps } = sheet
  Team { rules, steps_left: steps.reversed(), cart: Cart(rules, Stretch { ahead: 1, finish: 0 }) }
}

fn Team.is_finished(self) -> Bool { @steps_left.is_empty() }

// All that a team learns of another is how far it has got, if the sheet says to wait for it.
fn Team.can_go_on(self, teams: [Team]) -> Bool {
  next = @steps_left.last() else return false
  :wait(wait) = next else return true
  teams[wait.for_stretch - 1].cartload >= wait.until_cartload
}

fn Team.take_step(edit self, edit stacks: Stacks) {
  match @steps_left.pop() else panic("the team has work to do") {
    :begin(stretch) => @begin(stretch)
    :wait(_) => {}
    :shift(cartload) => @do_cartload(cartload, edit stacks)
    :inspect(shelves) => for shelf in shelves {
      @findings.add_inspection(shelf, is_empty: stacks.shelves[shelf].is_empty())
    }
  }
}

fn Team.begin(edit self, stretch: Stretch) {
  @cart = Cart(@rules, stretch)
  @previous = none
  @owed = 0
  @notes.clear()
}

fn Team.do_cartload(edit self, cartload: Cartload, edit stacks: Stacks) {
  @cartload = cartload.number
  for row in cartload.rows { @cart.load(row, edit stacks) }
  expect @cart.length() <= stacks.library.config.get(:cart_mm)
  for row in cartload.rows {
    var brought = List<Lifted>()
    if @previous is some(filled) and filled.to != row.to {
      if not cartload.left_alone.has(row.to) { brought = @add_leftovers(filled, row, edit stacks) }
      @cart.put_back(row.to, edit stacks)
      @move_on(filled, row, stacks)
    }

    brought.append(@fill(row, edit stacks))
    if not is_as_printed(row, brought) { @findings.surprises += 1 }
    @previous = row
  }

  @cart.put_back(@cart.stretch.finish, edit stacks)
  expect stacks.is_in_order()
  if cartload.checkpoint is some(checkpoint) { @check(checkpoint, stacks) }
}

// The shelf that they've `filled` gets the books that belong before the `next` row's.
fn Team.add_leftovers(edit self, filled: Row, next: Row, edit stacks: Stacks) -> List<Lifted> {
  var brought = List<Lifted>()
  while @next_for(filled, stacks) is some(book) and @comes_before(book, next) {
    brought.push(@cart.bring_next(filled.to, edit stacks))
  }

  brought
}

fn Team.comes_before(self, book: Book, row: Row) -> Bool {
  if @cart.stretch.ahead > 0 { book.run < row.allowed.first } else { book.run > row.allowed.last }
}

// They stop at the whole volume that's nearest to the mark.
fn Team.fill(edit self, row: Row, edit stacks: Stacks) -> List<Lifted> {
  var brought = List<Lifted>()
  while @next_for(row, stacks) is some(book) and 2 * @shortfall(row, stacks) > book.thickness {
    brought.push(@cart.bring_next(row.to, edit stacks))
  }

  _ = @measure(row, stacks)
  brought
}

// The stretch's next book, if the row allows it and its shelf has room.
fn Team.next_for(self, row: Row, stacks: Stacks) -> Book? {
  book = try @cart.next_book(row.to, stacks)
  if row.allowed.has(book.run) and stacks.has_room(row.to, book) { book } else { none }
}

fn is_as_printed(row: Row, brought: [Lifted]) -> Bool {
  runs = brought.map(lifted => lifted.book.run)
  brought.sum(lifted => lifted.book.thickness) == row.length
    and brought.all(lifted => lifted.from == row.from)
    and Span { first: runs.min() else 0, last: runs.max() else 0 } == row.books
}

// Measures the shelf that they've `filled`, and any that they pass on the way to the `next` row's.
fn Team.move_on(edit self, filled: Row, next: Row, stacks: Stacks) {
  @owed = @measure(filled, stacks)
  for passed in min(filled.to, next.to) + 1..max(filled.to, next.to) {
    @note(passed, stacks.length_on(passed))
  }
}

fn Team.shortfall(self, row: Row, stacks: Stacks) -> Int {
  row.fill_to + @owed - stacks.length_on(row.to)
}

// Notes how far out the row's shelf is, or returns what's to be made up on the next.
fn Team.measure(edit self, row: Row, stacks: Stacks) -> Int {
  short = @shortfall(row, stacks)
  to_make_up = if @rules.is_told_to_make_up and short.abs() < stacks.thickest { short } else { 0 }
  @note(row.to, (short - to_make_up).abs())
  to_make_up
}

fn Team.note(edit self, shelf: Int, difference: Int) {
  @notes[shelf] = difference
  if difference > @rules.limit { @findings.add_stop(@cartload) }
}

fn Team.check(edit self, checkpoint: Checkpoint, stacks: Stacks) {
  Checkpoint { shelves, expected, tolerance } = checkpoint
  loads = stacks.loads()
  measured = loads[shelves.first..shelves.last + 1].sum()
  noted = @notes.map((shelf, amount) => if shelves.has(shelf) { 0 } else { amount }).sum()
  is_passed = (measured - expected).abs() + noted <= tolerance
  @findings.add_visit(Visit { cartload: @cartload, measured, noted, is_passed, loads })
}
