// A model of the staff. They have only the printed worksheet, and the books that are really there.
// They do nothing that it doesn't tell them to, however sensible that would be.
import random
import ./staff/findings { Findings, Visit }
import ./staff/sheet { Cartload, Checkpoint, Row, Rules, Sheet, Span, Step, Stretch }
import ./staff/stacks { Book, Stacks }

// They go on to the end even if they're told to stop, so that tests see what the rest would do.
pub fn follow(worksheet: Str, edit stacks: Stacks) -> Findings {
  var team = Team(Sheet(worksheet, stacks.library))
  while not team.is_finished() { team.take_step(edit stacks) }

  team.findings
}

// Gives each sheet to a team of its own. They take turns at random, for one cartload or for many.
pub fn follow_as_teams(sheets: [Text], edit stacks: Stacks, seed: u64) -> List<Findings> {
  var rng = random.new(seed), teams = sheets.map(text => Team(Sheet(text, stacks.library)))
  while teams.any(team => not team.is_finished()) {
    expect teams.any(team => team.can_go_on(teams))
    at = rng.below(teams.size)
    for _ in 0..[1, 3, 1000][rng.below(3)] {
      if not teams[at].can_go_on(teams) { break }
      teams[at].take_step(edit stacks)
    }
  }

  teams.map(team => team.findings)
}

type Team {
  rules: Rules,
  steps_left: List<Step>,  // The next one is last.
  cartload: Int = 0,       // The latest that they've begun.
  stretch: Stretch = Stretch { ahead: 1, finish: 0 },
  cart: List<(Int, Book)> = [],  // Each book's old shelf, in the order of loading.
  previous: Row? = none,         // The stretch's latest row.
  owed: Int = 0,                 // What's added to "Fill to", to make up for the last shelf.
  notes: Map<Int, Int> = Map(),  // How far each of the stretch's shelves was left from the plan.
  findings: Findings = Findings {},
}

fn Team.new(sheet: Sheet) -> Team {
  Team { rules: sheet.rules, steps_left: sheet.steps.reversed() }
}

fn Team.is_finished(self) -> Bool { @steps_left.is_empty() }

// All that a team learns of another is how far it has got, if the sheet says to wait for it.
fn Team.can_go_on(self, teams: [Team]) -> Bool {
  next = @steps_left.last() else return false
  :wait(wait) = next else return true
  teams[wait.for_stretch - 1].cartload >= wait.until_cartload
}

fn Team.take_step(edit self, edit stacks: Stacks) {
  match @steps_left.pop() else panic("the team has work to do") {
    :begin(stretch) => @begin(stretch)
    :wait(_) => {}
    :shift(cartload) => @do_cartload(cartload, edit stacks)
    :inspect(shelves) => for shelf in shelves {
      @findings.add_inspection(shelf, is_empty: stacks.shelves[shelf].is_empty())
    }
  }
}

fn Team.begin(edit self, stretch: Stretch) {
  @stretch = stretch
  @previous = none
  @owed = 0
  @notes.clear()
}

fn Team.do_cartload(edit self, cartload: Cartload, edit stacks: Stacks) {
  @cartload = cartload.number
  for row in cartload.rows { @load(row, edit stacks) }
  expect @cart.sum(((_, book)) => book.thickness) <= stacks.library.config.get(:cart_mm)
  for row in cartload.rows {
    var brought = List<(Int, Book)>()
    if @previous is some(filled) and filled.to != row.to {
      if not cartload.left_alone.has(row.to) { brought = @add_leftovers(filled, row, edit stacks) }
      @put_back(row.to, edit stacks)
      @move_on(filled, row, stacks)
    }

    brought.append(@fill(row, edit stacks))
    if not is_as_printed(row, brought) { @findings.surprises += 1 }
    @previous = row
  }

  @put_back(@stretch.finish, edit stacks)
  expect stacks.is_in_order()
  if cartload.checkpoint is some(checkpoint) { @check(checkpoint, stacks) }
}

// The shelf that they've `filled` gets the books that belong before the `next` row's.
fn Team.add_leftovers(edit self, filled: Row, next: Row, edit stacks: Stacks) -> List<(Int, Book)> {
  var brought = List<(Int, Book)>()
  while @next_for(filled, stacks) is some(book)
      and (if @stretch.ahead > 0 {
        book.run < next.allowed.first
      } else {
        book.run > next.allowed.last
      }) {
    brought.push(@bring_next(filled.to, edit stacks))
  }

  brought
}

// They stop at the whole volume that's nearest to the mark.
fn Team.fill(edit self, row: Row, edit stacks: Stacks) -> List<(Int, Book)> {
  var brought = List<(Int, Book)>()
  while @next_for(row, stacks) is some(book) and 2 * @shortfall(row, stacks) > book.thickness {
    brought.push(@bring_next(row.to, edit stacks))
  }

  _ = @measure(row, stacks)
  brought
}

// The stretch's next book, if the row allows it and its shelf has room.
fn Team.next_for(self, row: Row, stacks: Stacks) -> Book? {
  book = try @next_book(row.to, stacks)
  if row.allowed.has(book.run) and stacks.has_room(row.to, book) { book } else { none }
}

fn is_as_printed(row: Row, brought: [(Int, Book)]) -> Bool {
  runs = brought.map(((_, book)) => book.run)
  brought.sum(((_, book)) => book.thickness) == row.length
    and brought.all(((shelf, _)) => shelf == row.from)
    and Span { first: runs.min() else 0, last: runs.max() else 0 } == row.books
}

// Measures the shelf that they've `filled`, and any that they pass on the way to the `next` row's.
fn Team.move_on(edit self, filled: Row, next: Row, stacks: Stacks) {
  @owed = @measure(filled, stacks)
  for passed in min(filled.to, next.to) + 1..max(filled.to, next.to) {
    @note(passed, stacks.length_on(passed))
  }
}

fn Team.shortfall(self, row: Row, stacks: Stacks) -> Int {
  row.fill_to + @owed - stacks.length_on(row.to)
}

// Notes how far out the row's shelf is, or returns what's to be made up on the next.
fn Team.measure(edit self, row: Row, stacks: Stacks) -> Int {
  short = @shortfall(row, stacks)
  to_make_up = if @rules.is_told_to_make_up and short.abs() < stacks.thickest { short } else { 0 }
  @note(row.to, (short - to_make_up).abs())
  to_make_up
}

fn Team.note(edit self, shelf: Int, difference: Int) {
  @notes[shelf] = difference
  if difference > @rules.limit { @findings.add_stop(@cartload) }
}

fn Team.check(edit self, checkpoint: Checkpoint, stacks: Stacks) {
  Checkpoint { shelves, expected, tolerance } = checkpoint
  loads = stacks.loads()
  measured = loads[shelves.first..shelves.last + 1].sum()
  noted = @notes.map((shelf, amount) => if shelves.has(shelf) { 0 } else { amount }).sum()
  is_passed = (measured - expected).abs() + noted <= tolerance
  @findings.add_visit(Visit { cartload: @cartload, measured, noted, is_passed, loads })
}

fn Team.load(edit self, row: Row, edit stacks: Stacks) {
  var shelf = if @rules.is_told_to_load_strays { row.to + @stretch.ahead } else { row.from }
  var wanted = row.length
  while shelf != row.from + @stretch.ahead {
    if stacks.shelves[shelf].is_empty() {
      shelf += @stretch.ahead
    } else {
      if stacks.shelves[shelf][@near_end(shelf, stacks)].thickness > wanted { return }
      book = @lift(shelf, edit stacks)
      wanted -= book.thickness
      @cart.push((shelf, book))
    }
  }
}

// Returns what's on the cart to its old shelves, as far as `last`.
fn Team.put_back(edit self, last: Int, edit stacks: Stacks) {
  for at in reverse 0..@cart.size {
    if (@cart[at].0 - last) * @stretch.ahead > 0 { continue }
    (shelf, book) = @cart.remove(at)
    expect stacks.has_room(shelf, book)
    edit books = stacks.shelves[shelf]
    books.insert(if @stretch.ahead > 0 { 0 } else { books.size }, book)
  }
}

fn Team.next_book(self, to: Int, stacks: Stacks) -> Book? {
  from = try @source(to, stacks)
  if @on_cart(from) is some(at) { return @cart[at].1 }
  stacks.shelves[from][@near_end(from, stacks)]
}

// Shelves the next book, checks the rules that a move must keep, and says where it came from.
fn Team.bring_next(edit self, to: Int, edit stacks: Stacks) -> (Int, Book) {
  from = @source(to, stacks) else panic("there are books to bring")
  book = if @on_cart(from) is some(at) { @cart.remove(at).1 } else { @lift(from, edit stacks) }
  shelf = stacks.library.shelves[to]
  expect stacks.library.runs[book.run].height <= shelf.clearance
  expect stacks.has_room(to, book) and not shelf.is_closed

  edit books = stacks.shelves[to]
  books.insert(if @stretch.ahead > 0 { books.size } else { 0 }, book)
  (from, book)
}

// The old shelf of the book that's to go on `to` next, within the stretch.
fn Team.source(self, to: Int, stacks: Stacks) -> Int? {
  if not @rules.is_told_to_keep_order and @cart.first() is some((from, _)) { return from }
  var shelf = to
  while shelf != @stretch.finish {
    shelf += @stretch.ahead
    if not stacks.shelves[shelf].is_empty() or @on_cart(shelf) is not none { return shelf }
  }

  none
}

fn Team.on_cart(self, from: Int) -> Size? { @cart.find_where(((shelf, _)) => shelf == from) }

fn Team.near_end(self, shelf: Int, stacks: Stacks) -> Int {
  if @stretch.ahead > 0 { 0 } else { stacks.shelves[shelf].size - 1 }
}

fn Team.lift(self, shelf: Int, edit stacks: Stacks) -> Book {
  at = @near_end(shelf, stacks)
  stacks.shelves[shelf].remove(at)
}
