// A model of the staff. They have only the printed worksheet, and the books that are really there.
// They do nothing that it doesn't tell them to, however sensible that would be.
import random
import ./library { Holding, Library }
import ./staff/sheet { Cartload, Checkpoint, Row, Rules, Sheet, Span, Step }

// Books are numbered in shelf order.
pub data Book { number: Int, run: Int, thickness: Int }

// What was found at a checkpoint. `loads` is the length that was really on each shelf.
pub data Visit { cartload: Int, measured: Int, noted: Int, is_passed: Bool, loads: List<Int> }

pub type Staff {
  library: Library,
  book_count: Int,
  thickest: Int,
  pub readonly shelves: List<List<Book>>,
  rules: Rules,
  cart: List<(Int, Book)> = [],  // Each book's old shelf, in the order of loading.
  ahead: Int = 1,                // The step from a shelf toward the stretch's next books.
  finish: Int = 0,
  previous: Row? = none,
  left_alone: List<Int> = [],  // Shelves whose books they've been told aren't left over.
  owed: Int = 0,  // What's added to this shelf's "Fill to", to make up for the last one.
  cartload: Int = 0,
  notes: Map<Int, Int> = Map(),     // How far each of the stretch's shelves was left from the plan.
  brought: List<(Int, Book)> = [],  // The old shelf of each book in this row.
  pub readonly surprises: Int = 0,  // Rows that weren't as their "Take", "From" and "Books" said.
  pub readonly visits: List<Visit> = [],
  pub readonly inspected: List<Int> = [],  // The shelves that they were told to see are empty.
  pub readonly reported: List<Int> = [],   // Those of them that still had books.
  pub readonly stopped_in: Int? = none,    // The first cartload in which they were told to stop.
}

// The books take their thicknesses in turn, but each holding ends with one that makes up its
// length.
pub fn Staff.new(library: Library, real: [Holding], thicknesses: [Int] = [1]) -> Staff {
  var shelves = List.filled(library.shelves.size, List<Book>()), count = 0
  for holding in real {
    var left: Int = holding.length
    while left > 0 {
      thickness = min(thicknesses[count % thicknesses.size], left)
      shelves[holding.shelf].push(Book { number: count, run: holding.run, thickness })
      left -= thickness
      count += 1
    }
  }

  thickest = thicknesses.max() else panic("books have a thickness")
  Staff { library, book_count: count, thickest, shelves, rules: Sheet("", library).rules }
}

pub fn Staff.loads(self) -> List<Int> { List.filled_by(@shelves.size, at => @length_on(at)) }

fn Staff.length_on(self, shelf: Int) -> Int { @shelves[shelf].sum(book => book.thickness) }

// Every book is on a shelf, once, and in its place in the order.
pub fn Staff.is_in_order(self) -> Bool {
  var next = 0
  for books in @shelves {
    for book in books {
      if book.number != next { return false }
      next += 1
    }
  }

  next == @book_count
}

// Goes on to the end even if it's told to stop, so that tests see what the rest would do.
pub fn Staff.follow(edit self, worksheet: Str) {
  Sheet { rules, steps } = Sheet(worksheet, @library)
  @rules = rules
  for step in steps { @take_step(step) }
}

// `left` has the steps of its sheet that the team hasn't come to, with the next one last.
data Team { workers: Staff, left: List<Step> }

// Gives each sheet to a team like this one, and returns them when they've all finished. They share
// the shelves, and take turns at random, for one cartload or for many.
pub fn Staff.follow_as_teams(edit self, sheets: [Text], seed: u64) -> List<Staff> {
  var rng = random.new(seed), teams = List<Team>()
  for text in sheets {
    Sheet { rules, steps } = Sheet(text, @library)
    teams.push(Team { workers: Staff { ..self, rules }, left: steps.reversed() })
  }

  while teams.any(team => not team.left.is_empty()) {
    expect teams.any(team => team.can_go_on(teams))
    at = rng.below(teams.size)
    for _ in 0..[1, 3, 1000][rng.below(3)] {
      if not teams[at].can_go_on(teams) { break }
      teams[at].take_turn(edit @shelves)
    }
  }

  teams.map(team => team.workers)
}

// All that a team learns of another is how far it has got, if the sheet says to wait for it.
fn Team.can_go_on(self, teams: [Team]) -> Bool {
  next = @left.last() else return false
  :wait(wait) = next else return true
  teams[wait.for_stretch - 1].workers.cartload >= wait.until_cartload
}

fn Team.take_turn(edit self, edit shelves: List<List<Book>>) {
  step = @left.pop() else panic("the team has work to do")
  swap(edit shelves, edit @workers.shelves)
  @workers.take_step(step)
  swap(edit shelves, edit @workers.shelves)
}

fn Staff.take_step(edit self, step: Step) {
  match step {
    :begin(stretch) => {
      @ahead = stretch.ahead
      @finish = stretch.finish
      @previous = none
      @owed = 0
      @notes.clear()
    }
    :wait(_) => {}
    :shift(cartload) => @do_cartload(cartload)
    :inspect(shelves) => @inspect(shelves)
  }
}

fn Staff.do_cartload(edit self, cartload: Cartload) {
  @cartload = cartload.number
  @left_alone = cartload.left_alone
  for row in cartload.rows { @load(row) }
  expect @cart.sum(((_, book)) => book.thickness) <= @library.config.get(:cart_mm)
  for row in cartload.rows {
    @brought.clear()
    @do_row(row)
    runs = @brought.map(((_, book)) => book.run)
    is_as_printed = @brought.sum(((_, book)) => book.thickness) == row.length
      and @brought.all(((shelf, _)) => shelf == row.from)
      and Span { first: runs.min() else 0, last: runs.max() else 0 } == row.books
    if not is_as_printed { @surprises += 1 }
  }

  @put_back(@finish)
  expect @is_in_order()
  if cartload.checkpoint is some(checkpoint) { @check(checkpoint) }
}

fn Staff.load(edit self, row: Row) {
  var shelf = if @rules.is_told_to_load_strays { row.to + @ahead } else { row.from }
  var wanted = row.length
  while shelf != row.from + @ahead {
    if @shelves[shelf].is_empty() {
      shelf += @ahead
    } else {
      if @shelves[shelf][@near_end(shelf)].thickness > wanted { return }
      book = @lift(shelf)
      wanted -= book.thickness
      @cart.push((shelf, book))
    }
  }
}

// Returns what's on the cart to its old shelves, as far as `last`.
fn Staff.put_back(edit self, last: Int) {
  for at in reverse 0..@cart.size {
    if (@cart[at].0 - last) * @ahead > 0 { continue }
    (shelf, book) = @cart.remove(at)
    @shelves[shelf].insert(if @ahead > 0 { 0 } else { @shelves[shelf].size }, book)
    expect @length_on(shelf) <= @library.shelves[shelf].width
  }
}

fn Staff.do_row(edit self, row: Row) {
  if @previous is some(filled) and filled.to != row.to {
    while not @left_alone.has(row.to)
        and @next_book(filled.to) is some(book)
        and @can_shelve(filled, book)
        and (if @ahead > 0 { book.run < row.allowed.first } else { book.run > row.allowed.last }) {
      @bring_next(filled.to)
    }

    @put_back(row.to)
    @owed = @measure(filled)
    for passed in min(filled.to, row.to) + 1..max(filled.to, row.to) {
      @note(passed, @length_on(passed))
    }
  }

  // They stop at the whole volume that's nearest to the mark.
  while @next_book(row.to) is some(book)
      and @can_shelve(row, book)
      and 2 * @shortfall(row) > book.thickness {
    @bring_next(row.to)
  }

  _ = @measure(row)
  @previous = row
}

fn Staff.can_shelve(self, row: Row, book: Book) -> Bool {
  row.allowed.has(book.run)
    and @length_on(row.to) + book.thickness <= @library.shelves[row.to].width
}

fn Staff.shortfall(self, row: Row) -> Int { row.fill_to + @owed - @length_on(row.to) }

// Notes how far out the row's shelf is, or returns what's to be made up on the next.
fn Staff.measure(edit self, row: Row) -> Int {
  short = @shortfall(row)
  to_make_up = if @rules.is_told_to_make_up and short.abs() < @thickest { short } else { 0 }
  @note(row.to, (short - to_make_up).abs())
  to_make_up
}

fn Staff.note(edit self, shelf: Int, difference: Int) {
  @notes[shelf] = difference
  if difference > @rules.limit { @stop() }
}

fn Staff.check(edit self, checkpoint: Checkpoint) {
  Checkpoint { shelves: Span { first, last }, expected, tolerance } = checkpoint
  loads = @loads()
  measured = loads[first..last + 1].sum()
  noted = @notes.map((shelf, amount) => if first <= shelf <= last { 0 } else { amount }).sum()
  is_passed = (measured - expected).abs() + noted <= tolerance
  @visits.push(Visit { cartload: @cartload, measured, noted, is_passed, loads })
  if not is_passed { @stop() }
}

fn Staff.inspect(edit self, shelves: [Int]) {
  for shelf in shelves {
    @inspected.push(shelf)
    if not @shelves[shelf].is_empty() { @reported.push(shelf) }
  }
}

fn Staff.stop(edit self) { @stopped_in = @stopped_in else @cartload }

// The old shelf of the book that's to go on `to` next, within the stretch.
fn Staff.source(self, to: Int) -> Int? {
  if not @rules.is_told_to_keep_order and @cart.first() is some((from, _)) { return from }
  var shelf = to
  while shelf != @finish {
    shelf += @ahead
    if not @shelves[shelf].is_empty() or @on_cart(shelf) is not none { return shelf }
  }

  none
}

fn Staff.next_book(self, to: Int) -> Book? {
  from = try @source(to)
  if @on_cart(from) is some(at) { return @cart[at].1 }
  @shelves[from][@near_end(from)]
}

fn Staff.on_cart(self, from: Int) -> Size? { @cart.find_where(((shelf, _)) => shelf == from) }

fn Staff.near_end(self, shelf: Int) -> Int {
  if @ahead > 0 { 0 } else { @shelves[shelf].size - 1 }
}

fn Staff.lift(edit self, shelf: Int) -> Book { @shelves[shelf].remove(@near_end(shelf)) }

// Shelves one book, and checks the rules that a move must keep.
fn Staff.bring_next(edit self, to: Int) {
  from = @source(to) else panic("there are books to bring")
  book = if @on_cart(from) is some(at) { @cart.remove(at).1 } else { @lift(from) }
  @shelves[to].insert(if @ahead > 0 { @shelves[to].size } else { 0 }, book)
  @brought.push((from, book))

  shelf = @library.shelves[to]
  expect @library.runs[book.run].height <= shelf.clearance
  expect @length_on(to) <= shelf.width and not shelf.is_closed
}

// Returns the survey with `count` mistakes of up to `most` each. A mistake may be a whole holding,
// or books on a shelf that was listed as empty.
pub fn mismeasured(library: Library, seed: u64, count: Int, most: Int) -> List<Holding> {
  var rng = random.new(~seed), real = copy library.survey
  for _ in 0..count {
    shelf = rng.below(library.shelves.size)
    error = 1 + rng.below(most)
    first = real.count(holding => holding.shelf < shelf)
    end = real.count(holding => holding.shelf <= shelf)
    free = library.shelves[shelf].width - real[first..end].sum(holding => holding.length)
    if first == end {
      run = real.get(first - rng.below(2))?.run else continue
      real.insert(first, Holding { shelf, run, length: min(error, free) })
      continue
    }

    at = first + rng.below(end - first)
    length = real[at].length + if rng.below(2) == 0 { min(error, free) } else { -error }
    if length > 0 { real[at].length = length } else { real.remove(at) }
  }

  real
}
