// A model of the staff. They have only the printed worksheet, and the books that are really there.
// They do nothing that it doesn't tell them to, however sensible that would be.
import random
import ./library { Holding, Library }

// Books are numbered in shelf order.
pub data Book { number: Int, run: Int, thickness: Int }

// `books` is the first and the last run that the row expects. Those from `first` to `last` are
// allowed on the shelf `to`.
data Row { length: Int, from: Int, to: Int, fill_to: Int, books: (Int, Int), first: Int, last: Int }

fn Row.allows(self, run: Int) -> Bool { @first <= run <= @last }

// What was found at a checkpoint. `loads` is the length that was really on each shelf.
pub data Visit { cartload: Int, measured: Int, noted: Int, is_passed: Bool, loads: List<Int> }

pub type Staff {
  library: Library,
  book_count: Int,
  thickest: Int,
  pub readonly shelves: List<List<Book>>,
  is_told_to_load_strays: Bool = false,
  is_told_to_keep_order: Bool = false,
  is_told_to_make_up: Bool = false,
  is_told_to_report: Bool = false,
  rows: List<Row> = [],          // The rows that have been read of this cartload.
  cart: List<(Int, Book)> = [],  // Each book's old shelf, in the order of loading.
  ahead: Int = 1,                // The step from a shelf toward the stretch's next books.
  finish: Int = 0,
  previous: Row? = none,
  left_alone: List<Int> = [],  // Shelves whose books they've been told aren't left over.
  owed: Int = 0,  // What's added to this shelf's "Fill to", to make up for the last one.
  cartload: Int = 0,
  limit: Int = 0,  // A shelf that's further than this from the plan stops the work at once.
  notes: Map<Int, Int> = Map(),  // How far each of the stretch's shelves was left from the plan.
  brought: List<(Int, Book)> = [],  // The old shelf of each book in this row.
  pub readonly surprises: Int = 0,  // Rows that weren't as their "Take", "From" and "Books" said.
  pub readonly visits: List<Visit> = [],
  pub readonly inspected: List<Int> = [],  // The shelves that they were told to see are empty.
  pub readonly reported: List<Int> = [],   // Those of them that still had books.
  pub readonly stopped_in: Int? = none,    // The first cartload in which they were told to stop.
}

// The books take their thicknesses in turn, but each holding ends with one that makes up its
// length.
pub fn Staff.new(library: Library, real: [Holding], thicknesses: [Int] = [1]) -> Staff {
  var shelves = List.filled(library.shelves.size, List<Book>()), count = 0
  for holding in real {
    var left: Int = holding.length
    while left > 0 {
      thickness = min(thicknesses[count % thicknesses.size], left)
      shelves[holding.shelf].push(Book { number: count, run: holding.run, thickness })
      left -= thickness
      count += 1
    }
  }

  thickest = thicknesses.max() else panic("books have a thickness")
  Staff { library, book_count: count, thickest, shelves }
}

pub fn Staff.loads(self) -> List<Int> { List.filled_by(@shelves.size, at => @length_on(at)) }

fn Staff.length_on(self, shelf: Int) -> Int { @shelves[shelf].sum(book => book.thickness) }

// Every book is on a shelf, once, and in its place in the order.
pub fn Staff.is_in_order(self) -> Bool {
  var next = 0
  for books in @shelves {
    for book in books {
      if book.number != next { return false }
      next += 1
    }
  }

  next == @book_count
}

// Goes on to the end even if it's told to stop, so that tests see what the rest would do.
pub fn Staff.follow(edit self, worksheet: Str) {
  prose = worksheet.cut_text("STRETCH").0.replace("\n", " ")
  @is_told_to_load_strays = prose.contains("still has books, load those first")
  @is_told_to_keep_order = prose.contains("next book, whether it's on the cart or still on its old")
  @is_told_to_make_up = prose.contains("less than a volume, make it up on the stretch's next shelf")
  for line in worksheet.lines() { @follow_line(line) }
}

// `left` has the paragraphs of its sheet that the team hasn't come to, with the next one last.
data Team { workers: Staff, left: List<Text> }

// Gives each sheet to a team like this one, and returns them when they've all finished. They share
// the shelves, and take turns at random, for one cartload or for many.
pub fn Staff.follow_as_teams(edit self, sheets: [Text], seed: u64) -> List<Staff> {
  var rng = random.new(seed), teams = List<Team>()
  for sheet in sheets {
    var team = Team { workers: self, left: [] }
    prose = sheet.cut_text("STRETCH").0
    team.workers.follow(prose)
    for paragraph in sheet[prose.size..].split_text("\n\n") { team.left.insert(0, paragraph) }
    teams.push(team)
  }

  while teams.any(team => not team.left.is_empty()) {
    expect teams.any(team => team.can_go_on(teams))
    at = rng.below(teams.size)
    for _ in 0..[1, 3, 1000][rng.below(3)] {
      if not teams[at].can_go_on(teams) { break }
      teams[at].take_turn(edit @shelves)
    }
  }

  teams.map(team => team.workers)
}

// All that a team learns of another is how far it has got, if the sheet says to wait for it.
fn Team.can_go_on(self, teams: [Team]) -> Bool {
  next = @left.last() else return false
  if not next.starts_with("WAIT: ") { return true }
  other = teams[number_after(next, "WAIT: stretch ") - 1]
  other.workers.cartload >= number_after(next, "until that team has finished cartload ")
}

fn Team.take_turn(edit self, edit shelves: List<List<Book>>) {
  paragraph = @left.pop() else panic("the team has work to do")
  swap(edit shelves, edit @workers.shelves)
  for line in paragraph.lines() { @workers.follow_line(line) }
  if not @workers.rows.is_empty() { @workers.do_cartload() }
  swap(edit shelves, edit @workers.shelves)
}

fn Staff.follow_line(edit self, line: Str) {
  words = line.words().list()
  if not line.starts_with("[ ]") and not @rows.is_empty() { @do_cartload() }
  if words is ["STRETCH", _, "moves", direction, "Start", "at", _, "and", "finish", "at", finish] {
    @ahead = if direction == "forward." { -1 } else { 1 }
    @finish = @shelf_named(finish.trim_suffix("."))
    @previous = none
    @owed = 0
    @notes.clear()
  } else if words is ["Cartload", cartload, _, "mm"] {
    @cartload = number(cartload.trim_suffix(":"))
    @left_alone.clear()
  } else if line.ends_with("has and doesn't allow aren't left over. Leave them there.") {
    @left_alone.push(@shelf_named(words[3]))
  } else if line.cut_text("Stop at once if that's more than ") is (_, some(limit)) {
    @limit = number(limit.trim_suffix(" mm."))
  } else if words is ["CHECKPOINT:", first, "to", last, "should", "hold", expected, ..] {
    @check(@shelf_named(first), @shelf_named(last), number(expected), number(words[13]))
  } else if line.ends_with("are quite empty. Report any book that's left on one.") {
    @is_told_to_report = true
  } else if @is_told_to_report {
    match words {
      ["[", "]", only] => @inspect(@shelf_named(only), @shelf_named(only))
      ["[", "]", first, "to", last] => @inspect(@shelf_named(first), @shelf_named(last))
      else => panic("not a range of shelves")
    }
  } else if words is ["[", "]", length, "mm", from, to, fill_to, "mm", ..] {
    allowed_at = if words[9] == "to" { 11 } else { 9 }
    (first, last) = @runs_named(words[allowed_at..])
    @rows.push(Row {
      length: number(length),
      from: @shelf_named(from),
      to: @shelf_named(to),
      fill_to: number(fill_to),
      books: @runs_named(words[8..allowed_at]),
      first,
      last,
    })
  }
}

fn Staff.do_cartload(edit self) {
  rows = replace(edit @rows, [])
  for row in rows { @load(row) }
  expect @cart.sum(((_, book)) => book.thickness) <= @library.config.get(:cart_mm)
  for row in rows {
    @brought.clear()
    @do_row(row)
    runs = @brought.map(((_, book)) => book.run)
    is_as_printed = @brought.sum(((_, book)) => book.thickness) == row.length
      and @brought.all(((shelf, _)) => shelf == row.from)
      and (runs.min() else 0, runs.max() else 0) == row.books
    if not is_as_printed { @surprises += 1 }
  }

  @put_back(@finish)
  expect @is_in_order()
}

fn Staff.load(edit self, row: Row) {
  var shelf = if @is_told_to_load_strays { row.to + @ahead } else { row.from }
  var wanted = row.length
  while shelf != row.from + @ahead {
    if @shelves[shelf].is_empty() {
      shelf += @ahead
    } else {
      if @shelves[shelf][@near_end(shelf)].thickness > wanted { return }
      book = @lift(shelf)
      wanted -= book.thickness
      @cart.push((shelf, book))
    }
  }
}

// Returns what's on the cart to its old shelves, as far as `last`.
fn Staff.put_back(edit self, last: Int) {
  for at in reverse 0..@cart.size {
    if (@cart[at].0 - last) * @ahead > 0 { continue }
    (shelf, book) = @cart.remove(at)
    @shelves[shelf].insert(if @ahead > 0 { 0 } else { @shelves[shelf].size }, book)
    expect @length_on(shelf) <= @library.shelves[shelf].width
  }
}

fn Staff.do_row(edit self, row: Row) {
  if @previous is some(filled) and filled.to != row.to {
    while not @left_alone.has(row.to)
        and @next_book(filled.to) is some(book)
        and @can_shelve(filled, book)
        and (if @ahead > 0 { book.run < row.first } else { book.run > row.last }) {
      @bring_next(filled.to)
    }

    @put_back(row.to)
    @owed = @measure(filled)
    for passed in min(filled.to, row.to) + 1..max(filled.to, row.to) {
      @note(passed, @length_on(passed))
    }
  }

  // They stop at the whole volume that's nearest to the mark.
  while @next_book(row.to) is some(book)
      and @can_shelve(row, book)
      and 2 * @shortfall(row) > book.thickness {
    @bring_next(row.to)
  }

  _ = @measure(row)
  @previous = row
}

fn Staff.can_shelve(self, row: Row, book: Book) -> Bool {
  row.allows(book.run) and @length_on(row.to) + book.thickness <= @library.shelves[row.to].width
}

fn Staff.shortfall(self, row: Row) -> Int { row.fill_to + @owed - @length_on(row.to) }

// Notes how far out the row's shelf is, or returns what's to be made up on the next.
fn Staff.measure(edit self, row: Row) -> Int {
  short = @shortfall(row)
  to_make_up = if @is_told_to_make_up and short.abs() < @thickest { short } else { 0 }
  @note(row.to, (short - to_make_up).abs())
  to_make_up
}

fn Staff.note(edit self, shelf: Int, difference: Int) {
  @notes[shelf] = difference
  if difference > @limit { @stop() }
}

fn Staff.check(edit self, first: Int, last: Int, expected: Int, tolerance: Int) {
  loads = @loads()
  measured = loads[first..last + 1].sum()
  noted = @notes.map((shelf, amount) => if first <= shelf <= last { 0 } else { amount }).sum()
  is_passed = (measured - expected).abs() + noted <= tolerance
  @visits.push(Visit { cartload: @cartload, measured, noted, is_passed, loads })
  if not is_passed { @stop() }
}

fn Staff.inspect(edit self, first: Int, last: Int) {
  for shelf in first..=last {
    @inspected.push(shelf)
    if not @shelves[shelf].is_empty() { @reported.push(shelf) }
  }
}

fn Staff.stop(edit self) { @stopped_in = @stopped_in else @cartload }

// The old shelf of the book that's to go on `to` next, within the stretch.
fn Staff.source(self, to: Int) -> Int? {
  if not @is_told_to_keep_order and @cart.first() is some((from, _)) { return from }
  var shelf = to
  while shelf != @finish {
    shelf += @ahead
    if not @shelves[shelf].is_empty() or @on_cart(shelf) is not none { return shelf }
  }

  none
}

fn Staff.next_book(self, to: Int) -> Book? {
  from = try @source(to)
  if @on_cart(from) is some(at) { return @cart[at].1 }
  @shelves[from][@near_end(from)]
}

fn Staff.on_cart(self, from: Int) -> Size? { @cart.find_where(((shelf, _)) => shelf == from) }

fn Staff.near_end(self, shelf: Int) -> Int {
  if @ahead > 0 { 0 } else { @shelves[shelf].size - 1 }
}

fn Staff.lift(edit self, shelf: Int) -> Book { @shelves[shelf].remove(@near_end(shelf)) }

// Shelves one book, and checks the rules that a move must keep.
fn Staff.bring_next(edit self, to: Int) {
  from = @source(to) else panic("there are books to bring")
  book = if @on_cart(from) is some(at) { @cart.remove(at).1 } else { @lift(from) }
  @shelves[to].insert(if @ahead > 0 { @shelves[to].size } else { 0 }, book)
  @brought.push((from, book))

  shelf = @library.shelves[to]
  expect @library.runs[book.run].height <= shelf.clearance
  expect @length_on(to) <= shelf.width and not shelf.is_closed
}

fn Staff.runs_named(self, cell: [Str]) -> (Int, Int) {
  match cell {
    ["any"] => (0, @library.runs.size - 1)
    [only] => (@run_named(only), @run_named(only))
    [first, "to", last] => (@run_named(first), @run_named(last))
    else => panic("not a range of runs")
  }
}

fn Staff.shelf_named(self, name: Str) -> Int {
  @library.shelves.find_where(shelf => shelf.name == name) else panic("no such shelf")
}

fn Staff.run_named(self, name: Str) -> Int {
  @library.runs.find_where(run => run.name == name) else panic("no such run")
}

fn number(word: Str) -> Int { word.replace(",", "").to_int() else panic("not a number") }

fn number_after(text: Str, lead: Str) -> Int {
  rest = text.cut_text(lead).1 else panic("the words are missing")
  number(rest.words().list()[0])
}

// Returns the survey with `count` mistakes of up to `most` each. A mistake may be a whole holding,
// or books on a shelf that was listed as empty.
pub fn mismeasured(library: Library, seed: u64, count: Int, most: Int) -> List<Holding> {
  var rng = random.new(~seed), real = copy library.survey
  for _ in 0..count {
    shelf = rng.below(library.shelves.size)
    error = 1 + rng.below(most)
    first = real.count(holding => holding.shelf < shelf)
    end = real.count(holding => holding.shelf <= shelf)
    free = library.shelves[shelf].width - real[first..end].sum(holding => holding.length)
    if first == end {
      run = real.get(first - rng.below(2))?.run else continue
      real.insert(first, Holding { shelf, run, length: min(error, free) })
      continue
    }

    at = first + rng.below(end - first)
    length = real[at].length + if rng.below(2) == 0 { min(error, free) } else { -error }
    if length > 0 { real[at].length = length } else { real.remove(at) }
  }

  real
}
