// Moves books between the shelves of one stretch, by way of a cart.
import ./sheet { Row, Rules, Stretch }
import ./stacks { Book, Stacks }

// A book, and the shelf that it was taken from.
pub data Lifted { book: Book, from: Int }

// The books are in the order of loading.
pub type Cart { rules: Rules, pub readonly stretch: Stretch, books: List<Lifted> }

pub fn Cart.new(rules: Rules, stretch: Stretch) -> Cart { Cart { rules, stretch, books: [] } }

pub fn Cart.length(self) -> Int { @books.sum(lifted => lifted.book.thickness) }

pub fn Cart.load(edit self, row: Row, edit stacks: Stacks) {
  var shelf = if @rules.is_told_to_load_strays { row.to + @stretch.ahead } else { row.from }
  var wanted = row.length
  while shelf != row.from + @stretch.ahead {
    if stacks.shelves[shelf].is_empty() {
      shelf += @stretch.ahead
    } else {
      if stacks.shelves[shelf][@near_end(shelf, stacks)].thickness > wanted { return }
      book = @lift(shelf, edit stacks)
      wanted -= book.thickness
      @books.push(Lifted { book, from: shelf })
    }
  }
}

// Returns what's on the cart to its old shelves, as far as `last`.
pub fn Cart.put_back(edit self, last: Int, edit stacks: Stacks) {
  for at in reverse 0..@books.size {
    if (@books[at].from - last) * @stretch.ahead > 0 { continue }
    Lifted { book, from: shelf } = @books.remove(at)
    expect stacks.has_room(shelf, book)
    edit books = stacks.shelves[shelf]
    books.insert(if @stretch.ahead > 0 { 0 } else { books.size }, book)
  }
}

pub fn Cart.next_book(self, to: Int, stacks: Stacks) -> Book? {
  from = try @source(to, stacks)
  if @find(from) is some(at) { return @books[at].book }
  stacks.shelves[from][@near_end(from, stacks)]
}

// Shelves the next book, and checks the rules that a move must keep.
pub fn Cart.bring_next(edit self, to: Int, edit stacks: Stacks) -> Lifted {
  from = @source(to, stacks) else panic("there are books to bring")
  book = if @find(from) is some(at) { @books.remove(at).book } else { @lift(from, edit stacks) }
  shelf = stacks.library.shelves[to]
  expect stacks.library.runs[book.run].height <= shelf.clearance
  expect stacks.has_room(to, book) and not shelf.is_closed

  edit books = stacks.shelves[to]
  books.insert(if @stretch.ahead > 0 { books.size } else { 0 }, book)
  Lifted { book, from }
}

// The old shelf of the book that's to go on `to` next, within the stretch.
fn Cart.source(self, to: Int, stacks: Stacks) -> Int? {
  if not @rules.is_told_to_keep_order and @books.first() is some(first) { return first.from }
  var shelf = to
  while shelf != @stretch.finish {
    shelf += @stretch.ahead
    if not stacks.shelves[shelf].is_empty() or @find(shelf) is not none { return shelf }
  }

  none
}

fn Cart.find(self, from: Int) -> Size? { @books.find_where(lifted => lifted.from == from) }

fn Cart.near_end(self, shelf: Int, stacks: Stacks) -> Int {
  if @stretch.ahead > 0 { 0 } else { stacks.shelves[shelf].size - 1 }
}

fn Cart.lift(self, shelf: Int, edit stacks: Stacks) -> Book {
  at = @near_end(shelf, stacks)
  stacks.shelves[shelf].remove(at)
}
