// The books that are really on the shelves, which needn't be as the survey says.
import random
import ../library { Holding, Library }

// Books are numbered in shelf order.
pub data Book { number: Int, run: Int, thickness: Int }

pub data Stacks { library: Library, shelves: List<List<Book>>, book_count: Int, thickest: Int }

// The books take their thicknesses in turn, but each holding ends with one that makes up its
// length.
pub fn Stacks.new(library: Library, real: [Holding], thicknesses: [Int] = [1]) -> Stacks {
  var shelves = List.filled(library.shelves.size, List<Book>()), count = 0
  for holding in real {
    var left: Int = holding.length
    while left > 0 {
      thickness = min(thicknesses[count % thicknesses.size], left)
      shelves[holding.shelf].push(Book { number: count, run: holding.run, thickness })
      left -= thickness
      count += 1
    }
  }

  thickest = thicknesses.max() else panic("books have a thickness")
  Stacks { library, book_count: count, thickest, shelves }
}

pub fn Stacks.loads(self) -> List<Int> { List.filled_by(@shelves.size, at => @length_on(at)) }

pub fn Stacks.length_on(self, shelf: Int) -> Int { @shelves[shelf].sum(book => book.thickness) }

// Every book is on a shelf, once, and in its place in the order.
pub fn Stacks.is_in_order(self) -> Bool {
  var next = 0
  for books in @shelves {
    for book in books {
      if book.number != next { return false }
      next += 1
    }
  }

  next == @book_count
}

pub fn Stacks.has_room(self, shelf: Int, book: Book) -> Bool {
  @length_on(shelf) + book.thickness <= @library.shelves[shelf].width
}

// Returns the survey with `count` mistakes of up to `most` each. A mistake may be a whole holding,
// or books on a shelf that was listed as empty.
pub fn mismeasured(library: Library, seed: u64, count: Int, most: Int) -> List<Holding> {
  var rng = random.new(~seed), real = copy library.survey
  for _ in 0..count {
    shelf = rng.below(library.shelves.size)
    error = 1 + rng.below(most)
    first = real.count(holding => holding.shelf < shelf)
    end = real.count(holding => holding.shelf <= shelf)
    free = library.shelves[shelf].width - real[first..end].sum(holding => holding.length)
    if first == end {
      run = real.get(first - rng.below(2))?.run else continue
      real.insert(first, Holding { shelf, run, length: min(error, free) })
      continue
    }

    at = first + rng.below(end - first)
    length = real[at].length + if rng.below(2) == 0 { min(error, free) } else { -error }
    if length > 0 { real[at].length = length } else { real.remove(at) }
  }

  real
}
