// Decides what each shelf holds when the shift is over.
import ./library { Holding, Library, is_in_order, length_of_run, length_on_shelf }

// Spreads each run evenly over its space, so that there's room on all of its shelves. The spaces
// have to fit the shelves, as those from `spacing.allot` do.
pub fn spread(library: Library, spaces: [Int]) -> List<Holding> {
  require spaces.size == library.runs.size
  require every run in 0..spaces.size { spaces[run] >= library.runs[run].length }
  claim is_in_order(result)
  claim every run in 0..library.runs.size { length_of_run(result, run) == library.runs[run].length }
  claim every shelf in 0..library.shelves.size {
    length_on_shelf(result, shelf) <= library.shelves[shelf].usable()
  }

  claim every holding in result { is_cleared(library, holding) }

  shelves = library.shelves
  var holdings = List<Holding>(), shelf = 0
  var allotted = 0  // How much of this shelf has been given out, as books or as room.
  for index, run in library.runs {
    invariant is_filled_up_to(library, holdings, shelf, allotted)
    invariant every holding in holdings { holding.run < index }
    invariant every other in 0..library.runs.size {
      length_of_run(holdings, other) == if other < index { library.runs[other].length } else { 0 }
    }

    var books: Int = run.length, space = spaces[index]
    while space > 0 {
      invariant 0 <= books <= space
      invariant is_filled_up_to(library, holdings, shelf, allotted)
      invariant every holding in holdings { holding.run <= index }
      invariant every other in 0..library.runs.size {
        length_of_run(holdings, other)
          == if other < index {
            library.runs[other].length
          } else if other == index {
            run.length - books
          } else {
            0
          }
      }

      slot = min(shelves[shelf].usable() - allotted, space)
      if slot == 0 or shelves[shelf].clearance < run.height {
        shelf += 1
        allotted = 0
        continue
      }

      length = portion(books, space, slot)
      if length > 0 { holdings.push(Holding { shelf, run: index, length }) }
      books -= length
      space -= slot
      allotted += slot
    }
  }

  holdings
}

spec fn is_cleared(library: Library, holding: Holding) -> Bool {
  holding.shelf < library.shelves.size
    and holding.run < library.runs.size
    and library.runs[holding.run].height <= library.shelves[holding.shelf].clearance
}

// The holdings are sound so far, and reach no further than `allotted` along the shelf `current`.
spec fn is_filled_up_to(
  library: Library,
  holdings: [Holding],
  current: Int,
  allotted: Int,
) -> Bool {
  is_in_order(holdings)
    and every holding in holdings { holding.shelf <= current and is_cleared(library, holding) }
    and every shelf in 0..library.shelves.size {
      length_on_shelf(holdings, shelf) <= library.shelves[shelf].usable()
        and (shelf != current or length_on_shelf(holdings, shelf) <= allotted)
        and (shelf <= current or length_on_shelf(holdings, shelf) == 0)
    }
}

// With `books` left to spread over `space`, returns how much goes in the next `slot` of that space.
fn portion(books: Int, space: Int, slot: Int) -> Int {
  require 0 <= books <= space, 0 < slot <= space
  claim 0 <= result <= min(books, slot)

  // What's left still fits.
  claim books - result <= space - slot

  books.mul_div(slot, space, :ceiling) else panic("a share is within the whole")
}
