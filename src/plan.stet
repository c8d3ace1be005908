// Puts the steps of planning together.
import ./carts { Cartload }
import ./layout
import ./library { Holding, Library, NonNegative, Shelf, length_on_shelf }
import ./moves
import ./spacing

pub data Plan {
  library: Library,
  spaces: List<Int>,      // The shelving that each run gets, for its books and its room.
  layout: List<Holding>,  // Where the books end up.
  cartloads: List<Cartload>,
}

pub fn Plan.new(take library: Library) -> Plan {
  spaces = spacing.allot(library.shelves, library.runs)
  holdings = layout.spread(library, spaces)
  cartloads = schedule(library, holdings)
  Plan { library, spaces, layout: holdings, cartloads }
}

// Returns the cartloads that take the books from where they were surveyed to `holdings`.
fn schedule(library: Library, holdings: [Holding]) -> List<Cartload> {
  proved require every shelf in 0..library.shelves.size {
    length_on_shelf(holdings, shelf) <= library.shelves[shelf].usable()
  }

  claim is_shift(
    shelf_loads(library.survey, library.shelves.size),
    result,
    shelf_loads(holdings, library.shelves.size),
  )

  // Staff are never sent to a closed shelf, or to one that can't take what they bring.
  claim every move in result.flat_map(cartload => cartload.moves) {
    move.to < library.shelves.size and can_hold(library.shelves[move.to], move.fills_to)
  }

  before = shelf_loads(library.survey, library.shelves.size)
  target = shelf_loads(holdings, library.shelves.size)
  capacity = library.config.get(:cart_mm)
  carts.load(moves.sequence(before, target, capacity), capacity)
}

spec fn is_shift(before: [Int], cartloads: [Cartload], target: [Int]) -> Bool {
  all_moves = cartloads.flat_map(cartload => cartload.moves)
  moves.are_sound(before, all_moves, target) and moves.loads_after(before, all_moves) == target
}

spec fn can_hold(shelf: Shelf, load: Int) -> Bool {
  not shelf.is_closed and load + shelf.margin <= shelf.width
}

pub data NoSuchCartload { number: Int, count: Size }

// Returns the length of books on each shelf once `count` cartloads are done.
pub fn Plan.loads_after(self, count: NonNegative) -> List<Int> {
  if count > @cartloads.size {
    fail NoSuchCartload { number: count, count: @cartloads.size }
  }

  var loads = shelf_loads(@library.survey, @library.shelves.size)
  for cartload in @cartloads[..count] { cartload.apply(edit loads) }
  loads
}

// Returns where the books are once `count` cartloads are done.
pub fn Plan.holdings_after(self, count: NonNegative) -> List<Holding> {
  runs = @library.runs
  var holdings = List<Holding>(), run = 0, shelved = 0
  for shelf, load in @loads_after(count) {
    var left = load
    while left > 0 {
      length = min(left, runs[run].length - shelved)
      holdings.push(Holding { shelf, run, length })
      left -= length
      shelved += length
      if shelved == runs[run].length {
        run += 1
        shelved = 0
      }
    }
  }

  holdings
}

fn shelf_loads(holdings: [Holding], shelf_count: Size) -> List<Int> {
  claim result.size == shelf_count
  claim every shelf in 0..shelf_count { result[shelf] == length_on_shelf(holdings, shelf) }

  var loads = List.filled(shelf_count, 0)
  for holding in holdings { loads[holding.shelf] += holding.length }
  loads
}

// Where a run ends up. `offset` is the length of other books before it on its first shelf.
pub data Place { first_shelf: Size, offset: Int, last_shelf: Size }

// Returns a place for each run.
pub fn Plan.places(self) -> List<Place> {
  var places = List<Place>(), offset = 0
  for index, Holding { shelf, run, length } in @layout {
    if index > 0 and @layout[index - 1].shelf != shelf { offset = 0 }
    if run == places.size {
      places.push(Place { first_shelf: shelf, offset, last_shelf: shelf })
    }

    places[run].last_shelf = shelf
    offset += length
  }

  places
}
