// Puts the steps of planning together.
import ./layout
import ./library { Holding, Library }
import ./spacing

pub data Plan {
  library: Library,
  spaces: List<Int>,      // The shelving that each run gets, for its books and its room.
  layout: List<Holding>,  // Where the books end up.
}

pub fn Plan.new(take library: Library) -> Plan {
  spaces = spacing.allot(library.shelves, library.runs)
  holdings = layout.spread(library, spaces)
  Plan { library, spaces, layout: holdings }
}

// Where a run ends up. `offset` is the length of other books before it on its first shelf.
pub data Place { first_shelf: Size, offset: Int, last_shelf: Size }

// Returns a place for each run.
pub fn Plan.places(self) -> List<Place> {
  var places = List<Place>(), offset = 0
  for index, Holding { shelf, run, length } in @layout {
    if index > 0 and @layout[index - 1].shelf != shelf { offset = 0 }
    if run == places.size {
      places.push(Place { first_shelf: shelf, offset, last_shelf: shelf })
    }

    places[run].last_shelf = shelf
    offset += length
  }

  places
}
