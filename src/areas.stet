// Plans around the runs that are kept. Neighboring runs that aren't kept form an area, which is
// shared out and spread as if it were a whole library. `kept` says of each run whether it's kept.
import ./layout
import ./library { Holding }
import ./occupancy { Occupancy }
import ./spacing

// The runs `first..end`.
pub data Area { first: Size, end: Size }

pub fn areas_of(kept: [Bool]) -> List<Area> {
  var areas = List<Area>(), first = 0
  for run, is_kept in kept {
    if is_kept {
      first = run + 1
    } else if run + 1 == kept.size or kept[run + 1] {
      areas.push(Area { first, end: run + 1 })
    }
  }

  areas
}

// The area that `run` is in.
pub fn around(kept: [Bool], run: Size) -> Area {
  var first = run
  while first > 0 and not kept[first - 1] { first -= 1 }
  Area { first, end: end_of_area(kept, run) }
}

pub fn can_fit(stacks: Occupancy, kept: [Bool]) -> Bool {
  for Area { first, end } in areas_of(kept) {
    if not spacing.can_fit(stacks.shelves_for(first, end), stacks.library.runs[first..end]) {
      return false
    }
  }

  true
}

// Returns how much shelving each run gets, for its books and its room together.
pub fn allot(stacks: Occupancy, kept: [Bool]) -> List<Int> {
  runs = stacks.library.runs
  var spaces = List<Int>()
  while spaces.size < runs.size {
    first = spaces.size
    if kept[first] {
      spaces.push(runs[first].length + stacks.own_room(first))
    } else {
      end = end_of_area(kept, first)
      spaces.append(spacing.allot(stacks.shelves_for(first, end), runs[first..end]))
    }
  }

  spaces
}

// Returns where the books end up.
pub fn spread(stacks: Occupancy, kept: [Bool], spaces: [Int]) -> List<Holding> {
  runs = stacks.library.runs
  var holdings = List<Holding>(), first = 0
  while first < runs.size {
    if kept[first] {
      holdings.extend(stacks.holdings(first, first + 1))
      first += 1
    } else {
      end = end_of_area(kept, first)
      holdings.append(spread_area(stacks, first, end, spaces[first..end]))
      first = end
    }
  }

  holdings
}

fn spread_area(stacks: Occupancy, first: Size, end: Size, spaces: [Int]) -> List<Holding> {
  runs = stacks.library.runs[first..end]
  first_shelf = stacks.first_shelf_for(first)
  layout.spread(stacks.shelves_for(first, end), runs, stacks.holdings(first, end), spaces)
    .map(holding => Holding {
      ..holding,
      shelf: first_shelf + holding.shelf,
      run: first + holding.run,
    })
}

// The shelving in areas that no run gets, because it's too low for those that pass it.
pub fn unused(stacks: Occupancy, kept: [Bool], spaces: [Int]) -> Int {
  areas_of(kept).sum(area => {
    stacks.shelves_for(area.first, area.end).sum(shelf => shelf.usable())
      - spaces[area.first..area.end].sum()
  })
}

fn end_of_area(kept: [Bool], first: Size) -> Size {
  var end = first
  while end < kept.size and not kept[end] { end += 1 }
  end
}
