// A slow, plain model of kept runs, written from the owner's words. It works on the survey's rows.
import ./library { Holding, Library, Shelf }
import ./spacing

fn on_shelf(stacks: Library, shelf: Int) -> List<Holding> {
  stacks.survey.filter(holding => holding.shelf == shelf)
}

fn first_shelf(stacks: Library, run: Int) -> Int {
  stacks.survey.first_where(holding => holding.run == run)?.shelf else panic("not surveyed")
}

fn last_shelf(stacks: Library, run: Int) -> Int {
  stacks.survey.last_where(holding => holding.run == run)?.shelf else panic("not surveyed")
}

// The holding's share of what's free on its shelf.
fn share(stacks: Library, holding: Holding) -> Int {
  neighbors = on_shelf(stacks, holding.shelf)
  load = neighbors.sum(other => other.length)
  free = max(stacks.shelves[holding.shelf].usable() - load, 0)
  before = neighbors.filter(other => other.run < holding.run).sum(other => other.length)
  free * (before + holding.length) / load - free * before / load
}

pub fn own_room(stacks: Library, run: Int) -> Int {
  var room = 0
  for shelf in first_shelf(stacks, run)..=last_shelf(stacks, run) {
    if stacks.shelves[shelf].clearance < stacks.runs[run].height { continue }
    room += match on_shelf(stacks, shelf).first_where(holding => holding.run == run) {
      some(holding) => share(stacks, holding)
      none => stacks.shelves[shelf].usable()
    }
  }

  room
}

// How much of each of the library's shelves belongs to the area of the runs `first..end`.
pub fn shelving(stacks: Library, first: Int, end: Int) -> List<Int> {
  List.filled_by(stacks.shelves.size, shelf => {
    holdings = on_shelf(stacks, shelf)
    own = holdings.filter(holding => first <= holding.run < end)
    is_between = (first == 0 or last_shelf(stacks, first - 1) < shelf)
      and (end == stacks.runs.size or shelf < first_shelf(stacks, end))
    if is_between or stacks.shelves[shelf].is_closed {
      Int(stacks.shelves[shelf].usable())
    } else {
      own.sum(holding => holding.length + share(stacks, holding))
    }
  })
}

// The first run and the end of each area.
fn areas(kept: [Bool]) -> List<(Int, Int)> {
  var found = List<(Int, Int)>(), first = 0
  for chunk in kept.chunks_by(is_kept => is_kept) {
    if not chunk[0] { found.push((first, first + chunk.size)) }
    first += chunk.size
  }

  found
}

// The room of each run in the area, or none if it doesn't fit. spacing.tests checks the sharing.
pub fn share_out(stacks: Library, first: Int, end: Int) -> List<Int>? {
  var shelves = List<Shelf>()
  for at, width in shelving(stacks, first, end) {
    if width > 0 {
      shelves.push(Shelf { name: "S", width, clearance: stacks.shelves[at].clearance })
    }
  }

  spaces = spacing.allot(shelves, stacks.runs[first..end]) catch _ { return none }
  List.filled_by(end - first, at => spaces[at] - stacks.runs[first + at].length)
}

// The room of every run, or none if some area doesn't fit.
pub fn rooms(stacks: Library, kept: [Bool]) -> List<Int>? {
  var all = List.filled_by(kept.size, run => own_room(stacks, run))
  for (first, end) in areas(kept) {
    for at, room in try share_out(stacks, first, end) { all[first + at] = room }
  }

  all
}

pub fn needs(stacks: Library, years: Int) -> List<Int> {
  full_shift = rooms(stacks, stacks.runs.map(run => run.is_marked)) else panic("it fits")
  List.filled_by(full_shift.size, at => {
    run = stacks.runs[at]
    if run.is_marked or run.growth == 0 {
      0
    } else {
      run.growth * min(years, full_shift[at] / run.growth)
    }
  })
}

fn falls_short(stacks: Library, first: Int, end: Int, needed: [Int]) -> Bool {
  shares = share_out(stacks, first, end) else return true
  List.filled_by(end - first, at => shares[at] < needed[first + at]).has(true)
}

pub fn kept_runs(stacks: Library, years: Int) -> List<Bool> {
  needed = needs(stacks, years)
  var kept = List.filled_by(stacks.runs.size, run => {
    must_move = stacks.survey.any(holding => {
      shelf = stacks.shelves[holding.shelf]
      holding.run == run and (shelf.is_closed or shelf.clearance < stacks.runs[run].height)
    })

    stacks.runs[run].is_marked or not (own_room(stacks, run) < needed[run] or must_move)
  })

  while areas(kept).first_where(((first, end)) => falls_short(stacks, first, end, needed))
      is some((first, end)) {
    taken = [first - 1, end]
        .filter(run => 0 <= run < kept.size and not stacks.runs[run].is_marked)
        .min_by(run => (needed[run] - own_room(stacks, run), run))
      else panic("the full shift is enough")
    kept[taken] = false
  }

  kept
}
