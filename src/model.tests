// A slow, plain model of kept runs, written from the owner's words. It works on the survey's rows.
import ./library { Holding, Library, Shelf }
import ./spacing

fn on_shelf(library: Library, shelf: Int) -> List<Holding> {
  library.survey.filter(holding => holding.shelf == shelf)
}

fn first_shelf(library: Library, run: Int) -> Int {
  library.survey.first_where(holding => holding.run == run)?.shelf else panic("not surveyed")
}

fn last_shelf(library: Library, run: Int) -> Int {
  library.survey.last_where(holding => holding.run == run)?.shelf else panic("not surveyed")
}

// The holding's share of what's free on its shelf.
fn share(library: Library, holding: Holding) -> Int {
  neighbors = on_shelf(library, holding.shelf)
  load = neighbors.sum(other => other.length)
  free = max(library.shelves[holding.shelf].usable() - load, 0)
  before = neighbors.filter(other => other.run < holding.run).sum(other => other.length)
  free * (before + holding.length) / load - free * before / load
}

pub fn own_room(library: Library, run: Int) -> Int {
  var room = 0
  for shelf in first_shelf(library, run)..=last_shelf(library, run) {
    if library.shelves[shelf].clearance < library.runs[run].height { continue }
    room += match on_shelf(library, shelf).first_where(holding => holding.run == run) {
      some(holding) => share(library, holding)
      none => library.shelves[shelf].usable()
    }
  }

  room
}

// How much of each of the library's shelves belongs to the area of the runs `first..end`.
pub fn shelving(library: Library, first: Int, end: Int) -> List<Int> {
  List.filled_by(library.shelves.size, shelf => {
    holdings = on_shelf(library, shelf)
    own = holdings.filter(holding => first <= holding.run < end)
    is_between = (first == 0 or last_shelf(library, first - 1) < shelf)
      and (end == library.runs.size or shelf < first_shelf(library, end))
    if is_between or library.shelves[shelf].is_closed {
      Int(library.shelves[shelf].usable())
    } else {
      own.sum(holding => holding.length + share(library, holding))
    }
  })
}

// The first run and the end of each area.
fn areas(kept: [Bool]) -> List<(Int, Int)> {
  var found = List<(Int, Int)>(), first = 0
  for chunk in kept.chunks_by(is_kept => is_kept) {
    if not chunk[0] { found.push((first, first + chunk.size)) }
    first += chunk.size
  }

  found
}

// The room of each run in the area, or none if it doesn't fit. spacing.tests checks the sharing.
pub fn share_out(library: Library, first: Int, end: Int) -> List<Int>? {
  var shelves = List<Shelf>()
  for at, width in shelving(library, first, end) {
    if width > 0 {
      shelves.push(Shelf { name: "S", width, clearance: library.shelves[at].clearance })
    }
  }

  spaces = spacing.allot(shelves, library.runs[first..end]) catch _ { return none }
  List.filled_by(end - first, at => spaces[at] - library.runs[first + at].length)
}

// The room of every run, or none if some area doesn't fit.
pub fn rooms(library: Library, kept: [Bool]) -> List<Int>? {
  var all = List.filled_by(kept.size, run => own_room(library, run))
  for (first, end) in areas(kept) {
    for at, room in try share_out(library, first, end) { all[first + at] = room }
  }

  all
}

pub fn needs(library: Library, years: Int) -> List<Int> {
  full_shift = rooms(library, library.runs.map(run => run.is_marked)) else panic("it fits")
  List.filled_by(full_shift.size, at => {
    run = library.runs[at]
    if run.is_marked or run.growth == 0 {
      0
    } else {
      run.growth * min(years, full_shift[at] / run.growth)
    }
  })
}

fn falls_short(library: Library, first: Int, end: Int, needed: [Int]) -> Bool {
  shares = share_out(library, first, end) else return true
  List.filled_by(end - first, at => shares[at] < needed[first + at]).has(true)
}

fn must_move(library: Library, run: Int) -> Bool {
  library.survey.any(holding => {
    shelf = library.shelves[holding.shelf]
    holding.run == run and (shelf.is_closed or shelf.clearance < library.runs[run].height)
  })
}

fn may_count(library: Library, run: Int, shelf: Int) -> Bool {
  is_near = first_shelf(library, run) <= shelf <= last_shelf(library, run)
    or (run > 0 and shelf == last_shelf(library, run - 1))
    or (run + 1 < library.runs.size and shelf == first_shelf(library, run + 1))
  is_near and library.runs[run].height <= library.shelves[shelf].clearance
}

// `pipes[from][to]` is how much can pass. Returns the most that can get from the first to the last.
fn max_flow(take pipes: List<List<Int>>) -> Int {
  var total = 0
  loop {
    var paths: List<List<Int>> = [[0]], is_reached = List.filled(pipes.size, false), next = 0
    while next < paths.size {
      from = paths[next][paths[next].size - 1]
      for to in 1..pipes.size {
        if pipes[from][to] == 0 or is_reached[to] { continue }
        is_reached[to] = true
        paths.push(paths[next] + [to])
      }

      next += 1
    }

    path = paths.first_where(found => found.has(pipes.size - 1)) else return total
    steps = List.filled_by(path.size - 1, at => (path[at], path[at + 1]))
    amount = steps.map(((from, to)) => pipes[from][to]).min() else panic("a path has steps")
    total += amount
    for (from, to) in steps {
      pipes[from][to] -= amount
      pipes[to][from] += amount
    }
  }
}

// The free space flows from a source to the shelves, on to the runs that may count it, and then to
// a sink, as far as they need it.
fn can_divide(library: Library, needed: [Int]) -> Bool {
  first_run = 1 + library.shelves.size
  sink = first_run + library.runs.size
  var pipes = List.filled(sink + 1, List.filled(sink + 1, 0))
  for at, shelf in library.shelves {
    holdings = on_shelf(library, at)
    marked = holdings.filter(holding => library.runs[holding.run].is_marked)
    pipes[0][1 + at] = max(shelf.usable() - holdings.sum(holding => holding.length), 0)
      - marked.sum(holding => share(library, holding))
    for run, need in needed {
      if may_count(library, run, at) { pipes[1 + at][first_run + run] = need }
    }
  }

  for run, need in needed { pipes[first_run + run][sink] = need }
  max_flow(pipes) == needed.sum()
}

// A marked run needs nothing.
pub fn has_enough_room(library: Library, needed: [Int]) -> Bool {
  for run, need in needed {
    if must_move(library, run) or 2 * own_room(library, run) < need { return false }
  }

  can_divide(library, needed)
}

pub fn kept_runs(
  library: Library,
  years: Int,
  large_above: Int = 200,
  runs_per_neighbor: Int = 50,
) -> List<Bool> {
  needed = needs(library, years)
  if has_enough_room(library, needed) { return List.filled(library.runs.size, true) }
  var kept = List.filled_by(library.runs.size, run => {
    library.runs[run].is_marked
      or not (own_room(library, run) < needed[run] or must_move(library, run))
  })

  while areas(kept).first_where(((first, end)) => falls_short(library, first, end, needed))
      is some((first, end)) {
    taken = neighbor(library, first, end, needed) else panic("the full shift is enough")
    var count = 1
    for (from, to) in areas(kept) {
      if (to == taken or from == taken + 1) and to - from > large_above {
        count = max(count, (to - from) / runs_per_neighbor)
      }
    }

    for _ in 0..count {
      (from, to) = areas(kept).first_where(((_, stop)) => stop >= end) else panic("it's an area")
      if neighbor(library, from, to, needed) is some(run) { kept[run] = false }
    }
  }

  kept
}

fn neighbor(library: Library, first: Int, end: Int, needed: [Int]) -> Int? {
  [first - 1, end]
    .filter(run => 0 <= run < needed.size and not library.runs[run].is_marked)
    .min_by(run => (needed[run] - own_room(library, run), run))
}
