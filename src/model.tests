// A slow, plain model of kept runs, written from the owner's words. It works on the survey's rows.
import ./library { Holding, Library, Shelf }
import ./spacing

fn on_shelf(stacks: Library, shelf: Int) -> List<Holding> {
  stacks.survey.filter(holding => holding.shelf == shelf)
}

fn first_shelf(stacks: Library, run: Int) -> Int {
  stacks.survey.first_where(holding => holding.run == run)?.shelf else panic("not surveyed")
}

fn last_shelf(stacks: Library, run: Int) -> Int {
  stacks.survey.last_where(holding => holding.run == run)?.shelf else panic("not surveyed")
}

// The holding's share of what's free on its shelf.
fn share(stacks: Library, holding: Holding) -> Int {
  neighbors = on_shelf(stacks, holding.shelf)
  load = neighbors.sum(other => other.length)
  free = max(stacks.shelves[holding.shelf].usable() - load, 0)
  before = neighbors.filter(other => other.run < holding.run).sum(other => other.length)
  free * (before + holding.length) / load - free * before / load
}

pub fn own_room(stacks: Library, run: Int) -> Int {
  var room = 0
  for shelf in first_shelf(stacks, run)..=last_shelf(stacks, run) {
    if stacks.shelves[shelf].clearance < stacks.runs[run].height { continue }
    room += match on_shelf(stacks, shelf).first_where(holding => holding.run == run) {
      some(holding) => share(stacks, holding)
      none => stacks.shelves[shelf].usable()
    }
  }

  room
}

// How much of each of the library's shelves belongs to the area of the runs `first..end`.
pub fn shelving(stacks: Library, first: Int, end: Int) -> List<Int> {
  List.filled_by(stacks.shelves.size, shelf => {
    holdings = on_shelf(stacks, shelf)
    own = holdings.filter(holding => first <= holding.run < end)
    is_between = (first == 0 or last_shelf(stacks, first - 1) < shelf)
      and (end == stacks.runs.size or shelf < first_shelf(stacks, end))
    if is_between or stacks.shelves[shelf].is_closed {
      Int(stacks.shelves[shelf].usable())
    } else {
      own.sum(holding => holding.length + share(stacks, holding))
    }
  })
}

// The first run and the end of each area.
fn areas(kept: [Bool]) -> List<(Int, Int)> {
  var found = List<(Int, Int)>(), first = 0
  for chunk in kept.chunks_by(is_kept => is_kept) {
    if not chunk[0] { found.push((first, first + chunk.size)) }
    first += chunk.size
  }

  found
}

// The room of each run in the area, or none if it doesn't fit. spacing.tests checks the sharing.
pub fn share_out(stacks: Library, first: Int, end: Int) -> List<Int>? {
  var shelves = List<Shelf>()
  for at, width in shelving(stacks, first, end) {
    if width > 0 {
      shelves.push(Shelf { name: "S", width, clearance: stacks.shelves[at].clearance })
    }
  }

  spaces = spacing.allot(shelves, stacks.runs[first..end]) catch _ { return none }
  List.filled_by(end - first, at => spaces[at] - stacks.runs[first + at].length)
}

// The room of every run, or none if some area doesn't fit.
pub fn rooms(stacks: Library, kept: [Bool]) -> List<Int>? {
  var all = List.filled_by(kept.size, run => own_room(stacks, run))
  for (first, end) in areas(kept) {
    for at, room in try share_out(stacks, first, end) { all[first + at] = room }
  }

  all
}

pub fn needs(stacks: Library, years: Int) -> List<Int> {
  full_shift = rooms(stacks, stacks.runs.map(run => run.is_marked)) else panic("it fits")
  List.filled_by(full_shift.size, at => {
    run = stacks.runs[at]
    if run.is_marked or run.growth == 0 {
      0
    } else {
      run.growth * min(years, full_shift[at] / run.growth)
    }
  })
}

fn falls_short(stacks: Library, first: Int, end: Int, needed: [Int]) -> Bool {
  shares = share_out(stacks, first, end) else return true
  List.filled_by(end - first, at => shares[at] < needed[first + at]).has(true)
}

fn must_move(stacks: Library, run: Int) -> Bool {
  stacks.survey.any(holding => {
    shelf = stacks.shelves[holding.shelf]
    holding.run == run and (shelf.is_closed or shelf.clearance < stacks.runs[run].height)
  })
}

fn may_count(stacks: Library, run: Int, shelf: Int) -> Bool {
  is_near = first_shelf(stacks, run) <= shelf <= last_shelf(stacks, run)
    or (run > 0 and shelf == last_shelf(stacks, run - 1))
    or (run + 1 < stacks.runs.size and shelf == first_shelf(stacks, run + 1))
  is_near and stacks.runs[run].height <= stacks.shelves[shelf].clearance
}

// `pipes[from][to]` is how much can pass. Returns the most that can get from the first to the last.
fn max_flow(take pipes: List<List<Int>>) -> Int {
  var total = 0
  loop {
    var paths: List<List<Int>> = [[0]], is_reached = List.filled(pipes.size, false), next = 0
    while next < paths.size {
      from = paths[next][paths[next].size - 1]
      for to in 1..pipes.size {
        if pipes[from][to] == 0 or is_reached[to] { continue }
        is_reached[to] = true
        paths.push(paths[next] + [to])
      }

      next += 1
    }

    path = paths.first_where(found => found.has(pipes.size - 1)) else return total
    steps = List.filled_by(path.size - 1, at => (path[at], path[at + 1]))
    amount = steps.map(((from, to)) => pipes[from][to]).min() else panic("a path has steps")
    total += amount
    for (from, to) in steps {
      pipes[from][to] -= amount
      pipes[to][from] += amount
    }
  }
}

// The free space flows from a source to the shelves, on to the runs that may count it, and then to
// a sink, as far as they need it.
fn can_divide(stacks: Library, needed: [Int]) -> Bool {
  first_run = 1 + stacks.shelves.size
  sink = first_run + stacks.runs.size
  var pipes = List.filled(sink + 1, List.filled(sink + 1, 0))
  for at, shelf in stacks.shelves {
    holdings = on_shelf(stacks, at)
    marked = holdings.filter(holding => stacks.runs[holding.run].is_marked)
    pipes[0][1 + at] = max(shelf.usable() - holdings.sum(holding => holding.length), 0)
      - marked.sum(holding => share(stacks, holding))
    for run, need in needed {
      if may_count(stacks, run, at) { pipes[1 + at][first_run + run] = need }
    }
  }

  for run, need in needed { pipes[first_run + run][sink] = need }
  max_flow(pipes) == needed.sum()
}

// A marked run needs nothing.
pub fn has_enough_room(stacks: Library, needed: [Int]) -> Bool {
  for run, need in needed {
    if must_move(stacks, run) or 2 * own_room(stacks, run) < need { return false }
  }

  can_divide(stacks, needed)
}

pub fn kept_runs(
  stacks: Library,
  years: Int,
  large_above: Int = 200,
  runs_per_neighbor: Int = 50,
) -> List<Bool> {
  needed = needs(stacks, years)
  if has_enough_room(stacks, needed) { return List.filled(stacks.runs.size, true) }
  var kept = List.filled_by(stacks.runs.size, run => {
    stacks.runs[run].is_marked
      or not (own_room(stacks, run) < needed[run] or must_move(stacks, run))
  })

  while areas(kept).first_where(((first, end)) => falls_short(stacks, first, end, needed))
      is some((first, end)) {
    taken = neighbor(stacks, first, end, needed) else panic("the full shift is enough")
    var count = 1
    for (from, to) in areas(kept) {
      if (to == taken or from == taken + 1) and to - from > large_above {
        count = max(count, (to - from) / runs_per_neighbor)
      }
    }

    for _ in 0..count {
      (from, to) = areas(kept).first_where(((_, stop)) => stop >= end) else panic("it's an area")
      if neighbor(stacks, from, to, needed) is some(run) { kept[run] = false }
    }
  }

  kept
}

fn neighbor(stacks: Library, first: Int, end: Int, needed: [Int]) -> Int? {
  [first - 1, end]
    .filter(run => 0 <= run < needed.size and not stacks.runs[run].is_marked)
    .min_by(run => (needed[run] - own_room(stacks, run), run))
}
