// A slow, plain model of kept runs, written from the owner's words. It works on the survey's rows.
import ./library { Holding, Library, Shelf }

fn on_shelf(stacks: Library, shelf: Int) -> List<Holding> {
  stacks.survey.filter(holding => holding.shelf == shelf)
}

fn first_shelf(stacks: Library, run: Int) -> Int {
  stacks.survey.first_where(holding => holding.run == run)?.shelf else panic("not surveyed")
}

fn last_shelf(stacks: Library, run: Int) -> Int {
  stacks.survey.last_where(holding => holding.run == run)?.shelf else panic("not surveyed")
}

// The holding's share of what's free on its shelf.
fn share(stacks: Library, holding: Holding) -> Int {
  neighbors = on_shelf(stacks, holding.shelf)
  load = neighbors.sum(other => other.length)
  free = max(stacks.shelves[holding.shelf].usable() - load, 0)
  before = neighbors.filter(other => other.run < holding.run).sum(other => other.length)
  free * (before + holding.length) / load - free * before / load
}

pub fn own_room(stacks: Library, run: Int) -> Int {
  var room = 0
  for shelf in first_shelf(stacks, run)..=last_shelf(stacks, run) {
    if stacks.shelves[shelf].clearance < stacks.runs[run].height { continue }
    room += match on_shelf(stacks, shelf).first_where(holding => holding.run == run) {
      some(holding) => share(stacks, holding)
      none => stacks.shelves[shelf].usable()
    }
  }

  room
}

// How much of each of the library's shelves belongs to the area of the runs `first..end`.
pub fn shelving(stacks: Library, first: Int, end: Int) -> List<Int> {
  List.filled_by(stacks.shelves.size, shelf => {
    holdings = on_shelf(stacks, shelf)
    own = holdings.filter(holding => first <= holding.run < end)
    is_between = (first == 0 or last_shelf(stacks, first - 1) < shelf)
      and (end == stacks.runs.size or shelf < first_shelf(stacks, end))
    if is_between or stacks.shelves[shelf].is_closed {
      Int(stacks.shelves[shelf].usable())
    } else {
      own.sum(holding => holding.length + share(stacks, holding))
    }
  })
}
