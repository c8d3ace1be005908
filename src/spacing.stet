// Shares the spare shelving among the runs.
//
// Every run's room rises at the pace of its growth, so all have the same years of room. When some
// run is hemmed in, by low shelves or by the end of the stacks, it stops and the rest go on. So the
// run that will fill up first lasts as long as it can, and then the next, and so on.
import ./library { Run, Shelf }
import ./track { Span, Track }

// `short` of this run is left without a shelf, even with everything before it packed tight.
pub data DoesNotFit { run: Run, short: Int }

// The runs `first..end`, which compete for `window` with each other and with no other run.
type Group { first: Size, end: Size, window: Span }

// Returns how much shelving each run gets, for its books and its room together.
pub fn allot(shelves: [Shelf], runs: [Run]) -> List<Int> {
  line = Track(shelves)
  check_fits(line, runs)

  var spaces = runs.map(run => Int(run.length))
  var groups = split(line, Group { first: 0, end: runs.size, window: line.whole }, runs, spaces)
  while groups.pop() is some(group) {
    Group { first, end, window } = group
    if end - first == 1 {
      spaces[first] = line.capacity(window, runs[first].height)
    } else {
      grow(line, window, runs[first..end], edit spaces[first..end])
      groups.append(split(line, group, runs[first..end], spaces[first..end]))
    }
  }

  spaces
}

fn check_fits(line: Track, runs: [Run]) {
  var free = line.whole
  for run in runs {
    span = line.first_fit(free, run.height, run.length)
      else fail DoesNotFit { run, short: run.length - line.capacity(free, run.height) }
    free.start = span.end
  }
}

// Raises the spaces together until at least one run is hemmed in.
fn grow(line: Track, window: Span, runs: [Run], edit spaces: [Int]) {
  // Shelving that no growing run can reach is shared by length, so it still eases a jam.
  is_growing = runs.any(run => run.growth > 0)
  weights = runs.map(run => if is_growing { Int(run.growth) } else { Int(run.length) })

  var level = 0, too_high = window.length() - runs.sum(run => run.length) + 1
  while too_high - level > 1 {
    middle = level + (too_high - level) / 2
    if pack_early(line, window, runs, spaces_at(middle, weights, runs, spaces)) is none {
      too_high = middle
    } else {
      level = middle
    }
  }

  // The next level is at most a millimeter more for each run, and doesn't fit as a whole. Giving it
  // to those that can take it leaves the others with no slack at all, so `split` can set them
  // apart.
  reached = spaces_at(level, weights, runs, spaces)
  wanted = spaces_at(too_high, weights, runs, spaces)
  latest = pack_late(line, window, runs, reached) else panic("the level that was reached fits")
  var start = window.start
  for index, run in runs {
    free = Span { start, end: latest[index].end }
    spaces[index] = if line.first_fit(free, run.height, wanted[index]) is none {
      reached[index]
    } else {
      wanted[index]
    }

    span = line.first_fit(free, run.height, spaces[index])
      else panic("earlier runs leave this one its space")
    start = span.end
  }
}

// At `level`, the run with the greatest weight has that much room, and the others have theirs in
// proportion. None gives back what it has.
fn spaces_at(level: Int, weights: [Int], runs: [Run], spaces: [Int]) -> List<Int> {
  greatest = weights.max() else panic("a group has runs")
  List.filled_by(runs.size, index => {
    room = level.mul_div(weights[index], greatest, :floor) else panic("a share is within the level")
    max(spaces[index], runs[index].length + room)
  })
}

// Divides a group wherever two neighbors can't get in each other's way. `runs` and `spaces` are the
// group's own.
fn split(line: Track, group: Group, runs: [Run], spaces: [Int]) -> List<Group> {
  earliest = pack_early(line, group.window, runs, spaces) else panic("a group fits its window")
  latest = pack_late(line, group.window, runs, spaces) else panic("a group fits its window")
  var groups = List<Group>(), first = 0
  for end in 1..=runs.size {
    if end < runs.size and latest[end - 1].end > earliest[end].start { continue }
    window = Span { start: earliest[first].start, end: latest[end - 1].end }
    groups.push(Group { first: group.first + first, end: group.first + end, window })
    first = end
  }

  groups
}

// Returns where each run's space lies if all are pushed toward the start, or none if they don't
// fit.
fn pack_early(line: Track, window: Span, runs: [Run], spaces: [Int]) -> List<Span>? {
  var spans = List<Span>(), free = window
  for index, run in runs {
    span = try line.first_fit(free, run.height, spaces[index])
    spans.push(span)
    free.start = span.end
  }

  spans
}

// Like `pack_early`, but toward the end.
fn pack_late(line: Track, window: Span, runs: [Run], spaces: [Int]) -> List<Span>? {
  var spans = List<Span>(), free = window
  for index, run in reverse runs {
    span = try line.last_fit(free, run.height, spaces[index])
    spans.push(span)
    free.end = span.start
  }

  spans.reverse()
  spans
}
