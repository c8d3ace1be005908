// Packs runs tight along a track. Each run takes its `space`, and skips any shelving that's too
// low.
part proofs/packing

import ./library { Run, Shelf }
import ./track { Span, Track, clears, is_tight, room, shelving }

// Where a run ends, if it's shelved a millimeter at a time from `start`.
pub spec fn fill_end(shelves: [Shelf], height: Int, space: Int, start: Int) -> Int {
  claim result >= start + max(space, 0)
  claim if start >= 0 and space > 0 {
    room(shelves, height, start, result) == space and room(shelves, height, result - 1, result) == 1
  }

  decreases (max(space, 0), max(shelving(shelves) - start, 0))

  if space <= 0 { return start }
  fill_end(shelves, height, space - Int(clears(shelves, height, start)), start + 1)
}

// Where the last run ends, if they're all shelved like that, one after another.
pub spec fn pack_end(shelves: [Shelf], runs: [Run], spaces: [Int], start: Int) -> Int {
  claim result >= start

  last = runs.size - 1
  if last < 0 or spaces.size != runs.size { return start }
  fill_end(
    shelves,
    runs[last].height,
    spaces[last],
    pack_end(shelves, runs[..last], spaces[..last], start),
  )
}

pub spec fn fits_in(shelves: [Shelf], window: Span, runs: [Run], spaces: [Int]) -> Bool {
  pack_end(shelves, runs, spaces, window.start) <= window.end
}

pub spec fn fits(shelves: [Shelf], runs: [Run], spaces: [Int]) -> Bool {
  pack_end(shelves, runs, spaces, 0) <= shelving(shelves)
}

// Each run has a space that's enough for its books.
pub spec fn are_enough(runs: [Run], spaces: [Int]) -> Bool {
  spaces.size == runs.size and every at in 0..runs.size { spaces[at] >= runs[at].length }
}

pub spec fn is_on(shelves: [Shelf], window: Span) -> Bool {
  0 <= window.start <= window.end <= shelving(shelves)
}

// Returns where each run's space lies if all are pushed toward the start, or none if they don't
// fit.
pub fn pack_early(line: Track, window: Span, runs: [Run], spaces: [Int]) -> List<Span>? {
  proved require is_on(line.shelves, window) and are_enough(runs, spaces)
  claim (result is not none) == fits_in(line.shelves, window, runs, spaces)
  claim if result is some(spans) {
    spans.size == runs.size
      and every at, span in spans { is_earliest(line.shelves, window, runs, spaces, at, span) }
  }

  claim never panics

  var spans = List<Span>(), free = window
  for index, run in runs {
    invariant free.start == pack_end(line.shelves, runs[..index], spaces[..index], window.start)
    invariant free.start <= free.end == window.end and spans.size == index
    invariant every at, span in spans { is_earliest(line.shelves, window, runs, spaces, at, span) }

    proof around(line.shelves, runs, spaces, index, window.start)
    span = try line.first_fit(free, run.height, spaces[index])
    spans.push(span)
    free.start = span.end
  }

  spans
}

// Like `pack_early`, but toward the end.
pub fn pack_late(line: Track, window: Span, runs: [Run], spaces: [Int]) -> List<Span>? {
  proved require is_on(line.shelves, window) and are_enough(runs, spaces)
  claim (result is not none) == fits_in(line.shelves, window, runs, spaces)
  claim if result is some(spans) {
    spans.size == runs.size
      and every at, span in spans { is_latest(line.shelves, window, runs, spaces, at, span) }
  }

  claim never panics

  var spans = List<Span>(), free = window
  for index, run in reverse runs {
    invariant window.start == free.start <= free.end <= window.end
      and spans.size == runs.size - index
    invariant every back, span in spans {
      is_latest(line.shelves, window, runs, spaces, runs.size - 1 - back, span)
    }

    found = line.last_fit(free, run.height, spaces[index])
    proof step_back(line.shelves, window, runs, spaces, index, free.end, found)
    span = try found
    spans.push(span)
    free.end = span.start
  }

  proof ends_later(line.shelves, runs, spaces, spaces, window.start, free.end)
  spans.reverse()
  spans
}

// `span` is the earliest that the run `at` can lie, with those before it packed from the start.
pub spec fn is_earliest(
  shelves: [Shelf],
  window: Span,
  runs: [Run],
  spaces: [Int],
  at: Int,
  span: Span,
) -> Bool {
  if not (0 <= at < runs.size == spaces.size) { return false }
  start = pack_end(shelves, runs[..at], spaces[..at], window.start)
  is_tight(shelves, runs[at].height, spaces[at], span)
    and start <= span.start
    and span.end <= window.end
    and room(shelves, runs[at].height, start, span.start) == 0
    and span.end == pack_end(shelves, runs[..at + 1], spaces[..at + 1], window.start)
}

// `span` is the latest that the run `at` can lie, and leave the later runs their spaces.
pub spec fn is_latest(
  shelves: [Shelf],
  window: Span,
  runs: [Run],
  spaces: [Int],
  at: Int,
  span: Span,
) -> Bool {
  if not (0 <= at < runs.size == spaces.size) { return false }
  is_tight(shelves, runs[at].height, spaces[at], span)
    and window.start <= span.start
    and span.end <= window.end
    and is_last_start(shelves, runs[at..], spaces[at..], span.start, window.end)
    and pack_end(shelves, runs[at + 1..], spaces[at + 1..], span.end) <= window.end
    and pack_end(
      shelves,
      runs[at + 1..],
      spaces[at + 1..],
      fill_end(shelves, runs[at].height, 1, span.end),
    ) > window.end
}

// The runs fit between `start` and `end`, but not from any later start.
pub spec fn is_last_start(
  shelves: [Shelf],
  runs: [Run],
  spaces: [Int],
  start: Int,
  end: Int,
) -> Bool {
  pack_end(shelves, runs, spaces, start) <= end < pack_end(shelves, runs, spaces, start + 1)
}
