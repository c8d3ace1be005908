// Lemmas about where packed runs end.
part of packing

// Packing can stop before the run `at`, and carry on from there.
pub proof fn in_two_parts(shelves: [Shelf], runs: [Run], spaces: [Int], at: Int, start: Int) {
  require spaces.size == runs.size, 0 <= at <= runs.size
  claim pack_end(shelves, runs, spaces, start) == pack_end(
    shelves,
    runs[at..],
    spaces[at..],
    pack_end(shelves, runs[..at], spaces[..at], start),
  )

  last = runs.size - 1
  if at <= last {
    in_two_parts(shelves, runs[..last], spaces[..last], at, start)
  }
}

// Packing the run `at` leads from the runs before it to those after it.
pub proof fn around(shelves: [Shelf], runs: [Run], spaces: [Int], at: Int, start: Int) {
  require spaces.size == runs.size, 0 <= at < runs.size
  claim pack_end(shelves, runs[..at + 1], spaces[..at + 1], start) == fill_end(
    shelves,
    runs[at].height,
    spaces[at],
    pack_end(shelves, runs[..at], spaces[..at], start),
  )
  claim pack_end(shelves, runs, spaces, start) == pack_end(
    shelves,
    runs[at + 1..],
    spaces[at + 1..],
    pack_end(shelves, runs[..at + 1], spaces[..at + 1], start),
  )
}

pub proof fn first_of(shelves: [Shelf], runs: [Run], spaces: [Int], at: Int, start: Int) {
  require spaces.size == runs.size, 0 <= at < runs.size
  claim pack_end(shelves, runs[at..], spaces[at..], start) == pack_end(
    shelves,
    runs[at + 1..],
    spaces[at + 1..],
    fill_end(shelves, runs[at].height, spaces[at], start),
  )

  around(shelves, runs[at..], spaces[at..], 0, start)
}

// Runs that start no sooner, and need no less, end no sooner. It's no use to start earlier on
// shelving that's too low for the first.
pub proof fn ends_later(
  shelves: [Shelf],
  runs: [Run],
  less: [Int],
  more: [Int],
  early: Int,
  late: Int,
) {
  require less.size == runs.size == more.size, every at in 0..runs.size { 0 < less[at] <= more[at] }
  require 0 <= early, 0 <= late
  require early <= late or (runs.size > 0 and room(shelves, runs[0].height, late, early) == 0)
  claim pack_end(shelves, runs, less, early) <= pack_end(shelves, runs, more, late)

  last = runs.size - 1
  if last > 0 {
    ends_later(shelves, runs[..last], less[..last], more[..last], early, late)
  }
}

// The same for the runs from `at` on.
pub proof fn rest_ends_later(
  shelves: [Shelf],
  runs: [Run],
  spaces: [Int],
  at: Int,
  early: Int,
  late: Int,
) {
  require are_enough(runs, spaces), 0 <= at <= runs.size, 0 <= early, 0 <= late
  claim if early <= late {
    pack_end(shelves, runs[at..], spaces[at..], early)
      <= pack_end(shelves, runs[at..], spaces[at..], late)
  }

  if early <= late {
    ends_later(shelves, runs[at..], spaces[at..], spaces[at..], early, late)
  }
}

proof fn step_back(
  shelves: [Shelf],
  window: Span,
  runs: [Run],
  spaces: [Int],
  at: Int,
  end: Int,
  found: Span?,
) {
  require are_enough(runs, spaces), 0 <= at < runs.size, 0 <= window.start <= end <= window.end
  require is_last_start(shelves, runs[at + 1..], spaces[at + 1..], end, window.end)
  require if found is some(span) {
    is_tight(shelves, runs[at].height, spaces[at], span)
      and window.start <= span.start
      and span.end <= end
      and room(shelves, runs[at].height, span.end, end) == 0
  } else {
    room(shelves, runs[at].height, window.start, end) < spaces[at]
  }

  claim if found is some(span) {
    is_latest(shelves, window, runs, spaces, at, span)
  } else {
    not fits_in(shelves, window, runs, spaces)
  }

  height = runs[at].height
  if found is some(span) {
    first_of(shelves, runs, spaces, at, span.start)
    rest_ends_later(shelves, runs, spaces, at + 1, span.end, end)
    rest_ends_later(
      shelves,
      runs,
      spaces,
      at + 1,
      end + 1,
      fill_end(shelves, height, spaces[at], span.start + 1),
    )
  } else {
    around(shelves, runs, spaces, at, window.start)
    reached = pack_end(shelves, runs[..at + 1], spaces[..at + 1], window.start)
    rest_ends_later(shelves, runs, spaces, at + 1, end + 1, reached)
  }
}

pub proof fn takes_its_spaces(shelves: [Shelf], runs: [Run], spaces: [Int], start: Int) {
  require are_enough(runs, spaces)
  claim pack_end(shelves, runs, spaces, start) >= start + spaces.sum()

  last = runs.size - 1
  if last >= 0 {
    takes_its_spaces(shelves, runs[..last], spaces[..last], start)
  }
}
