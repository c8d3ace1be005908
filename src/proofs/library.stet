// Lemmas about where each shelf's and each run's books start in the collection.
part of library

pub spec fn before_run(holdings: [Holding], run: Int) -> Int {
  holdings.sum(holding => if holding.run < run { holding.length } else { 0 })
}

pub proof fn runs_add_up(shelves: [Shelf], runs: [Run], holdings: [Holding], run: Int) {
  require is_whole_collection(shelves, runs, holdings), 0 <= run <= runs.size
  claim run_start(runs, run) == before_run(holdings, run)

  if run > 0 { runs_add_up(shelves, runs, holdings, run - 1) }
}

pub proof fn last_is_furthest(holdings: [Holding], last: Int) {
  require is_in_order(holdings), 0 <= last < holdings.size
  claim every at in 0..=last {
    holdings[at].shelf <= holdings[last].shelf and holdings[at].run <= holdings[last].run
  }

  if last > 0 { last_is_furthest(holdings, last - 1) }
}

pub proof fn next_shelf(holdings: [Holding], shelf: Int) {
  claim before_shelf(holdings, shelf + 1)
    == before_shelf(holdings, shelf) + length_on_shelf(holdings, shelf)
  claim length_on_shelf(holdings, shelf) >= 0
}

pub proof fn shelves_start_in_order(holdings: [Holding], early: Int, late: Int) {
  about before_shelf(holdings, early), before_shelf(holdings, late)
  claim if early <= late {
    before_shelf(holdings, early) <= before_shelf(holdings, late)
  }
}

pub proof fn runs_start_in_order(runs: [Run], early: Int, late: Int) {
  require 0 <= early <= late <= runs.size
  claim run_start(runs, early) + (late - early) <= run_start(runs, late)

  if early < late { runs_start_in_order(runs, early, late - 1) }
}

pub proof fn starts_in_part(runs: [Run], first: Int, end: Int, at: Int) {
  require 0 <= first <= first + at <= end <= runs.size
  claim run_start(runs[first..end], at) == run_start(runs, first + at) - run_start(runs, first)

  if at > 0 { starts_in_part(runs, first, end, at - 1) }
}

pub proof fn whole_length(shelves: [Shelf], runs: [Run], holdings: [Holding]) {
  require is_whole_collection(shelves, runs, holdings)
  claim before_shelf(holdings, shelves.size)
    == holdings.sum(holding => holding.length)
    == run_start(runs, runs.size)
  claim before_shelf(holdings, 0) == 0

  runs_add_up(shelves, runs, holdings, runs.size)
}

pub proof fn within_widths(library: Library, shelf: Int) {
  require is_consistent(library), 0 <= shelf <= library.shelves.size
  claim before_shelf(library.survey, shelf)
    <= library.shelves[..shelf].sum(earlier => earlier.width)
    <= Int.max_value()

  if shelf > 0 { within_widths(library, shelf - 1) }
}

pub proof fn survey_is_within_widths(library: Library) {
  require is_consistent(library)
  claim library.survey.sum(holding => holding.length)
    == run_start(library.runs, library.runs.size)
    <= Int.max_value()
  claim before_shelf(library.survey, library.shelves.size)
    == run_start(library.runs, library.runs.size)

  whole_length(library.shelves, library.runs, library.survey)
  within_widths(library, library.shelves.size)
}

// The length that the positions `start..end` have in common with those of the shelf's books.
pub spec fn overlap(holdings: [Holding], shelf: Int, start: Int, end: Int) -> Int {
  max(min(end, before_shelf(holdings, shelf + 1)) - max(start, before_shelf(holdings, shelf)), 0)
}

proof fn held_in_order(holdings: [Holding], shelf: Int, first: Int, end: Int) {
  require is_in_order(holdings), first <= end
  claim held(holdings, shelf, first, end)
    == overlap(holdings, shelf, before_run(holdings, first), before_run(holdings, end))

  if holdings.last() is some(last) {
    earlier = holdings[..holdings.size - 1]
    total = earlier.sum(holding => holding.length)
    last_is_furthest(holdings, holdings.size - 1)
    held_in_order(earlier, shelf, first, end)
    prove before_run(earlier, first) <= before_run(earlier, end) <= total
    prove last.run >= end or before_run(earlier, end) == total
  }
}

// The books are in order, so their positions say how much of some runs a shelf holds.
pub proof fn held_by_position(
  shelves: [Shelf],
  runs: [Run],
  holdings: [Holding],
  shelf: Int,
  first: Int,
  end: Int,
) {
  require is_whole_collection(shelves, runs, holdings), 0 <= first <= end <= runs.size
  claim held(holdings, shelf, first, end)
    == overlap(holdings, shelf, run_start(runs, first), run_start(runs, end))

  runs_add_up(shelves, runs, holdings, first)
  held_in_order(holdings, shelf, first, end)
}
