// Divides the shelving among the runs where they stand now.
//
// A position counts millimeters from the start of the collection. The books are in order, so the
// positions at which the shelves and the runs start say where everything is.
part proofs/occupancy

import ./library {
  Holding, Library, Shelf, before_shelf, is_consistent, is_in_order, length_on_shelf, next_shelf,
  run_start, runs_start_in_order, shelf_loads, survey_is_within_widths, within_widths,
}
import ./track { shelving }

pub type Occupancy {
  pub readonly library: read Library,
  shelf_starts: List<Int>,
  run_starts: List<Int>,
}
  claim is_consistent(@library)
  claim @shelf_starts.size == @library.shelves.size + 1
    and every shelf, start in @shelf_starts { start == before_shelf(@library.survey, shelf) }
  claim @run_starts.size == @library.runs.size + 1
    and every run, start in @run_starts { start == run_start(@library.runs, run) }

pub fn Occupancy.new(library: Library) -> Occupancy {
  proved require is_consistent(library)
  claim identical(result.library, library)
  claim never panics

  proof survey_is_within_widths(library)
  var shelf_starts: List<Int> = [0], run_starts: List<Int> = [0]
  for shelf, load in shelf_loads(library.survey, library.shelves.size) {
    invariant shelf_starts.size == shelf + 1
      and every at, start in shelf_starts { start == before_shelf(library.survey, at) }

    proof next_shelf(library.survey, shelf)
    shelf_starts.push(shelf_starts[shelf] + load)
  }

  for index, run in library.runs {
    invariant run_starts.size == index + 1
      and every at, start in run_starts { start == run_start(library.runs, at) }

    proof runs_start_in_order(library.runs, index + 1, library.runs.size)
    run_starts.push(run_starts[index] + run.length)
  }

  Occupancy { library, shelf_starts, run_starts }
}

// The free usable length on the shelves that clear the run, from its first to its last.
pub fn Occupancy.own_room(self, run: Size) -> Int {
  proved require run < @library.runs.size
  claim result == own_room_of(@library, run)
  claim 0 <= result <= Int.max_value() - @library.runs[run].length
  claim never panics

  first_shelf = @first_shelf(run)
  last_shelf = @last_shelf(run)
  proof within_widths(@library, first_shelf)
  var room = 0
  for shelf in first_shelf..last_shelf + 1 {
    invariant room == range_list(first_shelf, shelf).sum(at => own_room_on(@library, run, at))
    invariant 0
      <= room
      <= @library.shelves[..shelf].sum(earlier => earlier.width)
        - before_shelf(@library.survey, shelf)

    proof shares_are_in_order(@library, shelf, @run_starts[run], @run_starts[run + 1])
    room += @room_on(run, shelf)
  }

  proof within_widths(@library, last_shelf + 1)
  room
}

// The run's own room on one of the shelves from its first to its last.
pub fn Occupancy.room_on(self, run: Size, shelf: Size) -> Int {
  proved require run < @library.runs.size and shelf < @library.shelves.size
  claim result == own_room_on(@library, run, shelf) and result >= 0
  claim never panics

  if @library.shelves[shelf].clearance < @library.runs[run].height { return 0 }
  if @load(shelf) == 0 { return @library.shelves[shelf].usable() }
  proof shares_are_in_order(@library, shelf, @run_starts[run], @run_starts[run + 1])
  @room_before(shelf, @run_starts[run + 1]) - @room_before(shelf, @run_starts[run])
}

// The shelf's free usable length.
pub fn Occupancy.free(self, shelf: Size) -> Int {
  proved require shelf < @library.shelves.size

  max(@library.shelves[shelf].usable() - @load(shelf), 0)
}

// The first and the last shelf that have some of the run's books.
pub fn Occupancy.first_shelf(self, run: Size) -> Size {
  proved require run < @library.runs.size
  claim result == first_shelf_of(@library, run)

  @shelf_at(@run_starts[run])
}

pub fn Occupancy.last_shelf(self, run: Size) -> Size {
  proved require run < @library.runs.size
  claim result == last_shelf_of(@library, run)

  @shelf_at(@run_starts[run + 1] - 1)
}

// The surveyed holdings of the runs `first..end`.
pub fn Occupancy.holdings(self, first: Size, end: Size) -> [Holding] {
  proved require first <= end
  claim result == @library.survey.filter(holding => first <= holding.run < end)
  claim is_in_order(result)
  claim never panics

  proof runs_are_sorted(@library.survey)
  from = @library.survey.partition_point(holding => holding.run < first)
  to = @library.survey.partition_point(holding => holding.run < end)
  proof is_a_slice(@library.survey, first, end, from, to)
  @library.survey[from..to]
}

// The first and the last of the shelves that `shelves_for` returns.
pub fn Occupancy.first_area_shelf(self, first: Size) -> Size {
  proved require first < @library.runs.size
  claim result == first_area_shelf_of(@library, first) and result < @library.shelves.size
  claim never panics

  @shelf_at(@run_starts[first] - 1)
}

pub fn Occupancy.last_area_shelf(self, end: Size) -> Size {
  proved require 0 < end <= @library.runs.size
  claim result == last_area_shelf_of(@library, end) and result < @library.shelves.size
  claim never panics

  @shelf_at(@run_starts[end])
}

// The shelving that the runs `first..end` have if those on either side are kept. It goes from the
// last shelf of one to the first shelf of the other.
pub fn Occupancy.shelves_for(self, first: Size, end: Size) -> List<Shelf> {
  proved require first < end <= @library.runs.size
  claim result == area_shelves(@library, first, end)
  claim shelving(result) <= Int.max_value()
  claim never panics

  proof area_is_on_shelves(@library, first, end)
  from = @first_area_shelf(first)
  List.filled_by(@last_area_shelf(end) + 1 - from, at => @part_for(from + at, first, end))
}

// One of those shelves. What belongs to other runs is added to its margin.
pub fn Occupancy.part_for(self, at: Size, first: Size, end: Size) -> Shelf {
  proved require at < @library.shelves.size and first < end <= @library.runs.size
  claim result == part_of(@library, at, first, end)
  claim never panics

  shelf = @library.shelves[at]
  start = @run_starts[first]
  stop = @run_starts[end]
  if start <= @shelf_starts[at] and @shelf_starts[at + 1] <= stop { return shelf }
  proof shares_are_in_order(@library, at, start, stop)
  books = @books_before(at, stop) - @books_before(at, start)
  room = if books == 0 { 0 } else { @room_before(at, stop) - @room_before(at, start) }
  Shelf { ..shelf, margin: shelf.width - books - room }
}

fn Occupancy.shelf_at(self, position: Int) -> Size {
  proved require @library.runs.size > 0
  claim result == shelf_with(@library.survey, @library.shelves.size, position)
    and result < @library.shelves.size
  claim never panics

  @shelf_starts[1..@library.shelves.size].partition_point(start => start <= position)
}

fn Occupancy.load(self, shelf: Size) -> Int {
  proved require shelf < @library.shelves.size
  claim result == length_on_shelf(@library.survey, shelf) and result >= 0
  claim never panics

  @shelf_starts[shelf + 1] - @shelf_starts[shelf]
}

fn Occupancy.books_before(self, shelf: Size, position: Int) -> Int {
  proved require shelf < @library.shelves.size and position >= 0
  claim result == books_until(@library.survey, shelf, position)
  claim never panics

  (position - @shelf_starts[shelf]).clamp(0, @load(shelf))
}

fn Occupancy.room_before(self, shelf: Size, position: Int) -> Int {
  proved require shelf < @library.shelves.size and position >= 0
  proved require length_on_shelf(@library.survey, shelf) > 0
  claim result == room_until(@library, shelf, position)
  claim never panics

  @free(shelf).mul_div(@books_before(shelf, position), @load(shelf), :floor)
    else panic("a share is within the whole")
}

// The last of `count` shelves that starts at or before `position`, or the first if none does.
pub spec fn shelf_with(survey: [Holding], count: Int, position: Int) -> Int {
  claim 0 <= result < max(count, 1)
  claim result == 0 or before_shelf(survey, result) <= position
  claim result + 1 >= count or position < before_shelf(survey, result + 1)

  if count <= 1 { return 0 }
  if before_shelf(survey, count - 1) <= position { return count - 1 }
  shelf_with(survey, count - 1, position)
}

// The length of the shelf's books that come before `position`.
pub spec fn books_until(survey: [Holding], shelf: Int, position: Int) -> Int {
  min(max(position - before_shelf(survey, shelf), 0), length_on_shelf(survey, shelf))
}

// Those books' share of what's free on the shelf.
pub spec fn room_until(library: Library, shelf: Int, position: Int) -> Int {
  share(
    free_on(library, shelf),
    books_until(library.survey, shelf, position),
    length_on_shelf(library.survey, shelf),
  )
}

pub spec fn free_on(library: Library, shelf: Int) -> Int {
  max((library.shelves.get(shelf)?.usable() else 0) - length_on_shelf(library.survey, shelf), 0)
}

pub spec fn share(free: Int, books: Int, load: Int) -> Int {
  opaque
  if load > 0 { free * books / load } else { 0 }
}

pub spec fn own_room_on(library: Library, run: Int, at: Int) -> Int {
  Library { shelves, runs, survey, .. } = library
  if not (0 <= at < shelves.size and 0 <= run < runs.size) { return 0 }
  if shelves[at].clearance < runs[run].height { return 0 }
  if length_on_shelf(survey, at) == 0 { return shelves[at].usable() }
  room_until(library, at, run_start(runs, run + 1)) - room_until(library, at, run_start(runs, run))
}

pub spec fn own_room_of(library: Library, run: Int) -> Int {
  opaque
  range_list(first_shelf_of(library, run), last_shelf_of(library, run) + 1)
    .sum(at => own_room_on(library, run, at))
}

// The first and the last shelf of one run.
pub spec fn first_shelf_of(library: Library, run: Int) -> Int {
  shelf_with(library.survey, library.shelves.size, run_start(library.runs, run))
}

pub spec fn last_shelf_of(library: Library, run: Int) -> Int {
  shelf_with(library.survey, library.shelves.size, run_start(library.runs, run + 1) - 1)
}

// An area's shelves go from the last of the run before it to the first of the run after it.
pub spec fn first_area_shelf_of(library: Library, first: Int) -> Int {
  shelf_with(library.survey, library.shelves.size, run_start(library.runs, first) - 1)
}

pub spec fn last_area_shelf_of(library: Library, end: Int) -> Int {
  shelf_with(library.survey, library.shelves.size, run_start(library.runs, end))
}

// The shelf has books of other runs than `first..end`, or lies beyond some.
pub spec fn is_shared(library: Library, shelf: Int, first: Int, end: Int) -> Bool {
  before_shelf(library.survey, shelf) < run_start(library.runs, first)
    or run_start(library.runs, end) < before_shelf(library.survey, shelf + 1)
}

// How much of the shelf is taken up by the books of the runs before `run`, and by their room.
pub spec fn reach(library: Library, shelf: Int, run: Int) -> Int {
  position = run_start(library.runs, run)
  books_until(library.survey, shelf, position) + room_until(library, shelf, position)
}

pub spec fn part_of(library: Library, at: Int, first: Int, end: Int) -> Shelf {
  shelf = library.shelves.get(at) else return Shelf { name: "", width: 1, clearance: 1 }
  if not is_shared(library, at, first, end) { return shelf }
  length = reach(library, at, end) - reach(library, at, first)
  Shelf { ..shelf, margin: min(max(shelf.width - length, 0), shelf.width) }
}

pub spec fn area_shelves(library: Library, first: Int, end: Int) -> [Shelf] {
  opaque

  claim result.size
    == max(last_area_shelf_of(library, end) + 1 - first_area_shelf_of(library, first), 0)
  claim every at, shelf in result {
    shelf == part_of(library, first_area_shelf_of(library, first) + at, first, end)
  }

  range_list(first_area_shelf_of(library, first), last_area_shelf_of(library, end) + 1)
    .map(at => part_of(library, at, first, end))
}

// If no run is kept, the one area has every shelf just as it is.
pub proof fn whole_library_is_an_area(library: Library) {
  require is_consistent(library), library.runs.size > 0
  claim area_shelves(library, 0, library.runs.size) == library.shelves

  survey_is_within_widths(library)
}
