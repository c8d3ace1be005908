// Divides the shelving among the runs where they stand now.
//
// A position counts millimeters from the start of the collection. The books are in order, so the
// positions at which the shelves and the runs start say where everything is.
import ./library { Holding, Library, Shelf, is_consistent }

// Each list of starts has one more item, which is the length of the collection.
pub type Occupancy {
  pub readonly library: read Library,
  shelf_starts: List<Int>,
  run_starts: List<Int>,
}

pub fn Occupancy.new(library: Library) -> Occupancy {
  proved require is_consistent(library)

  var shelf_starts = List.filled(library.shelves.size + 1, 0)
  var run_starts = List.filled(library.runs.size + 1, 0)
  for holding in library.survey { shelf_starts[holding.shelf + 1] += holding.length }
  for shelf in 0..library.shelves.size { shelf_starts[shelf + 1] += shelf_starts[shelf] }
  for at, run in library.runs { run_starts[at + 1] = run_starts[at] + run.length }
  Occupancy { library, shelf_starts, run_starts }
}

// The free usable length on the shelves that clear the run, from its first to its last.
pub fn Occupancy.own_room(self, run: Size) -> Int {
  start = @run_starts[run]
  end = @run_starts[run + 1]
  var room = 0
  for shelf in @shelf_at(start)..@shelf_at(end - 1) + 1 {
    if @library.shelves[shelf].clearance < @library.runs[run].height { continue }
    room += if @load(shelf) == 0 {
      @library.shelves[shelf].usable()
    } else {
      @room_before(shelf, end) - @room_before(shelf, start)
    }
  }

  room
}

// The surveyed holdings of the runs `first..end`.
pub fn Occupancy.holdings(self, first: Size, end: Size) -> [Holding] {
  from = @library.survey.partition_point(holding => holding.run < first)
  to = @library.survey.partition_point(holding => holding.run < end)
  @library.survey[from..to]
}

// The first and the last of the shelves that `shelves_for` returns.
pub fn Occupancy.first_shelf_for(self, first: Size) -> Size { @shelf_at(@run_starts[first] - 1) }

pub fn Occupancy.last_shelf_for(self, end: Size) -> Size { @shelf_at(@run_starts[end]) }

// The shelving that the runs `first..end` have if those on either side are kept. It goes from the
// last shelf of one to the first shelf of the other.
pub fn Occupancy.shelves_for(self, first: Size, end: Size) -> List<Shelf> {
  from = @first_shelf_for(first)
  List.filled_by(@last_shelf_for(end) + 1 - from, at => @part_for(from + at, first, end))
}

// One of those shelves. What belongs to other runs is added to its margin.
pub fn Occupancy.part_for(self, at: Size, first: Size, end: Size) -> Shelf {
  shelf = @library.shelves[at]
  start = @run_starts[first]
  stop = @run_starts[end]
  if start <= @shelf_starts[at] and @shelf_starts[at + 1] <= stop { return shelf }
  length = (@books_before(at, stop) + @room_before(at, stop))
    - (@books_before(at, start) + @room_before(at, start))
  Shelf { ..shelf, margin: shelf.width - length }
}

// The last shelf that starts at or before `position`, or the first shelf if none does.
fn Occupancy.shelf_at(self, position: Int) -> Size {
  @shelf_starts[1..@library.shelves.size].partition_point(start => start <= position)
}

fn Occupancy.load(self, shelf: Size) -> Int { @shelf_starts[shelf + 1] - @shelf_starts[shelf] }

// The length of the shelf's books that come before `position`.
fn Occupancy.books_before(self, shelf: Size, position: Int) -> Int {
  (position - @shelf_starts[shelf]).clamp(0, @load(shelf))
}

// Those books' share of what's free on the shelf.
fn Occupancy.room_before(self, shelf: Size, position: Int) -> Int {
  load = @load(shelf)
  free = max(@library.shelves[shelf].usable() - load, 0)
  free.mul_div(@books_before(shelf, position), load, :floor) else panic("the shelf has books")
}
