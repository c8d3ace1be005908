// Says whether an area is enough without sharing it out, which takes hundreds of times as long.
//
// If every run of an area can have some years of room at once, then a fair sharing gives each at
// least that. So the area is enough if they can all have as many years as any of them needs. And it
// isn't if they can all have some years, but not with more for those that need more.
import ./areas { Area }
import ./library { NonNegative, Shelf }
import ./occupancy { Occupancy }
import ./track { Span, Track, shelving }

// A level is a number of years, in these parts of a year.
const levels_per_year = 4096

// A run that needs `years` of room.
data Demand { length: NonNegative, height: Int, growth: NonNegative, years: NonNegative }

// `shelf_starts` has each shelf's position on `line`. `hint` is the level that last showed an area
// to fall short, which usually does so again once that area has taken in a run.
pub type Estimator {
  pub readonly stacks: read Occupancy,
  line: Track,
  shelf_starts: List<Int>,
  demands: List<Demand>,
  hint: NonNegative = 0,
}
  claim @demands.size == @stacks.library.runs.size
    and @shelf_starts.size == @stacks.library.shelves.size
  claim identical(@line.shelves, @stacks.library.shelves)
  claim every at, start in @shelf_starts {
    start == shelving(@line.shelves[..at]) <= @line.whole.end
  }

// `years` has the years of room that each run needs.
pub fn Estimator.new(stacks: Occupancy, years: [NonNegative]) -> Estimator {
  proved require years.size == stacks.library.runs.size
  claim identical(result.stacks, stacks)
  claim never panics

  shelves = stacks.library.shelves
  runs = stacks.library.runs
  var shelf_starts = List<Int>(), end = 0
  for at, shelf in shelves {
    invariant end == shelving(shelves[..at]) and shelf_starts.size == at
    invariant every earlier, start in shelf_starts {
      start == shelving(shelves[..earlier]) <= shelving(shelves)
    }

    proof track.room_on_shelf(shelves, at, 0)
    shelf_starts.push(end)
    end += shelf.usable()
  }

  demands = List.filled_by(runs.size, at => {
    run = runs[at]
    Demand { length: run.length, height: run.height, growth: run.growth, years: years[at] }
  })

  Estimator { stacks, line: Track(shelves), shelf_starts, demands }
}

// Returns whether the area fits and its sharing meets every need, or none if only that can tell.
pub fn Estimator.is_enough(edit self, area: Area) -> Bool? {
  proved require area.first < area.end <= @stacks.library.runs.size
  claim identical(@stacks, old @stacks)
  claim never panics
  claim terminates

  if not @fits_needs(area, 0) { return false }
  var most_years = 0
  for demand in @demands[area.first..area.end] { most_years = max(most_years, demand.years) }
  var low = 0, high = try most_years.checked_mul(levels_per_year)
  if @fits_evenly(area, high) { return true }

  var level = @hint
  while high - low > 1 {
    invariant 0 <= low <= high
    decreases high - low

    if not (low < level < high) { level = low + (high - low) / 2 }
    match (@fits_evenly(area, level), @fits_needs(area, level)) {
      (true, true) => low = level
      (false, false) => high = level
      (false, true) => return none
      (true, false) => {
        @hint = level
        return false
      }
    }
  }

  none
}

// Every run can have the level's years of room, rounded up.
fn Estimator.fits_evenly(self, area: Area, level: NonNegative) -> Bool {
  proved require area.first < area.end <= @stacks.library.runs.size

  @fits(area, demand => (i128(demand.growth) * level + levels_per_year - 1) / levels_per_year)
}

// Every run can have the level's years of room, rounded down, or what it needs if that's more.
fn Estimator.fits_needs(self, area: Area, level: NonNegative) -> Bool {
  proved require area.first < area.end <= @stacks.library.runs.size

  @fits(
    area,
    demand => max(
      i128(demand.growth) * level / levels_per_year,
      i128(demand.growth) * demand.years,
    ),
  )
}

// Every run can have its `room`.
fn Estimator.fits(self, area: Area, room: fn(Demand) -> i128) -> Bool {
  proved require area.first < area.end <= @stacks.library.runs.size

  Area { first, end } = area
  first_shelf = @stacks.first_shelf_for(first)
  last_shelf = @stacks.last_shelf_for(end)
  var packer = Packer { waiting: @demands[first..end] }
  packer.fill_shelf(@stacks.part_for(first_shelf, first, end), room)
  if first_shelf < last_shelf {
    between = Span { start: @shelf_starts[first_shelf + 1], end: @shelf_starts[last_shelf] }
    for zone in @line.zones_after(between.start) {
      length = zone.span.overlap(between).length()
      if length <= 0 { break }
      packer.fill(length, zone.clearance, room)
    }

    packer.fill_shelf(@stacks.part_for(last_shelf, first, end), room)
  }

  packer.left == 0 and packer.waiting.is_empty()
}

// The area's shelving, with each zone as one shelf, which is much quicker to share out.
pub fn Estimator.zones(self, area: Area) -> List<Shelf> {
  proved require area.first < area.end <= @stacks.library.runs.size
  claim shelving(result) <= Int.max_value()
  claim never panics

  Area { first, end } = area
  first_shelf = @stacks.first_shelf_for(first)
  last_shelf = @stacks.last_shelf_for(end)
  var shelves: List<Shelf> = [@stacks.part_for(first_shelf, first, end)]
  spec head = shelves[0]
  if last_shelf <= first_shelf { return shelves }
  between = Span { start: @shelf_starts[first_shelf + 1], end: @shelf_starts[last_shelf] }
  proof ends_are_within_widths(@line.shelves, first_shelf, last_shelf)
  var start = between.start
  for zone in @line.zones_after(start) {
    invariant between.start <= start <= between.end
      and shelving(shelves) == head.usable() + start - between.start

    stop = min(zone.span.end, between.end)
    if stop <= start { break }
    shelves.push(Shelf { name: "", width: stop - start, clearance: zone.clearance })
    start = stop
  }

  shelves.push(@stacks.part_for(last_shelf, first, end))
  shelves
}

proof fn ends_are_within_widths(shelves: [Shelf], first: Int, last: Int) {
  require 0 <= first < last < shelves.size

  spec between = shelving(shelves[..last]) - shelving(shelves[..first + 1])
  claim between >= 0
  claim shelves[first].width + between + shelves[last].width
    <= shelves[..last + 1].sum(shelf => shelf.width)
    <= shelves.sum(shelf => shelf.width)

  if first + 1 < last { ends_are_within_widths(shelves, first, last - 1) }
}

// Packs runs tight. `left` is still to be placed of the latest run, which is `height` tall.
type Packer { waiting: [Demand], left: NonNegative = 0, height: Int = 0 }

fn Packer.fill_shelf(edit self, shelf: Shelf, room: fn(Demand) -> i128) {
  @fill(shelf.usable(), shelf.clearance, room)
}

inline fn Packer.fill(edit self, length: NonNegative, clearance: Int, room: fn(Demand) -> i128) {
  var free = length
  while @height <= clearance {
    decreases @waiting.size

    if @left > free {
      @left -= free
      return
    }

    free -= @left
    @left = 0
    demand = @waiting.first() else return
    @left = NonNegative.of(demand.length + room(demand)) else return  // No stacks are that long.
    @height = demand.height
    @waiting = @waiting[1..]
  }
}
