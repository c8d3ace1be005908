// Says whether an area is enough without sharing it out, which takes hundreds of times as long.
//
// If every run of an area can have some years of room at once, then a fair sharing gives each at
// least that. So the area is enough if they can all have as many years as any of them needs. And it
// isn't if they can all have some years, but not with more for those that need more.
import ./areas { Area }
import ./library { NonNegative, Shelf }
import ./occupancy { Occupancy }
import ./track { Span, Track }

// A level is a number of years, in these parts of a year.
const levels_per_year = 4096

// A run that needs `years` of room.
data Demand { length: Int, height: Int, growth: NonNegative, years: NonNegative }

// `shelf_starts` has each shelf's position on `line`. `hint` is the level that last showed an area
// to fall short, which usually does so again once that area has taken in a run.
pub type Estimator {
  stacks: read Occupancy,
  line: Track,
  shelf_starts: List<Int>,
  demands: List<Demand>,
  hint: NonNegative = 0,
}

// `years` has the years of room that each run needs.
pub fn Estimator.new(stacks: Occupancy, years: [NonNegative]) -> Estimator {
  shelves = stacks.library.shelves
  runs = stacks.library.runs
  var shelf_starts = List<Int>(), end = 0
  for shelf in shelves {
    shelf_starts.push(end)
    end += shelf.usable()
  }

  demands = List.filled_by(runs.size, at => {
    run = runs[at]
    Demand { length: run.length, height: run.height, growth: run.growth, years: years[at] }
  })

  Estimator { stacks, line: Track(shelves), shelf_starts, demands }
}

// Returns whether the area fits and its sharing meets every need, or none if only that can tell.
pub fn Estimator.is_enough(edit self, area: Area) -> Bool? {
  if not @fits_needs(area, 0) { return false }
  var most_years = 0
  for demand in @demands[area.first..area.end] { most_years = max(most_years, demand.years) }
  var low = 0, high = try most_years.checked_mul(levels_per_year)
  if @fits_evenly(area, high) { return true }

  var level = @hint
  while high - low > 1 {
    if not (low < level < high) { level = low + (high - low) / 2 }
    match (@fits_evenly(area, level), @fits_needs(area, level)) {
      (true, true) => low = level
      (false, false) => high = level
      (false, true) => return none
      (true, false) => {
        @hint = level
        return false
      }
    }
  }

  none
}

// Every run can have the level's years of room, rounded up.
fn Estimator.fits_evenly(self, area: Area, level: NonNegative) -> Bool {
  @fits(
    area,
    demand => Int.of((i128(demand.growth) * level + levels_per_year - 1) / levels_per_year),
  )
}

// Every run can have the level's years of room, rounded down, or what it needs if that's more.
fn Estimator.fits_needs(self, area: Area, level: NonNegative) -> Bool {
  @fits(area, demand => {
    max(
      try Int.of(i128(demand.growth) * level / levels_per_year),
      try demand.growth.checked_mul(demand.years),
    )
  })
}

// `room` returns none for more than any stacks have.
fn Estimator.fits(self, area: Area, room: fn(Demand) -> Int?) -> Bool {
  Area { first, end } = area
  first_shelf = @stacks.first_shelf_for(first)
  last_shelf = @stacks.last_shelf_for(end)
  var packer = Packer { waiting: @demands[first..end] }
  packer.fill_shelf(@stacks.part_for(first_shelf, first, end), room)
  if first_shelf < last_shelf {
    between = Span { start: @shelf_starts[first_shelf + 1], end: @shelf_starts[last_shelf] }
    for zone in @line.zones_after(between.start) {
      if zone.span.start >= between.end { break }
      packer.fill(zone.span.overlap(between).length(), zone.clearance, room)
    }

    packer.fill_shelf(@stacks.part_for(last_shelf, first, end), room)
  }

  packer.left == 0 and packer.waiting.is_empty()
}

// Packs runs tight. `left` is still to be placed of the latest run, which is `height` tall.
type Packer { waiting: [Demand], left: Int = 0, height: Int = 0 }

fn Packer.fill_shelf(edit self, shelf: Shelf, room: fn(Demand) -> Int?) {
  @fill(shelf.usable(), shelf.clearance, room)
}

inline fn Packer.fill(edit self, length: Int, clearance: Int, room: fn(Demand) -> Int?) {
  var free = length
  while @height <= clearance {
    if @left > free {
      @left -= free
      return
    }

    free -= @left
    @left = 0
    demand = @waiting.first() else return
    spare = room(demand) else return
    @left = demand.length.checked_add(spare) else return
    @height = demand.height
    @waiting = @waiting[1..]
  }
}
