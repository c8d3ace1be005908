// Chooses the runs to keep, if `enough_years` is set.
//
// A run's *need* is a length of room, and never includes its books. Its *space* includes both.
import ./areas { Area, is_sharing }
import ./estimates { Estimator }
import ./library { Library, NonNegative, Positive, Run, can_stay, is_consistent, marks_of }
import ./occupancy { Occupancy }
import ./packing
import ./spacing
import ./sufficiency
import ./zones { Zones }

// Says of each run whether it's kept, and how much shelving it gets.
pub data Sharing { kept: List<Bool>, spaces: List<Int> }

// `full_shift` has the spaces with only the marked runs kept.
pub fn share_out(stacks: Occupancy, full_shift: [Int]) -> Sharing {
  proved require is_sharing(stacks.library, marks_of(stacks.library.runs), full_shift)
  claim may_keep(stacks.library, result.kept)
    and is_sharing(stacks.library, result.kept, result.spaces)
  claim if stacks.library.config.is_set(:enough_years) {
    meets_needs(stacks.library, full_shift, result.kept, result.spaces)
  } else {
    result.kept == marks_of(stacks.library.runs) and result.spaces == full_shift
  }

  claim never panics
  claim terminates

  Library { runs, config, .. } = stacks.library
  full = Sharing { kept: stacks.library.marks(), spaces: copy full_shift }
  if not config.is_set(:enough_years) { return full }
  needs = needs_of(stacks.library, full_shift)
  if sufficiency.can_keep_all(stacks, needs) {
    return Sharing {
      kept: List.filled(runs.size, true),
      spaces: List.filled_by(runs.size, run => runs[run].length + stacks.own_room(run)),
    }
  }

  kept = choose(stacks, needs)

  // The search's shortcuts are only tested, so its answer is checked. The full shift always passes.
  spaces = areas.allot(stacks, kept) catch spacing.DoesNotFit(_) { return full }
  for run, need in needs {
    if spaces[run] - runs[run].length < need { return full }
  }

  Sharing { kept, spaces }
}

// The kept runs include the marked ones, and can all stay where they are.
pub spec fn may_keep(library: Library, kept: [Bool]) -> Bool {
  can_stay(library, kept) and every at, run in library.runs { kept[at] or not run.is_marked }
}

// Each run's space has the room that it needs, or else all are kept where they have enough.
pub spec fn meets_needs(library: Library, full_shift: [Int], kept: [Bool], spaces: [Int]) -> Bool {
  if not (full_shift.size == library.runs.size == spaces.size) { return false }
  needs = rooms_needed(library, full_shift)
  every at, run in library.runs { spaces[at] - run.length >= needs[at] }
    or (every is_kept in kept { is_kept } and sufficiency.has_enough_room(library, needs))
}

spec fn rooms_needed(library: Library, full_shift: [Int]) -> [Int] {
  Library { runs, config, .. } = library
  if full_shift.size != runs.size { return [] }
  range_list(0, runs.size)
    .map(at => room_needed(runs[at], full_shift[at] - runs[at].length, config.get(:enough_years)))
}

// An unmarked run needs `enough_years` of room, or the whole years of its `full_room` if that's
// fewer.
spec fn room_needed(run: Run, full_room: Int, enough_years: Int) -> Int {
  opaque
  if run.is_marked or run.growth == 0 {
    0
  } else {
    run.growth * min(enough_years, full_room / run.growth)
  }
}

fn needs_of(library: Library, full_shift: [Int]) -> List<NonNegative> {
  proved require packing.are_enough(library.runs, full_shift)
  claim result == rooms_needed(library, full_shift)
  claim every at, run in library.runs { run.length + result[at] <= full_shift[at] }
  claim never panics

  Library { runs, config, .. } = library
  List.filled_by(
    runs.size,
    at => need_of(runs[at], full_shift[at] - runs[at].length, config.get(:enough_years)),
  )
}

fn need_of(run: Run, full_room: NonNegative, enough_years: NonNegative) -> NonNegative {
  claim result == room_needed(run, full_room, enough_years) and result <= full_room
  claim never panics

  if run.is_marked or run.growth == 0 { return 0 }
  run.growth * min(enough_years, full_room / run.growth)
}

// Judging an area takes time for each of its runs, so a large one grows by a share of its size
// before it's judged again.
data Pace { large_above: Size = 200, runs_per_neighbor: Positive = 50 }

// Says of each run whether it's kept.
fn choose(stacks: Occupancy, needs: [NonNegative], pace: Pace = Pace {}) -> List<Bool> {
  proved require spacing.are_needs(stacks.library.runs, needs)
  claim may_keep(stacks.library, result)
  claim never panics
  claim terminates

  runs = stacks.library.runs
  surpluses = List.filled_by(runs.size, run => stacks.own_room(run) - needs[run])
  var kept = kept_at_first(stacks.library, surpluses)
  shelving = Zones(stacks)
  var estimator = Estimator()
  var next = 0  // Every area that ends before this run is enough.
  while next < runs.size {
    decreases (kept.count(is_kept => is_kept), runs.size - next)

    if kept[next] {
      next += 1
      continue
    }

    // An area with no unmarked neighbor is one of the full shift's, which is enough.
    area = areas.around(kept, next)
    if neighbor(runs, surpluses, area) is some(run)
        and not is_enough(area, shelving, needs, edit estimator) {
      take_in(edit kept, run, runs, surpluses, pace)
    } else {
      next = area.end
    }
  }

  kept
}

// An area takes in its neighbor `run`, and then some more if that was beside a large area.
fn take_in(edit kept: [Bool], run: Size, runs: [Run], surpluses: [Int], pace: Pace) {
  proved require run < kept.size and kept.size == runs.size == surpluses.size
  proved require kept[run] and not runs[run].is_marked
  claim every at, was_kept in old kept {
    kept[at] == was_kept or (was_kept and not runs[at].is_marked)
  }

  claim kept.count(is_kept => is_kept) < (old kept).count(is_kept => is_kept)
  claim never panics
  claim terminates

  kept[run] = false
  var area = areas.around(kept, run)
  larger_side = max(run - area.first, area.end - run - 1)
  if larger_side <= pace.large_above { return }
  for _ in 1..larger_side / pace.runs_per_neighbor {
    another = neighbor(runs, surpluses, area) else return
    kept[another] = false
    area = area.widened(kept)
  }
}

// A run's surplus is its own room beyond its need.
fn kept_at_first(library: Library, surpluses: [Int]) -> List<Bool> {
  proved require is_consistent(library) and surpluses.size == library.runs.size
  claim may_keep(library, result)
  claim never panics

  Library { shelves, runs, survey, .. } = library
  var kept = List.filled_by(runs.size, run => runs[run].is_marked or surpluses[run] >= 0)
  for holding in survey {
    if not shelves[holding.shelf].suits(runs[holding.run]) { kept[holding.run] = false }
  }

  kept
}

// The unmarked run beside `area` with the greater surplus, or the earlier on a tie.
fn neighbor(runs: [Run], surpluses: [Int], area: Area) -> Size? {
  has_earlier = area.first > 0 and not runs[area.first - 1].is_marked
  has_later = area.end < runs.size and not runs[area.end].is_marked
  if has_earlier and (not has_later or surpluses[area.first - 1] >= surpluses[area.end]) {
    return area.first - 1
  }

  if has_later { area.end } else { none }
}

// The area fits, and once it's shared out, each of its runs has the room that it needs.
fn is_enough(area: Area, shelving: Zones, needs: [NonNegative], edit estimator: Estimator) -> Bool {
  proved require area.first < area.end <= needs.size
  proved require spacing.are_needs(shelving.stacks.library.runs, needs)
  claim never panics
  claim terminates

  Area { first, end } = area
  pieces = shelving.pieces_for(area)
  runs = shelving.stacks.library.runs[first..end]

  // Sharing an area out is slow, so that's left for when there's no estimate.
  if estimator.estimate(pieces, runs, needs[first..end]) is some(answer) { return answer }
  spacing.would_meet(zones.as_shelves(pieces), runs, needs[first..end])
}
