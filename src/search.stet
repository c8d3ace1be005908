// Searches for runs that can be kept while every run gets the room that it needs. It starts by
// keeping each that has enough as it stands, and then widens each area that falls short.
import ./areas
import ./estimates { Estimator }
import ./library { Library, NonNegative, Positive, Run, RunRange, is_consistent, may_keep }
import ./occupancy { Occupancy }
import ./spacing
import ./zones { Zones }

// Judging an area takes time for each of its runs, so a large one grows by a share of its size
// before it's judged again.
pub data Pace { large_above: Size = 200, runs_per_neighbor: Positive = 50 }

// Says of each run whether it's kept.
pub fn choose(occupancy: Occupancy, needs: [NonNegative], pace: Pace = Pace {}) -> List<Bool> {
  proved require spacing.are_needs(occupancy.library.runs, needs)
  claim may_keep(occupancy.library, result)
  claim never panics
  claim terminates

  runs = occupancy.library.runs
  surpluses = List.filled_by(runs.size, run => occupancy.own_room(run) - needs[run])
  var kept = kept_at_first(occupancy.library, surpluses)
  shelving = Zones(occupancy)
  var estimator = Estimator()
  var next = 0  // Every area that ends before this run is enough.
  while next < runs.size {
    decreases (kept.count(is_kept => is_kept), runs.size - next)

    if kept[next] {
      next += 1
      continue
    }

    // An area with no unmarked neighbor is one of the full shift's, which is enough.
    area = areas.around(kept, next)
    if neighbor(runs, surpluses, area) is some(run)
        and not is_enough(area, shelving, needs, edit estimator) {
      take_in(edit kept, run, runs, surpluses, pace)
    } else {
      next = area.end
    }
  }

  kept
}

// An area takes in its neighbor `run`, and then some more if that was beside a large area.
fn take_in(edit kept: [Bool], run: Size, runs: [Run], surpluses: [Int], pace: Pace) {
  proved require run < kept.size and kept.size == runs.size == surpluses.size
  proved require kept[run] and not runs[run].is_marked
  claim every at, was_kept in old kept {
    kept[at] == was_kept or (was_kept and not runs[at].is_marked)
  }

  claim kept.count(is_kept => is_kept) < (old kept).count(is_kept => is_kept)
  claim never panics
  claim terminates

  kept[run] = false
  var area = areas.around(kept, run)
  larger_side = max(run - area.first, area.end - run - 1)
  if larger_side <= pace.large_above { return }
  for _ in 1..larger_side / pace.runs_per_neighbor {
    another = neighbor(runs, surpluses, area) else return
    kept[another] = false
    area = areas.widen(area, kept)
  }
}

// A run's surplus is its own room beyond its need.
fn kept_at_first(library: Library, surpluses: [Int]) -> List<Bool> {
  proved require is_consistent(library) and surpluses.size == library.runs.size
  claim may_keep(library, result)
  claim never panics

  Library { shelves, runs, survey, .. } = library
  var kept = List.filled_by(runs.size, run => runs[run].is_marked or surpluses[run] >= 0)
  for holding in survey {
    if not shelves[holding.shelf].suits(runs[holding.run]) { kept[holding.run] = false }
  }

  kept
}

// The unmarked run beside `area` with the greater surplus, or the earlier on a tie.
fn neighbor(runs: [Run], surpluses: [Int], area: RunRange) -> Size? {
  has_earlier = area.first > 0 and not runs[area.first - 1].is_marked
  has_later = area.end < runs.size and not runs[area.end].is_marked
  if has_earlier and (not has_later or surpluses[area.first - 1] >= surpluses[area.end]) {
    return area.first - 1
  }

  if has_later { area.end } else { none }
}

// The area fits, and once it's shared out, each of its runs has the room that it needs.
fn is_enough(
  area: RunRange,
  shelving: Zones,
  needs: [NonNegative],
  edit estimator: Estimator,
) -> Bool {
  proved require area.first < area.end <= needs.size
  proved require spacing.are_needs(shelving.occupancy.library.runs, needs)
  claim never panics
  claim terminates

  RunRange { first, end } = area
  pieces = shelving.pieces_for(area)
  runs = shelving.occupancy.library.runs[first..end]

  // Sharing an area out is slow, so that's left for when there's no estimate.
  if estimator.estimate(pieces, runs, needs[first..end]) is some(answer) { return answer }
  spacing.would_meet(zones.as_shelves(pieces), runs, needs[first..end])
}
