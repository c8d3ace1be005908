// Chooses the runs to keep, if `enough_years` is set.
import ./areas { Area }
import ./estimates { Estimator }
import ./library { NonNegative, Run }
import ./occupancy { Occupancy }
import ./spacing

// The years of room that a run needs, if the full shift gives it `space`.
fn years_needed(run: Run, space: Int, enough_years: NonNegative) -> NonNegative {
  if run.is_marked or run.growth == 0 { return 0 }
  min(enough_years, (space - run.length) / run.growth)
}

// Says of each run whether it's kept. `full_shift` has the spaces with only the marked runs kept.
pub fn choose(stacks: Occupancy, full_shift: [Int], enough_years: NonNegative) -> List<Bool> {
  runs = stacks.library.runs
  years = List.filled_by(runs.size, run => years_needed(runs[run], full_shift[run], enough_years))
  needs = List.filled_by(runs.size, run => runs[run].growth * years[run])
  surpluses = List.filled_by(runs.size, run => stacks.own_room(run) - needs[run])
  var kept = surpluses.map(surplus => surplus >= 0)
  for holding in stacks.library.survey {
    if not stacks.library.shelves[holding.shelf].suits(runs[holding.run]) {
      kept[holding.run] = false
    }
  }

  var estimator = Estimator(stacks, years)

  // Every area before `next` is enough.
  var next = 0
  while next < runs.size {
    if kept[next] {
      next += 1
      continue
    }

    area = areas.around(kept, next)
    if neighbor(runs, surpluses, area) is some(run)
        and not (estimator.is_enough(area) else is_enough(stacks, area, needs)) {
      kept[run] = false
    } else {
      next = area.end
    }
  }

  kept
}

// The unmarked run beside `area` with more own room beyond its need, or the earlier on a tie.
fn neighbor(runs: [Run], surpluses: [Int], area: Area) -> Size? {
  has_earlier = area.first > 0 and not runs[area.first - 1].is_marked
  has_later = area.end < runs.size and not runs[area.end].is_marked
  if has_earlier and (not has_later or surpluses[area.first - 1] >= surpluses[area.end]) {
    return area.first - 1
  }

  if has_later { area.end } else { none }
}

// The area fits, and once it's shared out, each of its runs has the room that it needs.
fn is_enough(stacks: Occupancy, area: Area, needs: [Int]) -> Bool {
  Area { first, end } = area
  runs = stacks.library.runs
  wanted = List.filled_by(end - first, at => runs[first + at].length + needs[first + at])
  spacing.would_allot(stacks.shelves_for(first, end), runs[first..end], wanted)
}
