// Says which runs may go on a shelf.
//
// If the survey is wrong, filling a shelf to its planned length takes other books than the plan
// had in mind. So staff are told how far they may go, in either direction, before a run is too
// tall, or is kept.
import ./library { Run, RunRange }

// `latest` has the last answer for each clearance, since the next move nearly always has the same.
pub type Allowances {
  pub readonly runs: [Run],
  pub readonly kept: [Bool],
  latest: Map<Int, RunRange>,
}
  claim @kept.size == @runs.size
  claim every clearance, range in @latest { is_all_that_may_go(@runs, @kept, range, clearance) }

pub fn Allowances.new(runs: [Run], kept: [Bool]) -> Allowances {
  require kept.size == runs.size

  Allowances { runs, kept, latest: Map() }
}

// Returns `run` and its neighbors, as far as the nearest that's kept or taller than `clearance`.
pub fn Allowances.around(edit self, run: Size, clearance: Int) -> RunRange {
  require run < @runs.size, @may_go(run, clearance)
  claim result.first <= run < result.end
  claim is_all_that_may_go(@runs, @kept, result, clearance)

  if @latest.get(clearance) is some(known) and known.has(run) { return known }
  var range = RunRange { first: run, end: run + 1 }
  while range.first > 0 and @may_go(range.first - 1, clearance) { range.first -= 1 }
  while range.end < @runs.size and @may_go(range.end, clearance) { range.end += 1 }
  @latest[clearance] = range
  range
}

fn Allowances.may_go(self, run: Size, clearance: Int) -> Bool {
  not @kept[run] and @runs[run].height <= clearance
}

spec fn is_all_that_may_go(runs: [Run], kept: [Bool], range: RunRange, clearance: Int) -> Bool {
  RunRange { first, end } = range
  first < end <= runs.size == kept.size
    and every run in first..end { not kept[run] and runs[run].height <= clearance }
    and (first == 0 or kept[first - 1] or runs[first - 1].height > clearance)
    and (end == runs.size or kept[end] or runs[end].height > clearance)
}
