// Says which runs may go on a shelf.
//
// If the survey is wrong, filling a shelf to its planned length takes other books than the plan
// had in mind. So staff are told how far they may go, in either direction, before a run is too
// tall.
import ./library { Run }

// The runs from `first` to `last`, including both.
pub data RunRange { first: Size, last: Size }

// `latest` has the last answer for each clearance, since the next move nearly always has the same.
pub type Allowances { pub readonly runs: [Run], latest: Map<Int, RunRange> }
  claim every clearance, range in @latest { is_all_that_clears(@runs, range, clearance) }

pub fn Allowances.new(runs: [Run]) -> Allowances { Allowances { runs, latest: Map() } }

// Returns `run` and its neighbors, as far as the nearest that's taller than `clearance`.
pub fn Allowances.around(edit self, run: Size, clearance: Int) -> RunRange {
  require run < @runs.size, @runs[run].height <= clearance
  claim result.first <= run <= result.last
  claim is_all_that_clears(@runs, result, clearance)

  if @latest.get(clearance) is some(known) and known.first <= run <= known.last { return known }
  var range = RunRange { first: run, last: run }
  while range.first > 0 and @runs[range.first - 1].height <= clearance { range.first -= 1 }
  while range.last + 1 < @runs.size and @runs[range.last + 1].height <= clearance {
    range.last += 1
  }

  @latest[clearance] = range
  range
}

spec fn is_all_that_clears(runs: [Run], range: RunRange, clearance: Int) -> Bool {
  RunRange { first, last } = range
  first <= last < runs.size
    and every run in first..=last { runs[run].height <= clearance }
    and (first == 0 or runs[first - 1].height > clearance)
    and (last == runs.size - 1 or runs[last + 1].height > clearance)
}
