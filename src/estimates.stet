// Says whether an area is enough without sharing it out, which takes hundreds of times as long.
//
// If every run of an area can have some years of room at once, then a fair sharing gives each at
// least that. So the area is enough if they can all have as many years as any of them needs. And it
// isn't if they can all have some years, but not with more for those that need more.
import ./library { NonNegative, Run }
import ./zones { Piece }

// A level is a number of years, in these parts of a year.
const levels_per_year = 4096

// `hint` is the level that last showed an area to fall short, which usually does so again once that
// area has taken in a run.
pub type Estimator { hint: NonNegative }

pub fn Estimator.new() -> Estimator { Estimator { hint: 0 } }

// Returns whether the runs fit the shelving and a fair sharing meets every need, or none if only
// sharing them out can tell. Each need is a length of room, and is 0 if its run doesn't grow.
pub fn Estimator.estimate(edit self, pieces: [Piece], runs: [Run], needs: [NonNegative]) -> Bool? {
  proved require needs.size == runs.size
  claim never panics
  claim terminates

  if not fits_needs(pieces, runs, needs, 0) { return false }
  var low = 0, high = try most_years(runs, needs).checked_mul(levels_per_year)
  if fits_evenly(pieces, runs, high) { return true }

  var level = @hint
  while high - low > 1 {
    decreases high - low

    if not (low < level < high) { level = low + (high - low) / 2 }
    match (fits_evenly(pieces, runs, level), fits_needs(pieces, runs, needs, level)) {
      (true, true) => low = level
      (false, false) => high = level
      (false, true) => return none
      (true, false) => {
        @hint = level
        return false
      }
    }
  }

  none
}

// The fewest whole years of room that would meet every need.
fn most_years(runs: [Run], needs: [NonNegative]) -> NonNegative {
  proved require needs.size == runs.size

  var most: NonNegative = 0
  for at, run in runs {
    if run.growth > 0 { most = max(most, needs[at].ceil_div(run.growth)) }
  }

  most
}

// Every run can have the level's years of room, rounded up.
fn fits_evenly(pieces: [Piece], runs: [Run], level: NonNegative) -> Bool {
  fits(pieces, runs, at => (i128(runs[at].growth) * level + levels_per_year - 1) / levels_per_year)
}

// Every run can have the level's years of room, rounded down, or what it needs if that's more.
fn fits_needs(pieces: [Piece], runs: [Run], needs: [NonNegative], level: NonNegative) -> Bool {
  proved require needs.size == runs.size

  fits(pieces, runs, at => max(i128(runs[at].growth) * level / levels_per_year, i128(needs[at])))
}

// The runs can be packed tight, each with its books and the room that `room_of` gives for its
// index.
inline fn fits(pieces: [Piece], runs: [Run], room_of: fn(Size) -> i128) -> Bool {
  var next = 0                 // The first piece that no run has reached.
  var free = 0, clearance = 0  // These are of the piece before that.
  for at, run in runs {
    // No stacks are so long that they'd have more than an Int.
    var left = NonNegative.of(run.length + room_of(at)) else return false
    while clearance < run.height or free < left {
      decreases pieces.size - next

      if clearance >= run.height { left -= free }
      piece = pieces.get(next) else return false
      free = piece.length
      clearance = piece.clearance
      next += 1
    }

    free -= left
  }

  true
}
