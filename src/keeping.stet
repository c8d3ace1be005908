// Chooses the runs to keep, if `enough_years` is set.
//
// A run's *need* is a length of room, and never includes its books. Its *space* includes both.
import ./areas { is_sharing }
import ./library { Library, NonNegative, Run, marks_of, may_keep }
import ./occupancy { Occupancy }
import ./packing
import ./search
import ./spacing
import ./sufficiency

// Says of each run whether it's kept, and how much shelving it gets.
pub data Sharing { kept: List<Bool>, spaces: List<Int> }

// `full_shift` has the spaces with only the marked runs kept.
pub fn share_out(occupancy: Occupancy, full_shift: [Int]) -> Sharing {
  proved require is_sharing(occupancy.library, marks_of(occupancy.library.runs), full_shift)
  claim may_keep(occupancy.library, result.kept)
    and is_sharing(occupancy.library, result.kept, result.spaces)
  claim if occupancy.library.config.is_set(:enough_years) {
    meets_needs(occupancy.library, full_shift, result.kept, result.spaces)
  } else {
    result.kept == marks_of(occupancy.library.runs) and result.spaces == full_shift
  }

  claim never panics
  claim terminates

  full = Sharing { kept: occupancy.library.marks(), spaces: copy full_shift }
  if not occupancy.library.config.is_set(:enough_years) { return full }
  needs = work_out_needs(occupancy.library, full_shift)
  if sufficiency.can_keep_all(occupancy, needs) { return keep_all(occupancy) }

  // The search's shortcuts are only tested, so its answer is checked. The full shift always passes.
  checked_sharing(occupancy, search.choose(occupancy, needs), needs) else full
}

// Every run stays where it is, with its own room.
fn keep_all(occupancy: Occupancy) -> Sharing {
  claim result.kept == occupancy.library.runs.map(_ => true)
  claim is_sharing(occupancy.library, result.kept, result.spaces)
  claim never panics

  runs = occupancy.library.runs
  Sharing {
    kept: List.filled(runs.size, true),
    spaces: List.filled_by(runs.size, run => runs[run].length + occupancy.own_room(run)),
  }
}

// Shares out the areas between the `kept` runs, or returns none if that doesn't meet every need.
fn checked_sharing(occupancy: Occupancy, take kept: List<Bool>, needs: [NonNegative]) -> Sharing? {
  proved require kept.size == needs.size == occupancy.library.runs.size
  claim if result is some(sharing) {
    sharing.kept == old kept
      and is_sharing(occupancy.library, sharing.kept, sharing.spaces)
      and every at, run in occupancy.library.runs { sharing.spaces[at] - run.length >= needs[at] }
  }

  claim never panics
  claim terminates

  spaces = areas.allot(occupancy, kept) catch spacing.DoesNotFit(_) { return none }
  for at, run in occupancy.library.runs {
    if spaces[at] - run.length < needs[at] { return none }
  }

  Sharing { kept, spaces }
}

// Each run's space has the room that it needs, or else all are kept where they have enough.
pub spec fn meets_needs(library: Library, full_shift: [Int], kept: [Bool], spaces: [Int]) -> Bool {
  if not (full_shift.size == library.runs.size == spaces.size) { return false }
  needs = rooms_needed(library, full_shift)
  every at, run in library.runs { spaces[at] - run.length >= needs[at] }
    or (every is_kept in kept { is_kept } and sufficiency.has_enough_room(library, needs))
}

spec fn rooms_needed(library: Library, full_shift: [Int]) -> [Int] {
  Library { runs, config, .. } = library
  if full_shift.size != runs.size { return [] }
  range_list(0, runs.size)
    .map(at => room_needed(runs[at], full_shift[at] - runs[at].length, config.get(:enough_years)))
}

// An unmarked run needs `enough_years` of room, or the whole years of its `full_room` if that's
// fewer.
spec fn room_needed(run: Run, full_room: Int, enough_years: Int) -> Int {
  opaque
  if run.is_marked or run.growth == 0 {
    0
  } else {
    run.growth * min(enough_years, full_room / run.growth)
  }
}

fn work_out_needs(library: Library, full_shift: [Int]) -> List<NonNegative> {
  proved require packing.are_enough(library.runs, full_shift)
  claim result == rooms_needed(library, full_shift)
  claim every at, run in library.runs { run.length + result[at] <= full_shift[at] }
  claim never panics

  Library { runs, config, .. } = library
  List.filled_by(
    runs.size,
    at => work_out_need(runs[at], full_shift[at] - runs[at].length, config.get(:enough_years)),
  )
}

fn work_out_need(run: Run, full_room: NonNegative, enough_years: NonNegative) -> NonNegative {
  claim result == room_needed(run, full_room, enough_years) and result <= full_room
  claim never panics

  if run.is_marked or run.growth == 0 { return 0 }
  run.growth * min(enough_years, full_room / run.growth)
}
