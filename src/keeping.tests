import ./library { Holding }
import ./model
import ./plan { Plan }
import ./samples

test "the kept runs and the rooms are the model's, and no run is short of its need" (seed: u64) {
  var library = samples.random_library(seed, each(5, 40, 900), max_shelves: 20, margin: each(0, 3))
  library = samples.with_marks(library, seed, each(0, 6))
  years = each(0, 1, 4, Int.max_value())
  library.config.set(:enough_years, years)
  expect_as_modeled(library, years)
}

test "a finished shift moves nothing more if it has enough room, and else is planned as usual" (
  seed: u64,
) {
  var library = samples.random_library(seed, each(5, 40, 900), max_shelves: 20, margin: each(0, 3))
  library = samples.with_marks(library, seed, each(0, 6))
  years = each(1, 4, Int.max_value())
  library.config.set(:enough_years, years)
  plan = Plan(library) catch spacing.DoesNotFit(_) { return }
  expect_as_modeled(Library { ..library, survey: plan.layout }, years)
}

fn expect_as_modeled(library: Library, years: Int) {
  if model.rooms(library, library.marks()) is none {
    expect Plan(library) fails spacing.DoesNotFit { .. }
    return
  }

  plan = Plan(library)
  expect plan.kept == model.kept_runs(library, years)
  rooms = List.filled_by(library.runs.size, run => plan.spaces[run] - library.runs[run].length)
  expect rooms == model.rooms(library, plan.kept)
  needs = model.needs(library, years)
  if model.has_enough_room(library, needs) {
    expect plan.cartloads.is_empty()
  } else {
    for run, needed in needs { expect rooms[run] >= needed }
  }
}

test "large areas grow as in the model, and leave no run short of its need" (seed: u64) {
  var library = samples.random_library(seed, each(40, 900), max_shelves: 30)
  library = samples.with_marks(library, seed, each(0, 12))
  years = each(1, Int.max_value())
  library.config.set(:enough_years, years)
  occupancy = Occupancy(library)
  full_shift = areas.allot(occupancy, library.marks()) catch spacing.DoesNotFit(_) { return }
  needed = model.needs(library, years)
  if model.has_enough_room(library, needed) { return }

  needs = work_out_needs(library, full_shift)
  (large_above, runs_per_neighbor) = each((2, 1), (4, 2))
  kept = search.choose(occupancy, needs, search.Pace { large_above, runs_per_neighbor })
  expect kept == model.kept_runs(library, years, large_above, runs_per_neighbor)
  rooms = model.rooms(library, kept) else panic("an area doesn't fit")
  for run, room in rooms { expect room >= needed[run] }
}

// Each run has 100 mm of books on a shelf of its own, and needs 1 mm of room.
fn runs_in_areas(rooms: [Int]) -> Int {
  var library = Library {
    shelves: samples.shelves_of(rooms.map(room => (100 + room, 1))),
    runs: rooms.map(_ => samples.run_of(100, 1)),
    survey: List.filled_by(rooms.size, at => Holding { shelf: at, run: at, length: 100 }),
  }

  library.config.set(:margin_mm, 0)
  library.config.set(:enough_years, 1)
  Plan(library).kept.count(is_kept => not is_kept)
}

test "an area of more than 200 runs takes in a neighbor for every 50, though one would do" {
  (size, taken) = each((200, 1), (201, 4), (249, 4), (250, 5))
  roomy = List.filled(10, 1000)
  expect runs_in_areas(List.filled(size, 0) + roomy) == size + taken
  expect runs_in_areas(roomy + List.filled(size, 0)) == size + taken
}

test "areas that meet take in more only if one of them was already large" {
  roomy = List.filled(10, 1000)
  expect runs_in_areas(List.filled(200, 0) + [1000] + List.filled(200, 0) + roomy) == 401

  // The first area has enough with 201 runs, and then one of a single run joins it.
  expect runs_in_areas([3000] + List.filled(200, 0) + [2000, 0] + roomy) == 201 + 1 + 4
}
