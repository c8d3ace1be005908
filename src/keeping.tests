import ./model
import ./plan { Plan }
import ./samples

test "the kept runs and the rooms are the model's, and no run is short of its need" (seed: u64) {
  var stacks = samples.random_library(seed, each(5, 40, 900), max_shelves: 20, margin: each(0, 3))
  stacks = samples.with_marks(stacks, seed, each(0, 6))
  years = each(0, 1, 4, Int.max_value())
  stacks.config.set(:enough_years, years)
  expect_as_modeled(stacks, years)
}

test "a finished shift moves nothing more if it has enough room, and else is planned as usual" (
  seed: u64,
) {
  var stacks = samples.random_library(seed, each(5, 40, 900), max_shelves: 20, margin: each(0, 3))
  stacks = samples.with_marks(stacks, seed, each(0, 6))
  years = each(1, 4, Int.max_value())
  stacks.config.set(:enough_years, years)
  plan = Plan(stacks) catch spacing.DoesNotFit(_) { return }
  expect_as_modeled(Library { ..stacks, survey: plan.layout }, years)
}

fn expect_as_modeled(stacks: Library, years: Int) {
  if model.rooms(stacks, stacks.marks()) is none {
    expect Plan(stacks) fails spacing.DoesNotFit { .. }
    return
  }

  plan = Plan(stacks)
  expect plan.kept == model.kept_runs(stacks, years)
  rooms = List.filled_by(stacks.runs.size, run => plan.spaces[run] - stacks.runs[run].length)
  expect rooms == model.rooms(stacks, plan.kept)
  needs = model.needs(stacks, years)
  if model.has_enough_room(stacks, needs) {
    expect plan.cartloads.is_empty()
  } else {
    for run, needed in needs { expect rooms[run] >= needed }
  }
}
