import ./model
import ./plan { Plan }
import ./samples

test "the kept runs and the rooms are the model's, and no run is short of its need" (seed: u64) {
  var stacks = samples.random_library(seed, each(5, 40, 900), max_shelves: 20, margin: each(0, 3))
  stacks = samples.with_marks(stacks, seed, each(0, 6))
  years = each(0, 1, 4, Int.max_value())
  stacks.config.set(:enough_years, years)
  if model.rooms(stacks, stacks.marks()) is none {
    expect Plan(stacks) fails spacing.DoesNotFit { .. }
    return
  }

  plan = Plan(stacks)
  expect plan.kept == model.kept_runs(stacks, years)
  rooms = List.filled_by(stacks.runs.size, run => plan.spaces[run] - stacks.runs[run].length)
  expect rooms == model.rooms(stacks, plan.kept)
  for run, needed in model.needs(stacks, years) { expect rooms[run] >= needed }
}
