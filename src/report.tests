import ./samples
import ./spacing

test "a forecast is printed just when the measurement is out, and more is to come" (seed: u64) {
  var library = samples.random_library(seed, 200, max_shelves: 30)
  tolerance = each(0, 6, 50)
  library.config.set(:tolerance_mm, tolerance)
  library.config.set(:cart_mm, 100)
  plan = Plan(library) catch spacing.DoesNotFit(_) { return }
  stretches = carts.stretches(plan.cartloads)
  for cartload in plan.cartloads {
    Checkpoint { first_shelf, last_shelf, expected, .. } =
      Reading(plan, cartload.number, 0, 0).checkpoint
    finish = stretches[cartload.stretch - 1].finishing_shelf()
    is_all_seen = first_shelf <= finish <= last_shelf
    for drift in [-tolerance - 1, -tolerance, -1, 0, 1, tolerance, tolerance + 1] {
      if expected + drift < 0 { continue }
      for noted in [0, 1, tolerance + 1] {
        text = verdict(Reading(plan, cartload.number, expected + drift, noted), library.shelves)
        expect text.contains("At this rate") == (drift.abs() > tolerance and not is_all_seen)
        expect text.contains("On course") == (drift.abs() + noted <= tolerance)
      }
    }
  }
}
