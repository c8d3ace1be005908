import ./samples

test "joining shelves leaves every millimeter of an area with its clearance" (seed: u64) {
  library = samples.random_library(seed, each(5, 40, 900), margin: each(0, 3))
  occupancy = Occupancy(library)
  zones = Zones(occupancy)
  for first in 0..library.runs.size {
    for end in first + 1..=library.runs.size {
      expect samples.clearances(as_shelves(zones.pieces_for(RunRange { first, end })))
        == samples.clearances(occupancy.shelves_for(first, end))
    }
  }
}
