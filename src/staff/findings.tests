// What one team found as it worked, for tests to look at. No decision of the team's rests on it.

// `loads` is the length that was really on each shelf at this checkpoint.
pub data Visit { cartload: Int, measured: Int, noted: Int, is_passed: Bool, loads: List<Int> }

pub data Findings {
  surprises: Int = 0,  // Rows that weren't as their "Take", "From" and "Books" said.
  visits: List<Visit> = [],
  inspected: List<Int> = [],  // The shelves that they were told to see are empty.
  reported: List<Int> = [],   // Those of them that still had books.
  stopped_in: Int? = none,    // The first cartload in which they were told to stop.
}

pub fn Findings.add_stop(edit self, cartload: Int) { @stopped_in = @stopped_in else cartload }

pub fn Findings.add_visit(edit self, take visit: Visit) {
  if not visit.is_passed { @add_stop(visit.cartload) }
  @visits.push(visit)
}

pub fn Findings.add_inspection(edit self, shelf: Int, is_empty: Bool) {
  @inspected.push(shelf)
  if not is_empty { @reported.push(shelf) }
}
