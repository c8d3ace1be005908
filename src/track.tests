import ./samples

test "a track agrees with a list of every millimeter" (seed: u64, from: u8, to: u8) {
  shelves = samples.random_library(seed, 5, margin: each(0, 2)).shelves
  cells = samples.clearances(shelves)
  track = Track(shelves)
  expect track.whole == Span { start: 0, end: cells.size }

  ends = [Int(from) % (cells.size + 1), Int(to) % (cells.size + 1)].sorted()
  window = Span { start: ends[0], end: ends[1] }
  for height in 1..=4 {
    var free = List<Int>()
    for cell in window.start..window.end {
      if cells[cell] >= height { free.push(cell) }
    }

    expect track.capacity(window, height) == free.size
    expect track.first_fit(window, height, free.size + 1) is none
    expect track.last_fit(window, height, free.size + 1) is none
    for length in 1..=free.size {
      expect track.first_fit(window, height, length)
        == Span { start: free[0], end: free[length - 1] + 1 }
      expect track.last_fit(window, height, length)
        == Span { start: free[free.size - length], end: free[free.size - 1] + 1 }
    }
  }
}
