// The usable shelving, laid end to end as one line. A position on it is a count of millimeters from
// the start of the first shelf. Books skip any part that's too low for them.
import ./library { Positive, Shelf }

pub data Span { start: Int, end: Int }

pub fn Span.length(self) -> Int { @end - @start }

fn Span.overlap(self, other: Span) -> Span {
  Span { start: max(@start, other.start), end: min(@end, other.end) }
}

// Neighboring shelves with the same clearance are one zone, which makes long stacks quick to walk.
type Zone { span: Span, clearance: Int }

pub type Track { zones: List<Zone>, pub readonly whole: Span }

pub fn Track.new(shelves: [Shelf]) -> Track {
  var zones = List<Zone>(), end = 0
  for shelf in shelves {
    if shelf.usable() == 0 { continue }
    start = end
    end += shelf.usable()
    if zones.last()?.clearance == shelf.clearance {
      zones[zones.size - 1].span.end = end
    } else {
      zones.push(Zone { span: Span { start, end }, clearance: shelf.clearance })
    }
  }

  Track { zones, whole: Span { start: 0, end } }
}

// Returns how much of `window` clears `height`.
pub fn Track.capacity(self, window: Span, height: Int) -> Int {
  var total = 0
  for zone in @zones_after(window.start) {
    if zone.span.start >= window.end { break }
    if zone.clearance >= height { total += zone.span.overlap(window).length() }
  }

  total
}

// Returns the earliest part of `window` that has `length` of shelving that clears `height`.
pub fn Track.first_fit(self, window: Span, height: Int, length: Positive) -> Span? {
  var start = window.end, needed: Int = length
  for zone in @zones_after(window.start) {
    if zone.span.start >= window.end { break }
    if zone.clearance < height { continue }
    free = zone.span.overlap(window)
    start = min(start, free.start)
    if needed <= free.length() { return Span { start, end: free.start + needed } }
    needed -= free.length()
  }

  none
}

// Like `first_fit`, but returns the latest such part.
pub fn Track.last_fit(self, window: Span, height: Int, length: Positive) -> Span? {
  var end = window.start, needed: Int = length
  for zone in reverse @zones_before(window.end) {
    if zone.span.end <= window.start { break }
    if zone.clearance < height { continue }
    free = zone.span.overlap(window)
    end = max(end, free.end)
    if needed <= free.length() { return Span { start: free.end - needed, end } }
    needed -= free.length()
  }

  none
}

fn Track.zones_after(self, position: Int) -> [Zone] {
  @zones[@zones.partition_point(zone => zone.span.end <= position)..]
}

fn Track.zones_before(self, position: Int) -> [Zone] {
  @zones[..@zones.partition_point(zone => zone.span.start < position)]
}
