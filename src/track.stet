// The usable shelving, laid end to end as one line. A position on it is a count of millimeters from
// the start of the first shelf. Books skip any part that's too low for them.
part proofs/track

import ./library { Positive, Shelf }

pub data Span { start: Int, end: Int }

pub fn Span.length(self) -> Int { @end - @start }

pub fn Span.overlap(self, other: Span) -> Span {
  Span { start: max(@start, other.start), end: min(@end, other.end) }
}

pub spec fn shelving(shelves: [Shelf]) -> Int {
  claim result >= 0

  shelves.sum(shelf => shelf.usable())
}

// The millimeter at `position` can take a book of `height`. So can the floor beyond the last shelf.
pub spec fn clears(shelves: [Shelf], height: Int, position: Int) -> Bool {
  opaque
  position >= shelving(shelves) or clearance_at(shelves, position) >= height
}

spec fn clearance_at(shelves: [Shelf], position: Int) -> Int {
  last = shelves.last() else return 0
  earlier = shelves[..shelves.size - 1]
  if position >= shelving(earlier) { last.clearance } else { clearance_at(earlier, position) }
}

// How many of the millimeters before `position` clear `height`.
pub spec fn room_before(shelves: [Shelf], height: Int, position: Int) -> Int {
  if position <= 0 { return 0 }
  room_before(shelves, height, position - 1) + Int(clears(shelves, height, position - 1))
}

pub spec fn room(shelves: [Shelf], height: Int, start: Int, end: Int) -> Int {
  room_before(shelves, height, end) - room_before(shelves, height, start)
}

// `span` has just `length` of room, and starts and ends with some of it.
pub spec fn is_tight(shelves: [Shelf], height: Int, length: Int, span: Span) -> Bool {
  0 <= span.start < span.end
    and room(shelves, height, span.start, span.end) == length
    and room(shelves, height, span.start, span.start + 1) == 1
    and room(shelves, height, span.end - 1, span.end) == 1
}

// Neighboring shelves with the same clearance are one zone, which makes long stacks quick to walk.
pub data Zone { span: Span, clearance: Positive }

pub type Track { pub readonly shelves: [Shelf], zones: List<Zone>, pub readonly whole: Span }
  claim @whole.start == 0 and @whole.end == shelving(@shelves)
  claim are_zones(@shelves, @zones, 0, @whole.end)

pub fn Track.new(shelves: [Shelf]) -> Track {
  proved require shelving(shelves) <= Int.max_value()
  claim identical(result.shelves, shelves)
  claim never panics

  var zones = List<Zone>(), end = 0
  for at, shelf in shelves {
    invariant end == shelving(shelves[..at]) and are_zones(shelves, zones, 0, end)

    proof clearance_of_shelf(shelves, at)
    if shelf.usable() == 0 { continue }
    start = end
    end += shelf.usable()
    if zones.last()?.clearance == shelf.clearance {
      zones[zones.size - 1].span.end = end
    } else {
      zones.push(Zone { span: Span { start, end }, clearance: shelf.clearance })
    }
  }

  Track { shelves, zones, whole: Span { start: 0, end } }
}

// Returns how much of `window` clears `height`.
pub fn Track.capacity(self, window: Span, height: Int) -> Int {
  require 0 <= window.start <= window.end <= @whole.end
  claim result == room(@shelves, height, window.start, window.end)
  claim never panics

  var total = 0
  zones = @zones_after(window.start)
  for at, zone in zones {
    invariant total == room(@shelves, height, window.start, passed(zones, at, window))

    proof room_in_zone(@shelves, zone, height)
    if zone.span.start >= window.end { break }
    if zone.clearance >= height { total += zone.span.overlap(window).length() }
  }

  total
}

// Returns the earliest part of `window` that has `length` of shelving that clears `height`.
pub fn Track.first_fit(self, window: Span, height: Int, length: Positive) -> Span? {
  require 0 <= window.start <= window.end <= @whole.end
  claim (result is none) == (room(@shelves, height, window.start, window.end) < length)
  claim if result is some(span) {
    is_tight(@shelves, height, length, span)
      and window.start <= span.start
      and span.end <= window.end
      and room(@shelves, height, window.start, span.start) == 0
  }

  claim never panics

  var start = window.end, needed: Int = length
  zones = @zones_after(window.start)
  for at, zone in zones {
    invariant 0 < needed == length - room(@shelves, height, window.start, passed(zones, at, window))
    invariant if needed == length {
      start == window.end
    } else {
      window.start <= start < passed(zones, at, window)
        and room(@shelves, height, window.start, start) == 0
        and room(@shelves, height, start, start + 1) == 1
    }

    proof room_in_zone(@shelves, zone, height)
    if zone.span.start >= window.end { break }
    if zone.clearance < height { continue }
    free = zone.span.overlap(window)
    start = min(start, free.start)
    if needed <= free.length() { return Span { start, end: free.start + needed } }
    needed -= free.length()
  }

  none
}

// Like `first_fit`, but returns the latest such part.
pub fn Track.last_fit(self, window: Span, height: Int, length: Positive) -> Span? {
  require 0 <= window.start <= window.end <= @whole.end
  claim (result is none) == (room(@shelves, height, window.start, window.end) < length)
  claim if result is some(span) {
    is_tight(@shelves, height, length, span)
      and window.start <= span.start
      and span.end <= window.end
      and room(@shelves, height, span.end, window.end) == 0
  }

  claim never panics

  var end = window.start, needed: Int = length
  zones = @zones_before(window.end)
  for at, zone in reverse zones {
    invariant 0
      < needed
      == length - room(@shelves, height, passed_back(zones, at, window), window.end)
    invariant if needed == length {
      end == window.start
    } else {
      passed_back(zones, at, window) < end <= window.end
        and room(@shelves, height, end, window.end) == 0
        and room(@shelves, height, end - 1, end) == 1
    }

    proof room_in_zone(@shelves, zone, height)
    if zone.span.end <= window.start { break }
    if zone.clearance < height { continue }
    free = zone.span.overlap(window)
    end = max(end, free.end)
    if needed <= free.length() { return Span { start: free.end - needed, end } }
    needed -= free.length()
  }

  none
}

pub fn Track.zones_after(self, position: Int) -> [Zone] {
  proved require 0 <= position <= @whole.end
  claim every zone in result { position < zone.span.end }
  claim if result.first() is some(first) {
    first.span.start <= position and are_zones(@shelves, result, first.span.start, @whole.end)
  } else {
    position == @whole.end
  }

  @zones[@zones.partition_point(zone => zone.span.end <= position)..]
}

fn Track.zones_before(self, position: Int) -> [Zone] {
  proved require 0 <= position <= @whole.end
  claim every zone in result { zone.span.start < position }
  claim if result.last() is some(last) {
    position <= last.span.end <= @whole.end and are_zones(@shelves, result, 0, last.span.end)
  } else {
    position == 0
  }

  @zones[..@zones.partition_point(zone => zone.span.start < position)]
}
