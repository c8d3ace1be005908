// How zones stand for the shelves, and lemmas about the room along them.
part of track

// The zones follow one another from `start` to `end`.
spec fn are_zones(shelves: [Shelf], zones: [Zone], start: Int, end: Int) -> Bool {
  if zones.size == 0 { return start == end }
  zones[0].span.start == start
    and zones[zones.size - 1].span.end == end
    and every at in 1..zones.size { zones[at - 1].span.end == zones[at].span.start }
    and every at in 0..zones.size {
      every earlier in 0..at { zones[earlier].span.end <= zones[at].span.start }
    }
    and every zone in zones { is_level(shelves, zone) and zone.span.end <= end }
}

spec fn is_level(shelves: [Shelf], zone: Zone) -> Bool {
  0 <= zone.span.start < zone.span.end <= shelving(shelves)
    and every position in zone.span.start..zone.span.end {
      clearance_at(shelves, position) == zone.clearance
    }
}

// How far through `window` a walk has come when it reaches `zones[at]`.
spec fn passed(zones: [Zone], at: Int, window: Span) -> Int {
  if 0 < at <= zones.size { min(zones[at - 1].span.end, window.end) } else { window.start }
}

// The same for a walk from the far end, which has done `zones[at..]`.
spec fn passed_back(zones: [Zone], at: Int, window: Span) -> Int {
  if 0 <= at < zones.size { max(zones[at].span.start, window.start) } else { window.end }
}

proof fn clearance_of_shelf(shelves: [Shelf], at: Int) {
  require 0 <= at < shelves.size
  claim shelving(shelves[..at]) + shelves[at].usable()
    == shelving(shelves[..at + 1])
    <= shelving(shelves)
  claim every position in shelving(shelves[..at])..shelving(shelves[..at + 1]) {
    clearance_at(shelves, position) == shelves[at].clearance
  }

  if at < shelves.size - 1 { clearance_of_shelf(shelves[..shelves.size - 1], at) }
}

proof fn room_grows(shelves: [Shelf], height: Int, start: Int, end: Int) {
  about room_before(shelves, height, start), room_before(shelves, height, end)
  claim if start <= end { 0 <= room(shelves, height, start, end) <= end - start }

  decreases max(end - start, 0)

  if start < end { room_grows(shelves, height, start, end - 1) }
}

proof fn room_in_zone(shelves: [Shelf], zone: Zone, height: Int) {
  require is_level(shelves, zone)
  claim every position in zone.span.start..=zone.span.end {
    room(shelves, height, zone.span.start, position)
      == if zone.clearance >= height { position - zone.span.start } else { 0 }
  }
}

pub proof fn room_on_shelf(shelves: [Shelf], at: Int, height: Int) {
  require 0 <= at < shelves.size

  spec start = shelving(shelves[..at])
  claim start + shelves[at].usable() == shelving(shelves[..at + 1]) <= shelving(shelves)
  claim every position in start..=start + shelves[at].usable() {
    room(shelves, height, start, position)
      == if shelves[at].clearance >= height { position - start } else { 0 }
  }

  clearance_of_shelf(shelves, at)
}
