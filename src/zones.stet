// An area's shelving in few pieces, for the search, which judges many areas.
import ./library { NonNegative, Positive, RunRange, Shelf }
import ./occupancy { Occupancy }
import ./track { Span, Track, shelving }

// Some usable shelving with one clearance. Unlike a Shelf, it's cheap to make by the million.
pub data Piece { length: NonNegative, clearance: Positive }

fn Piece.of(shelf: Shelf) -> Piece { Piece { length: shelf.usable(), clearance: shelf.clearance } }

// `shelf_starts` has each shelf's position on `line`.
pub type Zones { pub readonly occupancy: read Occupancy, line: Track, shelf_starts: List<Int> }
  claim @shelf_starts.size == @occupancy.library.shelves.size
  claim identical(@line.shelves, @occupancy.library.shelves)
  claim every at, start in @shelf_starts {
    start == shelving(@line.shelves[..at]) <= @line.whole.end
  }

pub fn Zones.new(occupancy: Occupancy) -> Zones {
  claim identical(result.occupancy, occupancy)
  claim never panics

  shelves = occupancy.library.shelves
  var shelf_starts = List<Int>(), end = 0
  for at, shelf in shelves {
    invariant end == shelving(shelves[..at]) and shelf_starts.size == at
    invariant every earlier, start in shelf_starts {
      start == shelving(shelves[..earlier]) <= shelving(shelves)
    }

    shelf_starts.push(end)
    end += shelf.usable()
  }

  Zones { occupancy, line: Track(shelves), shelf_starts }
}

// The shelving of `Occupancy.shelves_for`, with neighbors joined if they have the same clearance.
// The first and the last shelf stay apart, since the area may have only a part of them.
pub fn Zones.pieces_for(self, area: RunRange) -> List<Piece> {
  proved require area.first < area.end <= @occupancy.library.runs.size
  claim result.sum(piece => piece.length) <= Int.max_value()
  claim never panics

  RunRange { first, end } = area
  first_shelf = @occupancy.first_area_shelf(first)
  last_shelf = @occupancy.last_area_shelf(end)
  head = Piece.of(@occupancy.part_for(first_shelf, first, end))
  var pieces: List<Piece> = [head]
  if last_shelf <= first_shelf { return pieces }
  between = Span { start: @shelf_starts[first_shelf + 1], end: @shelf_starts[last_shelf] }
  proof ends_are_within_widths(@line.shelves, first_shelf, last_shelf)
  var start = between.start
  for zone in @line.zones_after(start) {
    invariant between.start <= start <= between.end
      and pieces.sum(piece => piece.length) == head.length + start - between.start

    stop = min(zone.span.end, between.end)
    if stop <= start { break }
    pieces.push(Piece { length: stop - start, clearance: zone.clearance })
    start = stop
  }

  pieces.push(Piece.of(@occupancy.part_for(last_shelf, first, end)))
  pieces
}

// Makes a shelf of each piece that has any length.
pub fn as_shelves(pieces: [Piece]) -> List<Shelf> {
  claim shelving(result) == pieces.sum(piece => piece.length)
  claim never panics

  var shelves = List<Shelf>()
  for Piece { length, clearance } in pieces {
    if length > 0 { shelves.push(Shelf { name: "", width: length, clearance }) }
  }

  shelves
}

proof fn ends_are_within_widths(shelves: [Shelf], first: Int, last: Int) {
  require 0 <= first < last < shelves.size

  spec between = shelving(shelves[..last]) - shelving(shelves[..first + 1])
  claim between >= 0
  claim shelves[first].width + between + shelves[last].width
    <= shelves[..last + 1].sum(shelf => shelf.width)
    <= shelves.sum(shelf => shelf.width)

  if first + 1 < last { ends_are_within_widths(shelves, first, last - 1) }
}
