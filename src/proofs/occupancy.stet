// Lemmas about how a shelf is divided.
part of occupancy

// More free length leaves no less on either side of a dividing point.
pub proof fn both_shares_grow(less: Int, more: Int, books: Int, load: Int) {
  require 0 <= less <= more, 0 <= books <= load
  claim 0 <= share(more, books, load) - share(less, books, load) <= more - less
}

pub proof fn shares_are_in_order(library: Library, shelf: Int, start: Int, end: Int) {
  require is_consistent(library), 0 <= shelf < library.shelves.size, start <= end

  spec load = length_on_shelf(library.survey, shelf)
  claim 0
    <= room_until(library, shelf, start)
    <= room_until(library, shelf, end)
    <= free_on(library, shelf)
  claim share(free_on(library, shelf), 0, load) == 0
  claim load == 0 or share(free_on(library, shelf), load, load) == free_on(library, shelf)
  claim load >= 0 and load + free_on(library, shelf) <= library.shelves[shelf].width
  claim before_shelf(library.survey, shelf + 1) == before_shelf(library.survey, shelf) + load
}

proof fn runs_are_sorted(holdings: [Holding]) {
  require is_in_order(holdings)
  claim every last in 0..holdings.size {
    every at in 0..=last { holdings[at].run <= holdings[last].run }
  }
}

proof fn is_a_slice(holdings: [Holding], first: Int, end: Int, from: Int, to: Int) {
  require 0 <= from <= to <= holdings.size
  require every at, holding in holdings { (first <= holding.run < end) == (from <= at < to) }
  claim holdings[from..to] == holdings.filter(holding => first <= holding.run < end)

  last = holdings.size - 1
  if last >= 0 {
    is_a_slice(holdings[..last], first, end, min(from, last), min(to, last))
  }
}

proof fn parts_are_within_widths(shelves: [Shelf], parts: [Shelf], from: Int) {
  require 0 <= from <= from + parts.size <= shelves.size
  require every at, piece in parts { piece.width == shelves[from + at].width }
  claim shelving(parts) <= shelves[..from + parts.size].sum(shelf => shelf.width)

  if parts.size > 0 {
    parts_are_within_widths(shelves, parts[..parts.size - 1], from)
  }
}

pub proof fn area_is_on_shelves(library: Library, first: Int, end: Int) {
  require is_consistent(library), 0 <= first < end <= library.runs.size
  claim first_area_shelf_of(library, first)
    <= last_area_shelf_of(library, end)
    < library.shelves.size
  claim shelving(area_shelves(library, first, end)) <= Int.max_value()

  parts_are_within_widths(
    library.shelves,
    area_shelves(library, first, end),
    first_area_shelf_of(library, first),
  )
}
