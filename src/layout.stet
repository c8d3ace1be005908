// Decides what each shelf holds when the shift is over.
import ./library { Holding, Run, Shelf, is_in_order, is_layout, length_of_run, length_on_shelf }
import ./packing { fill_end, fits, pack_end }
import ./track { shelving }

// About the thickness of a volume. Nobody can shelve or move less than this.
const sliver = 25

// Spreads each run evenly over its space, so that there's room on all of its shelves.
pub fn spread(shelves: [Shelf], runs: [Run], survey: [Holding], spaces: [Int]) -> List<Holding> {
  require spaces.size == runs.size
  require every run in 0..spaces.size { spaces[run] >= runs[run].length }
  proved require fits(shelves, runs, spaces) and shelving(shelves) <= Int.max_value()
  proved require survey.sum(holding => holding.length) <= Int.max_value()
  claim is_layout(shelves, runs, result)
  claim every holding in result { is_in_its_space(shelves, runs, spaces, holding) }
  claim never panics
  claim terminates

  breaks = surveyed_breaks(survey)
  var holdings = List<Holding>(), shelf = 0, position = 0
  var allotted = 0  // How much of this shelf has been given out, as books or as room.
  for index, run in runs {
    invariant is_on_shelf(shelves, shelf, allotted)
      and 0 <= position <= shelving(shelves[..shelf]) + allotted
    invariant shelving(shelves[..shelf]) + allotted
      == pack_end(shelves, runs[..index], spaces[..index], 0)

    proof packing.around(shelves, runs, spaces, index, 0)
    spec start = pack_end(shelves, runs[..index], spaces[..index], 0)
    spec end = pack_end(shelves, runs[..index + 1], spaces[..index + 1], 0)
    var books: Int = run.length, space = spaces[index]
    while space > 0 {
      invariant 0 <= books <= space
      invariant is_filled_up_to(shelves, runs, holdings, shelf, allotted)
      invariant every other in 0..runs.size {
        length_of_run(holdings, other)
          == if other < index {
            runs[other].length
          } else if other == index {
            run.length - books
          } else {
            0
          }
      }

      invariant is_on_shelf(shelves, shelf, allotted)
        and 0 <= position <= shelving(shelves[..shelf]) + allotted
      invariant fill_end(shelves, run.height, space, shelving(shelves[..shelf]) + allotted) == end
      invariant shelving(shelves[..shelf]) + allotted >= start
      invariant every holding in holdings { is_in_its_space(shelves, runs, spaces, holding) }
      decreases (shelves.size - shelf, space)

      prove shelf < shelves.size
      proof track.room_on_shelf(shelves, shelf, run.height)
      slot = min(shelves[shelf].usable() - allotted, space)
      if slot == 0 or shelves[shelf].clearance < run.height {
        shelf += 1
        allotted = 0
        continue
      }

      length = portion(books, space, slot, position, breaks)
      if length > 0 { holdings.push(Holding { shelf, run: index, length }) }
      position += length
      books -= length
      space -= slot
      allotted += slot
    }
  }

  holdings
}

// The holding fits in the part of its shelf that's its run's, so it takes no other run's room.
pub spec fn is_in_its_space(
  shelves: [Shelf],
  runs: [Run],
  spaces: [Int],
  holding: Holding,
) -> Bool {
  Holding { shelf, run, length } = holding
  if shelf >= shelves.size or run >= runs.size or spaces.size != runs.size { return false }
  start = max(shelving(shelves[..shelf]), pack_end(shelves, runs[..run], spaces[..run], 0))
  end = min(
    shelving(shelves[..shelf + 1]),
    pack_end(shelves, runs[..run + 1], spaces[..run + 1], 0),
  )
  length <= end - start
}

spec fn is_on_shelf(shelves: [Shelf], shelf: Int, allotted: Int) -> Bool {
  0 <= shelf <= shelves.size and 0 <= allotted <= (shelves.get(shelf)?.usable() else 0)
}

pub spec fn is_cleared(shelves: [Shelf], runs: [Run], holding: Holding) -> Bool {
  holding.shelf < shelves.size
    and holding.run < runs.size
    and runs[holding.run].height <= shelves[holding.shelf].clearance
}

// The holdings are sound so far, and reach no further than `allotted` along the shelf `current`.
spec fn is_filled_up_to(
  shelves: [Shelf],
  runs: [Run],
  holdings: [Holding],
  current: Int,
  allotted: Int,
) -> Bool {
  is_in_order(holdings)
    and every holding in holdings {
      holding.shelf <= current and is_cleared(shelves, runs, holding)
    }
    and every shelf in 0..shelves.size {
      length_on_shelf(holdings, shelf) <= shelves[shelf].usable()
        and (shelf != current or length_on_shelf(holdings, shelf) <= allotted)
        and (shelf <= current or length_on_shelf(holdings, shelf) == 0)
    }
}

// Returns the positions in the collection at which a shelf or a run now ends.
fn surveyed_breaks(survey: [Holding]) -> List<Int> {
  proved require survey.sum(holding => holding.length) <= Int.max_value()
  claim every at in result { at >= 0 }
  claim never panics

  var breaks = List<Int>(), position = 0
  for holding in survey {
    position += holding.length
    breaks.push(position)
  }

  breaks
}

// With `books` left to spread over `space`, returns how much goes in the next `slot` of that space.
// The books start at `position` in the collection.
fn portion(books: Int, space: Int, slot: Int, position: Int, breaks: [Int]) -> Int {
  require 0 <= books <= space, 0 < slot <= space
  proved require position >= 0 and every at in breaks { at >= 0 }
  claim never panics
  claim 0 <= result <= min(books, slot)

  // What's left still fits.
  claim books - result <= space - slot

  least = max(books - (space - slot), 0)
  most = min(books, slot)
  share = books.mul_div(slot, space, :ceiling) else panic("a share is within the whole")
  even = min(max(share, sliver), most)
  if books - even < sliver and books <= slot { return books }
  if even < sliver and least == 0 { return 0 }

  // Dividing the run where it's already divided saves moving a sliver.
  lowest = max(max(least, sliver), even - sliver + 1)
  nearby = breaks.get(breaks.partition_point(at => at - position < lowest)) else return even
  to_break = nearby - position
  if least <= to_break <= min(most, books - sliver) and to_break - even < sliver {
    to_break
  } else {
    even
  }
}
