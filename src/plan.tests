import ./config { Config }
import ./samples

// The model numbers every millimeter of books, and keeps the numbers that are on each shelf.
fn shelve(holdings: [Holding], shelf_count: Int) -> List<List<Int>> {
  var shelves = List.filled(shelf_count, List<Int>()), next = 0
  for holding in holdings {
    for _ in 0..holding.length {
      shelves[holding.shelf].push(next)
      next += 1
    }
  }

  shelves
}

fn run_of_each_millimeter(holdings: [Holding]) -> List<Size> {
  holdings.flat_map(holding => List.filled(holding.length, holding.run))
}

// Does what staff would, loading the whole cart before unloading it. Returns each move's books.
fn wheel(edit shelves: List<List<Int>>, cartload: Cartload) -> List<List<Int>> {
  var cart = List<List<Int>>()
  for move in cartload.moves {
    edit source = shelves[move.from]
    start = if move.to > move.from { source.size - move.length } else { 0 }
    cart.push(copy source[start..start + move.length])
    source.remove_range(start, start + move.length)
  }

  for index, move in cartload.moves {
    shelves[move.to] = if move.to > move.from {
      cart[index] + shelves[move.to]
    } else {
      shelves[move.to] + cart[index]
    }
  }

  cart
}

fn place_of(run: Int, shelves: [List<Int>], runs: [Size]) -> Place {
  first_shelf = shelves.find_where(books => books.any(book => runs[book] == run)) else panic("lost")
  last_shelf =
    shelves.find_last_where(books => books.any(book => runs[book] == run)) else panic("lost")
  Place { first_shelf, offset: shelves[first_shelf].count(book => runs[book] < run), last_shelf }
}

test "following the cartloads keeps every rule, and ends in the layout" (seed: u64) {
  margin = each(0, 2)
  var library = samples.random_library(seed, each(4, 30, 300), margin: margin)
  library = samples.with_marks(library, seed, each(0, 3))
  if each(false, true) { library.config.set(:enough_years, 2) }
  capacity = each(3, 40, 1000)
  library.config.set(:cart_mm, capacity)

  // spacing.tests checks which collections are refused.
  plan = Plan(library) catch spacing.DoesNotFit(_) { return }

  runs = run_of_each_millimeter(library.survey)
  collection = List.filled_by(runs.size, position => Int(position))
  var shelves = shelve(library.survey, library.shelves.size), moved = Set<Int>()
  for cartload in plan.cartloads {
    cart = wheel(edit shelves, cartload)
    expect cart.sum(books => books.size) <= capacity
    expect shelves.flat_map(books => books) == collection

    // This is what `survey --after` prints.
    so_far = plan.holdings_after(cartload.number)
    expect shelve(so_far, library.shelves.size) == shelves
      and run_of_each_millimeter(so_far) == runs
    for index, move in cartload.moves {
      shelf = library.shelves[move.to]
      expect shelves[move.to].size <= shelf.width - margin and not shelf.is_closed
      for book in cart[index] {
        expect library.runs[runs[book]].height <= shelf.clearance
        expect not moved.has(book) and not plan.kept[runs[book]]
        moved.add(book)
      }
    }
  }

  for at, books in shelves {
    expect books.is_empty()
      or books.size <= library.shelves[at].width - margin
      or books.any(book => plan.kept[runs[book]])
  }

  expect plan.layout.filter(it => plan.kept[it.run])
    == library.survey.filter(it => plan.kept[it.run])

  expect shelves == shelve(plan.layout, library.shelves.size)
  expect run_of_each_millimeter(plan.layout) == runs
  expect plan.places() == List.filled_by(library.runs.size, run => place_of(run, shelves, runs))
  expect plan.holdings_after(0) == library.survey
  expect plan.holdings_after(plan.cartloads.size) == plan.layout
}

test "with no marks or enough_years, a finished shift needs no more moves" (seed: u64) {
  library = samples.random_library(seed, each(60, 300, 900), margin: each(0, 20))
  plan = Plan(library) catch spacing.DoesNotFit(_) { return }
  expect Plan(Library { ..library, survey: plan.layout }).cartloads.is_empty()
}

test "with no margin set, a collection that fits at all gets as much of 25 mm as it can" (
  seed: u64,
) {
  max_width = each(30, 100, 900)
  rarity = each(0, 3)
  unset = Library {
    ..samples.with_marks(samples.random_library(seed, max_width), seed, rarity),
    config: Config(),
  }

  for margin in reverse 0..=25 {
    set = samples.with_marks(samples.random_library(seed, max_width, margin: margin), seed, rarity)
    wanted = Plan(set) catch misfit {
      if margin == 0 { expect refusal(unset) == misfit }
      continue
    }

    plan = Plan(unset)
    expect plan.library.shelves.all(shelf => shelf.margin == margin)
    expect plan.layout == wanted.layout and plan.cartloads == wanted.cartloads
    return
  }
}

fn refusal(library: Library) -> spacing.DoesNotFit? {
  _ = Plan(library) catch misfit { return misfit }
  none
}
