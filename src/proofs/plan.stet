// Lemmas that match the books in a move with the runs on its final shelf.
part of plan

proof fn shelves_add_up(holdings: [Holding], count: Size, shelf: Int) {
  require 0 <= shelf <= count
  claim moves.books_before(loads_of(holdings, count), shelf) == before_shelf(holdings, shelf)

  if shelf > 0 { shelves_add_up(holdings, count, shelf - 1) }
}

// If a millimeter of the collection is on a shelf and in a run, then that shelf holds that run.
proof fn is_held(holdings: [Holding], position: Int, shelf: Int, run: Int) {
  require is_in_order(holdings)
  require before_shelf(holdings, shelf) <= position < before_shelf(holdings, shelf + 1)
  require before_run(holdings, run) <= position < before_run(holdings, run + 1)
  claim any holding in holdings { holding.shelf == shelf and holding.run == run }

  if holdings.last() is some(last) {
    earlier = holdings[..holdings.size - 1]
    total = earlier.sum(holding => holding.length)
    last_is_furthest(holdings, holdings.size - 1)
    if position < total { is_held(earlier, position, shelf, run) }
  }
}

proof fn final_shelf_takes_them(library: Library, holdings: [Holding], move: Move) {
  require is_whole_collection(library.shelves, library.runs, holdings),
    move.to < library.shelves.size
  require every holding in holdings {
    library.runs[holding.run].height <= library.shelves[holding.shelf].clearance
  }

  require 0 < move.fills_to <= library.shelves[move.to].usable()
  require moves.goes_to_final_shelf(move, loads_of(holdings, library.shelves.size))
  claim can_take(library, move)

  shelves_add_up(holdings, library.shelves.size, move.to + 1)
  prove every run in 0..library.runs.size {
    if carries(move, library.runs, run) {
      library.runs[run].height <= library.shelves[move.to].clearance
    }
  } by {
    runs_add_up(library.shelves, library.runs, holdings, run)
    is_held(holdings, max(move.position, run_start(library.runs, run)), move.to, run)
  }
}

// Counting by shelves, by runs or by holdings gives the same length.
proof fn totals_agree(library: Library, holdings: [Holding]) {
  require is_whole_collection(library.shelves, library.runs, holdings)

  spec total = holdings.sum(holding => holding.length)
  claim loads_of(holdings, library.shelves.size).sum()
    == total
    == run_start(library.runs, library.runs.size)
  claim every load in loads_of(holdings, library.shelves.size) { load >= 0 }

  moves.all_books(loads_of(holdings, library.shelves.size))
  shelves_add_up(holdings, library.shelves.size, library.shelves.size)
  runs_add_up(library.shelves, library.runs, holdings, library.runs.size)
}

// One more cartload leads to the next planned loads, with no books inside its last move.
pub proof fn after_cartload(plan: Plan, done: Int) {
  require 0 <= done < plan.cartloads.size

  spec cartload = plan.cartloads[done]
  claim plan.planned(done + 1) == moves.loads_after(plan.planned(done), cartload.moves)
  claim moves.is_clear_between(plan.planned(done + 1), cartload.moves[cartload.moves.size - 1])

  before = loads_of(plan.library.survey, plan.library.shelves.size)
  target = loads_of(plan.layout, plan.library.shelves.size)
  so_far = all_moves(plan.cartloads[..done + 1])
  prove all_moves(plan.cartloads) == so_far + all_moves(plan.cartloads[done + 1..])
  moves.one_after_another(before, all_moves(plan.cartloads[..done]), cartload.moves, target)
  moves.one_after_another(before, so_far, all_moves(plan.cartloads[done + 1..]), target)
}
