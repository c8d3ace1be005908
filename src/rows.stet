// Works out what the worksheet says about each move. worksheet.stet puts it into words.
import ./allowances { Allowances }
import ./carts { Cartload }
import ./library { Run, RunRange, Shelf }
import ./moves { Move }
import ./plan { Plan }

// `books` are the runs that the move carries, and `allowed` are those that may go on its shelf.
pub data Row {
  move: Move,
  books: RunRange,
  allowed: RunRange,
  has_false_leftovers: Bool,  // The shelf has books that are to stay, but that look left over.
}

pub type RowMaker { shelves: [Shelf], finder: RunFinder, allowances: Allowances }

pub fn RowMaker.new(plan: Plan) -> RowMaker {
  runs = plan.library.runs
  RowMaker {
    shelves: plan.library.shelves,
    finder: RunFinder(runs),
    allowances: Allowances(runs, plan.kept),
  }
}

// `previous` is the row before these, unless the cartload is the first of its stretch.
pub fn RowMaker.rows_for(edit self, cartload: Cartload, previous: Row?) -> List<Row> {
  var rows = List<Row>()
  for move in cartload.moves {
    books = @finder.runs_in(move)
    allowed = @allowances.around(books.first, @shelves[move.to].clearance)
    has_false_leftovers =
      (rows.last() else previous) is some(earlier) and @looks_left_over(earlier, allowed)
    rows.push(Row { move, books, allowed, has_false_leftovers })
  }

  rows
}

// The next book after `earlier` is one that it allows and the next row doesn't, though the plan
// leaves it on the shelf that the next row fills. That happens only beside a kept run that the
// stretch passes.
fn RowMaker.looks_left_over(self, earlier: Row, allowed_next: RunRange) -> Bool {
  if earlier.allowed == allowed_next { return false }
  Move { position, length, .. } = earlier.move
  run = @finder.run_at(if earlier.move.is_forward() { position - 1 } else { position + length })
  earlier.allowed.has(run) and not allowed_next.has(run)
}

// Finds runs by their position in the collection. `ends` has the position at which each run ends.
type RunFinder { ends: List<Int> }

fn RunFinder.new(runs: [Run]) -> RunFinder {
  var ends = List<Int>(), end = 0
  for run in runs {
    end += run.length
    ends.push(end)
  }

  RunFinder { ends }
}

fn RunFinder.run_at(self, position: Int) -> Size { @ends.partition_point(end => end <= position) }

fn RunFinder.runs_in(self, move: Move) -> RunRange {
  RunRange { first: @run_at(move.position), end: @run_at(move.position + move.length - 1) + 1 }
}
