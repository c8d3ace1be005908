// The instructions that staff take into the stacks.
import unicode
import ./carts { Cartload, Stretch }
import ./checkpoints { Replay }
import ./library { Library, Positive, Run, RunRange, Shelf }
import ./plan { Plan }
import ./report { mm }
import ./rows { Row, RowMaker }
import ./teams { Assignment, Wait }

fn introduction(tolerance: Int) -> Text {
  """
    Do the cartloads in order. Load all of a cart's rows, and then shelve them from the first.
    If a shelf between a row's "To" and its "From" still has books, load those first, as part of "Take".

    "Fill to" is the length of books that the shelf then holds. Where it disagrees with "Take", go by
    "Fill to". Always shelve the stretch's next book, whether it's on the cart or still on its old shelf,
    even if that takes a second trip. Put any that you don't need back where they came from, before you
    fill that shelf, and when the cartload is done.

    A shelf may get only the runs under "Allowed", even if that leaves it short. If a run that should
    be finished has books left over, and the next shelf doesn't allow them, add them to the shelf that
    you've just filled, as far as it allows them and has room.

    Go to the nearest whole volume that fits. If a shelf is then out by less than a volume, make it up on
    the stretch's next shelf: after one that's 10 mm short, add 10 mm to the next one's "Fill to", and
    after one that's 10 mm over, take 10 mm off.

    If a shelf is out by a volume or more, or one between it and the next "To" isn't empty, leave it so
    and note by how much. Stop at once if that's more than {mm(tolerance)}.

    At a checkpoint, measure all the books on the shelves that it names, and see how far out the total
    is. Add all that you've noted for the stretch's other shelves, whether over or under, and stop if
    the sum is more than {mm(tolerance)}.

    """
}

pub fn write(plan: Plan) -> Text {
  shelves = plan.library.shelves
  closing = closed_shelves(shelves, shelves.map(shelf => shelf.is_closed))
  if plan.cartloads.is_empty() { return report.nothing_to_move + closing }
  var text = write_stretches(plan, carts.stretches(plan.cartloads), [])
  text.add(closing)
  text
}

// The sheet for the team that has this stretch, which sees no other.
pub fn write_for_team(plan: Plan, number: Positive) -> Text {
  Assignment { stretch, team_count, to_inspect, waits } = teams.assign(plan, number)
  var text = title(plan, number, team_count)
  text.add(write_stretches(plan, [stretch], waits))
  text.add(closed_shelves(plan.library.shelves, to_inspect))
  text
}

// The whole plan's totals let teams notice that their sheets are from different plans.
fn title(plan: Plan, number: Positive, sheets: Size) -> Text {
  length = plan.cartloads.sum(cartload => cartload.length())
  cartloads = plan.cartloads.size.with_noun("cartload")
  "Sheet {number} of {sheets}, for a plan that moves {mm(length)} in {cartloads}.\n"
    + "Don't begin unless every team's sheet has these same totals.\n\n"
}

// The introduction, and these stretches of the plan, which are in order.
fn write_stretches(plan: Plan, stretches: [Stretch], waits: [Wait]) -> Text {
  Library { shelves, config, .. } = plan.library
  var text = introduction(config.get(:tolerance_mm)), maker = RowMaker(plan), replay = Replay(plan)
  for stretch in stretches {
    text.add("\n" + heading(stretch, shelves))
    var previous: Row? = none
    for cartload in stretch.cartloads {
      for wait in waits {
        if wait.before == cartload.number { text.add("\n" + waiting_notice(wait, shelves)) }
      }

      rows = maker.rows_for(cartload, previous)
      previous = rows.last()
      text.add("\n" + instructions(cartload, rows, plan.library))
      if checkpoints.is_due(stretch, cartload, config.get(:checkpoint_every)) {
        expectation = report.expectation(replay.checkpoint_after(stretch, cartload.number), shelves)
        text.add("CHECKPOINT: {expectation} Measured: ______ Noted: ______\n")
      }
    }
  }

  text
}

// A checkpoint lets a few books stay behind, and the survey may have missed some on any shelf.
fn closed_shelves(shelves: [Shelf], to_inspect: [Bool]) -> Text {
  var list = "", end = 0
  for group in to_inspect.chunks_by(is_listed => is_listed) {
    end += group.size
    if not group[0] { continue }
    first = shelves[end - group.size].name
    last = shelves[end - 1].name
    list.add(if group.size == 1 { "[ ] {first}\n" } else { "[ ] {first} to {last}\n" })
  }

  if list.is_empty() { return "" }
  "\nThe shift isn't finished until these closed shelves are quite empty. "
    + "Report any book that's left on one.\n{list}"
}

fn heading(stretch: Stretch, shelves: [Shelf]) -> Text {
  start = shelves[stretch.starting_shelf()].name
  finish = shelves[stretch.finishing_shelf()].name
  (end, side) = if stretch.is_forward() { ("last", "before") } else { ("first", "after") }
  "STRETCH {stretch.number()} moves {report.direction(stretch)}. Start at {start} and finish at {finish}.\n"
    + "Take a shelf's {end} books, and put them {side} any on the new shelf.\n"
}

fn waiting_notice(wait: Wait, shelves: [Shelf]) -> Text {
  Wait { before, other, until, shelf } = wait
  "WAIT: stretch {other} works on {shelves[shelf].name} first. Don't begin cartload {before}\n"
    + "until that team has finished cartload {until} and passed its checkpoint, if it has one.\n"
}

fn instructions(cartload: Cartload, rows: [Row], library: Library) -> Text {
  Library { shelves, runs, .. } = library
  var text = "Cartload {cartload.number}: {mm(cartload.length())}\n"
  var cells: List<List<Text>> = [["", "Take", "From", "To", "Fill to", "Books", "Allowed"]]
  for Row { move, books, allowed, has_false_leftovers } in rows {
    if has_false_leftovers { text.add(leftovers_notice(shelves[move.to])) }
    cells.push([
      "[ ]",
      mm(move.length),
      shelves[move.from].name,
      shelves[move.to].name,
      mm(move.fills_to),
      run_names(runs, books),
      if allowed.size() == runs.size { "any" } else { run_names(runs, allowed) },
    ])
  }

  text + unicode.format_table(cells, [:left, :right, :left, :left, :right])
}

fn leftovers_notice(shelf: Shelf) -> Text {
  "The books that {shelf.name} has and doesn't allow aren't left over. Leave them there.\n"
}

fn run_names(runs: [Run], range: RunRange) -> Text {
  first = runs[range.first].name
  if range.size() == 1 { first } else { "{first} to {runs[range.end - 1].name}" }
}
