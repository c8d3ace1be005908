// The instructions that staff take into the stacks.
import unicode
import ./carts { Cartload, Stretch }
import ./checkpoints { Checkpoint }
import ./library { Run, Shelf }
import ./moves { Move }
import ./plan { Plan }
import ./report { mm }

const introduction = """
  Do the cartloads in order. Load all of a cart's rows, and then shelve them from the first.
  "Fill to" is the length of books that the shelf then holds. Where it disagrees with "Take", go by
  "Fill to", and take more or fewer of the stretch's next books. At a checkpoint, measure all the
  books on the shelves that it names, and stop if the total is outside the limits.

  """

pub fn write(plan: Plan) -> Text {
  if plan.cartloads.is_empty() { return report.nothing_to_move }
  shelves = plan.library.shelves
  names = RunNames(plan.library.runs)
  config = plan.library.config
  var text: Text = introduction, loads = plan.loads_after(0)
  for stretch in carts.stretches(plan.cartloads) {
    text.add("\n" + heading(stretch, shelves))
    for cartload in stretch.cartloads {
      text.add("\n" + instructions(cartload, shelves, names))
      cartload.apply(edit loads)
      if checkpoints.is_due(stretch, cartload, config.get(:checkpoint_every)) {
        checkpoint = Checkpoint(stretch, cartload, loads, config.get(:tolerance_mm))
        text.add("CHECKPOINT: {report.expectation(checkpoint, shelves)} Measured: ______\n")
      }
    }
  }

  text
}

fn heading(stretch: Stretch, shelves: [Shelf]) -> Text {
  start = shelves[stretch.starting_shelf()].name
  finish = shelves[stretch.finishing_shelf()].name
  (end, side) = if stretch.is_forward() { ("last", "before") } else { ("first", "after") }
  "STRETCH {stretch.number()} moves {report.direction(stretch)}. Start at {start} and finish at {finish}.\n"
    + "Take a shelf's {end} books, and put them {side} any on the new shelf.\n"
}

fn instructions(cartload: Cartload, shelves: [Shelf], names: RunNames) -> Text {
  var rows: List<List<Text>> = [["", "Take", "From", "To", "Fill to", "Books"]]
  for move in cartload.moves {
    rows.push([
      "[ ]",
      mm(move.length),
      shelves[move.from].name,
      shelves[move.to].name,
      mm(move.fills_to),
      names.of(move),
    ])
  }

  "Cartload {cartload.number}: {mm(cartload.length())}\n"
    + unicode.format_table(rows, [:left, :right, :left, :left, :right])
}

// `ends` has the position in the collection at which each run ends.
type RunNames { runs: [Run], ends: List<Int> }

fn RunNames.new(runs: [Run]) -> RunNames {
  var ends = List<Int>(), end = 0
  for run in runs {
    end += run.length
    ends.push(end)
  }

  RunNames { runs, ends }
}

fn RunNames.of(self, move: Move) -> Text {
  first = @ends.partition_point(end => end <= move.position)
  last = @ends.partition_point(end => end < move.position + move.length)
  if first == last { @runs[first].name } else { "{@runs[first].name} to {@runs[last].name}" }
}
