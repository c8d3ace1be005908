// Libraries for tests to work on.
import random
import ./input { Sheets }
import ./library { Holding, Library, Run, Shelf }
import ./plan { Plan }
import ./spacing

// A library's files, from their rows. A fourth cell in the shelves' rows is `closed`, and in the
// runs' it's `keep`. The defaults are a small library that's valid.
pub fn sheets(
  shelves: Str = "A,900,300\nB,800,400",
  runs: Str = "Law,250,10\nArt,380,0",
  survey: Str = "A,Law,900\nB,Law,100\nB,Art,200",
  settings: Str = "",
) -> Sheets {
  Sheets {
    shelves: with_header("shelf,width_mm,clearance_mm", shelves, optional: "closed"),
    runs: with_header("run,height_mm,growth_mm", runs, optional: "keep"),
    survey: with_header("shelf,run,length_mm", survey),
    settings: if settings.is_empty() { "" } else { with_header("setting,value", settings) },
  }
}

fn with_header(columns: Str, rows: Str, optional: Str = "") -> Text {
  has_optional = rows.cut('\n').0.count(",") > columns.count(",")
  if has_optional { "{columns},{optional}\n{rows}" } else { "{columns}\n{rows}" }
}

// Rows for `sheets`, with a shelf of 900 by 300 mm for each letter.
pub fn plain_shelves(letters: Str) -> Text {
  letters.char_list().map(letter => "{letter},900,300").join("\n")
}

// Each pair is a width and a clearance.
pub fn shelves_of(sizes: [(Int, Int)]) -> List<Shelf> {
  List.filled_by(sizes.size, at => Shelf {
    name: "S{at}",
    width: sizes[at].0,
    clearance: sizes[at].1,
  })
}

pub fn run_of(length: Int, growth: Int, height: Int = 1) -> Run {
  Run { name: "R", length, height, growth }
}

// Returns shelves that are jammed, part full or empty, and of mixed heights. A few are closed or
// hold books that are too tall for them, so the collection doesn't always fit.
pub fn random_library(
  seed: u64,
  max_width: Int,
  max_shelves: Int = 12,
  margin: Int = 0,
) -> Library {
  var rng = random.new(seed)
  var shelves = List<Shelf>(), runs = List<Run>(), survey = List<Holding>()
  for shelf in 0..1 + rng.below(max_shelves) {
    width = 1 + rng.below(max_width)
    clearance = 1 + rng.below(3)
    is_closed = rng.below(10) == 0
    shelves.push(Shelf { name: "S{shelf}", width, clearance, margin, is_closed })

    var left = [0, width, rng.below(width + 1)][rng.below(3)]
    while left > 0 {
      length = if rng.below(2) == 0 { left } else { 1 + rng.below(left) }
      if runs.is_empty() or rng.below(2) == 0 {
        growth = [0, 1, 2, 3, 10, 1000][rng.below(6)]
        runs.push(Run { name: "R{runs.size}", length, height: 1 + rng.below(clearance), growth })
      } else {
        runs[runs.size - 1].length += length
      }

      run = runs.size - 1
      if survey.last() is some(last) and last.shelf == shelf and last.run == run {
        survey[survey.size - 1].length += length
      } else {
        survey.push(Holding { shelf, run, length })
      }

      left -= length
    }
  }

  var library = Library { shelves, runs, survey }
  library.config.set(:margin_mm, margin)
  library
}

// Marks about one in `rarity` of the runs that can be kept, or none if `rarity` is 0.
pub fn with_marks(take library: Library, seed: u64, rarity: Int) -> Library {
  if rarity == 0 { return library }
  var rng = random.new(seed +% 1)
  for edit run in library.runs { run.is_marked = rng.below(rarity) == 0 }
  for holding in library.survey {
    shelf = library.shelves[holding.shelf]
    if shelf.is_closed or shelf.clearance < library.runs[holding.run].height {
      library.runs[holding.run].is_marked = false
    }
  }

  library
}

// Returns the clearance above each usable millimeter of shelving.
pub fn clearances(shelves: [Shelf]) -> List<Int> {
  shelves.flat_map(shelf => {
    usable = if shelf.is_closed { 0 } else { max(shelf.width - shelf.margin, 0) }
    List.filled(usable, Int(shelf.clearance))
  })
}

// The `tolerance_mm` of a `random_plan`.
pub const tolerance = 6

// Returns a plan of several stretches, with moves that are both shorter and longer than the
// tolerance, or none if the collection doesn't fit.
pub fn random_plan(seed: u64, margin: Int) -> Plan? {
  var library = random_library(seed, each(30, 200), max_shelves: 30, margin: margin)
  (rarity, has_years) = each((0, false), (4, false), (0, true))
  library = with_marks(library, seed, rarity)
  if has_years { library.config.set(:enough_years, 2) }
  (cart, interval) = each((10, 1), (100, 1), (40, 3))
  library.config.set(:cart_mm, cart)
  library.config.set(:checkpoint_every, interval)
  library.config.set(:tolerance_mm, tolerance)
  Plan(library) catch spacing.DoesNotFit(_) { return none }
}

pub fn random_volumes(seed: u64, thickest: Int) -> List<Int> {
  var rng = random.new(seed)
  List.filled_by(1 + rng.below(20), _ => 1 + rng.below(thickest))
}
