// What the commands print.
import ./library { Library }

fn mm(length: Int) -> Text { "{length.with_commas()} mm" }

pub fn overview(library: Library) -> Text {
  books = library.runs.sum(run => run.length)
  shelving = library.shelves.sum(shelf => shelf.usable())
  "{mm(books)} of books on {mm(shelving)} of usable shelving.\n"
}
