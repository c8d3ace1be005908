// Lemmas about where each shelf's books start in the collection.
part of moves

proof fn across_empty_shelves(loads: [Int], first: Int, end: Int) {
  require 0 <= first <= end <= loads.size, every shelf in first..end { loads[shelf] == 0 }
  claim every shelf in first..=end { books_before(loads, shelf) == books_before(loads, first) }

  if first < end { across_empty_shelves(loads, first, end - 1) }
}

proof fn earlier_shelves_start_earlier(loads: [Int], last: Int) {
  require 0 <= last <= loads.size, loads.all(load => load >= 0)
  claim every shelf in 0..=last { books_before(loads, shelf) <= books_before(loads, last) }

  if last > 0 { earlier_shelves_start_earlier(loads, last - 1) }
}

proof fn later_shelves_start_later(loads: [Int], first: Int) {
  require 0 <= first <= loads.size, loads.all(load => load >= 0)
  claim every shelf in first..=loads.size {
    books_before(loads, first) <= books_before(loads, shelf)
  }
}

pub proof fn all_books(loads: [Int]) { claim books_before(loads, loads.size) == loads.sum() }

proof fn same_loads(loads: [Int], target: [Int]) {
  require loads.size == target.size
  require every shelf in 0..=loads.size {
    books_before(loads, shelf) == books_before(target, shelf)
  }

  claim loads == target
}

proof fn within_the_collection(loads: [Int]) {
  require loads.all(load => load >= 0)
  claim books_before(loads, loads.size) == loads.sum()
  claim every shelf in 0..=loads.size { 0 <= books_before(loads, shelf) <= loads.sum() }
  claim every shelf in 0..=loads.size { 0 <= loads[..shelf].sum() <= loads.sum() }
}

pub proof fn one_after_another(before: [Int], earlier: [Move], later: [Move], target: [Int]) {
  claim loads_after(before, earlier + later) == loads_after(loads_after(before, earlier), later)
  claim if are_sound(before, earlier + later, target) { are_sound(before, earlier, target) }

  if later.size > 0 {
    one_after_another(before, earlier, later[..later.size - 1], target)
  }
}
