// Divides a shift among teams that work at once, each on a stretch of its own.
//
// Stretches have no shelves in common, except that a backward one and a forward one may start on
// the same shelf, or finish on it. The plan has the backward one use that shelf first, and the
// "Fill to" and checkpoints of both count on it, so the forward one waits. Backward ones never do,
// so no two teams wait for each other.
import ./carts { Stretch }
import ./checkpoints { Checkpoint, Replay }
import ./library { Positive }
import ./plan { Plan }

// What's on one team's sheet. `to_inspect` says of each shelf whether it's listed as closed.
pub data Assignment {
  stretch: Stretch,
  team_count: Size,
  to_inspect: List<Bool>,
  waits: List<Wait>,
}

// The cartload `before` can't begin until the stretch `other` is through with `shelf`, which is
// when it has done the cartload `until`.
pub data Wait { before: Int, other: Int, until: Int, shelf: Size }

pub data NoSuchStretch { number: Int, count: Size }

pub fn assign(plan: Plan, number: Positive) -> Assignment {
  spec all = carts.stretches(plan.cartloads)
  claim succeeds == (number <= all.size)
  claim if succeeds { result.stretch.cartloads == all[number - 1].cartloads }
  claim if succeeds { result.team_count == all.size }
  claim if succeeds {
    result.to_inspect.size == plan.library.shelves.size
      and every at, shelf in plan.library.shelves {
        result.to_inspect[at] == (shelf.is_closed and inspector(all, at) == number)
      }
  }

  stretches = carts.stretches(plan.cartloads)
  if number > stretches.size { fail NoSuchStretch { number, count: stretches.size } }
  shelves = plan.library.shelves
  teams = inspectors(stretches, shelves.size)
  stretch = stretches[number - 1]
  Assignment {
    stretch,
    team_count: stretches.size,
    to_inspect: List.filled_by(shelves.size, at => shelves[at].is_closed and teams[at] == number),
    waits: waits(plan, stretch, stretches[..number - 1]),
  }
}

// The stretch whose sheet lists this shelf, if it's closed. There's always just one.
spec fn inspector(stretches: [Stretch], shelf: Int) -> Int {
  claim stretches.size == 0 or 1 <= result <= stretches.size

  number = last_to_reach(stretches, shelf)
  if number == 0 { stretches.size } else { number }
}

// It's 0 if no stretch reaches the shelf.
spec fn last_to_reach(stretches: [Stretch], shelf: Int) -> Int {
  claim 0 <= result <= stretches.size

  last = stretches.last() else return 0
  start = last.starting_shelf()
  finish = last.finishing_shelf()
  if start <= shelf <= finish or finish <= shelf <= start { return stretches.size }
  last_to_reach(stretches[..stretches.size - 1], shelf)
}

fn inspectors(stretches: [Stretch], shelf_count: Size) -> List<Int> {
  claim result.size == shelf_count
  claim every shelf, number in result { number == inspector(stretches, shelf) }

  var numbers: List<Int> = List.filled(shelf_count, stretches.size)
  for at, stretch in stretches {
    invariant every shelf, number in numbers {
      last = last_to_reach(stretches[..at], shelf)
      number == if last == 0 { stretches.size } else { last }
    }

    start = stretch.starting_shelf()
    finish = stretch.finishing_shelf()
    for shelf in min(start, finish)..max(start, finish) + 1 { numbers[shelf] = at + 1 }
  }

  numbers
}

fn waits(plan: Plan, stretch: Stretch, earlier: [Stretch]) -> List<Wait> {
  start = stretch.starting_shelf()
  finish = stretch.finishing_shelf()
  var found = List<Wait>()
  for other in earlier {
    if other.starting_shelf() == start {
      // Staff may add to a shelf, or measure it, until they go on to the next.
      until = other.cartloads.first_where(cartload => cartload.last_move().to != start)?.number
        else other.last_cartload_number()
      before = stretch.first_cartload_number()
      found.push(Wait { before, other: other.number(), until, shelf: start })
    }

    if other.finishing_shelf() == finish {
      before = first_to_need_finish(plan, stretch)
      until = other.last_cartload_number()
      found.push(Wait { before, other: other.number(), until, shelf: finish })
    }
  }

  found
}

// The first cartload whose checkpoint takes in the stretch's finishing shelf, which can be well
// before any books are taken from it. It needn't be due, since `check` takes any cartload.
fn first_to_need_finish(plan: Plan, stretch: Stretch) -> Int {
  var replay = Replay(plan)
  for cartload in stretch.cartloads {
    Checkpoint { first_shelf, last_shelf, .. } = replay.checkpoint_after(stretch, cartload.number)
    if first_shelf <= stretch.finishing_shelf() <= last_shelf { return cartload.number }
  }

  panic("a stretch's last cartload takes books from its finishing shelf")
}
