// Groups moves into numbered cartloads, and cartloads into stretches. A stretch is a length of the
// stacks whose books move the same way, and which is worked from one end to the other.
import ./library { Positive }
import ./moves { Move, loads_after }

// Cartloads and stretches are both numbered from 1.
pub data Cartload { number: Int, stretch: Int, moves: List<Move> } where moves.size > 0

pub fn Cartload.length(self) -> Int { @moves.sum(move => move.length) }

pub fn Cartload.last_move(self) -> Move { @moves[@moves.size - 1] }

pub fn Cartload.apply(self, edit loads: [Int]) {
  claim loads == loads_after(old loads, @moves)

  for move in @moves {
    loads[move.from] -= move.length
    loads[move.to] += move.length
  }
}

// A move is never divided to top up a cart, since each division is more measuring for the staff.
pub fn load(moves: [Move], capacity: Positive) -> List<Cartload> {
  require moves.all(move => move.length <= capacity)
  claim result.flat_map(cartload => cartload.moves) == moves
  claim every cartload in result { cartload.moves.sum(move => move.length) <= capacity }
  claim every index in 0..result.size { result[index].number == index + 1 }
  claim never panics
  claim terminates

  var cartloads = List<Cartload>(), first = 0, stretch = 0
  while first < moves.size {
    if starts_stretch(moves, first) { stretch += 1 }
    var end = first + 1, free = capacity - moves[first].length
    while end < moves.size and moves[end].length <= free and not starts_stretch(moves, end) {
      invariant free >= 0 and moves[first..end].sum(move => move.length) + free == capacity

      free -= moves[end].length
      end += 1
    }

    cartloads.push(Cartload { number: cartloads.size + 1, stretch, moves: copy moves[first..end] })
    first = end
  }

  cartloads
}

// A move carries on a stretch if it goes the same way, into shelves that the last move reached.
fn starts_stretch(moves: [Move], index: Int) -> Bool {
  if index == 0 { return true }
  previous = moves[index - 1]
  move = moves[index]
  if move.is_forward() != previous.is_forward() { return true }
  if move.is_forward() { move.to < previous.from } else { move.to > previous.from }
}

pub data Stretch { cartloads: [Cartload] } where cartloads.size > 0

pub fn stretches(cartloads: [Cartload]) -> List<Stretch> {
  claim result.flat_map(stretch => stretch.cartloads) == cartloads

  chunks = cartloads.chunks_by(cartload => cartload.stretch)
  all = chunks.map(chunk => Stretch { cartloads: chunk })
  proof flat_map_same(all, stretch => stretch.cartloads, chunks, chunk => chunk)
  all
}

pub fn Stretch.number(self) -> Int { @cartloads[0].stretch }

pub fn Stretch.first_cartload_number(self) -> Int { @cartloads[0].number }

pub fn Stretch.last_cartload_number(self) -> Int { @cartloads[@cartloads.size - 1].number }

pub fn Stretch.is_forward(self) -> Bool { @cartloads[0].moves[0].is_forward() }

pub fn Stretch.length(self) -> Int { @cartloads.sum(cartload => cartload.length()) }

// The first shelf to be filled.
pub fn Stretch.starting_shelf(self) -> Size { @cartloads[0].moves[0].to }

// The last shelf that books are taken from.
pub fn Stretch.finishing_shelf(self) -> Size { @cartloads[@cartloads.size - 1].last_move().from }
