// Counts the blocks that may follow each state of a machine, and numbers them from 0 in dictionary
// order. A block's number is the sum, over its symbols, of the paths that begin with a lower one.

import big { Nat }
import ./limbs
import ./machine { Machine, Move }

pub type Blocks {
  pub readonly machine: Machine,
  pub readonly length: Size,

  // counts[n][state] is the number of paths of n symbols from that state.
  counts: List<List<Nat>>,
}

pub fn Blocks.new(take machine: Machine, length: Size) -> Blocks {
  claim identical(result.machine, machine) and result.length == length

  var counts: List<List<Nat>> = [List.filled(machine.state_count(), Nat.from_u64(1))]
  for shorter in 0..length {
    counts.push(machine.moves.map(moves => count_paths(moves, counts[shorter])))
  }

  Blocks { machine, length, counts }
}

// Adds up the paths that begin with these moves, given how many go on from each state.
fn count_paths(moves: [Move], onward: [Nat]) -> Nat {
  var total = Nat.zero()
  for move in moves {
    total = total.add(onward[move.target].mul(Nat.from_u64(u64(move.width()))))
  }

  total
}

// The number of blocks that may follow a state.
pub fn Blocks.count(self, state: Size) -> read Nat { @counts[@length][state] }

// Returns the first of the states that have the fewest blocks.
pub fn Blocks.tightest_state(self) -> Size {
  var tightest = machine.start
  for state in 1..@machine.state_count() {
    if @count(state).compare(@count(tightest)) < 0 { tightest = state }
  }

  tightest
}

// Appends the block with this number, and returns the state after it. The number has to be below
// the state's count, and is used up.
pub fn Blocks.write(self, from: Size, edit number: List<u64>, edit out: List<u8>) -> Size {
  claim out.size == old out.size + @length and out[..old out.size] == old out
  claim @machine.state_after(from, out[old out.size..]) == Int(result)

  limbs.trim(edit number)
  var state = from
  for left in reverse 0..@length {
    invariant out.size == old out.size + @length - left and out[..old out.size] == old out
    invariant @machine.state_after(from, out[old out.size..]) == Int(state)

    (symbol, target) = choose_symbol(@machine.moves[state], @counts[left], edit number)
    out.push(symbol)
    state = target
  }

  state
}

// Takes the paths that begin with lower symbols off the number, and returns the symbol that its own
// path begins with, and the state after that.
inline fn choose_symbol(moves: [Move], onward: [Nat], edit number: List<u64>) -> (u8, Size) {
  proved require machine.are_in_order(moves)
  claim machine.target_of(moves, result.0) == Int(result.1)

  for move in moves {
    skipped = limbs.take_multiples(edit number, onward[move.target].limbs, move.width())
    if skipped < move.width() { return (move.first + u8(skipped), move.target) }
  }

  panic("a block's number is below its state's count")
}

// The position in a block of a symbol that the machine has no move for.
pub data Stray { at: Size }

// Sets `number` to a block's number, and returns the state after it.
pub fn Blocks.read(self, from: Size, block: [u8], edit number: List<u64>) -> Size fails Stray {
  require block.size == @length

  number.clear()
  number.grow_to(@count(from).limbs.size, 0)
  var state = from
  for at, symbol in block {
    onward = @counts[@length - at - 1]
    state = add_lower_paths(@machine.moves[state], onward, symbol, edit number)
      else fail Stray { at }
  }

  state
}

// Adds the paths that begin with lower symbols to the number, and returns the state after this
// symbol, or none if it has no move.
inline fn add_lower_paths(moves: [Move], onward: [Nat], symbol: u8, edit number: [u64]) -> Size? {
  for move in moves {
    if symbol < move.first { break }
    lower = min(Int(symbol - move.first), move.width())
    if lower > 0 {
      limbs.add_multiple(edit number, onward[move.target].limbs, lower)
    }

    if symbol <= move.last { return move.target }
  }

  none
}
