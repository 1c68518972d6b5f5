// Counts the blocks that may follow each state of a machine, and numbers them from 0 in dictionary
// order. A block's number is the sum, over its symbols, of the paths that begin with a lower one.

part proofs/blocks, proofs/numbering

import big { Nat, limbs_value, place_value }
import ./limbs
import ./machine { Machine, Move }
import ./rules { Rules }

pub type Blocks {
  pub readonly machine: Machine,
  pub readonly length: Size,

  // counts[n][state] is the number of paths of n symbols from that state.
  counts: List<List<Nat>>,
}
  claim @counts.size == @length + 1 and are_counts(@counts, @machine.moves)

pub fn Blocks.new(take machine: Machine, length: Size) -> Blocks {
  claim identical(result.machine, machine) and result.length == length

  var counts: List<List<Nat>> = [List.filled(machine.state_count(), Nat.from_u64(1))]
  for shorter in 0..length {
    invariant counts.size == shorter + 1 and are_counts(counts, machine.moves)

    counts.push(machine.moves.map(moves => count_paths(moves, counts[shorter])))
  }

  Blocks { machine, length, counts }
}

// Adds up the paths that begin with these moves, given how many go on from each state.
fn count_paths(moves: [Move], onward: [Nat]) -> Nat {
  proved require every move in moves { move.target < onward.size }
  claim result.value() == paths_by(moves, onward)
  claim if moves.size > 0 and are_positive(moves, onward) { result.value() > 0 }

  var total = List<u64>()
  for move in moves {
    limbs.grow_by_multiple(edit total, onward[move.target].limbs, move.width())
  }

  Nat.from_limbs(total)
}

// The number of blocks that may follow a state.
pub fn Blocks.count(self, state: Size) -> read Nat {
  require state < @machine.moves.size
  claim never panics

  @counts[@length][state]
}

// Returns the first of the states that have the fewest blocks.
pub fn Blocks.tightest_state(self) -> Size {
  claim result < @machine.state_count()
  claim every state in 0..@machine.state_count() { @count(result).value() <= @count(state).value() }

  var tightest = machine.start
  for state in 1..@machine.state_count() {
    if @count(state).compare(@count(tightest)) < 0 { tightest = state }
  }

  tightest
}

// Appends the block with this number, and returns the state after it. The number has to be below
// the state's count, and is used up.
pub fn Blocks.write(self, from: Size, edit number: List<u64>, edit out: List<u8>) -> Size {
  proved require from < @machine.state_count() and limbs_value(number) < @count(from).value()
  claim out.size == old out.size + @length and out[..old out.size] == old out
  claim @machine.state_after(from, out[old out.size..]) == Int(result)
  claim @number_of(from, out[old out.size..]) == limbs_value(old number)
  claim result < @machine.state_count()
  claim never panics

  limbs.trim(edit number)
  var state = from
  for left in reverse 0..@length {
    invariant @machine.state_after(from, out[old out.size..]) == Int(state)
    invariant @number_of(from, out[old out.size..]) + limbs_value(number) == limbs_value(old number)

    // There's still a path for what's left of the number, so the block can always be finished.
    invariant limbs_value(number) < @counts[left][state].value()

    (symbol, target) = choose_symbol(@machine.moves[state], @counts[left], edit number)
    out.push(symbol)
    state = target
  }

  state
}

// Takes the paths that begin with lower symbols off the number, and returns the symbol that its own
// path begins with, and the state after that.
inline fn choose_symbol(moves: [Move], onward: [Nat], edit number: List<u64>) -> (u8, Size) {
  proved require machine.are_in_order(moves) and are_positive(moves, onward)
  proved require limbs.is_trimmed(number) and limbs_value(number) < paths_by(moves, onward)
  claim machine.target_of(moves, result.0) == Int(result.1)
  claim limbs_value(number) == limbs_value(old number) - paths_below(moves, onward, result.0)
  claim result.1 < onward.size and limbs_value(number) < onward[result.1].value()
  claim limbs.is_trimmed(number)
  claim never panics

  for at, move in moves {
    invariant limbs_value(number) == limbs_value(old number) - paths_by(moves[..at], onward)

    skipped = limbs.take_multiples(edit number, onward[move.target].limbs, move.width())
    if skipped < move.width() {
      proof paths_below_a_move(moves, onward, at, Int(move.first) + skipped)
      return (move.first + u8(skipped), move.target)
    }
  }

  panic("a block's number is below its state's count")
}

// The position in a block of a symbol that the machine has no move for.
pub data BadSymbol { at: Size }

// Sets `number` to a block's number, and returns the state after it.
pub fn Blocks.read(self, from: Size, block: [u8], edit number: List<u64>) -> Size fails BadSymbol {
  require block.size == @length
  proved require from < @machine.state_count()
  claim succeeds == (@machine.state_after(from, block) is not none)
  claim if succeeds {
    @machine.state_after(from, block) == Int(result) and result < @machine.state_count()
  }

  claim if succeeds { limbs_value(number) == @number_of(from, block) }
  claim never panics

  number.clear()
  number.grow_to(@count(from).limbs.size, 0)
  proof big.value_of_zeros(number)
  proof big.value_upper_bound(@count(from).limbs)
  var state = from
  for at, symbol in block {
    invariant state < @machine.state_count()
      and @machine.state_after(from, block[..at]) == Int(state)
    invariant limbs_value(number) + @counts[@length - at][state].value()
      < place_value(2 * number.size)

    proof machine.walks_join(@machine, from, block[..at + 1], block[at + 1..])
    onward = @counts[@length - at - 1]
    state = add_lower_paths(@machine.moves[state], onward, symbol, edit number)
      else fail BadSymbol { at }
  }

  state
}

// Adds the paths that begin with lower symbols to the number, and returns the state after this
// symbol, or none if it has no move.
inline fn add_lower_paths(moves: [Move], onward: [Nat], symbol: u8, edit number: [u64]) -> Size? {
  proved require machine.are_in_order(moves) and are_positive(moves, onward)
  proved require limbs_value(number) + paths_by(moves, onward) < place_value(2 * number.size)
  claim (result is none) == (machine.target_of(moves, symbol) is none)
  claim if result is some(target) {
    machine.target_of(moves, symbol) == Int(target)
      and target < onward.size
      and limbs_value(number) == limbs_value(old number) + paths_below(moves, onward, symbol)
      and paths_below(moves, onward, symbol) + onward[target].value() <= paths_by(moves, onward)
  }

  claim never panics

  for at, move in moves {
    invariant limbs_value(number) == limbs_value(old number) + paths_by(moves[..at], onward)

    if symbol < move.first { break }
    proof paths_of_first_moves(moves, onward, at)
    proof limbs.small_number_is_short(onward[move.target].limbs, number.size)
    lower = min(Int(symbol - move.first), move.width())
    if lower > 0 {
      limbs.add_multiple(edit number, onward[move.target].limbs, lower)
    }

    if symbol <= move.last {
      proof paths_below_a_move(moves, onward, at, symbol)
      return move.target
    }
  }

  none
}
