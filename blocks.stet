// Counts the blocks that may follow each state of a machine.

import big { Nat }
import ./machine { Machine }

pub type Blocks {
  pub readonly machine: Machine,
  pub readonly length: Size,

  // counts[n][state] is the number of paths of n symbols from that state.
  counts: List<List<Nat>>,
}

pub fn Blocks.new(take machine: Machine, length: Size) -> Blocks {
  var counts: List<List<Nat>> = [List.filled(machine.state_count(), Nat.from_u64(1))]
  for shorter in 0..length {
    counts.push(machine.moves.map(moves => count_paths(moves, counts[shorter])))
  }

  Blocks { machine, length, counts }
}

// Adds up the paths that begin with these moves, given how many go on from each state.
fn count_paths(moves: [machine.Move], onward: [Nat]) -> Nat {
  var total = Nat.zero()
  for move in moves {
    total = total.add(onward[move.target].mul(Nat.from_u64(u64(move.width()))))
  }

  total
}

// The number of blocks that may follow a state.
pub fn Blocks.count(self, state: Size) -> read Nat { @counts[@length][state] }

// Returns the first of the states that have the fewest blocks.
pub fn Blocks.tightest_state(self) -> Size {
  var tightest = machine.start
  for state in 1..@machine.state_count() {
    if @count(state).compare(@count(tightest)) < 0 { tightest = state }
  }

  tightest
}
