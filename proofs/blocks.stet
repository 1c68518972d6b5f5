// What the counts and a block's number mean.
part of blocks

// The number of a block, or of the first one that begins with these symbols.
pub spec fn Blocks.number_of(self, from: Int, symbols: [u8]) -> Int {
  last = symbols.last() else return 0
  before = symbols[..symbols.size - 1]
  state = @machine.state_after(from, before) else return 0
  if state < 0 or state >= @machine.moves.size or symbols.size > @length { return 0 }
  @number_of(from, before)
    + paths_below(@machine.moves[state], @counts[@length - symbols.size], last)
}

spec fn count_after(move: Move, onward: [Nat]) -> Int {
  claim result >= 0

  if move.target < onward.size { onward[move.target].value() } else { 0 }
}

spec fn are_positive(moves: [Move], onward: [Nat]) -> Bool {
  every move in moves { count_after(move, onward) > 0 }
}

// How many paths begin with one of these moves.
spec fn paths_by(moves: [Move], onward: [Nat]) -> Int {
  claim result >= 0

  move = moves.last() else return 0
  paths_by(moves[..moves.size - 1], onward) + move.width() * count_after(move, onward)
}

// How many of those begin with a lower symbol than this one.
spec fn paths_below(moves: [Move], onward: [Nat], symbol: Int) -> Int {
  move = moves.last() else return 0
  lower = max(0, min(symbol - move.first, move.width()))
  paths_below(moves[..moves.size - 1], onward, symbol) + lower * count_after(move, onward)
}

spec fn are_counts(counts: [List<Nat>], moves: [List<Move>]) -> Bool {
  (every n in 0..counts.size { counts[n].size == moves.size }) and every n in 0..counts.size {
    every state in 0..moves.size {
      counts[n][state].value() > 0
        and counts[n][state].value()
          == if n == 0 { 1 } else { paths_by(moves[state], counts[n - 1]) }
    }
  }
}

proof fn paths_of_first_moves(moves: [Move], onward: [Nat], at: Int) {
  require 0 <= at < moves.size
  claim paths_by(moves[..at], onward) + moves[at].width() * count_after(moves[at], onward)
    <= paths_by(moves, onward)

  if at < moves.size - 1 { paths_of_first_moves(moves[..moves.size - 1], onward, at) }
}

proof fn paths_below_a_move(moves: [Move], onward: [Nat], at: Int, symbol: Int) {
  require machine.are_in_order(moves),
    0 <= at < moves.size,
    moves[at].first <= symbol <= moves[at].last
  claim paths_below(moves, onward, symbol)
    == paths_by(moves[..at], onward) + (symbol - moves[at].first) * count_after(moves[at], onward)

  if at < moves.size - 1 {
    paths_below_a_move(moves[..moves.size - 1], onward, at, symbol)
  }
}
