// What the counts and a block's number mean.
part of blocks

// The number of a block, or of the first one that begins with these symbols.
pub spec fn Blocks.number_of(self, from: Int, symbols: [u8]) -> Int {
  last = symbols.last() else return 0
  before = symbols[..symbols.size - 1]
  state = @machine.state_after(from, before) else return 0
  if state < 0 or state >= @machine.moves.size or symbols.size > @length { return 0 }
  @number_of(from, before)
    + paths_below(@machine.moves[state], @counts[@length - symbols.size], last)
}

spec fn count_after(move: Move, onward: [Nat]) -> Int {
  claim result >= 0

  if move.target < onward.size { onward[move.target].value() } else { 0 }
}

spec fn are_positive(moves: [Move], onward: [Nat]) -> Bool {
  every move in moves { count_after(move, onward) > 0 }
}

// How many paths begin with one of these moves.
spec fn paths_by(moves: [Move], onward: [Nat]) -> Int {
  claim result >= 0

  move = moves.last() else return 0
  paths_by(moves[..moves.size - 1], onward) + move.width() * count_after(move, onward)
}

// How many of those begin with a lower symbol than this one.
spec fn paths_below(moves: [Move], onward: [Nat], symbol: Int) -> Int {
  move = moves.last() else return 0
  lower = max(0, min(symbol - move.first, move.width()))
  paths_below(moves[..moves.size - 1], onward, symbol) + lower * count_after(move, onward)
}

spec fn are_counts(counts: [List<Nat>], moves: [List<Move>]) -> Bool {
  (every n in 0..counts.size { counts[n].size == moves.size }) and every n in 0..counts.size {
    every state in 0..moves.size {
      counts[n][state].value() > 0
        and counts[n][state].value()
          == if n == 0 { 1 } else { paths_by(moves[state], counts[n - 1]) }
    }
  }
}

proof fn paths_of_first_moves(moves: [Move], onward: [Nat], at: Int) {
  require 0 <= at < moves.size
  claim paths_by(moves[..at], onward) + moves[at].width() * count_after(moves[at], onward)
    <= paths_by(moves, onward)

  if at < moves.size - 1 { paths_of_first_moves(moves[..moves.size - 1], onward, at) }
}

proof fn paths_below_a_move(moves: [Move], onward: [Nat], at: Int, symbol: Int) {
  require machine.are_in_order(moves),
    0 <= at < moves.size,
    moves[at].first <= symbol <= moves[at].last
  claim paths_below(moves, onward, symbol)
    == paths_by(moves[..at], onward) + (symbol - moves[at].first) * count_after(moves[at], onward)

  if at < moves.size - 1 {
    paths_below_a_move(moves[..moves.size - 1], onward, at, symbol)
  }
}

// How many paths begin with this symbol.
spec fn paths_with(moves: [Move], onward: [Nat], symbol: u8) -> Int {
  claim result >= 0

  target = machine.target_of(moves, symbol) else return 0
  if target < onward.size { onward[target].value() } else { 0 }
}

proof fn paths_below_next(moves: [Move], onward: [Nat], symbol: u8) {
  require machine.are_in_order(moves)
  claim paths_below(moves, onward, symbol + 1)
    == paths_below(moves, onward, symbol) + paths_with(moves, onward, symbol)

  if not moves.is_empty() { paths_below_next(moves[..moves.size - 1], onward, symbol) }
}

proof fn paths_below_ends(moves: [Move], onward: [Nat]) {
  claim paths_below(moves, onward, 0) == 0
    and paths_below(moves, onward, 256) == paths_by(moves, onward)
}

// The table counts just the blocks that the rules allow.
proof fn counts_are_right(blocks: Blocks, rules: Rules, stream: [u8], length: Int) {
  require blocks.machine.follows(rules), 0 <= length <= blocks.length
  claim if blocks.machine.state_after(machine.start, stream) is some(state) {
    0 <= state < blocks.machine.moves.size
      and rules.count_blocks(stream, length) == blocks.counts[length][state].value()
  } else {
    rules.count_blocks(stream, length) == 0
  }

  decreases (length, 257)

  if length == 0 {
    machine.reads_just_allowed(blocks.machine, rules, stream)
  } else {
    counts_below_are_right(blocks, rules, stream, length, 256)
  }
}

proof fn counts_below_are_right(
  blocks: Blocks,
  rules: Rules,
  stream: [u8],
  length: Int,
  limit: Int,
) {
  require blocks.machine.follows(rules), 0 < length <= blocks.length, 0 <= limit <= 256
  claim if blocks.machine.state_after(machine.start, stream) is some(state) {
    0 <= state < blocks.machine.moves.size
      and rules.count_blocks_below(stream, length, limit)
        == paths_below(blocks.machine.moves[state], blocks.counts[length - 1], limit)
  } else {
    rules.count_blocks_below(stream, length, limit) == 0
  }

  decreases (length, limit)

  if limit > 0 {
    counts_below_are_right(blocks, rules, stream, length, limit - 1)
    counts_are_right(blocks, rules, stream + [u8(limit - 1)], length - 1)
  }

  if blocks.machine.state_after(machine.start, stream) is some(state) {
    if limit > 0 {
      paths_below_next(blocks.machine.moves[state], blocks.counts[length - 1], u8(limit - 1))
    }
  }
}

pub proof fn count_is_right(blocks: Blocks, rules: Rules, stream: [u8]) {
  require blocks.machine.follows(rules)
  claim rules.allows(stream) == (blocks.machine.state_after(machine.start, stream) is not none)
  claim if blocks.machine.state_after(machine.start, stream) is some(state) {
    0 <= state < blocks.machine.moves.size
      and rules.count_blocks(stream, blocks.length) == blocks.count(state).value()
  }

  machine.reads_just_allowed(blocks.machine, rules, stream)
  counts_are_right(blocks, rules, stream, blocks.length)
}
