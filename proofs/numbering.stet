// Why the table numbers blocks as the rules do, one to one. The blocks that begin with some symbols
// have a range of numbers, and each further symbol picks a part of that range.
part of blocks

// Whether the block with this number is among those that begin with these symbols.
spec fn Blocks.is_in_range(self, from: Int, symbols: [u8], number: Int) -> Bool {
  state = @machine.state_after(from, symbols) else return false
  0 <= state < @machine.moves.size
    and symbols.size <= @length
    and 0 <= number - @number_of(from, symbols) < @counts[@length - symbols.size][state].value()
}

// Whether the machine follows the rules, and a stream leads it to this state.
pub spec fn Blocks.is_at(self, rules: Rules, stream: [u8], state: Int) -> Bool {
  @machine.follows(rules)
    and 0 <= state < @machine.moves.size
    and @machine.state_after(machine.start, stream) == state
}

proof fn paths_below_grow(moves: [Move], onward: [Nat], low: Int, high: Int) {
  require low <= high
  claim paths_below(moves, onward, low) <= paths_below(moves, onward, high)

  if moves.last() is some(move) { paths_below_grow(moves[..moves.size - 1], onward, low, high) }
}

// Whether the block with this number begins with this symbol.
spec fn begins_with(moves: [Move], onward: [Nat], number: Int, symbol: u8) -> Bool {
  paths_below(moves, onward, symbol) <= number < paths_below(moves, onward, symbol + 1)
}

proof fn first_symbol_is_right(
  blocks: Blocks,
  rules: Rules,
  stream: [u8],
  state: Int,
  length: Int,
  number: Int,
  limit: u8,
) {
  require blocks.is_at(rules, stream, state), 0 < length <= blocks.length

  spec moves = blocks.machine.moves[state]
  spec onward = blocks.counts[length - 1]

  require 0 <= number < paths_below(moves, onward, limit + 1)

  claim begins_with(moves, onward, number, rules.first_symbol(stream, length, number, limit))

  decreases limit

  counts_below_are_right(blocks, rules, stream, length, limit)
  if limit > 0 and paths_below(moves, onward, limit) > number {
    first_symbol_is_right(blocks, rules, stream, state, length, number, limit - 1)
  }
}

proof fn range_narrows(
  blocks: Blocks,
  from: Int,
  symbols: [u8],
  state: Int,
  symbol: u8,
  number: Int,
) {
  require blocks.machine.state_after(from, symbols) == state,
    0 <= state < blocks.machine.moves.size,
    symbols.size < blocks.length

  spec moves = blocks.machine.moves[state]
  spec onward = blocks.counts[blocks.length - symbols.size - 1]

  claim blocks.number_of(from, symbols + [symbol])
    == blocks.number_of(from, symbols) + paths_below(moves, onward, symbol)
  claim blocks.is_in_range(from, symbols + [symbol], number)
    == begins_with(moves, onward, number - blocks.number_of(from, symbols), symbol)
  claim if blocks.is_in_range(from, symbols + [symbol], number) {
    blocks.is_in_range(from, symbols, number)
  }

  paths_below_next(moves, onward, symbol)
  paths_below_ends(moves, onward)

  // The paths up to and including this symbol's are no more than all of them.
  paths_below_grow(moves, onward, symbol + 1, 256)
}

// What's left of the block with this number, after its first symbols.
spec fn Blocks.rest_of(
  self,
  rules: Rules,
  stream: [u8],
  from: Int,
  symbols: [u8],
  number: Int,
) -> [u8] {
  rules.block(stream + symbols, @length - symbols.size, number - @number_of(from, symbols))
}

// The rules choose the one symbol that keeps the number in range.
proof fn next_symbol(
  blocks: Blocks,
  rules: Rules,
  stream: [u8],
  from: Int,
  symbols: [u8],
  number: Int,
  other: u8,
) {
  require blocks.is_at(rules, stream, from),
    blocks.is_in_range(from, symbols, number),
    symbols.size < blocks.length

  spec length = blocks.length - symbols.size
  spec left = number - blocks.number_of(from, symbols)
  spec symbol = rules.first_symbol(stream + symbols, length, left, 255)

  claim blocks.is_in_range(from, symbols + [other], number) == (other == symbol)
  claim blocks.rest_of(rules, stream, from, symbols, number)
    == [symbol] + blocks.rest_of(rules, stream, from, symbols + [symbol], number)

  spec state = blocks.machine.state_after(from, symbols) else 0
  spec moves = blocks.machine.moves[state]
  spec onward = blocks.counts[length - 1]
  machine.walks_join(blocks.machine, machine.start, stream, symbols)
  first_symbol_is_right(blocks, rules, stream + symbols, state, length, left, 255)
  counts_below_are_right(blocks, rules, stream + symbols, length, symbol)
  range_narrows(blocks, from, symbols, state, other, number)
  if other < symbol { paths_below_grow(moves, onward, other + 1, symbol) }
  if other > symbol { paths_below_grow(moves, onward, symbol + 1, other) }
}

proof fn block_begins_so(
  blocks: Blocks,
  rules: Rules,
  stream: [u8],
  from: Int,
  symbols: [u8],
  number: Int,
) {
  require blocks.is_at(rules, stream, from), blocks.is_in_range(from, symbols, number)
  claim rules.block(stream, blocks.length, number)
    == symbols + blocks.rest_of(rules, stream, from, symbols, number)

  if symbols.last() is some(last) {
    before = symbols[..symbols.size - 1]
    range_narrows(
      blocks,
      from,
      before,
      blocks.machine.state_after(from, before) else 0,
      last,
      number,
    )
    block_begins_so(blocks, rules, stream, from, before, number)
    next_symbol(blocks, rules, stream, from, before, number, last)
  }
}

proof fn block_stays_in_range(
  blocks: Blocks,
  rules: Rules,
  stream: [u8],
  from: Int,
  symbols: [u8],
  number: Int,
) {
  require blocks.is_at(rules, stream, from), blocks.is_in_range(from, symbols, number)
  claim blocks.is_in_range(from, rules.block(stream, blocks.length, number), number)
  decreases blocks.length - symbols.size

  if symbols.size < blocks.length {
    spec symbol = rules.first_symbol(
      stream + symbols,
      blocks.length - symbols.size,
      number - blocks.number_of(from, symbols),
      255,
    )
    next_symbol(blocks, rules, stream, from, symbols, number, symbol)
    block_stays_in_range(blocks, rules, stream, from, symbols + [symbol], number)
  } else {
    block_begins_so(blocks, rules, stream, from, symbols, number)
  }
}

// A block that the machine reads is the one that the rules give its number.
pub proof fn block_of_number(blocks: Blocks, rules: Rules, stream: [u8], from: Int, block: [u8]) {
  require blocks.is_at(rules, stream, from)
  require block.size == blocks.length, blocks.machine.state_after(from, block) is not none
  claim rules.block(stream, blocks.length, blocks.number_of(from, block)) == block

  block_begins_so(blocks, rules, stream, from, block, blocks.number_of(from, block))
}

// The machine reads the block that the rules give a number, and finds that number.
pub proof fn number_of_block(blocks: Blocks, rules: Rules, stream: [u8], from: Int, number: Int) {
  require blocks.is_at(rules, stream, from), 0 <= number < blocks.count(from).value()

  spec block = rules.block(stream, blocks.length, number)

  claim blocks.machine.state_after(from, block) is not none
    and blocks.number_of(from, block) == number

  block_stays_in_range(blocks, rules, stream, from, [], number)
}
