// Writes and reads the bits of one block, for both messages and packets.
part of avoid

// Appends the block that carries these bytes' bits from `first_bit` on, and returns the state after
// it. `sent` and then `symbols` have led to the state `from`. `number` is only passed to reuse its
// memory.
inline fn Code.write_bits(
  self,
  from: Size,
  bytes: [u8],
  first_bit: Size,
  sent: ProofOnly<List<u8>>,
  edit symbols: List<u8>,
  edit number: List<u64>,
) -> Size {
  spec before = sent + old symbols
  spec block = @block_at(before, bytes, first_bit)

  proved require @blocks.is_at(@rules(), before, from)
  claim symbols == old symbols + block
  claim @blocks.machine.state_after(from, block) == Int(result)
  claim @blocks.is_at(@rules(), sent + symbols, result)
  claim never panics

  proof number_fits(bytes, first_bit, @bits_per_block)
  frame.cut(bytes, first_bit, @bits_per_block, edit number)
  state = @blocks.write(from, edit number, edit symbols)
  proof machine.walks_join(@blocks.machine, machine.start, before, symbols[old symbols.size..])
  proof block_of_number(@blocks, @rules(), before, from, symbols[old symbols.size..])
  state
}

// Sets `number` to the bits that a block carries, and returns the state after it. `offset` is where
// the block is in its stream, for a failure to name.
inline fn Code.read_bits(
  self,
  from: Size,
  block: [u8],
  offset: Size,
  edit number: List<u64>,
) -> Size fails Damaged {
  spec after = @blocks.machine.state_after(from, block)
  spec value = @blocks.number_of(from, block)

  proved require from < @blocks.machine.state_count() and block.size == @blocks.length
  claim succeeds == (after is not none and value < big.power(2, @bits_per_block))
  claim if succeeds {
    after == Int(result) and result < @blocks.machine.state_count()
  }

  claim if succeeds {
    big.limbs_value(number) == value and value < pow2(@bits_per_block)
  }

  state = @blocks.read(from, block, edit number) catch bad {
    fail :unexpected_symbol(offset + bad.at)
  }

  if limbs.bit_length(number) > @bits_per_block { fail :unused_block(offset) }
  proof fits_in_bits(big.limbs_value(number), limbs.bit_length(number), @bits_per_block)
  state
}
