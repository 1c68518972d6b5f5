// Ties the machine's guarantees to a code's own constraints.
part of avoid

proof fn walk_is_clean(code: Code, stream: [u8]) {
  require code.blocks.machine.state_after(machine.start, stream) is not none
  claim code.is_clean(stream)

  machine.read_stream_is_clean(code.blocks.machine, code.rules(), stream)
}

// No allowed stream has fewer blocks after it than one that leads to the tightest state.
proof fn tightest_has_fewest(blocks: Blocks, rules: Rules, tightest: Size) {
  require blocks.machine.follows(rules), tightest < blocks.machine.state_count()
  require every state in 0..blocks.machine.state_count() {
    blocks.count(tightest).value() <= blocks.count(state).value()
  }

  claim rules.always_has(blocks.count(tightest).value(), blocks.length)

  prove every stream: Stream {
    if rules.allows(stream.symbols) {
      blocks.count(tightest).value() <= rules.count_blocks(stream.symbols, blocks.length)
    }
  } by {
    count_is_right(blocks, rules, stream.symbols)
  }
}

// Whether these symbols are the message for this data.
pub spec fn Code.encodes(self, symbols: [u8], data: [u8]) -> Bool {
  @carries(machine.start, symbols, frame.framed(data), 0)
}

// Whether the symbols are blocks that follow a state, and whose numbers are the rest of a frame.
spec fn Code.carries(self, state: Int, symbols: [u8], framed: [u8], first_bit: Int) -> Bool {
  decreases symbols.size

  if first_bit >= 8 * framed.size { return symbols.is_empty() }
  if symbols.size < @blocks.length or @blocks.length < 1 { return false }
  block = symbols[..@blocks.length]
  next = @blocks.machine.state_after(state, block) else return false
  @blocks.number_of(state, block) == low_bits.number_at(framed, first_bit, @bits_per_block)
    and @carries(next, symbols[@blocks.length..], framed, first_bit + @bits_per_block)
}

// Unlike a List, this has no limit on its size.
spec data Rest { symbols: List<u8> }

// Whether these blocks carry a frame's bits before `next_bit`, so that only the rest is missing.
spec fn Code.leads_up_to(self, from: Int, symbols: [u8], framed: [u8], next_bit: Int) -> Bool {
  state = @blocks.machine.state_after(from, symbols) else return false
  every rest: Rest {
    if @carries(state, rest.symbols, framed, next_bit) {
      @carries(from, symbols + rest.symbols, framed, 0)
    }
  }
}

proof fn one_more_block(
  code: Code,
  from: Int,
  symbols: [u8],
  block: [u8],
  framed: [u8],
  next_bit: Int,
) {
  spec state = code.blocks.machine.state_after(from, symbols) else -1
  spec bits = code.bits_per_block

  require code.leads_up_to(from, symbols, framed, next_bit), next_bit < 8 * framed.size
  require block.size == code.blocks.length,
    code.blocks.machine.state_after(state, block) is not none
  require code.blocks.number_of(state, block) == low_bits.number_at(framed, next_bit, bits)

  claim code.leads_up_to(from, symbols + block, framed, next_bit + bits)

  machine.walks_join(code.blocks.machine, from, symbols, block)
  spec next = code.blocks.machine.state_after(state, block) else -1
  prove every rest: Rest {
    if code.carries(next, rest.symbols, framed, next_bit + bits) {
      code.carries(from, symbols + block + rest.symbols, framed, 0)
    }
  } by {
    prove code.carries(state, block + rest.symbols, framed, next_bit)
  }
}

// Whether the decoder has part of this data's frame, and the symbols are the rest of it.
spec fn Code.completes(self, progress: Progress, symbols: [u8], data: [u8]) -> Bool {
  progress.assembly.begins(frame.framed(data))
    and progress.assembly.bit_count() < 8 * frame.framed(data).size
    and @carries(progress.state, symbols, frame.framed(data), progress.assembly.bit_count())
}

proof fn number_fits(framed: [u8], first_bit: Int, bits: Int) {
  claim low_bits.number_at(framed, first_bit, bits) < big.power(2, bits)
}

// Writing a frame's next number takes a block off what's left of the message.
proof fn block_is_written(
  code: Code,
  sent: [u8],
  before: [u8],
  after: [u8],
  from: Int,
  framed: [u8],
  first_bit: Int,
) {
  require code.blocks.is_at(code.rules(), sent + before, from), first_bit < 8 * framed.size
  require after.size == before.size + code.blocks.length, after[..before.size] == before

  spec block = after[before.size..]

  require code.blocks.machine.state_after(from, block) is not none
  require code.blocks.number_of(from, block)
    == low_bits.number_at(framed, first_bit, code.bits_per_block)

  claim code.blocks.machine.state_after(machine.start, sent + after)
    == code.blocks.machine.state_after(from, block)
  claim after + code.blocks_from(sent + after, framed, first_bit + code.bits_per_block)
    == before + code.blocks_from(sent + before, framed, first_bit)

  block_of_number(code.blocks, code.rules(), sent + before, from, block)
  prove sent + before + block == sent + after
  machine.walks_join(code.blocks.machine, machine.start, sent + before, block)
}

proof fn fits_in_bits(number: Int, used: Int, bits: Int) {
  require number < big.power(2, used), used <= bits
  claim number < pow2(bits)

  big.power_of_two_is_monotonic(used, bits)
  powers_agree(bits)
}

proof fn powers_agree(bits: Int) { claim big.power(2, bits) == pow2(bits) }
