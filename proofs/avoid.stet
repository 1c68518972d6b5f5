// Ties the machine's guarantees to a code's own constraints.
part of avoid

proof fn walk_is_clean(code: Code, stream: [u8]) {
  require code.blocks.machine.state_after(machine.start, stream) is not none
  claim code.is_clean(stream)

  machine.read_stream_is_clean(code.blocks.machine, code.rules(), stream)
}

// No allowed stream has fewer blocks after it than one that leads to the tightest state.
proof fn tightest_has_fewest(blocks: Blocks, rules: Rules, tightest: Size) {
  require blocks.machine.follows(rules), tightest < blocks.machine.state_count()
  require every state in 0..blocks.machine.state_count() {
    blocks.count(tightest).value() <= blocks.count(state).value()
  }

  claim rules.always_has(blocks.count(tightest).value(), blocks.length)

  prove every stream: Stream {
    if rules.allows(stream.symbols) {
      blocks.count(tightest).value() <= rules.count_blocks(stream.symbols, blocks.length)
    }
  } by {
    count_is_right(blocks, rules, stream.symbols)
  }
}

proof fn number_fits(framed: [u8], first_bit: Int, bits: Int) {
  claim low_bits.number_at(framed, first_bit, bits) < big.power(2, bits)
}
