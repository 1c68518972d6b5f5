// Why the decoder accepts just what the format says. At each block, the data that its assembly may
// still turn into is exactly the data whose message begins with the symbols that it has read.
part of avoid

spec fn Code.is_reading(self, progress: Progress) -> Bool {
  @is_in_step(progress) and every data: List<u8> { @keeps_track_of(progress, data) }
}

spec fn Code.is_in_step(self, progress: Progress) -> Bool {
  @blocks.is_at(@rules(), progress.finished + progress.begun, progress.state)
    and progress.offset == progress.finished.size + progress.begun.size
    and progress.begun.is_empty() == (progress.assembly.bit_count() == 0)
}

spec fn Code.keeps_track_of(self, progress: Progress, data: [u8]) -> Bool {
  opaque

  framed = frame.framed(data)
  next_bit = progress.assembly.bit_count()
  if progress.assembly.begins(framed) {
    next_bit < 8 * framed.size
      and @message(progress.finished, data)
        == progress.begun + @blocks_from(progress.finished + progress.begun, framed, next_bit)
  } else {
    not starts_like(progress.begun, @message(progress.finished, data))
  }
}

// Whether these symbols took the decoder from `was` to `now`, and completed the data if there's
// any.
spec fn Code.has_read(self, was: Progress, symbols: [u8], now: Progress, data: List<u8>?) -> Bool {
  if data is some(complete) {
    was.begun + symbols == @message(was.finished, complete)
      and now.finished == was.finished + was.begun + symbols
      and now.begun.is_empty()
  } else {
    now.finished == was.finished and now.begun == was.begun + symbols
  }
}

// Whether the machine reads this block as the next number of the data's frame.
spec fn Code.is_next_block(self, progress: Progress, block: [u8], data: [u8]) -> Bool {
  number = @blocks.number_of(progress.state, block)
  @blocks.machine.state_after(progress.state, block) is not none
    and progress.assembly.begins(frame.framed(data))
    and number
      == low_bits.number_at(frame.framed(data), progress.assembly.bit_count(), @bits_per_block)
    and number < big.power(2, @bits_per_block)
}

proof fn fresh_is_reading(code: Code, progress: Progress) {
  require code.is_in_step(progress), progress.begun.is_empty()
  claim code.is_reading(progress)
}

// A message that may still come has at least one more block.
proof fn next_block(code: Code, progress: Progress, data: List<u8>) {
  require code.is_in_step(progress), code.keeps_track_of(progress, data)
  require starts_like(progress.begun, code.message(progress.finished, data))

  spec framed = frame.framed(data)
  spec next_bit = progress.assembly.bit_count()
  spec stream = progress.finished + progress.begun
  spec block = code.block_at(stream, framed, next_bit)

  claim progress.assembly.begins(framed) and next_bit < 8 * framed.size
  claim block.size == code.blocks.length
  claim code.message(progress.finished, data)
    == progress.begun
      + block
      + code.blocks_from(stream + block, framed, next_bit + code.bits_per_block)
}

proof fn block_continues(code: Code, progress: Progress, block: [u8], data: List<u8>) {
  require code.is_in_step(progress),
    code.keeps_track_of(progress, data),
    block.size == code.blocks.length
  require starts_like(progress.begun + block, code.message(progress.finished, data))
  claim code.is_next_block(progress, block, data)

  spec framed = frame.framed(data)
  spec next_bit = progress.assembly.bit_count()
  spec stream = progress.finished + progress.begun
  next_block(code, progress, data)
  number_fits(framed, next_bit, code.bits_per_block)
  number_of_block(
    code.blocks,
    code.rules(),
    stream,
    progress.state,
    low_bits.number_at(framed, next_bit, code.bits_per_block),
  )
}

// The other way round, a block with the frame's next number is the message's next.
proof fn number_continues(code: Code, progress: Progress, block: [u8], data: List<u8>) {
  require code.is_in_step(progress), code.keeps_track_of(progress, data)
  require block.size == code.blocks.length, code.is_next_block(progress, block, data)
  claim code.message(progress.finished, data)
    == progress.begun
      + block
      + code.blocks_from(
        progress.finished + progress.begun + block,
        frame.framed(data),
        progress.assembly.bit_count() + code.bits_per_block,
      )

  block_of_number(
    code.blocks,
    code.rules(),
    progress.finished + progress.begun,
    progress.state,
    block,
  )
}

// Whether `now` is in the state and at the offset that this block leads to.
spec fn Code.steps_over(self, was: Progress, block: [u8], now: Progress) -> Bool {
  block.size == @blocks.length
    and @blocks.machine.state_after(was.state, block) == Int(now.state)
    and now.state < @blocks.machine.state_count()
    and now.offset == was.offset + block.size
}

proof fn message_ends(code: Code, was: Progress, block: [u8], now: Progress, data: List<u8>) {
  require code.is_in_step(was), code.keeps_track_of(was, data)
  require code.steps_over(was, block, now), code.is_next_block(was, block, data)
  require was.assembly.bit_count() + code.bits_per_block >= 8 * frame.framed(data).size
  require now.finished == was.finished + was.begun + block,
    now.begun.is_empty(),
    now.assembly.bit_count() == 0
  claim code.is_reading(now) and was.begun + block == code.message(was.finished, data)

  number_continues(code, was, block, data)
  machine.walks_join(code.blocks.machine, machine.start, was.finished + was.begun, block)
}

proof fn message_goes_on(code: Code, was: Progress, block: [u8], now: Progress) {
  require code.is_reading(was), code.steps_over(was, block, now)
  require now.finished == was.finished, now.begun == was.begun + block
  require now.assembly.bit_count() == was.assembly.bit_count() + code.bits_per_block
  require every data: List<u8> {
    now.assembly.begins(frame.framed(data)) == code.is_next_block(was, block, data)
      and if code.is_next_block(was, block, data) {
        now.assembly.bit_count() < 8 * frame.framed(data).size
      }
  }

  claim code.is_reading(now)

  machine.walks_join(code.blocks.machine, machine.start, was.finished + was.begun, block)
  prove every data: List<u8> { code.keeps_track_of(now, data) } by {
    if code.is_next_block(was, block, data) { number_continues(code, was, block, data) }
    if starts_like(now.begun, code.message(now.finished, data)) {
      block_continues(code, was, block, data)
    }
  }
}

proof fn fits_in_bits(number: Int, used: Int, bits: Int) {
  require number < big.power(2, used), used <= bits
  claim number < big.power(2, bits) and number < pow2(bits)

  powers_agree(bits)
}

proof fn powers_agree(bits: Int) { claim big.power(2, bits) == pow2(bits) }
