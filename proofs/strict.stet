// Why only a frame's own numbers are accepted. Adding a number loses none of its bits, so if the
// result begins a frame, then so did what came before, and the number was that frame's next.
part of frame

spec fn half_of(number: [u64], done: Int) -> u64 {
  require done >= 0

  ((number.get(done / 64) else 0) >> (done % 64)) & 0xffff_ffff
}

// Whether a number's first half limbs are those of the frame's number at `first_bit`.
spec fn halves_match(number: [u64], count: Int, frame: [u8], first_bit: Int, bits: Int) -> Bool {
  every i in 0..count {
    half_of(number, 32 * i) == number_at(frame, first_bit + 32 * i, min(bits - 32 * i, 32))
  }
}

proof fn higher_limbs_fit(number: [u64], bits: Int) {
  require limbs_value(number) < pow2(bits)
  claim limbs_value(number[min(1, number.size)..]) < pow2(bits - 64)

  if bits > 64 { pow2_of_sum(64, bits - 64) } else { pow2_grows(bits, 64) }
}

proof fn half_fits(number: [u64], bits: Int, done: Int) {
  require limbs_value(number) < pow2(bits), 0 <= done, done % 32 == 0
  claim half_of(number, done) < pow2(min(bits - done, 32))
  decreases done

  if done >= 64 {
    higher_limbs_fit(number, bits)
    half_fits(number[min(1, number.size)..], bits - 64, done - 64)
  } else if done == 32 {
    if bits > 32 { pow2_of_sum(32, bits - 32) } else { pow2_grows(bits, 32) }
  }
}

proof fn halves_make_number(number: [u64], count: Int, frame: [u8], first_bit: Int, bits: Int) {
  require limbs_value(number) < pow2(bits), bits <= 32 * count
  require halves_match(number, count, frame, first_bit, bits)
  claim limbs_value(number) == number_at(frame, first_bit, bits)
  decreases bits

  if bits > 0 {
    higher = number[min(1, number.size)..]
    higher_limbs_fit(number, bits)

    halves_make_number(higher, count - 2, frame, first_bit + 64, bits - 64)
    lowest_limb_splits(frame, first_bit, bits)
    halves_make_limb(frame, first_bit, bits)
  }
}

proof fn joined_word_fits(word: u64, count: Int, half: u64, bits: Int) {
  require 0 <= count < 8, 0 <= bits <= 32, word < pow2(count), half < pow2(bits)
  claim word | (half << count) == word + pow2(count) * half
  claim word | (half << count) < pow2(count + bits)

  pow2_is_shift(count)
  pow2_of_sum(count, bits)
}

proof fn half_was_next(bytes: [u8], word: u64, count: Int, half: u64, bits: Int, frame: [u8]) {
  require 0 <= count < 8, 0 <= bits <= 32, word < pow2(count), half < pow2(bits), half < 1 << 32
  require are_first_bits(bytes, word | (half << count), count + bits, frame)
  claim are_first_bits(bytes, word, count, frame)
  claim half == number_at(frame, 8 * bytes.size + count, bits)

  joined_word_fits(word, count, half, bits)
  low_bits.number_splits(frame, 8 * bytes.size, count, bits)
}

// A varint's value, in the order that `leb128.encoding` writes it.
spec fn varint_value(varint: [u8]) -> Int {
  claim result >= 0

  first = varint.first() else return 0
  Int(first) % 128 + 128 * varint_value(varint[1..])
}

proof fn shortest_varint_is_written(varint: [u8], bits: Int) {
  require varint.size > 0, every i in 0..varint.size - 1 { varint[i] >= 0x80 }

  spec last = varint[varint.size - 1]

  require 0 < last < 0x80, 7 * (varint.size - 1) <= bits, last < pow2(bits - 7 * (varint.size - 1))

  claim 0 < varint_value(varint) < pow2(bits) and leb128.encoding(varint_value(varint)) == varint

  if varint.size > 1 {
    shortest_varint_is_written(varint[1..], bits - 7)
    pow2_of_sum(7, bits - 7)
  }
}

proof fn header_is_written(header: [u8]) {
  spec end = leb128.end(header, 0)

  require end > 0, end == 1 or header[end - 1] != 0

  claim header[..end] == leb128.encoding(leb128.first(header))

  if end > 1 { shortest_varint_is_written(header[..end], 64) }
}
