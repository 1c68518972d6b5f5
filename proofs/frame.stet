// Why a frame that was cut goes back together. Each number, limb, half limb and byte is described
// by where its bits are in the frame, which counts as being followed by zeros.
part of frame

spec fn limb_of(frame: [u8], first_bit: Int, bits: Int, index: Int) -> Int {
  number_at(frame, first_bit + 64 * index, min(bits - 64 * index, 64))
}

proof fn halves_make_limb(frame: [u8], first_bit: Int, bits: Int) {
  claim number_at(frame, first_bit, min(bits, 64))
    == number_at(frame, first_bit, min(bits, 32))
      + (1 << 32) * number_at(frame, first_bit + 32, min(bits - 32, 32))
  claim number_at(frame, first_bit, min(bits, 32)) < 1 << 32

  if bits > 32 {
    low_bits.number_splits(frame, first_bit, 32, min(bits - 32, 32))
  }
}

proof fn lowest_limb_splits(frame: [u8], first_bit: Int, bits: Int) {
  claim number_at(frame, first_bit, bits)
    == number_at(frame, first_bit, min(bits, 64))
      + (1 << 64) * number_at(frame, first_bit + 64, bits - 64)
  claim number_at(frame, first_bit, min(bits, 64)) < 1 << 64

  pow2_grows(min(bits, 64), 64)
  if bits > 64 { low_bits.number_splits(frame, first_bit, 64, bits - 64) }
}

proof fn limbs_make_number(number: [u64], frame: [u8], first_bit: Int, bits: Int) {
  require bits <= 64 * number.size
  require every i in 0..number.size { number[i] == limb_of(frame, first_bit, bits, i) }
  claim limbs_value(number) == number_at(frame, first_bit, bits)

  if number.size > 0 {
    lowest_limb_splits(frame, first_bit, bits)
    limbs_make_number(number[1..], frame, first_bit + 64, bits - 64)
  }
}

proof fn limb_of_number(number: [u64], frame: [u8], first_bit: Int, bits: Int, index: Int) {
  require 0 <= index, limbs_value(number) == number_at(frame, first_bit, bits)
  claim (number.get(index) else 0) == limb_of(frame, first_bit, bits, index)
  decreases index

  lowest_limb_splits(frame, first_bit, bits)
  if index > 0 {
    limb_of_number(number[min(1, number.size)..], frame, first_bit + 64, bits - 64, index - 1)
  }
}

proof fn half_of_number(number: [u64], frame: [u8], first_bit: Int, bits: Int, done: Int) {
  require 0 <= done, done % 32 == 0, limbs_value(number) == number_at(frame, first_bit, bits)
  claim ((number.get(done / 64) else 0) >> (done % 64)) & 0xffff_ffff
    == number_at(frame, first_bit + done, min(bits - done, 32))

  limb_of_number(number, frame, first_bit, bits, done / 64)
  halves_make_limb(frame, first_bit + 64 * (done / 64), bits - 64 * (done / 64))
}

// Whether these bytes, and then `count` bits in a word, are the first of a frame.
spec fn are_first_bits(bytes: [u8], word: u64, count: Int, frame: [u8]) -> Bool {
  (every i in 0..bytes.size { bytes[i] == byte_or_zero(frame, i) })
    and word == number_at(frame, 8 * bytes.size, count)
}

pub spec fn Assembly.is_continued_by(self, number: [u64], bits: Int, frame: [u8]) -> Bool {
  @begins(frame) and limbs_value(number) == number_at(frame, @bit_count(), bits)
}

proof fn half_joins_word(bytes: [u8], word: u64, count: Int, half: u64, bits: Int, frame: [u8]) {
  require 0 <= count < 8, 0 <= bits, half < 1 << 32, are_first_bits(bytes, word, count, frame)
  require half == number_at(frame, 8 * bytes.size + count, bits)
  claim are_first_bits(bytes, word | (half << count), count + bits, frame)

  low_bits.number_splits(frame, 8 * bytes.size, count, bits)
  pow2_is_shift(count)
  prove word | (half << count) == word + pow2(count) * half by { cases count }
}

proof fn byte_leaves_word(bytes: [u8], word: u64, count: Int, frame: [u8]) {
  require count >= 8
  claim are_first_bits(bytes, word, count, frame)
    == are_first_bits(bytes + [u8.wrap(word)], word >> 8, count - 8, frame)

  low_bits.number_splits(frame, 8 * bytes.size, 8, count - 8)
}

proof fn odd_bits_make_byte(bytes: [u8], at: Int, count: Int) {
  require 0 <= at < bytes.size, 0 <= count < 8, bytes[at] < pow2(count)
  claim number_at(bytes, 8 * at, count) == bytes[at]
}

// Whether two lists agree as far as both go.
pub spec fn starts_like(a: [u8], b: [u8]) -> Bool {
  every i in 0..min(a.size, b.size) { a[i] == b[i] }
}

// Whether `header` is part of this size's varint, or has all of it and reads as the size.
spec fn is_header_of(header: [u8], size: u64) -> Bool {
  end = leb128.encoding(size).size
  end <= leb128.max_size
    and if header.size < end {
      every byte in header { byte >= 0x80 }
    } else {
      header[end - 1] < 0x80
        and (end == 1 or header[end - 1] != 0)
        and leb128.end(header, 0) == end
        and leb128.first(header) == size
    }
}

proof fn varint_shape(size: Int) {
  require size >= 0

  spec varint = leb128.encoding(size)

  claim every i in 0..varint.size - 1 { varint[i] >= 0x80 }
  claim varint[varint.size - 1] < 0x80 and (size == 0 or varint[varint.size - 1] != 0)

  decreases size

  if size >= 128 { varint_shape(size / 128) }
}

proof fn header_reads_back(header: [u8], size: u64) {
  require starts_like(header, leb128.encoding(size))
  claim is_header_of(header, size)

  varint_shape(size)
}
