// Cuts data into numbers of a fixed count of bits, and puts it together again.
//
// A frame is the data's size as a shortest LEB128 varint, and then the data. Its bits are taken
// lowest first, and the last number is filled up with zeros.

part proofs/frame, proofs/strict

import big { limbs_value }
import leb128
import cursor/low_bits { number_at }
import ./limbs

// Half a limb, which leaves room in a word for the bits of an unfinished byte.
const half_bits = 32

pub spec fn framed(data: [u8]) -> [u8] { leb128.encoding(data.size) + data }

pub fn of(data: [u8]) -> List<u8> {
  claim result == framed(data)

  var frame = List<u8>()
  leb128.put(edit frame, u64(data.size))
  frame.extend(data)
  frame
}

// Sets `number` to the bits of a frame that begin at `first_bit`.
pub fn cut(frame: [u8], first_bit: Size, bits: Size, edit number: List<u64>) {
  claim limbs_value(number) == number_at(frame, first_bit, bits) by {
    limbs_make_number(number, frame, first_bit, bits)
  }

  number.clear()
  for done in 0..bits by 64 {
    invariant 64 * number.size == done

    low = half_at(frame, first_bit + done, bits - done)
    high = half_at(frame, first_bit + done + half_bits, bits - done - half_bits)
    proof halves_make_limb(frame, first_bit + done, bits - done)
    number.push(low + (high << half_bits))
  }
}

// Returns half a limb's worth of the frame, or less if the number has fewer bits left.
inline fn half_at(frame: [u8], first_bit: Int, bits_left: Int) -> u64 {
  require first_bit >= 0
  claim result == number_at(frame, first_bit, min(bits_left, half_bits)) and result < 1 << half_bits

  bits = bits_left.clamp(0, half_bits)
  word = low_bits.peek_at(frame, first_bit)
  proof low_bits.buffer_has_number(word, frame, first_bit, 64 - (first_bit & 7), bits)
  word & ((u64(1) << bits) - 1)
}

// Part of a frame. `odd_value` has the `odd_bits` bits that don't make a whole byte yet.
pub type Assembly { bytes: List<u8>, odd_value: u64, odd_bits: Int } where 0 <= odd_bits < 8
  claim @odd_value < pow2(@odd_bits)

pub fn Assembly.new() -> Assembly { Assembly { bytes: [], odd_value: 0, odd_bits: 0 } }

pub spec fn Assembly.bit_count(self) -> Int { 8 * @bytes.size + @odd_bits }

// Whether these are the first bits of a frame that's followed by zeros.
pub spec fn Assembly.begins(self, frame: [u8]) -> Bool {
  are_first_bits(@bytes, @odd_value, @odd_bits, frame)
}

// The bytes that numbers were cut from. Unlike a List, this has no limit on its size.
pub spec data Source { bytes: List<u8> }

// A number of bytes of data, whether it travels as a message or in packets.
pub type MessageSize = Int where it >= 0

// Whether data of this size may be accepted. Without a `max_size`, any may.
pub spec fn is_within(size: Int, max_size: Int?) -> Bool { size <= (max_size else size) }

// Whether, apart from `extra_bits`, it holds less than the longest varint and `max_size` bytes.
pub spec fn Assembly.is_bounded_by(self, max_size: Int?, extra_bits: Int) -> Bool {
  largest = max_size else return true
  @bit_count() < 8 * (leb128.max_size + largest) + extra_bits
}

// Ways in which numbers can't have come from `of` and `cut`, for data of a size that's accepted.
pub type Malformed = bad_size | too_large | bad_padding

// Adds the next number, which has to fit in `bits`. Returns the data if that completes the frame,
// and is then ready for another.
pub fn Assembly.add(edit self, number: [u64], bits: Size, max_size: MessageSize?) -> List<u8>?
    fails Malformed {
  proved require limbs_value(number) < pow2(bits)
  claim if succeeds and result is some(data) { is_within(data.size, max_size) }
  claim if succeeds {
    @is_bounded_by(max_size, 0)
  } else {
    @bit_count() == (old self).bit_count() + bits
  }

  claim every data: List<u8> {
    if (old self).begins(framed(data))
        and limbs_value(number) == number_at(framed(data), (old self).bit_count(), bits) {
      if succeeds {
        if (old self).bit_count() + bits >= 8 * framed(data).size {
          result == some(data)
        } else {
          result is none and @begins(framed(data)) and @bit_count() == (old self).bit_count() + bits
        }
      } else {
        fails :too_large and not is_within(data.size, max_size)
      }
    }
  }

  // It only returns data, or goes on to expect some, if it was given the numbers of that data.
  claim if succeeds {
    if result is some(data) {
      (old self).is_continued_by(number, bits, framed(data)) and @bit_count() == 0
    } else {
      @bit_count() == (old self).bit_count() + bits and every data: List<u8> {
        if @begins(framed(data)) { (old self).is_continued_by(number, bits, framed(data)) }
      }
    }
  }

  @append(number, bits)
  prove every data: List<u8> {
    if (old self).is_continued_by(number, bits, framed(data)) { @begins(framed(data)) }
  } by {
    prove Source { bytes: framed(data) }.bytes == framed(data)
  }

  Extent { start, end } = try @data_extent(max_size)
  var data = replace(edit self, Assembly()).bytes
  data.truncate(end)
  data.remove_range(0, start)
  data
}

pub fn Assembly.is_empty(self) -> Bool { @bytes.is_empty() and @odd_bits == 0 }

// Whether these are the bytes that hold this many bits, as `into_bytes` gives them.
pub spec fn has_bits(bytes: [u8], count: Int) -> Bool {
  count >= 0 and bytes.size == count / 8 + 1 and bytes[count / 8] < pow2(count % 8)
}

// Returns the whole bytes, and then one with the bits that are left over, even if there are none.
pub fn Assembly.into_bytes(take self) -> List<u8> {
  claim result.size == (old self).bit_count() / 8 + 1
  claim every bytes: List<u8> {
    if (old self).begins(bytes) and has_bits(bytes, (old self).bit_count()) { result == bytes }
  } by {
    odd_bits_make_byte(bytes, (old self).bytes.size, (old self).odd_bits)
  }

  claim never panics

  @bytes.push(u8(@odd_value))
  take @bytes
}

// Adds the next number, and doesn't look for a frame.
pub fn Assembly.append(edit self, number: [u64], bits: Size) {
  proved require limbs_value(number) < pow2(bits)
  claim @bit_count() == (old self).bit_count() + bits
  claim every source: Source {
    if (old self).is_continued_by(number, bits, source.bytes) { @begins(source.bytes) }
  }

  claim every data: List<u8> {
    if @begins(framed(data)) { (old self).is_continued_by(number, bits, framed(data)) }
  } by {
    halves_make_number(number, bits.ceil_div(32), framed(data), (old self).bit_count(), bits)
  }

  var word = @odd_value, count = @odd_bits
  for done in 0..bits by half_bits {
    invariant 0 <= count < 8 and 8 * @bytes.size + count == (old self).bit_count() + min(done, bits)
    invariant every source: Source {
      if (old self).is_continued_by(number, bits, source.bytes) {
        are_first_bits(@bytes, word, count, source.bytes)
      }
    }

    // The other way round, these bits only begin a frame if the halves so far were its own.
    invariant every data: List<u8> {
      if are_first_bits(@bytes, word, count, framed(data)) {
        (old self).begins(framed(data))
          and halves_match(number, done / 32, framed(data), (old self).bit_count(), bits)
      }
    }

    half = (limbs.limb_at(number, done / 64) >> (done % 64)) & 0xffff_ffff
    proof half_fits(number, bits, done)
    proof joined_word_fits(word, count, half, min(half_bits, bits - done))
    prove every data: List<u8> {
      if are_first_bits(
        @bytes,
        word | (half << count),
        count + min(half_bits, bits - done),
        framed(data),
      ) {
        (old self).begins(framed(data))
          and halves_match(number, done / 32 + 1, framed(data), (old self).bit_count(), bits)
      }
    } by {
      half_was_next(@bytes, word, count, half, min(half_bits, bits - done), framed(data))
    }

    prove every source: Source {
      if (old self).is_continued_by(number, bits, source.bytes) {
        are_first_bits(
          @bytes,
          word | (half << count),
          count + min(half_bits, bits - done),
          source.bytes,
        )
      }
    } by {
      half_of_number(number, source.bytes, (old self).bit_count(), bits, done)
      half_joins_word(@bytes, word, count, half, min(half_bits, bits - done), source.bytes)
    }

    word |= half << count
    count += min(half_bits, bits - done)
    while count >= 8 {
      invariant word < pow2(count)

      prove every source: Source {
        are_first_bits(@bytes, word, count, source.bytes)
          == are_first_bits(@bytes + [u8.wrap(word)], word >> 8, count - 8, source.bytes)
      } by {
        byte_leaves_word(@bytes, word, count, source.bytes)
      }

      @bytes.push(u8.wrap(word))
      word >>= 8
      count -= 8
    }
  }

  @odd_value = word
  @odd_bits = count
}

// Where some data is among other bytes.
pub data Extent { start: Size, end: Size } where start <= end

// Returns where the data starts and ends, or none if the frame isn't complete.
fn Assembly.data_extent(self, max_size: MessageSize?) -> Extent? fails Malformed {
  claim every data: List<u8> {
    if @begins(framed(data)) {
      if succeeds {
        if @bytes.size < framed(data).size {
          result is none
        } else {
          result is some(Extent { start, end })
            and start <= end <= @bytes.size
            and @bytes[start..end] == data
        }
      } else {
        fails :too_large and not is_within(data.size, max_size)
      }
    }
  }

  claim if succeeds and result is some(Extent { start, end }) {
    start <= end <= @bytes.size and @begins(framed(@bytes[start..end]))
  }

  (start, size) = try read_size(@bytes)
  if max_size is some(largest) and size > largest { fail :too_large }
  if size > @bytes.size - start { return none }

  end = start + Int(size)
  if @odd_value != 0 or @bytes[end..].any(byte => byte != 0) { fail :bad_padding }
  Extent { start, end }
}

// Returns where the data starts and its size, or none if more bytes are needed to tell.
pub fn read_size(bytes: [u8]) -> (Size, u64)? fails Malformed {
  claim every size: u64 {
    if starts_like(bytes, leb128.encoding(size)) {
      succeeds
        and if bytes.size < leb128.encoding(size).size {
          result is none
        } else {
          result is some((start, found)) and start == leb128.encoding(size).size and found == size
        }
    }
  }

  claim if succeeds and result is some((start, size)) {
    start <= bytes.size and bytes[..start] == leb128.encoding(size)
  }

  header = bytes.first_items(leb128.max_size)
  prove every size: u64 {
    if starts_like(bytes, leb128.encoding(size)) { is_header_of(header, size) }
  } by {
    header_reads_back(header, size)
  }

  if header.size < leb128.max_size and header.all(byte => byte >= 0x80) { return none }

  var start = 0
  size = leb128.read(header, edit start) else fail :bad_size
  if start > 1 and header[start - 1] == 0 { fail :bad_size }
  proof header_is_written(header)
  (start, size)
}
