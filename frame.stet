// Cuts data into numbers of a fixed count of bits, and puts it together again.
//
// A frame is the data's size as a shortest LEB128 varint, and then the data. Its bits are taken
// lowest first, and the last number is filled up with zeros.

import big { limbs_value, power }
import leb128
import cursor/low_bits
import ./limbs

// Half a limb, which leaves room in a word for the bits of an unfinished byte.
const piece_bits = 32

pub fn of(data: [u8]) -> List<u8> {
  var frame = List<u8>()
  leb128.put(edit frame, u64(data.size))
  frame.extend(data)
  frame
}

// Sets `number` to the bits of a frame that begin at `first_bit`.
pub fn cut(frame: [u8], first_bit: Size, bits: Size, edit number: List<u64>) {
  claim limbs_value(number) < power(2, bits) by { limbs.fits_in_bits(number, bits) }

  number.clear()
  for done in 0..bits by 64 {
    invariant number.size == done.ceil_div(64)
    invariant if done > bits { Int(number[number.size - 1]) < 1 << (bits % 64) }

    low = low_bits.peek_at(frame, first_bit + done) & 0xffff_ffff
    high = low_bits.peek_at(frame, first_bit + done + piece_bits) <<% piece_bits
    number.push((high | low) & (u64.max_value() >> max(done + 64 - bits, 0)))
  }
}

// Part of a frame. `spare` has the bits that don't make a whole byte yet.
pub type Assembly { bytes: List<u8>, spare: u64, spare_bits: Int } where 0 <= spare_bits < 8

pub fn Assembly.new() -> Assembly { Assembly { bytes: [], spare: 0, spare_bits: 0 } }

// Ways in which numbers can't have come from `of` and `cut`.
pub type Malformed = bad_size | bad_padding

// Adds the next number, which has to fit in `bits`. Returns the data if that completes the frame,
// and is then ready for another.
pub fn Assembly.add(edit self, number: [u64], bits: Size) -> List<u8>? fails Malformed {
  @append(number, bits)
  (start, size) = try read_size(@bytes)
  if size > @bytes.size - start { return none }

  end = start + Int(size)
  if @spare != 0 or @bytes[end..].any(byte => byte != 0) { fail :bad_padding }
  var data = replace(edit self, Assembly()).bytes
  data.truncate(end)
  data.remove_range(0, start)
  data
}

pub fn Assembly.is_empty(self) -> Bool { @bytes.is_empty() and @spare_bits == 0 }

fn Assembly.append(edit self, number: [u64], bits: Size) {
  var word = @spare, count = @spare_bits
  for done in 0..bits by piece_bits {
    piece = (limbs.limb_at(number, done / 64) >> (done % 64)) & 0xffff_ffff
    word |= piece << count
    count += min(piece_bits, bits - done)
    while count >= 8 {
      @bytes.push(u8.wrap(word))
      word >>= 8
      count -= 8
    }
  }

  @spare = word
  @spare_bits = count
}

// Returns where the data starts and its size, or none if more bytes are needed to tell.
fn read_size(bytes: [u8]) -> (Size, u64)? fails Malformed {
  header = bytes.first_items(leb128.max_size)
  if header.size < leb128.max_size and header.all(byte => byte >= 0x80) { return none }

  var start = 0
  size = leb128.read(header, edit start) else fail :bad_size
  if start > 1 and header[start - 1] == 0 { fail :bad_size }
  (start, size)
}
