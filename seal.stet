// The bytes of one packet, and the checks on a packet and on the whole data.

part proofs/seal

import splitmix
import xxh
import ./frame { Extent }
import ./layout { Layout, check_size, max_packets }

// The bytes that a packet uses itself: its check, its number and its `last_size`.
pub const overhead = 8

// What a packet says. In the last group, `last_size` is how many packets the group has besides its
// spares, so that any one of them tells where the data ends. In the others it's 0.
pub data Contents { number: Int, last_size: u8, piece: List<u8> } where 0 <= number < max_packets

// Returns the seed of every check. Packets would be misread in groups of another shape, so that
// counts as part of the label.
pub fn key_of(label: [u8], layout: Layout) -> u64 {
  xxh.xxh64(label, u64(256 * layout.group_size + layout.spares))
}

// With a CRC, any two files that end in their own CRC would have the same check.
fn check_of(bytes: [u8], key: u64) -> u32 { u32.wrap(xxh.xxh64(bytes, key)) }

// The data's length, the data and the check of the whole.
pub spec fn wrapped(data: [u8], key: u64) -> [u8] {
  frame.framed(data) + u32.wrap(xxh.xxh64_spec(frame.framed(data), key)).le_bytes()
}

// Returns what's cut into pieces.
pub fn wrap(data: [u8], key: u64) -> List<u8> {
  claim result == wrapped(data, key)

  var bytes = frame.of(data)
  bytes.put_le32(check_of(bytes, key))
  bytes
}

// Finds the data, if these bytes begin with what `wrap` gives for it.
pub fn find_data(bytes: [u8], key: u64) -> Extent? {
  claim if result is some(found) {
    found.end <= bytes.size and wrapped(bytes[found.start..found.end], key).is_prefix_of(bytes)
  }

  claim every data: List<u8> {
    if wrapped(data, key).is_prefix_of(bytes) {
      result is some(found) and bytes[found.start..found.end] == data
    }
  }

  claim never panics

  (start, size) = try (frame.read_size(bytes) catch _ { none })
  if size > bytes.size - start { return none }
  end = start + Int(size)
  if bytes.le32(end) != check_of(bytes[..end], key) { return none }
  Extent { start, end }
}

spec fn body_of(contents: Contents) -> [u8] { header_of(contents).le_bytes()[..] + contents.piece }

fn header_of(contents: Contents) -> u32 {
  u32(contents.number + (1 << 24) * Int(contents.last_size))
}

// A packet's bytes, in the format that README.md gives.
pub spec fn closed(contents: Contents, key: u64, odd_bits: Int) -> [u8] {
  require 0 <= odd_bits < 8
  claim frame.has_bits(result, 8 * (contents.piece.size + 8) + odd_bits) by { cases odd_bits }

  body = body_of(contents)
  check = u32.wrap(xxh.xxh64_spec(body, key))
  check.le_bytes()[..]
    + masked(body, check)
    + [mask_at(check, body.size) & ((u8(1) << odd_bits) - 1)]
}

spec fn masked(bytes: [u8], check: u32) -> [u8] {
  claim result.size == bytes.size
  claim every at in 0..bytes.size { result[at] == bytes[at] ^ mask_at(check, at) }

  last = bytes.last() else return []
  masked(bytes[..bytes.size - 1], check) + [last ^ mask_at(check, bytes.size - 1)]
}

// No packet is so long that the 0 matters.
spec fn mask_at(check: u32, at: Int) -> u8 {
  if 0 <= at <= Size.largest() { mask_byte(check, at) } else { 0 }
}

// Returns what a packet's blocks carry. The last byte holds the `odd_bits` that they carry beyond
// their whole bytes, which are masked too, or they would give the same symbols in every packet.
pub fn close(contents: Contents, key: u64, odd_bits: Int) -> List<u8> {
  require 0 <= odd_bits < 8
  claim result == closed(contents, key, odd_bits)

  var body = List<u8>()
  body.put_le32(header_of(contents))
  body.extend(contents.piece)
  check = check_of(body, key)
  mask(edit body, check)
  body.push(mask_byte(check, body.size) & ((u8(1) << odd_bits) - 1))
  concat([check.le_bytes(), body])
}

// Returns none unless these are just the bytes that `close` gives for some contents.
pub fn open(bytes: [u8], key: u64, odd_bits: Int) -> Contents? {
  require bytes.size > overhead, 0 <= odd_bits < 8
  claim if result is some(contents) { contents.piece.size == bytes.size - overhead - 1 }
  claim every contents: Contents {
    if bytes == closed(contents, key, odd_bits) { result == some(contents) }
  }

  claim never panics

  var body = copy bytes[check_size..bytes.size - 1]
  mask(edit body, try bytes.le32(0))
  prove every written: Contents {
    if bytes == closed(written, key, odd_bits) { body == body_of(written) }
  } by {
    body_comes_back(written, key, odd_bits)
  }

  header = try body.le32(0)
  contents = Contents { number: header & 0xff_ffff, last_size: u8(header >> 24), piece: body[4..] }
  prove every written: Contents {
    if body == body_of(written) { contents == written }
  }

  if close(contents, key, odd_bits) == bytes { contents } else { none }
}

// Makes regular bytes look random. Doing it again undoes it.
fn mask(edit bytes: [u8], check: u32) {
  claim bytes == masked(old bytes, check)

  for at in 0..bytes.size { bytes[at] ^= mask_byte(check, at) }
}

// One byte of SplitMix64's output.
inline fn mask_byte(check: u32, at: Size) -> u8 {
  word = splitmix.mix(u64(check) +% u64(at / 8 + 1) *% splitmix.increment)
  u8.wrap(word >> (8 * (at % 8)))
}
