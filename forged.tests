// Packets that pass their own check, but that `split` never made.
import codec
import ./avoid { Collector, Receipt }
import ./layout { Layout }
import ./packet_samples { missing }
import ./seal { Contents }
import ./test/fixtures { hex_packets }

// The groups are of 3, with 2 spares.
fn new_collector(room: Int) -> Collector { Collector(hex_packets(8 + room, 3, 2)) }

fn forge(number: Int, last_size: u8, piece: [u8]) -> List<u8> {
  key = seal.key_of("", Layout { room: piece.size, group_size: 3, spares: 2 })
  bytes = seal.close(Contents { number, last_size, piece }, key, 0)
  codec.hex(bytes[..bytes.size - 1]).into_bytes()
}

test "a packet is damaged if it isn't in the group that it describes" {
  var collector = new_collector(1)
  expect collector.add(forge(5, each(4, 255), "x")) fails :damaged
  expect collector.add(forge(8, 1, "x")) fails :damaged
  expect collector.add(forge(7, 1, "x")) == Receipt { number: 7, is_new: true }
  expect collector.add(forge(9, 3, "x")) == Receipt { number: 9, is_new: true }
}

test "packets conflict even if they only disagree about where the data ends" {
  var collector = new_collector(1)
  _ = collector.add(forge(0, 0, "x"))
  expect collector.add(forge(0, 3, "x")) fails :conflict(0)
}

test "the highest number takes one range, and no more memory than any other" {
  var collector = new_collector(1)
  expect collector.add(forge(16_777_214, 0, "x")).is_new
  expect collector.data() is none
  expect collector.missing() == missing([(0, 16_777_213)], may_be_more: true)
}

test "a length that takes nearly all the packets is waited for" {
  var collector = new_collector(4)
  _ = collector.add(forge(0, 0, [0x80, 0xb4, 0x89, 0x13]))  // 40,000,000
  expect collector.data() is none
  expect collector.missing() == missing([(1, 16_666_669)])
}

test "a length that's malformed, or that no packets could hold, isn't believed" {
  endless = List.filled(10, u8(0xff))
  length = each(endless, endless[..9] + [1], [0x81] + List.filled(9, u8(0)))
  var collector = new_collector(10)
  _ = collector.add(forge(0, 0, length))
  expect collector.data() is none
  expect collector.missing() == missing([(1, 4)], may_be_more: true)

  for number in 1..6 { _ = collector.add(forge(number, u8(number / 5), endless)) }
  expect collector.data() fails :mixed
}

type Number = Int where 0 <= it < 15
type Small = u8 where it <= 3

// Two of these are a length by themselves, and two begin a longer one.
const first_bytes: [u8; 4] = [0, 85, 170, 255]

// What a first piece of two bytes says of the data's length.
type Length = unknown | unfinished | known(Int)

fn length_in(piece: [u8]) -> Length {
  if piece[0] < 128 { return :known(piece[0]) }
  match piece[1] {
    0 => :unknown  // It's malformed, since it isn't the shortest varint.
    1..=127 => :known(Int(piece[0]) - 128 + 128 * Int(piece[1]))
    else => :unfinished
  }
}

// Whether some group of data of this size has fewer packets than pieces, at two bytes to a piece.
fn lacks_too_many(held: [Int], size: Int) -> Bool {
  pieces = ((if size < 128 { 1 } else { 2 }) + size + 4).ceil_div(2)
  for group in 0..pieces.ceil_div(3) {
    needed = min(pieces - 3 * group, 3)
    if held.count(number => 0 <= number - 5 * group < needed + 2) < needed { return true }
  }

  false
}

test "whatever packets say, some are missing if a length wants more, or else if there's no answer" (
  packets: List<(Number, Small, Small, u8)>,
) {
  var collector = new_collector(2), held = List<Int>(), length = Length.unknown
  for (number, last_size, pick, second) in packets {
    piece = [first_bytes[pick], second]
    receipt = collector.add(forge(number, last_size, piece)) catch _ { continue }
    if not receipt.is_new { continue }
    held.push(number)
    if number == 0 { length = length_in(piece) }

    is_waiting = (collector.data() is none) catch :mixed { false }
    has_missing = collector.missing() != missing([])
    if is_waiting { expect has_missing }
    match length {
      :known(size) => expect has_missing == lacks_too_many(held, size)
      :unknown => expect has_missing == is_waiting
      :unfinished => {}  // It may be either, depending on later pieces.
    }
  }
}
