// Packets that pass their own check, but that `split` never made.
import codec
import ./avoid { Collector, Receipt }
import ./layout { Layout }
import ./packet_samples { missing }
import ./seal { Contents }
import ./test/fixtures { hex_packets }

// The groups are of 3, with 2 spares.
fn new_collector(room: Int) -> Collector { Collector(hex_packets(8 + room, 3, 2)) }

fn forge(number: Int, last_size: u8, piece: [u8]) -> List<u8> {
  key = seal.key_of("", Layout { room: piece.size, group_size: 3, spares: 2 })
  bytes = seal.close(Contents { number, last_size, piece }, key, 0)
  codec.hex(bytes[..bytes.size - 1]).into_bytes()
}

test "a packet is damaged if it isn't in the group that it describes" {
  var collector = new_collector(1)
  expect collector.add(forge(5, each(4, 255), "x")) fails :damaged
  expect collector.add(forge(8, 1, "x")) fails :damaged
  expect collector.add(forge(7, 1, "x")) == Receipt { number: 7, is_new: true }
  expect collector.add(forge(9, 3, "x")) == Receipt { number: 9, is_new: true }
}

test "packets conflict even if they only disagree about where the data ends" {
  var collector = new_collector(1)
  _ = collector.add(forge(0, 0, "x"))
  expect collector.add(forge(0, 3, "x")) fails :conflict(0)
}

test "the highest number takes one range, and no more memory than any other" {
  var collector = new_collector(1)
  expect collector.add(forge(16_777_214, 0, "x")).is_new
  expect collector.data() is none
  expect collector.missing() == missing([(0, 16_777_213)], may_be_more: true)
}

test "a length that takes nearly all the packets is waited for" {
  var collector = new_collector(4)
  _ = collector.add(forge(0, 0, [0x80, 0xb4, 0x89, 0x13]))  // 40,000,000
  expect collector.data() is none
  expect collector.missing() == missing([(1, 16_666_669)])
}

test "a length that's malformed, or that no packets could hold, isn't believed" {
  endless = List.filled(10, u8(0xff))
  length = each(endless, endless[..9] + [1], [0x81] + List.filled(9, u8(0)))
  var collector = new_collector(10)
  _ = collector.add(forge(0, 0, length))
  expect collector.data() is none
  expect collector.missing() == missing([(1, 4)], may_be_more: true)

  for number in 1..6 { _ = collector.add(forge(number, u8(number / 5), endless)) }
  expect collector.data() fails :mixed
}

type Number = Int where 0 <= it < 15
type Small = u8 where it <= 3

test "whatever packets say, some are missing just when there's no answer, or a length wants more" (
  packets: List<(Number, Small, Small, u8)>,
) {
  var collector = new_collector(2), held = List<Int>(), declared: Int? = none
  for (number, last_size, first, second) in packets {
    receipt = collector.add(forge(number, last_size, [first * 85, second])) catch _ { continue }
    if not receipt.is_new { continue }
    held.push(number)

    // A length's second byte can't be 0.
    if number == 0 and (first < 2 or second > 0) { declared = first * 85 }

    is_waiting = (collector.data() is none) catch :mixed { false }
    has_missing = collector.missing() != missing([])
    match declared {
      // Data of 85 bytes or more needs packets that never come.
      some(85) => expect has_missing

      // Empty data has three pieces.
      some(0) => {
        expect has_missing == (held.count(other => other < 5) < 3)
        expect has_missing or not is_waiting
      }

      // The length has a second byte, and may have more.
      some(_) => expect has_missing or not is_waiting
      none => expect is_waiting == has_missing
    }
  }
}
