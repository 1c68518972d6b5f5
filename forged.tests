// Packets that pass their own check, but that `split` never made.
import codec
import ./avoid { Collector, Receipt }
import ./layout { Layout }
import ./packet_samples { hex_packets }
import ./seal { Contents }

// The groups are of 3, with 2 spares.
fn new_collector(room: Int) -> Collector { Collector(hex_packets(8 + room, 3, 2)) }

fn forge(number: Int, last_size: u8, piece: [u8]) -> List<u8> {
  key = seal.key_of("", Layout { room: piece.size, group_size: 3, spares: 2 })
  bytes = seal.close(Contents { number, last_size, piece }, key, 0)
  codec.hex(bytes[..bytes.size - 1]).into_bytes()
}

test "a packet is damaged if it isn't in the group that it describes" {
  var collector = new_collector(1)
  expect collector.add(forge(5, each(4, 255), "x")) fails :damaged
  expect collector.add(forge(8, 1, "x")) fails :damaged
  expect collector.add(forge(7, 1, "x")) == Receipt { number: 7, is_new: true }
  expect collector.add(forge(9, 3, "x")) == Receipt { number: 9, is_new: true }
}

test "packets conflict even if they only disagree about where the data ends" {
  var collector = new_collector(1)
  _ = collector.add(forge(0, 0, "x"))
  expect collector.add(forge(0, 3, "x")) fails :conflict(0)
}
