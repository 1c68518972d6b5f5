// Helpers for the tests of packets.
import ./avoid { Collector, MessageSize, Missing, NumberRange, PacketSettings }
import ./test/fixtures { dna_packets }

// The packets of one letter, repeated. For 1,000 bytes, the groups are 0 to 11, 12 to 23 and 24 to
// 31.
pub fn dna_lot(letter: u8, size: Size = 1_000) -> List<List<u8>> {
  dna_packets().split(List.filled(size, letter))
}

// Returns a Collector that has taken these packets, except those at the positions that are lost.
pub fn collect(
  settings: PacketSettings,
  packets: [List<u8>],
  lost: [Int] = [],
  max_size: MessageSize? = none,
) -> Collector {
  var collector = Collector(settings, max_size)
  for number, packet in packets {
    if not lost.has(number) { _ = collector.add(packet) }
  }

  collector
}

pub fn missing(ranges: [(Int, Int)], may_be_more: Bool = false) -> Missing {
  Missing { ranges: ranges.map(((first, last)) => NumberRange { first, last }), may_be_more }
}

// Returns all the packets that differ from this one in one symbol.
pub fn changes_to(packet: [u8], alphabet: [u8]) -> List<List<u8>> {
  var changes = List<List<u8>>()
  for at, was in packet {
    for symbol in alphabet {
      if symbol != was {
        changes.push(concat([packet[..at], [symbol], packet[at + 1..]]))
      }
    }
  }

  changes
}
