// Helpers for the tests of packets.
import ./avoid { Collector, Missing, NumberRange, PacketSettings }

// Returns a Collector that has taken the packets whose numbers aren't among those that are lost.
pub fn collect(settings: PacketSettings, packets: [List<u8>], lost: [Int] = []) -> Collector {
  var collector = Collector(settings)
  for number, packet in packets {
    if not lost.has(number) { _ = collector.add(packet) }
  }

  collector
}

pub fn missing(ranges: [(Int, Int)], may_be_more: Bool = false) -> Missing {
  Missing { ranges: ranges.map(((first, last)) => NumberRange { first, last }), may_be_more }
}

// Returns all the packets that differ from this one in one symbol.
pub fn changes_to(packet: [u8], alphabet: [u8]) -> List<List<u8>> {
  var changes = List<List<u8>>()
  for at, was in packet {
    for symbol in alphabet {
      if symbol != was {
        changes.push(concat([packet[..at], [symbol], packet[at + 1..]]))
      }
    }
  }

  changes
}
