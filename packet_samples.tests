// Settings for the tests of packets.
import ./avoid { Code, Collector, Missing, NumberRange, PacketSettings }

pub const forward_primer = "ACACGACGCTCTTCCGATCT"
pub const reverse_primer = "AGATCGGAAGAGCACACGTC"

pub fn dna() -> Code { Code("ACGT", ["AAAA", "CCCC", "GGGG", "TTTT"], 32) }

pub fn hex() -> Code { Code("0123456789abcdef", [], 2) }

// A packet has 192 symbols, and room for 39 bytes.
pub fn dna_packets(group_size: Int = 10, spares: Int = 2, label: Str = "") -> PacketSettings {
  PacketSettings(dna(), 6, group_size, spares, label)
}

pub fn primed_packets() -> PacketSettings {
  PacketSettings(dna(), 6, 10, 2, prefix: forward_primer, suffix: reverse_primer)
}

// A block carries one byte.
pub fn hex_packets(blocks_per_packet: Int, group_size: Int, spares: Int) -> PacketSettings {
  PacketSettings(hex(), blocks_per_packet, group_size, spares)
}

// 1,000 bytes of one letter.
pub fn thousand(letter: u8) -> List<u8> { List.filled(1_000, letter) }

// Returns a Collector that has taken the packets whose numbers aren't among those that are lost.
pub fn collect(settings: PacketSettings, packets: [List<u8>], lost: [Int] = []) -> Collector {
  var collector = Collector(settings)
  for number, packet in packets {
    if not lost.has(number) { _ = collector.add(packet) }
  }

  collector
}

pub fn missing(ranges: [(Int, Int)], may_be_more: Bool = false) -> Missing {
  Missing { ranges: ranges.map(((first, last)) => NumberRange { first, last }), may_be_more }
}

// Returns all the packets that differ from this one in one symbol.
pub fn changes_to(packet: [u8], alphabet: [u8]) -> List<List<u8>> {
  var changes = List<List<u8>>()
  for at, was in packet {
    for symbol in alphabet {
      if symbol != was {
        changes.push(concat([packet[..at], [symbol], packet[at + 1..]]))
      }
    }
  }

  changes
}
