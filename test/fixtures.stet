// Codes, settings and data that the tests and the scripts share. It isn't a .tests file, since a
// script can't import one.
import avoid { Code, PacketSettings }

pub const dna_runs: List<List<u8>> = ["AAAA", "CCCC", "GGGG", "TTTT"]
pub const forward_primer = "ACACGACGCTCTTCCGATCT"
pub const reverse_primer = "AGATCGGAAGAGCACACGTC"

pub fn every_byte() -> List<u8> { List.filled_by(256, byte => u8(byte)) }

pub fn dna(block_length: Int = 32) -> Code { Code("ACGT", dna_runs, block_length) }

pub fn hex(block_length: Int = 2) -> Code { Code("0123456789abcdef", [], block_length) }

// A packet has 192 symbols, and room for 39 bytes.
pub fn dna_packets(group_size: Int = 10, spares: Int = 2, label: Str = "") -> PacketSettings {
  PacketSettings(dna(), 6, group_size, spares, label)
}

pub fn primed_packets() -> PacketSettings {
  PacketSettings(dna(), 6, 10, 2, prefix: forward_primer, suffix: reverse_primer)
}

// A block carries one byte.
pub fn hex_packets(blocks_per_packet: Int, group_size: Int, spares: Int) -> PacketSettings {
  PacketSettings(hex(), blocks_per_packet, group_size, spares)
}

// 1,000 bytes of one letter.
pub fn thousand(letter: u8) -> List<u8> { List.filled(1_000, letter) }

// The tests of the formats pin what this data gives, so never change it.
pub fn pattern(size: Size) -> List<u8> { List.filled_by(size, i => u8((i * i + 7 * i + 3) % 251)) }
