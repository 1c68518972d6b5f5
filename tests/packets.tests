// Packet settings, and splitting data.
import avoid { Code, PacketSettings, TooManyPackets }
import ../model { Model }
import ../test/fixtures { dna_packets, hex_packets, thousand }

test "data fills as few packets as it can, with its length and its check" {
  settings = dna_packets()
  for size in [0, 12, 34] { expect settings.packet_count(size) == 3 }
  expect settings.packet_count(35) == 4
  expect settings.packet_count(1_000) == 32
  expect dna_packets(spares: 0).packet_count(1_000) == 26
  expect dna_packets(spares: 0).packet_count(10_000) == 257
  expect dna_packets(200, 30).packet_count(1_000_000) == 29_512
}

test "a longer length takes more room" {
  settings = hex_packets(9, 10, 0)
  counts = [0, 127, 128, 16_383, 16_384].map(size => settings.packet_count(size))
  expect counts == [5, 132, 134, 16_389, 16_391]
}

test "settings that leave no room are refused" {
  expect hex_packets(each(8, 1, 0, -1, Int.min_value()), 10, 2) fails :no_room

  // A block carries one bit, so these are just short of nine bytes, and just enough.
  expect PacketSettings(Code("01", [], 1), 71, 10, 2) fails :no_room
  expect PacketSettings(Code("01", [], 1), 72, 10, 2) succeeds
}

test "a packet that no list could hold is refused" {
  expect hex_packets(each(1 << 45, Int.max_value()), 10, 2) fails :packet_too_long
  expect hex_packets((1 << 45) - 1, 10, 2).packet_count(1_000_000) == 3
}

test "a group has 1 to 255 packets, with its spares" {
  expect hex_packets(9, 250, 5) succeeds
  expect hex_packets(9, 255, 0) succeeds
  expect hex_packets(9, 1, 254) succeeds
  expect hex_packets(9, 250, 6) fails :group_too_large
  expect hex_packets(9, Int.max_value(), each(0, Int.max_value())) fails :group_too_large
  expect hex_packets(9, 0, 2) fails :bad_group_size(0)
  expect hex_packets(9, Int.min_value(), 2) fails :bad_group_size(_)
  expect hex_packets(9, 10, -1) fails :negative_spares(-1)
}

test "data may take 2^24 packets, with its spares" {
  expect hex_packets(9, 10, 0).packet_count(16_777_208) == 16_777_216
  expect hex_packets(9, 10, 0).packet_count(16_777_209) fails TooManyPackets {}
  expect hex_packets(9, 10, 0).split(List.filled(16_777_209, u8(0))) fails TooManyPackets {}
  expect hex_packets(9, 1, 1).packet_count(8_388_600) == 16_777_216
  expect hex_packets(9, 1, 1).packet_count(8_388_601) fails TooManyPackets {}
  expect hex_packets(9, 1, 254).packet_count(Int.max_value()) fails TooManyPackets {}
}

fn refusal(blocks_per_packet: Int, group_size: Int, spares: Int) -> Text {
  _ = hex_packets(blocks_per_packet, group_size, spares) catch reason { return "{reason}" }
  "accepted"
}

test refusal {
  8, 0, -1       => "a packet's blocks have to carry more than the 8 bytes that it uses itself"
  1 << 50, 0, -1 => "a packet can't have 2^48 symbols or bits"
  9, 0, -1       => "a group can't have 0 packets"
  9, 300, -1     => "a group can't have -1 spares"
  9, 250, 6      => "a group and its spares can't be more than 255 packets"
}

expect "{TooManyPackets {}}" == "the data needs more than 16,777,216 packets"

test "packets are as many as were counted, of one length, and clean" (data: List<u8>) {
  settings = dna_packets(3, 2)
  model = Model { alphabet: settings.code.alphabet, forbidden: settings.code.forbidden }
  packets = settings.split(data)
  expect packets.size == settings.packet_count(data.size)
  expect packets.all(packet => packet.size == 192 and model.is_clean(packet))
}

test "the settings give a packet's length, without splitting anything" {
  expect dna_packets().packet_length() == 192
  expect hex_packets(9, 10, 0).packet_length() == 18
  expect hex_packets(1 << 44, 10, 0).packet_length() == 1 << 45
}

test "empty data takes five of the smallest packets" {
  expect hex_packets(9, 10, 0).split("").map(packet => packet.size) == [18, 18, 18, 18, 18]
}

test "the same data and settings give the same packets" {
  expect dna_packets().split(thousand('a')) == dna_packets().split(thousand('a'))
}

fn gc_percent(symbols: [u8]) -> F64 {
  100.0 * F64(symbols.count(symbol => symbol is 'G' | 'C')) / F64(symbols.size)
}

test "zeros give varied symbols" {
  packets = dna_packets(spares: 0).split(List.filled(10_000, u8(0)))
  expect packets.size == 257
  expect 45.0 <= gc_percent(packets.flat_map(packet => packet)) <= 55.0
  for packet in packets { expect 30.0 <= gc_percent(packet) <= 70.0 }
}

test "zeros vary at every position, even in a packet's number and its odd bits" {
  // Each symbol is one bit, and the last seven don't make a byte.
  packets = PacketSettings(Code("01", [], 1), 79, 10, 2).split(List.filled(1_000, u8(0)))
  for at in 0..79 {
    expect 40 <= 100 * packets.count(packet => packet[at] == '1') / packets.size < 60
  }
}
