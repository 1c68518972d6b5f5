// Which packets a Collector takes, and which it refuses.
import avoid { BadPacket, Code, Collector, PacketSettings, Receipt }
import ../packet_samples { changes_to }
import ../test/fixtures { dna_packets, hex_packets, thousand }

test "each packet is new once, and then a repeat" {
  settings = dna_packets()
  packets = settings.split(thousand('a'))
  var collector = Collector(settings)
  for is_new in [true, false] {
    for number, packet in reverse packets {
      expect collector.add(packet) == Receipt { number, is_new }
    }
  }
}

test "a packet with a symbol changed, added or removed is refused" {
  settings = dna_packets()
  packet = settings.split("Hello, world")[0]
  var collector = Collector(settings)
  changes = changes_to(packet, "ACGT")
  expect changes.size == 576
  for changed in changes + changes_to(packet, "N") { expect collector.add(changed) fails :damaged }
  for at in 0..192 {
    expect collector.add(concat([packet[..at], "C", packet[at..]])) fails :wrong_length(193)
    expect collector.add(packet[..at] + packet[at + 1..]) fails :wrong_length(191)
  }

  expect collector.add("") fails :wrong_length(0)
  expect collector.add(packet + packet) fails :wrong_length(384)
  expect collector.add(packet) == Receipt { number: 0, is_new: true }
  expect collector.add(packet) == Receipt { number: 0, is_new: false }
}

test "a change to any one bit is refused, even to those that don't make a byte" {
  settings = PacketSettings(Code("01", [], 1), each(72..=80), 10, 2)
  var collector = Collector(settings)
  for packet in settings.split("hi") {
    for changed in changes_to(packet, "01") { expect collector.add(changed) fails :damaged }
    expect collector.add(packet).is_new
  }
}

test "a different packet with the same number is a conflict" {
  settings = dna_packets(spares: 0)
  a = settings.split(thousand('a'))
  var collector = Collector(settings)
  _ = collector.add(a[0])
  expect collector.add(settings.split(thousand('b'))[0]) fails :conflict(0)
  expect collector.add(a[0]) == Receipt { number: 0, is_new: false }
}

test "packets with another label, or from groups of another shape, are refused" {
  var collector = Collector(dna_packets(label: "two"))
  others = [dna_packets(), dna_packets(label: "one"), dna_packets(label: "two\0")]
  reshaped = [dna_packets(11, 1, "two"), dna_packets(10, 3, "two"), dna_packets(9, 2, "two")]
  for other in others[..] + reshaped {
    for packet in other.split(thousand('a')) { expect collector.add(packet) fails :damaged }
  }
}

test "made-up symbols are refused" (bytes: [u8; 18]) {
  settings = hex_packets(9, 10, 2)
  var collector = Collector(settings)
  expect collector.add(bytes) fails :damaged
  expect collector.add(bytes.map(byte => settings.code.alphabet[byte % 16])) fails :damaged
}

fn text_of(reason: BadPacket) -> Text { "{reason}" }

test text_of {
  :wrong_length(191) => "a packet can't have 191 symbols"
  :damaged           => "the packet is damaged, or has another label or other settings"
  :too_large(7)      => "packet 7 is of data that's too large for max_size"
  :conflict(7)       => "packet 7 differs from the one that's held under that number"
}
