// Getting data back from its own packets, in chosen cases. strays.tests mixes in others.
import avoid { Collector }
import ../packet_samples { collect }
import ../test/fixtures { dna_packets, hex_packets, thousand }

test "any one packet of short data gives it back" {
  settings = dna_packets()
  data = each("", "Hello, world")
  for packet in settings.split(data) { expect collect(settings, [packet]).data() == some(data) }
}

test "there's no data before any packet" { expect Collector(dna_packets()).data() is none }

test "data comes back in reverse order, without two packets of each group" {
  settings = dna_packets()
  var collector = Collector(settings)
  for number, packet in reverse settings.split(thousand('a')) {
    if [0, 1, 12, 23, 29, 30].has(number) { continue }
    expect collector.data() is none
    _ = collector.add(packet)
  }

  expect collector.data() == some(thousand('a'))
}

test "data comes back just when no group lacks too many, whichever packets are lost" {
  // The groups are 0 to 4, 5 to 9 and 10 to 12.
  settings = hex_packets(9, 3, 2)
  packets = settings.split("hi")
  expect packets.size == 13
  for choice in 0..1 << 13 {
    lost = List.filled_by(13, number => number).filter(number => (choice >> number) & 1 == 1)
    has_enough = [0, 1, 2].all(group => lost.count(number => number / 5 == group) <= 2)
    expect collect(settings, packets, lost).data() == if has_enough { some("hi") } else { none }
  }
}

test "a length that takes several pieces or groups is worked out" {
  settings = hex_packets(9, each(1, 2, 3), 1)
  data = List.filled_by(16_384, at => u8.wrap(at))
  expect collect(settings, settings.split(data), lost: [0, 4]).data() == some(data)
}
