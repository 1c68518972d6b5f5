// Getting data back from packets, in chosen cases.
import avoid { BadData, Collector }
import ../packet_samples { collect }
import ../test/fixtures { dna_packets, hex_packets, thousand }

test "any one packet of short data gives it back" {
  settings = dna_packets()
  data = each("", "Hello, world")
  for packet in settings.split(data) { expect collect(settings, [packet]).data() == some(data) }
}

test "there's no data before any packet" { expect Collector(dna_packets()).data() is none }

test "data comes back in reverse order, without two packets of each group" {
  settings = dna_packets()
  var collector = Collector(settings)
  for number, packet in reverse settings.split(thousand('a')) {
    if [0, 1, 12, 23, 29, 30].has(number) { continue }
    expect collector.data() is none
    _ = collector.add(packet)
  }

  expect collector.data() == some(thousand('a'))
}

test "data comes back just when no group lacks too many, whichever packets are lost" {
  // The groups are 0 to 4, 5 to 9 and 10 to 12.
  settings = hex_packets(9, 3, 2)
  packets = settings.split("hi")
  expect packets.size == 13
  for choice in 0..1 << 13 {
    lost = List.filled_by(13, number => number).filter(number => (choice >> number) & 1 == 1)
    has_enough = [0, 1, 2].all(group => lost.count(number => number / 5 == group) <= 2)
    expect collect(settings, packets, lost).data() == if has_enough { some("hi") } else { none }
  }
}

test "a length that takes several pieces or groups is worked out" {
  settings = hex_packets(9, each(1, 2, 3), 1)
  data = List.filled_by(16_384, at => u8.wrap(at))
  expect collect(settings, settings.split(data), lost: [0, 4]).data() == some(data)
}

test "a conflict doesn't stop the data from coming back" {
  settings = dna_packets(spares: 0)
  a = settings.split(thousand('a'))
  var collector = collect(settings, a[..1])
  expect collector.add(settings.split(thousand('b'))[0]) fails :conflict(0)
  for packet in a[1..] { _ = collector.add(packet) }
  expect collector.data() == some(thousand('a'))
}

test "a label picks out its own data" {
  var collector = Collector(dna_packets(label: "two"))
  for packet in dna_packets(label: "one").split(thousand('a')) {
    expect collector.add(packet) fails :damaged
  }

  for packet in dna_packets(label: "two").split(thousand('b')) { _ = collector.add(packet) }
  expect collector.data() == some(thousand('b'))
}

test "packets of two lots of data fail as mixed, whichever is longer" {
  settings = dna_packets(spares: 0)
  a = settings.split(thousand('a'))
  b = settings.split(List.filled(each(600, 1_000, 1_164, 2_000), u8('b')))
  expect collect(settings, a[..13] + b[13..]).data() fails :mixed
  expect collect(settings, b[..13] + a[13..]).data() fails :mixed
  expect collect(settings, a[..13] + b[13..], lost: [5]).data() is none
}

test "a length that's worked out from another's spare fails as mixed, until the true one comes" {
  // The last group is short, or full.
  size = each(1_000, 1_164)
  settings = dna_packets()
  data = List.filled(size, u8('a'))
  packets = settings.split(data)
  for letter in 'b'..='z' {
    var collector = collect(settings, packets, lost: [0, 10, 11])
    _ = collector.add(settings.split(List.filled(size, u8(letter)))[10])
    expect collector.data() fails :mixed
    _ = collector.add(packets[0])
    expect collector.data() == some(data)
  }
}

test "data comes back despite a stray spare, and as many strays past its end as it has packets" {
  settings = dna_packets()
  longer = settings.split(List.filled(2_000, u8('b')))
  shorter = settings.split(List.filled(340, u8('b')))
  strays = longer[31..] + [shorter[10]]
  collector =
    collect(settings, strays + settings.split(thousand('a'))[..31], lost: [strays.size + 10])
  expect collector.data() == some(thousand('a'))
}

expect "{BadData.mixed}" == "the packets aren't all from the same data"
