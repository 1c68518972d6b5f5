// A Collector that has taken packets of more than one lot of data, in chosen cases.
import avoid { Collector }
import ../packet_samples { collect, missing }
import ../test/fixtures { dna_packets, hex_packets, thousand }

// These take 32, 11, 64 and 3 packets.
fn a() -> List<List<u8>> { dna_packets().split(thousand('a')) }

fn b() -> List<List<u8>> { dna_packets().split(List.filled(330, u8('b'))) }

fn c() -> List<List<u8>> { dna_packets().split(List.filled(2_000, u8('b'))) }

fn hello() -> List<List<u8>> { dna_packets().split("Hello, world") }

fn after(packets: [List<u8>]) -> Collector { collect(dna_packets(), packets) }

test "one stray that's all of its data doesn't win over a lot of packets" {
  var collector = after(hello()[..1])
  expect collector.data() == some("Hello, world")
  if each(true, false) { expect collector.add(a()[0]) fails :conflict(0) }
  for packet in a()[1..] { _ = collector.add(packet) }
  expect collector.data() fails :mixed
}

test "a tie returns the data, and spares count but repeats don't" {
  var collector = after(hello() + a()[3..6] + a()[3..6])
  expect collector.data() == some("Hello, world")
  _ = collector.add(a()[6])
  expect collector.data() fails :mixed
}

test "refused packets don't count against the data" {
  var collector = Collector(dna_packets(), max_size: 12)
  _ = collector.add(hello()[0])
  for packet in a()[3..] { expect collector.add(packet) fails :too_large(_) }
  expect collector.data() == some("Hello, world")
}

test "one stray wins just while the largest size refuses the packets that would outnumber it" {
  (max_size, first_refused) = each((150, 6), (151, 7))
  var collector = Collector(dna_packets(), max_size)
  for packet in hello()[..1] + a()[1..first_refused] { expect collector.add(packet).is_new }
  for number in first_refused..32 { expect collector.add(a()[number]) fails :too_large(number) }

  expect collector.missing() == missing([])
  if max_size == 150 {
    expect collector.data() == some("Hello, world")
  } else {
    expect collector.data() fails :mixed
  }
}

test "a stray that takes a lost packet's number spoils data that had come back, for good" {
  strays = dna_packets().split(thousand('b'))
  var collector = collect(dna_packets(), a(), lost: [5])
  expect collector.data() == some(thousand('a'))
  expect collector.add(strays[4]) fails :conflict(4)
  expect collector.data() == some(thousand('a'))

  expect collector.add(strays[5]).is_new
  expect collector.data() fails :mixed
  expect collector.add(a()[5]) fails :conflict(5)
  expect collector.data() fails :mixed
  expect collector.missing() == missing([])
}

test "data that's outnumbered comes back once more of its packets do" {
  expect after(a() + c()[32..]).data() == some(thousand('a'))
  var collector = after(a()[1..] + c()[32..])
  expect collector.data() fails :mixed
  _ = collector.add(a()[0])
  expect collector.data() == some(thousand('a'))
}

test "a stray that ends early doesn't hide what's missing" {
  var collector = after(a()[..10] + [b()[10]])
  expect collector.data() fails :mixed
  expect collector.missing() == missing([(12, 31)])

  for packet in a()[12..24] { _ = collector.add(packet) }
  expect collector.missing() == missing([(24, 31)])

  for packet in a()[24..] { _ = collector.add(packet) }
  expect collector.data() == some(thousand('a'))
  expect collector.missing() == missing([])
}

test "a length that had to be rebuilt doesn't overrule an earlier end" {
  // The stray is packet 22 of 23, and isn't needed to rebuild the length.
  stray = dna_packets().split(List.filled(720, u8('b')))[22]
  var collector = after(a()[1..11] + [stray])
  expect collector.missing() == missing([(12, 21)])
  _ = collector.add(a()[0])
  expect collector.missing() == missing([(12, 21), (23, 31)])
}

test "data comes back once its own packets have replaced the strays, however many those are" {
  // Each piece is a group, with one spare.
  settings = hex_packets(9, 1, 1)
  size = each(3, 250, 251, 252, 600)
  data = List.filled(size, u8('a'))
  own = settings.split(data)
  strays = settings.split(List.filled(size, u8('b')))
  var collector = Collector(settings)
  for number in 1..own.size by 2 { _ = collector.add(strays[number]) }
  expect collector.data() == some(List.filled(size, u8('b')))

  // The two lots have the same length, in one piece or two.
  first = if size < 128 { 2 } else { 4 }
  for number in first..own.size - 2 by 2 {
    _ = collector.add(own[number])
    expect collector.data() fails :mixed
  }

  _ = collector.add(own[own.size - 2])
  expect collector.data() == some(data)
}

test "a stray spare only spoils a group while the group is rebuilt from it" {
  settings = dna_packets(spares: 3)
  own = settings.split(thousand('a'))
  var collector = collect(settings, own, lost: [15, 23, 24])
  expect collector.data() == some(thousand('a'))
  _ = collector.add(settings.split(thousand('b'))[24])
  expect collector.data() fails :mixed
  _ = collector.add(own[each(15, 23)])
  expect collector.data() == some(thousand('a'))
}
