// A Collector that's given packets of more than one lot of data, in chosen cases.
import avoid { BadData, Collector }
import ../packet_samples { collect, dna_lot, missing }
import ../test/fixtures { dna_packets, hex_packets, thousand }

// This takes one piece and two spares.
fn hello() -> List<List<u8>> { dna_packets().split("Hello, world") }

test "a conflict doesn't stop the data from coming back" {
  settings = dna_packets(spares: 0)
  a = settings.split(thousand('a'))
  var collector = collect(settings, a[..1])
  expect collector.add(settings.split(thousand('b'))[0]) fails :conflict(0)
  for packet in a[1..] { _ = collector.add(packet) }
  expect collector.data() == some(thousand('a'))
}

test "a label picks out its own data" {
  var collector = Collector(dna_packets(label: "two"))
  for packet in dna_packets(label: "one").split(thousand('a')) {
    expect collector.add(packet) fails :damaged
  }

  for packet in dna_packets(label: "two").split(thousand('b')) { _ = collector.add(packet) }
  expect collector.data() == some(thousand('b'))
}

test "packets of two lots of data fail as mixed, whichever is longer" {
  settings = dna_packets(spares: 0)
  a = settings.split(thousand('a'))
  b = settings.split(List.filled(each(600, 1_000, 1_164, 2_000), u8('b')))
  expect collect(settings, a[..13] + b[13..]).data() fails :mixed
  expect collect(settings, b[..13] + a[13..]).data() fails :mixed
  expect collect(settings, a[..13] + b[13..], lost: [5]).data() is none
}

test "a length that's worked out from another's spare fails as mixed, until the true one comes" {
  // The last group is short, or full.
  size = each(1_000, 1_164)
  settings = dna_packets()
  data = List.filled(size, u8('a'))
  packets = settings.split(data)
  for letter in 'b'..='z' {
    var collector = collect(settings, packets, lost: [0, 10, 11])
    _ = collector.add(settings.split(List.filled(size, u8(letter)))[10])
    expect collector.data() fails :mixed
    _ = collector.add(packets[0])
    expect collector.data() == some(data)
  }
}

test "data comes back despite a stray spare, and as many strays past its end as it has packets" {
  settings = dna_packets()
  longer = settings.split(List.filled(2_000, u8('b')))
  shorter = settings.split(List.filled(340, u8('b')))
  strays = longer[31..] + [shorter[10]]
  collector =
    collect(settings, strays + settings.split(thousand('a'))[..31], lost: [strays.size + 10])
  expect collector.data() == some(thousand('a'))
}

test "one stray that's all of its data doesn't win over a lot of packets" {
  var collector = collect(dna_packets(), hello()[..1])
  expect collector.data() == some("Hello, world")
  if each(true, false) { expect collector.add(dna_lot('a')[0]) fails :conflict(0) }
  for packet in dna_lot('a')[1..] { _ = collector.add(packet) }
  expect collector.data() fails :mixed
}

test "a tie returns the data, and spares count but repeats don't" {
  var collector = collect(dna_packets(), hello() + dna_lot('a')[3..6] + dna_lot('a')[3..6])
  expect collector.data() == some("Hello, world")
  _ = collector.add(dna_lot('a')[6])
  expect collector.data() fails :mixed
}

test "refused packets don't count against the data" {
  var collector = Collector(dna_packets(), max_size: 12)
  _ = collector.add(hello()[0])
  for packet in dna_lot('a')[3..] { expect collector.add(packet) fails :too_large(_) }
  expect collector.data() == some("Hello, world")
}

test "one stray wins just while the largest size refuses the packets that would outnumber it" {
  (max_size, first_refused) = each((150, 6), (151, 7))
  var collector = Collector(dna_packets(), max_size)
  for packet in hello()[..1] + dna_lot('a')[1..first_refused] {
    expect collector.add(packet).is_new
  }

  for number in first_refused..32 {
    expect collector.add(dna_lot('a')[number]) fails :too_large(number)
  }

  expect collector.missing() == missing([])
  if max_size == 150 {
    expect collector.data() == some("Hello, world")
  } else {
    expect collector.data() fails :mixed
  }
}

test "a stray that takes a lost packet's number spoils data that had come back, for good" {
  strays = dna_lot('b')
  var collector = collect(dna_packets(), dna_lot('a'), lost: [5])
  expect collector.data() == some(thousand('a'))
  expect collector.add(strays[4]) fails :conflict(4)
  expect collector.data() == some(thousand('a'))

  expect collector.add(strays[5]).is_new
  expect collector.data() fails :mixed
  expect collector.add(dna_lot('a')[5]) fails :conflict(5)
  expect collector.data() fails :mixed
  expect collector.missing() == missing([])
}

test "data that's outnumbered comes back once more of its packets do" {
  strays = dna_lot('b', 2_000)[32..64]
  expect collect(dna_packets(), dna_lot('a') + strays).data() == some(thousand('a'))
  var collector = collect(dna_packets(), dna_lot('a')[1..] + strays)
  expect collector.data() fails :mixed
  _ = collector.add(dna_lot('a')[0])
  expect collector.data() == some(thousand('a'))
}

test "a stray that ends early doesn't hide what's missing" {
  // The stray is the last of 11 packets.
  var collector = collect(dna_packets(), dna_lot('a')[..10] + [dna_lot('b', 330)[10]])
  expect collector.data() fails :mixed
  expect collector.missing() == missing([(12, 31)])

  for packet in dna_lot('a')[12..24] { _ = collector.add(packet) }
  expect collector.missing() == missing([(24, 31)])

  for packet in dna_lot('a')[24..] { _ = collector.add(packet) }
  expect collector.data() == some(thousand('a'))
  expect collector.missing() == missing([])
}

test "a length that had to be rebuilt doesn't overrule an earlier end" {
  // The stray is packet 22 of 23, and isn't needed to rebuild the length.
  stray = dna_lot('b', 720)[22]
  var collector = collect(dna_packets(), dna_lot('a')[1..11] + [stray])
  expect collector.missing() == missing([(12, 21)])
  _ = collector.add(dna_lot('a')[0])
  expect collector.missing() == missing([(12, 21), (23, 31)])
}

test "data comes back once its own packets have replaced the strays, however many those are" {
  // Each piece is a group, with one spare.
  settings = hex_packets(9, 1, 1)
  size = each(3, 250, 251, 252, 600)
  data = List.filled(size, u8('a'))
  own = settings.split(data)
  strays = settings.split(List.filled(size, u8('b')))
  var collector = Collector(settings)
  for number in 1..own.size by 2 { _ = collector.add(strays[number]) }
  expect collector.data() == some(List.filled(size, u8('b')))

  // The two lots have the same length, in one piece or two.
  first = if size < 128 { 2 } else { 4 }
  for number in first..own.size - 2 by 2 {
    _ = collector.add(own[number])
    expect collector.data() fails :mixed
  }

  _ = collector.add(own[own.size - 2])
  expect collector.data() == some(data)
}

test "a stray spare only spoils a group while the group is rebuilt from it" {
  settings = dna_packets(spares: 3)
  own = settings.split(thousand('a'))
  var collector = collect(settings, own, lost: [15, 23, 24])
  expect collector.data() == some(thousand('a'))
  _ = collector.add(settings.split(thousand('b'))[24])
  expect collector.data() fails :mixed
  _ = collector.add(own[each(15, 23)])
  expect collector.data() == some(thousand('a'))
}

expect "{BadData.mixed}" == "the packets aren't all from the same data"
