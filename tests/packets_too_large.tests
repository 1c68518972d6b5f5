// A Collector with a largest size, in chosen cases.
import avoid { BadData, Collector, MessageSize }
import ../packet_samples { missing }
import ../test/fixtures { dna_packets, thousand }

fn packets(letter: u8 = 'a') -> List<List<u8>> { dna_packets().split(thousand(letter)) }

fn collector_after(max_size: MessageSize, taken: [List<u8>]) -> Collector {
  var collector = Collector(dna_packets(), max_size)
  for packet in taken { _ = collector.add(packet) }
  collector
}

test "data may have exactly the largest size" {
  expect collector_after(each(1_000, Int.max_value()), packets()).data() == some(thousand('a'))
}

test "data that's one byte too large takes the same packets, and fails" {
  expect collector_after(999, packets()).data() fails :too_large
}

test "a packet that data of the largest size wouldn't reach is refused" {
  var collector = collector_after(100, packets()[..5])
  for number in 5..32 {
    expect collector.add(packets()[number]) fails :too_large(number)
  }

  expect collector.data() fails :too_large
}

test "data is too large as soon as its length is known" {
  expect collector_after(999, packets()[1..10]).data() is none
  expect collector_after(999, packets()[1..11]).data() fails :too_large
  expect collector_after(999, packets()[..1]).data() fails :too_large
}

test "packets that were refused as too large aren't asked for again" {
  var collector = collector_after(100, packets()[1..5])
  for packet in packets()[5..] { expect collector.add(packet) fails :too_large(_) }
  expect collector.data() is none
  expect collector.missing() == missing([(0, 0)], may_be_more: true)

  _ = collector.add(packets()[0])
  expect collector.data() fails :too_large
  expect collector.missing() == missing([])
}

test "the list of missing packets stops where the largest size does" {
  expect collector_after(100, packets()[..1]).missing() == missing([(1, 4)])
  expect collector_after(1_000, packets()[..1]).missing() == missing([(1, 31)])
}

test "a size of 0 allows only empty data" {
  expect collector_after(0, dna_packets().split("")).data() == some("")
  expect collector_after(0, dna_packets().split("a")).data() fails :too_large
}

test "damage comes before too large" {
  var collector = collector_after(100, [])
  expect collector.add(dna_packets(label: "one").split(thousand('a'))[20]) fails :damaged
}

test "enough packets that fail the check are mixed, whatever length they give" {
  for letter in 'b'..='z' {
    collector = collector_after(1_000, packets()[1..10] + packets(u8(letter))[10..])
    expect collector.data() fails :mixed
  }
}

expect "{BadData.too_large}" == "the data is too large for max_size"
