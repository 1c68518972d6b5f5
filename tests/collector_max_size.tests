// A Collector with a largest size, in chosen cases.
import avoid { BadData }
import ../packet_samples { collect, dna_lot, missing }
import ../test/fixtures { dna_packets, thousand }

test "data may have exactly the largest size" {
  expect collect(dna_packets(), dna_lot('a'), max_size: each(1_000, Int.max_value())).data()
    == some(thousand('a'))
}

test "data that's one byte too large takes the same packets, and fails" {
  expect collect(dna_packets(), dna_lot('a'), max_size: 999).data() fails :too_large
}

test "a packet that data of the largest size wouldn't reach is refused" {
  var collector = collect(dna_packets(), dna_lot('a')[..5], max_size: 100)
  for number in 5..32 {
    expect collector.add(dna_lot('a')[number]) fails :too_large(number)
  }

  expect collector.data() fails :too_large
}

test "data is too large as soon as its length is known" {
  expect collect(dna_packets(), dna_lot('a')[1..10], max_size: 999).data() is none
  expect collect(dna_packets(), dna_lot('a')[1..11], max_size: 999).data() fails :too_large
  expect collect(dna_packets(), dna_lot('a')[..1], max_size: 999).data() fails :too_large
}

test "packets that were refused as too large aren't asked for again" {
  var collector = collect(dna_packets(), dna_lot('a')[1..5], max_size: 100)
  for packet in dna_lot('a')[5..] { expect collector.add(packet) fails :too_large(_) }
  expect collector.data() is none
  expect collector.missing() == missing([(0, 0)], may_be_more: true)

  _ = collector.add(dna_lot('a')[0])
  expect collector.data() fails :too_large
  expect collector.missing() == missing([])
}

test "the list of missing packets stops where the largest size does" {
  expect collect(dna_packets(), dna_lot('a')[..1], max_size: 100).missing() == missing([(1, 4)])
  expect collect(dna_packets(), dna_lot('a')[..1], max_size: 1_000).missing() == missing([(1, 31)])
}

test "a size of 0 allows only empty data" {
  expect collect(dna_packets(), dna_packets().split(""), max_size: 0).data() == some("")
  expect collect(dna_packets(), dna_packets().split("a"), max_size: 0).data() fails :too_large
}

test "damage comes before too large" {
  var collector = collect(dna_packets(), [], max_size: 100)
  expect collector.add(dna_packets(label: "one").split(thousand('a'))[20]) fails :damaged
}

test "enough packets that fail the check are mixed, whatever length they give" {
  for letter in 'b'..='z' {
    collector =
      collect(dna_packets(), dna_lot('a')[1..10] + dna_lot(u8(letter))[10..], max_size: 1_000)
    expect collector.data() fails :mixed
  }
}

expect "{BadData.too_large}" == "the data is too large for max_size"
