// Which packets a Collector says are missing, in chosen cases.
import avoid { Collector }
import ../packet_samples { collect, dna_lot, missing }
import ../test/fixtures { dna_packets, thousand }

test "only a group that lacks too many has missing packets" {
  var collector = collect(dna_packets(), dna_lot('a'), lost: [3, 4, 5, 13])
  expect collector.data() is none
  expect collector.missing() == missing([(3, 5)])
  _ = collector.add(dna_lot('a')[4])
  expect collector.data() == some(thousand('a'))
  expect collector.missing() == missing([])
}

test "the length tells of a group that's wholly lost, even if it has to be worked out" {
  collector = collect(dna_packets(), dna_lot('a')[..24], lost: each<List<Int>>([], [0, 1]))
  expect collector.data() is none
  expect collector.missing() == missing([(24, 31)])
}

test "the first packet is enough to know all that's missing" {
  expect collect(dna_packets(), dna_lot('a')[..1]).missing() == missing([(1, 31)])
}

test "so is any packet of the last group" {
  expect collect(dna_packets(), dna_lot('a')[30..31]).missing() == missing([(0, 29), (31, 31)])
}

test "ranges join across groups" {
  collector = collect(dna_packets(), dna_lot('a'), lost: [2, 10, 11, 12, 13, 20, 24])
  expect collector.missing() == missing([(2, 2), (10, 13), (20, 20)])
}

test "until it knows where the data ends, it says that there may be more" {
  expect Collector(dna_packets()).missing() == missing([], may_be_more: true)
  collector = collect(dna_packets(), dna_lot('a')[14..16])
  expect collector.missing() == missing([(0, 13), (16, 23)], may_be_more: true)
}
