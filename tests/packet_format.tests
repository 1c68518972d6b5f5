// Stored packets have to be readable in every later version, so never change what these tests
// expect. They were worked out by a separate program, from the format in README.md.
import avoid { Code, PacketSettings }
import codec
import sha256
import ../packet_samples { collect }
import ../test/fixtures { dna, hex, pattern, primed_packets, thousand }

fn expect_packets(settings: PacketSettings, data: [u8], packets: [List<u8>]) {
  expect settings.split(data) == packets
  expect collect(settings, packets, lost: [0]).data() == some(data)
}

fn expect_digest(settings: PacketSettings, size: Size, digest: Str) {
  packets = settings.split(pattern(size))
  expect codec.hex(sha256.sha256(packets.flat_map(packet => packet))) == digest
  expect collect(settings, packets).data() == some(pattern(size))
}

const hello: List<List<u8>> = [
  concat([
    "ATGTGTGAGATAAGCCATCGAACGTATTAGATGTAGCACTTGGTTAATGATGACGGATGGAGTT",
    "CCTCGTACACGAGATAGCAAGTCCCGTCCAACCATCCATTCAGTCTGCGAGTGGACCTACGCGA",
    "GCCTATCCGTGGCGTTTGGATGCCCACGGGTCAACCTGACCTTATTATCTAATGTCTCGTTATC",
  ]),
  concat([
    "CAGAATGAAAGACTGTATTGAAGCTCTGTTCTCATGAAAGCGCTTGCCAATCCATGGTCCCTCC",
    "CGCCGGTAGGAGCTGCCCGCGCGCGTGTATTTCGTCAGCTCGTCTACATGTGCTGGTCACTGTT",
    "ACAACTGTTAGGAGGGTGAATAATACCGTTCAGGCGCAACGTGTGTGTCGTCGTCAATGTTCCT",
  ]),
  concat([
    "CCTGATATTCCATTTGGCACATTGGGAACTGAATCAGTGGAGGTCAAACGCACTGTATTCTGAG",
    "CCAAGTTCTCTAACAGAACAACAAGACCCACGACATCACGGTCGCTTACTGTCGATTCCACTTC",
    "AGGCGTTTCGTCGGTCACATTCGGGCCCTCGGCGGTCACAGAGTGTGCCGGGTCTCAAGTATTG",
  ]),
]

test "a piece and its two spares, whose blocks carry two odd bits" {
  expect_packets(PacketSettings(dna(), 6, 10, 2), "Hello, world", hello)
}

test "a full group and a short one, with a label" {
  expect_packets(PacketSettings(hex(), 11, 2, 1, "one"), "hi!", [
    "c7b0b9034273192d0811e0",
    "7d52ef8125d1aee446c335",
    "05bcf5ecfe2fe8b4010f7c",
    "ffe3c41557b031015f8ec3",
    "947160323b6a3119a30963",
  ])
}

test "several groups" {
  digest = "96060cb0b4fbefc559d8e4f3e47a3041feda503791b1944cb3331338aa2f5908"
  expect_digest(PacketSettings(dna(), 6, 10, 2), 1_000, digest)
}

test "the largest groups, and a long label" {
  digest = "64d55c9a28780807cb591768846063575eaf17aafa53224dcf76d6b63e06eee9"
  label = "a label that is longer than 32 bytes"
  expect_digest(PacketSettings(dna(), 6, 200, 55, label), 16_384, digest)
}

test "one group that's exactly full, with seven odd bits" {
  digest = "1c29bcef04db09a1278236d2051f2577af8f5cb469b57f87039c2e7e06dadcd2"
  expect_digest(PacketSettings(dna(), 17, 5, 3, "two"), 619, digest)
}

test "groups of one, with no spares and no odd bits" {
  digest = "91c73e14e780ad216f43640796cc8567a9c13ccf601b6c910a860aae0f8ac4d4"
  expect_digest(PacketSettings(dna(), 8, 1, 0), 128, digest)
}

test "numbers that take all three bytes" {
  digest = "01e525cf67b06672c0b84ce6db0dffa46ecb5c5a51dab0180c21c4b3edc4615a"
  expect_digest(PacketSettings(hex(), 9, 3, 1), 50_000, digest)
}

test "an empty prefix and an empty suffix change nothing" {
  settings = PacketSettings(dna(), 6, 10, 2, prefix: "", suffix: "")
  expect_packets(settings, "Hello, world", hello)

  digest = "af1985f3dd6bf838222faf5449e2e5af4f58bb25a911366f89b8d270b76fe8f9"
  packets = settings.split(thousand('a'))
  expect packets.size == 32 and packets.all(packet => packet.size == 192)
  expect codec.hex(sha256.sha256(packets.flat_map(packet => packet))) == digest
  expect collect(settings, packets).data() == some(thousand('a'))
}

test "a prefix and a suffix that need no bridge" {
  expect_packets(PacketSettings(hex(), 11, 2, 1, "one", "cafe", "0d0"), "hi!", [
    "cafec7b0b9034273192d0811e00d0",
    "cafe7d52ef8125d1aee446c3350d0",
    "cafe05bcf5ecfe2fe8b4010f7c0d0",
    "cafeffe3c41557b031015f8ec30d0",
    "cafe947160323b6a3119a309630d0",
  ])
}

test "primers, with a bridge of one symbol" {
  digest = "aa8853f72a171a56c2586bd38c3f87d1f32cf26623d47a8d56e7515d82073c81"
  expect_digest(primed_packets(), 10_000, digest)
}

test "longer bridges" {
  digest = "33b337ced9eecdf1b1094912fec6e3ebda157f1ec8c1900c32a73af80efcfdf2"
  code = Code("abc", ["aaa", "cb", "cab"], 3)
  expect_digest(PacketSettings(code, 36, 3, 1, prefix: "ca", suffix: "bb"), 100, digest)
}
