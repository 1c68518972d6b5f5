// Packets that end with a suffix, with or without a prefix.
import avoid { BadSettings, Code, Collector, PacketSettings, Receipt }
import ../model { Model }
import ../packet_samples { changes_to, collect, missing }
import ../samples { Constraints, ShortData }
import ../test/fixtures {
  dna, dna_packets, every_byte, forward_primer, hex, primed_packets, reverse_primer, thousand,
}

test "a packet is longer by just its prefix and suffix, if nothing is forbidden" {
  (prefix, suffix, length) =
    each(("cafe", "0d0", 25), ("cafe", "", 22), ("", "0d0", 21), ("", "", 18))
  settings = PacketSettings(hex(), 9, 10, 0, prefix: prefix, suffix: suffix)
  packets = settings.split("")
  expect settings.packet_length() == length and packets.size == 5
  for packet in packets {
    expect packet.size == length and packet.starts_with(prefix) and packet.ends_with(suffix)
  }

  expect collect(settings, packets).data() == some([])
}

fn expect_ready(settings: PacketSettings, packets: [List<u8>], prefix: [u8], suffix: [u8]) {
  model = Model { alphabet: settings.code.alphabet, forbidden: settings.code.forbidden }
  for packet in packets {
    expect packet.starts_with(prefix) and packet.ends_with(suffix)
    expect packet.size == settings.packet_length() and model.is_clean(packet)
  }
}

test "strands with primers survive the same losses as those without" {
  settings = primed_packets()
  packets = settings.split(thousand('a'))
  expect packets.size == 32 and settings.packet_count(1_000) == 32
  expect settings.packet_length() == 233
  expect_ready(settings, packets, forward_primer, reverse_primer)

  var collector = Collector(settings)
  for number, packet in reverse packets {
    if not [0, 1, 12, 23, 29, 30].has(number) { expect collector.add(packet).number == number }
  }

  expect collector.data() == some(thousand('a'))
  expect collect(settings, packets, lost: [3, 4, 5, 13]).missing() == missing([(3, 5)])
}

test "a strand whose primers are changed or cut off is refused" {
  settings = primed_packets()
  packets = settings.split("Hello, world")
  expect packets.size == 3

  var collector = Collector(settings)
  changes = changes_to(packets[0], "ACGT")
  expect changes.count(changed => changed[20..213] == packets[0][20..213]) == 120
  for changed in changes + changes_to(packets[0], "N") {
    expect collector.add(changed) fails :damaged
  }

  expect collector.add(packets[0][20..]) fails :wrong_length(213)
  expect collector.add(packets[0][..213]) fails :wrong_length(213)
  expect collector.add(packets[0][20..213]) fails :wrong_length(193)
  expect collector.add("") fails :wrong_length(0)
  expect collector.add(packets[0]) == Receipt { number: 0, is_new: true }
  expect collector.data() == some("Hello, world")
}

test "a strand whose primers were pasted on by hand is refused, since it has no bridge" {
  bare = dna_packets().split("Hello, world")[0]
  var collector = Collector(primed_packets())
  expect collector.add(concat([forward_primer, bare, reverse_primer])) fails :wrong_length(232)
}

test "the prefix and the suffix mean nothing special inside a packet" {
  settings = PacketSettings(hex(), 9, 10, 0, prefix: "0", suffix: "0")
  packets = settings.split(thousand('a'))
  expect packets.size == 1_006 and packets.all(packet => packet.size == 20)
  expect packets.count(packet => packet[1..19].has('0')) > 500
  expect collect(settings, packets).data() == some(thousand('a'))
}

test "strands are clean even where pasting the suffix on would make a run" {
  suffix = each(reverse_primer, "AAA", "T")
  settings = PacketSettings(dna(), 6, 10, 2, prefix: forward_primer, suffix: suffix)
  packets = settings.split(List.filled(20_000, u8(0)))
  expect packets.any(packet => (packet[..212] + suffix.bytes).contains([suffix[0]; 4]))
  expect_ready(settings, packets, forward_primer, suffix)
}

test "a datagram's tags may be most of a forbidden sequence" {
  settings = PacketSettings(Code(every_byte(), ["+++"], 8), 2, 10, 2, prefix: "++", suffix: "++")
  packets = settings.split(List.filled(5_000, u8(0)))
  expect settings.packet_length() == 21 and packets.any(packet => packet[17] == '+')
  expect_ready(settings, packets, "++", "++")
}

test "a forbidden sequence can't reach from the prefix to the suffix" {
  code = Code("abc", [concat(["a", "b".repeat(72), "c"])], 1)
  expect PacketSettings(code, 72, 10, 2, prefix: "a", suffix: "c").packet_length() == 75
  expect PacketSettings(code, 72, 10, 2, prefix: "b", suffix: "c").packet_length() == 74
}

test "a suffix may be a terminator, which nothing can follow" {
  settings = PacketSettings(Code("01.", [".0", ".1", ".."], 8), 9, 10, 2, suffix: ".")
  expect settings.packet_length() == 73
  expect_ready(settings, settings.split("hi"), "", ".")
  expect collect(settings, settings.split("hi")).data() == some("hi")
}

test "a suffix that isn't clean is refused, after a prefix that isn't" {
  expect PacketSettings(dna(), 6, 10, 2, suffix: each("ACGN", "acgt", "CAAAAC")) fails :bad_suffix
  expect PacketSettings(dna(), 6, 10, 2, prefix: "N", suffix: "N") fails :bad_prefix
  expect "{BadSettings.bad_suffix}"
    == "the suffix has a symbol outside the alphabet or a forbidden sequence"
}

// Purines and pyrimidines take turns.
fn turns(block_length: Int) -> Code {
  Code("ACGT", ["AA", "AG", "GA", "GG", "CC", "CT", "TC", "TT"], block_length)
}

test "a suffix is refused if bridges of no one length would do, and a prefix can help" {
  code = turns(8)
  expect PacketSettings(code, 9, 10, 2, suffix: "AC") fails :no_bridge
  expect "{BadSettings.no_bridge}"
    == "some packets couldn't reach the suffix without a forbidden sequence"

  (prefix, length) = each(("C", 75), ("A", 76))
  settings = PacketSettings(code, 9, 10, 2, prefix: prefix, suffix: "AC")
  expect settings.packet_length() == length
  expect_ready(settings, settings.split("hi"), prefix, "AC")
}

test "the limit on a packet's symbols counts its prefix, its bridge and its suffix" {
  code = Code("abc", ["aa"], 1)
  most = (1 << 48) - 1
  expect PacketSettings(code, most - 3, 10, 2, prefix: "a", suffix: "a").packet_length() == most
  expect PacketSettings(code, most - 2, 10, 2, prefix: "a", suffix: "a") fails :packet_too_long
  expect PacketSettings(code, most, 10, 2, prefix: "a") fails :packet_too_long
}

test "a bad suffix is named before no bridge, and that before a packet that they make too long" {
  code = turns(1)
  most = (1 << 48) - 1
  expect PacketSettings(code, most, 10, 2, suffix: "AA") fails :bad_suffix
  expect PacketSettings(code, most, 10, 2, suffix: "AC") fails :no_bridge
  expect PacketSettings(code, most, 10, 2, prefix: "C", suffix: "AC") fails :packet_too_long
}

test "whatever settings are made, their packets are clean and give the data back" (
  constraints: Constraints,
  first: ShortData,
  last: ShortData,
) {
  model = constraints.model()
  code = Code(model.alphabet, model.forbidden, 3) catch _ { return }
  prefix = first.map(byte => model.alphabet[byte % model.alphabet.size])
  suffix = last.map(byte => model.alphabet[byte % model.alphabet.size])
  settings = PacketSettings(code, 72, 3, 5, prefix: prefix, suffix: suffix) catch reason {
    expect reason
      == if not model.is_allowed(prefix) {
        :bad_prefix
      } else if not model.is_clean(suffix) {
        :bad_suffix
      } else {
        :no_bridge
      }

    return
  }

  packets = settings.split("some data")
  expect_ready(settings, packets, prefix, suffix)
  expect collect(settings, packets, lost: [0, 2]).data() == some("some data")
}
