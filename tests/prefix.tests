// Packets that begin with a prefix.
import avoid { BadSettings, Code, Collector, PacketSettings }
import ../model { Model }
import ../packet_samples { collect }
import ../samples { Letter, Words, spell, spell_all }
import ../test/fixtures { dna, forward_primer, hex, thousand }

test "a prefix takes none of a packet's room" {
  settings = PacketSettings(hex(), 9, 10, 0, prefix: "cafe")
  packets = settings.split("")
  expect settings.packet_length() == 22 and packets.size == 5
  expect packets.all(packet => packet.size == 22 and packet.starts_with("cafe"))
  expect collect(settings, packets).data() == some([])
}

test "packets with another prefix are refused" {
  a = PacketSettings(hex(), 9, 10, 0, prefix: "cafe").split(thousand('a'))
  settings = PacketSettings(hex(), 9, 10, 0, prefix: "beef")
  b = settings.split(thousand('b'))
  expect a.size == 1_006 and b.size == 1_006

  var collector = Collector(settings)
  for packet in a { expect collector.add(packet) fails :damaged }
  for packet in b { expect collector.add(packet).is_new }
  expect collector.data() == some(thousand('b'))
}

test "no forbidden sequence forms where the prefix meets the blocks" {
  prefix = each(forward_primer, "AAA", "CGG")
  settings = PacketSettings(dna(), 6, 10, 2, prefix: prefix)
  model = Model { alphabet: settings.code.alphabet, forbidden: settings.code.forbidden }
  data = List.filled(20_000, u8(0))
  packets = settings.split(data)
  expect packets.all(packet => packet.starts_with(prefix) and model.is_clean(packet))
  expect collect(settings, packets).data() == some(data)
}

test "a prefix that isn't clean is refused, after the other faults" {
  expect PacketSettings(dna(), 6, 10, 2, prefix: each("ACGN", "acgt", "CAAAAC")) fails :bad_prefix
  expect PacketSettings(dna(), 6, 250, 6, prefix: "N") fails :group_too_large
  expect "{BadSettings.bad_prefix}"
    == "the prefix has a symbol outside the alphabet or a forbidden sequence, or is a dead end"
}

test "a prefix that leads to a dead end is refused" {
  // Nothing can follow "abb", and only "b" can follow "ab".
  code = Code("abc", ["abba", "abbb", "abbc", "aba", "abc"], 4)
  expect PacketSettings(code, 72, 10, 2, prefix: each("ab", "cabb")) fails :bad_prefix
}

test "any prefix that the model allows gives clean packets" (words: Words, letters: List<Letter>) {
  model = Model { alphabet: "abc", forbidden: spell_all(words) }
  code = Code(model.alphabet, model.forbidden, 4) catch _ { return }
  prefix = spell(letters)
  settings = PacketSettings(code, 72, 3, 1, prefix: prefix) catch :bad_prefix {
    expect not model.is_allowed(prefix)
    return
  }

  packets = settings.split("some data")
  expect packets.all(packet => packet.starts_with(prefix) and model.is_clean(packet))
  expect collect(settings, packets, lost: [0]).data() == some("some data")
}
