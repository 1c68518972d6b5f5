// Makes settings with a suffix for large sets of forbidden sequences, and prints how long it takes.
import avoid { Code, Collector, PacketSettings }
import random
import ./fixtures { every_byte }

// At least one of them ends in "\r", so "\r\n" needs a bridge.
fn random_sequences() -> List<List<u8>> {
  var rng = random.new(1)
  var sequences = List.filled_by(2_000, _ => List.filled_by(16, _ => u8(rng.below(256))))
  sequences[0][15] = '\r'
  sequences
}

fn check_long_run() {
  forbidden = random_sequences() + [List.filled(4_096, u8(0))]
  started = Clock.monotonic()
  settings = PacketSettings(Code(every_byte(), forbidden, 8), 1_000, 10, 2, suffix: "\r\n")
  time = Clock.monotonic() - started
  Console.print("2,000 sequences and a long run: code and settings made in {time}")
  if time > 10s { panic("one long sequence makes settings too slow") }
  if settings.packet_length() != 8_003 { panic("packets have the wrong length") }

  data = List.filled(1_000, u8('a'))
  var collector = Collector(settings)
  for packet in settings.split(data) {
    if forbidden.any(sequence => packet.contains(sequence)) { panic("a packet isn't clean") }
    _ = collector.add(packet)
  }

  if collector.data() != some(data) { panic("the data didn't come back") }
}

// Settings may only take a small multiple of the time that their code does.
fn check_time(
  name: Str,
  alphabet: [u8],
  forbidden: [List<u8>],
  blocks_per_packet: Int,
  prefix: [u8],
  suffix: [u8],
) {
  started = Clock.monotonic()
  code = Code(alphabet, forbidden, 8)
  code_time = Clock.monotonic() - started
  _ = PacketSettings(code, blocks_per_packet, 10, 2, prefix: prefix, suffix: suffix)
  time = Clock.monotonic() - started - code_time
  Console.print("{name}: code made in {code_time}, settings in {time}")
  if time > code_time * 5 + 2s { panic("the settings are too slow: {name}") }
}

// The bytes are of several kinds, by their remainder, which have to take turns.
fn check_turns(kinds: Int) {
  var rng = random.new(1), forbidden = List<List<u8>>()
  for first in 0..256 {
    for second in 0..256 {
      if (first + 1) % kinds != second % kinds { forbidden.push([u8(first), u8(second)]) }
    }
  }

  for _ in 0..1_000 {
    forbidden.push(List.filled_by(16, at => u8(rng.below(256 / kinds) * kinds + at % kinds)))
  }

  forbidden.push(List.filled_by(20_000, at => u8(at % kinds)))
  check_time("{kinds} kinds in turn", every_byte(), forbidden, 5_000, [0], [0])
}

fn main() {
  for kinds in [2, 3, 5] { check_turns(kinds) }

  run = List.filled(4_096, u8(0))
  with_run = random_sequences() + [run]
  check_time("a prefix that begins the run", every_byte(), with_run, 1_000, run[..100], [0])
  check_time("the longest packets", every_byte(), with_run, 1 << 41, "", "\r\n")
  check_time("one very long run", "01", [List.filled(1_000_000, u8('0'))], 1 << 20, "", "0")
  check_long_run()
}
