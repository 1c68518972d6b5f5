// Makes settings with a suffix for large sets of forbidden sequences, and prints how long it takes.
import avoid { Code, Collector, PacketSettings }
import random

fn every_byte() -> List<u8> { List.filled_by(256, byte => u8(byte)) }

// At least one of them ends in "\r", so "\r\n" needs a bridge.
fn random_sequences() -> List<List<u8>> {
  var rng = random.new(1)
  var sequences = List.filled_by(2_000, _ => List.filled_by(16, _ => u8(rng.below(256))))
  sequences[0][15] = '\r'
  sequences
}

fn check_long_run() {
  forbidden = random_sequences() + [List.filled(4_096, u8(0))]
  started = Clock.monotonic()
  settings = PacketSettings(Code(every_byte(), forbidden, 8), 1_000, 10, 2, suffix: "\r\n")
  time = Clock.monotonic() - started
  Console.print("2,000 sequences and a long run: code and settings made in {time}")
  if time > 10s { panic("one long sequence makes settings too slow") }
  if settings.packet_length() != 8_003 { panic("packets have the wrong length") }

  data = List.filled(1_000, u8('a'))
  var collector = Collector(settings)
  for packet in settings.split(data) {
    if forbidden.any(sequence => packet.contains(sequence)) { panic("a packet isn't clean") }
    _ = collector.add(packet)
  }

  if collector.data() != some(data) { panic("the data didn't come back") }
}

fn main() { check_long_run() }
