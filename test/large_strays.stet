// Gives a Collector large data with strays among its packets, and asks for the data after each.
import avoid { Code, Collector, PacketSettings }
import random

fn dna_packets(group_size: Int, spares: Int) -> PacketSettings {
  PacketSettings(Code("ACGT", ["AAAA", "CCCC", "GGGG", "TTTT"], 32), 6, group_size, spares)
}

fn lot(settings: PacketSettings, letter: u8, size: Size = 1_000_000) -> List<List<u8>> {
  settings.split(List.filled(size, letter))
}

fn shuffled(take packets: List<List<u8>>) -> List<List<u8>> {
  var rng = random.new(1)
  rng.shuffle(edit packets)
  packets
}

fn check_one_stray() {
  settings = dna_packets(200, 30)
  packets = shuffled(lot(settings, 'a'))
  var collector = Collector(settings), conflicts = List<Int>(), is_mixed = false
  _ = collector.add(lot(settings, 'b')[5])

  started = Clock.monotonic()
  for packet in packets {
    _ = collector.add(packet) catch :conflict(number) { conflicts.push(number) }
    is_mixed = {
      if collector.data() is not none { panic("data came back") }
      false
    } catch :mixed {
      true
    }

    if Clock.monotonic() > started + 10s { panic("one stray makes asking too slow") }
  }

  if packets.size != 29_512 or conflicts != [5] or not is_mixed { panic("an answer was wrong") }
  Console.print("one stray in groups of 200: asked in {Clock.monotonic() - started}")
}

fn main() { check_one_stray() }
