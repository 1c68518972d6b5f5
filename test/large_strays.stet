// Gives a Collector large data with strays among its packets, and asks for the data after each.
import avoid { BadData, Collector, MessageSize, PacketSettings }
import random
import ./fixtures { dna_packets }

fn lot(settings: PacketSettings, letter: u8, size: Size = 1_000_000) -> List<List<u8>> {
  settings.split(List.filled(size, letter))
}

fn shuffled(packets: [List<u8>]) -> List<List<u8>> {
  var rng = random.new(1), order = copy packets
  rng.shuffle(edit order)
  order
}

type Answer = waiting | bytes(Size) | failure(BadData)

fn ask(collector: Collector) -> Answer {
  found = collector.data() catch reason { return :failure(reason) }
  if found is some(data) { :bytes(data.size) } else { :waiting }
}

fn check_one_stray() {
  settings = dna_packets(200, 30)
  packets = shuffled(lot(settings, 'a'))
  var collector = Collector(settings), conflicts = List<Int>(), answer = Answer.waiting
  _ = collector.add(lot(settings, 'b')[5])

  started = Clock.monotonic()
  for packet in packets {
    _ = collector.add(packet) catch :conflict(number) { conflicts.push(number) }
    answer = ask(collector)
    if answer is :bytes(_) { panic("data came back") }
    if Clock.monotonic() > started + 10s { panic("one stray makes asking too slow") }
  }

  if packets.size != 29_512 or conflicts != [5] or answer != :failure(:mixed) {
    panic("an answer was wrong")
  }

  Console.print("one stray in groups of 200: asked in {Clock.monotonic() - started}")
}

// Goes on asking to the end, whatever the answers. The limit on its time is a multiple of what as
// many repeats take, which are only read, so it suits any machine and any build.
fn check_asking(
  name: Str,
  settings: PacketSettings,
  packets: [List<u8>],
  wanted: Answer,
  max_size: MessageSize? = none,
) {
  var reader = Collector(settings)
  before = Clock.monotonic()
  for _ in packets { _ = reader.add(packets[0]) }

  started = Clock.monotonic()
  deadline = started + (started - before) * 20 + 2s
  var collector = Collector(settings, max_size), answer = Answer.waiting
  for packet in packets {
    _ = collector.add(packet) catch :conflict(_) {}
    answer = ask(collector)
    if Clock.monotonic() > deadline { panic("asking is too slow: {name}") }
  }

  if answer != wanted { panic("the last answer was wrong: {name}") }
  Console.print("{name}: read in {started - before}, asked in {Clock.monotonic() - started}")
}

fn check_each_answer() {
  settings = dna_packets(10, 10)
  a = lot(settings, 'a')
  b = lot(settings, 'b')
  mixed = Answer.failure(:mixed)
  for number in [0, a.size / 40 * 20, a.size - 11] {
    check_asking("stray piece {number}", settings, [b[number]] + shuffled(a), mixed)
  }

  check_asking("a stray spare", settings, [b[30]] + shuffled(a[..20] + a[21..]), mixed)
  check_asking("a stray and repeats", settings, [b[5]] + shuffled(a + a + a + a), mixed)
  check_asking("one byte too large", settings, shuffled(a), :failure(:too_large), 999_999)

  short = lot(settings, 'c', 300_000)
  check_asking("outnumbered", settings, a[short.size..] + shuffled(short), mixed)
  check_asking("two lots", settings, shuffled(short + lot(settings, 'd', 300_000)), mixed)
  check_asking("no stray", settings, shuffled(short), :bytes(300_000))
}

fn main() {
  check_each_answer()
  check_one_stray()
}
