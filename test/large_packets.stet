// Runs large data through the built package's packets, and prints how long each part takes.
import avoid { Code, Collector, NumberRange, PacketSettings }
import random
import ./fixtures { dna_packets, every_byte, hex_packets, primed_packets }

// A tenth of the packets are lost, a fiftieth are damaged, and the rest come in any order.
fn check_loss_and_damage(data: [u8], edit rng: random.Rng) {
  started = Clock.monotonic()
  settings = dna_packets(200, 30)
  var packets = settings.split(data)
  if packets.size != 29_512 { panic("there are {packets.size} packets") }

  var numbers = List.filled_by(packets.size, number => number).filter(number => number % 10 != 0)
  rng.shuffle(edit numbers)
  var collector = Collector(settings)
  for number in numbers {
    if number % 50 == 1 {
      edit symbol = packets[number][rng.below(192)]
      others = "ACGT".bytes.filter(other => other != symbol)
      symbol = others[rng.below(3)]
    }

    is_taken = (collector.add(packets[number]).number == number) catch :damaged { false }
    if is_taken == (number % 50 == 1) { panic("packet {number} was misjudged") }
  }

  if collector.data() != some(data) { panic("the data didn't come back") }
  time = Clock.monotonic() - started
  Console.print("1 MB with loss and damage: split and collected in {time}")
  if time > 10s { panic("that's too slow") }
}

// Loses each group's first packet, and asks for the data after each of the others. A Collector that
// looked at all its packets each time would miss the deadline.
fn check_asking(name: Str, settings: PacketSettings, span: Int, data: [u8]) {
  started = Clock.monotonic()
  packets = settings.split(data)
  split = Clock.monotonic()
  var collector = Collector(settings)
  for number, packet in packets {
    if number % span == 0 { continue }
    _ = collector.add(packet)
    if collector.data() is some(found) {
      if found != data { panic("the wrong data came back") }
      time = Clock.monotonic() - split
      Console.print(
        "{name}: {packets.size} packets, split in {split - started}, collected in {time}"
      )
      return
    }

    if Clock.monotonic() > split + 60s { panic("the Collector is far too slow") }
  }

  panic("the data didn't come back")
}

fn check_most_packets(data: [u8]) {
  settings = hex_packets(9, 10, 0)
  started = Clock.monotonic()
  packets = settings.split(data)
  if packets.size != 1 << 24 { panic("there are {packets.size} packets") }

  var collector = Collector(settings)
  for packet in reverse packets[1..] { _ = collector.add(packet) }
  if collector.missing().ranges != [NumberRange { first: 0, last: 0 }] { panic("more is missing") }
  _ = collector.add(packets[0])
  if collector.data() != some(data) { panic("the data didn't come back") }
  Console.print("2^24 packets: split and collected in {Clock.monotonic() - started}")
}

fn main() {
  var rng = random.new(1)
  data = List.filled_by(16_777_208, _ => u8(rng.below(256)))
  check_loss_and_damage(data[..1_000_000], edit rng)
  check_asking("DNA in groups of 10", dna_packets(10, 2), 12, data[..10_000_000])
  check_asking("DNA with primers", primed_packets(), 12, data[..10_000_000])

  // The gate runs a development build, where working out many spares is up to 85 times slower.
  check_asking("DNA in groups of 200", dna_packets(200, 30), 230, data[..2_000_000])
  modem = Code(every_byte(), ["+++"], 8)
  check_asking("datagrams", PacketSettings(modem, 150, 128, 127), 255, data[..1_000_000])
  check_most_packets(data)
}
