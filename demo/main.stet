// A program that uses the package, for two channels and a pool of strands.
import avoid { Code, Collector, PacketSettings, Receiver, Sender }

// DNA is hard to read back where one base repeats four times.
fn store_in_dna() {
  code = Code("ACGT", ["AAAA", "CCCC", "GGGG", "TTTT"], 32)
  Console.print("{code.report()}")

  strand = code.encode("Hello, world")
  Console.print(strand.utf8_lossy())
  Console.print(code.decode(strand).utf8_lossy())
}

// A modem passes any byte, but takes "+++" as the start of a command.
fn talk_through_a_modem() {
  code = Code(List.filled_by(256, byte => u8(byte)), ["+++"], 8)
  Console.print("{code.report()}")

  var sender = Sender(code), line = List<u8>()
  line.append(sender.encode("+++ATH0"))
  line.append(sender.encode("still connected"))
  Console.print("{line.size} bytes sent, and \"+++\" among them: {line.contains("+++")}")

  // Without a size, a peer or a damaged length could make it wait for, and hold, data without end.
  var receiver = Receiver(code, max_message_size: 1_000)
  for chunk in line.chunks(5) {
    receiver.push(chunk)
    while receiver.next() is some(message) { Console.print(message.utf8_lossy()) }
  }

  _ = receiver.finish()  // This fails if the line closed inside a message.
}

// Strands come back in any order, and some are lost or damaged.
fn store_in_many_strands() {
  code = Code("ACGT", ["AAAA", "CCCC", "GGGG", "TTTT"], 32)
  settings = PacketSettings(
    code,
    blocks_per_packet: 6,
    group_size: 10,
    spares: 2,
    label: "poem 1",
    prefix: "ACACGACGCTCTTCCGATCT",
    suffix: "AGATCGGAAGAGCACACGTC",
  )

  Console.print("{settings.packet_length()} symbols per strand")
  var strands = settings.split("So long lives this. ".repeat(50))
  strands[3][100] = 'N'

  var collector = Collector(settings, max_size: 10_000)
  for strand in strands[2..] {
    _ = collector.add(strand) catch reason { Console.print("refused: {reason}") }
  }

  for range in collector.missing().ranges {
    Console.print("missing: {range.first} to {range.last}")
  }

  _ = collector.add(strands[0])
  if collector.data() is some(data) { Console.print("{data.size} bytes came back") }
}

fn main() {
  store_in_dna()
  Console.print("")
  talk_through_a_modem()
  Console.print("")
  store_in_many_strands()
}
