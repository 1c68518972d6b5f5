// A program that uses the package, for two channels.
import avoid { Code, Receiver, Sender }

// DNA is hard to read back where one base repeats four times.
fn store_in_dna() {
  code = Code("ACGT", ["AAAA", "CCCC", "GGGG", "TTTT"], 32)
  Console.print("{code.report()}")

  strand = code.encode("Hello, world")
  Console.print(strand.utf8_lossy())
  Console.print(code.decode(strand).utf8_lossy())
}

// A modem passes any byte, but takes "+++" as the start of a command.
fn talk_through_a_modem() {
  code = Code(List.filled_by(256, byte => u8(byte)), ["+++"], 8)
  Console.print("{code.report()}")

  var sender = Sender(code), line = List<u8>()
  line.append(sender.encode("+++ATH0"))
  line.append(sender.encode("still connected"))
  Console.print("{line.size} bytes sent, and \"+++\" among them: {line.contains("+++")}")

  // Without a size, a peer or a damaged length could make it wait for, and hold, data without end.
  var receiver = Receiver(code, max_message_size: 1_000)
  for piece in line.chunks(5) {
    receiver.push(piece)
    while receiver.next() is some(message) { Console.print(message.utf8_lossy()) }
  }

  _ = receiver.finish()  // This fails if the line closed inside a message.
}

fn main() {
  store_in_dna()
  Console.print("")
  talk_through_a_modem()
}
