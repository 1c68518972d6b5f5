// Runs large data, long blocks and long lists of sequences through the built package, and prints
// how long each takes.
import avoid { Code, MessageSize, Receiver, Sender }
import random
import extra/multi_search
import ./fixtures { dna_runs, every_byte }

data Channel { name: Text, alphabet: List<u8>, forbidden: List<List<u8>> }

fn check(channel: Channel, block_length: Int, data: [u8]) {
  started = Clock.monotonic()
  code = Code(channel.alphabet, channel.forbidden, block_length)
  built = Clock.monotonic()
  symbols = code.encode(data)
  encoded = Clock.monotonic()
  decoded = code.decode(symbols)
  finished = Clock.monotonic()

  Console.print("{channel.name}, blocks of {block_length}: built in {built - started}")
  Console.print("  encodes {speed(data.size, encoded - built)}")
  Console.print("  decodes {speed(data.size, finished - encoded)}")

  if decoded != data { panic("the data didn't come back") }
  if not is_clean(channel, symbols) { panic("the output isn't clean") }
}

// A Receiver that moved or reread its buffer on each call would miss the deadline, where
// this one takes under a second.
fn check_receiver(
  code: Code,
  messages: [List<u8>],
  chunk_size: Int,
  max_size: MessageSize? = none,
) {
  var sender = Sender(code), receiver = Receiver(code, max_size), received = List<List<u8>>()
  var symbols = List<u8>()
  for message in messages { symbols.append(sender.encode(message)) }

  started = Clock.monotonic()
  deadline = started + 60s
  for chunk in symbols.chunks(chunk_size) {
    receiver.push(chunk)
    while receiver.next() is some(message) {
      received.push(message)
      receiver.push([])
      if Clock.monotonic() > deadline { panic("the Receiver is far too slow") }
    }

    if Clock.monotonic() > deadline { panic("the Receiver is far too slow") }
  }

  time = Clock.monotonic() - started
  Console.print(
    "{messages.size.with_noun("message", "messages")} in chunks of {chunk_size}: received in {time}"
  )
  if received + receiver.finish() != messages { panic("the messages didn't come back") }
}

fn is_clean(channel: Channel, symbols: [u8]) -> Bool {
  needles = channel.forbidden.map(sequence => sequence[..])
  searcher = multi_search.compile(needles, :first, false) else panic("the needles are few enough")
  not searcher.has_match(symbols) and symbols.all(symbol => channel.alphabet.has(symbol))
}

fn speed(size: Size, time: Duration) -> Text {
  "{(F64(size) / 1e6 / time.float_seconds()).to_fixed(1)} MB/s"
}

fn main() {
  // The zeros ask for the first block each time, which goes as near to a forbidden run as it may.
  var rng = random.new(1)
  data = List.filled(50_000, u8(0)) + List.filled_by(4_000_000, _ => u8(rng.below(256)))

  dna = Channel { name: "DNA", alphabet: "ACGT", forbidden: dna_runs }
  check(dna, 32, data)
  check(dna, 200, data)
  check(dna, 4_000, data[..200_000])

  modem = Channel { name: "modem", alphabet: every_byte(), forbidden: ["+++"] }
  check(modem, 8, data)
  check(modem, 64, data)

  line = Code(modem.alphabet, modem.forbidden, 8)
  check_receiver(line, [data], 1)
  check_receiver(line, [data, data], 1_000, max_size: data.size)
  check_receiver(line, List.filled_by(2_000_000, i => copy data[i..i + 3]), 16_000_000)

  letters = List.filled_by(26, i => 'a' + u8(i))
  words = List.filled_by(5_000, _ => List.filled_by(6, _ => letters[rng.below(26)]))
  check(Channel { name: "5,000 words", alphabet: letters, forbidden: words }, 16, data[..1_000_000])

  run = List.filled(100_000, u8('0'))
  check(Channel { name: "one long run", alphabet: "01", forbidden: [run] }, 16, data[..1_000_000])
}
