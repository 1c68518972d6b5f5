import avoid { Code, Receiver, Sender }
import ../model { Model }
import ../samples { ShortBlock, ShortData, Words, spell_all }
import ../test/fixtures { dna }

type Messages = List<ShortData> where it.size <= 3
type ChunkSize = Int where 1 <= it <= 40

fn sent(code: Code, messages: [List<u8>]) -> List<u8> {
  var sender = Sender(code), symbols = List<u8>()
  for message in messages { symbols.append(sender.encode(message)) }
  symbols
}

test "a sequence doesn't form across messages, as it can with two calls of encode" {
  code = Code("abc", ["aaa"], 1)
  expect (code.encode("") + code.encode("")).contains("aaa")
  expect not sent(code, ["", ""]).contains("aaa")
}

test "a sender encodes as the model does" (words: Words, length: ShortBlock, messages: Messages) {
  model = Model { alphabet: "abc", forbidden: spell_all(words) }
  if model.capacity(length) == 0 { return }
  var expected = List<u8>()
  for message in messages { expected.append(model.encode(expected, message, length)) }
  expect sent(Code("abc", model.forbidden, length), messages) == expected
}

test "messages come back however the symbols are split" (
  messages: List<List<u8>>,
  chunk_size: ChunkSize,
  reads_per_chunk: ShortBlock,
) {
  code = Code("ACGT", ["AAA", "CCC", "GGG", "TTT", "GATC"], 9)
  var receiver = Receiver(code), received = List<List<u8>>()
  for chunk in sent(code, messages).chunks(chunk_size) {
    receiver.push(chunk)
    for _ in 1..reads_per_chunk {
      if receiver.next() is some(message) { received.push(message) }
    }
  }

  expect received + receiver.finish() == messages
}

test "a channel may only close between messages" {
  code = Code("abc", ["cc"], 3)
  symbols = sent(code, ["one", "two"])
  between = [0, code.encode("one").size, symbols.size]
  for size in 0..=symbols.size {
    var receiver = Receiver(code)
    receiver.push(symbols[..size])
    if between.find(size) is some(count) {
      expect receiver.finish().size == count
    } else {
      expect receiver.finish() fails :truncated
    }
  }
}

test "messages before the damage are delivered, and none after it" {
  code = Code("01234567", [], 1)
  var receiver = Receiver(code)
  receiver.push("000000")
  expect receiver.next() == some("") and receiver.next() == some("")
  receiver.push("000004000")
  expect receiver.next() == some("")
  for _ in 0..3 { expect receiver.next() fails :bad_padding(11) }
  expect receiver.finish() fails :bad_padding(11)
}

test "a copy of a Sender goes on from where it was made" {
  var sender = Sender(dna()), receiver = Receiver(dna())
  receiver.push(sender.encode("four"))
  var saved = copy sender
  _ = sender.encode("one")

  symbols = saved.encode("two")
  expect symbols == "AACAAACAAACAAACAGACGCACATGTCGTTG"
  receiver.push(symbols)
  expect receiver.finish() == ["four", "two"]
}
