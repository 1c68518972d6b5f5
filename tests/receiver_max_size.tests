// A Receiver with a largest message size, on chosen streams. damage.tests has generated ones.
import avoid { Code, MessageSize, Receiver, Sender }
import ../test/fixtures { dna, hex }

fn receiver_after(code: Code, max_size: MessageSize?, symbols: [u8]) -> Receiver {
  var receiver = Receiver(code, max_size)
  receiver.push(symbols)
  receiver
}

test "each message may have exactly the largest size" {
  var receiver = receiver_after(hex(), 2, "026869026869026869")
  for _ in 0..3 { expect receiver.next() == some("hi") }
  expect receiver.next() is none
  expect receiver.finish() == []
}

test "a message is too large once the block with its length is whole" {
  var receiver = receiver_after(hex(), 1, "0")
  expect receiver.next() is none
  receiver.push("2")
  expect receiver.next() fails :too_large(0)
}

test "messages before one that's too large are delivered, and none after it" {
  var receiver = receiver_after(hex(), 2, "02686900036162630178")
  expect receiver.next() == some("hi") and receiver.next() == some("")
  for _ in 0..2 { expect receiver.next() fails :too_large(8) }
  expect receiver.finish() fails :too_large(8)
}

test "a length isn't too large until it's complete" {
  var receiver = receiver_after(hex(), each(5, 299), "ac")
  expect receiver.next() is none
  receiver.push("02")
  expect receiver.next() fails :too_large(2)
}

test "a length of two bytes that's just within the size is waited for" {
  var receiver = receiver_after(hex(), 300, "ac")
  expect receiver.next() is none
  receiver.push("02")
  expect receiver.next() is none
  expect receiver.finish() fails :truncated
}

test "a length of 2^64 - 1 is too large for any size, and is waited for without one" {
  symbols = "ffffffffffffffffff01"
  var limited = receiver_after(hex(), each(1_000, Int.max_value()), symbols)
  expect limited.next() fails :too_large(18)

  var unlimited = Receiver(hex())
  unlimited.push(symbols)
  expect unlimited.next() is none
  expect unlimited.finish() fails :truncated
}

test "a size of 0 allows only empty messages" {
  var receiver = receiver_after(hex(), 0, "0000")
  expect receiver.next() == some("") and receiver.next() == some("")
  receiver.push("01")
  expect receiver.finish() fails :too_large(4)
}

test "a size can't be negative" { expect MessageSize.of(-1) is none }

test "a malformed size comes before too large" {
  var receiver = receiver_after(hex(), 0, "8100")
  expect receiver.next() fails :bad_size(2)
}

test "too large comes before bad padding" {
  expect receiver_after(hex(8), 1, "00007801").finish() == ["x"]
  expect receiver_after(hex(8), 1, "ff007801").finish() fails :bad_padding(0)
  expect receiver_after(hex(8), 0, "00007801").finish() fails :too_large(0)
  expect receiver_after(hex(8), 0, "ff007801").finish() fails :too_large(0)
}

test "a damaged length fails, where a Receiver without a size waits" {
  block = "AATGATGGCAGAAGGGCCTGTGGCAAGCTTTA"
  var limited = receiver_after(dna(), 1_000, block), unlimited = receiver_after(dna(), none, block)
  expect limited.next() fails :too_large(0)
  expect unlimited.next() is none
}

// Counts the changes to one symbol of the first block after which `next` has nothing to say.
fn count_silencing_changes(code: Code, max_size: MessageSize?, sound: [u8]) -> Int {
  var count = 0
  for at in 0..32 {
    for symbol in code.alphabet {
      var stream = copy sound
      stream[at] = symbol
      var receiver = receiver_after(code, max_size, stream)
      message = receiver.next() catch _ { continue }
      if message is none { count += 1 }
    }
  }

  count
}

test "one damaged symbol can't silence a Receiver that has a size" {
  code = dna()
  var sender = Sender(code), sound = List<u8>()
  for _ in 0..1_000 { sound.append(sender.encode("Hello, world")) }
  expect count_silencing_changes(code, none, sound) == 23
  expect count_silencing_changes(code, 1_000, sound) == 0
}
