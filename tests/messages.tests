import avoid { Code }
import ../model { Model }
import ../samples { Letter, ShortBlock, ShortData, Words, spell, spell_all }
import ../test/fixtures { dna, every_byte }

type LongBlock = Int where 2 <= it <= 150

test "the format, worked by hand" {
  // A block of "abcd" carries four bits, the low ones first. "A" is 0x41, and its size is 1.
  plain = Code("abcd", [], 2)
  expect plain.encode("A") == "abaaabba" and plain.encode("") == "aaaa"

  // Here 1 is "01", and 0 is "00". The size is a one and seven zeros, and 3 is two ones and six.
  expect Code("01", ["11"], 2).encode([3]) == "01000000000000000101000000000000"
}

test "a sequence doesn't form across blocks, even one that spans many" {
  code = Code("abc", ["aaaaaaa"], 1)
  symbols = code.encode(List.filled(40, u8(0)))
  expect symbols.contains("aaaaaab") and not symbols.contains("aaaaaaa")
}

test "data keeps its length, even if it looks like padding" {
  code = Code(every_byte(), ["+++"], 40)
  byte = each(u8(0), u8(255), u8('+'))
  for size in [0, 1, 2, 38, 39, 40, 127, 128, 16_383, 16_384] {
    data = List.filled(size, byte)
    expect code.decode(code.encode(data)) == data
  }
}

test "it encodes as the model does" (words: Words, length: ShortBlock, data: ShortData) {
  model = Model { alphabet: "abc", forbidden: spell_all(words) }
  code = Code("cab", model.forbidden, length) catch _ {
    expect model.capacity(length) == 0
    return
  }

  expect code.encode(data) == model.encode("", data, length)
}

test "the output is clean and decodes to the data" (
  words: Words,
  length: LongBlock,
  data: List<u8>,
) {
  model = Model { alphabet: "abcde", forbidden: spell_all(words) }
  code = Code(model.alphabet, model.forbidden, length)
  symbols = code.encode(data)
  expect model.is_clean(symbols) and symbols.size % length == 0
  expect code.decode(symbols) == data
}

test "a message that's cut short anywhere, or has more after it, is refused" {
  code = dna(7)
  symbols = code.encode("some data")
  for size in 0..symbols.size { expect code.decode(symbols[..size]) fails :truncated }
  expect code.decode(symbols + "A".bytes) fails avoid.Damaged.trailing_symbols(symbols.size)
}

test "a failure says where the damage is" {
  code = Code("abc", ["cc"], 2)
  expect code.decode("abaaaaaaaaaaaaaa") == [0]
  expect code.decode("abaxaaaaaaaaaaaa") fails :unexpected_symbol(3)
  expect code.decode("acbaaaaaaaaaaaaa") fails :truncated
  expect code.decode("accaaaaaaaaaaaaa") fails :unexpected_symbol(2)
  expect code.decode("abbbaaaaaaaaaaaa") fails :unused_block(2)

  octal = Code("01234567", [], 1)
  expect octal.decode("000") == [] and octal.decode("100000") == [0]
  expect octal.decode("004") fails :bad_padding(2)
  expect octal.decode("002000") fails :bad_size(5)
}

test "whatever decodes is just what the encoder writes" (
  data: ShortData,
  at: u8,
  letters: List<Letter>,
) {
  code = Code("abc", ["aaa", "cb"], 5)
  var symbols = code.encode(data)
  for i, symbol in spell(letters.first_items(3)) { symbols[(Int(at) + i) % symbols.size] = symbol }
  decoded = code.decode(symbols) catch _ { return }
  expect code.encode(decoded) == symbols
}

test "of all the streams of two blocks, just the encoder's are accepted" {
  // Each block carries a byte, so two hold a size of 1 and any one byte.
  code = Code("abcdefg", ["aaa", "cb"], 3)
  var accepted = 0
  for number in 0..7.pow(6) {
    symbols = List.filled_by(6, at => 'a' + u8(number / 7.pow(at) % 7))
    data = code.decode(symbols) catch _ { continue }
    expect code.encode(data) == symbols
    accepted += 1
  }

  expect code.bits_per_block == 8 and accepted == 256
}

test "a failure's message gives its offset" {
  expect "{avoid.Damaged.unexpected_symbol(7)}" == "the symbol at offset 7 isn't allowed there"
  expect "{avoid.Damaged.unused_block(8)}" == "the block at offset 8 isn't one that this code uses"
  expect "{avoid.Damaged.bad_size(9)}" == "the block at offset 9 has a malformed size"
  expect "{avoid.Damaged.bad_padding(10)}" == "the block at offset 10 isn't padded with zeros"
  expect "{avoid.Damaged.trailing_symbols(11)}" == "there's more after the message, at offset 11"
  expect "{avoid.Damaged.truncated}" == "the symbols end before the message does"
  expect "{avoid.Damaged.too_large(12)}"
    == "the block at offset 12 declares a message that's too large for max_message_size"
}
