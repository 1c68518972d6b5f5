import ./model { Model }
import ./samples { ShortBlock, Words, spell_all }
import ./test/fixtures { dna, every_byte }

test "the report, worked by hand" {
  // Without "11", five symbols make 13 blocks. After a 1 the first must be 0, which leaves 8.
  expect "{Code("01", ["11"], 5).report()}" == """
    symbols per block: 5
    bits per block: 3 (0.600 per symbol)
    states: 2
    fewest blocks: 8, after "1"
    """
}

test "the tightest state may be one that takes several symbols to reach" {
  report = Code("01", ["000"], 5).report()
  expect report.states == 3 and report.bits_per_block == 3
  expect report.fewest_blocks == Nat.from_u64(13) and report.fewest_after == "00"
}

test "a character of two bytes is two symbols" {
  code = Code("abcé", [], 8)
  expect code.alphabet.size == 5 and code.bits_per_block == 18
  expect code.report().fewest_blocks == Nat.from_u64(390_625)
}

test "the capacity is the tightest state's, and not the start's" {
  // Any four symbols but a run of one may start a stream, but "AAA" can't go on with an A.
  report = dna(4).report()
  expect report.fewest_blocks == Nat.from_u64(3 * 64 - 3) and report.fewest_after == "AAA"
  expect report.bits_per_block == 7 and report.states == 13
}

test "counts are exact beyond 64 bits" {
  expect Code(every_byte(), [], 100).bits_per_block == 800
  expect Code("01", [], 64).bits_per_block == 64

  // This is the 201st Fibonacci number.
  expect "{Code("01", ["11"], 200).report().fewest_blocks}"
    == "453973694165307953197296969697410619233826"
}

test "a dead end costs only the symbols that lead to it" {
  expect Code("abc", ["ca", "cb", "cc"], 8).bits_per_block == 8
}

test "constraints that leave no capacity are refused" {
  expect Code("", [], 8) fails :only_dead_ends
  expect Code("ab", ["a", "b"], 8) fails :only_dead_ends
  expect Code("a", [], 8) fails Refused.no_capacity("")
  expect Code("ab", ["aa", "bb"], 8) fails Refused.no_capacity("a")
}

test "a refusal for capacity can be mended by a longer block, or by forbidding what it names" {
  expect Code("01", ["11"], 1) fails Refused.no_capacity("1")
  expect Code("01", ["11"], 2).bits_per_block == 1

  expect Code("abc", ["ca", "cb"], 8) fails Refused.no_capacity("c")
  expect Code("abc", ["ca", "cb", "c"], 8).bits_per_block == 8
}

test "mistakes in the constraints are refused" {
  expect Code("ab", [], 0) fails :bad_block_length(0)
  expect Code("ab", [], -1) fails :bad_block_length(-1)
  expect Code("ab", [], Int.max_value()) fails :bad_block_length(_)
  expect Code("aba", [], 8) fails :repeated_symbol('a')
  expect Code("αβ", [], 8) fails :repeated_symbol(0xce)
  expect Code("ab", ["aaa", ""], 8) fails :empty_sequence(1)
  expect Code("ACGT", ["AAAA", "cccc"], 8) fails :sequence_outside_alphabet(1)
}

test "of several mistakes, the block length is named, then a repeat, then the earliest sequence" {
  expect Code("aa", [""], 0) fails :bad_block_length(0)
  expect Code("aa", [""], 8) fails :repeated_symbol('a')
  expect Code("ab", ["c", ""], 8) fails :sequence_outside_alphabet(0)
  expect Code("ab", ["", "c"], 8) fails :empty_sequence(0)
}

test "a refusal's message shows any symbol safely" {
  expect "{Refused.no_capacity([0x1b, 'a'])}"
    == `there's no capacity, since only one block may come after "\x1ba"`
}

test "each refusal's message says what to mend" {
  expect "{Refused.bad_block_length(0)}" == "a block can't have 0 symbols"
  expect "{Refused.repeated_symbol('a')}" == `the alphabet has "a" more than once`
  expect "{Refused.empty_sequence(2)}" == "the forbidden sequence at index 2 is empty"
  expect "{Refused.sequence_outside_alphabet(3)}"
    == "the forbidden sequence at index 3 has a symbol that isn't in the alphabet"
  expect "{Refused.only_dead_ends}"
    == "there's no capacity, since every stream runs into a dead end"
  expect "{Refused.no_capacity("")}"
    == "there's no capacity, since only one block may come at the start"
}

test "a Receiver lets go of the symbols that it has read" {
  code = dna(8)
  var sender = Sender(code), receiver = Receiver(code)
  for _ in 0..300 {
    for chunk in sender.encode("a message").chunks(7) {
      receiver.push(chunk)
      _ = receiver.next()
      expect receiver.buffer.size <= 2 * 8 + 7
    }
  }
}

test "a Receiver that has found damage keeps no symbols" {
  var receiver = Receiver(dna(8))
  receiver.push("ACGTxCGT")
  for _ in 0..300 {
    expect receiver.next() fails :unexpected_symbol(4)
    receiver.push("ACGTACGT")
  }

  expect receiver.buffer.size == 0
  expect receiver.finish() fails :unexpected_symbol(4)
}

test "a Receiver keeps none of what follows a length that's too large" {
  var receiver = Receiver(Code(every_byte(), [], 4), 1_000)
  receiver.push([0x7f, 0xff, 0xff, 0xff])  // This declares 2^28 - 1 bytes.
  for _ in 0..300 {
    expect receiver.next() fails :too_large(0)
    receiver.push("more data")
  }

  expect receiver.buffer.size == 0 and receiver.progress.offset == 0
  expect receiver.finish() fails :too_large(0)
}

fn expect_capacity_of_model(model: Model, length: Int) {
  counts = model.endings().map(ending => model.blocks_after(ending, length).size)
  fewest = counts.min() else panic("the empty stream is always listed")
  if fewest == 0 {
    expect Code(model.alphabet, model.forbidden, length) fails :only_dead_ends
  } else if fewest == 1 {
    expect Code(model.alphabet, model.forbidden, length) fails :no_capacity(_)
  } else {
    report = Code(model.alphabet, model.forbidden, length).report()
    expect report.fewest_blocks == Nat.from_u64(u64(fewest))
    expect 1 << report.bits_per_block <= fewest < 2 << report.bits_per_block
    expect model.blocks_after(report.fewest_after, length).size == fewest
  }
}

test "the capacity is the model's" (words: Words, length: ShortBlock) {
  expect_capacity_of_model(Model { alphabet: "abc", forbidden: spell_all(words) }, length)
}

// Generated constraints seldom have dead ends, and many of these do.
test "the capacity is the model's for every set of three-bit sequences" {
  for set in 0..256 {
    chosen = [0, 1, 2, 3, 4, 5, 6, 7].filter(bits => (set >> bits) & 1 == 1)
    forbidden = chosen.map(bits => bits.to_radix(2, 3).into_bytes())
    expect_capacity_of_model(Model { alphabet: "01", forbidden }, 4)
  }
}
