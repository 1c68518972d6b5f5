// The capacity, the report and the encoding against the counting model, on scattered alphabets and
// long blocks.
import avoid { Code, Sender }
import random
import ../counting_model { CountingModel }
import ../model { Model }
import ../samples { Constraints, ShortBlock, ShortData, Words, spell_all }

type Length = Int where 1 <= it <= 120
type DataSize = Int where 0 <= it <= 300
type DataSizes = List<DataSize> where 1 <= it.size <= 3

test "the counting model agrees with the one that lists blocks" (
  words: Words,
  length: ShortBlock,
  data: ShortData,
) {
  listing = Model { alphabet: "abc", forbidden: spell_all(words) }
  counting = CountingModel(listing, length)
  expect counting.capacity() == listing.capacity(length)
  if counting.capacity() > 0 {
    expect counting.encode("", data) == listing.encode("", data, length)
  }
}

test "the capacity and the refusals are the model's" (constraints: Constraints, length: Length) {
  model = constraints.model()
  counting = CountingModel(model, length)
  fewest = counting.fewest_blocks()
  report = Code(model.alphabet, model.forbidden, length).report() catch refusal {
    if refusal is :no_capacity(stream) {
      expect fewest.to_u64() == 1 and counting.count_after(stream) == fewest
    } else {
      expect refusal is :only_dead_ends and fewest.is_zero()
    }

    return
  }

  expect report.block_length == length and report.bits_per_block == counting.capacity()
  expect report.fewest_blocks == fewest and counting.count_after(report.fewest_after) == fewest

  // An ending that's this short is the whole of a stream.
  shorter = model.endings().filter(stream => stream.size < report.fewest_after.size)
  expect shorter.all(stream => counting.count_after(stream) != fewest)
}

test "there's a state for each allowed beginning of a sequence" (constraints: Constraints) {
  model = constraints.model()
  if CountingModel(model, 8).capacity() == 0 { return }
  var beginnings: List<List<u8>> = [[]]
  for sequence in model.forbidden {
    for size in 1..sequence.size { _ = beginnings.push_unique(sequence[..size]) }
  }

  expect Code(model.alphabet, model.forbidden, 8).report().states
    == beginnings.count(beginning => model.is_allowed(beginning))
}

test "messages are the model's" (
  constraints: Constraints,
  length: Length,
  sizes: DataSizes,
  seed: u64,
) {
  model = constraints.model()
  counting = CountingModel(model, length)
  if counting.capacity() == 0 { return }

  // Neither the order of the sequences nor a repeat of one changes the encoding.
  code = Code(model.alphabet, model.forbidden.reversed() + model.forbidden, length)
  var sender = Sender(code), stream = List<u8>(), rng = random.new(seed)
  for size in sizes {
    data = List.filled_by(size, _ => u8(rng.below(256)))
    expect code.encode(data) == counting.encode("", data)
    symbols = sender.encode(data)
    expect symbols == counting.encode(stream, data)
    stream.append(symbols)
  }
}
