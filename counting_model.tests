// The model again, for blocks that are too many to list. It counts them by each stream's ending,
// and follows the format in README.md one bit at a time. It calls none of the package's code.
import big { Nat }
import ./model { Model }

// A symbol that may come next, and the stream's ending after it.
data Way { symbol: u8, ending: List<u8> }

pub type CountingModel {
  model: Model,
  length: Int,
  ways: Map<List<u8>, List<Way>>,

  // counts[n][ending] is how many allowed runs of n symbols may follow that ending.
  counts: List<Map<List<u8>, Nat>>,
}

pub fn CountingModel.new(model: Model, length: Int) -> CountingModel {
  endings = model.endings()
  ways = Map.of(endings, ending => (ending, ways_after(model, ending)))
  var counts = List.filled(1, Map.of(endings, ending => (ending, Nat.from_u64(1))))
  for shorter in 0..length {
    counts.push(Map.of(endings, ending => (ending, count_runs(ways[ending], counts[shorter]))))
  }

  CountingModel { model, length, ways, counts }
}

fn ways_after(model: Model, stream: [u8]) -> List<Way> {
  model.blocks_after(stream, 1)
    .map(next => Way { symbol: next[0], ending: model.ending(stream + next) })
}

fn count_runs(ways: [Way], onward: Map<List<u8>, Nat>) -> Nat {
  var total = Nat.zero()
  for way in ways { total = total.add(onward[way.ending]) }
  total
}

// How many blocks may follow an allowed stream.
pub fn CountingModel.count_after(self, stream: [u8]) -> Nat {
  @counts[@length][@model.ending(stream)]
}

pub fn CountingModel.fewest_blocks(self) -> Nat {
  var fewest = @count_after("")
  for _, count in @counts[@length] {
    if count.compare(fewest) < 0 { fewest = count }
  }

  fewest
}

pub fn CountingModel.capacity(self) -> Int { max(@fewest_blocks().bit_length() - 1, 0) }

// Returns the block with this number, of those that may follow a stream.
pub fn CountingModel.block(self, before: [u8], number: Nat) -> List<u8> {
  var block = List<u8>(), ending = @model.ending(before), rest = number
  for left in reverse 0..@length {
    for way in @ways[ending] {
      if rest.checked_sub(@counts[left][way.ending]) is some(smaller) {
        rest = smaller
      } else {
        block.push(way.symbol)
        ending = way.ending
        break
      }
    }
  }

  block
}

// How many of the blocks that may follow a stream come before this one, which has to be among them.
pub fn CountingModel.number_of(self, before: [u8], block: [u8]) -> Nat {
  var number = Nat.zero()
  for at, symbol in block {
    lower = @ways[@model.ending(before + block[..at])].filter(way => way.symbol < symbol)
    number = number.add(count_runs(lower, @counts[@length - at - 1]))
  }

  number
}

// Whether this symbol may follow an allowed stream.
pub fn CountingModel.allows(self, before: [u8], symbol: u8) -> Bool {
  @ways[@model.ending(before)].any(way => way.symbol == symbol)
}

// Returns the blocks that carry these bytes after a stream, whether or not they're a valid message.
pub fn CountingModel.carry(self, before: [u8], bytes: [u8]) -> List<u8> {
  bits = bytes.flat_map(byte => List.filled_by(8, at => Int(byte >> at) % 2))
  var stream = copy before
  for chunk in bits.chunks(@capacity()) {
    var number = Nat.zero()
    for bit in reverse chunk { number = number.shl(1).add(Nat.from_u64(u64(bit))) }
    stream.append(@block(stream, number))
  }

  copy stream[before.size..]
}

pub fn CountingModel.encode(self, before: [u8], data: [u8]) -> List<u8> {
  @carry(before, varint(data.size) + data)
}

fn varint(size: Int) -> List<u8> {
  var bytes = List<u8>(), rest = size
  while rest >= 128 {
    bytes.push(u8(128 + rest % 128))
    rest /= 128
  }

  bytes + [u8(rest)]
}
