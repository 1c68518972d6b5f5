// A slow, plain version of the package, written from SPEC.md. It works on the streams themselves,
// and calls none of the package's code.

pub data Model { alphabet: List<u8>, forbidden: List<List<u8>> }

pub fn Model.is_clean(self, stream: [u8]) -> Bool {
  stream.all(symbol => @alphabet.has(symbol))
    and not @forbidden.any(sequence => stream.contains(sequence))
}

// Returns as much of a stream's end as can matter to what follows it.
pub fn Model.ending(self, stream: [u8]) -> List<u8> {
  longest = @forbidden.map(sequence => sequence.size).max() else 1
  copy stream.last_items(longest - 1)
}

// Whether a stream is clean, and can be made as long as we like.
pub fn Model.is_allowed(self, stream: [u8]) -> Bool {
  var trail = List<List<u8>>(), given_up = Set<List<u8>>()
  @is_clean(stream) and @goes_on(@ending(stream), edit trail, edit given_up)
}

// A stream that comes back to an ending that it had before can repeat that part forever.
fn Model.goes_on(
  self,
  ending: List<u8>,
  edit trail: List<List<u8>>,
  edit given_up: Set<List<u8>>,
) -> Bool {
  if trail.has(ending) { return true }
  if given_up.has(ending) { return false }
  trail.push(ending)
  for symbol in @alphabet {
    longer = ending + [symbol]
    if @is_clean(longer) and @goes_on(@ending(longer), edit trail, edit given_up) { return true }
  }

  _ = trail.pop()
  given_up.add(ending)
  false
}

// Lists the blocks that may follow a stream, in dictionary order.
pub fn Model.blocks_after(self, stream: [u8], length: Int) -> List<List<u8>> {
  var blocks: List<List<u8>> = [[]]
  for _ in 0..length {
    blocks = blocks.flat_map(block => @alphabet.map(symbol => block + [symbol]))
  }

  ending = @ending(stream)
  blocks.filter(block => @is_allowed(ending + block)).sorted()
}

// Lists the ending of every allowed stream, including the empty one.
pub fn Model.endings(self) -> List<List<u8>> {
  var endings: List<List<u8>> = [[]], done = 0
  while done < endings.size {
    for block in @blocks_after(endings[done], 1) {
      _ = endings.push_unique(@ending(endings[done] + block))
    }

    done += 1
  }

  endings
}

// The most bits that every state can carry in a block, or 0 if there's no capacity.
pub fn Model.capacity(self, length: Int) -> Int {
  counts = @endings().map(ending => @blocks_after(ending, length).size)
  var bits = 0
  while counts.all(count => count >= 2 << bits) { bits += 1 }
  bits
}

// Encodes data of fewer than 128 bytes to follow a stream, as README.md gives the format.
pub fn Model.encode(self, before: [u8], data: [u8], length: Int) -> List<u8> {
  require data.size < 128

  capacity = @capacity(length)
  bits = ([u8(data.size)] + data).flat_map(byte => List.filled_by(8, at => Int(byte >> at) % 2))
  var stream = copy before
  for chunk in bits.chunks(capacity) {
    var number = 0
    for bit in reverse chunk { number = 2 * number + bit }
    stream.append(@blocks_after(stream, length)[number])
  }

  copy stream[before.size..]
}

// The first symbols of this length, in dictionary order, that join a stream cleanly to a suffix.
pub fn Model.bridge(self, stream: [u8], length: Int, suffix: [u8]) -> List<u8>? {
  var bridges: List<List<u8>> = [[]]
  for _ in 0..length {
    longer = bridges.flat_map(bridge => @alphabet.sorted().map(symbol => bridge + [symbol]))

    // Of those that end alike, only the first can matter.
    var endings = List<List<u8>>()
    bridges.clear()
    for bridge in longer {
      joined = stream + bridge
      if not @is_clean(joined) or endings.has(@ending(joined)) { continue }
      endings.push(@ending(joined))
      bridges.push(bridge)
    }
  }

  bridges.first_where(bridge => @is_clean(stream + bridge + suffix))
}

// The least length, up to a limit, at which each of these streams has a bridge.
pub fn Model.bridge_length(self, streams: [List<u8>], suffix: [u8], limit: Int) -> Int? {
  for length in 0..=limit {
    if streams.all(stream => @bridge(stream, length, suffix) is not none) { return length }
  }

  none
}
