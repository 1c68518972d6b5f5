// What an alphabet and its forbidden sequences allow, in terms of the streams themselves. Claims
// hold the machine and its counts to this, so it uses none of the package's code.

pub spec data Rules { alphabet: List<u8>, forbidden: List<List<u8>> }

// Unlike a List, this has no limit on its size.
pub spec data Stream { symbols: List<u8> }

pub spec fn Rules.is_clean(self, stream: [u8]) -> Bool {
  (every sequence in @forbidden { not stream.contains(sequence) })
    and every symbol in stream { @alphabet.has(symbol) }
}

// Whether a stream is clean, and can stay so for this many more symbols.
pub spec fn Rules.can_go_on(self, stream: [u8], count: Int) -> Bool {
  decreases count

  @is_clean(stream) and (count <= 0 or any symbol: u8 { @can_go_on(stream + [symbol], count - 1) })
}

// Whether a stream is clean, and doesn't lead to a dead end.
pub spec fn Rules.allows(self, stream: [u8]) -> Bool {
  every count: Size { @can_go_on(stream, count) }
}

// How many blocks of this length may follow a stream.
pub spec fn Rules.count_blocks(self, stream: [u8], length: Int) -> Int {
  decreases (length, 257)

  if length <= 0 { Int(@allows(stream)) } else { @count_blocks_below(stream, length, 256) }
}

// How many of those begin with a symbol that's below `limit`.
pub spec fn Rules.count_blocks_below(self, stream: [u8], length: Int, limit: Int) -> Int {
  decreases (length, limit)

  if length <= 0 or limit <= 0 or limit > 256 { return 0 }
  @count_blocks_below(stream, length, limit - 1)
    + @count_blocks(stream + [u8(limit - 1)], length - 1)
}

// Whether at least this many blocks may follow every stream that's allowed.
pub spec fn Rules.always_has(self, count: Int, length: Int) -> Bool {
  every stream: Stream {
    if @allows(stream.symbols) { count <= @count_blocks(stream.symbols, length) }
  }
}

// The block with this number, counting from 0 in dictionary order, of those that may follow a
// stream.
pub spec fn Rules.block(self, stream: [u8], length: Int, number: Int) -> [u8] {
  claim result.size == max(length, 0)
  decreases length

  if length <= 0 { return [] }
  symbol = @first_symbol(stream, length, number, 255)
  rest = number - @count_blocks_below(stream, length, symbol)
  [symbol] + @block(stream + [symbol], length - 1, rest)
}

// The highest symbol, up to `limit`, that has no more than `number` blocks before it.
pub spec fn Rules.first_symbol(self, stream: [u8], length: Int, number: Int, limit: u8) -> u8 {
  decreases limit

  if limit == 0 or @count_blocks_below(stream, length, limit) <= number { return limit }
  @first_symbol(stream, length, number, limit - 1)
}

// Whether this many symbols can go between a stream and a suffix, and leave all of it clean.
pub spec fn Rules.has_bridge(self, stream: [u8], length: Int, suffix: [u8]) -> Bool {
  decreases length

  if length <= 0 { return @is_clean(stream + suffix) }
  any symbol: u8 { @has_bridge(stream + [symbol], length - 1, suffix) }
}

// The first such symbols, in dictionary order.
pub spec fn Rules.bridge(self, stream: [u8], length: Int, suffix: [u8]) -> [u8] {
  claim result.size == max(length, 0)
  decreases length

  if length <= 0 { return [] }
  symbol = @bridge_symbol(stream, length, suffix, 0)
  [symbol] + @bridge(stream + [symbol], length - 1, suffix)
}

// The lowest symbol, from `lowest` on, that a bridge can begin with.
pub spec fn Rules.bridge_symbol(self, stream: [u8], length: Int, suffix: [u8], lowest: u8) -> u8 {
  decreases 255 - lowest

  if lowest == 255 or @has_bridge(stream + [lowest], length - 1, suffix) { return lowest }
  @bridge_symbol(stream, length, suffix, lowest + 1)
}

// Whether a stream is allowed, and is the prefix and `gap` more symbols.
pub spec fn Rules.is_head(self, stream: [u8], prefix: [u8], gap: Int) -> Bool {
  prefix.is_prefix_of(stream) and stream.size == prefix.size + gap and @allows(stream)
}

// Whether every such stream has a bridge of this length.
pub spec fn Rules.always_bridges(self, prefix: [u8], gap: Int, length: Int, suffix: [u8]) -> Bool {
  every stream: Stream {
    if @is_head(stream.symbols, prefix, gap) { @has_bridge(stream.symbols, length, suffix) }
  }
}

// Whether it's the least such length.
pub spec fn Rules.is_bridge_length(
  self,
  prefix: [u8],
  gap: Int,
  length: Int,
  suffix: [u8],
) -> Bool {
  opaque

  @always_bridges(prefix, gap, length, suffix)
    and every shorter in 0..length { not @always_bridges(prefix, gap, shorter, suffix) }
}
