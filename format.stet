// The format in README.md, for claims. It depends only on the rules, the block length and the bits
// per block, and not on the machine or its counts.
part of avoid

// The symbols of these messages, when they're sent in turn on one channel.
pub spec fn Code.stream_of(self, messages: [List<u8>]) -> [u8] {
  last = messages.last() else return []
  before = @stream_of(messages[..messages.size - 1])
  before + @message(before, last)
}

// Whether these symbols are the message for this data, on a channel that has carried nothing yet.
pub spec fn Code.encodes(self, symbols: [u8], data: [u8]) -> Bool { symbols == @message([], data) }

// The symbols for some data, after those that came before it.
pub spec fn Code.message(self, before: [u8], data: [u8]) -> [u8] {
  claim result.size > 0

  @blocks_from(before, frame.framed(data), 0)
}

// The blocks that carry a frame from this bit on.
spec fn Code.blocks_from(self, before: [u8], framed: [u8], first_bit: Int) -> [u8] {
  decreases 8 * framed.size - first_bit

  if first_bit >= 8 * framed.size { return [] }
  block = @block_at(before, framed, first_bit)
  block + @blocks_from(before + block, framed, first_bit + @bits_per_block)
}

spec fn Code.block_at(self, before: [u8], framed: [u8], first_bit: Int) -> [u8] {
  @rules().block(before, @block_length(), low_bits.number_at(framed, first_bit, @bits_per_block))
}

// A prefix, and then the first blocks that carry some bytes.
spec fn Code.first_blocks(self, prefix: [u8], bytes: [u8], count: Int) -> [u8] {
  claim result.size == prefix.size + max(count, 0) * @block_length() and prefix.is_prefix_of(result)
  decreases count

  if count <= 0 { return prefix }
  before = @first_blocks(prefix, bytes, count - 1)
  before + @block_at(before, bytes, (count - 1) * @bits_per_block)
}

// Whether these symbols are the packet with these contents.
spec fn PacketSettings.carries(self, packet: [u8], contents: Contents) -> Bool {
  bytes = seal.closed(contents, @key, @odd_bits())
  head = @code.first_blocks(@prefix, bytes, @blocks_per_packet)
  packet == head + @code.rules().bridge(head, @bridge_length(), @suffix) + @suffix
}

spec fn PacketSettings.lot_of(self, data: [u8]) -> Lot { Lot { data, layout: @layout, key: @key } }

spec fn PacketSettings.has_contents(self, data: [u8], contents: Contents) -> Bool {
  span = @layout.group_size + @layout.spares
  member = Member {
    place: u8(contents.number % span),
    last_size: contents.last_size,
    piece: contents.piece,
  }

  @lot_of(data).has_member(contents.number / span, member)
}

// Whether these symbols are the packet with this number, of this data.
pub spec fn PacketSettings.is_packet(self, packet: [u8], data: [u8], number: Int) -> Bool {
  opaque

  any contents: Contents {
    contents.number == number and @carries(packet, contents) and @has_contents(data, contents)
  }
}
