// Turns data into blocks and back. Each block starts from the state that the last one ended in,
// which is what keeps a forbidden sequence from forming across them.
part of avoid

// Why symbols were refused. An offset counts symbols from the start.
pub type Damaged =
  | unexpected_symbol(Size)  // It's foreign, completes a forbidden sequence or leads to a dead end.
  | unused_block(Size)  // The block is allowed, but its number has more bits than a block carries.
  | bad_size(Size)
  | bad_padding(Size)
  | truncated
  | trailing_symbols(Size)
  | too_large(Size)  // The block completes a size that's over a Receiver's `max_message_size`.

Damaged is Shown {
  fn text(self) -> Text {
    match self {
      :unexpected_symbol(offset) => "the symbol at offset {offset} isn't allowed there"
      :unused_block(offset) => "the block at offset {offset} isn't one that this code uses"
      :bad_size(offset) => "the block at offset {offset} has a malformed size"
      :bad_padding(offset) => "the block at offset {offset} isn't padded with zeros"
      :truncated => "the symbols end before the message does"
      :trailing_symbols(offset) => "there's more after the message, at offset {offset}"
      :too_large(offset) =>
        "the block at offset {offset} declares a message that's too large for max_message_size"
    }
  }
}

// Returns whole blocks that hold the data and its length.
pub fn Code.encode(self, data: [u8]) -> List<u8> {
  claim @is_clean(result) by { walk_is_clean(self, result) }
  claim @encodes(result, data)
  claim never panics
  claim terminates

  var state: Size = machine.start
  @write_message(edit state, proof_only([]), data)
}

// Returns the data that these symbols encode. There's no checksum, so damage that turns one message
// into another isn't noticed. A Sender's messages need a Receiver, and may give wrong data here.
pub fn Code.decode(self, symbols: [u8]) -> List<u8> fails Damaged {
  claim every data: List<u8> {
    if @encodes(symbols, data) { succeeds and result == data }
  }

  // Whatever else it's given is refused.
  claim if succeeds { @encodes(symbols, result) }
  claim never panics
  claim terminates

  var progress = Progress {}
  proof fresh_is_reading(self, progress)
  data = @read_message(edit progress, symbols, none) else fail :truncated
  if progress.offset < symbols.size { fail :trailing_symbols(progress.offset) }
  data
}

// `sent` is all that came before the message, and has led to `state`.
fn Code.write_message(self, edit state: Size, sent: ProofOnly<List<u8>>, data: [u8]) -> List<u8> {
  proved require @blocks.is_at(@rules(), sent, state)
  claim result == @message(sent, data)
  claim @blocks.machine.state_after(old state, result) == Int(state)
  claim state < @blocks.machine.state_count()

  framed = frame.of(data)
  var symbols = List<u8>(), number = List<u64>()
  for first_bit in 0..8 * framed.size by @bits_per_block {
    // What's written and what's left to write make up the message.
    invariant symbols + @blocks_from(sent + symbols, framed, first_bit) == @message(sent, data)

    spec before = symbols
    state = @write_bits(state, framed, first_bit, sent, edit symbols, edit number)
    proof machine.walks_join(@blocks.machine, old state, before, symbols[before.size..])
  }

  symbols
}

// How far decoding has got. `offset` is how many symbols have been read.
data Progress {
  state: Size = machine.start,
  offset: Size = 0,
  assembly: frame.Assembly = frame.Assembly(),

  // Those symbols are some finished messages, and then the beginning of the next.
  finished: ProofOnly<List<u8>> = proof_only([]),
  begun: ProofOnly<List<u8>> = proof_only([]),
}

// Reads on until a message is complete, or returns none when less than a block is left.
fn Code.read_message(
  self,
  edit progress: Progress,
  unread: [u8],
  max_size: MessageSize?,
) -> List<u8>? fails Damaged {
  proved require @is_reading(progress)
  claim if succeeds {
    @is_reading(progress)
      and 0 <= progress.offset - old progress.offset <= unread.size
      and @has_read(old progress, unread[..progress.offset - old progress.offset], progress, result)
      and (result is not none
        or unread.size - (progress.offset - old progress.offset) < @blocks.length)
  }

  claim old progress.offset <= progress.offset <= old progress.offset + unread.size
  claim if succeeds and result is some(data) { is_within(data.size, max_size) }
  claim if (old progress).assembly.is_bounded_by(max_size, 0) {
    progress.assembly.is_bounded_by(max_size, if succeeds { 0 } else { @bits_per_block })
  }

  // Symbols that agree with a message are only refused for its size, and otherwise give its data
  // once they're all there.
  claim every data: List<u8> {
    if starts_like(old progress.begun + unread, @message(old progress.finished, data)) {
      if succeeds {
        if old progress.begun.size + unread.size < @message(old progress.finished, data).size {
          result is none
        } else {
          result == some(data)
        }
      } else {
        fails :too_large(_) and not is_within(data.size, max_size)
      }
    }
  }

  var number = List<u64>(), rest = unread
  while rest.size >= @blocks.length {
    invariant progress.offset + rest.size == old progress.offset + unread.size
    invariant rest.size <= unread.size and rest == unread[unread.size - rest.size..]
    invariant @is_reading(progress) and progress.finished == old progress.finished
    invariant progress.begun == old progress.begun + unread[..unread.size - rest.size]

    prove every data: List<u8> {
      if starts_like(old progress.begun + unread, @message(progress.finished, data)) {
        starts_like(progress.begun + rest[..@blocks.length], @message(progress.finished, data))
      }
    }

    data = @read_block(edit progress, rest[..@blocks.length], max_size, edit number)
    rest = rest[@blocks.length..]
    if data is not none { return data }
  }

  prove every data: List<u8> {
    if starts_like(old progress.begun + unread, @message(progress.finished, data)) {
      old progress.begun.size + unread.size < @message(progress.finished, data).size
    }
  } by {
    next_block(self, progress, data)
  }

  none
}

// Returns the data if this block completes a message. `number` is only passed to reuse its memory.
inline fn Code.read_block(
  self,
  edit progress: Progress,
  block: [u8],
  max_size: MessageSize?,
  edit number: List<u64>,
) -> List<u8>? fails Damaged {
  proved require @is_reading(progress) and block.size == @blocks.length
  claim progress.offset == old progress.offset + if succeeds { block.size } else { 0 }
  claim if succeeds and result is some(data) { is_within(data.size, max_size) }
  claim if (old progress).assembly.is_bounded_by(max_size, 0) {
    progress.assembly.is_bounded_by(max_size, if succeeds { 0 } else { @bits_per_block })
  }

  claim if succeeds {
    @is_reading(progress) and @has_read(old progress, block, progress, result)
  }

  claim every data: List<u8> {
    if starts_like(old progress.begun + block, @message(old progress.finished, data)) {
      if succeeds {
        if result is some(found) { found == data }
      } else {
        fails :too_large(_) and not is_within(data.size, max_size)
      }
    }
  }

  prove every data: List<u8> {
    if starts_like(progress.begun + block, @message(progress.finished, data)) {
      @is_next_block(progress, block, data)
    }
  } by {
    block_continues(self, progress, block, data)
  }

  offset = progress.offset
  progress.state = @read_bits(progress.state, block, offset, edit number)
  data = progress.assembly.add(number, @bits_per_block, max_size) catch problem {
    match problem {
      :bad_size => fail :bad_size(offset)
      :too_large => fail :too_large(offset)
      :bad_padding => fail :bad_padding(offset)
    }
  }

  progress.offset += block.size
  progress.begun = proof_only(progress.begun + block)
  if data is some(complete) {
    progress.finished = proof_only(progress.finished + progress.begun)
    progress.begun = proof_only([])
    proof message_ends(self, old progress, block, progress, complete)
  } else {
    proof message_goes_on(self, old progress, block, progress)
  }

  data
}
