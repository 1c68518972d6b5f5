// Several messages on one channel. `Code.encode` starts afresh each time, so two of its results
// that are sent back to back could form a forbidden sequence where they meet.
part of avoid

// Encodes each message to follow all those before it. The channel has to carry all that one Sender
// returns and nothing else, so don't send from a copy of it too.
pub type Sender {
  pub readonly code: Code,
  state: Size,

  // All the data that it has been given, and all the symbols that it has returned.
  pub readonly messages: ProofOnly<List<List<u8>>>,
  pub readonly sent: ProofOnly<List<u8>>,
}
  claim @sent == @code.stream_of(@messages)
  claim @code.blocks.machine.state_after(machine.start, @sent) == Int(@state)
  claim @state < @code.blocks.machine.state_count()

pub fn Sender.new(take code: Code) -> Sender {
  claim result.messages == [] and result.sent == [] and identical(result.code, code)
  claim never panics
  claim terminates

  Sender { code, state: machine.start, messages: proof_only([]), sent: proof_only([]) }
}

// Returns the next symbols for the channel.
pub fn Sender.encode(edit self, data: [u8]) -> List<u8> {
  claim @messages == old @messages + [data]
  claim @sent == old @sent + result and identical(@code, old @code)
  claim @code.is_clean(@sent) by { walk_is_clean(@code, @sent) }
  claim never panics
  claim terminates

  symbols = @code.write_message(edit @state, @sent, data)
  proof machine.walks_join(@code.blocks.machine, machine.start, @sent, symbols)
  @messages = proof_only(@messages + [data])
  @sent = proof_only(@sent + symbols)
  symbols
}

// Decodes a Sender's messages from symbols that arrive in chunks of any size.
pub type Receiver {
  pub readonly code: Code,
  pub readonly max_message_size: MessageSize?,
  progress: Progress = Progress {},

  // The symbols from `buffer_offset` on. Those before `progress.offset` have been read. Nothing can
  // be read after damage, so then it stays empty.
  buffer: List<u8> = [],
  buffer_offset: Size = 0,

  damage: Damaged? = none,

  // All the symbols that it has been given, and all the messages that it has returned.
  pub readonly received: ProofOnly<List<u8>> = proof_only([]),
  pub readonly delivered: ProofOnly<List<List<u8>>> = proof_only([]),
}
  // It only delivers messages whose symbols it was given, just as a Sender writes them.
  claim @code.stream_of(@delivered).is_prefix_of(@received)

  // None of them is over the largest size.
  claim if @max_message_size is some(largest) {
    every data in @delivered { data.size <= largest }
  }

  // Of an unfinished message, it keeps less than that size and ten bytes of length, besides the
  // block in which it found damage.
  claim if @max_message_size is some(largest) {
    @progress.assembly.bit_count()
      < 8 * (largest + 10) + if @damage is none { 0 } else { @code.bits_per_block }
  }

  claim if @damage is none {
    @buffer_offset <= @progress.offset <= @received.size <= max_stream_size
      and @buffer == @received[@buffer_offset..]
  } else {
    @buffer.is_empty()
  }

  claim if @damage is some(damage) {
    @code.may_refuse(@delivered, @received, @max_message_size, damage)
  } else {
    @code.is_reading(@progress)
      and @progress.finished == @code.stream_of(@delivered)
      and @progress.finished + @progress.begun == @received[..@progress.offset]
  }

// An offset has to fit in a Size. At 100 MB/s, that lasts for over 20 years.
const max_stream_size = Size.largest()

fn stream_is_too_long(received: ProofOnly<List<u8>>) -> never {
  // The limit is written out, so that lowering `max_stream_size` breaks the proof.
  proved require received.size > 1 << 56

  panic("a Receiver can't count more than 2^56 symbols")
}

// A message that declares more than `max_message_size` is damage. Without one, the Receiver waits
// for any length that's declared, and holds all the data that follows.
pub fn Receiver.new(take code: Code, max_message_size: MessageSize? = none) -> Receiver {
  claim result.received == [] and result.delivered == [] and identical(result.code, code)
  claim result.max_message_size == max_message_size
  claim never panics
  claim terminates

  Receiver { code, max_message_size }
}

// Whether this data is small enough to be delivered.
pub spec fn Receiver.allows(self, data: [u8]) -> Bool { is_within(data.size, @max_message_size) }

pub spec fn Receiver.allows_all(self, messages: [List<u8>]) -> Bool {
  every data in messages { @allows(data) }
}

// How many of the symbols that it has been given it may still read.
spec fn Receiver.waiting(self) -> Int {
  if @damage is none { @received.size - @progress.offset } else { 0 }
}

pub fn Receiver.push(edit self, symbols: [u8]) {
  claim @received == old @received + symbols
  claim @delivered == old @delivered and @damage == old @damage and identical(@code, old @code)
  claim @max_message_size == old @max_message_size
  claim never panics except [stream_is_too_long]
  claim terminates

  // Symbols that are of no more use never pile up.
  claim @buffer.size <= 2 * @waiting()

  @received = proof_only(@received + symbols)
  if @damage is not none { return }
  if @buffer_offset + @buffer.size + symbols.size > max_stream_size {
    stream_is_too_long(@received)
  }

  // Waiting until half has been read keeps the time linear, however pushes and reads take turns.
  done = @progress.offset - @buffer_offset
  if 2 * done >= @buffer.size {
    @buffer.remove_range(0, done)
    @buffer_offset += done
  }

  @buffer.extend(symbols)
}

// Returns the next message, or none if more symbols are needed. After damage there's no telling
// where a message begins, so once it has failed, it always fails.
pub fn Receiver.next(edit self) -> List<u8>? fails Damaged {
  claim @received == old @received and identical(@code, old @code)
  claim @max_message_size == old @max_message_size
  claim @delivered
    == if succeeds and result is some(data) { old @delivered + [data] } else { old @delivered }

  // A message is returned as soon as all its symbols have come, whatever follows them, unless it's
  // too large.
  claim every data: List<u8> {
    if @code.stream_of(old @delivered + [data]).is_prefix_of(@received) {
      if @allows(data) { succeeds and result == some(data) } else { fails :too_large(_) }
    }
  }

  // On any beginning of a Sender's symbols, it never returns the wrong message, and only fails if
  // the next one is too large.
  claim every coming: List<List<u8>> {
    if @received.is_prefix_of(@code.stream_of(old @delivered + coming)) {
      if succeeds {
        if result is some(data) { coming.size > 0 and data == coming[0] }
      } else {
        fails :too_large(_) and coming.size > 0 and not @allows(coming[0])
      }
    }
  }

  // Unless it has a message to return, it leaves less than a block waiting.
  claim (succeeds and result is not none) or @waiting() < @code.block_length()

  claim if fails damage { @damage == damage } else { @damage is none }
  claim if old @damage is some(damage) { fails damage }
  claim never panics
  claim terminates

  proof what_may_come(@code, @delivered, @received)
  if @damage is some(damage) { fail damage }
  unread = @buffer[@progress.offset - @buffer_offset..]
  proof unread_symbols_fit(@code, @delivered, @received, @progress.begun, unread)
  data = @code.read_message(edit @progress, unread, @max_message_size) catch damage {
    @damage = damage
    @buffer = []
    fail damage
  }

  if data is some(message) { @delivered = proof_only(@delivered + [message]) }
  data
}

// Call this when the channel has closed. It returns the messages that `next` hasn't yet, and fails
// if the symbols end inside one. A failure loses those messages, so read them with `next` first.
pub fn Receiver.finish(take self) -> List<List<u8>> fails Damaged {
  spec code = old @code

  // It succeeds on just the streams that a Sender can write, if no message is too large.
  claim if succeeds { code.stream_of(old @delivered + result) == old @received }
  claim every rest: List<List<u8>> {
    if code.stream_of(old @delivered + rest) == old @received {
      if (old self).allows_all(rest) { succeeds and result == rest } else { fails :too_large(_) }
    }
  }

  claim never panics
  claim terminates

  var messages = List<List<u8>>()
  while @next() is some(message) {
    invariant @delivered == old @delivered + messages
    invariant every rest: List<List<u8>> {
      if code.stream_of(old @delivered + rest) == @received {
        messages.is_prefix_of(rest) and @delivered + rest[messages.size..] == old @delivered + rest
      }
    }

    decreases @received.size - code.stream_of(@delivered).size

    messages.push(message)
  }

  prove every rest: List<List<u8>> {
    if code.stream_of(old @delivered + rest) == @received {
      rest == messages and @progress.finished == @received
    }
  } by {
    if messages.size < rest.size {
      next_message_has_come(code, @delivered, rest[messages.size..])
    }
  }

  has_unread = @progress.offset < @buffer_offset + @buffer.size
  if has_unread or not @progress.assembly.is_empty() { fail :truncated }
  messages
}
