// Several messages on one channel. `Code.encode` starts afresh each time, so two of its results
// that are sent back to back could form a forbidden sequence where they meet.
part of avoid

// Encodes each message to follow all those before it.
pub type Sender {
  pub readonly code: Code,
  state: Size,

  // All the data that it has been given, and all the symbols that it has returned.
  pub readonly messages: ProofOnly<List<List<u8>>>,
  pub readonly sent: ProofOnly<List<u8>>,
}
  claim @sent == @code.stream_of(@messages)
  claim @code.blocks.machine.state_after(machine.start, @sent) == Int(@state)
  claim @state < @code.blocks.machine.state_count()

pub fn Sender.new(take code: Code) -> Sender {
  claim result.messages == [] and result.sent == [] and identical(result.code, code)

  Sender { code, state: machine.start, messages: proof_only([]), sent: proof_only([]) }
}

// Returns the next symbols for the channel.
pub fn Sender.encode(edit self, data: [u8]) -> List<u8> {
  claim @messages == old @messages + [data]
  claim @sent == old @sent + result and identical(@code, old @code)
  claim @code.is_clean(@sent) by { walk_is_clean(@code, @sent) }
  claim never panics

  symbols = @code.write_message(edit @state, @sent, data)
  proof machine.walks_join(@code.blocks.machine, machine.start, @sent, symbols)
  @messages = proof_only(@messages + [data])
  @sent = proof_only(@sent + symbols)
  symbols
}

// Decodes a Sender's messages from symbols that arrive in pieces of any size.
pub type Receiver {
  code: Code,
  progress: Progress = Progress {},

  // The symbols from `buffer_offset` on. Those before `progress.offset` have been read.
  buffer: List<u8> = [],
  buffer_offset: Size = 0,

  damage: Damaged? = none,
}
  claim @damage is not none or @code.is_reading(@progress)

pub fn Receiver.new(take code: Code) -> Receiver {
  proof fresh_is_reading(code, Progress {})
  Receiver { code }
}

pub fn Receiver.push(edit self, symbols: [u8]) {
  // Waiting until half has been read keeps the time linear, however pushes and reads take turns.
  done = @progress.offset - @buffer_offset
  if 2 * done >= @buffer.size {
    @buffer.remove_range(0, done)
    @buffer_offset += done
  }

  @buffer.extend(symbols)
}

// Returns the next message, or none if more symbols are needed. After damage there's no telling
// where a message begins, so once it has failed, it always fails.
pub fn Receiver.next(edit self) -> List<u8>? fails Damaged {
  if @damage is some(damage) { fail damage }
  unread = @buffer[@progress.offset - @buffer_offset..]
  @code.read_message(edit @progress, unread) catch damage {
    @damage = damage
    fail damage
  }
}

// Call this when the channel has closed. It returns the messages that `next` hasn't yet, and fails
// if the symbols end inside one.
pub fn Receiver.finish(take self) -> List<List<u8>> fails Damaged {
  var messages = List<List<u8>>()
  while @next() is some(message) { messages.push(message) }

  has_unread = @progress.offset < @buffer_offset + @buffer.size
  if has_unread or not @progress.assembly.is_empty() { fail :truncated }
  messages
}
