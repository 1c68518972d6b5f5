// Laws that involve both directions. This file has no "pub module" line, so the package's users
// can't import it.
import ./avoid { Code, Collector, Damaged, MessageSize, PacketSettings, Receiver, Sender }

// Data comes back exactly, with its length.
pub fn decoding_undoes_encoding(code: Code, data: [u8]) -> Bool {
  claim succeeds and result

  code.decode(code.encode(data)) == data
}

// What decodes is just what the encoder writes for that data.
pub fn encoding_undoes_decoding(code: Code, symbols: [u8]) -> Bool {
  claim result

  data = code.decode(symbols) catch _ { return true }
  code.encode(data) == symbols
}

// A Receiver gives back a Sender's messages, however its pushes and reads take turns.
pub fn receiving_undoes_sending(code: Code, messages: [List<u8>], steps: [Step]) -> Bool {
  claim succeeds and result

  receive(code, send(code, messages), steps) == messages
}

// What a Receiver accepts is just what a Sender writes for those messages.
pub fn sending_undoes_receiving(code: Code, symbols: [u8], steps: [Step]) -> Bool {
  claim result

  messages = receive(code, symbols, steps) catch _ { return true }
  send(code, messages) == symbols
}

// A Receiver with a largest size accepts the same streams as one without, with the same messages,
// except that it refuses those with a longer message as too large.
pub fn a_size_only_refuses_longer_messages(
  code: Code,
  max_size: MessageSize,
  symbols: [u8],
  steps: [Step],
) -> Bool {
  claim result

  messages = receive(code, symbols, steps) catch _ {
    _ = receive(code, symbols, steps, max_size) catch _ { return true }
    return false
  }

  all_fit = messages.all(data => data.size <= max_size)
  limited = receive(code, symbols, steps, max_size) catch damage {
    return damage is :too_large(_) and not all_fit
  }

  all_fit and limited == messages
}

fn send(code: Code, messages: [List<u8>]) -> List<u8> {
  claim result == code.stream_of(messages)

  // All that a Sender returns is clean, when it's joined together.
  claim messages.is_empty() or code.is_clean(result)

  var sender = Sender(code), symbols = List<u8>()
  for at, message in messages {
    invariant sender.messages == messages[..at] and sender.sent == symbols

    symbols.append(sender.encode(message))
  }

  symbols
}

// A push of this many symbols, or a call of `next`.
pub type Step = push(Size) | next

// Takes the steps, pushes whatever is left, and closes the channel.
fn receive(
  code: Code,
  symbols: [u8],
  steps: [Step],
  max_size: MessageSize? = none,
) -> List<List<u8>> fails Damaged {
  claim if succeeds { code.stream_of(result) == symbols }
  claim every sent: List<List<u8>> {
    if code.stream_of(sent) == symbols {
      if max_size is some(largest) and any data in sent { data.size > largest } {
        fails :too_large(_)
      } else {
        succeeds and result == sent
      }
    }
  }

  var receiver = Receiver(code, max_size), pushed = 0, messages = List<List<u8>>()
  for step in steps {
    invariant identical(receiver.code, code) and receiver.delivered == messages
    invariant 0 <= pushed <= symbols.size and receiver.received == symbols[..pushed]
    invariant every sent: List<List<u8>> {
      if code.stream_of(sent) == symbols {
        messages.is_prefix_of(sent) and messages + sent[messages.size..] == sent
      }
    }

    match step {
      :push(size) => {
        chunk = symbols[pushed..].first_items(size)
        receiver.push(chunk)
        pushed += chunk.size
      }
      :next => if receiver.next() is some(message) { messages.push(message) }
    }
  }

  receiver.push(symbols[pushed..])
  messages + receiver.finish()
}

// The packet with this number, or any symbols that the Collector refuses.
pub type Arrival = packet(Size) | refused(List<u8>)

// Data that's not too large comes back exactly, just when no group lacks more packets than it has
// spares, whatever their order, and whatever repeats and refused packets come between.
pub fn collecting_undoes_splitting(
  settings: PacketSettings,
  data: List<u8>,
  max_size: MessageSize?,
  arrivals: [Arrival],
) -> ProofOnly<Bool> {
  claim succeeds and result

  if data.size > (max_size else data.size) { return proof_only(true) }
  packets = settings.split(data) catch _ { return proof_only(true) }

  var collector = Collector(settings, max_size)
  for at, arrival in arrivals {
    invariant collector.is_collecting(data) and holds_just(collector, packets.size, arrivals[..at])

    match arrival {
      :packet(number) => if number < packets.size { _ = collector.add(packets[number]) }
      :refused(symbols) => {
        _ = collector.add(symbols) catch _ { continue }
        return proof_only(true)
      }
    }
  }

  found = collector.data()
  proof_only(
    holds_just(collector, packets.size, arrivals)
      and if collector.lacks_few(data.size) { found == some(data) } else { found is none }
  )
}

spec fn holds_just(collector: Collector, packet_count: Size, arrivals: [Arrival]) -> Bool {
  every number in 0..packet_count { collector.holds(number) == arrivals.has(:packet(number)) }
}
