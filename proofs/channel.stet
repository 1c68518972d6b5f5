// Ties what a Receiver does with one message to a whole channel's symbols.
part of avoid

// Whether these symbols can't have come from a Sender that began with these messages, or else go on
// into a message that the damage rightly calls too large.
spec fn Code.may_refuse(
  self,
  delivered: [List<u8>],
  received: [u8],
  max_size: Int?,
  damage: Damaged,
) -> Bool {
  every data: List<u8> {
    if starts_like(received, @stream_of(delivered + [data])) {
      received.size > @stream_of(delivered).size
        and damage is :too_large(_)
        and not is_within(data.size, max_size)
    }
  }
}

proof fn more_messages_add_symbols(code: Code, first: [List<u8>], more: [List<u8>]) {
  claim code.stream_of(first).is_prefix_of(code.stream_of(first + more))

  if not more.is_empty() {
    more_messages_add_symbols(code, first, more[..more.size - 1])
  }
}

// Symbols that begin a Sender's agree with its next message, or have none to spare if there's none.
proof fn what_may_come(code: Code, delivered: [List<u8>], received: [u8]) {
  claim every coming: List<List<u8>> {
    if received.is_prefix_of(code.stream_of(delivered + coming)) {
      starts_like(received, code.stream_of(delivered + [coming.first() else []]))
        and (coming.size > 0 or received.size <= code.stream_of(delivered).size)
    }
  } by {
    if coming.size > 0 { next_message_has_come(code, delivered, coming) }
  }
}

proof fn next_message_has_come(code: Code, delivered: [List<u8>], coming: [List<u8>]) {
  require coming.size > 0
  claim code.stream_of(delivered + [coming[0]]).is_prefix_of(code.stream_of(delivered + coming))

  more_messages_add_symbols(code, delivered + [coming[0]], coming[1..])
}

proof fn unread_symbols_fit(
  code: Code,
  delivered: [List<u8>],
  received: [u8],
  begun: [u8],
  unread: [u8],
) {
  spec finished = code.stream_of(delivered)

  require received == finished + begun + unread

  claim every data: List<u8> {
    code.stream_of(delivered + [data]) == finished + code.message(finished, data)
      and starts_like(received, code.stream_of(delivered + [data]))
        == starts_like(begun + unread, code.message(finished, data))
  }
}
