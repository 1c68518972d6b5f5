// The laws hold for every Code that there is, which would say little if none could be made.
test "the laws hold for a real code" (messages: List<List<u8>>, steps: List<Step>) {
  code = Code("abc", ["aaa", "cb"], 5)
  expect receiving_undoes_sending(code, messages, steps)
  expect sending_undoes_receiving(code, send(code, messages), steps)
  expect a_size_only_refuses_longer_messages(code, 8, send(code, messages), steps)
  for data in messages {
    expect decoding_undoes_encoding(code, data)
      and encoding_undoes_decoding(code, code.encode(data))
  }
}
