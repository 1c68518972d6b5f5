// Ties the machine's guarantees to a code's own constraints.
part of avoid

proof fn walk_is_clean(code: Code, stream: [u8]) {
  require code.blocks.machine.state_after(machine.start, stream) is not none
  claim code.is_clean(stream)

  machine.walk_keeps_to_alphabet(code.blocks.machine, stream, code.alphabet)
  prove every sequence in code.forbidden { not stream.contains(sequence) } by {
    machine.walk_has_no_sequence(code.blocks.machine, stream, sequence)
  }
}
