import ./model { Model }
import ./samples { ShortBlock, Words, spell_all }
import ./test/fixtures { every_byte }

fn built(alphabet: [u8], forbidden: [List<u8>], length: Size) -> Blocks {
  Blocks(Machine(alphabet, forbidden) else panic("there are only dead ends"), length)
}

// Returns the block with this number, and checks that it reads back to that number and state.
fn Blocks.round_trip(self, state: Size, number: Nat) -> List<u8> {
  var block = List<u8>(), digits = number.limbs
  next = @write(state, edit digits, edit block)
  expect @read(state, block, edit digits) == next
  expect Nat.from_limbs(digits) == number
  block
}

test "blocks are numbered in dictionary order" {
  blocks = built("10", ["11"], 3)
  expect List.filled_by(5, n => blocks.round_trip(machine.start, Nat.from_u64(u64(n))))
    == ["000", "001", "010", "100", "101"]
}

test "reading says where a symbol has no move" {
  blocks = built("bd", ["dd"], 3)
  var number = List<u64>()
  expect blocks.read(machine.start, "bdd", edit number) fails BadSymbol { at: 2 }
  expect blocks.read(machine.start, [each('a', 'c', 'e'), 'b', 'b'], edit number) fails BadSymbol {
    at: 0,
  }
}

test "every state numbers its blocks as the model lists them" (words: Words, length: ShortBlock) {
  model = Model { alphabet: "abc", forbidden: spell_all(words) }
  blocks = Blocks(Machine(model.alphabet, model.forbidden) else return, length)
  for state in 0..blocks.machine.state_count() {
    listed = model.blocks_after(blocks.machine.path_to(state), length)
    expect blocks.count(state) == Nat.from_u64(u64(listed.size))
    for n, block in listed {
      expect blocks.round_trip(state, Nat.from_u64(u64(n))) == block
    }
  }
}

test "with nothing forbidden, a block is its number's digits" (bytes: [u8; 20]) {
  expect built(every_byte(), [], 20).round_trip(machine.start, Nat.from_bytes(bytes)) == bytes
}

test "the first and last of very many blocks" {
  blocks = built("abc", ["aaa", "cc"], 150)
  last = blocks.count(machine.start).checked_sub(Nat.from_u64(1)) else panic("there are blocks")
  expect blocks.round_trip(machine.start, Nat.zero()) == "aab".repeat(50).bytes
  expect blocks.round_trip(machine.start, last) == "cb".repeat(75).bytes
}
