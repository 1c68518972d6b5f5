import ./model { Model }
import ./samples { Words, spell_all }
import ./test/fixtures { every_byte }

fn Machine.symbols_after(self, stream: [u8]) -> List<u8> {
  var state = start
  for symbol in stream {
    move = @moves[state].first_where(move => move.first <= symbol <= move.last)
    state = move?.target else panic("the machine refuses an allowed stream")
  }

  @moves[state].flat_map(move => List.filled_by(move.width(), i => move.first + u8(i)))
}

fn built(alphabet: [u8], forbidden: [List<u8>]) -> Machine {
  Machine(alphabet, forbidden) else panic("there are only dead ends")
}

test "a symbol that would complete a forbidden sequence isn't offered" {
  machine = built("ba", ["aaa"])
  expect machine.symbols_after("a") == "ab" and machine.symbols_after("aa") == "b"
  expect List.filled_by(machine.state_count(), state => machine.path_to(state)) == ["", "a", "aa"]
}

test "a dead end is removed, with the states that only lead to it" {
  // Nothing can follow "abb", and only "b" can follow "ab".
  machine = built("abc", ["abba", "abbb", "abbc", "aba", "abc"])
  expect machine.symbols_after("a") == "ac"
  expect machine.state_count() == 2
}

test "there's no machine if every stream comes to an end" {
  expect Machine("ab", ["aa", "bb", "aba"]) is none
  expect Machine("", []) is none
}

test "neighboring symbols with one target share a move" {
  machine = built(every_byte(), ["+++"])
  expect machine.moves.map(moves => moves.size) == [3, 3, 2]
}

test "it offers just the symbols that the model allows" (words: Words) {
  model = Model { alphabet: "abc", forbidden: spell_all(words) }
  machine = Machine(model.alphabet, model.forbidden) else {
    expect not model.is_allowed("")
    return
  }

  expect model.is_allowed("")
  paths = List.filled_by(machine.state_count(), state => machine.path_to(state))
  for stream in model.endings() + paths {
    expect model.is_allowed(stream)
    expect machine.symbols_after(stream) == model.blocks_after(stream, 1).join([])
  }
}
