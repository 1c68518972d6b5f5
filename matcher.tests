import ./samples { Letter, Words, spell, spell_all }

// Returns the length of each beginning of the stream that ends with a forbidden sequence.
fn match_ends(forbidden: [List<u8>], stream: [u8]) -> List<Int> {
  matcher = Matcher(forbidden)
  var ends = List<Int>(), node = root
  for at, symbol in stream {
    node = matcher.step(node, symbol)
    if matcher.is_match(node) { ends.push(at + 1) }
  }

  ends
}

test "sequences are found where they overlap, nest or follow a false start" {
  expect match_ends(["aaa"], "aaaaabaaa") == [3, 4, 5, 9]
  expect match_ends(["abcd", "bc"], "abcd") == [3, 4]
  expect match_ends(["aab"], "aaab") == [4]
  expect match_ends([[0, 255]], [0, 7, 255, 0, 255]) == [5]
  expect match_ends([], "abc") == []
}

test "it agrees with comparing every ending" (words: Words, letters: List<Letter>) {
  forbidden = spell_all(words)
  stream = spell(letters)
  ends = List.filled_by(stream.size, at => at + 1)
  expect match_ends(forbidden, stream)
    == ends.filter(end => forbidden.any(sequence => stream[..end].ends_with(sequence)))
}
