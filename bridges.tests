import ./model { Model }
import ./samples { Constraints, ShortData, Word, Words, spell, spell_all }
import ./test/fixtures { dna_runs }

test "a bridge is the first that keeps the suffix from completing a sequence" {
  bridges = Bridges("TGCA", dna_runs, "", 3, "AG")
  expect bridges.length() == 1
  expect ["CCC", "CCA", "CAA", "AAA"].map(stream => bridges.after(stream)) == ["A", "A", "C", "C"]
}

test "a suffix that can follow anything needs no bridge" {
  expect Bridges("abc", [], "", 5, "abc").length() == 0
  expect Bridges("abc", ["aaa", "cb"], "", 5, "caa").after("bbbaa") == ""
}

test "a suffix that isn't clean has no bridge" {
  expect Bridges("ACGT", dna_runs, "", 3, each("N", "ACGn", "CAAAAC")) fails :unclean_suffix
}

test "a bridge and its suffix may run into a dead end" {
  // "z" can only follow "y", which can only follow "x", and nothing else can follow the three.
  after_x: List<List<u8>> = ["xa", "xb", "xx", "xz", "ya", "yb", "yx", "yy"]
  forbidden = after_x + ["ay", "by", "az", "bz", "za", "zb", "zx", "zy", "zz"]
  expect Bridges("abxyz", forbidden, "", 4, "z").after("abba") == "xy"
}

test "only the states that the streams can end in need a bridge" {
  // Letters and digits take turns.
  turns: List<List<u8>> = ["aa", "ab", "ba", "bb", "00", "01", "10", "11"]
  even = each(4, 1 << 47)
  expect Bridges("ab01", turns, "0", even, "a").length() == 0
  expect Bridges("ab01", turns, "0", even + 1, "a").length() == 1
  expect Bridges("ab01", turns, "", even, "a") fails :no_common_length
}

test "there's no bridge if a stream can go where the suffix never follows" {
  // No letter can come after a digit.
  one_way: List<List<u8>> = ["0a", "0b", "1a", "1b"]
  expect Bridges("ab01", one_way, each("", "a", "0"), 9, "a") fails :no_common_length
  expect Bridges("ab01", one_way, "a", 9, "0").length() == 0
}

fn expect_as_model(model: Model, prefix: [u8], gap: Size, suffix: [u8]) {
  // Settings refuse such a prefix before they look for bridges.
  if not model.is_allowed(prefix) { return }

  streams = model.blocks_after(prefix, gap).map(block => prefix + block)
  bridges = Bridges(model.alphabet, model.forbidden, prefix, gap, suffix) catch reason {
    expect (reason is :unclean_suffix) == not model.is_clean(suffix)
    if reason is :no_common_length { expect model.bridge_length(streams, suffix, 12) is none }
    return
  }

  expect model.bridge_length(streams, suffix, bridges.length()) == bridges.length()
  for stream in streams {
    expect model.bridge(stream, bridges.length(), suffix) == some(bridges.after(stream))
  }
}

type Gap = Int where 0 <= it <= 3

test "bridges are the model's, where sequences overlap" (
  words: Words,
  prefix: Word?,
  gap: Gap,
  suffix: Word,
) {
  model = Model { alphabet: "abc", forbidden: spell_all(words) }
  expect_as_model(model, prefix.map(word => spell(word)) else [], gap, spell(suffix))
}

test "bridges are the model's, where there are dead ends" (
  constraints: Constraints,
  prefix: ShortData,
  suffix: ShortData,
) {
  model = constraints.model()
  symbols = (prefix + suffix).map(byte => model.alphabet[byte % model.alphabet.size])
  expect_as_model(model, symbols[..prefix.size], 2, symbols[prefix.size..])
}

test "bridges are the model's, whichever pairs of three symbols are forbidden" {
  pairs = Model { alphabet: "abc", forbidden: [] }.blocks_after("", 2)
  for choice in 0..512 {
    var forbidden = List<List<u8>>()
    for at, pair in pairs {
      if (choice >> at) % 2 == 1 { forbidden.push(pair) }
    }

    for prefix in ["", "a", "b"] {
      expect_as_model(Model { alphabet: "abc", forbidden }, prefix, 3, "b")
    }
  }
}

test "the length suits every ring that a stream may be in" {
  // After "s", a stream goes round one of three rings, and "z" may only follow each one's last.
  allowed = ["sa", "sc", "sf", "ab", "ba", "cd", "de", "ec", "fg", "gh", "hi", "ij", "jf"]
  pairs = Model { alphabet: "abcdefghijsz", forbidden: [] }.blocks_after("", 2)
  forbidden =
    pairs.filter(pair => not (allowed[..] + ["bz", "ez", "jz"]).any(ok => ok.bytes == pair))
  expect Bridges("abcdefghijsz", forbidden, "s", 1, "z").length() == 2 * 3 * 5 - 1
  expect Bridges("abcdefghijsz", forbidden, "", 1, "z") fails :no_common_length
}
