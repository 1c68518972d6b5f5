// Small constraints for generated tests. With so few symbols, sequences often overlap.
import ./model { Model }

pub type Letter = a | b | c
pub type Word = List<Letter> where 1 <= it.size <= 4
pub type Words = List<Word> where it.size <= 6
pub type ShortBlock = Int where 1 <= it <= 4
pub type ShortData = List<u8> where it.size <= 3

pub fn spell(letters: [Letter]) -> List<u8> { letters.map(letter => letter.name[0]) }

pub fn spell_all(words: [Word]) -> List<List<u8>> { words.map(word => spell(word)) }

// Bytes at both ends of the range and around its middle, some with neighbors and some without.
const spread: List<u8> = [0, 1, 3, 127, 128, 129, 200, 254, 255]

type Pick = Int where 0 <= it < 9
type Picks = List<Pick> where it.size <= 5
type Sequence = List<Pick> where 1 <= it.size <= 3
type Sequences = List<Sequence> where it.size <= 8
type Stop = List<Pick> where 1 <= it.size <= 2
type Stops = List<Stop> where it.size <= 2

// Constraints on up to seven symbols, in any order. Nothing may follow one of the `stops`, which
// makes the dead ends that other sequences seldom do.
pub data Constraints { symbols: (Pick, Pick, Picks), sequences: Sequences, stops: Stops }

pub fn Constraints.model(self) -> Model {
  var alphabet = List<u8>()
  for pick in @symbols.2 + [@symbols.0, @symbols.1] { _ = alphabet.push_unique(spread[pick]) }
  var forbidden = @sequences.map(sequence => picked(alphabet, sequence))
  for stop in @stops {
    forbidden.append(alphabet.map(symbol => picked(alphabet, stop) + [symbol]))
  }

  Model { alphabet, forbidden }
}

fn picked(alphabet: [u8], picks: [Pick]) -> List<u8> {
  picks.map(pick => alphabet[pick % alphabet.size])
}
