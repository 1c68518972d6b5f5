// Small constraints for generated tests. With so few symbols, sequences often overlap.

pub type Letter = a | b | c
pub type Word = List<Letter> where 1 <= it.size <= 4
pub type Words = List<Word> where it.size <= 6
pub type ShortBlock = Int where 1 <= it <= 4
pub type ShortData = List<u8> where it.size <= 3

pub fn spell(letters: [Letter]) -> List<u8> { letters.map(letter => letter.name[0]) }

pub fn spell_all(words: [Word]) -> List<List<u8>> { words.map(word => spell(word)) }

pub fn every_byte() -> List<u8> { List.filled_by(256, byte => u8(byte)) }
