// Encodes any data as a stream of symbols that never contains a forbidden sequence.

pub module

part bits
part channel
part collector
part format
part messages
part missing
part packets
part proofs/avoid
part proofs/channel
part proofs/collector
part proofs/packets
part proofs/reading

import big { Nat }
import codec
import leb128
import cursor/low_bits
import ./blocks { Blocks, block_of_number, count_is_right, number_of_block }
import ./bridges { Bridges }
import ./ends { Ends }
import ./erasure
import ./frame { is_within, starts_like }
import ./group { Member, members_are_counted, only_one_is_given }
import ./held { Held, are_first_pieces, has_place, none_is_past, number_is_located }
import ./layout { Layout }
import ./limbs
import ./lot { Lot }
import ./machine { Machine }
import ./rules { Stream }
import ./seal { Contents, overhead }
import ./whole { Whole, piece_at, refresh }

pub type Rules = rules.Rules

// A number of bytes of your own data, in one message or in one lot of packets. It doesn't count a
// length, a check or padding, and is any Int from 0 up.
pub type MessageSize = frame.MessageSize

// A way to encode data under one set of constraints. Making one takes much longer than encoding a
// short message, so keep it.
pub type Code {
  pub readonly alphabet: List<u8>,
  pub readonly forbidden: List<List<u8>>,
  pub readonly bits_per_block: Size,
  blocks: Blocks,
}
  claim @blocks.machine.follows(@rules())

  // Every state has a block for each number that a block carries.
  claim @bits_per_block >= 1 and @blocks.length >= 1
  claim every state in 0..@blocks.machine.state_count() {
    big.power(2, @bits_per_block) <= @blocks.count(state).value()
  }

  // With one more bit, some state wouldn't.
  claim any state in 0..@blocks.machine.state_count() {
    @blocks.count(state).value() < big.power(2, @bits_per_block + 1)
  }

// Why no code was made. An index is a position in the list of forbidden sequences.
pub type Refused =
  | bad_block_length(Int)
  | repeated_symbol(u8)
  | empty_sequence(Size)
  | sequence_outside_alphabet(Size)
  | only_dead_ends
  | no_capacity(List<u8>)  // Only one block may follow these symbols.

Refused is Shown {
  fn text(self) -> Text {
    match self {
      :bad_block_length(length) => "a block can't have {length} symbols"
      :repeated_symbol(symbol) => "the alphabet has {quoted([symbol])} more than once"
      :empty_sequence(index) => "the forbidden sequence at index {index} is empty"
      :sequence_outside_alphabet(index) =>
        "the forbidden sequence at index {index} has a symbol that isn't in the alphabet"
      :only_dead_ends => "there's no capacity, since every stream runs into a dead end"
      :no_capacity(stream) => "there's no capacity, since only one block may come {place(stream)}"
    }
  }
}

// Each byte of `alphabet` is a symbol, and their order doesn't matter. `block_length` is in
// symbols.
pub fn Code.new(alphabet: [u8], forbidden: [List<u8>], block_length: Int) -> Code fails Refused {
  claim if succeeds {
    result.alphabet == alphabet
      and result.forbidden == forbidden
      and result.block_length() == block_length
  }

  // It makes a code whenever there's no mistake, and there's always a choice of two blocks.
  spec rules = Rules { alphabet, forbidden }

  claim succeeds
    == (1 <= block_length < 1 << 48
      and are_well_written(alphabet, forbidden)
      and rules.allows([])
      and rules.always_has(2, block_length))

  // A refusal only names a fault that's there.
  claim if fails refusal { refusal.is_true_of(alphabet, forbidden, block_length) }
  claim never panics
  claim terminates

  if block_length < 1 or block_length >= Size.max_items() { fail :bad_block_length(block_length) }
  check_symbols(alphabet, forbidden)

  blocks = Blocks(Machine(alphabet, forbidden) else fail :only_dead_ends, block_length)
  tightest = blocks.tightest_state()
  bits_per_block = blocks.count(tightest).bit_length() - 1
  proof tightest_has_fewest(blocks, rules, tightest)
  if bits_per_block < 1 {
    stream = blocks.machine.path_to(tightest)
    proof count_is_right(blocks, rules, stream)
    fail :no_capacity(stream)
  }

  Code { alphabet, forbidden, bits_per_block, blocks }
}

fn check_symbols(alphabet: [u8], forbidden: [List<u8>]) fails Refused {
  claim succeeds == are_well_written(alphabet, forbidden)
  claim if fails refusal {
    refusal is :repeated_symbol(_) | :empty_sequence(_) | :sequence_outside_alphabet(_)
      and refusal.is_true_of(alphabet, forbidden, 1)
  }

  // A repeat is a typing mistake, or comes from characters that take several bytes each.
  for at, symbol in alphabet {
    if alphabet[..at].has(symbol) { fail :repeated_symbol(symbol) }
  }

  for index, sequence in forbidden {
    if sequence.is_empty() { fail :empty_sequence(index) }

    // Ignoring "aaaa" in the alphabet "ACGT" would let through the "AAAA" that was meant.
    if not sequence.all(symbol => alphabet.has(symbol)) { fail :sequence_outside_alphabet(index) }
  }
}

// Whether no symbol is listed twice, and each sequence is one or more of the symbols.
pub spec fn are_well_written(alphabet: [u8], forbidden: [List<u8>]) -> Bool {
  (every at, symbol in alphabet { not alphabet[..at].has(symbol) })
    and every sequence in forbidden {
      not sequence.is_empty() and every symbol in sequence { alphabet.has(symbol) }
    }
}

// Whether the arguments of `Code.new` have the fault that this refusal names.
pub spec fn Refused.is_true_of(
  self,
  alphabet: [u8],
  forbidden: [List<u8>],
  block_length: Int,
) -> Bool {
  rules = Rules { alphabet, forbidden }
  match self {
    :bad_block_length(length) => length == block_length and not (1 <= length < 1 << 48)
    :repeated_symbol(symbol) => any at in 0..alphabet.size {
      alphabet[at] == symbol and alphabet[..at].has(symbol)
    }
    :empty_sequence(index) => index < forbidden.size and forbidden[index].is_empty()
    :sequence_outside_alphabet(index) => index < forbidden.size
      and any symbol in forbidden[index] { not alphabet.has(symbol) }
    :only_dead_ends => not rules.allows([])
    :no_capacity(stream) => rules.allows(stream) and rules.count_blocks(stream, block_length) == 1
  }
}

pub spec fn Code.rules(self) -> Rules { Rules { alphabet: @alphabet, forbidden: @forbidden } }

pub spec fn Code.block_length(self) -> Int { @blocks.length }

// Whether a channel with these constraints can carry a stream.
pub spec fn Code.is_clean(self, stream: [u8]) -> Bool { @rules().is_clean(stream) }

// How much a code's blocks carry, and what keeps them from carrying more.
pub data Report {
  block_length: Size,
  bits_per_block: Size,

  // How many states can be reached, once the dead ends are removed.
  states: Size,

  // The fewest blocks that may follow any state, and a shortest stream that leads to such a state.
  fewest_blocks: Nat,
  fewest_after: List<u8>,
}

pub fn Code.report(self) -> Report {
  claim result.block_length == @block_length() and result.bits_per_block == @bits_per_block

  // The count is the true one after that stream, and no stream has fewer.
  spec fewest = result.fewest_blocks.value()

  claim @rules().allows(result.fewest_after)
    and @rules().count_blocks(result.fewest_after, @block_length()) == fewest
  claim @rules().always_has(fewest, @block_length())

  // A block carries all the whole bits that this leaves room for.
  claim big.power(2, @bits_per_block) <= fewest < big.power(2, @bits_per_block + 1)
  claim never panics
  claim terminates

  tightest = @blocks.tightest_state()
  fewest_after = @blocks.machine.path_to(tightest)
  proof count_is_right(@blocks, @rules(), fewest_after)
  Report {
    block_length: @blocks.length,
    bits_per_block: @bits_per_block,
    states: @blocks.machine.state_count(),
    fewest_blocks: @blocks.count(tightest),
    fewest_after,
  }
}

pub fn Report.bits_per_symbol(self) -> F64 { F64(@bits_per_block) / F64(@block_length) }

Report is Shown {
  fn text(self) -> Text {
    """
      symbols per block: {@block_length}
      bits per block: {@bits_per_block} ({@bits_per_symbol().to_fixed(3)} per symbol)
      states: {@states}
      fewest blocks: {@fewest_blocks}, {place(@fewest_after)}
      """
  }
}

fn place(stream: [u8]) -> Text {
  if stream.is_empty() { "at the start" } else { "after {quoted(stream)}" }
}

fn quoted(symbols: [u8]) -> Text { "\"{codec.escape_bytes(symbols)}\"" }
