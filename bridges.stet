// A suffix can complete a forbidden sequence that the symbols before it began. A bridge is the
// symbols that go between them, so that it doesn't.
//
// Nothing follows the suffix, so it and its bridge may run into a dead end. The machine has none of
// those, so this works on the matcher's nodes.

import ./machine { Move }
import ./matcher { Matcher, root }
import ./reach
import ./rules { Rules }

pub type Bridges {
  matcher: Matcher,
  moves: List<List<Move>>,

  // fits[n][node] says whether the node has a bridge of n symbols.
  fits: List<List<Bool>>,
}

pub type NoBridge = unclean_suffix | no_common_length

// Finds the fewest symbols that can bridge to the suffix from every allowed stream that has `gap`
// symbols after the prefix.
pub fn Bridges.new(
  alphabet: [u8],
  forbidden: [List<u8>],
  prefix: [u8],
  gap: Size,
  suffix: [u8],
) -> Bridges fails NoBridge {
  spec rules = Rules { alphabet, forbidden }

  proved require rules.allows(prefix)

  matcher = Matcher(forbidden)
  moves = machine.all_safe_moves(matcher, alphabet)
  var fits: List<List<Bool>> = [
    List.filled_by(moves.size, node => machine.follow(moves, node, suffix) is not none),
  ]
  if not fits[0][root] { fail :unclean_suffix }

  is_reached = reach.ends_of_paths(moves, matcher.read(prefix), gap)
  is_dead_end = machine.find_dead_ends(moves)
  ends = List
    .filled_by(moves.size, node => node)
    .filter(node => is_reached[node] and not is_dead_end[node])
  while not ends.all(node => fits[fits.size - 1][node]) {
    longer = moves.map(own => own.any(move => fits[fits.size - 1][move.target]))

    // Each row follows from the one before, so nothing is new after a repeat. As in Floyd's
    // algorithm, looking halfway back is enough to find one.
    if longer == fits[fits.size / 2] { fail :no_common_length }
    fits.push(longer)
  }

  Bridges { matcher, moves, fits }
}

// How many symbols every bridge has.
pub fn Bridges.length(self) -> Size { @fits.size - 1 }

// Returns a stream's first bridge in dictionary order.
pub fn Bridges.after(self, stream: [u8]) -> List<u8> {
  var bridge = List<u8>(), node = @matcher.read(stream)
  for left in reverse 0..@length() {
    move = @moves[node].first_where(move => @fits[left][move.target])
      else panic("the stream has a bridge")
    bridge.push(move.first)
    node = move.target
  }

  bridge
}
