// A suffix can complete a forbidden sequence that the symbols before it began. A bridge is the
// symbols that go between them, so that it doesn't.
//
// Nothing follows the suffix, so it and its bridge may run into a dead end. The machine has none of
// those, so this works on the matcher's nodes.

part proofs/bridges, proofs/nodes

import ./machine { Move }
import ./matcher { Matcher, root }
import ./reach
import ./rules { Rules, Stream }

pub type Bridges {
  matcher: Matcher,
  moves: List<List<Move>>,

  // fits[n][node] says whether the node has a bridge of n symbols.
  fits: List<List<Bool>>,

  pub readonly rules: ProofOnly<Rules>,
  pub readonly suffix: ProofOnly<List<u8>>,
}
  claim @fits.size >= 1 and is_table(@fits, @rules, @matcher, @moves, @suffix)

pub type NoBridge = unclean_suffix | no_common_length

// Finds the fewest symbols that can bridge to the suffix from every allowed stream that has `gap`
// symbols after the prefix.
pub fn Bridges.new(
  alphabet: [u8],
  forbidden: [List<u8>],
  prefix: [u8],
  gap: Size,
  suffix: [u8],
) -> Bridges fails NoBridge {
  spec rules = Rules { alphabet, forbidden }

  proved require rules.allows(prefix)
  claim if succeeds {
    identical(result.rules, rules)
      and result.suffix == suffix
      and rules.is_bridge_length(prefix, gap, result.length(), suffix)
  }

  claim (fails :unclean_suffix) == not rules.is_clean(suffix)
  claim if fails :no_common_length {
    every length: Size { not rules.always_bridges(prefix, gap, length, suffix) }
  }

  claim never panics
  claim terminates

  matcher = Matcher(forbidden)
  moves = machine.all_safe_moves(matcher, alphabet)
  prove is_graph(rules, matcher, moves)
  takes_suffix = List.filled_by(moves.size, node => machine.follow(moves, node, suffix) is not none)
  proof allowed_is_clean(rules, prefix)
  proof beginning_is_clean(rules, [], prefix)
  proof walk_keeps_clean(rules, matcher, moves, [], suffix)
  if not takes_suffix[root] { fail :unclean_suffix }

  is_reached = reach.ends_of_paths(moves, matcher.read(prefix), gap)
  is_dead_end = machine.find_dead_ends(moves)
  ends = List
    .filled_by(moves.size, node => node)
    .filter(node => is_reached[node] and not is_dead_end[node])
  proof ends_are_found(ends, is_reached, is_dead_end, rules, matcher, moves, prefix, gap)
  proof first_row_follows(takes_suffix, rules, matcher, moves, suffix)

  var fits: List<List<Bool>> = [takes_suffix]
  loop {
    invariant fits.size >= 1
      and every length, row in fits { is_row(row, rules, matcher, length, suffix) }
    invariant every length in 0..fits.size - 1 {
      not rules.always_bridges(prefix, gap, length, suffix)
    }

    decreases Size.largest() - fits.size

    row = fits[fits.size - 1]
    proof row_decides(row, ends, rules, matcher, prefix, gap, fits.size - 1, suffix)
    if ends.all(node => row[node]) {
      return Bridges { matcher, moves, fits, rules: proof_only(rules), suffix: proof_only(suffix) }
    }

    longer = moves.map(own => own.any(move => row[move.target]))
    proof next_row_follows(longer, row, rules, matcher, moves, fits.size - 1, suffix)

    // Each row follows from the one before, so nothing is new after a repeat. As in Floyd's
    // algorithm, looking halfway back is enough to find one.
    if longer == fits[fits.size / 2] {
      prove every length: Size { not rules.always_bridges(prefix, gap, length, suffix) } by {
        same_row_implies(longer, rules, matcher, fits.size, fits.size / 2, suffix)
        nothing_is_new(rules, prefix, gap, suffix, fits.size / 2, fits.size, length)
      }

      fail :no_common_length
    }

    fits.push(longer)
  }
}

// How many symbols every bridge has.
pub fn Bridges.length(self) -> Size { @fits.size - 1 }

// Returns a stream's first bridge in dictionary order.
pub fn Bridges.after(self, stream: [u8]) -> List<u8> {
  proved require @rules.has_bridge(stream, @length(), @suffix)
  claim result == @rules.bridge(stream, @length(), @suffix)
  claim @rules.is_clean(stream + result + @suffix)
  claim never panics

  var bridge = List<u8>(), node = @matcher.read(stream)
  for left in reverse 0..@length() {
    invariant node == @matcher.node_after(root, stream + bridge)
    invariant @rules.has_bridge(stream + bridge, left, @suffix)
    invariant bridge + @rules.bridge(stream + bridge, left, @suffix)
      == @rules.bridge(stream, @length(), @suffix)

    row = @fits[left]
    proof first_move_begins_bridge(row, @rules, @matcher, @moves, left, @suffix, stream + bridge)
    move = @moves[node].first_where(move => row[move.target]) else panic("the stream has a bridge")
    bridge.push(move.first)
    node = move.target
  }

  bridge
}
