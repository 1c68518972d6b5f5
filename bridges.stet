// A suffix can complete a forbidden sequence that the symbols before it began. A bridge is the
// symbols that go between them, so that it doesn't.
//
// Nothing follows the suffix, so it and its bridge may run into a dead end. The machine has none of
// those, so this works on the matcher's nodes.

part proofs/bridges, proofs/nodes

import ./machine { Move }
import ./matcher { Matcher, root }
import ./reach
import ./rules { Rules, Stream }

pub type Bridges {
  matcher: Matcher,
  moves: List<List<Move>>,

  // fits[n][node] says whether the node has a bridge of n symbols.
  fits: List<List<Bool>>,

  pub readonly rules: ProofOnly<Rules>,
  pub readonly suffix: ProofOnly<List<u8>>,
}
  claim @fits.size >= 1 and is_table(@fits, @rules, @matcher, @moves, @suffix)

pub type NoBridge = unclean_suffix | no_common_length

// Finds the fewest symbols that can bridge to the suffix from every allowed stream that has `gap`
// symbols after the prefix.
pub fn Bridges.new(
  alphabet: [u8],
  forbidden: [List<u8>],
  prefix: [u8],
  gap: Size,
  suffix: [u8],
) -> Bridges fails NoBridge {
  spec rules = Rules { alphabet, forbidden }

  proved require rules.allows(prefix)
  claim if succeeds {
    identical(result.rules, rules)
      and result.suffix == suffix
      and rules.is_bridge_length(prefix, gap, result.length(), suffix)
  }

  claim (fails :unclean_suffix) == not rules.is_clean(suffix)
  claim if fails :no_common_length {
    every tried in 0..1 << 48 { not rules.always_bridges(prefix, gap, tried, suffix) }
  }

  claim never panics
  claim terminates

  matcher = Matcher(forbidden)
  moves = machine.all_safe_moves(matcher, alphabet)
  search: ProofOnly<Search> = proof_only(Search { rules, matcher, prefix, gap, suffix })
  takes_suffix = nodes_taking(search, moves, suffix)
  if not takes_suffix[root] { fail :unclean_suffix }

  ends = head_nodes(proof_only(rules), matcher, moves, prefix, gap)
  length = least_length(search, moves, takes_suffix, ends) else fail :no_common_length
  fits = rows_up_to(search, moves, takes_suffix, length)
  Bridges { matcher, moves, fits, rules: proof_only(rules), suffix: proof_only(suffix) }
}

// Says which nodes the suffix may follow with no bridge.
fn nodes_taking(search: ProofOnly<Search>, moves: [List<Move>], suffix: [u8]) -> List<Bool> {
  proved require is_graph(search.rules, search.matcher, moves) and suffix == search.suffix
  claim search.has_row(result, 0)
  claim if search.rules.is_clean([]) { result[root] == search.rules.is_clean(suffix) }

  claim never panics
  claim terminates

  row = List.filled_by(moves.size, node => machine.follow(moves, node, suffix) is not none)
  proof first_row_follows(row, search.rules, search.matcher, moves, suffix)
  row
}

// Returns the least length at which each of `ends` has a bridge, or none if there isn't one.
fn least_length(
  search: ProofOnly<Search>,
  moves: [List<Move>],
  takes_suffix: [Bool],
  ends: [Int],
) -> Size? {
  spec rules = search.rules
  spec matcher = search.matcher
  spec prefix = search.prefix
  spec gap = search.gap
  spec suffix = search.suffix

  proved require is_graph(rules, matcher, moves) and search.has_row(takes_suffix, 0)
  proved require are_head_nodes(ends, rules, matcher, prefix, gap)
  proved require every node in ends { 0 <= node < moves.size }
  claim if result is some(least) {
    least < 1 << 48 and rules.is_bridge_length(prefix, gap, least, suffix)
  } else {
    every tried in 0..1 << 48 { not rules.always_bridges(prefix, gap, tried, suffix) }
  }

  claim never panics
  claim terminates

  // The search can be long and find nothing, so it keeps only two rows. Each row follows from the
  // one before, so nothing is new after a repeat, which Brent's algorithm finds.
  var row = copy takes_suffix, length = 0, marked = copy takes_suffix, marked_length = 0
  while not ends.all(node => row[node]) {
    invariant 0 <= marked_length <= length < 1 << 48
    invariant search.has_row(row, length) and search.has_row(marked, marked_length)
    invariant every shorter in 0..length { not rules.always_bridges(prefix, gap, shorter, suffix) }
    decreases (1 << 48) - length

    proof row_decides(row, ends, rules, matcher, prefix, gap, length, suffix)
    row = next_row(search, moves, row, proof_only(length))
    length += 1
    if row == marked {
      prove every other: Size { not rules.always_bridges(prefix, gap, other, suffix) } by {
        same_row_implies(row, rules, matcher, length, marked_length, suffix)
        nothing_is_new(rules, prefix, gap, suffix, marked_length, length, other)
      }

      return none
    }

    // No list could hold such a bridge.
    if length == Size.max_items() { return none }
    if length > 2 * marked_length {
      marked = row
      marked_length = length
    }
  }

  proof row_decides(row, ends, rules, matcher, prefix, gap, length, suffix)
  length
}

// Returns a row for each length from 0 to this one, which says which nodes have such a bridge.
fn rows_up_to(
  search: ProofOnly<Search>,
  moves: [List<Move>],
  take takes_suffix: List<Bool>,
  length: Size,
) -> List<List<Bool>> {
  proved require is_graph(search.rules, search.matcher, moves) and search.has_row(takes_suffix, 0)
  claim result.size == length + 1 and every at, row in result { search.has_row(row, at) }
  claim never panics
  claim terminates

  var fits: List<List<Bool>> = [takes_suffix]
  for shorter in 0..length {
    fits.push(next_row(search, moves, fits[shorter], proof_only(shorter)))
  }

  fits
}

// Returns the row for bridges that are one symbol longer. It has the nodes with a move into `row`.
fn next_row(
  search: ProofOnly<Search>,
  moves: [List<Move>],
  row: [Bool],
  length: ProofOnly<Int>,
) -> List<Bool> {
  proved require is_graph(search.rules, search.matcher, moves)
  proved require length >= 0 and search.has_row(row, length)
  claim search.has_row(result, length + 1)
  claim never panics
  claim terminates

  longer = moves.map(own => own.any(move => row[move.target]))
  proof next_row_follows(longer, row, search.rules, search.matcher, moves, length, search.suffix)
  longer
}

// Lists the nodes that the allowed streams with `gap` symbols after the prefix lead to.
fn head_nodes(
  rules: ProofOnly<Rules>,
  matcher: Matcher,
  moves: [List<Move>],
  prefix: [u8],
  gap: Size,
) -> List<Int> {
  proved require is_graph(rules, matcher, moves) and rules.is_clean(prefix)
  claim are_head_nodes(result, rules, matcher, prefix, gap)
  claim every node in result { 0 <= node < moves.size }
  claim never panics
  claim terminates

  is_reached = reach.ends_of_paths(moves, matcher.read(prefix), gap)
  is_dead_end = machine.find_dead_ends(moves)
  ends = List
    .filled_by(moves.size, node => node)
    .filter(node => is_reached[node] and not is_dead_end[node])
  proof ends_are_found(ends, is_reached, is_dead_end, rules, matcher, moves, prefix, gap)
  ends
}

// How many symbols every bridge has.
pub fn Bridges.length(self) -> Size { @fits.size - 1 }

// Returns a stream's first bridge in dictionary order.
pub fn Bridges.after(self, stream: [u8]) -> List<u8> {
  proved require @rules.has_bridge(stream, @length(), @suffix)
  claim result == @rules.bridge(stream, @length(), @suffix)
  claim @rules.is_clean(stream + result + @suffix)
  claim never panics

  var bridge = List<u8>(), node = @matcher.read(stream)
  for left in reverse 0..@length() {
    invariant node == @matcher.node_after(root, stream + bridge)
    invariant @rules.has_bridge(stream + bridge, left, @suffix)
    invariant bridge + @rules.bridge(stream + bridge, left, @suffix)
      == @rules.bridge(stream, @length(), @suffix)

    row = @fits[left]
    proof first_move_begins_bridge(row, @rules, @matcher, @moves, left, @suffix, stream + bridge)
    move = @moves[node].first_where(move => row[move.target]) else panic("the stream has a bridge")
    bridge.push(move.first)
    node = move.target
  }

  bridge
}
