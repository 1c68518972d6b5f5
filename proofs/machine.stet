// Why a stream that the machine can read is clean. Each state stands for one of the matcher's
// nodes, and no move leads to a match.
part of machine

spec fn is_rising(symbols: [u8]) -> Bool {
  every later in 0..symbols.size {
    every earlier in 0..later { symbols[earlier] < symbols[later] }
  }
}

pub spec fn are_in_order(moves: [Move]) -> Bool {
  every later in 0..moves.size {
    every earlier in 0..later { moves[earlier].last < moves[later].first }
  }
}

// Whether every move leads to one of these nodes.
pub spec fn stay_inside(moves: [List<Move>]) -> Bool {
  every own in moves {
    every move in own { move.target < moves.size }
  }
}

spec fn are_well_formed(moves: [List<Move>]) -> Bool {
  moves.size >= 1 and every state in 0..moves.size {
    moves[state].size > 0
      and are_in_order(moves[state])
      and every move in moves[state] { move.target < moves.size }
  }
}

// Each state but the start is reached by a move from an earlier one.
spec fn are_arrivals(arrivals: [Arrival?], moves: [List<Move>]) -> Bool {
  every state in 0..arrivals.size {
    if arrivals[state] is some(arrival) {
      arrival.source < state and arrival.source < moves.size and any move in moves[arrival.source] {
        move.first == arrival.symbol and move.target == state
      }
    } else {
      state == start
    }
  }
}

// Where a symbol leads, if one of these moves has it.
pub spec fn target_of(moves: [Move], symbol: u8) -> Int? {
  at = try moves.find_where(move => move.first <= symbol <= move.last)
  Int(moves[at].target)
}

pub spec fn walk(moves: [List<Move>], state: Int, stream: [u8]) -> Int? {
  last = stream.last() else return state
  before = try walk(moves, state, stream[..stream.size - 1])
  if 0 <= before < moves.size { target_of(moves[before], last) } else { none }
}

// Each of the move's symbols is in the alphabet, and takes the matcher from `node` to `target`,
// which isn't a match.
spec fn is_safe(matcher: Matcher, alphabet: [u8], node: Size, move: Move, target: Size) -> Bool {
  node < matcher.node_count()
    and target < matcher.node_count()
    and not matcher.is_match(target)
    and every symbol: u8 {
      if move.first <= symbol <= move.last {
        alphabet.has(symbol) and matcher.step(node, symbol) == target
      }
    }
}

// `nodes` has each state's node, and `states` leads back from a node to its state.
spec fn is_numbering(nodes: [Size], states: [Size?], node_count: Int) -> Bool {
  nodes.size >= 1
    and states.size == node_count
    and (every node in nodes { node < node_count })
    and every node in 0..node_count {
      if states[node] is some(state) { state < nodes.size and nodes[state] == node }
    }
}

spec fn mirror_row(
  row: [Move],
  node: Size,
  nodes: [Size],
  matcher: Matcher,
  alphabet: [u8],
) -> Bool {
  are_in_order(row) and every move in row {
    move.target < nodes.size and is_safe(matcher, alphabet, node, move, nodes[move.target])
  }
}

spec fn mirror_safe_moves(
  moves: [List<Move>],
  nodes: [Size],
  matcher: Matcher,
  alphabet: [u8],
) -> Bool {
  moves.size <= nodes.size and every state in 0..moves.size {
    mirror_row(moves[state], nodes[state], nodes, matcher, alphabet)
  }
}

proof fn walk_follows_matcher(
  moves: [List<Move>],
  nodes: [Size],
  matcher: Matcher,
  alphabet: [u8],
  state: Int,
  stream: [u8],
) {
  require moves.size == nodes.size, mirror_safe_moves(moves, nodes, matcher, alphabet)
  require 0 <= state < nodes.size, nodes[state] < matcher.node_count()
  claim if walk(moves, state, stream) is some(end) {
    0 <= end < nodes.size
      and matcher.node_after(nodes[state], stream) == nodes[end]
      and (stream.is_empty() or not matcher.is_match(nodes[end]))
  }

  if not stream.is_empty() {
    walk_follows_matcher(moves, nodes, matcher, alphabet, state, stream[..stream.size - 1])
  }
}

proof fn no_walk_reads(
  moves: [List<Move>],
  nodes: [Size],
  matcher: Matcher,
  alphabet: [u8],
  sequence: [u8],
) {
  require moves.size == nodes.size, mirror_safe_moves(moves, nodes, matcher, alphabet)
  require every node in nodes { node < matcher.node_count() }
  require not sequence.is_empty(), matcher.catches(sequence)
  claim every state in 0..moves.size { walk(moves, state, sequence) is none } by {
    walk_follows_matcher(moves, nodes, matcher, alphabet, state, sequence)
  }
}

// `sources` has the moves of the nodes before `next`, and those of its own that are in `listed`.
spec fn are_sources(sources: [List<Size>], moves: [List<Move>], next: Int, listed: [Move]) -> Bool {
  every target in 0..sources.size {
    every node in 0..moves.size {
      sources[target].count_of(node)
        == if node < next {
          moves_to(moves[node], target)
        } else if node == next {
          moves_to(listed, target)
        } else {
          0
        }
    }
  }
}

pub spec fn moves_to(moves: [Move], target: Int) -> Int {
  moves.count(move => move.target == target)
}

spec fn moves_not_done(moves: [Move], is_done: [Bool]) -> Int {
  moves.count(move => not (is_done.get(move.target) else false))
}

// A node with no moves left is waiting in `found` or is done, and no other node is either.
spec fn are_found_once(found: [Size], is_done: [Bool], moves_left: [Int]) -> Bool {
  is_done.size == moves_left.size
    and (every node in found { node < is_done.size })
    and every node in 0..is_done.size {
      found.count_of(node) + Int(is_done[node]) == Int(moves_left[node] == 0)
    }
}

proof fn one_more_done(moves: [Move], is_done: [Bool], node: Int) {
  require 0 <= node < is_done.size, not is_done[node]
  claim moves_not_done(moves, is_done)
    == moves_not_done(moves, is_done.with_item_at(node, true)) + moves_to(moves, node)
}

proof fn stuck_walk_stays_stuck(moves: [List<Move>], state: Int, stream: [u8], size: Int) {
  require 0 <= size <= stream.size
  claim if walk(moves, state, stream[..size]) is none { walk(moves, state, stream) is none }

  if size < stream.size {
    stuck_walk_stays_stuck(moves, state, stream[..stream.size - 1], size)
  }
}

// Reading two streams in turn is the same as reading them joined.
pub proof fn walks_join(machine: Machine, state: Int, first: [u8], second: [u8]) {
  claim machine.state_after(state, first + second)
    == if machine.state_after(state, first) is some(middle) {
      machine.state_after(middle, second)
    } else {
      none
    }

  if not second.is_empty() { walks_join(machine, state, first, second[..second.size - 1]) }
}

pub proof fn walk_has_no_sequence(machine: Machine, stream: [u8], sequence: [u8]) {
  require machine.state_after(start, stream) is not none, machine.avoids(sequence)
  claim not stream.contains(sequence)

  prove every at in 0..stream.size + 1 { not appears_at(stream, sequence, at) } by {
    if appears_at(stream, sequence, at) {
      end = at + sequence.size
      walks_join(machine, start, stream[..end], stream[end..])
      walks_join(machine, start, stream[..at], sequence)
    }
  }
}

pub proof fn walk_keeps_to_alphabet(machine: Machine, stream: [u8], alphabet: [u8]) {
  require machine.state_after(start, stream) is not none, machine.uses_only(alphabet)
  claim every symbol in stream { alphabet.has(symbol) }

  if not stream.is_empty() {
    walk_keeps_to_alphabet(machine, stream[..stream.size - 1], alphabet)
  }
}
