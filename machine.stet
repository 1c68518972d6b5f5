// The state machine of safe continuations. No move completes a forbidden sequence, every state can
// be reached from the start, and every state has a move, so a stream can always go on.

import ./matcher { Matcher, root }

pub const start = 0

// Each symbol from `first` to `last` leads to `target`. In a large alphabet most symbols lead to
// the same state, so taking them together saves most of the work of counting and numbering.
pub data Move { first: u8, last: u8, target: Size } where first <= last

pub fn Move.width(self) -> Int { Int(@last) - Int(@first) + 1 }

// The last step of a shortest stream that reaches a state.
data Arrival { source: Size, symbol: u8 }

pub type Machine {
  // Each state's moves, in the order of their symbols.
  pub readonly moves: List<List<Move>>,
  arrivals: List<Arrival?>,
}

// Returns none if every stream runs into a dead end.
pub fn Machine.new(alphabet: [u8], forbidden: [List<u8>]) -> Machine? {
  matcher = Matcher(forbidden)
  symbols = alphabet.sorted()
  safe = List.filled_by(matcher.node_count(), node => safe_moves(matcher, node, symbols))
  is_dead_end = find_dead_ends(safe)
  if is_dead_end[root] { return none }

  // A breadth-first search numbers the nodes that are left.
  var nodes: List<Size> = [root], arrivals: List<Arrival?> = [none]
  var states = List<Size?>.filled(safe.size, none), moves = List<List<Move>>()
  states[root] = start
  while moves.size < nodes.size {
    var kept = List<Move>()
    for move in safe[nodes[moves.size]] {
      if is_dead_end[move.target] { continue }
      target = states[move.target] else nodes.size
      if target == nodes.size {
        states[move.target] = target
        nodes.push(move.target)
        arrivals.push(Arrival { source: moves.size, symbol: move.first })
      }

      kept.push(Move { ..move, target })
    }

    moves.push(kept)
  }

  Machine { moves, arrivals }
}

pub fn Machine.state_count(self) -> Size { @moves.size }

// Returns a shortest stream that leads from the start to this state.
pub fn Machine.path_to(self, state: Size) -> List<u8> {
  var path = List<u8>(), at = state
  while @arrivals[at] is some(arrival) {
    path.push(arrival.symbol)
    at = arrival.source
  }

  path.reverse()
  path
}

// Returns the moves from a node that don't complete a forbidden sequence. Their targets are nodes.
fn safe_moves(matcher: Matcher, node: Size, symbols: [u8]) -> List<Move> {
  var moves = List<Move>()
  for symbol in symbols {
    target = matcher.step(node, symbol)
    if matcher.is_match(target) { continue }
    if moves.last() is some(move) and move.target == target and Int(move.last) + 1 == symbol {
      moves[moves.size - 1] = Move { ..move, last: symbol }
    } else {
      moves.push(Move { first: symbol, last: symbol, target })
    }
  }

  moves
}

// A node is a dead end if it has no move, or if all its moves lead to dead ends.
fn find_dead_ends(moves: [List<Move>]) -> List<Bool> {
  var sources = List.filled(moves.size, List<Size>())
  for node, own in moves {
    for move in own { sources[move.target].push(node) }
  }

  var moves_left = moves.map(own => own.size), found = List<Size>()
  for node, count in moves_left {
    if count == 0 { found.push(node) }
  }

  while found.pop() is some(dead_end) {
    for source in sources[dead_end] {
      moves_left[source] -= 1
      if moves_left[source] == 0 { found.push(source) }
    }
  }

  moves_left.map(count => count == 0)
}
