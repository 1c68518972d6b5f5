// The state machine of safe continuations. No move completes a forbidden sequence, every state can
// be reached from the start, and every state has a move, so a stream can always go on.

part proofs/machine, proofs/allowed

import ./matcher { Matcher, is_ending, match_is_real, root }
import ./rules { Rules, Stream }

pub const start = 0

// Each symbol from `first` to `last` leads to `target`. In a large alphabet most symbols lead to
// the same state, so taking them together saves most of the work of counting and numbering.
pub data Move { first: u8, last: u8, target: Size } where first <= last

pub fn Move.width(self) -> Int { Int(@last) - Int(@first) + 1 }

// The last step of a shortest stream that reaches a state.
data Arrival { source: Size, symbol: u8 }

pub type Machine {
  // Each state's moves, in the order of their symbols.
  pub readonly moves: List<List<Move>>,
  arrivals: List<Arrival?>,
}
  claim are_well_formed(@moves)
  claim @arrivals.size == @moves.size and are_arrivals(@arrivals, @moves)

// Returns none if every stream runs into a dead end.
pub fn Machine.new(alphabet: [u8], forbidden: [List<u8>]) -> Machine? {
  claim if result is some(machine) { machine.uses_only(alphabet) }
  claim if result is some(machine) {
    every sequence in forbidden { sequence.is_empty() or machine.avoids(sequence) }
  }

  // Nothing else is left out.
  spec rules = Rules { alphabet, forbidden }

  claim if result is some(machine) { machine.reads_all(rules) } else { not rules.allows([]) }

  matcher = Matcher(forbidden)
  safe = all_safe_moves(matcher, alphabet)
  is_dead_end = find_dead_ends(safe)
  proof allowed_stream_lasts(rules, matcher, safe, [], safe.size)
  if is_dead_end[root] { return none }

  // A breadth-first search numbers the nodes that are left.
  var nodes: List<Size> = [root], arrivals: List<Arrival?> = [none]
  var states = List<Size?>.filled(safe.size, none), moves = List<List<Move>>()
  states[root] = start
  while moves.size < nodes.size {
    invariant moves.size <= nodes.size and is_numbering(nodes, states, safe.size)
    invariant (every node in nodes { not is_dead_end[node] })
      and every row in moves { row.size > 0 }

    // A safe move is only dropped if it leads to a dead end.
    invariant every state in 0..moves.size {
      keeps_live_moves(moves[state], safe[nodes[state]], is_dead_end)
    }

    decreases nodes.size - moves.size + states.count(state => state is none)

    node = nodes[moves.size]
    var kept = List<Move>()
    spec node_count = nodes.size + states.count(state => state is none)
    for at, move in safe[node] {
      invariant nodes.size + states.count(state => state is none) == node_count
      invariant keeps_live_moves(kept, safe[node][..at], is_dead_end)
      invariant arrivals.size == nodes.size and are_arrivals(arrivals, moves + [kept])
      invariant mirror_row(kept, node, nodes, matcher, alphabet)
      invariant every earlier in kept {
        every later in at..safe[node].size { earlier.last < safe[node][later].first }
      }

      if is_dead_end[move.target] { continue }
      target = states[move.target] else nodes.size
      if target == nodes.size {
        states[move.target] = target
        nodes.push(move.target)
        arrivals.push(Arrival { source: moves.size, symbol: move.first })
      }

      kept.push(Move { ..move, target })
    }

    moves.push(kept)
  }

  prove every sequence in forbidden {
    if not sequence.is_empty() {
      every state in 0..moves.size { walk(moves, state, sequence) is none }
    }
  } by {
    no_walk_reads(moves, nodes, matcher, alphabet, sequence)
  }

  prove every stream: Stream {
    if rules.allows(stream.symbols) { walk(moves, start, stream.symbols) is not none }
  } by {
    allowed_stream_is_read(rules, matcher, safe, is_dead_end, moves, nodes, stream.symbols)
  }

  Machine { moves, arrivals }
}

pub fn Machine.state_count(self) -> Size { @moves.size }

// Returns a shortest stream that leads from the start to this state.
pub fn Machine.path_to(self, state: Size) -> List<u8> {
  proved require state < @state_count()
  claim @state_after(start, result) == Int(state)
  claim never panics
  claim terminates

  var path = List<u8>(), at = state
  while @arrivals[at] is some(arrival) {
    invariant at < @moves.size
      and path.size + at <= state
      and @state_after(at, path.reversed()) == Int(state)
    decreases at

    proof walks_join(self, arrival.source, [arrival.symbol], path.reversed())
    path.push(arrival.symbol)
    at = arrival.source
  }

  path.reverse()
  path
}

// Returns where a stream leads by these moves, or none if there's no move for one of its symbols.
pub fn follow(moves: [List<Move>], from: Size, stream: [u8]) -> Size? {
  proved require from < moves.size and stay_inside(moves)
  claim if result is some(state) {
    walk(moves, from, stream) == Int(state) and state < moves.size
  } else {
    walk(moves, from, stream) is none
  }

  claim never panics

  var state = from
  for at, symbol in stream {
    invariant walk(moves, from, stream[..at]) == Int(state) and state < moves.size

    proof stuck_walk_stays_stuck(moves, from, stream, at + 1)
    move = try moves[state].first_where(move => move.first <= symbol <= move.last)
    state = move.target
  }

  state
}

// The state after a stream, or none if the machine has no move for one of its symbols.
pub spec fn Machine.state_after(self, state: Int, stream: [u8]) -> Int? {
  walk(@moves, state, stream)
}

// No state can read this sequence.
pub spec fn Machine.avoids(self, sequence: [u8]) -> Bool {
  every state in 0..@moves.size { @state_after(state, sequence) is none }
}

pub spec fn Machine.uses_only(self, alphabet: [u8]) -> Bool {
  every state in 0..@moves.size {
    every move in @moves[state] {
      every symbol: u8 {
        if move.first <= symbol <= move.last { alphabet.has(symbol) }
      }
    }
  }
}

// Every stream that the rules allow can be read from the start.
pub spec fn Machine.reads_all(self, rules: Rules) -> Bool {
  every stream: Stream {
    if rules.allows(stream.symbols) { @state_after(start, stream.symbols) is not none }
  }
}

// It reads just the streams that the rules allow.
pub spec fn Machine.follows(self, rules: Rules) -> Bool {
  @uses_only(rules.alphabet)
    and (every sequence in rules.forbidden { @avoids(sequence) })
    and @reads_all(rules)
}

fn in_order(alphabet: [u8]) -> List<u8> {
  claim is_rising(result) and every symbol in result { alphabet.has(symbol) }
  claim every symbol in alphabet { result.has(symbol) }

  var symbols = List<u8>()
  for byte in 0..256 {
    invariant every symbol in alphabet { symbol >= byte or symbols.has(symbol) }

    if alphabet.has(u8(byte)) { symbols.push(u8(byte)) }
  }

  symbols
}

// Returns each node's safe moves, including those that lead to dead ends.
pub fn all_safe_moves(matcher: Matcher, alphabet: [u8]) -> List<List<Move>> {
  claim has_safe_moves(result, matcher, alphabet) and every own in result { are_in_order(own) }

  symbols = in_order(alphabet)
  List.filled_by(matcher.node_count(), node => safe_moves(matcher, node, symbols))
}

// Returns the moves from a node that don't complete a forbidden sequence. Their targets are nodes.
fn safe_moves(matcher: Matcher, node: Size, symbols: [u8]) -> List<Move> {
  proved require node < matcher.node_count() and is_rising(symbols)
  claim are_in_order(result)
  claim every move in result { is_safe(matcher, symbols, node, move, move.target) }
  claim has_safe_symbols(result, matcher, node, symbols)

  var moves = List<Move>()
  for at, symbol in symbols {
    invariant every move in moves { at > 0 and move.last <= symbols[at - 1] }

    target = matcher.step(node, symbol)
    if matcher.is_match(target) { continue }
    if moves.last() is some(move) and move.target == target and Int(move.last) + 1 == symbol {
      moves[moves.size - 1] = Move { ..move, last: symbol }
    } else {
      moves.push(Move { first: symbol, last: symbol, target })
    }
  }

  moves
}

// A node is a dead end if it has no move, or if all its moves lead to dead ends.
pub fn find_dead_ends(moves: [List<Move>]) -> List<Bool> {
  proved require stay_inside(moves)
  claim result.size == moves.size
  claim every node in 0..moves.size {
    result[node] or any move in moves[node] { not result[move.target] }
  }

  claim every node in 0..moves.size {
    if result[node] { ends_within(moves, node, moves.size) }
  }

  sources = list_sources(moves)
  var moves_left = moves.map(own => own.size), found = List<Size>()
  spec var is_done = List.filled(moves.size, false)
  for node, count in moves_left {
    invariant every other in 0..moves.size {
      found.count_of(other) == Int(other < node and moves_left[other] == 0)
    }

    invariant every other in found { other < moves.size }

    if count == 0 { found.push(node) }
  }

  while found.pop() is some(dead_end) {
    invariant is_done.size == moves.size and moves_left.size == moves.size
    invariant are_found_once(found, is_done, moves_left)
    invariant every node in 0..moves.size {
      moves_left[node] == moves_not_done(moves[node], is_done)
    }

    invariant are_dead_ends(moves, is_done)
    decreases is_done.count_of(false)

    proof one_more_dead_end(moves, is_done, dead_end)
    prove every node in 0..moves.size {
      moves_left[node]
        == moves_not_done(moves[node], is_done.with_item_at(dead_end, true))
          + sources[dead_end].count_of(node)
    } by {
      one_more_done(moves[node], is_done, dead_end)
    }

    spec is_done = is_done.with_item_at(dead_end, true)
    for at, source in sources[dead_end] {
      invariant moves_left.size == moves.size and are_found_once(found, is_done, moves_left)
      invariant every node in 0..moves.size {
        moves_left[node]
          == moves_not_done(moves[node], is_done) + sources[dead_end][at..].count_of(node)
      }

      moves_left[source] -= 1
      if moves_left[source] == 0 { found.push(source) }
    }
  }

  prove every node in 0..moves.size {
    if is_done[node] { ends_within(moves, node, moves.size) }
  } by {
    ends_within_more(moves, node, is_done.count_of(true), moves.size)
  }

  moves_left.map(count => count == 0)
}

// Lists the nodes that lead to each node, once for each move.
fn list_sources(moves: [List<Move>]) -> List<List<Size>> {
  proved require stay_inside(moves)
  claim result.size == moves.size and are_sources(result, moves, moves.size, [])
  claim every listed in result {
    every source in listed { source < moves.size }
  }

  var sources = List.filled(moves.size, List<Size>())
  for node, own in moves {
    invariant sources.size == moves.size and are_sources(sources, moves, node, [])
    invariant every listed in sources {
      every source in listed { source < moves.size }
    }

    for at, move in own {
      invariant sources.size == moves.size and are_sources(sources, moves, node, own[..at])

      sources[move.target].push(node)
    }
  }

  sources
}
