// Why the machine reads every stream that the rules allow. A symbol is only left out if it makes a
// match, which is never a false alarm, or leads to a node from which every path soon ends.
part of machine

spec fn has_symbol(moves: [Move], symbol: u8) -> Bool {
  any move in moves { move.first <= symbol <= move.last }
}

spec fn has_safe_symbols(moves: [Move], matcher: Matcher, node: Size, symbols: [u8]) -> Bool {
  node < matcher.node_count() and every symbol in symbols {
    matcher.is_match(matcher.step(node, symbol)) or has_symbol(moves, symbol)
  }
}

// `safe` has just the moves from each node that don't make a match.
pub spec fn has_safe_moves(safe: [List<Move>], matcher: Matcher, alphabet: [u8]) -> Bool {
  safe.size == matcher.node_count() and every node in 0..matcher.node_count() {
    has_safe_symbols(safe[node], matcher, node, alphabet)
      and every move in safe[node] { is_safe(matcher, alphabet, node, move, move.target) }
  }
}

spec fn keeps_live_moves(kept: [Move], safe: [Move], is_dead_end: [Bool]) -> Bool {
  every move in safe {
    (is_dead_end.get(move.target) else true)
      or any same in kept { same.first == move.first and same.last == move.last }
  }
}

// Whether no path from a node has this many moves.
pub spec fn ends_within(moves: [List<Move>], node: Int, count: Int) -> Bool {
  decreases count

  count > 0
    and 0 <= node < moves.size
    and every move in moves[node] { ends_within(moves, move.target, count - 1) }
}

// A path from a node that's done only goes through those that were done before it.
spec fn are_dead_ends(moves: [List<Move>], is_done: [Bool]) -> Bool {
  every node in 0..is_done.size {
    if is_done[node] { ends_within(moves, node, is_done.count_of(true)) }
  }
}

proof fn ends_within_more(moves: [List<Move>], node: Int, count: Int, more: Int) {
  require count <= more
  claim if ends_within(moves, node, count) { ends_within(moves, node, more) }
  decreases count

  if ends_within(moves, node, count) {
    prove every move in moves[node] { ends_within(moves, move.target, more - 1) } by {
      ends_within_more(moves, move.target, count - 1, more - 1)
    }
  }
}

proof fn one_more_dead_end(moves: [List<Move>], is_done: [Bool], node: Int) {
  require is_done.size == moves.size, 0 <= node < moves.size, not is_done[node]
  require are_dead_ends(moves, is_done), moves_not_done(moves[node], is_done) == 0
  claim are_dead_ends(moves, is_done.with_item_at(node, true))

  spec count = is_done.count_of(true)
  prove every other in 0..is_done.size {
    if is_done[other] { ends_within(moves, other, count + 1) }
  } by {
    ends_within_more(moves, other, count, count + 1)
  }
}

pub proof fn clean_stream_makes_no_match(rules: Rules, matcher: Matcher, before: [u8], symbol: u8) {
  require matcher.finds_only(rules.forbidden), rules.is_clean(before + [symbol])
  claim rules.alphabet.has(symbol)
  claim not matcher.is_match(matcher.node_after(root, before + [symbol]))

  stream = before + [symbol]
  prove every sequence in rules.forbidden { not is_ending(sequence, stream) }

  if matcher.is_match(matcher.node_after(root, stream)) {
    match_is_real(matcher, rules.forbidden, stream)
  }
}

pub proof fn allowed_stream_lasts(
  rules: Rules,
  matcher: Matcher,
  safe: [List<Move>],
  stream: [u8],
  count: Int,
) {
  require matcher.finds_only(rules.forbidden), has_safe_moves(safe, matcher, rules.alphabet)
  claim if rules.can_go_on(stream, count) {
    not ends_within(safe, matcher.node_after(root, stream), count)
  }

  decreases count

  if count > 0 {
    prove every symbol: u8 {
      if rules.can_go_on(stream + [symbol], count - 1) {
        not ends_within(safe, matcher.node_after(root, stream), count)
      }
    } by {
      clean_stream_makes_no_match(rules, matcher, stream, symbol)
      allowed_stream_lasts(rules, matcher, safe, stream + [symbol], count - 1)
    }
  }
}

pub proof fn goes_on_by(rules: Rules, stream: [u8], symbol: u8, count: Int) {
  require rules.is_clean(stream), rules.can_go_on(stream + [symbol], count - 1)
  claim rules.can_go_on(stream, count)
}

proof fn beginning_is_allowed(rules: Rules, before: [u8], symbol: u8) {
  require rules.allows(before + [symbol])
  claim rules.allows(before)

  prove every count: Size { rules.can_go_on(before, count) } by {
    // It can go on by way of that symbol.
    if count > 0 { prove rules.can_go_on(before + [symbol], count - 1) }
  }
}

proof fn allowed_stream_is_read(
  rules: Rules,
  matcher: Matcher,
  safe: [List<Move>],
  is_dead_end: [Bool],
  moves: [List<Move>],
  nodes: [Size],
  stream: [u8],
) {
  require matcher.finds_only(rules.forbidden), has_safe_moves(safe, matcher, rules.alphabet)
  require is_dead_end.size == safe.size,
    every node in 0..safe.size {
      if is_dead_end[node] { ends_within(safe, node, safe.size) }
    }

  require 0 < moves.size,
    moves.size == nodes.size,
    nodes[start] == root,
    every node in nodes { node < safe.size }
  require mirror_safe_moves(moves, nodes, matcher, rules.alphabet)
  require every state in 0..moves.size {
    keeps_live_moves(moves[state], safe[nodes[state]], is_dead_end)
  }

  require rules.allows(stream)
  claim walk(moves, start, stream) is not none

  if stream.last() is some(last) {
    before = stream[..stream.size - 1]
    beginning_is_allowed(rules, before, last)
    allowed_stream_is_read(rules, matcher, safe, is_dead_end, moves, nodes, before)
    walk_follows_matcher(moves, nodes, matcher, rules.alphabet, start, before)
    clean_stream_makes_no_match(rules, matcher, before, last)
    allowed_stream_lasts(rules, matcher, safe, stream, safe.size)
  }
}

// The other way is easier, since what the machine reads is clean and every state has a move.
proof fn read_stream_goes_on(machine: Machine, rules: Rules, stream: [u8], count: Int) {
  require machine.follows(rules), machine.state_after(start, stream) is not none
  claim rules.can_go_on(stream, count)
  decreases count

  read_stream_is_clean(machine, rules, stream)
  if count > 0 {
    spec state = machine.state_after(start, stream) else start
    spec symbol = machine.moves[state][0].first
    read_stream_goes_on(machine, rules, stream + [symbol], count - 1)
    goes_on_by(rules, stream, symbol, count)
  }
}

pub proof fn read_stream_is_clean(machine: Machine, rules: Rules, stream: [u8]) {
  require machine.follows(rules), machine.state_after(start, stream) is not none
  claim rules.is_clean(stream)

  walk_keeps_to_alphabet(machine, stream, rules.alphabet)
  prove every sequence in rules.forbidden { not stream.contains(sequence) } by {
    walk_has_no_sequence(machine, stream, sequence)
  }
}

pub proof fn reads_just_allowed(machine: Machine, rules: Rules, stream: [u8]) {
  require machine.follows(rules)
  claim rules.allows(stream) == (machine.state_after(start, stream) is not none)

  if machine.state_after(start, stream) is not none {
    prove every count: Size { rules.can_go_on(stream, count) } by {
      read_stream_goes_on(machine, rules, stream, count)
    }
  }
}
