// Why the matcher's safe moves spell just the clean streams, dead ends and all.
part of bridges

spec fn is_graph(rules: Rules, matcher: Matcher, moves: [List<Move>]) -> Bool {
  matcher.finds_only(rules.forbidden)
    and (every sequence in rules.forbidden { matcher.catches(sequence) })
    and machine.has_safe_moves(moves, matcher, rules.alphabet)
    and every own in moves { machine.are_in_order(own) }
}

proof fn reads_join(matcher: Matcher, first: [u8], second: [u8]) {
  claim matcher.node_after(root, first + second)
    == matcher.node_after(matcher.node_after(root, first), second)

  if not second.is_empty() { reads_join(matcher, first, second[..second.size - 1]) }
}

proof fn new_sequence_is_caught(matcher: Matcher, before: [u8], symbol: u8, sequence: [u8]) {
  spec stream = before + [symbol]

  require matcher.catches(sequence), not before.contains(sequence)

  claim if stream.contains(sequence) { matcher.is_match(matcher.node_after(root, stream)) }

  if stream.contains(sequence) {
    reads_join(matcher, stream[..stream.size - sequence.size], sequence)
  }
}

proof fn move_keeps_clean(
  rules: Rules,
  matcher: Matcher,
  moves: [List<Move>],
  stream: [u8],
  symbol: u8,
) {
  require is_graph(rules, matcher, moves), rules.is_clean(stream)

  spec own = moves[matcher.node_after(root, stream)]

  claim rules.is_clean(stream + [symbol]) == any move in own { move.first <= symbol <= move.last }
  claim every move in own {
    if move.first <= symbol <= move.last {
      move.target == matcher.node_after(root, stream + [symbol])
    }
  }

  if rules.is_clean(stream + [symbol]) {
    machine.clean_stream_makes_no_match(rules, matcher, stream, symbol)
  }

  if not matcher.is_match(matcher.node_after(root, stream + [symbol])) {
    prove every sequence in rules.forbidden { not (stream + [symbol]).contains(sequence) } by {
      new_sequence_is_caught(matcher, stream, symbol, sequence)
    }
  }
}

proof fn walk_keeps_clean(
  rules: Rules,
  matcher: Matcher,
  moves: [List<Move>],
  stream: [u8],
  more: [u8],
) {
  require is_graph(rules, matcher, moves), rules.is_clean(stream)
  claim if machine.walk(moves, matcher.node_after(root, stream), more) is some(node) {
    rules.is_clean(stream + more) and node == matcher.node_after(root, stream + more)
  } else {
    not rules.is_clean(stream + more)
  }

  if more.last() is some(last) {
    before = more[..more.size - 1]
    walk_keeps_clean(rules, matcher, moves, stream, before)
    if rules.is_clean(stream + before) {
      move_keeps_clean(rules, matcher, moves, stream + before, last)
    }
  }
}

proof fn stream_has_path(
  rules: Rules,
  matcher: Matcher,
  moves: [List<Move>],
  prefix: [u8],
  stream: [u8],
) {
  require is_graph(rules, matcher, moves), prefix.is_prefix_of(stream), rules.is_clean(stream)
  claim reach.has_path(
    moves,
    matcher.node_after(root, prefix),
    stream.size - prefix.size,
    matcher.node_after(root, stream),
  )

  if stream.size > prefix.size {
    before = stream[..stream.size - 1]
    last = stream[stream.size - 1]
    stream_has_path(rules, matcher, moves, prefix, before)
    move_keeps_clean(rules, matcher, moves, before, last)
  }
}

// Whether a clean stream has `gap` symbols after the prefix, and leads to this node.
spec fn arrives(
  rules: Rules,
  matcher: Matcher,
  stream: [u8],
  prefix: [u8],
  gap: Int,
  node: Int,
) -> Bool {
  prefix.is_prefix_of(stream)
    and stream.size == prefix.size + gap
    and rules.is_clean(stream)
    and matcher.node_after(root, stream) == node
}

spec fn can_arrive(rules: Rules, matcher: Matcher, prefix: [u8], gap: Int, node: Int) -> Bool {
  any stream: Stream { arrives(rules, matcher, stream.symbols, prefix, gap, node) }
}

proof fn path_has_stream(
  rules: Rules,
  matcher: Matcher,
  moves: [List<Move>],
  prefix: [u8],
  gap: Int,
  node: Int,
) {
  spec from = matcher.node_after(root, prefix)

  require is_graph(rules, matcher, moves), rules.is_clean(prefix), gap >= 0
  require reach.has_path(moves, from, gap, node)

  claim can_arrive(rules, matcher, prefix, gap, node)

  decreases gap

  if gap > 0 {
    prove every source in 0..moves.size {
      every move in moves[source] {
        if reach.has_path(moves, from, gap - 1, source) {
          can_arrive(rules, matcher, prefix, gap, move.target)
        }
      }
    } by {
      path_has_stream(rules, matcher, moves, prefix, gap - 1, source)
      prove every before: Stream {
        if arrives(rules, matcher, before.symbols, prefix, gap - 1, source) {
          can_arrive(rules, matcher, prefix, gap, move.target)
        }
      } by {
        move_keeps_clean(rules, matcher, moves, before.symbols, move.first)
      }
    }
  }
}

// What `find_dead_ends` claims.
spec fn marks_dead_ends(is_dead_end: [Bool], moves: [List<Move>]) -> Bool {
  is_dead_end.size == moves.size and machine.stay_inside(moves) and every node in 0..moves.size {
    if is_dead_end[node] {
      machine.ends_within(moves, node, moves.size)
    } else {
      any move in moves[node] { not is_dead_end[move.target] }
    }
  }
}

proof fn live_stream_goes_on(
  rules: Rules,
  matcher: Matcher,
  moves: [List<Move>],
  is_dead_end: [Bool],
  stream: [u8],
  count: Int,
) {
  spec node = matcher.node_after(root, stream)

  require is_graph(rules, matcher, moves), marks_dead_ends(is_dead_end, moves)
  require rules.is_clean(stream), not is_dead_end[node]

  claim rules.can_go_on(stream, count)

  decreases count

  if count > 0 and moves[node].first_where(move => not is_dead_end[move.target]) is some(move) {
    move_keeps_clean(rules, matcher, moves, stream, move.first)
    live_stream_goes_on(rules, matcher, moves, is_dead_end, stream + [move.first], count - 1)
    machine.goes_on_by(rules, stream, move.first, count)
  }
}

proof fn allowed_is_live(
  rules: Rules,
  matcher: Matcher,
  moves: [List<Move>],
  is_dead_end: [Bool],
  stream: [u8],
) {
  require is_graph(rules, matcher, moves), marks_dead_ends(is_dead_end, moves)

  spec is_live = rules.is_clean(stream) and not is_dead_end[matcher.node_after(root, stream)]

  claim rules.allows(stream) == is_live

  machine.allowed_stream_lasts(rules, matcher, moves, stream, moves.size)
  if is_live {
    prove every count: Size { rules.can_go_on(stream, count) } by {
      live_stream_goes_on(rules, matcher, moves, is_dead_end, stream, count)
    }
  }
}
