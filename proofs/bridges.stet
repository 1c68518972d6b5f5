// Why the table has just the bridges that the rules do, and the search may stop at a repeat.
part of bridges

// Whether a row says which streams have a bridge of this length.
spec fn is_row(row: [Bool], rules: Rules, matcher: Matcher, length: Int, suffix: [u8]) -> Bool {
  row.size == matcher.node_count() and every stream: Stream {
    if rules.is_clean(stream.symbols) {
      row[matcher.node_after(root, stream.symbols)]
        == rules.has_bridge(stream.symbols, length, suffix)
    }
  }
}

// What bridges are being looked for. Each step of the search has it, only to state its claims.
spec data Search { rules: Rules, matcher: Matcher, prefix: List<u8>, gap: Size, suffix: List<u8> }

spec fn Search.has_row(self, row: [Bool], length: Int) -> Bool {
  is_row(row, @rules, @matcher, length, @suffix)
}

spec fn is_table(
  fits: [List<Bool>],
  rules: Rules,
  matcher: Matcher,
  moves: [List<Move>],
  suffix: [u8],
) -> Bool {
  opaque

  is_graph(rules, matcher, moves)
    and every length, row in fits { is_row(row, rules, matcher, length, suffix) }
}

proof fn bridged_stream_is_clean(rules: Rules, stream: [u8], length: Int, suffix: [u8]) {
  claim if rules.has_bridge(stream, length, suffix) { rules.is_clean(stream) }
  decreases length

  if length > 0 {
    prove every symbol: u8 {
      if rules.has_bridge(stream + [symbol], length - 1, suffix) { rules.is_clean(stream) }
    } by {
      bridged_stream_is_clean(rules, stream + [symbol], length - 1, suffix)
    }
  }
}

proof fn row_answers(
  row: [Bool],
  rules: Rules,
  matcher: Matcher,
  length: Int,
  suffix: [u8],
  stream: Stream,
) {
  require is_row(row, rules, matcher, length, suffix)
  claim rules.has_bridge(stream.symbols, length, suffix)
    == (rules.is_clean(stream.symbols) and row[matcher.node_after(root, stream.symbols)])

  bridged_stream_is_clean(rules, stream.symbols, length, suffix)
}

proof fn first_row_follows(
  row: [Bool],
  rules: Rules,
  matcher: Matcher,
  moves: [List<Move>],
  suffix: [u8],
) {
  require is_graph(rules, matcher, moves), row.size == moves.size
  require every node in 0..moves.size {
    row[node] == (machine.walk(moves, node, suffix) is not none)
  }

  claim is_row(row, rules, matcher, 0, suffix)

  prove every stream: Stream {
    if rules.is_clean(stream.symbols) {
      row[matcher.node_after(root, stream.symbols)] == rules.has_bridge(stream.symbols, 0, suffix)
    }
  } by {
    walk_keeps_clean(rules, matcher, moves, stream.symbols, suffix)
  }
}

// A bridge can begin with just the symbols of the moves that lead into the row before.
proof fn symbol_begins_bridge(
  row: [Bool],
  rules: Rules,
  matcher: Matcher,
  moves: [List<Move>],
  length: Int,
  suffix: [u8],
  stream: [u8],
  symbol: u8,
) {
  require is_graph(rules, matcher, moves), is_row(row, rules, matcher, length, suffix)
  require rules.is_clean(stream)
  claim rules.has_bridge(stream + [symbol], length, suffix)
    == any move in moves[matcher.node_after(root, stream)] {
      move.first <= symbol <= move.last and row[move.target]
    }

  move_keeps_clean(rules, matcher, moves, stream, symbol)
  row_answers(row, rules, matcher, length, suffix, Stream { symbols: stream + [symbol] })
}

proof fn next_row_follows(
  longer: [Bool],
  row: [Bool],
  rules: Rules,
  matcher: Matcher,
  moves: [List<Move>],
  length: Int,
  suffix: [u8],
) {
  require is_graph(rules, matcher, moves), length >= 0, is_row(row, rules, matcher, length, suffix)
  require longer.size == moves.size
  require every node, own in moves {
    longer[node] == any move in own { row[move.target] }
  }

  claim is_row(longer, rules, matcher, length + 1, suffix)

  prove every stream: Stream {
    if rules.is_clean(stream.symbols) {
      longer[matcher.node_after(root, stream.symbols)]
        == rules.has_bridge(stream.symbols, length + 1, suffix)
    }
  } by {
    spec node = matcher.node_after(root, stream.symbols)
    prove every symbol: u8 {
      if rules.has_bridge(stream.symbols + [symbol], length, suffix) { longer[node] }
    } by {
      symbol_begins_bridge(row, rules, matcher, moves, length, suffix, stream.symbols, symbol)
    }

    if moves[node].first_where(move => row[move.target]) is some(move) {
      symbol_begins_bridge(row, rules, matcher, moves, length, suffix, stream.symbols, move.first)
      bridges_by(rules, stream.symbols, move.first, length, suffix)
    }
  }
}

proof fn bridges_by(rules: Rules, stream: [u8], symbol: u8, length: Int, suffix: [u8]) {
  require length >= 0, rules.has_bridge(stream + [symbol], length, suffix)
  claim rules.has_bridge(stream, length + 1, suffix)
}

proof fn lowest_symbol_is_chosen(
  rules: Rules,
  stream: [u8],
  length: Int,
  suffix: [u8],
  symbol: u8,
  from: u8,
) {
  require from <= symbol, rules.has_bridge(stream + [symbol], length, suffix)
  require every lower: u8 {
    if lower < symbol { not rules.has_bridge(stream + [lower], length, suffix) }
  }

  claim rules.bridge_symbol(stream, length + 1, suffix, from) == symbol
  decreases 255 - from

  if from < symbol {
    lowest_symbol_is_chosen(rules, stream, length, suffix, symbol, from + 1)
  }
}

proof fn first_move_begins_bridge(
  row: [Bool],
  rules: Rules,
  matcher: Matcher,
  moves: [List<Move>],
  length: Int,
  suffix: [u8],
  stream: [u8],
) {
  require is_graph(rules, matcher, moves), length >= 0, is_row(row, rules, matcher, length, suffix)
  require rules.has_bridge(stream, length + 1, suffix)

  spec own = moves[matcher.node_after(root, stream)]

  claim own.first_where(move => row[move.target]) is some(move)
    and rules.bridge_symbol(stream, length + 1, suffix, 0) == move.first
    and rules.has_bridge(stream + [move.first], length, suffix)
    and matcher.node_after(root, stream + [move.first]) == move.target

  bridged_stream_is_clean(rules, stream, length + 1, suffix)
  prove every symbol: u8 {
    rules.has_bridge(stream + [symbol], length, suffix)
      == any move in own { move.first <= symbol <= move.last and row[move.target] }
  } by {
    symbol_begins_bridge(row, rules, matcher, moves, length, suffix, stream, symbol)
  }

  if own.first_where(move => row[move.target]) is some(move) {
    lowest_symbol_is_chosen(rules, stream, length, suffix, move.first, 0)
  }
}

// Whether these are just the nodes that the allowed streams with `gap` symbols after the prefix
// lead to.
spec fn are_head_nodes(
  nodes: [Int],
  rules: Rules,
  matcher: Matcher,
  prefix: [u8],
  gap: Int,
) -> Bool {
  (every stream: Stream {
    if rules.is_head(stream.symbols, prefix, gap) {
      nodes.has(matcher.node_after(root, stream.symbols))
    }
  })
    and every node in nodes {
      any stream: Stream {
        rules.is_head(stream.symbols, prefix, gap)
          and matcher.node_after(root, stream.symbols) == node
      }
    }
}

proof fn ends_are_found(
  ends: [Int],
  is_reached: [Bool],
  is_dead_end: [Bool],
  rules: Rules,
  matcher: Matcher,
  moves: [List<Move>],
  prefix: [u8],
  gap: Size,
) {
  require is_graph(rules, matcher, moves),
    rules.is_clean(prefix),
    marks_dead_ends(is_dead_end, moves)
  require reach.are_ends(is_reached, moves, matcher.node_after(root, prefix), gap)
  require every node in ends {
    0 <= node < moves.size and is_reached[node] and not is_dead_end[node]
  }

  require every node in 0..moves.size {
    if is_reached[node] and not is_dead_end[node] { ends.has(node) }
  }

  claim are_head_nodes(ends, rules, matcher, prefix, gap)

  prove every stream: Stream {
    if rules.is_head(stream.symbols, prefix, gap) {
      ends.has(matcher.node_after(root, stream.symbols))
    }
  } by {
    allowed_is_live(rules, matcher, moves, is_dead_end, stream.symbols)
    stream_has_path(rules, matcher, moves, prefix, stream.symbols)
  }

  prove every node in ends {
    any stream: Stream {
      rules.is_head(stream.symbols, prefix, gap)
        and matcher.node_after(root, stream.symbols) == node
    }
  } by {
    path_has_stream(rules, matcher, moves, prefix, gap, node)
  }
}

proof fn row_decides(
  row: [Bool],
  nodes: [Int],
  rules: Rules,
  matcher: Matcher,
  prefix: [u8],
  gap: Int,
  length: Int,
  suffix: [u8],
) {
  require is_row(row, rules, matcher, length, suffix),
    are_head_nodes(nodes, rules, matcher, prefix, gap)
  claim rules.always_bridges(prefix, gap, length, suffix) == every node in nodes { row[node] }
}

// Whether every stream that has a bridge of length `a` has one of length `b`.
spec fn bridges_imply(rules: Rules, a: Int, b: Int, suffix: [u8]) -> Bool {
  every stream: Stream {
    if rules.has_bridge(stream.symbols, a, suffix) { rules.has_bridge(stream.symbols, b, suffix) }
  }
}

proof fn same_row_implies(
  row: [Bool],
  rules: Rules,
  matcher: Matcher,
  a: Int,
  b: Int,
  suffix: [u8],
) {
  require is_row(row, rules, matcher, a, suffix), is_row(row, rules, matcher, b, suffix)
  claim bridges_imply(rules, a, b, suffix)

  prove every stream: Stream {
    if rules.has_bridge(stream.symbols, a, suffix) { rules.has_bridge(stream.symbols, b, suffix) }
  } by {
    row_answers(row, rules, matcher, a, suffix, stream)
  }
}

proof fn longer_bridges_imply(
  rules: Rules,
  a: Int,
  b: Int,
  suffix: [u8],
  more: Int,
  stream: Stream,
) {
  require a >= 0, b >= 0, more >= 0, bridges_imply(rules, a, b, suffix)
  require rules.has_bridge(stream.symbols, a + more, suffix)
  claim rules.has_bridge(stream.symbols, b + more, suffix)
  decreases more

  if more > 0 {
    prove every symbol: u8 {
      if rules.has_bridge(stream.symbols + [symbol], a + more - 1, suffix) {
        rules.has_bridge(stream.symbols, b + more, suffix)
      }
    } by {
      longer_bridges_imply(rules, a, b, suffix, more - 1, Stream {
        symbols: stream.symbols + [symbol],
      })
    }
  }
}

// If a length after the repeat would do, so would one that's a round shorter.
proof fn nothing_is_new(
  rules: Rules,
  prefix: [u8],
  gap: Int,
  suffix: [u8],
  earlier: Int,
  repeat: Int,
  length: Int,
) {
  require 0 <= earlier < repeat, length >= 0, bridges_imply(rules, repeat, earlier, suffix)
  require every shorter in 0..repeat { not rules.always_bridges(prefix, gap, shorter, suffix) }
  claim not rules.always_bridges(prefix, gap, length, suffix)
  decreases length

  if length >= repeat {
    spec more = length - repeat
    nothing_is_new(rules, prefix, gap, suffix, earlier, repeat, earlier + more)
    prove every stream: Stream {
      if rules.has_bridge(stream.symbols, length, suffix) {
        rules.has_bridge(stream.symbols, earlier + more, suffix)
      }
    } by {
      longer_bridges_imply(rules, repeat, earlier, suffix, more, stream)
    }
  }
}
