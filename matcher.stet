// Recognizes the forbidden sequences in a stream, one symbol at a time, with an Aho-Corasick
// automaton. A node stands for the longest ending of the stream that begins a forbidden sequence.

part proofs/matcher

pub const root = 0

pub type Matcher {
  // Each symbol's column in `next`. The symbols that no sequence has all share column 0.
  columns: [u16; 256],

  // The node that follows each node, by column.
  next: List<List<Size>>,

  // For each node, whether the stream now ends with a forbidden sequence.
  matches: List<Bool>,
}
  claim @matches.size == @next.size and is_table(@next, @columns)

pub fn Matcher.new(forbidden: [List<u8>]) -> Matcher {
  // Whatever came before a forbidden sequence, it ends in a match.
  claim every sequence in forbidden { result.catches(sequence) }

  (columns, width) = assign_columns(forbidden)
  (next, fallbacks) = build_nodes(forbidden, columns, width)

  var matches = List.filled(next.size, false)
  for index, sequence in forbidden {
    invariant every i in 0..index { matches[walk(next, columns, root, forbidden[i])] }

    var node = root
    for at, symbol in sequence {
      invariant node == walk(next, columns, root, sequence[..at])

      node = next[node][columns[symbol]]
    }

    matches[node] = true
  }

  // A forbidden sequence may also be the ending of a longer one's beginning.
  for node in 1..next.size {
    invariant every sequence in forbidden { matches[walk(next, columns, root, sequence)] }

    if matches[fallbacks[node]] { matches[node] = true }
  }

  prove every sequence in forbidden {
    every node in 0..next.size { matches[walk(next, columns, node, sequence)] }
  } by {
    match_from_any_node(next, columns, width, fallbacks, matches, sequence)
  }

  Matcher { columns, next, matches }
}

pub fn Matcher.node_count(self) -> Size { @next.size }

pub fn Matcher.step(self, node: Size, symbol: u8) -> Size { @next[node][@columns[symbol]] }

pub fn Matcher.is_match(self, node: Size) -> Bool { @matches[node] }

pub spec fn Matcher.node_after(self, node: Int, stream: [u8]) -> Int {
  require 0 <= node < @next.size

  walk(@next, @columns, node, stream)
}

pub spec fn Matcher.catches(self, sequence: [u8]) -> Bool {
  every node in 0..@next.size { @matches[@node_after(node, sequence)] }
}

// Returns each symbol's column, and the number of columns.
fn assign_columns(forbidden: [List<u8>]) -> ([u16; 256], Size) {
  claim every symbol in 0..256 { result.0[symbol] < result.1 }

  var is_used = [false; 256]
  for sequence in forbidden {
    for symbol in sequence { is_used[symbol] = true }
  }

  var columns = [u16(0); 256], width = 1
  for symbol in 0..256 {
    if is_used[symbol] {
      columns[symbol] = u16(width)
      width += 1
    }
  }

  (columns, width)
}

// A node whose row isn't built yet. It stands for the first `depth` symbols of these sequences.
data Prefix { depth: Size, sequences: List<Size> }

// Returns each node's row, and its fallback, which is the node for its next shorter ending. Nodes
// are numbered shortest first, so a row can start as a copy of its fallback's.
fn build_nodes(
  forbidden: [List<u8>],
  columns: [u16; 256],
  width: Size,
) -> (List<List<Size>>, List<Size>) {
  claim result.0.size == result.1.size and are_linked(result.0, result.1, width)

  var next = List<List<Size>>(), fallbacks: List<Size> = [root]
  var prefixes: List<Prefix> = [
    Prefix { depth: 0, sequences: List.filled_by(forbidden.size, i => i) },
  ]
  while next.size < fallbacks.size {
    invariant next.size <= fallbacks.size and are_linked(next, fallbacks, width)

    node = next.size
    depth = prefixes[node].depth
    first_child = fallbacks.size
    var row = if node == root { List<Size>.filled(width, root) } else { copy next[fallbacks[node]] }
    for index in replace(edit prefixes[node].sequences, []) {
      invariant first_child <= fallbacks.size and are_linked(next, fallbacks, width)
      invariant is_linked_row(row, node, next, fallbacks, width)
      invariant every column in 0..width {
        if node != root and row[column] < first_child {
          row[column] == next[fallbacks[node]][column]
        }
      }

      symbol = forbidden[index].get(depth) else continue
      column = columns[symbol]
      if row[column] < first_child {
        fallbacks.push(row[column])
        prefixes.push(Prefix { depth: depth + 1, sequences: [] })
        row[column] = fallbacks.size - 1
      }

      prefixes[row[column]].sequences.push(index)
    }

    next.push(row)
  }

  (next, fallbacks)
}
