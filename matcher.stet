// Recognizes the forbidden sequences in a stream, one symbol at a time, with an Aho-Corasick
// automaton. A node stands for the longest ending of the stream that begins a forbidden sequence.

part proofs/matcher, proofs/labels

pub const root = 0

pub type Matcher {
  // Each symbol's column in `next`. The symbols that no sequence has all share column 0.
  columns: [u16; 256],

  // The node that follows each node, by column.
  next: List<List<Size>>,

  // For each node, whether the stream now ends with a forbidden sequence.
  matches: List<Bool>,

  // The symbols that each node stands for.
  labels: ProofOnly<List<List<u8>>>,
}
  claim @matches.size == @next.size and is_table(@next, @columns)
  claim are_labels(@labels, @next, @columns)

pub fn Matcher.new(forbidden: [List<u8>]) -> Matcher {
  // Whatever came before a forbidden sequence, it ends in a match.
  claim every sequence in forbidden { result.catches(sequence) }

  // Nothing else does.
  claim result.finds_only(forbidden)

  (columns, width) = assign_columns(forbidden)
  (next, fallbacks, labels) = build_nodes(forbidden, columns, width)

  var matches = List.filled(next.size, false)
  for index, sequence in forbidden {
    invariant every i in 0..index { matches[walk(next, columns, root, forbidden[i])] }

    var node = root
    for at, symbol in sequence {
      invariant node == walk(next, columns, root, sequence[..at])
      invariant label_of(labels, node) == sequence[..at]

      node = next[node][columns[symbol]]
    }

    matches[node] = true
  }

  // A forbidden sequence may also be the ending of a longer one's beginning.
  for node in 1..next.size {
    invariant every sequence in forbidden { matches[walk(next, columns, root, sequence)] }

    if matches[fallbacks[node]] { matches[node] = true }
  }

  prove every sequence in forbidden {
    every node in 0..next.size { matches[walk(next, columns, node, sequence)] }
  } by {
    match_from_any_node(next, columns, width, fallbacks, matches, sequence)
  }

  Matcher { columns, next, matches, labels }
}

pub fn Matcher.node_count(self) -> Size { @next.size }

pub fn Matcher.step(self, node: Size, symbol: u8) -> Size {
  require node < @next.size
  claim never panics

  @next[node][@columns[symbol]]
}

pub fn Matcher.is_match(self, node: Size) -> Bool {
  require node < @next.size
  claim never panics

  @matches[node]
}

// Returns the node that a whole stream leads to.
pub fn Matcher.read(self, stream: [u8]) -> Size {
  claim result == @node_after(root, stream)

  var node: Size = root
  for symbol in stream { node = @step(node, symbol) }
  node
}

pub spec fn Matcher.node_after(self, node: Int, stream: [u8]) -> Int {
  require 0 <= node < @next.size

  walk(@next, @columns, node, stream)
}

pub spec fn Matcher.catches(self, sequence: [u8]) -> Bool {
  every node in 0..@next.size { @matches[@node_after(node, sequence)] }
}

pub spec fn Matcher.finds_only(self, forbidden: [List<u8>]) -> Bool {
  are_real_matches(@matches, @labels, forbidden)
}

// Returns each symbol's column, and the number of columns.
fn assign_columns(forbidden: [List<u8>]) -> ([u16; 256], Size) {
  claim every symbol in 0..256 { result.0[symbol] < result.1 }
  claim have_own_columns(forbidden, result.0)

  var is_used = [false; 256]
  for index, sequence in forbidden {
    invariant every i in 0..index {
      every symbol in forbidden[i] { is_used[symbol] }
    }

    for symbol in sequence { is_used[symbol] = true }
  }

  var columns = [u16(0); 256], width = 1
  for symbol in 0..256 {
    invariant every a in 0..256 {
      columns[a] < width and (columns[a] != 0) == (a < symbol and is_used[a])
    }

    invariant every a in 0..256 {
      every b in 0..256 {
        if columns[a] == columns[b] { a == b or columns[a] == 0 }
      }
    }

    if is_used[symbol] {
      columns[symbol] = u16(width)
      width += 1
    }
  }

  (columns, width)
}

// A node whose row isn't built yet. It stands for the first `depth` symbols of these sequences.
data Prefix { depth: Size, sequences: List<Size> }

// Returns each node's row, its fallback, which is the node for its next shorter ending, and its
// label. Nodes are numbered shortest first, so a row can start as a copy of its fallback's.
fn build_nodes(
  forbidden: [List<u8>],
  columns: [u16; 256],
  width: Size,
) -> (List<List<Size>>, List<Size>, ProofOnly<List<List<u8>>>) {
  proved require have_own_columns(forbidden, columns)
  proved require every symbol in 0..256 { columns[symbol] < width }
  claim result.0.size == result.1.size and are_linked(result.0, result.1, width)
  claim result.2.size == result.0.size and are_labels(result.2, result.0, columns)
  claim fall_to_endings(result.1, result.2)
    and spell_sequences(result.0, columns, result.2, forbidden)

  var next = List<List<Size>>(), fallbacks: List<Size> = [root]
  var prefixes: List<Prefix> = [
    Prefix { depth: 0, sequences: List.filled_by(forbidden.size, i => i) },
  ]
  spec var labels: List<List<u8>> = [[]]
  spec var level = 0
  spec var level_end = 1
  while next.size < fallbacks.size {
    invariant next.size <= fallbacks.size and are_linked(next, fallbacks, width)
    invariant labels.size == fallbacks.size and prefixes.size == fallbacks.size
    invariant are_labels(labels, next, columns) and fall_to_endings(fallbacks, labels)
    invariant every waiting in next.size..prefixes.size {
      prefixes[waiting].is_of(labels[waiting], forbidden)
    }

    // The nodes that wait are `level` deep up to `level_end`, and one deeper after it.
    invariant every waiting in next.size..labels.size {
      labels[waiting].size == level + Int(waiting >= level_end)
    }

    invariant next.size < level_end <= fallbacks.size or next.size == fallbacks.size

    decreases ((1 << 56) - level, level_end - next.size)

    node = next.size
    depth = prefixes[node].depth
    first_child = fallbacks.size
    var row = if node == root { List<Size>.filled(width, root) } else { copy next[fallbacks[node]] }
    spec label = labels[node]
    spec known = labels
    sequences = replace(edit prefixes[node].sequences, [])
    for at, index in sequences {
      invariant first_child <= fallbacks.size and are_linked(next, fallbacks, width)
      invariant is_linked_row(row, node, next, fallbacks, width)
      invariant every column in 0..width {
        if node != root and row[column] < first_child {
          row[column] == next[fallbacks[node]][column]
        }
      }

      invariant labels.size == fallbacks.size and prefixes.size == fallbacks.size
      invariant fall_to_endings(fallbacks, labels) and leads_to_endings(row, columns, labels, label)
      invariant every waiting in node + 1..first_child {
        prefixes[waiting].is_of(known[waiting], forbidden)
      }

      // Each child is one symbol deeper, and only lists sequences that begin with its label.
      invariant every child in first_child..labels.size {
        labels[child].size == depth + 1
          and prefixes[child].depth == depth + 1
          and row[columns[labels[child][depth]]] == child
      }

      invariant every child in first_child..labels.size {
        every i in prefixes[child].sequences {
          i < forbidden.size and labels[child].is_prefix_of(forbidden[i])
        }
      }

      // Each sequence so far that goes on has been passed to a child.
      invariant every i in 0..at {
        if forbidden[sequences[i]].get(depth) is some(symbol) {
          row[columns[symbol]] >= first_child
            and prefixes[row[columns[symbol]]].sequences.has(sequences[i])
        }
      }

      symbol = forbidden[index].get(depth) else continue
      column = columns[symbol]
      if row[column] < first_child {
        fallbacks.push(row[column])
        prefixes.push(Prefix { depth: depth + 1, sequences: [] })
        row[column] = fallbacks.size - 1
        spec labels = labels + [label + [symbol]]
      }

      prefixes[row[column]].sequences.push(index)
    }

    next.push(row)
    spec level += Int(next.size == level_end)
    spec level_end = if next.size == level_end { fallbacks.size } else { level_end }
  }

  (next, fallbacks, proof_only(labels))
}
