// Why the matcher raises no false alarm. Each node has a label, and a stream only leads to a node
// whose label it ends with. A node is only a match if its label ends with a forbidden sequence.
part of matcher

pub spec fn is_ending(ending: [u8], stream: [u8]) -> Bool {
  ending.size <= stream.size and stream[stream.size - ending.size..] == ending
}

pub spec fn ends_in_any(stream: [u8], forbidden: [List<u8>]) -> Bool {
  any sequence in forbidden { is_ending(sequence, stream) }
}

spec fn label_of(labels: [List<u8>], node: Int) -> [u8] {
  if 0 <= node < labels.size { labels[node] } else { [] }
}

spec fn have_own_columns(forbidden: [List<u8>], columns: [u16; 256]) -> Bool {
  every sequence in forbidden {
    every symbol in sequence {
      every other: u8 {
        if columns[other] == columns[symbol] { other == symbol }
      }
    }
  }
}

spec fn leads_to_endings(
  row: [Size],
  columns: [u16; 256],
  labels: [List<u8>],
  label: [u8],
) -> Bool {
  every symbol: u8 {
    columns[symbol] < row.size
      and row[columns[symbol]] < labels.size
      and is_ending(labels[row[columns[symbol]]], label + [symbol])
  }
}

spec fn are_labels(labels: [List<u8>], next: [List<Size>], columns: [u16; 256]) -> Bool {
  labels.size > root
    and labels.size >= next.size
    and labels[root].is_empty()
    and every node in 0..next.size { leads_to_endings(next[node], columns, labels, labels[node]) }
}

spec fn fall_to_endings(fallbacks: [Size], labels: [List<u8>]) -> Bool {
  fallbacks.size == labels.size and every node in 0..labels.size {
    fallbacks[node] < labels.size and is_ending(labels[fallbacks[node]], labels[node])
  }
}

// Where a node's label begins a sequence, the next symbol leads to the label that's one longer.
spec fn spell_sequences(
  next: [List<Size>],
  columns: [u16; 256],
  labels: [List<u8>],
  forbidden: [List<u8>],
) -> Bool {
  next.size <= labels.size and every node in 0..next.size {
    every sequence in forbidden {
      spells_on(next[node], columns, labels, labels[node], sequence)
    }
  }
}

spec fn spells_on(
  row: [Size],
  columns: [u16; 256],
  labels: [List<u8>],
  label: [u8],
  sequence: [u8],
) -> Bool {
  if label.size < sequence.size and label.is_prefix_of(sequence) {
    columns[sequence[label.size]] < row.size
      and row[columns[sequence[label.size]]] < labels.size
      and labels[row[columns[sequence[label.size]]]] == sequence[..label.size + 1]
  } else {
    true
  }
}

// Whether this lists just the sequences that begin with a label.
spec fn Prefix.is_of(self, label: [u8], forbidden: [List<u8>]) -> Bool {
  @depth == label.size
    and (every index in @sequences {
      index < forbidden.size and label.is_prefix_of(forbidden[index])
    })
    and every index in 0..forbidden.size {
      if label.is_prefix_of(forbidden[index]) { @sequences.has(index) }
    }
}

spec fn are_real_matches(matches: [Bool], labels: [List<u8>], forbidden: [List<u8>]) -> Bool {
  matches.size == labels.size and every node in 0..matches.size {
    if matches[node] { ends_in_any(labels[node], forbidden) }
  }
}

proof fn label_is_ending(matcher: Matcher, stream: [u8]) {
  claim is_ending(matcher.labels[matcher.node_after(root, stream)], stream)

  if stream.last() is some(last) {
    before = stream[..stream.size - 1]
    label_is_ending(matcher, before)
  }
}

pub proof fn match_is_real(matcher: Matcher, forbidden: [List<u8>], stream: [u8]) {
  require matcher.finds_only(forbidden), matcher.is_match(matcher.node_after(root, stream))
  claim ends_in_any(stream, forbidden)

  label_is_ending(matcher, stream)
}
