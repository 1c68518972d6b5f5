// Why the matcher catches a forbidden sequence whatever came before it. The root is at the end of
// every node's chain of fallbacks, and reading a symbol keeps one node in the other's chain. So the
// node that the sequence leads to from the root, which is a match, is in the chain of the node that
// it leads to from anywhere else.
part of matcher

spec fn is_table(next: [List<Size>], columns: [u16; 256]) -> Bool {
  next.size >= 1 and every node in 0..next.size {
    every symbol in 0..256 {
      columns[symbol] < next[node].size and next[node][columns[symbol]] < next.size
    }
  }
}

spec fn walk(next: [List<Size>], columns: [u16; 256], node: Int, stream: [u8]) -> Int {
  require is_table(next, columns), 0 <= node < next.size
  claim 0 <= result < next.size

  last = stream.last() else return node
  next[walk(next, columns, node, stream[..stream.size - 1])][columns[last]]
}

// Each entry is the same as in the fallback's row, or else falls back to that.
spec fn is_linked_row(
  row: [Size],
  node: Int,
  next: [List<Size>],
  fallbacks: [Size],
  width: Int,
) -> Bool {
  require 0 <= node < fallbacks.size
  require node == root or fallbacks[node] < next.size and next[fallbacks[node]].size == width

  row.size == width and every column in 0..width {
    row[column] < fallbacks.size
      and (node == root
        or row[column] == next[fallbacks[node]][column]
        or row[column] != root and fallbacks[row[column]] == next[fallbacks[node]][column])
  }
}

spec fn are_linked(next: [List<Size>], fallbacks: [Size], width: Int) -> Bool {
  1 <= fallbacks.size
    and next.size <= fallbacks.size
    and (every node in 1..fallbacks.size { fallbacks[node] < node })
    and (every node in 0..next.size { next[node].size == width })
    and every node in 0..next.size { is_linked_row(next[node], node, next, fallbacks, width) }
}

// Whether `ending` is the node itself, or is in its chain of fallbacks.
spec fn falls_to(fallbacks: [Size], node: Int, ending: Int) -> Bool {
  decreases node

  node == ending
    or 0 < node < fallbacks.size
      and fallbacks[node] < node
      and falls_to(fallbacks, fallbacks[node], ending)
}

proof fn falls_to_root(fallbacks: [Size], node: Int) {
  require 0 <= node < fallbacks.size, every other in 1..fallbacks.size { fallbacks[other] < other }
  claim falls_to(fallbacks, node, root)
  decreases node

  if node != root { falls_to_root(fallbacks, fallbacks[node]) }
}

proof fn step_keeps_chain(
  next: [List<Size>],
  fallbacks: [Size],
  width: Int,
  node: Int,
  ending: Int,
  column: Int,
) {
  require next.size == fallbacks.size, are_linked(next, fallbacks, width)
  require 0 <= node < next.size,
    0 <= ending < next.size,
    0 <= column < width,
    falls_to(fallbacks, node, ending)
  claim falls_to(fallbacks, next[node][column], next[ending][column])
  decreases node

  if node != ending {
    step_keeps_chain(next, fallbacks, width, fallbacks[node], ending, column)
  }
}

proof fn walk_keeps_chain(
  next: [List<Size>],
  columns: [u16; 256],
  width: Int,
  fallbacks: [Size],
  node: Int,
  stream: [u8],
) {
  require next.size == fallbacks.size, are_linked(next, fallbacks, width), is_table(next, columns)
  require 0 <= node < next.size
  claim falls_to(fallbacks, walk(next, columns, node, stream), walk(next, columns, root, stream))

  if stream.last() is some(last) {
    before = stream[..stream.size - 1]
    walk_keeps_chain(next, columns, width, fallbacks, node, before)
    step_keeps_chain(
      next,
      fallbacks,
      width,
      walk(next, columns, node, before),
      walk(next, columns, root, before),
      columns[last],
    )
  } else {
    falls_to_root(fallbacks, node)
  }
}

proof fn match_is_inherited(fallbacks: [Size], matches: [Bool], node: Int, ending: Int) {
  require matches.size == fallbacks.size, 0 <= node < matches.size, 0 <= ending < matches.size
  require every other in 1..fallbacks.size {
    fallbacks[other] < other and if matches[fallbacks[other]] { matches[other] }
  }

  require falls_to(fallbacks, node, ending), matches[ending]
  claim matches[node]
  decreases node

  if node != ending {
    match_is_inherited(fallbacks, matches, fallbacks[node], ending)
  }
}

proof fn match_from_any_node(
  next: [List<Size>],
  columns: [u16; 256],
  width: Int,
  fallbacks: [Size],
  matches: [Bool],
  sequence: [u8],
) {
  require next.size == fallbacks.size, are_linked(next, fallbacks, width), is_table(next, columns)
  require matches.size == next.size, matches[walk(next, columns, root, sequence)]
  require every node in 1..next.size {
    if matches[fallbacks[node]] { matches[node] }
  }

  claim every node in 0..next.size { matches[walk(next, columns, node, sequence)] } by {
    walk_keeps_chain(next, columns, width, fallbacks, node, sequence)
    match_is_inherited(
      fallbacks,
      matches,
      walk(next, columns, node, sequence),
      walk(next, columns, root, sequence),
    )
  }
}
