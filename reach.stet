// Finds where the paths of one length can end. A set of nodes has a Bool for each node.

import ./machine { Move }

// Returns the nodes that exactly `length` moves can lead to from one node.
pub fn ends_of_paths(moves: [List<Move>], from: Size, length: Size) -> List<Bool> {
  var nodes = List.filled_by(moves.size, node => node == from), left: Int = length

  // The length can be nearly 2^48, but the sets come round again, and whole rounds can be skipped.
  // As in Brent's algorithm, each set is compared with one that's marked ever less often.
  var marked = copy nodes, left_at_mark = left
  while left > 0 {
    nodes = targets_of(moves, nodes)
    left -= 1
    if nodes == marked { left %= left_at_mark - left }
    if left_at_mark - left > length - left_at_mark {
      marked = nodes
      left_at_mark = left
    }
  }

  nodes
}

fn targets_of(moves: [List<Move>], nodes: [Bool]) -> List<Bool> {
  var targets = List.filled(moves.size, false)
  for node, own in moves {
    if not nodes[node] { continue }
    for move in own { targets[move.target] = true }
  }

  targets
}
