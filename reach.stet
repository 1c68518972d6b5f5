// Finds where the paths of one length can end. A set of nodes has a Bool for each node.

part proofs/reach

import ./machine { Move }

// Returns the nodes that exactly `length` moves can lead to from one node.
pub fn ends_of_paths(moves: [List<Move>], from: Size, length: Size) -> List<Bool> {
  proved require stay_inside(moves)
  claim are_ends(result, moves, from, length)
  claim never panics
  claim terminates

  var nodes = List.filled_by(moves.size, node => node == from), left: Int = length

  // The length can be nearly 2^48, but the sets come round again, and whole rounds can be skipped.
  // As in Brent's algorithm, each set is compared with one that's marked ever less often.
  var marked = copy nodes, left_at_mark = left
  while left > 0 {
    invariant 0 <= left <= left_at_mark <= length
    invariant are_ends(nodes, moves, from, length - left)
    invariant are_ends(marked, moves, from, length - left_at_mark)
    decreases left

    nodes = targets_of(moves, nodes)
    left -= 1
    if nodes == marked {
      round = left_at_mark - left
      proof rounds_change_nothing(moves, from, length - left, round, left / round)
      left %= round
    }

    if left_at_mark - left > length - left_at_mark {
      marked = nodes
      left_at_mark = left
    }
  }

  nodes
}

fn targets_of(moves: [List<Move>], nodes: [Bool]) -> List<Bool> {
  proved require stay_inside(moves) and nodes.size == moves.size
  claim result.size == moves.size and every target in 0..moves.size {
    result[target] == any node in 0..moves.size { nodes[node] and lead_to(moves[node], target) }
  }

  var targets = List.filled(moves.size, false)
  for node, own in moves {
    if not nodes[node] { continue }
    spec before = targets
    for at, move in own {
      invariant every target in 0..moves.size {
        targets[target] == (before[target] or lead_to(own[..at], target))
      }

      targets[move.target] = true
    }
  }

  targets
}
