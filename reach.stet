// Finds where the paths of one length can end. A set of nodes has a Bool for each node.

part proofs/reach

import ./frontier { Frontier, lead_to }
import ./machine { Move, stay_inside }

// Returns the nodes that exactly `length` moves can lead to from one node.
pub fn ends_of_paths(moves: [List<Move>], from: Size, length: Size) -> List<Bool> {
  proved require stay_inside(moves) and from < moves.size
  claim are_ends(result, moves, from, length)
  claim never panics
  claim terminates

  var ends = Frontier(moves, from), left: Int = length

  // The length can be nearly 2^48, but the sets come round again, and whole rounds can be skipped.
  // As in Brent's algorithm, each set is compared with one that's marked ever less often.
  var marked = copy ends.nodes(), marked_fingerprint = ends.fingerprint(), left_at_mark = left
  while left > 0 {
    invariant 0 <= left <= left_at_mark <= length
    invariant ends.follows(moves) and are_ends(ends.nodes(), moves, from, length - left)
    invariant are_ends(marked, moves, from, length - left_at_mark)
    decreases left

    ends.advance(moves)
    left -= 1
    if ends.fingerprint() == marked_fingerprint and ends.nodes() == marked {
      round = left_at_mark - left
      proof rounds_change_nothing(moves, from, length - left, round, left / round)
      left %= round
    }

    if left_at_mark - left > length - left_at_mark {
      marked = ends.nodes()
      marked_fingerprint = ends.fingerprint()
      left_at_mark = left
    }
  }

  ends.nodes()
}
