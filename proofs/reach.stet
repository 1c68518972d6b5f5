// Why whole rounds can be skipped. If paths of two lengths have the same ends, so do those that are
// longer by the same amount.
part of reach

// Whether exactly this many moves can lead from one node to another.
pub spec fn has_path(moves: [List<Move>], from: Int, length: Int, to: Int) -> Bool {
  decreases length

  if length <= 0 { return to == from }
  any node in 0..moves.size {
    has_path(moves, from, length - 1, node) and lead_to(moves[node], to)
  }
}

pub spec fn are_ends(nodes: [Bool], moves: [List<Move>], from: Int, length: Int) -> Bool {
  nodes.size == moves.size
    and every node in 0..moves.size { nodes[node] == has_path(moves, from, length, node) }
}

spec fn end_alike(moves: [List<Move>], from: Int, a: Int, b: Int) -> Bool {
  every node in 0..moves.size {
    has_path(moves, from, a, node) == has_path(moves, from, b, node)
  }
}

proof fn longer_end_alike(moves: [List<Move>], from: Int, a: Int, b: Int, more: Int) {
  require a >= 0, b >= 0, more >= 0, end_alike(moves, from, a, b)
  claim end_alike(moves, from, a + more, b + more)
  decreases more

  if more > 0 { longer_end_alike(moves, from, a, b, more - 1) }
}

proof fn rounds_change_nothing(moves: [List<Move>], from: Int, done: Int, round: Int, count: Int) {
  require 0 < round <= done, count >= 0, end_alike(moves, from, done - round, done)
  claim end_alike(moves, from, done, done + count * round)
  decreases count

  if count > 0 {
    rounds_change_nothing(moves, from, done, round, count - 1)
    longer_end_alike(moves, from, done - round, done, count * round)
  }
}
