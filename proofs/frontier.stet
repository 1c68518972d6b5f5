// Why a set that's only edited where it's unsure is the one that the moves lead to.
part of frontier

pub spec fn lead_to(moves: [Move], node: Int) -> Bool {
  any move in moves { move.target == node }
}

// How many moves lead to a target from the nodes of a set that are below a limit.
spec fn count_moves(moves: [List<Move>], nodes: [Bool], target: Int, limit: Int) -> Int {
  claim result >= 0
  decreases limit

  if limit <= 0 or limit > min(moves.size, nodes.size) { return 0 }
  count_moves(moves, nodes, target, limit - 1)
    + if nodes[limit - 1] { moves_to(moves[limit - 1], target) } else { 0 }
}

spec fn NodeSet.is_counted(self, moves: [List<Move>]) -> Bool {
  stay_inside(moves)
    and @nodes.size == moves.size
    and @counts.size == moves.size
    and (every node in @unsure { node < moves.size })
    and every target in 0..moves.size {
      @counts[target] == count_moves(moves, @nodes, target, moves.size)
    }
}

// Whether these are the nodes that its moves lead to, except where it's unsure.
spec fn NodeSet.leads_to(self, next: [Bool]) -> Bool {
  next.size == @counts.size
    and every node in 0..next.size { next[node] == (@counts[node] > 0) or @unsure.has(node) }
}

pub spec fn Frontier.follows(self, moves: [List<Move>]) -> Bool {
  every at, set in @ring {
    set.is_counted(moves)
      and set.leads_to(@ring[if at + 1 == @ring.size { 0 } else { at + 1 }].nodes)
  }
}

spec fn NodeSet.reached(self) -> [Bool] { @counts.map(count => count > 0) }

// Whether it's unsure of each node that it was unsure of, or that its moves newly reach or leave.
spec fn NodeSet.notes_changes_since(self, was: NodeSet) -> Bool {
  @counts.size == was.counts.size and every node in 0..@counts.size {
    @unsure.has(node)
      or (not was.unsure.has(node) and (@counts[node] > 0) == (was.counts[node] > 0))
  }
}

spec fn signed(count: Int, is_added: Bool) -> Int {
  if is_added { count } else { -count }
}

proof fn count_fits(moves: [List<Move>], nodes: [Bool], target: Int, limit: Int) {
  require 0 <= limit, every own in moves { own.size <= 1 << 56 }
  claim count_moves(moves, nodes, target, limit) <= limit * (1 << 56)
  decreases limit

  if limit > 0 { count_fits(moves, nodes, target, limit - 1) }
}

proof fn count_finds_moves(moves: [List<Move>], nodes: [Bool], target: Int, limit: Int) {
  require nodes.size == moves.size, 0 <= limit <= moves.size
  claim (count_moves(moves, nodes, target, limit) > 0)
    == any node in 0..limit { nodes[node] and lead_to(moves[node], target) }
  decreases limit

  if limit > 0 { count_finds_moves(moves, nodes, target, limit - 1) }
}
