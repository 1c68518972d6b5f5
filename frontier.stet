// Follows all the paths from one node, a move at a time. A set of nodes has a Bool for each node.
//
// A long forbidden sequence keeps the set changing for as many moves as it has symbols, but only by
// a node or two each time. So a set is made by editing an earlier one, which takes time only for
// the nodes that differ.

part proofs/frontier

import splitmix
import ./machine { Move, moves_to, stay_inside }

// The nodes where the paths end for now.
pub type Frontier {
  // The latest sets, in a ring. Each move makes the oldest into the newest. Where kinds of symbol
  // take turns, those two are only alike if the ring's size is a multiple of the number of kinds.
  ring: List<NodeSet>,
  newest: Size,

  // How many more nodes may be looked at before the ring is taken to be of the wrong size. That
  // only affects speed. It starts as a product of two sizes, which an Int might not hold.
  allowance: i128,
}
  claim @newest < @ring.size and @allowance >= 0

// The allowance is this many looks for each node of each set. A new ring's first round takes one of
// them, and it needs some more to settle, or it would grow forever. But a ring of the wrong size
// wastes them all, so they should be few. 4 is a choice with some margin: in
// test/large_settings.stet, 2 works as well, 1 never settles, and 16 is too slow.
const looks_per_node = 4

type NodeSet {
  nodes: List<Bool>,

  // Sets with different fingerprints aren't equal, which saves comparing them.
  fingerprint: u64,

  // For each node, how many moves lead there from this set. No real count needs an i128, but all
  // that the proof knows is that there are up to 2^56 nodes, with up to 2^56 moves each.
  counts: List<i128>,

  // The nodes where the next set in the ring may not be as those counts say.
  unsure: List<Size>,
}

pub fn Frontier.new(moves: [List<Move>], from: Size) -> Frontier {
  proved require stay_inside(moves) and from < moves.size
  claim result.follows(moves) and result.nodes().size == moves.size
  claim every node, is_in in result.nodes() { is_in == (node == from) }
  claim never panics

  var set = NodeSet {
    nodes: List.filled(moves.size, false),
    fingerprint: 0,
    counts: List.filled(moves.size, 0),
    unsure: [],
  }

  set.put(moves, from, true)
  Frontier.of_copies(proof_only(moves), set, 1)
}

fn Frontier.of_copies(
  moves: ProofOnly<List<List<Move>>>,
  take set: NodeSet,
  count: Int,
) -> Frontier {
  proved require set.is_counted(moves) and 1 <= count
  claim result.follows(moves) and result.nodes() == old set.nodes

  set.unsure = List.filled_by(set.nodes.size, node => node)
  allowance = i128(looks_per_node) * count * set.nodes.size
  Frontier { ring: List.filled(count, set), newest: 0, allowance }
}

pub fn Frontier.nodes(self) -> [Bool] { @ring[@newest].nodes }

pub fn Frontier.fingerprint(self) -> u64 { @ring[@newest].fingerprint }

// Makes each path one move longer.
pub fn Frontier.advance(edit self, moves: [List<Move>]) {
  proved require @follows(moves)
  claim @follows(moves) and @nodes().size == moves.size
  claim every target in 0..moves.size {
    @nodes()[target]
      == any node in 0..moves.size { (old self).nodes()[node] and lead_to(moves[node], target) }
  }

  claim never panics
  claim terminates

  spec was = (old @ring)[old @newest]
  prove every target in 0..moves.size {
    (was.counts[target] > 0)
      == any node in 0..moves.size { was.nodes[node] and lead_to(moves[node], target) }
  } by {
    count_finds_moves(moves, was.nodes, target, moves.size)
  }

  unsure = replace(edit @ring[@newest].unsure, [])
  changes = unsure.map(node => Change { node, is_in: @ring[@newest].counts[node] > 0 })
  @newest = if @newest + 1 == @ring.size { 0 } else { @newest + 1 }
  @ring[@newest].apply(moves, changes, proof_only(was.reached()))

  if changes.size <= @allowance {
    @allowance -= changes.size
  } else {
    // The number of kinds isn't known, but growing by one comes to a multiple of it in fewer steps
    // than that number, where doubling might never. Each set then differs little from the one that
    // it replaces, so the allowance lasts and the ring stops growing.
    self = Frontier.of_copies(proof_only(moves), copy @ring[@newest], @ring.size + 1)
  }
}

data Change { node: Size, is_in: Bool }

// Makes the set into the one that's wanted. The changes cover every node where they differ.
fn NodeSet.apply(edit self, moves: [List<Move>], changes: [Change], wanted: ProofOnly<List<Bool>>) {
  proved require @is_counted(moves) and wanted.size == moves.size
  proved require every change in changes {
    change.node < moves.size and change.is_in == wanted[change.node]
  }

  proved require every node in 0..moves.size {
    @nodes[node] == wanted[node] or changes.any(change => change.node == node)
  }

  claim @is_counted(moves) and @nodes == wanted and @notes_changes_since(old self)
  claim never panics

  for change in changes { @put(moves, change.node, change.is_in) }
}

fn NodeSet.put(edit self, moves: [List<Move>], node: Size, is_in: Bool) {
  proved require @is_counted(moves) and node < moves.size
  claim @is_counted(moves) and @notes_changes_since(old self)
  claim @nodes == (old @nodes).with_item_at(node, is_in)
  claim never panics

  if @nodes[node] == is_in { return }
  @nodes[node] = is_in
  @fingerprint ^= splitmix.mix(u64(node))
  prove every target in 0..moves.size {
    count_moves(moves, @nodes, target, moves.size)
      == (old @counts)[target] + signed(moves_to(moves[node], target), is_in)
  }

  for at, move in moves[node] {
    invariant every target in 0..moves.size {
      @counts[target] == (old @counts)[target] + signed(moves_to(moves[node][..at], target), is_in)
    }

    proof count_fits(moves, old @nodes, move.target, moves.size)
    was_reached = @counts[move.target] > 0
    @counts[move.target] += if is_in { 1 } else { -1 }
    if was_reached != (@counts[move.target] > 0) { @unsure.push(move.target) }
  }
}
