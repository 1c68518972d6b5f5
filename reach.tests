fn graph(targets: [List<Int>]) -> List<List<Move>> {
  targets.map(own => own.map(target => Move { first: 0, last: 0, target }))
}

fn members(nodes: [Bool]) -> List<Int> {
  List.filled_by(nodes.size, node => node).filter(node => nodes[node])
}

test "the longest paths take no longer to follow than short ones" {
  // Node 0 leads into a ring of two and a ring of three.
  rings = graph([[1, 3], [2], [1], [4], [5], [3]])
  length = each(1, 1_000, (1 << 48) - 6) + each(0..6)
  expect members(ends_of_paths(rings, 0, length)) == [1 + (length - 1) % 2, 3 + (length - 1) % 3]
}

type Node = Int where 0 <= it < 8
type Targets = List<Node> where it.size <= 2

test "it agrees with taking one move at a time" (drawn: [Targets; 8], from: Node) {
  targets = drawn.map(own => own.map(node => Int(node)))
  var ends: List<Int> = [from]
  for length in 0..80 {
    expect members(ends_of_paths(graph(targets), from, length)) == ends
    ends = Set.of(ends.flat_map(node => targets[node])).keys().sorted()
  }
}
