// A list of shapes, with larger shapes around ever longer stretches of it, so that a search can
// rule out many at once. This works best if neighbors in the list are near each other.
part proofs/tree

pub trait Shape: Owned {
  // It has to be transitive, or the claims below can't be proved for that shape.
  spec covers(self, other: Self) -> Bool

  // A shape around both.
  union(self, other: Self) -> Self
    claim result.covers(self) and result.covers(other)
}

// Level 0 has the list's own shapes: the leaves. Each shape on a higher level covers two on the
// level below, and the top level has just one.
pub type Tree<T: Shape> { levels: List<List<T>> }
  claim is_layered(@levels) and @levels[@levels.size - 1].size == 1

pub spec fn Tree.leaves(self) -> [T] { @levels[0] }

// A shape of a tree, which stands for a stretch of its leaves.
pub type Node { pub readonly level: Size, pub readonly index: Size }

pub fn Node.first_leaf(self) -> Size { @index << @level }

// Its leaves come before this position, which may be beyond the end of the list.
pub fn Node.end(self) -> Size { (@index + 1) << @level }

// The node that takes in the same stretch in a tree that has one leaf for each two of this one's.
pub fn Node.halved(self) -> Node {
  claim every leaf: Size {
    if @holds(leaf) { result.holds(leaf / 2) }
  } by {
    halving_climbs(leaf, @level)
  }

  if @level == 0 {
    Node { level: 0, index: @index / 2 }
  } else {
    Node { level: @level - 1, index: @index }
  }
}

pub fn Tree.new(take leaves: List<T>) -> Tree<T> {
  require leaves.size > 0
  claim identical(result.leaves(), old leaves)

  var levels: List<List<T>> = [leaves]
  while levels.last() is some(below) and below.size > 1 {
    above = level_above(below)
    levels.push(above)
  }

  Tree { levels }
}

fn level_above<T: Shape>(below: [T]) -> List<T> {
  claim covers_level(result, below) and result.size == (below.size + 1) / 2

  List.filled_by(
    below.size.ceil_div(2),
    at => below[2 * at].union(below[min(2 * at + 1, below.size - 1)]),
  )
}

pub fn Tree.root(self) -> Node {
  claim every leaf in 0..@leaves().size { result.holds(leaf) }

  proof ancestors_cover(self, @levels.size - 1)
  Node { level: @levels.size - 1, index: 0 }
}

pub fn Tree.around(self, node: Node) -> read T {
  claim every leaf, shape in @leaves() {
    if node.holds(leaf) { result.covers(shape) }
  }

  proof ancestors_cover(self, node.level)
  @levels[node.level][node.index]
}

// The shape that covers all of the others.
pub fn Tree.whole(self) -> read T {
  claim every shape in @leaves() { result.covers(shape) }

  @around(@root())
}

// The last node of a level may have only one.
pub fn Tree.children(self, node: Node) -> (Node, Node?) {
  require node.level > 0
  claim every leaf in 0..@leaves().size {
    if node.holds(leaf) {
      result.0.holds(leaf) or (result.1 is some(later) and later.holds(leaf))
    }
  }

  proof ancestors_cover(self, node.level - 1)
  (level, index) = (node.level - 1, 2 * node.index)
  later: Node? = if index + 1 < @levels[level].size {
    Node { level, index: index + 1 }
  } else {
    none
  }

  (Node { level, index }, later)
}
