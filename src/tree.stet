// A list of shapes, with larger shapes around ever longer stretches of it, so that a search can
// rule out many at once. This works best if neighbors in the list are near each other.
part proofs/tree

pub trait Shape: Owned {
  // It has to be transitive, or the claims below can't be proved for that shape.
  spec covers(self, other: Self) -> Bool

  // A shape around both.
  union(self, other: Self) -> Self
    claim result.covers(self) and result.covers(other)
}

// Level 0 has the list's own shapes: the leaves. Each shape on a higher level covers two on the
// level below, and the top level has just one.
pub type Tree<T: Shape> { levels: List<List<T>> }
  claim is_layered(@levels) and @levels[@levels.size - 1].size == 1

pub spec fn Tree.leaves(self) -> [T] { @levels[0] }

// The leaves under the shape at this index of this level. It only says which positions they have,
// so it means the same in any tree over the same list.
pub type Stretch { pub readonly level: Size, pub readonly index: Size }

pub fn Stretch.first_leaf(self) -> Size { @index << @level }

// Its leaves come before this position, which may be beyond the end of the list.
pub fn Stretch.end(self) -> Size { (@index + 1) << @level }

// The same stretch, in a tree whose leaves are this one's stretches of a lower level.
pub fn Stretch.counted_from(self, lowest_level: Size) -> Stretch {
  require lowest_level <= @level
  claim every leaf: Size {
    if @holds(leaf) { result.holds(leaf / (1 << lowest_level)) }
  } by {
    ancestor_divides(leaf, lowest_level)
    climbs_add_up(leaf, lowest_level, @level - lowest_level)
  }

  Stretch { level: @level - lowest_level, index: @index }
}

pub fn Tree.new(take leaves: List<T>) -> Tree<T> {
  require leaves.size > 0
  claim identical(result.leaves(), old leaves)

  var levels: List<List<T>> = [leaves]
  while levels.last() is some(below) and below.size > 1 {
    above = level_above(below)
    levels.push(above)
  }

  Tree { levels }
}

fn level_above<T: Shape>(below: [T]) -> List<T> {
  claim covers_level(result, below) and result.size == (below.size + 1) / 2

  List.filled_by(
    below.size.ceil_div(2),
    at => below[2 * at].union(below[min(2 * at + 1, below.size - 1)]),
  )
}

pub fn Tree.root(self) -> Stretch {
  claim every leaf in 0..@leaves().size { result.holds(leaf) }

  proof ancestors_cover(self, @levels.size - 1)
  Stretch { level: @levels.size - 1, index: 0 }
}

pub fn Tree.around(self, stretch: Stretch) -> read T {
  claim every leaf, shape in @leaves() {
    if stretch.holds(leaf) { result.covers(shape) }
  }

  proof ancestors_cover(self, stretch.level)
  @levels[stretch.level][stretch.index]
}

// The shape that covers all of the others.
pub fn Tree.whole(self) -> read T {
  claim every shape in @leaves() { result.covers(shape) }

  @around(@root())
}

// The last stretch of a level may have only one.
pub fn Tree.children(self, stretch: Stretch) -> (Stretch, Stretch?) {
  require stretch.level > 0
  claim every leaf in 0..@leaves().size {
    if stretch.holds(leaf) {
      result.0.holds(leaf) or (result.1 is some(later) and later.holds(leaf))
    }
  }

  proof ancestors_cover(self, stretch.level - 1)
  (level, index) = (stretch.level - 1, 2 * stretch.index)
  later: Stretch? = if index + 1 < @levels[level].size {
    Stretch { level, index: index + 1 }
  } else {
    none
  }

  (Stretch { level, index }, later)
}
