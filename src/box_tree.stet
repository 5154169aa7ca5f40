// Boxes in space and time, and quick ways to search a list of them or find where two lists meet.
part proofs/box_tree

// The numbers from `low` to `high`, including both.
pub data Extent { low: Int, high: Int }

pub data Bounds { x: Extent, y: Extent, time: Extent }

// Level 0 has the boxes themselves. Each box on a higher level covers two on the level below, and
// the top level has just one. This works best if neighbors in the list are near each other.
pub type BoxTree { levels: List<List<Bounds>> }
  claim is_layered(@levels) and @levels[@levels.size - 1].size == 1

pub spec fn BoxTree.boxes(self) -> [Bounds] { @levels[0] }

pub type Order = forward | backward

// Going this way, `a` comes before `b`.
pub spec fn Order.puts(self, a: Int, b: Int) -> Bool {
  if self is :forward { a < b } else { a > b }
}

// A box of a tree, which stands for a stretch of the list's own boxes: its leaves.
pub type Node { pub readonly level: Size, pub readonly index: Size }

pub fn Node.first_leaf(self) -> Size { @index << @level }

// Its leaves come before this position, which may be beyond the end of the list.
pub fn Node.end(self) -> Size { (@index + 1) << @level }

// The node that takes in the same stretch in a tree that has one leaf for each two of this one's.
pub fn Node.halved(self) -> Node {
  claim every leaf: Size {
    if @holds(leaf) { result.holds(leaf / 2) }
  } by {
    halving_climbs(leaf, @level)
  }

  if @level == 0 {
    Node { level: 0, index: @index / 2 }
  } else {
    Node { level: @level - 1, index: @index }
  }
}

// Ends that don't fit an Int are moved to its limits, where extents that met before still meet.
pub fn Extent.covering(low: i128, high: i128) -> Extent {
  (floor, ceiling) = (Int.min_value(), Int.max_value())
  Extent { low: Int(low.clamp(floor, ceiling)), high: Int(high.clamp(floor, ceiling)) }
}

pub fn Extent.meets(self, other: Extent) -> Bool { @low <= other.high and other.low <= @high }

fn Extent.union(self, other: Extent) -> Extent {
  Extent { low: min(@low, other.low), high: max(@high, other.high) }
}

pub fn Bounds.meets(self, other: Bounds) -> Bool {
  @time.meets(other.time) and @x.meets(other.x) and @y.meets(other.y)
}

pub spec fn Extent.covers(self, other: Extent) -> Bool { @low <= other.low and other.high <= @high }

pub spec fn Bounds.covers(self, other: Bounds) -> Bool {
  @x.covers(other.x) and @y.covers(other.y) and @time.covers(other.time)
}

pub fn Bounds.union(self, other: Bounds) -> Bounds {
  Bounds { x: @x.union(other.x), y: @y.union(other.y), time: @time.union(other.time) }
}

pub fn BoxTree.new(take boxes: List<Bounds>) -> BoxTree {
  require boxes.size > 0
  claim result.boxes() == old boxes

  var levels: List<List<Bounds>> = [boxes]
  while levels.last() is some(below) and below.size > 1 {
    above = level_above(below)
    levels.push(above)
  }

  BoxTree { levels }
}

fn level_above(below: [Bounds]) -> List<Bounds> {
  claim covers_level(result, below) and result.size == (below.size + 1) / 2

  List.filled_by(
    below.size.ceil_div(2),
    at => below[2 * at].union(below[min(2 * at + 1, below.size - 1)]),
  )
}

pub spec fn boxes_meet(ours: BoxTree, a: Int, theirs: BoxTree, b: Int) -> Bool {
  0 <= a < ours.boxes().size
    and 0 <= b < theirs.boxes().size
    and ours.boxes()[a].meets(theirs.boxes()[b])
}

// The box that covers all of the others.
pub fn BoxTree.whole(self) -> Bounds {
  claim every box in @boxes() { result.covers(box) }

  proof covers_its_leaves(self, @root())
  @box(@root())
}

pub fn BoxTree.is_near(self, other: BoxTree) -> Bool {
  claim every a: Size {
    every b: Size {
      if boxes_meet(self, a, other, b) { result }
    }
  }

  @whole().meets(other.whole())
}

// Goes through each box of one tree with each box of another, for a search that can rule out many
// such pairs by two boxes that cover them.
pub type PairWalk {
  pub readonly ours: read BoxTree,
  pub readonly theirs: read BoxTree,
  pending: List<(Node, Node)>,
}

// The boxes at these positions haven't been given or skipped yet.
pub spec fn PairWalk.owes(self, a: Int, b: Int) -> Bool {
  0 <= a < @ours.boxes().size
    and 0 <= b < @theirs.boxes().size
    and any nodes in @pending { nodes.0.holds(a) and nodes.1.holds(b) }
}

pub fn BoxTree.walk_with(self, other: BoxTree) -> PairWalk {
  claim identical(result.ours, self) and identical(result.theirs, other)
  claim every a in 0..@boxes().size {
    every b in 0..other.boxes().size { result.owes(a, b) }
  }

  proof covers_its_leaves(self, @root())
  proof covers_its_leaves(other, other.root())
  PairWalk { ours: self, theirs: other, pending: [(@root(), other.root())] }
}

pub spec fn PairWalk.is_next(self, a: Int, b: Int) -> Bool {
  @pending.last() is some(nodes) and nodes.0.holds(a) and nodes.1.holds(b)
}

// Two boxes that cover the next pair or more. They have to be skipped or entered.
pub fn PairWalk.peek(self) -> (Bounds, Bounds)? {
  claim every a: Size {
    every b: Size {
      if @owes(a, b) {
        result is some(boxes)
          and if @is_next(a, b) {
            boxes.0.covers(@ours.boxes()[a]) and boxes.1.covers(@theirs.boxes()[b])
          }
      }
    }
  }

  (ours, theirs) = try @pending.last()
  (@ours.box(ours), @theirs.box(theirs))
}

// The nodes of the boxes that `peek` gave.
pub fn PairWalk.nodes(self) -> (Node, Node) {
  claim every a: Size {
    every b: Size {
      if @is_next(a, b) { result.0.holds(a) and result.1.holds(b) }
    }
  }

  @pending[@pending.size - 1]
}

pub fn PairWalk.skip(edit self) {
  claim identical(@ours, old @ours) and identical(@theirs, old @theirs)
  claim every a: Size {
    every b: Size {
      if (old self).owes(a, b) and not (old self).is_next(a, b) { @owes(a, b) }
    }
  }

  _ = @pending.pop()
}

// Gives the boxes' positions if both are the lists' own, and otherwise goes on to those they cover.
pub fn PairWalk.enter(edit self) -> (Size, Size)? {
  claim identical(@ours, old @ours) and identical(@theirs, old @theirs)
  claim every a: Size {
    every b: Size {
      if (old self).owes(a, b) { (result is some(given) and given == (a, b)) or @owes(a, b) }
    }
  }

  (ours, theirs) = try @pending.pop()

  // The later child goes on first, so that the pairs are roughly in order.
  if ours.level > theirs.level {
    (earlier, later) = @ours.children(ours)
    if later is some(child) { @pending.push((child, theirs)) }
    @pending.push((earlier, theirs))
  } else if theirs.level > 0 {
    (earlier, later) = @theirs.children(theirs)
    if later is some(child) { @pending.push((ours, child)) }
    @pending.push((ours, earlier))
  } else {
    return (ours.index, theirs.index)
  }

  none
}

// Goes through a tree's boxes in order, for a search that can rule out many by one that covers
// them.
pub type Walk { pub readonly tree: read BoxTree, pub readonly order: Order, pending: List<Node> }
  claim is_stacked(@pending, @order)

// The box at this position hasn't been given or skipped yet.
pub spec fn Walk.owes(self, at: Int) -> Bool {
  0 <= at < @tree.boxes().size and any node in @pending { node.holds(at) }
}

pub fn BoxTree.walk(self, order: Order) -> Walk {
  claim identical(result.tree, self) and result.order == order
  claim every at in 0..@boxes().size { result.owes(at) }

  proof covers_its_leaves(self, @root())
  Walk { tree: self, order, pending: [@root()] }
}

pub spec fn Walk.is_next(self, at: Int) -> Bool { @pending.last() is some(node) and node.holds(at) }

// A box that covers the next one or more. It has to be skipped or entered.
pub fn Walk.peek(self) -> Bounds? {
  claim every at: Size {
    if @owes(at) {
      result is some(box) and if @is_next(at) { box.covers(@tree.boxes()[at]) }
    }
  }

  node = try @pending.last()
  @tree.box(node)
}

pub fn Walk.skip(edit self) {
  claim identical(@tree, old @tree) and @order == old @order
  claim every at: Size {
    if (old self).owes(at) and not (old self).is_next(at) { @owes(at) }
  }

  _ = @pending.pop()
}

// Gives the box's position if it's one of the list's own, and otherwise goes on to those it covers.
pub fn Walk.enter(edit self) -> Size? {
  claim identical(@tree, old @tree) and @order == old @order
  claim every at: Size {
    if (old self).owes(at) and result != at {
      @owes(at) and if result is some(given) { @order.puts(given, at) }
    }
  }

  node = try @pending.pop()
  if node.level == 0 { return node.index }

  (earlier, later) = @tree.children(node)
  if @order is :backward { @pending.push(earlier) }
  if later is some(child) { @pending.push(child) }
  if @order is :forward { @pending.push(earlier) }
  none
}

fn BoxTree.root(self) -> Node { Node { level: @levels.size - 1, index: 0 } }

fn BoxTree.box(self, node: Node) -> Bounds {
  claim every leaf, box in @boxes() {
    if node.holds(leaf) { result.covers(box) }
  }

  proof covers_its_leaves(self, node)
  @levels[node.level][node.index]
}

// The last node of a level may have only one.
fn BoxTree.children(self, node: Node) -> (Node, Node?) {
  require node.level > 0
  claim every leaf in 0..@boxes().size {
    if node.holds(leaf) {
      result.0.holds(leaf) or (result.1 is some(later) and later.holds(leaf))
    }
  }

  proof ancestors_exist(self, node.level - 1)
  (level, index) = (node.level - 1, 2 * node.index)
  later: Node? = if index + 1 < @levels[level].size {
    Node { level, index: index + 1 }
  } else {
    none
  }

  (Node { level, index }, later)
}
