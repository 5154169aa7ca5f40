// Boxes in space and time, and quick ways to search a list of them or find where two lists meet.

// The numbers from `low` to `high`, including both.
pub data Extent { low: Int, high: Int }

pub data Bounds { x: Extent, y: Extent, time: Extent }

// Level 0 has the boxes themselves. Each box on a higher level covers two on the level below, and
// the top level has just one. This works best if neighbors in the list are near each other.
pub type BoxTree { levels: List<List<Bounds>> }

pub type Order = forward | backward

data Node { level: Size, index: Size }

// Ends that don't fit an Int are moved to its limits, where extents that met before still meet.
pub fn Extent.covering(low: i128, high: i128) -> Extent {
  (floor, ceiling) = (Int.min_value(), Int.max_value())
  Extent { low: Int(low.clamp(floor, ceiling)), high: Int(high.clamp(floor, ceiling)) }
}

fn Extent.meets(self, other: Extent) -> Bool { @low <= other.high and other.low <= @high }

fn Extent.union(self, other: Extent) -> Extent {
  Extent { low: min(@low, other.low), high: max(@high, other.high) }
}

fn Bounds.meets(self, other: Bounds) -> Bool {
  @time.meets(other.time) and @x.meets(other.x) and @y.meets(other.y)
}

pub fn Bounds.union(self, other: Bounds) -> Bounds {
  Bounds { x: @x.union(other.x), y: @y.union(other.y), time: @time.union(other.time) }
}

pub fn BoxTree.new(take boxes: List<Bounds>) -> BoxTree {
  require boxes.size > 0

  var levels: List<List<Bounds>> = [boxes]
  while levels.last() is some(below) and below.size > 1 {
    above = below.chunks(2).map(pair => pair[0].union(pair[pair.size - 1]))
    levels.push(above)
  }

  BoxTree { levels }
}

// If this is false, no box of this tree meets any of the other's.
pub fn BoxTree.is_near(self, other: BoxTree) -> Bool {
  @levels[@root().level][0].meets(other.levels[other.root().level][0])
}

// Calls `visit` with the positions of each box of this tree and box of the other that meet.
pub fn BoxTree.each_meeting(self, other: BoxTree, visit: fn(Size, Size)) {
  var pending: List<(Node, Node)> = [(@root(), other.root())]
  while pending.pop() is some((a, b)) {
    if not @levels[a.level][a.index].meets(other.levels[b.level][b.index]) { continue }

    // The later child goes on first, so that the visits are roughly in order.
    if a.level > b.level {
      for index in reverse 2 * a.index..@children_end(a) {
        pending.push((Node { level: a.level - 1, index }, b))
      }
    } else if b.level > 0 {
      for index in reverse 2 * b.index..other.children_end(b) {
        pending.push((a, Node { level: b.level - 1, index }))
      }
    } else {
      visit(a.index, b.index)
    }
  }
}

// Calls `look` with the position of each box that passes `test`, until it finds something. If a box
// passes, so must any box that covers it.
pub fn BoxTree.search<T: Owned>(
  self,
  order: Order,
  test: fn(Bounds) -> Bool,
  look: fn(Size) -> T?,
) -> T? {
  var pending: List<Node> = [@root()]
  while pending.pop() is some(node) {
    if not test(@levels[node.level][node.index]) { continue }

    if node.level > 0 {
      (level, first, end) = (node.level - 1, 2 * node.index, @children_end(node))
      match order {
        :forward => for index in reverse first..end { pending.push(Node { level, index }) }
        :backward => for index in first..end { pending.push(Node { level, index }) }
      }
    } else if look(node.index) is some(found) {
      return found
    }
  }

  none
}

fn BoxTree.root(self) -> Node { Node { level: @levels.size - 1, index: 0 } }

fn BoxTree.children_end(self, node: Node) -> Int {
  min(2 * node.index + 2, @levels[node.level - 1].size)
}
