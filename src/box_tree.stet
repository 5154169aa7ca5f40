// Boxes in space and time, and quick ways to search a list of them or find where two lists meet.
part proofs/box_tree

import ./tree { Stretch, Shape, Tree, ancestor }

// The numbers from `low` to `high`, including both.
pub data Extent { low: Int, high: Int }

pub data Bounds { x: Extent, y: Extent, time: Extent }

pub type BoxTree = Tree<Bounds>

pub type Order = forward | backward

// Going this way, `a` comes before `b`.
pub spec fn Order.puts(self, a: Int, b: Int) -> Bool {
  if self is :forward { a < b } else { a > b }
}

// Ends that don't fit an Int are moved to its limits, where extents that met before still meet.
pub fn Extent.covering(low: i128, high: i128) -> Extent {
  (floor, ceiling) = (Int.min_value(), Int.max_value())
  Extent { low: Int(low.clamp(floor, ceiling)), high: Int(high.clamp(floor, ceiling)) }
}

pub fn Extent.meets(self, other: Extent) -> Bool { @low <= other.high and other.low <= @high }

fn Extent.union(self, other: Extent) -> Extent {
  Extent { low: min(@low, other.low), high: max(@high, other.high) }
}

pub fn Bounds.meets(self, other: Bounds) -> Bool {
  @time.meets(other.time) and @x.meets(other.x) and @y.meets(other.y)
}

pub spec fn Extent.covers(self, other: Extent) -> Bool { @low <= other.low and other.high <= @high }

pub Bounds is Shape {
  spec fn covers(self, other: Bounds) -> Bool {
    @x.covers(other.x) and @y.covers(other.y) and @time.covers(other.time)
  }

  fn union(self, other: Bounds) -> Bounds {
    Bounds { x: @x.union(other.x), y: @y.union(other.y), time: @time.union(other.time) }
  }
}

pub spec fn boxes_meet(ours: BoxTree, a: Int, theirs: BoxTree, b: Int) -> Bool {
  0 <= a < ours.leaves().size
    and 0 <= b < theirs.leaves().size
    and ours.leaves()[a].meets(theirs.leaves()[b])
}

pub fn are_near(ours: BoxTree, theirs: BoxTree) -> Bool {
  claim every a: Size {
    every b: Size {
      if boxes_meet(ours, a, theirs, b) { result }
    }
  }

  ours.whole().meets(theirs.whole())
}

// Goes through each box of one tree with each box of another, for a search that can rule out many
// such pairs by two boxes that cover them.
pub type PairWalk {
  pub readonly ours: read BoxTree,
  pub readonly theirs: read BoxTree,
  pending: List<(Stretch, Stretch)>,
}

// The boxes at these positions haven't been given or skipped yet.
pub spec fn PairWalk.owes(self, a: Int, b: Int) -> Bool {
  0 <= a < @ours.leaves().size
    and 0 <= b < @theirs.leaves().size
    and any stretches in @pending { stretches.0.holds(a) and stretches.1.holds(b) }
}

pub fn PairWalk.new(ours: BoxTree, theirs: BoxTree) -> PairWalk {
  claim identical(result.ours, ours) and identical(result.theirs, theirs)
  claim every a in 0..ours.leaves().size {
    every b in 0..theirs.leaves().size { result.owes(a, b) }
  }

  PairWalk { ours, theirs, pending: [(ours.root(), theirs.root())] }
}

pub spec fn PairWalk.is_next(self, a: Int, b: Int) -> Bool {
  @pending.last() is some(stretches) and stretches.0.holds(a) and stretches.1.holds(b)
}

// Two boxes that cover the next pair or more. They have to be skipped or entered.
pub fn PairWalk.peek(self) -> (Bounds, Bounds)? {
  claim every a: Size {
    every b: Size {
      if @owes(a, b) {
        result is some(boxes)
          and if @is_next(a, b) {
            boxes.0.covers(@ours.leaves()[a]) and boxes.1.covers(@theirs.leaves()[b])
          }
      }
    }
  }

  (ours, theirs) = try @pending.last()
  (@ours.around(ours), @theirs.around(theirs))
}

// What the boxes that `peek` gave are around.
pub fn PairWalk.stretches(self) -> (Stretch, Stretch) {
  claim every a: Size {
    every b: Size {
      if @is_next(a, b) { result.0.holds(a) and result.1.holds(b) }
    }
  }

  @pending[@pending.size - 1]
}

pub fn PairWalk.skip(edit self) {
  claim identical(@ours, old @ours) and identical(@theirs, old @theirs)
  claim every a: Size {
    every b: Size {
      if (old self).owes(a, b) and not (old self).is_next(a, b) { @owes(a, b) }
    }
  }

  _ = @pending.pop()
}

// Gives the boxes' positions if both are the lists' own, and otherwise goes on to those they cover.
pub fn PairWalk.enter(edit self) -> (Size, Size)? {
  claim identical(@ours, old @ours) and identical(@theirs, old @theirs)
  claim every a: Size {
    every b: Size {
      if (old self).owes(a, b) { (result is some(given) and given == (a, b)) or @owes(a, b) }
    }
  }

  (ours, theirs) = try @pending.pop()

  // The later child goes on first, so that the pairs are roughly in order.
  if ours.level > theirs.level {
    (earlier, later) = @ours.children(ours)
    if later is some(child) { @pending.push((child, theirs)) }
    @pending.push((earlier, theirs))
  } else if theirs.level > 0 {
    (earlier, later) = @theirs.children(theirs)
    if later is some(child) { @pending.push((ours, child)) }
    @pending.push((ours, earlier))
  } else {
    return (ours.index, theirs.index)
  }

  none
}

// Goes through a tree's boxes in order, for a search that can rule out many by one that covers
// them.
pub type Walk { pub readonly tree: read BoxTree, pub readonly order: Order, pending: List<Stretch> }
  claim is_stacked(@pending, @order)

// The box at this position hasn't been given or skipped yet.
pub spec fn Walk.owes(self, at: Int) -> Bool {
  0 <= at < @tree.leaves().size and any stretch in @pending { stretch.holds(at) }
}

pub fn Walk.new(boxes: BoxTree, order: Order) -> Walk {
  claim identical(result.tree, boxes) and result.order == order
  claim every at in 0..boxes.leaves().size { result.owes(at) }

  Walk { tree: boxes, order, pending: [boxes.root()] }
}

pub spec fn Walk.is_next(self, at: Int) -> Bool {
  @pending.last() is some(stretch) and stretch.holds(at)
}

// A box that covers the next one or more. It has to be skipped or entered.
pub fn Walk.peek(self) -> Bounds? {
  claim every at: Size {
    if @owes(at) {
      result is some(box) and if @is_next(at) { box.covers(@tree.leaves()[at]) }
    }
  }

  stretch = try @pending.last()
  @tree.around(stretch)
}

pub fn Walk.skip(edit self) {
  claim identical(@tree, old @tree) and @order == old @order
  claim every at: Size {
    if (old self).owes(at) and not (old self).is_next(at) { @owes(at) }
  }

  _ = @pending.pop()
}

// Gives the box's position if it's one of the list's own, and otherwise goes on to those it covers.
pub fn Walk.enter(edit self) -> Size? {
  claim identical(@tree, old @tree) and @order == old @order
  claim every at: Size {
    if (old self).owes(at) and result != at {
      @owes(at) and if result is some(given) { @order.puts(given, at) }
    }
  }

  stretch = try @pending.pop()
  if stretch.level == 0 { return stretch.index }

  (earlier, later) = @tree.children(stretch)
  if @order is :backward { @pending.push(earlier) }
  if later is some(child) { @pending.push(child) }
  if @order is :forward { @pending.push(earlier) }
  none
}
