// Why a walk gives its boxes in order.
part of box_tree

// Each stretch comes before all of the boxes of the stretches that are under it in the stack.
spec fn is_stacked(pending: [Stretch], order: Order) -> Bool {
  every above in 0..pending.size {
    every under in 0..above {
      every leaf: Size {
        if pending[under].holds(leaf) {
          order.puts(pending[above].index, ancestor(leaf, pending[above].level))
        }
      }
    }
  }
}
