// Why skipping a box of the tree skips only the boxes that it covers.
part of box_tree

spec fn covers_level(above: [Bounds], below: [Bounds]) -> Bool {
  every at, box in below { at / 2 < above.size and above[at / 2].covers(box) }
}

spec fn is_layered(levels: [List<Bounds>]) -> Bool {
  levels.size > 0
    and every level in 1..levels.size { covers_level(levels[level], levels[level - 1]) }
}

// The position on a level of the box that's above one on level 0.
pub spec fn ancestor(leaf: Int, level: Int) -> Int {
  if level <= 0 { leaf } else { ancestor(leaf, level - 1) / 2 }
}

pub spec fn Node.holds(self, leaf: Int) -> Bool { ancestor(leaf, @level) == @index }

proof fn halving_climbs(leaf: Int, level: Int) {
  require level >= 0
  decreases level
  claim ancestor(leaf / 2, level) == ancestor(leaf, level + 1)
  claim if level > 0 { ancestor(leaf / 2, level - 1) == ancestor(leaf, level) }

  if level > 0 { halving_climbs(leaf, level - 1) }
}

proof fn ancestors_exist(tree: BoxTree, level: Int) {
  require level >= 0
  decreases level
  claim if level < tree.levels.size {
    every leaf, box in tree.boxes() {
      0 <= ancestor(leaf, level) < tree.levels[level].size
        and tree.levels[level][ancestor(leaf, level)].covers(box)
    }
  }

  if level > 0 { ancestors_exist(tree, level - 1) }
}

proof fn covers_its_leaves(tree: BoxTree, node: Node) {
  claim if node.level < tree.levels.size {
    every leaf, box in tree.boxes() {
      if node.holds(leaf) {
        node.index < tree.levels[node.level].size
          and tree.levels[node.level][node.index].covers(box)
      }
    }
  }

  claim if node == tree.root() {
    every leaf in 0..tree.boxes().size { node.holds(leaf) }
  }

  ancestors_exist(tree, node.level)
}

// Each node comes before all of the boxes of the nodes that are under it in the stack.
spec fn is_stacked(pending: [Node], order: Order) -> Bool {
  every above in 0..pending.size {
    every under in 0..above {
      every leaf: Size {
        if pending[under].holds(leaf) {
          order.puts(pending[above].index, ancestor(leaf, pending[above].level))
        }
      }
    }
  }
}
