// Why a shape of the tree covers all of its leaves.
part of tree

spec fn covers_level<T: Shape>(above: [T], below: [T]) -> Bool {
  every at, shape in below { at / 2 < above.size and above[at / 2].covers(shape) }
}

spec fn is_layered<T: Shape>(levels: [List<T>]) -> Bool {
  levels.size > 0
    and every level in 1..levels.size { covers_level(levels[level], levels[level - 1]) }
}

// The position on a level of the shape that's above one on level 0.
pub spec fn ancestor(leaf: Int, level: Int) -> Int {
  if level <= 0 { leaf } else { ancestor(leaf, level - 1) / 2 }
}

pub spec fn Stretch.holds(self, leaf: Int) -> Bool { ancestor(leaf, @level) == @index }

proof fn ancestor_divides(leaf: Int, level: Int) {
  require leaf >= 0, level >= 0
  decreases level
  claim ancestor(leaf, level) == leaf / (1 << level)

  if level > 0 { ancestor_divides(leaf, level - 1) }
}

proof fn climbs_add_up(leaf: Int, first: Int, then: Int) {
  require first >= 0, then >= 0
  decreases then
  claim ancestor(ancestor(leaf, first), then) == ancestor(leaf, first + then)

  if then > 0 { climbs_add_up(leaf, first, then - 1) }
}

proof fn ancestors_cover<T: Shape>(tree: Tree<T>, level: Int) {
  require level >= 0
  decreases level
  claim if level < tree.levels.size {
    every leaf, shape in tree.leaves() {
      0 <= ancestor(leaf, level) < tree.levels[level].size
        and tree.levels[level][ancestor(leaf, level)].covers(shape)
    }
  }

  if level > 0 { ancestors_cover(tree, level - 1) }
}
