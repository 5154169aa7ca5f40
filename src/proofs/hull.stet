// Why a hull of the tree covers all of its leaves.
part of hull

spec fn covers_level(above: [Hull], below: [Hull]) -> Bool {
  every at, hull in below { at / 2 < above.size and above[at / 2].covers(hull) }
}

spec fn is_layered(levels: [List<Hull>]) -> Bool {
  levels.size > 0
    and every level in 1..levels.size { covers_level(levels[level], levels[level - 1]) }
}

proof fn ancestors_cover(tree: HullTree, level: Int) {
  require level >= 0
  decreases level
  claim if level < tree.levels.size {
    every leaf, hull in tree.hulls() {
      0 <= ancestor(leaf, level) < tree.levels[level].size
        and tree.levels[level][ancestor(leaf, level)].covers(hull)
    }
  }

  if level > 0 { ancestors_cover(tree, level - 1) }
}
