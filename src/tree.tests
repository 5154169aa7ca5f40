import random
import ./hull { Hull }
import ./vector { Point }

test "each level of a tree has the hulls of just its own stretches" (seed: u64) {
  var rng = random.new(seed)
  spread = 1 + rng.below(30)
  all = List.filled_by(1 + rng.below(40), _ => Point { x: rng.below(spread), y: rng.below(30) })
  tree = Tree(all.map(point => Hull([point])))
  expect tree.levels[tree.levels.size - 1].size == 1
  for level, hulls in tree.levels {
    expect hulls == all.chunks(1 << level).map(stretch => Hull(stretch))
  }
}

test "a stretch holds the same items in a tree that starts from a higher level" {
  lowest_level = each(0..=3)
  all = List.filled_by(37, at => Point { x: at, y: at * at })
  fine = Tree(all.map(point => Hull([point])))
  coarse = Tree(all.chunks(1 << lowest_level).map(group => Hull(group)))
  for level in lowest_level..fine.levels.size {
    for index in 0..fine.levels[level].size {
      stretch = Stretch { level, index }
      expect coarse.around(stretch.counted_from(lowest_level)) == fine.around(stretch)
    }
  }
}
