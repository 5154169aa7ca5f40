import random

fn random_extent(edit rng: random.Rng) -> Extent {
  low = rng.below(12)
  Extent { low, high: low + rng.below(5) }
}

fn random_boxes(edit rng: random.Rng) -> List<Bounds> {
  List.filled_by(1 + rng.below(40), _ => Bounds {
    x: random_extent(edit rng),
    y: random_extent(edit rng),
    time: random_extent(edit rng),
  })
}

fn share(a: Extent, b: Extent) -> Bool { max(a.low, b.low) <= min(a.high, b.high) }

test "each two boxes that meet are visited once, and no others" (seed: u64) {
  var rng = random.new(seed)
  (ours, theirs) = (random_boxes(edit rng), random_boxes(edit rng))
  var visited = List<(Int, Int)>(), expected = List<(Int, Int)>()
  (one, other) = (BoxTree(ours), BoxTree(theirs))
  var walk = PairWalk(one, other)
  while walk.peek() is some((a, b)) {
    if not a.meets(b) { walk.skip() } else if walk.enter() is some((i, j)) { visited.push((i, j)) }
  }

  for i, a in ours {
    for j, b in theirs {
      if share(a.x, b.x) and share(a.y, b.y) and share(a.time, b.time) { expected.push((i, j)) }
    }
  }

  expect visited.sorted() == expected
  expect expected.is_empty() or are_near(one, other)
}

test "a search finds the first or the last box that will do" (seed: u64) {
  var rng = random.new(seed)
  (boxes, wanted) = (random_boxes(edit rng), random_extent(edit rng))
  matches =
    List.filled_by(boxes.size, at => at).filter(at => share(boxes[at].x, wanted) and at % 3 > 0)
  for (order, expected) in [(Order.forward, matches.first()), (Order.backward, matches.last())] {
    all = BoxTree(boxes)
    var walk = Walk(all, order), found: Int? = none
    while found is none and walk.peek() is some(box) {
      if not box.x.meets(wanted) {
        walk.skip()
      } else if walk.enter() is some(at) and at % 3 > 0 {
        found = at
      }
    }

    expect found == expected
  }
}

test "extents that meet beyond an Int's range still meet" {
  far = i128(Int.max_value()) * each(-3, 3)
  expect Extent.covering(far, far + 1).meets(Extent.covering(far + 1, far + 2))
}
