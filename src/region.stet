// The pairs of places on two legs that meet some conditions. These form a convex polygon in the
// square of the legs' progress, so the least and greatest of anything linear are at its corners.
part proofs/region

import ./hull { after }
import ./overlap { Condition }
import ./proofs/signs
import ./whole { Whole }

// The first vehicle is `first` / `scale` of the way along its leg, and likewise the second.
pub type Progress {
  pub readonly first: Whole,
  pub readonly second: Whole,
  pub readonly scale: Whole,
}
  claim @scale.value() > 0

// `onward` is the condition whose line leads to the next corner. A new corner is found from two
// such lines, and not from two old corners, so that the numbers don't grow with every cut.
data Corner { point: Progress, onward: Condition }

// It may have shrunk to a line or a point.
pub type Region { corners: List<Corner> }
  claim is_ring(@corners)

// A Progress and a Condition as proofs see them, with no limit on their numbers.
pub spec data Spot { first: Int, second: Int, scale: Int } where scale > 0
pub spec data Line { first: Int, second: Int, limit: Int }

pub spec fn Progress.spot(self) -> Spot {
  Spot { first: @first.value(), second: @second.value(), scale: @scale.value() }
}

pub spec fn line_of(condition: Condition) -> Line {
  Line {
    first: condition.first.value(),
    second: condition.second.value(),
    limit: condition.limit.value(),
  }
}

// It's positive if the spot doesn't meet the condition, and 0 if it's on the line.
pub spec fn Line.excess(self, spot: Spot) -> Int {
  opaque

  @first * spot.first + @second * spot.second - @limit * spot.scale
}

// All that's on one side of a line. For a spot on that line, a second one decides.
pub spec data Half { main: Line, tiebreak: Line }

pub spec fn Half.has(self, spot: Spot) -> Bool {
  @main.excess(spot) < 0 or (@main.excess(spot) == 0 and @tiebreak.excess(spot) <= 0)
}

// The spot is in the polygon, since no line parts it from the corners.
pub spec fn surround(points: [Progress], spot: Spot) -> Bool {
  opaque

  every half: Half {
    if every point in points { half.has(point.spot()) } { half.has(spot) }
  }
}

spec fn points_of(corners: [Corner]) -> [Progress] { corners.map(corner => corner.point) }

pub spec fn Region.has(self, spot: Spot) -> Bool { surround(points_of(@corners), spot) }

// Every pair of places on the two legs.
pub fn Region.everything() -> Region {
  claim every spot: Spot {
    result.has(spot) == (0 <= spot.first <= spot.scale and 0 <= spot.second <= spot.scale)
  } by {
    fills_the_square(points_of(result.corners), spot)
  }

  Region {
    corners: [
      square_corner(0, 0, onward: line(0, -1, 0)),
      square_corner(1, 0, onward: line(1, 0, 1)),
      square_corner(1, 1, onward: line(0, 1, 1)),
      square_corner(0, 1, onward: line(-1, 0, 0)),
    ],
  }
}

fn square_corner(first: Int, second: Int, onward: Condition) -> Corner {
  Corner { point: Progress { first: Whole(first), second: Whole(second), scale: Whole(1) }, onward }
}

fn line(first: Int, second: Int, limit: Int) -> Condition {
  Condition { first: Whole(first), second: Whole(second), limit: Whole(limit) }
}

pub fn Region.is_empty(self) -> Bool {
  claim if result {
    every spot: Spot { not @has(spot) }
  } by {
    prove every spot: Spot { not @has(spot) } by {
      stays_outside(@corners, Line { first: 0, second: 0, limit: 0 }, spot)
    }
  }

  @corners.is_empty()
}

pub fn Region.points(self) -> List<Progress> {
  claim every spot: Spot { surround(result, spot) == @has(spot) }
  claim every point in result { @has(point.spot()) }

  @corners.map(corner => corner.point)
}

type Side = inside | on_line | outside

fn side(point: Progress, condition: Condition) -> Side {
  claim (result == :inside) == (line_of(condition).excess(point.spot()) < 0)
  claim (result == :outside) == (line_of(condition).excess(point.spot()) > 0)

  amount = condition.first.times(point.first).plus(condition.second.times(point.second))
  limit = condition.limit.times(point.scale)
  if amount.is_below(limit) {
    :inside
  } else if limit.is_below(amount) {
    :outside
  } else {
    :on_line
  }
}

// Where the lines of two conditions cross, by Cramer's rule.
fn crossing(a: Condition, b: Condition) -> Progress {
  claim line_of(a).excess(result.spot()) == 0 and line_of(b).excess(result.spot()) == 0

  first = a.limit.times(b.second).minus(a.second.times(b.limit))
  second = a.first.times(b.limit).minus(a.limit.times(b.first))
  scale = a.first.times(b.second).minus(a.second.times(b.first))
  if scale.is_zero() {
    panic("an edge whose ends are on both sides of a line isn't parallel to it")
  }

  if scale.is_positive() { return Progress { first, second, scale } }
  Progress { first: first.negated(), second: second.negated(), scale: scale.negated() }
}

// Cuts away whatever doesn't meet the condition.
pub fn Region.keep(edit self, condition: Condition) {
  claim every spot: Spot {
    @has(spot) == ((old self).has(spot) and line_of(condition).excess(spot) <= 0)
  }

  if @corners.all(corner => side(corner.point, condition) != :outside) {
    prove every spot: Spot {
      if @has(spot) { line_of(condition).excess(spot) <= 0 }
    } by {
      stays_inside(@corners, line_of(condition), spot)
    }

    return
  }

  sides = @corners.map(corner => side(corner.point, condition))
  var kept = List<Corner>()
  for at, corner in @corners {
    invariant is_cut_up_to(@corners, line_of(condition), at, kept)

    spec earlier = kept
    match (sides[at], sides[(at + 1) % sides.size]) {
      (:inside | :on_line, :inside | :on_line) => kept.push(corner)
      (:on_line, :outside) => kept.push(Corner { ..corner, onward: condition })
      (:inside, :outside) => {
        kept.push(corner)
        kept.push(Corner { point: crossing(corner.onward, condition), onward: condition })
      }
      (:outside, :inside) =>
        kept.push(Corner { ..corner, point: crossing(corner.onward, condition) })
      (:outside, :on_line | :outside) => {}
    }

    proof cut_one_more(@corners, line_of(condition), at, earlier, kept)
  }

  proof cut_is_exact(@corners, line_of(condition), kept)
  @corners = kept
}
