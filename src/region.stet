// The pairs of places on two legs that meet some conditions. These form a convex polygon in the
// square of the legs' progress, so the least and greatest of anything linear are at its corners.
import ./overlap { Condition }
import ./whole { Whole }

// The first vehicle is `first` / `scale` of the way along its leg, and likewise the second.
pub type Progress {
  pub readonly first: Whole,
  pub readonly second: Whole,
  pub readonly scale: Whole,
}
  claim @scale.value() > 0

// `onward` is the condition whose line leads to the next corner. A new corner is found from two
// such lines, and not from two old corners, so that the numbers don't grow with every cut.
data Corner { point: Progress, onward: Condition }

// It may have shrunk to a line or a point.
pub type Region { corners: List<Corner> }

// Every pair of places on the two legs.
pub fn Region.everything() -> Region {
  Region {
    corners: [
      square_corner(0, 0, onward: line(0, -1, 0)),
      square_corner(1, 0, onward: line(1, 0, 1)),
      square_corner(1, 1, onward: line(0, 1, 1)),
      square_corner(0, 1, onward: line(-1, 0, 0)),
    ],
  }
}

fn square_corner(first: Int, second: Int, onward: Condition) -> Corner {
  Corner { point: Progress { first: Whole(first), second: Whole(second), scale: Whole(1) }, onward }
}

fn line(first: Int, second: Int, limit: Int) -> Condition {
  Condition { first: Whole(first), second: Whole(second), limit: Whole(limit) }
}

pub fn Region.is_empty(self) -> Bool { @corners.is_empty() }

pub fn Region.points(self) -> List<Progress> { @corners.map(corner => corner.point) }

type Side = inside | on_line | outside

fn side(point: Progress, condition: Condition) -> Side {
  amount = condition.first.times(point.first).plus(condition.second.times(point.second))
  limit = condition.limit.times(point.scale)
  if amount.is_below(limit) {
    :inside
  } else if limit.is_below(amount) {
    :outside
  } else {
    :on_line
  }
}

// Where the lines of two conditions cross, by Cramer's rule.
fn crossing(a: Condition, b: Condition) -> Progress {
  first = a.limit.times(b.second).minus(a.second.times(b.limit))
  second = a.first.times(b.limit).minus(a.limit.times(b.first))
  scale = a.first.times(b.second).minus(a.second.times(b.first))
  if scale.is_zero() {
    panic("an edge whose ends are on both sides of a line isn't parallel to it")
  }

  if scale.is_positive() { return Progress { first, second, scale } }
  Progress { first: first.negated(), second: second.negated(), scale: scale.negated() }
}

// Cuts away whatever doesn't meet the condition.
pub fn Region.keep(edit self, condition: Condition) {
  if @corners.all(corner => side(corner.point, condition) != :outside) { return }

  sides = @corners.map(corner => side(corner.point, condition))
  var kept = List<Corner>()
  for at, corner in @corners {
    match (sides[at], sides[(at + 1) % sides.size]) {
      (:inside | :on_line, :inside | :on_line) => kept.push(corner)
      (:on_line, :outside) => kept.push(Corner { ..corner, onward: condition })
      (:inside, :outside) => {
        kept.push(corner)
        kept.push(Corner { point: crossing(corner.onward, condition), onward: condition })
      }
      (:outside, :inside) =>
        kept.push(Corner { ..corner, point: crossing(corner.onward, condition) })
      (:outside, :on_line | :outside) => {}
    }
  }

  @corners = kept
}
