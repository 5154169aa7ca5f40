// Which way a vehicle faces, and where that turns a point of its outline.
import big
import ./vector { Point, Vector }
import ./whole { Whole }

// It's in lowest terms, so `==` compares directions.
pub type Facing { pub readonly x: Int, pub readonly y: Int } where x != 0 or y != 0

// It's none for 0,0, which is no direction.
pub fn Facing.toward(x: Int, y: Int) -> Facing? {
  claim (result is none) == (x == 0 and y == 0)
  claim if result is some(facing) {
    facing.x * y == facing.y * x and facing.x * x + facing.y * y > 0
  }

  if x == 0 and y == 0 { return none }

  // `gcd` can't take the least Int. That's a power of two, so it has no factor of an odd number.
  if min(x, y) == Int.min_value() {
    return if x % 2 == 0 and y % 2 == 0 { Facing.toward(x / 2, y / 2) } else { Facing { x, y } }
  }

  common = x.gcd(y)
  Facing { x: x / common, y: y / common }
}

pub fn Facing.vector(self) -> Vector { Point { x: @x, y: @y }.vector() }

// Unlike a plain square, it keeps numbers in order. So it compares square roots exactly.
pub spec fn signed_square(number: Int) -> Int {
  opaque

  number * max(number, -number)
}

// The number is within a half of `top` / √`square`.
pub spec fn is_nearest(number: Int, top: Int, square: Int) -> Bool {
  signed_square(2 * number - 1) * square
    <= signed_square(2 * top)
    <= signed_square(2 * number + 1) * square
}

// In x and in y, `turned` is within half a unit of where an exact turn takes the point.
pub spec fn Facing.takes(self, point: Point, turned: Point) -> Bool {
  opaque

  is_nearest(turned.x, point.x * @x - point.y * @y, @x * @x + @y * @y)
    and is_nearest(turned.y, point.x * @y + point.y * @x, @x * @x + @y * @y)
}

// Turns a point about the origin, from facing 1,0, and rounds it. It's none if that's beyond an
// Int.
pub fn Facing.turn(self, point: Point) -> Point? {
  claim if result is some(turned) { @takes(point, turned) }

  (way, drawn) = (@vector(), point.vector())
  (mirrored, square) = (Vector { x: way.x, y: way.y.negated() }, way.dot(way))
  Point {
    x: try Int.of(nearest(mirrored.dot(drawn), square)),
    y: try Int.of(nearest(mirrored.cross(drawn), square)),
  }
}

// The whole number that's nearest to `top` / √`square`. The estimate only decides how soon it's
// found.
fn nearest(top: Whole, square: Whole) -> i128 {
  claim is_nearest(result, top.value(), square.value())

  doubled = top.plus(top)
  target = doubled.times(doubled.abs())
  prove target.value() == signed_square(2 * top.value())
  var number = estimate(top, square)
  while target.is_below(scaled_square(2 * number - 1, square)) { number -= 1 }
  while scaled_square(2 * number + 1, square).is_below(target) {
    invariant signed_square(2 * number - 1) * square.value() <= target.value()

    number += 1
  }

  number
}

fn scaled_square(number: i128, factor: Whole) -> Whole {
  claim result.value() == signed_square(number) * factor.value()

  Whole(number).times(Whole(number).abs()).times(factor)
}

// Up to here, a float's error is less than 1.
const most_for_float = 1e15

// It's within 2 of `top` / √`square`.
fn estimate(top: Whole, square: Whole) -> i128 {
  rough = top.to_float() / square.to_float().sqrt()
  if rough.abs() < most_for_float { return rough.round().to_int() else panic("it's small") }

  ratio = top.times(top).to_big().magnitude.div_rem(square.to_big().magnitude)
    else panic("a facing has a length")
  root = big.Integer.from_sign_and_magnitude(top.is_negative(), ratio.quotient.sqrt())
  root.to_i128() else panic("turning a point keeps its distance")
}
