// Points and directions on the ground.
import ./whole { Whole }

// A place, as the input gives it.
pub data Point { x: Int, y: Int }
pub Point is Ordered

// The result of arithmetic on points.
pub data Vector { x: Whole, y: Whole }

// Where a vehicle is at any moment, which is (`x` / `scale`, `y` / `scale`).
pub spec data Place { x: Int, y: Int, scale: Int } where scale > 0

pub spec fn Place.equals(self, other: Place) -> Bool {
  @x * other.scale == other.x * @scale and @y * other.scale == other.y * @scale
}

// A direction in a proof, whose numbers have no limit.
pub spec data Arrow { x: Int, y: Int }

pub spec fn Arrow.dot(self, other: Arrow) -> Int { @x * other.x + @y * other.y }

pub spec fn Arrow.cross(self, other: Arrow) -> Int { @x * other.y - @y * other.x }

pub proof fn four_crossings(a: Arrow, b: Arrow, c: Arrow, d: Arrow) {
  claim a.cross(c) * b.cross(d) == a.cross(b) * c.cross(d) + a.cross(d) * b.cross(c)
}

// In x or in y, whichever is greater.
pub spec fn Arrow.length(self) -> Int { max(max(@x, -@x), max(@y, -@y)) }

pub spec fn Arrow.reversed(self) -> Arrow { Arrow { x: -@x, y: -@y } }

pub spec fn Point.arrow_to(self, other: Point) -> Arrow {
  Arrow { x: other.x - @x, y: other.y - @y }
}

pub spec fn Vector.arrow(self) -> Arrow { Arrow { x: @x.value(), y: @y.value() } }

pub fn Point.vector(self) -> Vector { Vector { x: Whole(@x), y: Whole(@y) } }

// The step from this point to the other.
pub fn Point.to(self, other: Point) -> Vector {
  Vector { x: Whole(i128(other.x) - @x), y: Whole(i128(other.y) - @y) }
}

// How far a point lies in this direction, multiplied by this vector's length.
pub spec fn Vector.along(self, point: Point) -> Int { @x.value() * point.x + @y.value() * point.y }

// The same for a place, and also multiplied by its scale.
pub spec fn Vector.toward(self, place: Place) -> Int { @x.value() * place.x + @y.value() * place.y }

pub fn Vector.plus(self, other: Vector) -> Vector {
  claim result.arrow() == Arrow { x: @x.value() + other.x.value(), y: @y.value() + other.y.value() }

  Vector { x: @x.plus(other.x), y: @y.plus(other.y) }
}

pub fn Vector.times(self, factor: Whole) -> Vector {
  claim result.arrow() == Arrow { x: @x.value() * factor.value(), y: @y.value() * factor.value() }

  Vector { x: @x.times(factor), y: @y.times(factor) }
}

pub fn Vector.dot(self, other: Vector) -> Whole {
  claim result.value() == @x.value() * other.x.value() + @y.value() * other.y.value()

  @x.times(other.x).plus(@y.times(other.y))
}

// Vehicles that turn need this millions of times, and it's far quicker in machine integers.
pub inline fn Vector.reach(self, point: Point) -> Whole {
  claim result.value() == @along(point)

  if @x.to_i32() is some(x) and @y.to_i32() is some(y) {
    return Whole(i128(x) * point.x + i128(y) * point.y)
  }

  @dot(point.vector())
}

// The point lies farther in this direction than the other. It's in machine integers, likewise.
pub inline fn Vector.prefers(self, point: Point, other: Point) -> Bool {
  claim result == (@along(point) > @along(other))

  if @x.to_i32() is some(x) and @y.to_i32() is some(y) {
    return i128(x) * point.x + i128(y) * point.y > i128(x) * other.x + i128(y) * other.y
  }

  @dot(other.to(point)).is_positive()
}

// Positive if the other vector points to the left of this one, and negative if to the right.
pub fn Vector.cross(self, other: Vector) -> Whole { @x.times(other.y).minus(@y.times(other.x)) }

pub fn Vector.turned_right(self) -> Vector { Vector { x: @y, y: @x.negated() } }

pub fn Vector.reversed(self) -> Vector { Vector { x: @x.negated(), y: @y.negated() } }
