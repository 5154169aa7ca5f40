import ./helpers { toward }

const low = Int.min_value()
const high = Int.max_value()

test "a facing's length doesn't matter, and its sign does" {
  expect toward(7, 7) == toward(1, 1) and toward(0, -9) == toward(0, -1)
  expect toward(low, low) == toward(-1, -1) and toward(low, 0) == toward(-1, 0)
  expect toward(low, 6) == toward(low / 2, 3) and toward(3, low) != toward(1, low / 3)
  expect toward(1, 1) != toward(-1, -1)
  expect Facing.toward(0, 0) is none
}

test "any multiple of a facing is the same facing" (x: i32, y: i32, factor: u16) {
  expect Facing.toward(Int(x) * (Int(factor) + 1), Int(y) * (Int(factor) + 1))
    == Facing.toward(x, y)
}

fn turned(point: (Int, Int), x: Int, y: Int) -> (Int, Int)? {
  toward(x, y).turn(Point { x: point.0, y: point.1 }).map(it => (it.x, it.y))
}

expect turned((2000, 900), 1, 0) == (2000, 900)
expect turned((2000, 900), 0, 1) == (-900, 2000)
expect turned((2000, 900), 1, 1) == (778, 2051)
expect turned((2000, 900), -1, -1) == (-778, -2051)
expect turned((2000, 900), high, low) == (2051, -778)

test "a point that's a hair from a half is rounded the right way" {
  // These facings are just under and just over 60 degrees, by less than a float can show.
  expect turned((1, 0), 1_117_014_753, 1_934_726_305) == (1, 1)
  expect turned((1, 0), 1_525_870_529, 2_642_885_282) == (0, 1)
}

test "a turned point may be as large as an Int, and no larger" {
  expect turned((low, high), 1, 0) == (low, high)
  expect turned((low, high), 0, 1) == (-high, low)
  expect turned((high, low), 0, 1) is none
  expect turned((high, high), 1, 1) is none
  expect turned((high, 0), 1, 1) == (6_521_908_912_666_391_105, 6_521_908_912_666_391_105)
}

// `top` / √`square`, by a square root of big numbers.
fn rounded(top: big.Integer, square: big.Integer) -> Int? {
  ratio = try top.mul(top).mul_int(4).magnitude.div_rem(square.magnitude)
  size = ratio.quotient.sqrt().add(big.Nat.from_u64(1)).shr(1)
  big.Integer.from_sign_and_magnitude(top.negative, size).to_int()
}

test "a point of any size is turned as exact square roots say" (
  numbers: [Int; 4],
  shifts: [u8; 2],
) {
  (x, y) = (numbers[0] >> (shifts[0] % 64), numbers[1] >> (shifts[0] % 64))
  (east, north) = (numbers[2] >> (shifts[1] % 64), numbers[3] >> (shifts[1] % 64))
  if east == 0 and north == 0 { return }

  (cos, sin) = (big.Integer.from_int(east), big.Integer.from_int(north))
  square = cos.mul(cos).add(sin.mul(sin))
  new_x = rounded(cos.mul_int(x).sub(sin.mul_int(y)), square)
  new_y = rounded(sin.mul_int(x).add(cos.mul_int(y)), square)
  expected: (Int, Int)? = if (new_x, new_y) is (some(a), some(b)) { (a, b) } else { none }
  expect turned((x, y), east, north) == expected
}
