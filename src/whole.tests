test "arithmetic carries on past 128 bits, and comes back" {
  top = Whole(i128.max_value())
  expect top.plus(Whole(1)).to_big().decimal() == "170141183460469231731687303715884105728"
  expect top.is_below(top.plus(Whole(1)))
  expect top.times(top).minus(top.times(top)).is_zero()
  expect top.times(top.negated()).is_negative()
  expect Whole(i128.min_value()).negated().minus(Whole(1)) == top
}

test "a product is distributed over a sum" (a: i128, b: i128, c: i128) {
  (x, y, z) = (Whole(a), Whole(b), Whole(c))
  expect x.times(y.plus(z)) == x.times(y).plus(x.times(z))
}
