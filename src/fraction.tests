fn ratio(top: Int, bottom: Int) -> Fraction {
  require bottom != 0

  Fraction(Whole(top), Whole(bottom))
}

test "fractions that a float can't tell apart are ordered" {
  huge = Int.max_value()
  expect ratio(huge - 2, huge - 1).is_below(ratio(huge - 1, huge))
  expect not ratio(huge - 2, huge - 1).equals(ratio(huge - 1, huge))
  expect ratio(2, -6).equals(ratio(-1, 3))
}

expect ratio(1, 2).minus(ratio(1, 3)).exact_text() == "1/6"
expect ratio(14, -4).exact_text() == "-7/2"
expect ratio(0, 5).exact_text() == "0"
expect ratio(300, 3).exact_text() == "100"

expect ratio(300, 3).decimal_text() == "100"
expect ratio(-7, 2).decimal_text() == "-3.5"
expect ratio(1, 3).decimal_text() == "0.334"
expect ratio(1, 1_000_000).decimal_text() == "0.001"
expect ratio(-1, 1_000_000).decimal_text() == "0"
