// Exact fractions, which are how every time is held. They aren't kept in lowest terms, since most
// are compared once and dropped, so `==` doesn't compare their values. Use `equals`.
import big
import ./whole { Whole }

pub type Fraction { pub readonly top: Whole, pub readonly bottom: Whole }
  claim @bottom.value() > 0

pub spec fn at_most(a: Fraction, b: Fraction) -> Bool {
  a.top.value() * b.bottom.value() <= b.top.value() * a.bottom.value()
}

// The time from one moment to another, multiplied by both of their denominators.
pub spec fn gap(from: Fraction, to: Fraction) -> Int {
  to.top.value() * from.bottom.value() - from.top.value() * to.bottom.value()
}

pub proof fn at_most_is_transitive(a: Fraction, b: Fraction, c: Fraction) {
  about at_most(a, b), at_most(b, c)
  claim if at_most(a, b) and at_most(b, c) { at_most(a, c) }
}

pub fn Fraction.new(top: Whole, bottom: Whole) -> Fraction {
  proved require bottom.value() != 0
  claim result.top.value() == if bottom.value() < 0 { -top.value() } else { top.value() }
  claim result.bottom.value() == if bottom.value() < 0 { -bottom.value() } else { bottom.value() }

  if bottom.is_negative() {
    return Fraction { top: top.negated(), bottom: bottom.negated() }
  }

  Fraction { top, bottom }
}

pub fn Fraction.of(number: i128) -> Fraction {
  claim result.top.value() == number and result.bottom.value() == 1

  Fraction { top: Whole(number), bottom: Whole(1) }
}

pub fn Fraction.plus(self, other: Fraction) -> Fraction {
  claim result.top.value()
    == @top.value() * other.bottom.value() + other.top.value() * @bottom.value()
  claim result.bottom.value() == @bottom.value() * other.bottom.value()

  @minus(Fraction { top: other.top.negated(), bottom: other.bottom })
}

pub fn Fraction.minus(self, other: Fraction) -> Fraction {
  claim result.top.value()
    == @top.value() * other.bottom.value() - other.top.value() * @bottom.value()
  claim result.bottom.value() == @bottom.value() * other.bottom.value()

  Fraction {
    top: @top.times(other.bottom).minus(other.top.times(@bottom)),
    bottom: @bottom.times(other.bottom),
  }
}

pub fn Fraction.is_below(self, other: Fraction) -> Bool {
  claim result == not at_most(other, self)

  @top.times(other.bottom).is_below(other.top.times(@bottom))
}

pub fn Fraction.equals(self, other: Fraction) -> Bool {
  claim result == (at_most(self, other) and at_most(other, self))

  not @is_below(other) and not other.is_below(self)
}

pub fn least(a: Fraction, b: Fraction) -> Fraction {
  if b.is_below(a) { b } else { a }
}

pub fn greatest(a: Fraction, b: Fraction) -> Fraction {
  if a.is_below(b) { b } else { a }
}

// Writes the fraction in lowest terms, such as 7/2, or 3 if it's whole.
pub fn Fraction.exact_text(self) -> Text {
  (top, bottom) = (@top.to_big(), @bottom.to_big())
  common = big.Integer.from_sign_and_magnitude(false, top.magnitude.gcd(bottom.magnitude))
  (numerator, denominator) = (divide_up(top, common), divide_up(bottom, common))
  if denominator.to_int() == 1 { "{numerator}" } else { "{numerator}/{denominator}" }
}

// Writes the fraction with up to three decimal places. It's rounded up, so that the narrowest of
// misses never reads as 0, which means contact.
pub fn Fraction.decimal_text(self) -> Text {
  thousandths = divide_up(@top.to_big().mul_int(1000), @bottom.to_big())
  sign = if thousandths.negative { "-" } else { "" }
  digits = thousandths.abs().decimal().pad_start(4, '0')
  units = digits[..digits.size - 3]
  var places = digits[digits.size - 3..]
  while places.strip_suffix("0") is some(shorter) { places = shorter }
  if places.is_empty() { "{sign}{units}" } else { "{sign}{units}.{places}" }
}

fn divide_up(number: big.Integer, divisor: big.Integer) -> big.Integer {
  number.div_rounded(divisor, :ceiling) else panic("a denominator and its factors are never 0")
}
