// Whole numbers of any size. The geometry multiplies several coordinates and times together, which
// can outgrow any machine integer, but seldom does. So only the numbers that need it are big.
import big

pub type Whole = small(i128) | large(Box<big.Integer>)

pub spec fn Whole.value(self) -> Int {
  match self {
    :small(number) => number
    :large(number) => number.value.value()
  }
}

pub inline fn Whole.new(number: i128) -> Whole {
  claim result.value() == number

  :small(number)
}

pub fn Whole.to_big(self) -> big.Integer {
  claim result.value() == @value()

  match self {
    :small(number) => big.Integer.from_i128(number)
    :large(number) => number.value
  }
}

pub inline fn Whole.to_i32(self) -> i32? {
  claim if result is some(number) { number == @value() }

  if self is :small(number) { i32.of(number) } else { none }
}

// It's rounded, so it's only good for an estimate.
pub fn Whole.to_float(self) -> F64 {
  match self {
    :small(number) => F64(number)
    :large(number) => number.value.to_float() else panic("it's far below a float's limit")
  }
}

fn from_big(take number: big.Integer) -> Whole {
  claim result.value() == (old number).value()

  if number.to_i128() is some(small) { :small(small) } else { :large(Box.of(number)) }
}

pub inline fn Whole.plus(self, other: Whole) -> Whole {
  claim result.value() == @value() + other.value()

  if self is :small(a) and other is :small(b) and a.checked_add(b) is some(sum) {
    return :small(sum)
  }

  from_big(@to_big().add(other.to_big()))
}

pub inline fn Whole.minus(self, other: Whole) -> Whole {
  claim result.value() == @value() - other.value()

  if self is :small(a) and other is :small(b) and a.checked_sub(b) is some(difference) {
    return :small(difference)
  }

  from_big(@to_big().sub(other.to_big()))
}

pub inline fn Whole.times(self, other: Whole) -> Whole {
  claim result.value() == @value() * other.value()

  if self is :small(a) and other is :small(b) and a.checked_mul(b) is some(product) {
    return :small(product)
  }

  from_big(@to_big().mul(other.to_big()))
}

pub fn Whole.negated(self) -> Whole {
  claim result.value() == -@value()

  Whole(0).minus(self)
}

pub fn Whole.abs(self) -> Whole {
  if @is_negative() { @negated() } else { self }
}

pub inline fn Whole.is_below(self, other: Whole) -> Bool {
  claim result == (@value() < other.value())

  if self is :small(a) and other is :small(b) { return a < b }
  @to_big().compare(other.to_big()) < 0
}

pub fn Whole.is_positive(self) -> Bool {
  claim result == (@value() > 0)

  Whole(0).is_below(self)
}

pub fn Whole.is_negative(self) -> Bool {
  claim result == (@value() < 0)

  @is_below(Whole(0))
}

pub fn Whole.is_zero(self) -> Bool {
  claim result == (@value() == 0)

  not @is_positive() and not @is_negative()
}
