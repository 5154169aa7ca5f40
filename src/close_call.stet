// What is measured about a pair of vehicles, and when.
import ./fraction { Fraction }

// The times from `start` to `end`, including both.
pub data Span { start: Fraction, end: Fraction }

// How much time there was to spare, and when it was measured.
pub data Margin { spare: Fraction, at: Fraction }

// A stretch of time in which two vehicles were dangerously close, with its narrowest margin.
pub data CloseCall {
  span: Span,
  // How soon they would have collided if both had held their course. It's 0 for contact.
  collision: Margin? = none,
}

// When the outlines first touched, if they did.
pub fn CloseCall.contact(self) -> Fraction? {
  collision = try @collision
  if collision.spare.top.is_zero() { collision.at } else { none }
}
