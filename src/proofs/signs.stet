// The one step of algebra that most of the proofs come down to.

// If one amount is a weighted sum of two others, their signs decide its sign.
pub proof fn weighted_sum(total: Int, weight: Int, a: Int, a_weight: Int, b: Int, b_weight: Int) {
  require weight > 0, a_weight >= 0, b_weight >= 0
  require total * weight == a * a_weight + b * b_weight
  claim if a >= 0 and b >= 0 {
    total >= 0 and (total == 0) == ((a == 0 or a_weight == 0) and (b == 0 or b_weight == 0))
  }

  claim if a <= 0 and b <= 0 {
    total <= 0 and (total == 0) == ((a == 0 or a_weight == 0) and (b == 0 or b_weight == 0))
  }
}
