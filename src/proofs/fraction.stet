// The number theory behind lowest terms.
part of fraction

// Dividing by the greatest common divisor leaves no factor in common.
proof fn reducing_leaves_no_factor(numerator: Int, denominator: Int, divisor: Int) {
  require numerator >= 0, 0 < denominator <= Int.max_value()
  require divisor == denominator.gcd(numerator % denominator)

  claim numerator % divisor == 0 and denominator % divisor == 0
  claim is_lowest(numerator / divisor, denominator / divisor)

  divides_sum(divisor, numerator / denominator, denominator, numerator % denominator)
  spec a = numerator / divisor
  spec b = denominator / divisor
  prove every factor in 2..=b { a % factor != 0 or b % factor != 0 } by {
    if a % factor == 0 and b % factor == 0 {
      spec larger = factor * divisor
      divides_sum(larger, -(numerator / denominator), denominator, numerator)

      // A common divisor divides the greatest one, which a larger number can't.
      prove divisor % larger == 0
    }
  }
}

proof fn divides_sum(factor: Int, times: Int, a: Int, b: Int) {
  require factor > 0, a % factor == 0, b % factor == 0

  claim (times * a + b) % factor == 0
}

// This follows Euclid's algorithm: equal values have the same whole part, and what's left of each,
// turned upside down, is a smaller pair of the same kind.
proof fn lowest_terms_are_unique(a: Int, b: Int, c: Int, d: Int) {
  require a >= 0, b > 0, c >= 0, d > 0
  require is_lowest(a, b), is_lowest(c, d), a * d == c * b
  decreases b

  claim a == c and b == d

  if a % b != 0 { lowest_terms_are_unique(b, a % b, d, c % d) }
}
