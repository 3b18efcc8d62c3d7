// The number theory behind lowest terms.
part of fraction

// Dividing by the greatest common divisor leaves no factor in common.
proof fn reducing_leaves_no_factor(numerator: Int, denominator: Int, divisor: Int) {
  require numerator >= 0, 0 < denominator <= Int.max_value()
  require divisor == denominator.gcd(numerator % denominator)

  claim numerator % divisor == 0 and denominator % divisor == 0
  claim is_lowest(numerator / divisor, denominator / divisor)

  divides_sum(divisor, numerator / denominator, denominator, numerator % denominator)
  spec a = numerator / divisor
  spec b = denominator / divisor
  prove every factor in 2..=b { a % factor != 0 or b % factor != 0 } by {
    if a % factor == 0 and b % factor == 0 {
      spec larger = factor * divisor
      prove numerator == (a / factor) * larger and denominator == (b / factor) * larger
      divides_multiple(larger, a / factor)
      divides_multiple(larger, b / factor)
      divides_sum(larger, -(numerator / denominator), denominator, numerator)
      prove divisor % larger == 0
    }
  }
}

proof fn divides_multiple(factor: Int, times: Int) {
  require factor > 0

  claim (times * factor) % factor == 0
}

proof fn divides_sum(factor: Int, times: Int, a: Int, b: Int) {
  require factor > 0, a % factor == 0, b % factor == 0

  claim (times * a + b) % factor == 0

  prove times * a + b == (times * (a / factor) + b / factor) * factor

  divides_multiple(factor, times * (a / factor) + b / factor)
}

// This follows Euclid's algorithm: equal values have the same whole part, and what's left of each,
// turned upside down, is a smaller pair of the same kind.
proof fn lowest_terms_are_unique(a: Int, b: Int, c: Int, d: Int) {
  require a >= 0, b > 0, c >= 0, d > 0
  require is_lowest(a, b), is_lowest(c, d), a * d == c * b
  decreases b

  claim a == c and b == d

  whole_part_is_no_less(a, b, c, d)
  whole_part_is_no_less(c, d, a, b)
  prove (a % b) * d == (c % d) * b
  if a % b == 0 {
    prove c % d == 0
    prove b == 1 and d == 1
  } else {
    remainder_is_lowest(a, b)
    remainder_is_lowest(c, d)
    lowest_terms_are_unique(b, a % b, d, c % d)
  }
}

proof fn whole_part_is_no_less(a: Int, b: Int, c: Int, d: Int) {
  require a >= 0, b > 0, c >= 0, d > 0, a * d == c * b

  claim a / b <= c / d

  prove (a / b) * b * d <= c * b
  prove (a / b) * d <= c
}

proof fn remainder_is_lowest(a: Int, b: Int) {
  require a >= 0, b > 0, is_lowest(a, b)

  claim is_lowest(b, a % b)

  prove every factor in 2..=a % b { b % factor != 0 or (a % b) % factor != 0 } by {
    if b % factor == 0 and (a % b) % factor == 0 { divides_sum(factor, a / b, b, a % b) }
  }
}
