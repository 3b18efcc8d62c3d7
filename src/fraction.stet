// Exact musical time, counted in bars. Nothing here rounds: a value that doesn't fit is none.

// Time ends where this bar would begin, which is over 60 years away at two seconds a bar.
pub const max_bar = 1_000_000_000
pub const max_denominator = 1_000_000_000

pub type Bar = Int where 0 <= it <= max_bar
pub type Denominator = Int where 1 <= it <= max_denominator

// Always in lowest terms, so `==` compares values.
pub type Fraction { pub readonly numerator: Int, pub readonly denominator: Denominator }
  where 0 <= numerator <= max_bar * denominator

pub Fraction is Equal

pub Fraction is Shown {
  fn text(self) -> Text {
    if @denominator == 1 { "{@numerator}" } else { "{@numerator}/{@denominator}" }
  }
}

pub fn bars(count: Bar) -> Fraction { Fraction { numerator: count, denominator: 1 } }

// Returns none if the value is past the end of time, or too fine even in lowest terms.
pub fn of(numerator: i128, denominator: Int) -> Fraction? {
  require numerator >= 0, denominator > 0

  claim if result is some(exact) {
    exact.numerator * denominator == numerator * exact.denominator
  }

  claim if numerator <= max_bar * denominator and denominator <= max_denominator {
    result is not none
  }

  if numerator > i128(max_bar) * denominator { return none }
  divisor = denominator.gcd(Int(numerator % denominator))
  lowest = try Denominator.of(denominator / divisor)
  Fraction { numerator: Int(numerator / divisor), denominator: lowest }
}

// Reads a text such as "3" or "3/8".
pub fn parse(text: Str) -> Fraction? {
  (above, below) = text.cut('/')
  numerator = try above.parse_digits(10)
  denominator = try (below else "1").parse_digits(10)
  if denominator == 0 { none } else { of(numerator, denominator) }
}

pub fn Fraction.plus(self, other: Fraction) -> Fraction? {
  claim if result is some(sum) {
    sum.numerator * @denominator * other.denominator
      == (@numerator * other.denominator + other.numerator * @denominator) * sum.denominator
  }

  claim if result is some(sum) { not sum.is_before(self) }

  of(
    i128(@numerator) * other.denominator + i128(other.numerator) * @denominator,
    @denominator * other.denominator,
  )
}

pub fn Fraction.is_before(self, other: Fraction) -> Bool {
  i128(@numerator) * other.denominator < i128(other.numerator) * @denominator
}

// Returns the bar that this time is in.
pub fn Fraction.floor(self) -> Bar {
  claim result * @denominator <= @numerator < (result + 1) * @denominator

  @numerator / @denominator
}

// Returns the first bar that begins at or after this time.
pub fn Fraction.ceiling(self) -> Bar {
  claim (result - 1) * @denominator < @numerator <= result * @denominator

  @numerator.ceil_div(@denominator)
}
