// Exact musical time, counted in bars. Nothing here rounds: a value that doesn't fit is none.
part proofs/fraction

// Time ends where this bar would begin, which is over 60 years away at two seconds a bar.
pub const max_bar = 1_000_000_000
pub const max_denominator = 1_000_000_000

pub type Bar = Int where 0 <= it <= max_bar
pub type Denominator = Int where 1 <= it <= max_denominator

pub type Fraction { pub readonly numerator: Int, pub readonly denominator: Denominator }
  where 0 <= numerator <= max_bar * denominator
  claim is_lowest(@numerator, @denominator)

pub spec fn is_lowest(numerator: Int, denominator: Int) -> Bool {
  every factor in 2..=denominator { numerator % factor != 0 or denominator % factor != 0 }
}

pub Fraction is Equal

// A time has only one form, so `==` compares values.
pub proof fn same_time_is_equal(a: Fraction, b: Fraction) {
  claim (a == b) == (a.numerator * b.denominator == b.numerator * a.denominator)

  if a.numerator * b.denominator == b.numerator * a.denominator {
    lowest_terms_are_unique(a.numerator, a.denominator, b.numerator, b.denominator)
  }
}

pub Fraction is Shown {
  fn text(self) -> Text {
    if @denominator == 1 { "{@numerator}" } else { "{@numerator}/{@denominator}" }
  }
}

pub fn bars(count: Bar) -> Fraction {
  claim result.numerator == count and result.denominator == 1

  Fraction { numerator: count, denominator: 1 }
}

// Returns none if the value is past the end of time, or too fine even in lowest terms.
pub fn of(numerator: i128, denominator: Int) -> Fraction? {
  require numerator >= 0, denominator > 0

  claim if result is some(exact) {
    exact.numerator * denominator == numerator * exact.denominator
  }

  claim if numerator <= max_bar * denominator and denominator <= max_denominator {
    result is not none
  }

  claim every exact: Fraction {
    if exact.numerator * denominator == numerator * exact.denominator { result == exact }
  }

  if numerator > i128(max_bar) * denominator { return none }
  divisor = denominator.gcd(Int(numerator % denominator))
  proof reducing_leaves_no_factor(numerator, denominator, divisor)
  prove every exact: Fraction {
    if exact.numerator * denominator == numerator * exact.denominator {
      exact.numerator == numerator / divisor and exact.denominator == denominator / divisor
    }
  } by {
    lowest_terms_are_unique(
      exact.numerator,
      exact.denominator,
      numerator / divisor,
      denominator / divisor,
    )
  }

  lowest = try Denominator.of(denominator / divisor)
  Fraction { numerator: Int(numerator / divisor), denominator: lowest }
}

// Reads a text such as "3" or "3/8".
pub fn parse(text: Str) -> Fraction? {
  (above, below) = text.cut('/')
  numerator = try above.parse_digits(10)
  denominator = try (below else "1").parse_digits(10)
  if denominator == 0 { none } else { of(numerator, denominator) }
}

pub fn Fraction.plus(self, other: Fraction) -> Fraction? {
  claim if result is some(sum) {
    sum.numerator * @denominator * other.denominator
      == (@numerator * other.denominator + other.numerator * @denominator) * sum.denominator
  }

  claim if result is some(sum) { not sum.is_before(self) }

  // It's only refused if no Fraction has that value.
  claim every sum: Fraction {
    if sum.numerator * @denominator * other.denominator
        == (@numerator * other.denominator + other.numerator * @denominator) * sum.denominator {
      result == sum
    }
  }

  of(
    i128(@numerator) * other.denominator + i128(other.numerator) * @denominator,
    @denominator * other.denominator,
  )
}

pub fn Fraction.is_before(self, other: Fraction) -> Bool {
  claim result == (@numerator * other.denominator < other.numerator * @denominator)

  i128(@numerator) * other.denominator < i128(other.numerator) * @denominator
}

// Returns the bar that this time is in.
pub fn Fraction.floor(self) -> Bar {
  claim result * @denominator <= @numerator < (result + 1) * @denominator

  @numerator / @denominator
}

// Returns the first bar that begins at or after this time.
pub fn Fraction.ceiling(self) -> Bar {
  claim (result - 1) * @denominator < @numerator <= result * @denominator

  @numerator.ceil_div(@denominator)
}
