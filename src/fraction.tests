fn sum(a: Str, b: Str) -> Text? { "{try (try parse(a)).plus(try parse(b))}" }

test "sums are exact, and in lowest terms" {
  expect sum("1/3", "1/6") == "1/2"
  expect sum("2/3", "4/3") == "2"
  expect sum("0/7", "0") == "0"
  expect sum("999999998", "999999999/1000000000") == "999999998999999999/1000000000"
  expect sum("1/999999937", "999999936/999999937") == "1"
}

test "a sum that doesn't fit isn't rounded" {
  expect sum("1/999999937", "1/2") is none
  expect sum("1000000000", "1/2") is none
}

test "only a plain fraction is read" {
  text = each("", "/", "1/", "/2", "1/0", "-1", "+1", "0.5", "1/2/3", "1/1000000001", "1000000001")
  expect parse(text) is none
}

test "a fraction reads back as it was written" (numerator: u32, denominator: u16) {
  fraction = of(numerator, Int(denominator) + 1) else return
  expect parse("{fraction}") == fraction
}
