fn time(text: Str) -> Fraction {
  fraction.parse(text) else panic("a test's fraction is valid")
}

// Grants credit, and returns the stretches that it pays for.
fn Voice.spend(edit self, credit: Str) -> List<Text> {
  @grant(time(credit))
  var stretches = List<Text>()
  while @advance() is some(stretch) { stretches.push("{stretch.from} to {stretch.to}") }
  stretches
}

test "credit is spent a bar at a time, and no further than it goes" {
  var voice = Voice(4)
  expect voice.spend("0") == []
  expect voice.next_bar() == 4
  expect voice.spend("1/3") == ["4 to 13/3"]
  expect voice.next_bar() == 5
  expect voice.spend("2") == ["13/3 to 5", "5 to 6", "6 to 19/3"]
  expect voice.spend("2/3") == ["19/3 to 7"]
  expect voice.next_bar() == 7
}

test "a stream can reach the end of time, but not pass it" {
  var voice = Voice(fraction.max_bar - 1)
  expect voice.spend("3/2") fails :time_out_of_range
  expect voice.spend("1") == ["999999999 to 1000000000"]
  expect voice.spend("0") == []
}
