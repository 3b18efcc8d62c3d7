import ./fraction { Bar }

// Lists a bar's notes, each as its sound, its start and its length.
fn bar_of(text: Str, bar: Bar = 0) -> Text {
  parse(text).notes_in(bar).map(note => "{note.sound} {note.start} {note.length}").join(", ")
}

fn mistake_in(text: Str) -> Text {
  _ = parse(text) catch mistake { return "{mistake.column} {mistake.message}" }
  "no mistake"
}

test "steps share the bar, and brackets subdivide a step" {
  expect bar_of("bd") == "bd 0 1"
  expect bar_of("~") == ""
  expect bar_of("c#4 ~ bd:2", 7) == "c#4 7 1/3, bd:2 23/3 1/3"
  expect bar_of(" a [b [c d e]] ") == "a 0 1/2, b 1/2 1/4, c 3/4 1/12, d 5/6 1/12, e 11/12 1/12"
}

test "a mistake is reported with its column" {
  expect mistake_in("") == "1 expected a sound, a rest or a group"
  expect mistake_in("a []") == "4 expected a sound, a rest or a group"
  expect mistake_in("a _ b") == "3 expected a sound, a rest or a group"
  expect mistake_in("a é") == "3 expected a sound, a rest or a group"
  expect mistake_in("a [b c") == "7 expected ]"
  expect mistake_in("a b] c") == "4 this bracket was never opened"
  expect mistake_in("a {"b".repeat(33)}") == "3 a sound can have 32 characters at most"
}

test "nesting is limited" {
  expect bar_of("[".repeat(32) + "a" + "]".repeat(32)) == "a 0 1"
  expect mistake_in("[".repeat(4000)) == "33 brackets can be nested 32 deep at most"
}

test "the finest note is exact in the last bar, and a finer one is refused" {
  finest = "[~ ~ ~ ~ ~ ~ ~ ~ ~ ".repeat(9) + "a" + "]".repeat(9)
  expect bar_of(finest, 999_999_999) == "a 999999999999999999/1000000000 1/1000000000"
  expect mistake_in("~ {finest}") == "1 a bar can be divided into 1000000000 parts at most"
}

test "any text is either a mistake or a pattern that plays" (text: Text) {
  _ = bar_of(text) catch _ { "" }
}
