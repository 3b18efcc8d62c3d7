import ./fraction { Bar }

// Lists a bar's notes, each as its sound, its start and its length.
fn bar_of(text: Str, bar: Bar = 0) -> Text {
  parse(text).notes_in(bar).map(note => "{note.sound} {note.start} {note.length}").join(", ")
}

fn mistake_in(text: Str) -> Text {
  _ = parse(text) catch mistake { return "{mistake.column} {mistake.message}" }
  "no mistake"
}

test "steps share the bar, and brackets subdivide a step" {
  expect bar_of("bd") == "bd 0 1"
  expect bar_of("~") == ""
  expect bar_of("c#4 ~ bd:2", 7) == "c#4 7 1/3, bd:2 23/3 1/3"
  expect bar_of(" a [b [c d e]] ") == "a 0 1/2, b 1/2 1/4, c 3/4 1/12, d 5/6 1/12, e 11/12 1/12"
}

// Lists the sounds of the first few bars.
fn sounds_of(text: Str, bars: Bar) -> Text {
  parsed = parse(text)
  List.filled_by(bars, bar => parsed.notes_in(bar).map(note => note.sound).join(" ")).join(" | ")
}

test "angle brackets alternate, and an inner pair moves on only when it's played" {
  expect sounds_of("a <b c ~>", 4) == "a b | a c | a | a b"
  expect sounds_of("<a <b c>>", 5) == "a | b | a | c | a"
  expect bar_of("<a [b c]> d", 1) == "b 1 1/4, c 5/4 1/4, d 3/2 1/2"
}

test "layers are merged by time, with ties in the order that they were written" {
  expect bar_of("z z, a a a") == "z 0 1/2, a 0 1/3, a 1/3 1/3, z 1/2 1/2, a 2/3 1/3"
  expect bar_of("a [c, e]") == "a 0 1/2, c 1/2 1/2, e 1/2 1/2"
  expect sounds_of("<a b, c d e>", 4) == "a c | b d | a e | b c"
}

test "each repeat is a turn of its own" {
  expect bar_of("a*2 b") == "a 0 1/4, a 1/4 1/4, b 1/2 1/2"
  expect sounds_of("<a b c>*2", 3) == "a b | c a | b c"
}

test "beats are spread evenly, and can be rotated" {
  expect bar_of("a(3,8)") == "a 0 1/8, a 3/8 1/8, a 3/4 1/8"
  expect bar_of("a(3, 8, 2)") == "a 1/8 1/8, a 1/2 1/8, a 3/4 1/8"
  expect bar_of("a(3,8,10)") == bar_of("a(3,8,2)")
  expect bar_of("a(0,4) b(2,2)") == "b 1/2 1/4, b 3/4 1/4"
  expect bar_of("[a b](1,2)*2") == "a 0 1/8, b 1/8 1/8, a 1/2 1/8, b 5/8 1/8"
  expect sounds_of("<a b>(2,5)", 2) == "a a | b b"
}

test "a bar that would take too long to play is refused, even if it's silent or late" {
  expect parse("a*9999").notes_in(0).size == 9999
  text = each(
    "a*10000",
    "[~*100]*100",
    "a(0,5000)*2",
    "<a a a b*9999>",
    "a*5000, b*5000",
    "a" + "*9999".repeat(9),
  )
  expect mistake_in(text) == "1 a bar can have 10000 steps at most"
}

test "a mistake is reported with its column" {
  expect mistake_in("") == "1 expected a sound, a rest or a group"
  expect mistake_in("a []") == "4 expected a sound, a rest or a group"
  expect mistake_in("a _ b") == "3 expected a sound, a rest or a group"
  expect mistake_in("a é") == "3 expected a sound, a rest or a group"
  expect mistake_in("a [b c") == "7 expected ]"
  expect mistake_in("<a b]") == "5 expected >"
  expect mistake_in("a,") == "3 expected a sound, a rest or a group"
  expect mistake_in("a*0") == "3 expected a whole number from 1 to 10000"
  expect mistake_in("a*2.5") == "3 expected a whole number from 1 to 10000"
  expect mistake_in("a(5,4)") == "5 expected a whole number from 5 to 10000"
  expect mistake_in("a(0,0)") == "5 expected a whole number from 1 to 10000"
  expect mistake_in("a(3)") == "4 expected ,"
  expect mistake_in("a(3,8") == "6 expected )"
  expect mistake_in("a b] c") == "4 this bracket was never opened"
  expect mistake_in("a {"b".repeat(33)}") == "3 a sound can have 32 characters at most"
}

test "a colon can only be inside a sound, and other marks can be anywhere" {
  expect bar_of("a::b .5 -a_ #1.") == "a::b 0 1/4, .5 1/4 1/4, -a_ 1/2 1/4, #1. 3/4 1/4"
  word = each(":a", "a:", ":a:", "::a", "a:b:", ":3")
  before = each("", "b ", "~", "[b]", "<b c>", "b(3,8)", "b,", "[")
  expect mistake_in("{before}{word}") == "{before.size + 1} a sound can't begin or end with a colon"
}

test "nesting is limited" {
  expect bar_of("[".repeat(32) + "a" + "]".repeat(32)) == "a 0 1"
  expect mistake_in("[".repeat(4000)) == "33 brackets can be nested 32 deep at most"
}

test "the finest note is exact in the last bar, and a finer one is refused" {
  finest = "[~ ~ ~ ~ ~ ~ ~ ~ ~ ".repeat(9) + "a" + "]".repeat(9)
  expect bar_of(finest, 999_999_999) == "a 999999999999999999/1000000000 1/1000000000"
  expect mistake_in("~ {finest}") == "1 a bar can be divided into 1000000000 parts at most"
}

test "any text is either a mistake or a pattern that plays" (text: Text) {
  _ = bar_of(text) catch _ { "" }
}
