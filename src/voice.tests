import ./notation

fn time(text: Str) -> Fraction {
  fraction.parse(text) else panic("a test's fraction is valid")
}

// Grants credit, and returns the stretches that it pays for.
fn Voice.spend(edit self, credit: Str) -> List<Text> {
  @grant(time(credit))
  var stretches = List<Text>()
  while @advance() is some(stretch) { stretches.push("{stretch.from} to {stretch.to}") }
  stretches
}

test "credit is spent a bar at a time, and no further than it goes" {
  var voice = Voice(4)
  expect voice.spend("0") == []
  expect voice.next_bar() == 4
  expect voice.spend("1/3") == ["4 to 13/3"]
  expect voice.next_bar() == 5
  expect voice.spend("2") == ["13/3 to 5", "5 to 6", "6 to 19/3"]
  expect voice.spend("2/3") == ["19/3 to 7"]
  expect voice.next_bar() == 7
}

test "a stream can reach the end of time, but not pass it" {
  var voice = Voice(fraction.max_bar - 1)
  expect voice.spend("3/2") fails :time_out_of_range
  expect voice.spend("1") == ["999999999 to 1000000000"]
  expect voice.spend("0") == []
}

fn Voice.set(edit self, call: CallId, bar: Bar, text: Str) -> List<CallId> {
  @schedule(Edit { call, kind: :set, bar, pattern: Frozen.of(notation.parse(text)) })
}

fn Voice.cue(edit self, call: CallId, bar: Bar, text: Str) -> List<CallId> {
  @schedule(Edit { call, kind: :cue, bar, pattern: Frozen.of(notation.parse(text)) })
}

// Grants credit, and returns the sounds that it pays for, and a mark where a call takes effect.
fn Voice.listen(edit self, credit: Str) -> Text {
  @grant(time(credit))
  var heard = List<Text>()
  while @advance() is some(stretch) {
    if stretch.started is some(call) { heard.push("({call})") }
    for note in stretch.notes() { heard.push(note.sound) }
  }

  heard.join(" ")
}

test "a note is sent once, with the stretch that it starts in" {
  var voice = Voice(0)
  expect voice.set(1, 0, "a b c") == []
  expect voice.listen("1/3") == "(1) a"
  expect voice.listen("1/1000") == "b"
  expect voice.listen("1/1000") == ""
  expect voice.listen("1") == "c a b"
}

fn Voice.notes_for(edit self, credit: Str) -> List<Note> {
  @grant(time(credit))
  var notes = List<Note>()
  while @advance() is some(stretch) { notes.append(stretch.notes()) }
  notes
}

type Twelfths = Int where 0 <= it <= 30

test "a run of credits gives the notes of one, across bar lines and edits" (
  credits: List<Twelfths>,
) {
  var whole = Voice(0)
  for call, text in ["a b c, d*4", "<e f>(3,8)", "~ g"] {
    expect whole.set(call, 2 * call, text) == []
  }

  var divided = copy whole, notes = List<Note>()
  for credit in credits { notes.append(divided.notes_for("{credit}/12")) }
  expect notes == whole.notes_for("{credits.sum(credit => Int(credit))}/12")
}

test "an edit lets the bar that has begun finish, and takes effect only when its own begins" {
  var voice = Voice(0)
  expect voice.set(1, 0, "a b") == []
  expect voice.listen("1/4") == "(1) a"
  expect voice.set(2, voice.next_bar(), "x y") == []
  expect voice.listen("3/4") == "b"
  expect voice.listen("0") == ""
  expect voice.listen("1/4") == "(2) x"
}

test "a SET replaces the SETs that wait for its bar or a later one, and keeps the rest" {
  var voice = Voice(0)
  for call, text in ["a", "b", "c"] { expect voice.set(call, call + 1, text) == [] }
  expect voice.set(3, 2, "d") == [1, 2]
  expect voice.listen("5") == "(0) a (3) d d d"
}

test "only so many edits can wait, but one for the next bar always has room" {
  var voice = Voice(0)
  for bar in 0..16 { expect voice.set(bar, bar, "a") == [] }
  expect voice.set(16, 16, "b") fails Refusal.too_many_edits
  expect voice.set(17, 0, "c").size == 16
}

test "a cue outlasts newer edits for other bars, and only one for its own replaces it" {
  var voice = Voice(0)
  expect voice.cue(1, 4, "drop") == []
  expect voice.set(2, 5, "late") == []
  expect voice.cue(3, 3, "fill") == [2]
  expect voice.set(4, 0, "~") == []
  expect voice.cue(5, 1, "a") == []
  expect voice.set(6, 1, "b") == [5]
  expect voice.listen("6") == "(4) (6) b b (3) fill (1) drop drop"
}

test "cues and SETs are counted apart" {
  var voice = Voice(0)
  for n in 0..16 { expect voice.cue(n, 2 * n, "a") == [] }
  for n in 0..16 { expect voice.set(16 + n, 2 * n + 1, "b") == [] }
  expect voice.cue(32, each(1, 31, 32), "c") fails Refusal.too_many_edits
  expect voice.set(33, 32, "c") fails Refusal.too_many_edits
  expect voice.cue(34, 30, "c") == [15, 31]
  expect voice.set(35, 0, "c").size == 16
  expect voice.cue(36, 40, "c") == []
}
