// The lines on the wire. A request is a tag, a command and its arguments, and each line of its
// reply begins with the same tag.
import ./calls { Call }
import ./ensemble { Part }
import ./fraction { Bar, Fraction }
import ./name { Name }
import ./notation
import ./pattern { Note }
import ./refusal { Refusal }
import ./timing { Phrase, Timing }
import ./voice { Stretch }

const set_usage = "SET voice = pattern, with a semicolon before each further voice"
const cue_usage = "CUE when voice = pattern, where when is a bar, or a phrase from %1 to %256"

pub type Command =
  | open(voice: Name, first_bar: Bar?)
  | credit(voice: Name, amount: Fraction)
  | close(voice: Name)
  | show(voice: Name)
  | cancel(voice: Name, bar: Bar)
  | clear(voice: Name)
  | switch(timing: Timing, parts: List<Part>)  // This is a SET or a CUE.

// Returns the word that the line begins with, if that's a valid tag.
pub fn tag_of(line: Str) -> Name? { Name.of(try line.words().first()) }

// Returns whether the line has a tag and a known command, even if the rest of it is wrong.
pub fn is_command(line: Str) -> Bool {
  _ = parse_command(line) catch refusal { return refusal is not :unknown_command }
  true
}

pub fn parse_command(line: Str) -> Command fails Refusal {
  // A mistake in any of a line's patterns refuses the whole line.
  claim if succeeds { notation.parse never failed }

  words = line.words().list()
  [_, verb, ..] = words else fail Refusal.unknown_command
  if tag_of(line) is none { fail Refusal.unknown_command }

  arguments = words[2..]
  match verb.upper_ascii()[..] {
    "OPEN" => parse_open(arguments) else fail Refusal.usage("OPEN voice [bar]")
    "CREDIT" => parse_credit(arguments) else fail Refusal.usage("CREDIT voice bars, such as 1/4")
    "CLOSE" => :close(parse_only_voice(arguments, "CLOSE voice"))
    "SHOW" => :show(parse_only_voice(arguments, "SHOW voice"))
    "CANCEL" => parse_cancel(arguments) else fail Refusal.usage("CANCEL voice bar")
    "CLEAR" => :clear(parse_only_voice(arguments, "CLEAR voice"))
    "SET" => parse_set(without_first_word(without_first_word(line)))
    "CUE" => parse_cue(without_first_word(without_first_word(line)))
    else => fail Refusal.unknown_command
  }
}

fn parse_open(arguments: [Str]) -> Command? {
  match arguments {
    [voice] => :open(try Name.of(voice), none)
    [voice, bar] => :open(try Name.of(voice), try parse_bar(bar))
    else => none
  }
}

fn parse_credit(arguments: [Str]) -> Command? {
  [voice, amount] = arguments else return none
  :credit(try Name.of(voice), try fraction.parse(amount))
}

fn parse_cancel(arguments: [Str]) -> Command? {
  [voice, bar] = arguments else return none
  :cancel(try Name.of(voice), try parse_bar(bar))
}

fn parse_only_voice(arguments: [Str], usage: Str) -> Name fails Refusal {
  [voice] = arguments else fail Refusal.usage(usage)
  Name.of(voice) else fail Refusal.usage(usage)
}

fn without_first_word(text: Str) -> Str {
  text.trim_start().trim_prefix(text.words().first() else "")
}

fn parse_set(text: Str) -> Command fails Refusal {
  :switch(:earliest, parse_parts(text, set_usage))
}

fn parse_cue(text: Str) -> Command fails Refusal {
  timing = parse_timing(text.words().first() else "") else fail Refusal.usage(cue_usage)
  :switch(timing, parse_parts(without_first_word(text), cue_usage))
}

fn parse_timing(word: Str) -> Timing? {
  match word.strip_prefix("%") {
    some(length) => :phrase(try Phrase.of(try length.parse_digits(10)))
    none => :at(try parse_bar(word))
  }
}

fn parse_bar(word: Str) -> Bar? { Bar.of(try word.parse_digits(10)) }

fn parse_parts(text: Str, usage: Str) -> List<Part> fails Refusal {
  text.split(';').map(part => parse_part(part, usage))
}

fn parse_part(text: Str, usage: Str) -> Part fails Refusal {
  (before, after) = text.cut('=')
  voice = Name.of(before.trim()) else fail Refusal.usage(usage)
  source = after else fail Refusal.usage(usage)
  parsed = notation.parse(source.trim()) catch mistake { fail Refusal.bad_pattern(voice, mistake) }
  Part { voice, pattern: Frozen.of(parsed) }
}

// ## Replies

// A connection holds a batch for as long as its player doesn't read. With its last line, one stays
// under 64 KB, above which the listener may give a player just 2 s to read it.
const batch_size = 60 << 10

// The lines for a run of a stretch's notes. `next` is the note that follows them, if any does.
pub data Batch { lines: Text, next: Size? }

// Returns the batch that begins with the stretch's note number `first`. It plays the stretch again
// each time, since a long bar's notes take too much memory to keep while a player is slow.
pub fn batch_of(tag: Str, voice: Name, stretch: Stretch, first: Size) -> Batch {
  spec all = stretch.notes()
  proved require first <= all.size

  claim if result.next is some(next) { first < next < all.size }
  claim result.lines.bytes == lines_for(tag, voice, all[first..result.next else all.size])

  notes = stretch.notes()
  var lines = ""
  for at in first..notes.size {
    invariant lines.bytes == lines_for(tag, voice, notes[first..at])

    if lines.size >= batch_size { return Batch { lines, next: at } }
    note = notes[at]
    lines.add("{tag} NOTE {voice} {note.start} {note.length} {note.sound}\n")
  }

  Batch { lines, next: none }
}

spec fn lines_for(tag: Str, voice: Name, notes: [Note]) -> [u8] {
  notes.flat_map(note => "{tag} NOTE {voice} {note.start} {note.length} {note.sound}\n".bytes)
}

// The last line of the reply to a SET or a CUE.
pub fn finished_line(call: Call) -> Text {
  // It says OK only if every one of the call's voices has played the edit.
  claim if every voice: Name { call.outcomes.get(voice) is none | :playing } {
    result == "{call.tag} OK {call.bar}\n"
  } else {
    result.starts_with("{call.tag} MISSED {call.bar} ")
  }

  each = call.outcomes.list()
  if each.all(((_, outcome)) => outcome is :playing) { return "{call.tag} OK {call.bar}\n" }

  outcomes = each.map(((voice, outcome)) => "{voice}={outcome.name}")
  "{call.tag} MISSED {call.bar} {outcomes.join(" ")}\n"
}
