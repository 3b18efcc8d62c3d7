// Reads a request's line, which is a tag, a command and its arguments.
import ./name { Name }
import ./refusal { Refusal }

pub type Command = open(voice: Name) | close(voice: Name)

// Returns the word that the line begins with, if that's a valid tag.
pub fn tag_of(line: Str) -> Name? { Name.of(try line.words().first()) }

// Returns whether the line has a tag and a known command, even if the rest of it is wrong.
pub fn is_command(line: Str) -> Bool {
  _ = parse_command(line) catch refusal { return refusal is not :unknown_command }
  true
}

pub fn parse_command(line: Str) -> Command fails Refusal {
  words = line.words().list()
  [_, verb, ..] = words else fail Refusal.unknown_command
  if tag_of(line) is none { fail Refusal.unknown_command }

  arguments = words[2..]
  match verb.upper_ascii()[..] {
    "OPEN" => parse_open(arguments) else fail Refusal.usage("OPEN voice")
    "CLOSE" => parse_close(arguments) else fail Refusal.usage("CLOSE voice")
    else => fail Refusal.unknown_command
  }
}

fn parse_open(arguments: [Str]) -> Command? {
  [voice] = arguments else return none
  :open(try Name.of(voice))
}

fn parse_close(arguments: [Str]) -> Command? {
  [voice] = arguments else return none
  :close(try Name.of(voice))
}
