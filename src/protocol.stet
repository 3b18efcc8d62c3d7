// Reads a request's line, which is a tag, a command and its arguments.
import ./fraction { Bar, Fraction }
import ./name { Name }
import ./refusal { Refusal }

pub type Command =
  | open(voice: Name, first_bar: Bar?)
  | credit(voice: Name, amount: Fraction)
  | close(voice: Name)

// Returns the word that the line begins with, if that's a valid tag.
pub fn tag_of(line: Str) -> Name? { Name.of(try line.words().first()) }

// Returns whether the line has a tag and a known command, even if the rest of it is wrong.
pub fn is_command(line: Str) -> Bool {
  _ = parse_command(line) catch refusal { return refusal is not :unknown_command }
  true
}

pub fn parse_command(line: Str) -> Command fails Refusal {
  words = line.words().list()
  [_, verb, ..] = words else fail Refusal.unknown_command
  if tag_of(line) is none { fail Refusal.unknown_command }

  arguments = words[2..]
  match verb.upper_ascii()[..] {
    "OPEN" => parse_open(arguments) else fail Refusal.usage("OPEN voice [bar]")
    "CREDIT" => parse_credit(arguments) else fail Refusal.usage("CREDIT voice bars, such as 1/4")
    "CLOSE" => parse_close(arguments) else fail Refusal.usage("CLOSE voice")
    else => fail Refusal.unknown_command
  }
}

fn parse_open(arguments: [Str]) -> Command? {
  match arguments {
    [voice] => :open(try Name.of(voice), none)
    [voice, bar] => :open(try Name.of(voice), try Bar.of(try bar.parse_digits(10)))
    else => none
  }
}

fn parse_credit(arguments: [Str]) -> Command? {
  [voice, amount] = arguments else return none
  :credit(try Name.of(voice), try fraction.parse(amount))
}

fn parse_close(arguments: [Str]) -> Command? {
  [voice] = arguments else return none
  :close(try Name.of(voice))
}
