// The reasons for an ERR reply. A call that's refused changes nothing.
import ./name { Name }

pub type Refusal =
  | unknown_command
  | usage(Text)
  | line_too_long
  | already_open(Name)
  | not_open(Name)
  | not_yours(Name)
  | too_many_voices

// Returns a code for programs, followed by an explanation for people.
pub fn Refusal.describe(self) -> Text {
  match self {
    :unknown_command => "syntax expected a tag and a command, as in: 1 OPEN drums"
    :usage(usage) => "syntax expected {usage}"
    :line_too_long => "limit the line is too long"
    :already_open(voice) => "already-open {voice} has a player"
    :not_open(voice) => "not-open {voice} has no player"
    :not_yours(voice) => "not-yours {voice} belongs to another player"
    :too_many_voices => "limit too many voices are open"
  }
}
