// The reasons for an ERR reply. A call that's refused changes nothing.
import ./fraction { Bar }
import ./name { Name }
import ./notation { Mistake }

pub type Refusal =
  | unknown_command
  | usage(Text)
  | bad_pattern(voice: Name, mistake: Mistake)
  | line_too_long
  | already_open(Name)
  | not_open(Name)
  | not_yours(Name)
  | named_twice(Name)
  | too_many_voices
  | too_far_ahead(latest: Bar)
  | late(earliest: Bar)
  | cue_too_far_ahead(latest: Bar)
  | phrase_out_of_range
  | not_waiting(voice: Name, bar: Bar)
  | already_played
  | too_late_to_clear(bar: Bar)
  | too_many_edits
  | replaces_too_much
  | too_much_credit
  | time_out_of_range
  | out_of_memory

// Returns a code for programs, followed by an explanation for people.
pub fn Refusal.describe(self) -> Text {
  match self {
    :unknown_command => "syntax expected a tag and a command, as in: 1 OPEN drums"
    :usage(usage) => "syntax expected {usage}"
    :bad_pattern(voice, mistake) => "pattern {voice} {mistake.column} {mistake.message}"
    :line_too_long => "limit the line is too long"
    :already_open(voice) => "already-open {voice} has a player"
    :not_open(voice) => "not-open {voice} has no player"
    :not_yours(voice) => "not-yours {voice} belongs to another player"
    :named_twice(voice) => "syntax {voice} is named twice"
    :too_many_voices => "limit too many voices are open"
    :too_far_ahead(latest) => "limit the latest bar that a voice can open at is {latest}"
    :late(earliest) => "late the earliest bar that can be cued is {earliest}"
    :cue_too_far_ahead(latest) => "limit the latest bar that can be cued is {latest}"
    :phrase_out_of_range => "limit the next phrase would begin after the last bar"
    :not_waiting(voice, bar) => "not-waiting {voice} has no edit waiting for bar {bar}"
    :already_played => "late one of that call's voices has already played it"
    :too_late_to_clear(bar) => "late another voice has already played the call for bar {bar}"
    :too_many_edits => "limit too many edits are waiting for one voice"
    :replaces_too_much => "limit that would replace too many edits at once"
    :too_much_credit => "limit that's too much credit for one call"
    :time_out_of_range => "limit the stream would end up too late, or at too fine a fraction"
    :out_of_memory => "limit the server has no room for more patterns"
  }
}
