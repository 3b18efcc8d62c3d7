// About how many bytes each thing takes, as measured on the built server. budget.stet says what
// they're counted against.

// ## Patterns and calls

// A sound, a rest, a group or an operator in a pattern's tree.
pub const per_node = 32

// What a sound takes besides its node.
pub fn of_sound(sound: Str) -> Int { sound.size.round_up(16) }

// What a pattern takes besides its tree and its text.
const per_pattern = 96

// A whole pattern, given what its tree takes. It's right to within about a fifth.
pub fn of_pattern(tree: Int, source: Str) -> Int { (per_pattern + tree + source.size).round_up(64) }

// A pattern of one short sound, which is the smallest that takes anything.
pub const smallest_pattern = of_pattern(per_node + of_sound("a"), "a")

// A call for one voice holds its name in place, and one for several needs a set of them.
const per_narrow_call = 200
const per_wide_call = 300
const per_voice_of_wide_call = 80

// A call for this many voices, with its edits but not their patterns.
pub fn of_call(voices: Size) -> Int {
  if voices == 1 { per_narrow_call } else { per_wide_call + per_voice_of_wide_call * voices }
}

// ## What connections hold in the ensemble

// An open voice, with a rest waiting.
pub const per_voice = 500

// A finished call in its caller's pack, with the longest tag and name.
pub const per_answer = 76
