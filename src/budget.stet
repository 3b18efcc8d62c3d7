// Divides the server's memory, and decides when it's full.
//
// The runtime lets what's long-lived take 70% of the memory. That's split into two shares:
// - **The connections' share,** up to half of the memory, is kept for all that can't be refused:
//   playing, open voices, lone rests, unread answers, and the work of closing and cancelling.
// - **The patterns' share** is what's left, about a fifth. It holds the patterns, and the calls
//   that brought them, until those have been answered.
//
// There are two ways to tell how much is in use. The runtime's *measure* covers everything, but
// hardly falls when a pattern is freed from among others. The ensemble's *count* adds up the sizes
// in footprint.stet. It has only patterns and calls, and falls as soon as one goes.
//
// The server is full once the measure leaves no more than the connections' share. From then on, it
// only accepts a lone rest, or an edit that takes the count no higher than it has already been.
import shared_state
import tasks
import server/config
import server/listener
import ./ensemble { Ensemble, Part, Stage }
import ./footprint

// A connection's task is stopped if it holds more than this, however much room the server has.
pub const limit_per_task = 16 << 20

// A player in the middle of a long bar holds about half of this, in a batch of notes and its
// buffers. The other half covers its voices, the last edit that gets in as the patterns' share
// fills, and the answers to its rests, of which it can be owed one for each voice.
const kept_per_connection = 512 << 10

// What one connection may need besides, until it next waits, as to work out a long bar's notes or
// to switch or cancel a great many voices.
const kept_for_work = 4 << 20

// How much of what's kept for each connection may be lost to the gaps between patterns. That comes
// to about a twentieth of the memory.
const waste_per_connection = 48 << 10

// The listener would give its half of the memory to as many connections as fit. This leaves some of
// it for their work, since a task that needs much is stopped once memory is three quarters full.
pub fn listener_options() -> listener.Options {
  all_that_fit = listener.Options {
    files_per_connection: 0,
    memory_per_connection: kept_per_connection,
    limits: tasks.Limits { cpu: :per_slice(10s), memory: limit_per_task },
  }

  admitted = all_that_fit.effective_max_connections() - kept_for_work / kept_per_connection
  listener.Options { ..all_that_fit, max_connections: max(admitted, 1) }
}

// Returns whether an edit may be let in. A lone rest doesn't have to ask.
pub fn has_memory_for_patterns(parts: [Part]) -> Bool {
  connections = listener_options().effective_max_connections()
  kept = connections * kept_per_connection + kept_for_work
  if config.has_memory_for_growth(kept) { return true }
  if not shared_state.read(Stage, stage => fits_in_freed_room(stage, parts)) { return false }

  // The patterns and calls will take no more than they once did. But the room that was freed may be
  // in gaps that are too small, and then the edit needs new memory, so the measure still has a say.
  //
  // It's safe to ask it for less than `kept`. What connections are already using of their share is
  // in the measure, and needn't be left free as well. So all that they can lose is the waste that
  // their share allows for. Once gaps have taken that, even an edit that fits is refused.
  already_used = shared_state.read(Stage, stage => used_by_connections(stage))
  config.has_memory_for_growth(kept - already_used - connections * waste_per_connection)
}

// Returns whether an edit fits in room that earlier patterns and calls have given up. Even one of
// nothing but rests needs room for a sound, so a server that's too full for one takes neither.
pub fn fits_in_freed_room(stage: Ensemble, parts: [Part]) -> Bool {
  patterns = max(parts.sum(part => part.pattern.memory), footprint.smallest_pattern)
  footprint.of_call(parts.size) + patterns <= stage.freed_room()
}

// About how much of the connections' share the ensemble is holding, in voices, rests and answers.
fn used_by_connections(stage: Ensemble) -> Int {
  stage.voice_count() * footprint.per_voice + stage.answers_owed() * footprint.per_answer
}
