// One voice's stream: how much musical time its player has granted, how much has been sent, and
// which pattern each bar to come will have.
import ./fraction { Bar, Fraction }
import ./pattern { Note, Pattern }
import ./refusal { Refusal }

pub const max_waiting_edits = 16

pub type CallId = Int

// From `bar` on, the voice is to play `pattern`. `call` is the call that asked for it.
pub data Edit { call: CallId, bar: Bar, pattern: Frozen<Pattern> }

pub type Voice {
  pub readonly sent: Fraction,     // Every note that starts before this has been sent.
  pub readonly granted: Fraction,  // The player's credit runs out here.
  pub readonly playing: Frozen<Pattern>,

  // In the order of their bars. There can be several, since a call that also names a voice that's
  // further ahead waits for a later bar.
  pub readonly waiting: List<Edit> = [],
}

// A stretch of time to send, from `from` up to but not including `to`. It's within one bar.
// `started` is the call whose edit takes effect with it, if any.
pub data Stretch { from: Fraction, to: Fraction, pattern: Frozen<Pattern>, started: CallId? }

pub fn Stretch.notes(self) -> List<Note> { @pattern.notes_between(@from, @to) }

pub fn Voice.new(first_bar: Bar) -> Voice {
  start = fraction.bars(first_bar)
  Voice { sent: start, granted: start, playing: Frozen.of(pattern.silence()) }
}

// Returns the first bar of which nothing has been sent.
pub fn Voice.next_bar(self) -> Bar { @sent.ceiling() }

pub fn Voice.grant(edit self, credit: Fraction) {
  @granted = @granted.plus(credit) else fail Refusal.time_out_of_range
}

// Adds an edit, and returns the calls whose edits it replaces. Those are the ones that were waiting
// for its bar or a later one, since an older edit mustn't undo a newer one.
pub fn Voice.schedule(edit self, take change: Edit) -> List<CallId> {
  require change.bar >= @next_bar()

  kept = @waiting.partition_point(earlier => earlier.bar < change.bar)
  if kept >= max_waiting_edits { fail Refusal.too_many_edits }

  replaced = @waiting.split_off(kept)
  @waiting.push(change)
  replaced.map(earlier => earlier.call)
}

// Spends credit, as far as the next bar line. Returns none if there's no credit left.
pub fn Voice.advance(edit self) -> Stretch? {
  if not @sent.is_before(@granted) { return none }

  from = @sent
  var started: CallId? = none
  if @waiting.first()?.bar == from.floor() {
    due = @waiting.remove(0)
    @playing = due.pattern
    started = due.call
  }

  bar_line = fraction.bars(from.floor() + 1)
  @sent = if @granted.is_before(bar_line) { @granted } else { bar_line }
  Stretch { from, to: @sent, pattern: @playing, started }
}
