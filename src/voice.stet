// One voice's stream: how much musical time its player has granted, how much has been sent, and
// which pattern each bar to come will have.
import ./fraction { Bar, Fraction }
import ./pattern { Note, Pattern }
import ./refusal { Refusal }

part proofs/voice

// A voice can hold this many SETs, and as many cues.
pub const max_edits_of_kind = 16

pub type CallId = Int

// A SET is for the earliest bar that it can have, and a cue is for one that its caller chose.
pub type Kind = set | cue

// From `bar` on, the voice is to play `pattern`. `call` is the call that asked for it.
pub data Edit { call: CallId, kind: Kind, bar: Bar, pattern: Frozen<Pattern> }

// Returns whether a newer edit for this bar replaces this one. An older SET mustn't undo a newer
// edit, but a cue is meant to.
fn Edit.gives_way_to(self, bar: Bar) -> Bool { @bar == bar or (@bar > bar and @kind is :set) }

pub type Voice {
  pub readonly sent: Fraction,     // Every note that starts before this has been sent.
  pub readonly granted: Fraction,  // The player's credit runs out here.
  pub readonly playing: Frozen<Pattern>,

  // In the order of their bars. There can be several SETs, since one that also names a voice that's
  // further ahead waits for a later bar. It's frozen so that a change doesn't copy it along with
  // the voice, which would leave a busy server no room to cancel a call for a great many voices.
  pub readonly waiting: Frozen<List<Edit>> = Frozen.of([]),

  pub readonly history: ProofOnly<History>,
}
  // **Credit.** Nothing has been sent beyond what the player granted.
  claim not @granted.is_before(@sent)

  // No edit is waiting for a bar that has begun.
  claim every change in @waiting { change.bar >= @sent.ceiling() }
  claim every j in 0..@waiting.size {
    every i in 0..j {
      @waiting[i].bar < @waiting[j].bar and @waiting[i].call != @waiting[j].call
    }
  }

  // **The whole stream.** Whatever the credits and edits were, the notes that have been sent are
  // those of one pattern for each bar, up to where the stream stands. None is lost, doubled or
  // moved.
  claim @history.notes == starting_before(score(@history.first_bar, @history.patterns), @sent)
  claim @history.first_bar + @history.patterns.size == @sent.ceiling()
  claim if @sent.floor() < @sent.ceiling() { @history.patterns.last() == @playing }
  claim if @history.patterns.last() is some(last) { last == @playing }

  // Nothing changes a note that has been sent, or the pattern of a bar that has begun.
  claim every method { @history.continues((old self).history) }

// What a voice has sent since it was opened. `patterns` has one for each bar that it has begun.
pub spec data History { first_bar: Bar, patterns: List<Frozen<Pattern>>, notes: List<Note> }

pub spec fn History.continues(self, earlier: History) -> Bool {
  @first_bar == earlier.first_bar
    and earlier.patterns.is_prefix_of(@patterns)
    and earlier.notes.is_prefix_of(@notes)
}

// Every note of some bars in a row, each of which is played whole. Credit has no part in this.
pub spec fn score(first_bar: Bar, patterns: [Frozen<Pattern>]) -> [Note] {
  last = patterns.last() else return []
  bar = first_bar + patterns.size - 1
  if bar >= fraction.max_bar { return [] }
  score(first_bar, patterns[..patterns.size - 1]) + last.notes_in(bar)
}

pub spec fn starting_before(notes: [Note], end: Fraction) -> [Note] {
  notes.filter(note => note.start.is_before(end))
}

// **Dividing credit.** Two voices that have come as far, with the same pattern in each bar, have
// sent the same notes.
pub proof fn credit_changes_no_note(a: Voice, b: Voice) {
  require a.sent == b.sent, a.history.patterns == b.history.patterns

  claim a.history.notes == b.history.notes
}

// The pattern that a bar will be sent with, unless there's another edit. This only means anything
// for the bar that's being sent, and those after it.
pub spec fn Voice.pattern_for(self, bar: Int) -> Frozen<Pattern> {
  @waiting.last_where(change => change.bar <= bar)?.pattern else @playing
}

// Nothing is waiting, and every bar to come will be sent with this pattern.
pub spec fn Voice.stays_on(self, kept: Frozen<Pattern>) -> Bool {
  @waiting.is_empty() and every bar: Int { @pattern_for(bar) == kept }
}

// The edit of this call's that's waiting, if any.
pub spec fn Voice.edit_for(self, call: CallId) -> Edit? {
  claim if result is some(change) { change.call == call and @waiting.has(change) }
  claim every change in @waiting {
    if change.call == call { result == change }
  }

  @waiting.first_where(change => change.call == call)
}

// **Edits.** The new pattern has every bar from `first_bar` until the next cue, and from there on
// each cue has its own. No earlier bar has changed, and the stream hasn't moved.
pub spec fn Voice.is_switched(self, was: Voice, first_bar: Bar, new: Frozen<Pattern>) -> Bool {
  @sent == was.sent and @granted == was.granted and every bar: Int {
    @pattern_for(bar)
      == if bar >= first_bar {
        was.last_cue_in(first_bar, bar)?.pattern else new
      } else {
        was.pattern_for(bar)
      }
  }
}

// The last cue that waits for a bar after `after`, up to and including `until`.
pub spec fn Voice.last_cue_in(self, after: Int, until: Int) -> Edit? {
  @waiting.last_where(change => change.kind is :cue and after < change.bar <= until)
}

// A stretch of time to send, from `from` up to but not including `to`. It's within one bar.
// `started` is the call whose edit takes effect with it, if any.
pub type Stretch {
  pub readonly from: Fraction,
  pub readonly to: Fraction,
  pub readonly pattern: Frozen<Pattern>,
  pub readonly started: CallId?,
}
  claim @from.is_before(@to) and @to.ceiling() == @from.floor() + 1

pub fn Stretch.notes(self) -> List<Note> {
  claim never panics except ["deep recursion"]
  claim terminates
  claim result == pattern.starting_within(@pattern.notes_in(@from.floor()), @from, @to)
  claim every note in result {
    not note.start.is_before(@from) and note.start.is_before(@to)
  }

  @pattern.notes_between(@from, @to)
}

// The voice stands at the start of this bar, with no credit, no edits and nothing sent.
pub spec fn Voice.is_new(self, first_bar: Bar) -> Bool {
  @sent == fraction.bars(first_bar)
    and @granted == @sent
    and @waiting.is_empty()
    and @history.first_bar == first_bar
}

pub fn Voice.new(first_bar: Bar, silence: Frozen<Pattern> = Frozen.of(pattern.silence())) -> Voice {
  claim result.is_new(first_bar)

  start = fraction.bars(first_bar)
  Voice {
    sent: start,
    granted: start,
    playing: silence,
    history: proof_only(History { first_bar, patterns: [], notes: [] }),
  }
}

// Returns the first bar of which nothing has been sent.
pub fn Voice.next_bar(self) -> Bar {
  claim (result - 1) * @sent.denominator < @sent.numerator <= result * @sent.denominator

  @sent.ceiling()
}

// About how many bytes the patterns that it's playing and waiting for take.
pub fn Voice.memory(self) -> Int {
  @playing.memory + @waiting.sum(change => change.pattern.memory)
}

// What a voice is playing and has still to play, with each pattern as it was typed.
pub data Plan { playing: Frozen<Text>, queued: List<Queued>, sent: Fraction }

pub data Queued { bar: Bar, kind: Kind, source: Frozen<Text> }

// The pattern that someone who reads the plan expects to hear in this bar.
pub spec fn Plan.source_for(self, bar: Int) -> Frozen<Text> {
  @queued.last_where(queued => queued.bar <= bar)?.source else @playing
}

// **Showing.** The plan has the last bar that was begun, every waiting edit and no others, and each
// bar is to be sent with the pattern that it says.
pub spec fn Plan.describes(self, voice: Voice) -> Bool {
  @sent == voice.sent
    and (voice.history.patterns.last() else voice.playing).source == @playing
    and @queued.size == voice.waiting.size
    and (every at, change in voice.waiting {
      @queued[at] == Queued { bar: change.bar, kind: change.kind, source: change.pattern.source }
    })
    and every bar: Int { @source_for(bar) == voice.pattern_for(bar).source }
}

pub fn Voice.plan(self) -> Plan {
  claim result.describes(self)

  queued = @waiting.map(change => Queued {
    bar: change.bar,
    kind: change.kind,
    source: change.pattern.source,
  })

  Plan { playing: @playing.source, queued, sent: @sent }
}

// The voice has exactly this much more credit, and nothing else about it has changed.
pub spec fn Voice.is_granted(self, was: Voice, credit: Fraction) -> Bool {
  was.granted.plus(credit) == @granted
    and @sent == was.sent
    and identical((@playing, @waiting, @history), (was.playing, was.waiting, was.history))
}

pub fn Voice.grant(edit self, credit: Fraction) {
  claim succeeds == ((old @granted).plus(credit) is not none)
  claim if succeeds { @is_granted(old self, credit) } else { identical(self, old self) }

  @granted = @granted.plus(credit) else fail Refusal.time_out_of_range
}

// Returns whether such an edit can be added. Those that it would replace don't count, and nor do
// those of the other kind.
pub fn Voice.has_room_for(self, kind: Kind, bar: Bar) -> Bool {
  claim result == match kind {
    :set => @waiting.count(change => change.kind is :set and change.bar < bar) < 16
    :cue => @waiting.count(change => change.kind is :cue and change.bar != bar) < 16
  }

  @waiting.count(change => change.kind == kind and not change.gives_way_to(bar)) < max_edits_of_kind
}

// Adds an edit, and returns the calls whose edits it replaces. Those are whatever was waiting for
// its bar, and the SETs for later ones.
pub fn Voice.schedule(edit self, take change: Edit) -> List<CallId> {
  require change.bar >= @next_bar()
  proved require @edit_for(change.call) is none

  // The new edit waits, and each of the others either still waits or is reported, once.
  claim if succeeds { @edit_for((old change).call) == old change }
  claim if succeeds {
    every call: CallId {
      result.has(call)
        == ((old self).edit_for(call) is some(earlier)
          and (earlier.bar == (old change).bar
            or (earlier.bar > (old change).bar and earlier.kind is :set)))
    }
  }

  claim if succeeds {
    every call: CallId {
      if call != (old change).call {
        @edit_for(call) == if result.has(call) { none } else { (old self).edit_for(call) }
      }
    }
  }

  claim if succeeds {
    every j in 0..result.size {
      every i in 0..j { result[i] != result[j] }
    }
  }

  claim if succeeds {
    @is_switched(old self, (old change).bar, (old change).pattern)
  }

  // The bar that the stream is in the middle of is left alone.
  claim if fraction.bars(@sent.floor()).is_before(@sent) {
    @pattern_for(@sent.floor()) == (old self).pattern_for(@sent.floor())
  }

  claim if (old change).kind is :set and (old change).bar == (old self).next_bar() { succeeds }
  claim succeeds == (old self).has_room_for((old change).kind, (old change).bar)
  claim if fails { identical(self, old self) }

  if not @has_room_for(change.kind, change.bar) { fail Refusal.too_many_edits }

  replaced = @waiting.filter(earlier => earlier.gives_way_to(change.bar))
  var edits = @waiting.filter(earlier => not earlier.gives_way_to(change.bar))
  spec kept = edits
  prove is_in_bar_order(kept)
  at = edits.partition_point(earlier => earlier.bar < change.bar)
  prove every i in 0..kept.size {
    if i < at { kept[i].bar < change.bar } else { kept[i].bar > change.bar }
  }

  edits.insert(at, change)
  prove is_in_bar_order(edits)
  prove every each in kept { edits.has(each) }
  @waiting = Frozen.of(edits)
  prove every bar: Int {
    @pattern_for(bar)
      == if bar >= (old change).bar {
        (old self).last_cue_in((old change).bar, bar)?.pattern else (old change).pattern
      } else {
        (old self).pattern_for(bar)
      }
  } by {
    new_edit_holds_until_cue(old @waiting, @waiting, old change, bar)
  }

  replaced.map(earlier => earlier.call)
}

// Returns the call whose edit waits for this bar, if any.
pub fn Voice.call_waiting_at(self, bar: Bar) -> CallId? {
  claim every call: CallId { (result == call) == (@edit_for(call)?.bar == bar) }

  @waiting.first_where(change => change.bar == bar)?.call
}

pub fn Voice.withdraw(edit self, call: CallId) {
  claim @sent == old @sent and @granted == old @granted and @playing == old @playing
  claim if (old self).edit_for(call) is not none { @waiting.size == (old @waiting).size - 1 }
  claim every other: CallId {
    @edit_for(other) == if other == call { none } else { (old self).edit_for(other) }
  }

  @waiting = Frozen.of(@waiting.filter(change => change.call != call))
}

// Withdraws the first `most` edits, or all of them if there are fewer, and returns their calls.
pub fn Voice.withdraw_first(edit self, most: Size) -> List<CallId> {
  claim @waiting.size == max((old @waiting).size - most, 0)
  claim every j in 0..result.size {
    (old self).edit_for(result[j]) is not none and every i in 0..j { result[i] != result[j] }
  }

  claim every call: CallId {
    @edit_for(call) == if result.has(call) { none } else { (old self).edit_for(call) }
  }

  calls = @waiting.first_items(most).map(change => change.call)
  @waiting = Frozen.of(copy @waiting[calls.size..])
  calls
}

// **Streaming.** Each stretch begins where the last one ended, and has its bar's pattern. Its notes
// are all that's added to the history, and sending it changes no pattern that's still to come.
pub spec fn Voice.has_sent(self, was: Voice, stretch: Stretch) -> Bool {
  stretch.from == was.sent
    and stretch.to == @sent
    and @granted == was.granted
    and stretch.pattern == was.pattern_for(stretch.from.floor())
    and stretch.pattern == @history.patterns.last()
    and @history.notes == was.history.notes + stretch.notes()
    and every bar: Int {
      if bar >= was.sent.floor() { @pattern_for(bar) == was.pattern_for(bar) }
    }
}

// Spends credit, as far as the next bar line. Returns none if there's no credit left.
pub fn Voice.advance(edit self) -> Stretch? {
  claim (result is none) == not (old @sent).is_before(old @granted)
  claim if result is some(stretch) {
    @has_sent(old self, stretch)
  } else {
    identical(self, old self)
  }

  claim if result is some(stretch) {
    every note in stretch.notes() { note.start.is_before(@granted) }
  }

  // **Taking effect.** A call is reported exactly when a stretch begins the bar that its edit was
  // waiting for.
  claim if result is some(stretch) {
    every change in old @waiting {
      if change.bar == stretch.from.floor() {
        stretch.started == change.call
      } else {
        @waiting.has(change)
      }
    }
  }

  claim if result is some(stretch) and stretch.started is not none {
    stretch.from == fraction.bars(stretch.from.floor())
  }

  claim if result is some(stretch) and stretch.started is some(call) {
    any change in old @waiting {
      change.call == call
        and change.bar == stretch.from.ceiling()
        and change.bar == stretch.from.floor()
        and change.pattern == stretch.pattern
    }
  }

  claim every call: CallId {
    @edit_for(call) == if result?.started == call { none } else { (old self).edit_for(call) }
  }

  if not @sent.is_before(@granted) { return none }

  from = @sent
  var started: CallId? = none
  if @waiting.first()?.bar == from.floor() {
    due = @waiting[0]
    @waiting = Frozen.of(copy @waiting[1..])
    @playing = due.pattern
    started = due.call
  }

  bar_line = fraction.bars(from.floor() + 1)
  @sent = if @granted.is_before(bar_line) { @granted } else { bar_line }
  stretch = Stretch { from, to: @sent, pattern: @playing, started }
  proof stretch_follows_score(@history, stretch)
  @history = proof_only(@history.after(stretch))
  stretch
}
