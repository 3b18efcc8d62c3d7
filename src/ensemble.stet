// The state that all connections share. A change runs on a draft, so if it fails or panics, the
// state stays as it was and the other connections carry on.
import shared_state { SharedState, Tx, Visitor }
import ./calls { Call, Calls, ClientId }
import ./fraction { Bar, Fraction }
import ./name { Name }
import ./outcomes { Outcome }
import ./pattern { Pattern }
import ./refusal { Refusal }
import ./streams { Stream, Streams }
import ./timing { Timing }
import ./voice { CallId, Edit, Plan, Stretch, Voice }

pub const max_voices = 4096
pub const max_voices_per_player = 256
pub const max_bars_per_grant = 1024

// How far past the default bar a voice can be opened, while any other is open.
const max_bars_to_open_ahead = 64

// A change copies the outcomes of every call that it settles. So that closing a voice needs hardly
// any memory, one that has more than this waiting is closed in several changes.
const max_edits_closed_at_once = 8

// A pattern, and the voice that is to play it.
pub data Part { voice: Name, pattern: Frozen<Pattern> }

pub shared port Stage = SharedState<Ensemble>

pub type Ensemble {
  streams: Streams = Streams(),
  calls: Calls = Calls(),
  last_client: ClientId = 0,
  peak_memory: Int = 0,  // The highest that `counted_memory` has been.

  // New voices and rests share this, since neither is refused when the patterns' memory is full.
  silence: Frozen<Pattern> = Frozen.of(pattern.silence()),
}
  claim @silence.is_silence()

  // **Players.** A voice never passes to another player while it's open.
  claim every method {
    every name: Name {
      if (old @streams).get(name) is some(was) and @streams.get(name) is some(now) {
        now.player == was.player
      }
    }
  }

  // Only the methods that check who is asking can move a voice, give it credit or close it.
  claim every method except [grant, advance, close, leave, remove] {
    every name: Name {
      if (old @streams).get(name) is some(was) {
        @streams.get(name) is some(now)
          and now.voice.sent == was.voice.sent
          and now.voice.granted == was.voice.granted
      }
    }
  }

  // **Unfinished calls.** A call waits for a voice exactly while that voice holds the call's edit,
  // and for the same bar. So none waits for an edit that's gone, or finishes before its edits have.
  claim every name: Name {
    every id: CallId { @calls.awaited_bar(id, name) == @edit_for(id, name)?.bar }
  }

  // Only sending a stretch can have an edit count as playing.
  claim every method except [advance] {
    every name: Name {
      every id: CallId {
        if @calls.outcome(id, name) == :playing { (old @calls).outcome(id, name) == :playing }
      }
    }
  }

  // An edit doesn't change while it waits.
  claim every method {
    every name: Name {
      every id: CallId {
        if (old self).edit_for(id, name) is some(was) and @edit_for(id, name) is some(now) {
          now == was
        }
      }
    }
  }

  // Nothing else takes an edit away, and each of these says which ones it does.
  claim every method except [set, cancel, clear_next, advance, close, leave, remove] {
    every name: Name {
      every id: CallId { @edit_for(id, name) == (old self).edit_for(id, name) }
    }
  }

  // **As shown.** Only editing or closing a voice changes what it's to play from where it stands.
  claim every method except [set, cancel, clear_next, close, leave, remove] {
    every name: Name {
      if (old @streams).get(name) is some(was) {
        @streams.get(name) is some(now) and every bar: Int {
          if bar >= was.voice.sent.floor() {
            now.voice.pattern_for(bar) == was.voice.pattern_for(bar)
          }
        }
      }
    }
  }

  // **Left alone.** A voice with nothing waiting keeps its pattern, until an edit is accepted.
  claim every method except [set] {
    every name: Name {
      if (old @streams).get(name) is some(was) and @streams.get(name) is some(now) {
        if was.voice.waiting.is_empty() { now.voice.stays_on(was.voice.playing) }
      }
    }
  }

  // **Never heard.** If a call was cancelled in any voice, none has played it or holds its edit.
  claim every id: CallId {
    every name: Name {
      every other: Name {
        if @calls.outcome(id, name) == :cancelled {
          @calls.outcome(id, other) != :playing and @calls.outcome(id, other) != :waiting
        }
      }
    }
  }

  // No id is given to two clients.
  claim every method { @last_client >= old @last_client }

fn Ensemble.visit_tables(edit self, edit visitor: Visitor) {
  @streams.visit(edit visitor)
  @calls.visit_tables(edit visitor)
}

pub fn new() -> SharedState<Ensemble> { shared_state.new(Ensemble {}, Ensemble.visit_tables) }

pub spec fn Ensemble.is_player(self, client: ClientId, name: Name) -> Bool {
  @streams.get(name)?.player == client
}

spec fn Ensemble.edit_for(self, id: CallId, name: Name) -> Edit? {
  (try @streams.get(name)).voice.edit_for(id)
}

// Each edit that has stopped waiting has this outcome.
spec fn Ensemble.settles_only_as(self, was: Ensemble, outcome: Outcome) -> Bool {
  every name: Name {
    every id: CallId {
      if was.calls.outcome(id, name) == :waiting {
        @calls.outcome(id, name) == :waiting or @calls.outcome(id, name) == outcome
      }
    }
  }
}

// The voice has been closed, or else it has fewer edits left to settle before it is.
spec fn Ensemble.is_closing(self, was: Ensemble, name: Name) -> Bool {
  if @streams.get(name) is some(now) {
    was.streams.get(name) is some(earlier) and now.voice.waiting.size < earlier.voice.waiting.size
  }
}

// The voice has one edit fewer waiting, and is playing the same pattern.
spec fn Ensemble.has_dropped_one(self, was: Ensemble, name: Name) -> Bool {
  was.streams.get(name) is some(earlier)
    and @streams.get(name) is some(now)
    and now.voice.waiting.size == earlier.voice.waiting.size - 1
    and now.voice.playing == earlier.voice.playing
}

// ## Clients

pub fn Ensemble.join(edit self) -> ClientId {
  claim result == @last_client and result > old @last_client
  claim identical(@streams, old @streams)

  @last_client += 1
  @calls.add_caller(@last_client)
  @last_client
}

// Call this until it returns true. Each call does one step of closing one of the client's voices. A
// change copies the outcomes of every call that it settles, a byte for each voice that the call
// names, and thousands of wide calls can be waiting for one player. A full server has no room for
// all of those at once.
pub fn Ensemble.leave(edit self, edit tx: Tx, client: ClientId) -> Bool {
  claim if result {
    every name: Name { not @is_player(client, name) }
  } else {
    any name: Name {
      (old self).is_player(client, name) and @is_closing(old self, name)
    }
  }

  // No other player's voice is touched.
  claim every name: Name {
    identical(@streams.get(name), (old @streams).get(name))
      or ((old self).is_player(client, name) and @is_closing(old self, name))
  }

  claim @settles_only_as(old self, :closed)

  @calls.remove_caller(client)
  names = @streams.by_name.keys_where((_, stream) => stream.player == client)
  prove every name in names { @is_player(client, name) }
  prove every name: Name {
    if @is_player(client, name) { names.has(name) }
  }

  first = names.first() else return true
  _ = @remove(edit tx, first)
  false
}

// ## Streams

// Returns the bar that the stream starts at. Unless the player chooses one, the voice joins the
// others at the default bar, which is the first that none of them has begun.
pub fn Ensemble.open(edit self, player: ClientId, name: Name, first_bar: Bar?) -> Bar {
  spec is_free = not (old @streams).has(name) and (old self).has_room_for_voice(player)
  spec is_too_far = first_bar is some(asked) and not (old self).is_within_reach(asked)
  claim succeeds == (is_free and not is_too_far)
  claim if fails { identical(self, old self) }
  claim @streams.keeps_others(old @streams, name)
  claim if succeeds {
    @streams.get(name) is some(now) and now.player == player and now.voice.is_new(result)
  }

  claim if succeeds and first_bar is some(chosen) { result == chosen }
  claim if succeeds and first_bar is none {
    every other: Name {
      if (old @streams).get(other) is some(was) { was.voice.next_bar() <= result }
    }
  }

  claim if succeeds and first_bar is none and result > 0 {
    any other: Name { (old @streams).get(other)?.voice.next_bar() == result }
  }

  // A bar is only called too far if nothing else is wrong, and the refusal has the last that isn't.
  claim if fails Refusal(refusal) and is_free {
    refusal is :too_far_ahead(latest)
      and every bar: Int { (old self).is_within_reach(bar) == (bar <= latest) }
  }

  claim if fails Refusal(refusal) and refusal is :too_far_ahead(_) { is_free }

  // **No stalling.** Once a voice is open, opening another moves the default bar on by 64 at most.
  claim every opened: Name {
    if (old self).has_open_voice() and @streams.get(opened) is some(now) {
      any other: Name {
        (old @streams).get(other) is some(was) and now.voice.next_bar() <= was.voice.next_bar() + 64
      }
    }
  }

  if @streams.has(name) { fail Refusal.already_open(name) }
  if not @has_room_for_voice(player) { fail Refusal.too_many_voices }

  others = @open_voices()
  default_bar = @next_bar_of(others)
  bar = first_bar else default_bar
  latest = default_bar + max_bars_to_open_ahead
  if bar > latest and not others.is_empty() { fail Refusal.too_far_ahead(latest) }

  @streams.add(name, Stream { player, voice: Voice(bar, @silence) })
  bar
}

// No voice is open, or this bar is at most 64 past the next bar of one that is.
spec fn Ensemble.is_within_reach(self, bar: Int) -> Bool {
  not @has_open_voice() or any name: Name {
    @streams.get(name) is some(stream) and bar <= stream.voice.next_bar() + 64
  }
}

spec fn Ensemble.has_open_voice(self) -> Bool {
  any name: Name { @streams.has(name) }
}

fn Ensemble.open_voices(self) -> List<Name> {
  claim every name: Name { result.has(name) == @streams.has(name) }

  @streams.by_name.keys()
}

fn Ensemble.has_room_for_voice(self, player: ClientId) -> Bool {
  own_voices = @streams.by_name.count((_, stream) => stream.player == player)
  @streams.by_name.size() < max_voices and own_voices < max_voices_per_player
}

// Call this until it returns true, without waiting in between, so that nobody sees it half done.
pub fn Ensemble.close(edit self, edit tx: Tx, player: ClientId, name: Name) -> Bool {
  claim succeeds == (old self).is_player(player, name)
  claim if succeeds {
    result == not @streams.has(name) and @is_closing(old self, name)
  } else {
    identical(self, old self)
  }

  claim @streams.keeps_others(old @streams, name) and @settles_only_as(old self, :closed)

  @check_player(player, name)
  @remove(edit tx, name)
}

fn Ensemble.remove(edit self, edit tx: Tx, name: Name) -> Bool {
  claim result == not @streams.has(name) and @is_closing(old self, name)
  claim @streams.keeps_others(old @streams, name) and @settles_only_as(old self, :closed)

  (withdrawn, has_more) = @streams.edit_voice(name, voice => {
    first = voice.withdraw_first(max_edits_closed_at_once)
    (first, not voice.waiting.is_empty())
  })

  @calls.settle_all(edit tx, withdrawn, name, :closed)
  if has_more { return false }

  @streams.remove(name)
  true
}

// Returns the time at which the voice's credit now runs out.
pub fn Ensemble.grant(edit self, player: ClientId, name: Name, credit: Fraction) -> Fraction {
  claim succeeds
    == ((old @streams).get(name) is some(was)
      and was.player == player
      and credit.numerator <= max_bars_per_grant * credit.denominator
      and was.voice.granted.plus(credit) is not none)

  claim if succeeds {
    (old @streams).get(name) is some(was)
      and @streams.get(name) is some(now)
      and now.voice.is_granted(was.voice, credit)
      and now.voice.granted == result
  } else {
    identical(@streams.get(name), (old @streams).get(name))
  }

  claim @streams.keeps_others(old @streams, name) and identical(@calls, old @calls)

  @check_player(player, name)
  if fraction.bars(max_bars_per_grant).is_before(credit) { fail Refusal.too_much_credit }

  @streams.grant(name, credit)
}

// Returns the next stretch that the voice has credit for, which counts as sent from now on.
pub fn Ensemble.advance(edit self, edit tx: Tx, player: ClientId, name: Name) -> Stretch? {
  claim succeeds == (old self).is_player(player, name)
  claim if fails { identical(self, old self) }
  claim @streams.keeps_others(old @streams, name)
  claim if succeeds {
    (old @streams).get(name) is some(was) and @streams.get(name) is some(now) and match result {
      some(stretch) => now.voice.has_sent(was.voice, stretch)
      none => identical(now, was) and not was.voice.sent.is_before(was.voice.granted)
    }
  }

  // **Taking effect.** An edit only counts as playing once its voice has been sent the start of the
  // call's bar, with that edit's pattern.
  claim every other: Name {
    every id: CallId {
      if @calls.outcome(id, other) != (old @calls).outcome(id, other) {
        other == name
          and @calls.outcome(id, name) == :playing
          and succeeds
          and result is some(stretch)
          and (old self).edit_for(id, name) is some(change)
          and stretch.from.floor() == stretch.from.ceiling() == change.bar
          and stretch.pattern == change.pattern
      }
    }
  }

  // **On cue.** An edit goes on waiting until its bar is sent. That begins with the edit's pattern,
  // and the edit then counts as playing.
  claim every id: CallId {
    if (old self).edit_for(id, name) is some(change) {
      if succeeds and result is some(stretch) and stretch.to.ceiling() > change.bar {
        stretch.from == fraction.bars(change.bar)
          and stretch.pattern == change.pattern
          and @calls.outcome(id, name) == :playing
      } else {
        @edit_for(id, name) == change
      }
    }
  }

  @check_player(player, name)
  stretch = try @streams.advance(name)
  if stretch.started is some(call) { @calls.settle(edit tx, call, name, :playing) }
  stretch
}

pub fn Ensemble.show(self, name: Name) -> Plan {
  claim succeeds == @streams.has(name)
  claim if succeeds {
    @streams.get(name) is some(stream) and result.describes(stream.voice)
  }

  stream = @streams.get(name) else fail Refusal.not_open(name)
  stream.voice.plan()
}

fn Ensemble.check_player(self, client: ClientId, name: Name) {
  stream = @streams.get(name) else fail Refusal.not_open(name)
  if stream.player != client { fail Refusal.not_yours(name) }
}

// Returns the first bar that none of these open voices has begun.
fn Ensemble.next_bar_of(self, names: [Name]) -> Bar {
  claim every name: Name {
    if names.has(name) {
      @streams.get(name) is some(stream) and stream.voice.next_bar() <= result
    }
  }

  claim if names.is_empty() {
    result == 0
  } else {
    any name in names { @streams.get(name)?.voice.next_bar() == result }
  }

  names.map(name => @streams.by_name.at(name).voice.next_bar()).max() else 0
}

// ## Edits

// Returns whether an edit is just `SET voice = ~`. That's the only one that a full server can't
// refuse, so it's also the only one that takes none of the patterns' memory.
pub fn is_lone_rest(timing: Timing, parts: [Part]) -> Bool {
  timing is :earliest and parts is [only] and only.pattern.is_silence()
}

// Carries out a SET or a CUE. Each voice is to switch to its part at the bar that's returned.
pub fn Ensemble.set(
  edit self,
  edit tx: Tx,
  caller: ClientId,
  tag: Name,
  timing: Timing,
  parts: [Part],
) -> Bar {
  require parts.size > 0

  // **Together.** Every voice that's named switches at the bar that the caller is told, and had not
  // begun that bar.
  claim if succeeds {
    every part in parts {
      (old @streams).get(part.voice) is some(was)
        and @streams.get(part.voice) is some(now)
        and was.voice.next_bar() <= result
        and now.voice.is_switched(was.voice, result, part.pattern)
    }
  }

  // That's the bar that was asked for, counting from the voice that's furthest on. No other voice
  // is touched.
  claim if succeeds {
    timing.picks((old self).earliest_bar(parts.map(part => part.voice)), result)
  }

  claim every other: Name {
    if not parts.any(part => part.voice == other) {
      identical(@streams.get(other), (old @streams).get(other))
    }
  }

  // **Mistakes.** An edit that's refused changes nothing, and only these are refused.
  claim if fails { identical(self, old self) }
  claim succeeds == (old self).can_switch(parts.map(part => part.voice), timing)

  // **Silencing.** However many edits are waiting for an open voice, a SET for that voice alone is
  // accepted, and starts at its next bar.
  claim if timing is :earliest and parts is [only] and (old @streams).get(only.voice) is some(was) {
    succeeds and result == was.voice.next_bar()
  }

  // The call is the caller's, and each of its voices holds its part.
  claim if succeeds {
    @calls.call(@calls.last_id) is some(new)
      and new.caller == caller
      and new.tag == tag
      and new.bar == result
  }

  claim if succeeds {
    every part in parts {
      @edit_for(@calls.last_id, part.voice)
        == Edit { call: @calls.last_id, kind: timing.kind(), bar: result, pattern: part.pattern }
    }
  }

  // **Cues stand.** A cue is only lost to an edit for its own bar.
  claim every name: Name {
    every id: CallId {
      if succeeds and (old self).edit_for(id, name) is some(cue) and cue.kind is :cue {
        cue.bar == result or @edit_for(id, name) == cue
      }
    }
  }

  claim @settles_only_as(old self, :replaced)

  names = parts.map(part => part.voice)
  bar = @check_switch(names, timing)
  call = @calls.begin(caller, tag, bar, names, is_lone_rest(timing, parts))
  spec begun = @calls
  for at, part in parts {
    invariant @calls.last_id == call and @calls.continues(begun)
    invariant every done in parts[..at] {
      @edit_for(call, done.voice) == Edit { call, kind: timing.kind(), bar, pattern: done.pattern }
    }

    invariant every name: Name {
      every id: CallId {
        if (old self).edit_for(id, name) is some(cue) and cue.kind is :cue {
          cue.bar == bar or @edit_for(id, name) == cue
        }
      }
    }

    invariant every name: Name {
      every id: CallId {
        if names[..at].has(name) {
          @calls.awaited_bar(id, name) == @edit_for(id, name)?.bar
            and (id == call
              or @edit_for(id, name) is none
              or @edit_for(id, name) == (old self).edit_for(id, name))
            and (@calls.outcome(id, name) == begun.outcome(id, name)
              or @calls.outcome(id, name) == :replaced)
        } else {
          @calls.outcome(id, name) == begun.outcome(id, name)
        }
      }
    }

    invariant every done in parts[..at] {
      (old @streams).get(done.voice) is some(was)
        and @streams.get(done.voice) is some(now)
        and now.voice.is_switched(was.voice, bar, done.pattern)
    }

    invariant every other: Name {
      if not parts[..at].any(done => done.voice == other) {
        identical(@streams.get(other), (old @streams).get(other))
      }
    }

    replaced = @streams.edit_voice(part.voice, voice => {
      stored = pattern.sharing_silence(part.pattern, @silence)
      voice.schedule(Edit { call, kind: timing.kind(), bar, pattern: stored })
    })

    @calls.settle_all(edit tx, replaced, part.voice, :replaced)
  }

  @peak_memory = max(@peak_memory, @counted_memory())
  bar
}

// The voices are all open and none is named twice. The timing picks a bar, for which each has room.
spec fn Ensemble.can_switch(self, names: [Name], timing: Timing) -> Bool {
  @are_distinct_and_open(names) and any bar: Bar {
    timing.picks(@earliest_bar(names), bar) and every name in names {
      @streams.get(name) is some(stream) and stream.voice.has_room_for(timing.kind(), bar)
    }
  }
}

spec fn Ensemble.are_distinct_and_open(self, names: [Name]) -> Bool {
  every j in 0..names.size {
    @streams.has(names[j]) and every i in 0..j { names[i] != names[j] }
  }
}

// The first bar that none of these voices has begun.
spec fn Ensemble.earliest_bar(self, names: [Name]) -> Int {
  names.map(name => @streams.get(name)?.voice.next_bar() else 0).max() else 0
}

// Returns the bar at which these voices can switch.
pub fn Ensemble.check_switch(self, names: [Name], timing: Timing) -> Bar {
  claim succeeds == @can_switch(names, timing)
  claim if succeeds { timing.picks(@earliest_bar(names), result) }
  claim if timing is :earliest and names is [only] and @streams.get(only) is some(stream) {
    succeeds and result == stream.voice.next_bar()
  }

  claim if succeeds {
    every name in names {
      @streams.get(name) is some(stream)
        and stream.voice.next_bar() <= result
        and stream.voice.has_room_for(timing.kind(), result)
    }
  }

  for i, name in names {
    invariant every j in 0..i {
      @streams.has(names[j]) and every k in 0..j { names[k] != names[j] }
    }

    if not @streams.has(name) { fail Refusal.not_open(name) }
    if names[..i].has(name) { fail Refusal.named_twice(name) }
  }

  bar = timing.bar_from(@next_bar_of(names))
  prove if timing is :earliest and names is [only] and @streams.get(only) is some(stream) {
    bar == stream.voice.next_bar() and stream.voice.has_room_for(:set, bar)
  }

  if not names.all(name => @streams.by_name.at(name).voice.has_room_for(timing.kind(), bar)) {
    fail Refusal.too_many_edits
  }

  bar
}

// Withdraws the whole call whose edit waits for this voice at this bar.
pub fn Ensemble.cancel(edit self, edit tx: Tx, name: Name, bar: Bar) {
  // It works if a call waits there that no voice has played, and otherwise changes nothing.
  claim every id: CallId {
    if (old self).edit_for(id, name)?.bar == bar {
      succeeds == every voice: Name { (old @calls).outcome(id, voice) != :playing }
    }
  }

  claim if succeeds {
    any id: CallId { (old self).edit_for(id, name)?.bar == bar }
  } else {
    identical(self, old self)
  }

  // That call's waiting edits are all gone and cancelled. Every other edit and outcome is as it
  // was.
  claim every voice: Name {
    every id: CallId {
      if succeeds
          and (old self).edit_for(id, name)?.bar == bar
          and (old self).edit_for(id, voice) is not none {
        @edit_for(id, voice) is none and @calls.outcome(id, voice) == :cancelled
      } else {
        @edit_for(id, voice) == (old self).edit_for(id, voice)
          and @calls.outcome(id, voice) == (old @calls).outcome(id, voice)
      }
    }
  }

  // This voice has one edit fewer, and plays on.
  claim if succeeds { @has_dropped_one(old self, name) }

  // A voice that wasn't waiting for that call isn't touched.
  claim every voice: Name {
    every id: CallId {
      if (old self).edit_for(id, name)?.bar == bar and (old self).edit_for(id, voice) is none {
        identical(@streams.get(voice), (old @streams).get(voice))
      }
    }
  }

  stream = @streams.get(name) else fail Refusal.not_open(name)
  call = stream.voice.call_waiting_at(bar) else fail Refusal.not_waiting(name, bar)
  if not @calls.voices_with(call, :playing).is_empty() { fail Refusal.already_played }

  names = @calls.voices_with(call, :waiting)
  for at, waiting in names {
    invariant @calls.continues(old @calls)
    invariant every voice: Name {
      every id: CallId {
        if id == call and names[..at].has(voice) {
          @edit_for(id, voice) is none and @calls.outcome(id, voice) == :cancelled
        } else {
          @edit_for(id, voice) == (old self).edit_for(id, voice)
            and @calls.outcome(id, voice) == (old @calls).outcome(id, voice)
        }
      }
    }

    invariant every voice: Name {
      if names[..at].has(voice) {
        (old @streams).get(voice) is some(was)
          and @streams.get(voice) is some(now)
          and now.player == was.player
          and now.voice.sent == was.voice.sent
          and now.voice.granted == was.voice.granted
          and @has_dropped_one(old self, voice)
      } else {
        identical(@streams.get(voice), (old @streams).get(voice))
      }
    }

    @streams.edit_voice(waiting, voice => voice.withdraw(call))
    @calls.settle(edit tx, call, waiting, :cancelled)
  }
}

// Cancels the first call that waits for this voice, and returns false if there's none. Call it
// until then, without waiting in between, so that nobody sees it half done. Cancelling a call
// copies each of its voices and their lists of edits. One voice's calls may name every other
// between them, which a full server may have no room to copy in one change.
pub fn Ensemble.clear_next(edit self, edit tx: Tx, name: Name) -> Bool {
  // If it's refused at all, that's the first time, when nothing has changed.
  claim succeeds == (old self).can_clear(name)
  claim if succeeds { @can_clear(name) }
  claim if fails or not result { identical(self, old self) }

  // Each true is one of the voice's edits. At the end, it stays on the pattern that it was playing.
  claim if succeeds and result { @has_dropped_one(old self, name) }
  claim if succeeds and not result {
    @streams.get(name) is some(now) and now.voice.stays_on(now.voice.playing)
  }

  // That edit's call is cancelled wherever it was waiting. Every other edit and outcome is as it
  // was.
  spec first = (old @streams).get(name)?.voice.waiting.first()?.call
  claim every voice: Name {
    every id: CallId {
      if succeeds and id == first and (old self).edit_for(id, voice) is not none {
        @edit_for(id, voice) is none and @calls.outcome(id, voice) == :cancelled
      } else {
        @edit_for(id, voice) == (old self).edit_for(id, voice)
          and @calls.outcome(id, voice) == (old @calls).outcome(id, voice)
      }
    }
  }

  stream = @streams.get(name) else fail Refusal.not_open(name)

  // A call that has been heard can't be cancelled. That has to be found before any other is.
  for at, change in stream.voice.waiting {
    invariant every earlier in stream.voice.waiting[..at] {
      every voice: Name { @calls.outcome(earlier.call, voice) != :playing }
    }

    if not @calls.voices_with(change.call, :playing).is_empty() {
      fail Refusal.too_late_to_clear(change.bar)
    }
  }

  bar = stream.voice.waiting.first()?.bar else return false
  spec call = stream.voice.waiting[0].call
  prove @edit_for(call, name)?.bar == bar
  prove every voice: Name { @calls.outcome(call, voice) != :playing }
  @cancel(edit tx, name, bar)
  true
}

// The voice is open, and no voice has played any call that waits for it.
spec fn Ensemble.can_clear(self, name: Name) -> Bool {
  @streams.has(name) and every id: CallId {
    every voice: Name {
      @edit_for(id, name) is none or @calls.outcome(id, voice) != :playing
    }
  }
}

pub fn Ensemble.has_finished_call(self, client: ClientId) -> Bool { @calls.has_finished(client) }

pub fn Ensemble.take_finished_call(edit self, client: ClientId) -> Call? {
  claim if result is some(call) {
    call.caller == client and identical(call, @calls.call(call.id)) and not call.is_waiting()
  }

  @calls.take_finished(client)
}

// ## What budget.stet goes by

// About how many bytes the patterns and the calls take.
fn Ensemble.counted_memory(self) -> Int { @streams.memory + @calls.memory }

// About how many bytes earlier patterns and calls have given up, and no others have taken since.
pub fn Ensemble.freed_room(self) -> Int { @peak_memory - @counted_memory() }

pub fn Ensemble.voice_count(self) -> Size { @streams.by_name.size() }

pub fn Ensemble.answers_owed(self) -> Int { @calls.answers_owed() }
