// A plain model of the server, for scenes/sessions.tests. It calls none of the real code. It counts
// time in twelfths of a bar, and keeps every edit for ever, unless it's taken away while it waits.

pub table Client {
  ann
  bo
}

pub table Instrument {
  drums
  bass
  keys
}

pub type Twelfths = Int where 0 <= it <= 30
pub type FirstBar = Int where 0 <= it <= 3

// These are on both sides of the latest bar that a voice can be opened at.
pub type FarBar = Int where 63 <= it <= 70

// Every pattern is its call's tag, this many times in a bar.
pub type Beats = Int where 1 <= it <= 4

pub type NearBar = Int where 0 <= it <= 5
pub type Phrase = Int where 1 <= it <= 4

// These are on both sides of the latest bar that can be cued.
pub type DistantBar = Int where 255 <= it <= 261

pub type When = bar(NearBar) | distant_bar(DistantBar) | phrase(Phrase)

pub fn When.text(self) -> Text {
  match self {
    :bar(bar) => "{bar}"
    :distant_bar(bar) => "{bar}"
    :phrase(length) => "%{length}"
  }
}

pub type Action =
  | open(Client, Instrument, FirstBar?)
  | open_far(Client, Instrument, FarBar)
  | credit(Client, Instrument, Twelfths)
  | set(Client, Instrument, Beats)
  | set_two(Client, Instrument, Instrument, Beats)
  | cue(Client, When, Instrument, Beats)
  | cue_two(Client, When, Instrument, Instrument)
  | set_with_mistake(Client, Instrument, Instrument)
  | close(Client, Instrument)
  | show(Client, Instrument)
  | cancel(Client, Instrument, NearBar)
  | clear(Client, Instrument)
  | disconnect(Client)

data Stream { player: Client, sent: Int, edits: List<Edit> = [] }
data Edit { tag: Int, kind: Text, bar: Int, beats: Int }

// A call has no caller once that has disconnected.
data Call { tag: Int, caller: Client?, bar: Int, outcomes: Map<Instrument, Text> }

pub type Model {
  streams: Map<Instrument, Stream> = Map(),
  calls: List<Call> = [],
  output: List<(Client, Text)> = [],
}

pub fn Model.new() -> Model { Model {} }

// Takes the lines that a client should have been sent. An ERR line stops after its code.
pub fn Model.take_output(edit self, client: Client) -> List<Text> {
  lines = @output.filter(((to, _)) => to == client).map(((_, line)) => line)
  @output.retain(((to, _)) => to != client)
  lines
}

pub fn Model.act(edit self, tag: Int, action: Action) {
  match action {
    :open(client, voice, none) => @open(tag, client, voice, @first_unsent_bar(@streams.keys()))
    :open(client, voice, some(bar)) => @open(tag, client, voice, bar)
    :open_far(client, voice, bar) => @open(tag, client, voice, bar)
    :credit(client, voice, twelfths) => if @is_allowed(tag, client, voice) {
      for _ in 0..twelfths { @send_twelfth(tag, voice) }
      @tell(client, "{tag} OK {in_bars(@streams[voice].sent)}")
    }
    :set(client, voice, beats) => @set(tag, client, none, [voice], beats)
    :set_two(client, first, second, beats) => @set(tag, client, none, [first, second], beats)
    :cue(client, when, voice, beats) => @set(tag, client, when, [voice], beats)
    :cue_two(client, when, first, second) => @set(tag, client, when, [first, second], 1)
    :set_with_mistake(client, _, _) => @tell(client, "{tag} ERR pattern")
    :close(client, voice) => if @is_allowed(tag, client, voice) {
      @close(voice)
      @tell(client, "{tag} OK")
    }
    :show(client, voice) => @show(tag, client, voice)
    :cancel(client, voice, bar) => @cancel(tag, client, voice, bar)
    :clear(client, voice) => @clear(tag, client, voice)
    :disconnect(client) => {
      for edit call in @calls {
        if call.caller == client { call.caller = none }
      }

      for voice in Instrument.all {
        if @streams.get(voice)?.player == client { @close(voice) }
      }
    }
  }

  @finish_calls()
}

fn Model.tell(edit self, client: Client, line: Str) { @output.push((client, line)) }

fn Model.is_allowed(edit self, tag: Int, client: Client, voice: Instrument) -> Bool {
  if @streams.get(voice)?.player == client { return true }
  @tell(client, "{tag} ERR {if @streams.has(voice) { "not-yours" } else { "not-open" }}")
  false
}

fn Model.first_unsent_bar(self, voices: [Instrument]) -> Int {
  var bar = 0
  while voices.any(voice => @streams[voice].sent > bar * 12) { bar += 1 }
  bar
}

fn Model.open(edit self, tag: Int, player: Client, voice: Instrument, bar: Int) {
  if @streams.has(voice) { return @tell(player, "{tag} ERR already-open") }
  if @streams.size > 0 and bar - @first_unsent_bar(@streams.keys()) > 64 {
    return @tell(player, "{tag} ERR limit")
  }

  @streams[voice] = Stream { player, sent: bar * 12 }
  @tell(player, "{tag} OK {bar}")
}

// With a `when`, this is a CUE.
fn Model.set(edit self, tag: Int, caller: Client, when: When?, voices: [Instrument], beats: Int) {
  if not voices.all(voice => @streams.has(voice)) { return @tell(caller, "{tag} ERR not-open") }
  if Set.of(voices).size < voices.size { return @tell(caller, "{tag} ERR syntax") }

  earliest = @first_unsent_bar(voices)
  var bar = earliest
  match when {
    none => {}
    some(:bar(asked)) => bar = asked
    some(:distant_bar(asked)) => bar = asked
    some(:phrase(length)) => while bar % length != 0 { bar += 1 }
  }

  if bar < earliest { return @tell(caller, "{tag} ERR late") }
  if bar - earliest > 256 { return @tell(caller, "{tag} ERR limit") }

  kind = if when is none { "set" } else { "cue" }
  if voices.any(voice => @kept(voice, bar).count(each => each.kind == kind) == 16) {
    return @tell(caller, "{tag} ERR limit")
  }

  for voice in voices {
    kept = @kept(voice, bar)
    for each in @waiting(voice) {
      if not kept.has(each) { @take_away(voice, each.tag, "replaced") }
    }

    @streams[voice].edits.push(Edit { tag, kind, bar, beats })
    @streams[voice].edits.sort_by(each => each.bar)
  }

  @calls.push(Call { tag, caller, bar, outcomes: Map.of(voices, voice => (voice, copy "waiting")) })
  @tell(caller, "{tag} WAIT {bar}")
}

fn Model.waiting(self, voice: Instrument) -> List<Edit> {
  @streams[voice].edits.filter(each => each.bar * 12 >= @streams[voice].sent)
}

// The waiting edits that a new one for this bar leaves alone.
fn Model.kept(self, voice: Instrument, bar: Int) -> List<Edit> {
  @waiting(voice).filter(each => each.bar < bar or (each.bar > bar and each.kind == "cue"))
}

fn Model.take_away(edit self, voice: Instrument, tag: Int, outcome: Str) {
  @streams[voice].edits.retain(each => each.tag != tag)
  @settle(voice, outcome, call => call.tag == tag)
}

// A bar is played by the edit for that bar, or else for the nearest before it.
fn Model.send_twelfth(edit self, tag: Int, voice: Instrument) {
  Stream { player, sent, edits } = copy @streams[voice]
  @streams[voice].sent += 1
  latest = edits.last_where(each => each.bar * 12 <= sent) else return
  @settle(voice, "playing", call => call.tag == latest.tag)

  length = 12 / latest.beats
  if sent % length == 0 {
    @tell(player, "{tag} NOTE {voice.name} {in_bars(sent)} {in_bars(length)} {latest.tag}")
  }
}

fn Model.show(edit self, tag: Int, client: Client, voice: Instrument) {
  Stream { sent, edits, .. } =
    copy @streams.get(voice) else return @tell(client, "{tag} ERR not-open")
  playing = edits.last_where(each => each.bar * 12 < sent).map(each => "{each.tag}*{each.beats}")
  @tell(client, "{tag} PLAYING {voice.name} {playing else "~"}")
  for each in @waiting(voice) {
    @tell(client, "{tag} QUEUED {voice.name} {each.bar} {each.kind} {each.tag}*{each.beats}")
  }

  @tell(client, "{tag} OK {in_bars(sent)}")
}

fn Model.cancel(edit self, tag: Int, client: Client, voice: Instrument, bar: Int) {
  if not @streams.has(voice) { return @tell(client, "{tag} ERR not-open") }
  call = copy @calls.first_where(each => each.bar == bar and each.outcomes.get(voice) == "waiting")
    else return @tell(client, "{tag} ERR not-waiting")
  if call.outcomes.values().has("playing") { return @tell(client, "{tag} ERR late") }

  for open in @streams.keys() { @take_away(open, call.tag, "cancelled") }
  @tell(client, "{tag} OK")
}

fn Model.clear(edit self, tag: Int, client: Client, voice: Instrument) {
  if not @streams.has(voice) { return @tell(client, "{tag} ERR not-open") }
  calls = @calls.filter(each => each.outcomes.get(voice) == "waiting")
  if calls.any(call => call.outcomes.values().has("playing")) {
    return @tell(client, "{tag} ERR late")
  }

  @tell(client, "{tag} OK {@waiting(voice).size}")
  for call in calls {
    for open in @streams.keys() { @take_away(open, call.tag, "cancelled") }
  }
}

fn Model.close(edit self, voice: Instrument) {
  @streams.swap_remove(voice)
  @settle(voice, "closed", _ => true)
}

fn Model.settle(edit self, voice: Instrument, outcome: Str, applies: fn(Call) -> Bool) {
  for edit call in @calls {
    if call.outcomes.get(voice) == "waiting" and applies(call) { call.outcomes[voice] = outcome }
  }
}

fn Model.finish_calls(edit self) {
  for call in @calls.filter(each => not each.outcomes.values().has("waiting")) {
    @calls.retain(each => each.tag != call.tag)
    caller = call.caller else continue
    outcomes = call.outcomes.map((voice, outcome) => "{voice.name}={outcome}").join(" ")
    is_missed = call.outcomes.any((_, outcome) => outcome != "playing")
    @tell(
      caller,
      if is_missed {
        "{call.tag} MISSED {call.bar} {outcomes}"
      } else {
        "{call.tag} OK {call.bar}"
      },
    )
  }
}

fn in_bars(twelfths: Int) -> Text {
  divisor = twelfths.gcd(12)
  if divisor == 12 { "{twelfths / 12}" } else { "{twelfths / divisor}/{12 / divisor}" }
}
