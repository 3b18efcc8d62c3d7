import sim
import ./budget { fits_in_freed_room }
import ./notation

// An ensemble with one client, which has opened drums and bass.
type Rehearsal { stage: Ensemble, tx: Tx, client: ClientId }

fn Rehearsal.new(drums_from: Bar, bass_from: Bar) -> Rehearsal {
  var stage = Ensemble {}
  client = stage.join()
  _ = stage.open(client, "drums", drums_from)
  _ = stage.open(client, "bass", bass_from)
  Rehearsal { stage, tx: Tx.for_test(), client }
}

fn Rehearsal.set(edit self, tag: Name, voices: [Name]) -> Bar {
  parts = voices.map(voice => Part { voice, pattern: Frozen.of(notation.parse("a")) })
  @stage.set(edit @tx, @client, tag, :earliest, parts)
}

fn Rehearsal.play(edit self, voice: Name, bars: Bar) {
  _ = @stage.grant(@client, voice, fraction.bars(bars))
  while @stage.advance(edit @tx, @client, voice) is not none {}
}

// Takes the finished calls, and lists each one's tag and outcomes.
fn Rehearsal.finished(edit self) -> List<Text> {
  var found = List<Text>()
  while @stage.take_finished_call(@client) is some(call) {
    found.push("{call.tag} {call.outcomes.list().map(((_, outcome)) => outcome.name).join(" ")}")
  }

  found
}

test "a call waits for the voice that's furthest ahead, and finishes when the last one gets there" {
  var rehearsal = Rehearsal(3, 1)
  expect rehearsal.set("both", ["drums", "bass"]) == 3
  rehearsal.play("drums", 1)
  rehearsal.play("bass", 2)
  expect rehearsal.finished() == []
  rehearsal.play("bass", 1)
  expect rehearsal.finished() == ["both playing playing"]
}

test "a call finishes even if its edits are replaced or their voices are closed" {
  var rehearsal = Rehearsal(0, 0)
  expect rehearsal.set("first", ["drums", "bass"]) == 0
  expect rehearsal.set("second", ["drums"]) == 0
  expect rehearsal.finished() == []
  rehearsal.play("bass", 1)
  expect rehearsal.finished() == ["first replaced playing"]
  expect rehearsal.stage.close(edit rehearsal.tx, rehearsal.client, "drums")
  expect rehearsal.finished() == ["second closed"]
}

test "an edit that's refused changes no voice, even without a draft to drop" {
  var rehearsal = Rehearsal(0, 0)
  for bar in 0..16 {
    expect rehearsal.set("{bar}", ["drums", "bass"]) == bar
    rehearsal.play("drums", 1)
  }

  expect rehearsal.set("full", ["drums", "bass"]) fails :too_many_edits
  expect rehearsal.stage.streams.by_name.at("drums").voice.waiting.is_empty()
}

test "nothing is left behind by a client that leaves with calls unfinished" {
  var rehearsal = Rehearsal(3, 1)
  expect rehearsal.set("one", ["bass"]) == 1
  expect rehearsal.set("both", ["drums", "bass"]) == 3
  while not rehearsal.stage.leave(edit rehearsal.tx, rehearsal.client) {}
  expect rehearsal.stage.streams.by_name.is_empty() and rehearsal.stage.calls.is_empty()
}

// Every way that a voice's waiting edits can end which a full server mustn't refuse.
type Ending = close | leave | rest | play

fn end_edits(client: ClientId, voice: Name, ending: Ending) {
  match ending {
    :close => while not shared_state.change(
      Stage,
      (stage, tx) => stage.close(edit tx, client, voice),
    ) {}
    :leave => while not shared_state.change(Stage, (stage, tx) => stage.leave(edit tx, client)) {}
    :rest => {
      parts = [Part { voice, pattern: Frozen.of(pattern.silence()) }]
      _ = shared_state.change(
        Stage,
        (stage, tx) => stage.set(edit tx, client, "x", :earliest, parts),
      )
    }
    :play => {
      _ = shared_state.change(Stage, (stage, _) => stage.grant(client, voice, fraction.bars(1)))
      _ = shared_state.change(Stage, (stage, tx) => stage.advance(edit tx, client, voice))
    }
  }
}

// A connection has this much to work in, however full the server is.
const least_working_memory = 256 << 10

test "ending a voice's edits takes little memory, however wide their calls are" with Stage = new() {
  ending = each(Ending.all)
  are_finished = each(false, true)
  (player, caller) = shared_state.change(Stage, (stage, _) => (stage.join(), stage.join()))
  names = List.filled_by(1640, n => Name("v{n}"))
  shared_state.change(Stage, (stage, tx) => {
    _ = stage.open(player, names[0], 0)

    // This is the most that a rest replaces. The other voices' edits are left out, to save time.
    for bar in 0..=16 {
      call = stage.calls.begin(caller, "{bar}", bar, names, is_lone_rest: false)
      kind: voice.Kind = if bar == 0 { :cue } else { :set }
      change = Edit { call, kind, bar, pattern: stage.silence }
      _ = stage.streams.edit_voice(names[0], voice => voice.schedule(change))
      if are_finished {
        for name in names[1..] { stage.calls.settle(edit tx, call, name, :replaced) }
      }
    }
  })

  // The next change stores those calls.
  _ = shared_state.change(Stage, (stage, _) => stage.join())
  expect sim.bytes_allocated(() => end_edits(player, names[0], ending)) < least_working_memory
}

// ## Counting memory

table Seat {
  drums
  bass
  keys
}

table Source | text: Str {
  rest       | "~"
  short      | "a"
  long       | "a b c d e f g h"
}

type Soon = Int where 0 <= it <= 12

// The player has the voices, and the guest only makes calls.
type Step =
  | set(Seat, Source, by_guest: Bool)
  | set_two(Seat, Seat, Source, by_guest: Bool)
  | cue_each_bar(Seat, Source, until: Soon)
  | cancel(Seat, Soon)
  | play(Seat)
  | reopen(Seat)
  | take_answers
  | guest_leaves

fn part_for(seat: Seat, source: Source) -> Part {
  Part { voice: Name(seat.name), pattern: Frozen.of(notation.parse(source.text)) }
}

fn Rehearsal.take_step(edit self, edit guest: ClientId, step: Step) {
  match step {
    :set(seat, source, by_guest) => {
      caller = if by_guest { guest } else { @client }
      _ = @stage.set(edit @tx, caller, "x", :earliest, [part_for(seat, source)])
    }
    :set_two(first, second, source, by_guest) => {
      caller = if by_guest { guest } else { @client }
      parts = [part_for(first, source), part_for(second, :long)]
      _ = @stage.set(edit @tx, caller, "x", :earliest, parts)
    }
    :cue_each_bar(seat, source, until) => for bar in reverse 0..=until {
      _ = @stage.set(edit @tx, @client, "x", :at(bar), [part_for(seat, source)])
    }
    :cancel(seat, bar) => @stage.cancel(edit @tx, Name(seat.name), bar)
    :play(seat) => @play(Name(seat.name), 1)
    :reopen(seat) => {
      while not @stage.close(edit @tx, @client, Name(seat.name)) {}
      _ = @stage.open(@client, Name(seat.name), 0)
    }
    :take_answers => { _ = @finished() }
    :guest_leaves => {
      while not @stage.leave(edit @tx, guest) {}
      guest = @stage.join()
    }
  }
}

test "all the room that edits take is counted, and comes back when they're gone" (
  steps: List<Step>,
) {
  var rehearsal = Rehearsal(0, 1), guest = rehearsal.stage.join()
  _ = rehearsal.stage.open(rehearsal.client, "keys", 2)
  for step in steps {
    rehearsal.take_step(edit guest, step) catch Refusal(_) {}
    voices = rehearsal.stage.streams.by_name.keys()
      .map(name => rehearsal.stage.streams.by_name.at(name).voice)
    patterns = voices.flat_map(voice => voice.waiting.map(each => each.pattern) + [voice.playing])
    expect rehearsal.stage.streams.memory == patterns.sum(each => each.memory)
    expect 0 <= rehearsal.stage.calls.memory
    expect rehearsal.stage.counted_memory() <= rehearsal.stage.peak_memory
  }

  for client in [guest, rehearsal.client] {
    while not rehearsal.stage.leave(edit rehearsal.tx, client) {}
  }

  expect rehearsal.stage.counted_memory() == 0
}

test "a pattern's room is free once its voice is playing a rest, and only until it's used again" {
  var rehearsal = Rehearsal(0, 0), guest = rehearsal.stage.join()
  long = [part_for(:drums, :long)]
  steps: List<Step> = [
    :set(:drums, :long, false),
    :play(:drums),
    :set(:drums, :rest, false),
    :take_answers,
  ]
  for step in steps {
    rehearsal.take_step(edit guest, step)
    for source in Source.all {
      expect not fits_in_freed_room(rehearsal.stage, [part_for(:drums, source)])
    }
  }

  rehearsal.play("drums", 1)
  expect fits_in_freed_room(rehearsal.stage, long)
  expect not fits_in_freed_room(rehearsal.stage, long + [part_for(:bass, :short)])
  rehearsal.take_step(edit guest, :set(:bass, :long, false))
  expect not fits_in_freed_room(rehearsal.stage, [part_for(:drums, :short)])
}
