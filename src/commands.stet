// Carries out each command, and sends its reply.
import shared_state
import tasks
import server/listener
import ./budget { has_memory_for_patterns }
import ./calls { Call, ClientId }
import ./ensemble { Ensemble, Part, Stage, is_lone_rest }
import ./fraction { Bar, Fraction }
import ./name { Name }
import ./protocol { Command }
import ./refusal { Refusal }
import ./timing { Timing }
import ./voice { Stretch }

pub fn run(edit connection: listener.Connection, client: ClientId, tag: Name, command: Command) {
  // A command only reaches the ensemble through its own function, which gets what was asked for.
  // A SHOW or an edit has to be all of one moment, so its function is never called a second time.
  claim never uses Stage except [open, credit, close, show, cancel, clear, set_or_cue]
  claim before open(_, _, _, voice, bar) { identical(command, :open(voice, bar)) }
  claim before credit(_, player, its_tag, voice, amount) {
    player == client and its_tag == tag and identical(command, :credit(voice, amount))
  }

  claim before close(_, _, _, voice) { identical(command, :close(voice)) }
  claim before show(_, _, voice) { identical(command, :show(voice)) and show never called }
  claim before cancel(_, _, voice, bar) { identical(command, :cancel(voice, bar)) }
  claim before clear(_, _, voice) { identical(command, :clear(voice)) }
  claim before set_or_cue(_, caller, its_tag, timing, parts) {
    caller == client
      and its_tag == tag
      and command is :switch(when, asked)
      and timing == when
      and identical(parts, asked)
      and set_or_cue never called
  }

  // It only succeeds if that function does, and it's only refused by the ensemble's rules or for
  // lack of memory.
  claim if succeeds {
    match command {
      :open(_, _) => open returned _
      :credit(_, _) => credit returned _
      :close(_) => close returned _
      :show(_) => show returned _
      :cancel(_, _) => cancel returned _
      :clear(_) => clear returned _
      :switch(_, _) => set_or_cue returned _
    }
  }

  claim if fails Refusal(refusal) and refusal is not :replaces_too_much {
    shared_state.change failed _
      or shared_state.read failed _
      or has_memory_for_patterns returned false
  }

  match command {
    :open(voice, first_bar) => open(edit connection, client, tag, voice, first_bar)
    :credit(voice, amount) => credit(edit connection, client, tag, voice, amount)
    :close(voice) => close(edit connection, client, tag, voice)
    :show(voice) => show(edit connection, tag, voice)
    :cancel(voice, bar) => cancel(edit connection, tag, voice, bar)
    :clear(voice) => clear(edit connection, tag, voice)
    :switch(timing, parts) => set_or_cue(edit connection, client, tag, timing, parts)
  }
}

// ## OPEN and CLOSE

fn open(
  edit connection: listener.Connection,
  client: ClientId,
  tag: Name,
  voice: Name,
  first_bar: Bar?,
) {
  claim before Ensemble.open(_, _, name, bar) { name == voice and bar == first_bar }
  claim if succeeds { Ensemble.open returned _ }

  bar = shared_state.change(Stage, (stage, _) => stage.open(client, voice, first_bar))
  connection.send("{tag} OK {bar}\n")
}

fn close(edit connection: listener.Connection, client: ClientId, tag: Name, voice: Name) {
  claim before Ensemble.close(_, _, _, name) { name == voice }
  claim if succeeds { Ensemble.close returned true }

  as_one_step(() => {
    while not shared_state.change(Stage, (stage, tx) => stage.close(edit tx, client, voice)) {}
  })

  connection.send("{tag} OK\n")
}

// CLOSE and CLEAR can take several changes, and nobody may see one half done. Other clients only
// run while this one waits, and the compiler refuses any wait in `changes`.
inline fn as_one_step<R, E>(changes: nonblocking fn() -> R fails E) -> R { changes() }

// ## CREDIT

fn credit(
  edit connection: listener.Connection,
  client: ClientId,
  tag: Name,
  voice: Name,
  amount: Fraction,
) {
  // It grants what was asked for, and spends it all before it finishes.
  claim before Ensemble.grant(_, _, name, granted) { name == voice and granted == amount }
  claim if succeeds {
    Ensemble.grant returned _ and stream(_, client, tag, voice) returned _
  }

  end = shared_state.change(Stage, (stage, _) => stage.grant(client, voice, amount))
  stream(edit connection, client, tag, voice)
  connection.send("{tag} OK {end}\n")
}

// Spends all of a voice's credit. It goes a bar at a time, so that an edit can still reach the bars
// that a long grant hasn't sent.
fn stream(edit connection: listener.Connection, client: ClientId, tag: Name, voice: Name) {
  // Each of this voice's stretches is written once, under the call's tag and the voice's name,
  // before the next is taken. That goes on until there are no more.
  claim before Ensemble.advance(_, _, _, name) { name == voice }
  claim before send_notes(_, its_tag, its_voice, stretch) {
    its_tag == tag
      and its_voice == voice
      and last shared_state.change<Ensemble, Stretch?>(_, _) returned some(taken)
      and identical(stretch, taken)
      and send_notes.calls.size == shared_state.change<Ensemble, Stretch?>.calls.size - 1
  }

  claim if succeeds {
    last shared_state.change<Ensemble, Stretch?>(_, _) returned none
      and send_notes.calls.size == shared_state.change<Ensemble, Stretch?>.calls.size - 1
      and send_notes never failed
  }

  loop {
    stretch =
      shared_state.change(Stage, (stage, tx) => stage.advance(edit tx, client, voice)) else return
    send_notes(edit connection, tag, voice, stretch)
    send_finished_calls(edit connection, client)
    let_others_run()
  }
}

fn send_notes(edit connection: listener.Connection, tag: Name, voice: Name, stretch: Stretch) {
  // Each batch begins where the last one ended, until there are no more notes.
  claim before protocol.batch_of(its_tag, its_voice, its_stretch, first) {
    its_tag == tag
      and its_voice == voice
      and identical(its_stretch, stretch)
      and if protocol.batch_of.calls.size == 0 {
        first == 0
      } else {
        last protocol.batch_of returned batch and batch.next == first
      }
  }

  claim if succeeds { last protocol.batch_of returned batch and batch.next is none }

  // Each is sent once, before the next is made.
  claim before listener.Connection.send(_, bytes) {
    last protocol.batch_of returned batch
      and bytes == batch.lines.bytes
      and listener.Connection.send.calls.size == protocol.batch_of.calls.size - 1
  }

  claim if succeeds {
    listener.Connection.send.calls.size == protocol.batch_of.calls.size
  }

  var first: Size = 0
  loop {
    batch = protocol.batch_of(tag, voice, stretch, first)
    connection.send(batch.lines)
    first = batch.next else return
    let_others_run()
  }
}

fn let_others_run() {
  if not tasks.yield_now() { fail listener.EndReason.aborted }
}

// ## SET and CUE

fn set_or_cue(
  edit connection: listener.Connection,
  client: ClientId,
  tag: Name,
  timing: Timing,
  parts: [Part],
) {
  // It's one change, which has its timing and all of its parts.
  claim shared_state.change.calls.size <= 1
  claim before Ensemble.set(_, _, caller, its_tag, its_timing, its_parts) {
    caller == client and its_tag == tag and its_timing == timing and identical(its_parts, parts)
  }

  claim if succeeds { Ensemble.set returned _ }

  // It's only refused if that wasn't committed. If it ran out of memory, the runtime says whether
  // it was.
  claim if fails Refusal(refusal) and refusal is not :replaces_too_much {
    shared_state.change never returned _
  }

  // A lone rest reaches the ensemble however full the patterns' memory is, and no other edit does.
  claim if is_lone_rest(timing, parts) {
    has_memory_for_patterns never called and switch_voices called
  }

  claim before Ensemble.set(_, _, _, _, _, _) {
    is_lone_rest(timing, parts) or last has_memory_for_patterns returned true
  }

  if not is_lone_rest(timing, parts) and not has_memory_for_patterns(parts) {
    // A mistake in a cue is reported ahead of a full memory.
    if timing.kind() is :cue {
      names = parts.map(part => part.voice)
      _ = shared_state.read(Stage, stage => stage.check_switch(names, timing))
    }

    fail Refusal.out_of_memory
  }

  bar = switch_voices(client, tag, timing, parts)

  // The call finishes later. Meanwhile this client may be the one that has to grant credit.
  connection.send("{tag} WAIT {bar}\n")
}

// A change copies each call whose edit it replaces, at a byte for every voice that the call names.
// An edit for many voices can replace thousands of wide calls, which is more than a connection has
// room for. So it gets a task of its own, and running out refuses the call rather than
// disconnecting.
fn switch_voices(
  client: ClientId,
  tag: Name,
  timing: Timing,
  parts: [Part],
  memory: Int = budget.limit_per_task,
) -> Bar {
  limits = tasks.Limits { memory }
  tasks.isolated(limits, count_frozen: false, count_nested: false, () => {
    shared_state.change(Stage, (stage, tx) => stage.set(edit tx, client, tag, timing, parts))
  }) catch tasks.StopReport(report) {
    if report.reason is :memory and not report.had_side_effect { fail Refusal.replaces_too_much }
    fail listener.EndReason.aborted
  }
}

pub fn send_finished_calls(edit connection: listener.Connection, client: ClientId) {
  // An edit is only answered with a call that was just taken from this client's outbox.
  claim before Ensemble.take_finished_call(_, caller) { caller == client }
  claim before protocol.finished_line(call) {
    last shared_state.change<Ensemble, Call?>(_, _) returned some(taken) and identical(call, taken)
  }

  // Each call that's taken is answered once, before the next is taken, until none is left.
  claim before protocol.finished_line(_) {
    protocol.finished_line.calls.size == shared_state.change<Ensemble, Call?>.calls.size - 1
  }

  claim after protocol.finished_line(_) returned line {
    listener.Connection.send(_, line.bytes) called
  }

  claim if succeeds {
    last shared_state.change<Ensemble, Call?>(_, _) returned none
      and protocol.finished_line.calls.size == shared_state.change<Ensemble, Call?>.calls.size - 1
  }

  while shared_state.change(Stage, (stage, _) => stage.take_finished_call(client)) is some(call) {
    connection.send(protocol.finished_line(call))
  }
}

// ## SHOW, CANCEL and CLEAR

// The plan is read in one call, so it's all of one moment however slowly it's sent. It goes a line
// at a time, since the whole reply can be several times as long as a batch of notes.
fn show(edit connection: listener.Connection, tag: Name, voice: Name) {
  // It's one look at that voice, and changes nothing.
  claim before Ensemble.show(_, name) { name == voice }
  claim shared_state.read.calls.size <= 1 and shared_state.change never called
  claim if succeeds { Ensemble.show returned _ }

  plan = shared_state.read(Stage, stage => stage.show(voice))
  connection.send("{tag} PLAYING {voice} {plan.playing.value}\n")
  for queued in plan.queued {
    connection.send("{tag} QUEUED {voice} {queued.bar} {queued.kind.name} {queued.source.value}\n")
  }

  connection.send("{tag} OK {plan.sent}\n")
}

fn cancel(edit connection: listener.Connection, tag: Name, voice: Name, bar: Bar) {
  claim before Ensemble.cancel(_, _, name, its_bar) { name == voice and its_bar == bar }
  claim if succeeds { Ensemble.cancel returned _ }

  shared_state.change(Stage, (stage, tx) => stage.cancel(edit tx, voice, bar))
  connection.send("{tag} OK\n")
}

fn clear(edit connection: listener.Connection, tag: Name, voice: Name) {
  claim before Ensemble.clear_next(_, _, name) { name == voice }
  claim before Ensemble.cancel(_, _, name, _) { name == voice }
  claim if succeeds { last Ensemble.clear_next returned false }

  dropped = as_one_step(() => {
    var count = 0
    while shared_state.change(Stage, (stage, tx) => stage.clear_next(edit tx, voice)) { count += 1 }
    count
  })

  connection.send("{tag} OK {dropped}\n")
}
