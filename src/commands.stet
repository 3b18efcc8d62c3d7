// Carries out each command, and sends its reply.
import shared_state
import tasks
import server/listener
import ./budget { has_memory_for_patterns }
import ./calls { Call, ClientId }
import ./ensemble { Ensemble, Part, Stage }
import ./fraction { Bar }
import ./name { Name }
import ./protocol { Command }
import ./refusal { Refusal }
import ./timing { Timing }
import ./voice { Stretch }

pub fn run(edit connection: listener.Connection, client: ClientId, tag: Name, command: Command) {
  // OPEN, CLOSE, SHOW, CANCEL and CLEAR act on the voice that was asked for.
  claim before Ensemble.open(_, _, name, bar) {
    command is :open(voice, first_bar) and name == voice and bar == first_bar
  }

  claim before Ensemble.close(_, _, _, name) { command is :close(voice) and name == voice }
  claim before Ensemble.show(_, name) { command is :show(voice) and name == voice }
  claim before Ensemble.cancel(_, _, name, bar) {
    match command {
      :cancel(voice, asked) => name == voice and bar == asked
      :clear(voice) => name == voice
      else => false
    }
  }

  claim before Ensemble.clear_next(_, _, name) { command is :clear(voice) and name == voice }

  // A SHOW is one look at the ensemble, and changes nothing.
  claim if command is :show(_) {
    shared_state.read.calls.size <= 1 and shared_state.change never called
  }

  // A call only succeeds if it was carried out, and it's only refused by the ensemble's rules or
  // for lack of memory.
  claim if succeeds {
    match command {
      :open(_, _) => Ensemble.open returned _
      :credit(_, _) => Ensemble.grant returned _
      :close(_) => Ensemble.close returned true
      :show(_) => Ensemble.show returned _
      :cancel(_, _) => Ensemble.cancel returned _
      :clear(_) => last Ensemble.clear_next returned false
      :switch(_, _) => Ensemble.set returned _
    }
  }

  claim if fails Refusal(refusal) and refusal is not :replaces_too_much {
    shared_state.change failed _
      or shared_state.read failed _
      or has_memory_for_patterns returned false
  }

  // A lone rest reaches the ensemble however full the patterns' memory is, and no other edit does.
  spec is_lone_rest = command is :switch(when, asked) and ensemble.is_lone_rest(when, asked)
  claim if is_lone_rest {
    has_memory_for_patterns never called and switch_voices called
  }

  claim before Ensemble.set(_, _, _, _, _, _) {
    is_lone_rest or last has_memory_for_patterns returned true
  }

  // A SET or a CUE is one change, which has its timing and all of its parts.
  spec is_edit = command is :switch(_, _)
  claim if is_edit { shared_state.change.calls.size <= 1 }
  claim before Ensemble.set(_, _, caller, its_tag, timing, parts) {
    caller == client
      and its_tag == tag
      and command is :switch(when, asked)
      and timing == when
      and identical(parts, asked)
  }

  // It's only refused if that wasn't committed. If it ran out of memory, the runtime says whether
  // it was.
  claim if is_edit and fails Refusal(refusal) and refusal is not :replaces_too_much {
    shared_state.change never returned _
  }

  // A CREDIT grants what was asked for, and spends it all before it finishes.
  claim before Ensemble.grant(_, _, name, credit) {
    command is :credit(voice, amount) and name == voice and credit == amount
  }

  claim if succeeds and command is :credit(voice, _) { stream(_, client, tag, voice) returned _ }

  match command {
    :open(voice, first_bar) => {
      bar = shared_state.change(Stage, (stage, _) => stage.open(client, voice, first_bar))
      connection.send("{tag} OK {bar}\n")
    }
    :credit(voice, amount) => {
      end = shared_state.change(Stage, (stage, _) => stage.grant(client, voice, amount))
      stream(edit connection, client, tag, voice)
      connection.send("{tag} OK {end}\n")
    }
    :close(voice) => {
      while not shared_state.change(Stage, (stage, tx) => stage.close(edit tx, client, voice)) {}
      connection.send("{tag} OK\n")
    }
    :show(voice) => show(edit connection, tag, voice)
    :cancel(voice, bar) => {
      shared_state.change(Stage, (stage, tx) => stage.cancel(edit tx, voice, bar))
      connection.send("{tag} OK\n")
    }
    :clear(voice) => {
      var dropped = 0
      while shared_state.change(Stage, (stage, tx) => stage.clear_next(edit tx, voice)) {
        dropped += 1
      }

      connection.send("{tag} OK {dropped}\n")
    }
    :switch(timing, parts) => {
      if not ensemble.is_lone_rest(timing, parts) and not has_memory_for_patterns(parts) {
        // A mistake in a cue is reported ahead of a full memory.
        if timing.kind() is :cue {
          names = parts.map(part => part.voice)
          _ = shared_state.read(Stage, stage => stage.check_switch(names, timing))
        }

        fail Refusal.out_of_memory
      }

      bar = switch_voices(client, tag, timing, parts)

      // The call finishes later. Meanwhile this client may be the one that has to grant credit.
      connection.send("{tag} WAIT {bar}\n")
    }
  }
}

// The plan is read in one call, so it's all of one moment however slowly it's sent. It goes a line
// at a time, since the whole reply can be several times as long as a batch of notes.
fn show(edit connection: listener.Connection, tag: Name, voice: Name) {
  plan = shared_state.read(Stage, stage => stage.show(voice))
  connection.send("{tag} PLAYING {voice} {plan.playing.value}\n")
  for queued in plan.queued {
    connection.send("{tag} QUEUED {voice} {queued.bar} {queued.kind.name} {queued.source.value}\n")
  }

  connection.send("{tag} OK {plan.sent}\n")
}

// A change copies every call whose edit it replaces, which can take more memory than a connection
// has. So it gets a task of its own, and running out refuses the call rather than disconnecting.
fn switch_voices(
  client: ClientId,
  tag: Name,
  timing: Timing,
  parts: [Part],
  memory: Int = budget.limit_per_task,
) -> Bar {
  limits = tasks.Limits { memory }
  tasks.isolated(limits, count_frozen: false, count_nested: false, () => {
    shared_state.change(Stage, (stage, tx) => stage.set(edit tx, client, tag, timing, parts))
  }) catch tasks.StopReport(report) {
    if report.reason is :memory and not report.had_side_effect { fail Refusal.replaces_too_much }
    fail listener.EndReason.aborted
  }
}

// Spends all of a voice's credit. It goes a bar at a time, so that an edit can still reach the bars
// that a long grant hasn't sent.
fn stream(edit connection: listener.Connection, client: ClientId, tag: Name, voice: Name) {
  // Each of this voice's stretches is written once, under the call's tag and the voice's name,
  // before the next is taken. That goes on until there are no more.
  claim before Ensemble.advance(_, _, _, name) { name == voice }
  claim before send_notes(_, its_tag, its_voice, stretch) {
    its_tag == tag
      and its_voice == voice
      and last shared_state.change<Ensemble, Stretch?>(_, _) returned some(taken)
      and identical(stretch, taken)
      and send_notes.calls.size == shared_state.change<Ensemble, Stretch?>.calls.size - 1
  }

  claim if succeeds {
    last shared_state.change<Ensemble, Stretch?>(_, _) returned none
      and send_notes.calls.size == shared_state.change<Ensemble, Stretch?>.calls.size - 1
      and send_notes never failed
  }

  loop {
    stretch =
      shared_state.change(Stage, (stage, tx) => stage.advance(edit tx, client, voice)) else return
    send_notes(edit connection, tag, voice, stretch)
    send_finished_calls(edit connection, client)
    let_others_run()
  }
}

fn send_notes(edit connection: listener.Connection, tag: Name, voice: Name, stretch: Stretch) {
  // Each batch begins where the last one ended, until there are no more notes.
  claim before protocol.batch_of(its_tag, its_voice, its_stretch, first) {
    its_tag == tag
      and its_voice == voice
      and identical(its_stretch, stretch)
      and if protocol.batch_of.calls.size == 0 {
        first == 0
      } else {
        last protocol.batch_of returned batch and batch.next == first
      }
  }

  claim if succeeds { last protocol.batch_of returned batch and batch.next is none }

  // Each is sent once, before the next is made.
  claim before listener.Connection.send(_, bytes) {
    last protocol.batch_of returned batch
      and bytes == batch.lines.bytes
      and listener.Connection.send.calls.size == protocol.batch_of.calls.size - 1
  }

  claim if succeeds {
    listener.Connection.send.calls.size == protocol.batch_of.calls.size
  }

  var first: Size = 0
  loop {
    batch = protocol.batch_of(tag, voice, stretch, first)
    connection.send(batch.lines)
    first = batch.next else return
    let_others_run()
  }
}

fn let_others_run() {
  if not tasks.yield_now() { fail listener.EndReason.aborted }
}

pub fn send_finished_calls(edit connection: listener.Connection, client: ClientId) {
  // An edit is only answered with a call that was just taken from this client's outbox.
  claim before Ensemble.take_finished_call(_, caller) { caller == client }
  claim before protocol.finished_line(call) {
    last shared_state.change<Ensemble, Call?>(_, _) returned some(taken) and identical(call, taken)
  }

  // Each call that's taken is answered once, before the next is taken, until none is left.
  claim before protocol.finished_line(_) {
    protocol.finished_line.calls.size == shared_state.change<Ensemble, Call?>.calls.size - 1
  }

  claim after protocol.finished_line(_) returned line {
    listener.Connection.send(_, line.bytes) called
  }

  claim if succeeds {
    last shared_state.change<Ensemble, Call?>(_, _) returned none
      and protocol.finished_line.calls.size == shared_state.change<Ensemble, Call?>.calls.size - 1
  }

  while shared_state.change(Stage, (stage, _) => stage.take_finished_call(client)) is some(call) {
    connection.send(protocol.finished_line(call))
  }
}
