// Follows each SET or CUE until all of its voices are accounted for, and then holds the answer
// until the caller's own task can send it. So no player ever waits for a performer's socket.
import shared_state { Table, Tx, Visitor }
import tasks
import ./footprint
import ./fraction { Bar }
import ./name { Name }
import ./outbox { Outbox }
import ./outcomes { Outcome, Outcomes }
import ./voice { CallId }

const call_finished = tasks.Notify.new()

pub type ClientId = Int

pub data Call {
  id: ProofOnly<CallId>,
  caller: ClientId,
  tag: Name,
  bar: Bar,
  outcomes: Outcomes,
  is_lone_rest: Bool,
}

// What the call takes of the patterns' share. A lone rest is never refused, so it comes out of the
// connections' share.
pub fn Call.memory(self) -> Int {
  if @is_lone_rest { 0 } else { footprint.of_call(@outcomes.size()) }
}

pub spec fn Call.is_waiting(self) -> Bool {
  any voice: Name { @outcomes.get(voice) == :waiting }
}

pub type Calls {
  unfinished: Table<CallId, Call> = Table(),
  outboxes: Table<ClientId, Outbox> = Table(),  // Each connected client has one.
  pub readonly last_id: CallId = 0,
  pub readonly memory: Int = 0,  // The total of `Call.memory` for the unanswered calls.

  // Every call that has finished, as it was then.
  finished: ProofOnly<SpecMap<CallId, Call>> = proof_only(SpecMap<CallId, Call>()),
}
  // A call is unfinished for just as long as one of its voices is waiting.
  claim every id: CallId {
    if @unfinished.get(id) is some(call) {
      call.id == id and id <= @last_id and call.is_waiting() and not @finished.has(id)
    }
  }

  claim every id: CallId {
    if @finished.get(id) is some(call) {
      call.id == id and id <= @last_id and not call.is_waiting()
    }
  }

  // **Once.** A client is only handed its own calls, once they've finished, and none of them twice.
  claim every client: ClientId {
    if @outboxes.get(client) is some(outbox) {
      every j, call in outbox.added {
        call.caller == client
          and identical(@finished.get(call.id), call)
          and every i in 0..j { outbox.added[i].id != call.id }
      }
    }
  }

  // A call that finishes goes to its caller's outbox, unless the caller has left.
  claim every method { @delivers_since(old self) }

  // Nothing is lost from an outbox, and only take_finished takes from it.
  claim every method except [add_caller, remove_caller, take_finished] { @keeps_outboxes(old self) }

  // A call is never forgotten, and what became of each of its edits is only decided once.
  claim every method { @continues(old self) }

pub fn Calls.new() -> Calls {
  claim every id: CallId { result.call(id) is none }

  Calls {}
}

pub fn Calls.visit_tables(edit self, edit visitor: Visitor) {
  claim @has_same_calls(old self)

  @unfinished.visit(edit visitor)
  @outboxes.visit_with_rows(edit visitor, Outbox.visit)
}

// This is woken whenever one of the client's calls finishes.
pub fn notify_for(client: ClientId) -> tasks.Notify { call_finished.derive(client) }

pub fn Calls.add_caller(edit self, client: ClientId) {
  claim @has_same_calls(old self) and @keeps_other_outboxes(old self, client)
  claim @outboxes.has(client)

  @outboxes.put(client, Outbox())
}

// The client's edits still take effect, though nobody is told.
pub fn Calls.remove_caller(edit self, client: ClientId) {
  claim @has_same_calls(old self) and @keeps_other_outboxes(old self, client)
  claim not @outboxes.has(client)

  @memory -= @outboxes.get(client)?.memory else 0
  @outboxes.remove(client)
}

pub fn Calls.begin(
  edit self,
  caller: ClientId,
  tag: Name,
  bar: Bar,
  voices: [Name],
  is_lone_rest: Bool,
) -> CallId {
  proved require voices.size > 0

  claim result == @last_id and (old self).call(result) is none
  claim @call(result) is some(call)
    and call.caller == caller
    and call.tag == tag
    and call.bar == bar
  claim every voice: Name {
    @outcome(result, voice) == if voices.has(voice) { Outcome.waiting } else { none }
  }

  claim every id: CallId {
    if id != result { identical(@call(id), (old self).call(id)) }
  }

  @last_id += 1
  outcomes = Outcomes(voices, :waiting)
  begun = Call { id: proof_only(@last_id), caller, tag, bar, outcomes, is_lone_rest }
  @memory += begun.memory()
  @unfinished.put(@last_id, begun)
  @last_id
}

// Records what became of one voice's edit, and finishes the call if that was its last.
pub fn Calls.settle(edit self, edit tx: Tx, id: CallId, voice: Name, outcome: Outcome) {
  proved require @outcome(id, voice) == :waiting

  claim @last_id == old @last_id and @has_settled(old self, [id], voice, outcome)

  edit call = @unfinished.at_to_edit(id)
  call.outcomes.set(voice, outcome)
  if call.outcomes.has(:waiting) { return }

  if edit @outboxes.get_to_edit(call.caller) is some(outbox) {
    outbox.add(call)
    tx.wake_all(notify_for(call.caller))
  } else {
    @memory -= call.memory()
  }

  @finished = proof_only(@finished.with_entry(id, call))
  @unfinished.remove(id)
}

pub fn Calls.settle_all(edit self, edit tx: Tx, ids: [CallId], voice: Name, outcome: Outcome) {
  proved require every j in 0..ids.size {
    @outcome(ids[j], voice) == :waiting and every i in 0..j { ids[i] != ids[j] }
  }

  claim @last_id == old @last_id and @has_settled(old self, ids, voice, outcome)

  for at, id in ids {
    invariant @last_id == old @last_id and @continues(old self)
    invariant @delivers_since(old self) and @keeps_outboxes(old self)
    invariant @has_settled(old self, ids[..at], voice, outcome)

    @settle(edit tx, id, voice, outcome)
  }
}

// Returns the voices in which an unfinished call's edit has this outcome.
pub fn Calls.voices_with(self, id: CallId, outcome: Outcome) -> List<Name> {
  claim every voice: Name { result.has(voice) == (@outcome(id, voice) == outcome) }
  claim every j in 0..result.size {
    every i in 0..j { result[i] != result[j] }
  }

  @unfinished.at(id).outcomes
    .list()
    .filter_map(((voice, its)) => if its == outcome { voice } else { none })
}

pub fn Calls.has_finished(self, client: ClientId) -> Bool {
  claim @outboxes.get(client) is some(outbox) and result == (outbox.taken() < outbox.added.size)

  not @outboxes.at(client).is_empty()
}

pub fn Calls.take_finished(edit self, client: ClientId) -> Call? {
  claim @has_same_calls(old self) and @keeps_other_outboxes(old self, client)
  claim (old @outboxes).get(client) is some(was)
    and @outboxes.get(client) is some(now)
    and match result {
      some(call) => identical(call, was.added.get(was.taken()))
      none => was.taken() == was.added.size
    }
    and identical(now.added, was.added)
    and now.taken() == was.taken() + if result is none { 0 } else { 1 }

  claim if result is some(call) {
    call.caller == client and identical(call, @call(call.id)) and not call.is_waiting()
  }

  taken = try @outboxes.at_to_edit(client).take_next(client)
  @memory -= taken.memory()
  taken
}

// Returns how many finished calls all of the clients have yet to be sent.
pub fn Calls.answers_owed(self) -> Int {
  var owed = 0
  @outboxes.each((_, outbox) => { owed += outbox.size() })
  owed
}

pub fn Calls.is_empty(self) -> Bool { @unfinished.is_empty() and @outboxes.is_empty() }

// ## Terms for the claims

// Any call that has ever been made, as it stands now.
pub spec fn Calls.call(self, id: CallId) -> Call? { @unfinished.get(id) else @finished.get(id) }

// This is none if there's no such call, or it didn't name the voice.
pub spec fn Calls.outcome(self, id: CallId, voice: Name) -> Outcome? {
  @call(id)?.outcomes.get(voice)
}

// The bar that a call is still waiting for this voice to begin, if any.
pub spec fn Calls.awaited_bar(self, id: CallId, voice: Name) -> Bar? {
  if @outcome(id, voice) == :waiting { @call(id)?.bar } else { none }
}

pub spec fn Calls.continues(self, was: Calls) -> Bool {
  every id: CallId {
    if was.call(id) is some(earlier) {
      @call(id) is some(now)
        and now.caller == earlier.caller
        and now.tag == earlier.tag
        and now.bar == earlier.bar
        and every voice: Name {
          if was.outcome(id, voice) == :waiting {
            @outcome(id, voice) is not none
          } else {
            @outcome(id, voice) == was.outcome(id, voice)
          }
        }
    }
  }
}

spec fn Calls.delivers_since(self, was: Calls) -> Bool {
  every id: CallId {
    if not was.finished.has(id)
        and @finished.get(id) is some(call)
        and was.outboxes.has(call.caller) {
      @outboxes.get(call.caller) is some(outbox) and any added in outbox.added { added.id == id }
    }
  }
}

spec fn Calls.keeps_outboxes(self, was: Calls) -> Bool {
  every client: ClientId {
    @outboxes.has(client) == was.outboxes.has(client)
      and if was.outboxes.get(client) is some(earlier) and @outboxes.get(client) is some(now) {
        now.taken() == earlier.taken()
          and now.added.size >= earlier.added.size
          and every i in 0..earlier.added.size { identical(now.added[i], earlier.added[i]) }
      }
  }
}

spec fn Calls.keeps_other_outboxes(self, was: Calls, client: ClientId) -> Bool {
  every other: ClientId {
    if other != client { identical(@outboxes.get(other), was.outboxes.get(other)) }
  }
}

pub spec fn Calls.has_same_calls(self, was: Calls) -> Bool {
  every id: CallId { identical(@call(id), was.call(id)) }
}

// These calls now have this outcome for the voice, and every other outcome is as it was.
pub spec fn Calls.has_settled(
  self,
  was: Calls,
  ids: [CallId],
  voice: Name,
  outcome: Outcome,
) -> Bool {
  every id: CallId {
    every name: Name {
      @outcome(id, name)
        == if name == voice and ids.has(id) { outcome } else { was.outcome(id, name) }
    }
  }
}
