// Follows each SET call until all of its voices are accounted for, and then holds the answer until
// the caller's own task can send it. So no player ever waits for a performer's socket.
import shared_state { Queue, Table, Tx, Visitor }
import tasks
import ./fraction { Bar }
import ./name { Name }
import ./voice { CallId }

const call_finished = tasks.Notify.new()

pub type ClientId = Int

// What has become of a call's edit of one voice.
pub type Outcome = waiting | playing | replaced | closed

pub data Call { id: CallId, caller: ClientId, tag: Name, bar: Bar, outcomes: Map<Name, Outcome> }

pub spec fn Call.is_waiting(self) -> Bool {
  any _, outcome in @outcomes { outcome is :waiting }
}

pub type Calls {
  unfinished: Table<CallId, Call> = Table(),
  outboxes: Table<ClientId, Queue<Call>> = Table(),  // Each connected client's finished calls.
  pub readonly last_id: CallId = 0,

  finished: ProofOnly<SpecMap<CallId, Call>> = proof_only(SpecMap<CallId, Call>()),
}
  // A call is unfinished for just as long as one of its voices is waiting.
  claim every id: CallId {
    if @unfinished.get(id) is some(call) {
      call.id == id and id <= @last_id and call.is_waiting() and not @finished.has(id)
    }
  }

  claim every id: CallId {
    if @finished.get(id) is some(call) {
      call.id == id and id <= @last_id and not call.is_waiting()
    }
  }

  // A call is never forgotten, and what became of each of its edits is only decided once.
  claim every method { @continues(old self) }

// Any call that has ever been made, as it stands now.
pub spec fn Calls.call(self, id: CallId) -> Call? { @unfinished.get(id) else @finished.get(id) }

// This is none if there's no such call, or it didn't name the voice.
pub spec fn Calls.outcome(self, id: CallId, voice: Name) -> Outcome? {
  @call(id)?.outcomes.get(voice)
}

// The bar that a call is still waiting for this voice to begin, if any.
pub spec fn Calls.awaited_bar(self, id: CallId, voice: Name) -> Bar? {
  if @outcome(id, voice) == :waiting { @call(id)?.bar } else { none }
}

pub spec fn Calls.continues(self, was: Calls) -> Bool {
  every id: CallId {
    if was.call(id) is some(earlier) {
      @call(id) is some(now)
        and now.caller == earlier.caller
        and now.tag == earlier.tag
        and now.bar == earlier.bar
        and every voice: Name {
          if was.outcome(id, voice) == :waiting {
            @outcome(id, voice) is not none
          } else {
            @outcome(id, voice) == was.outcome(id, voice)
          }
        }
    }
  }
}

pub spec fn Calls.has_same_calls(self, was: Calls) -> Bool {
  every id: CallId { identical(@call(id), was.call(id)) }
}

pub fn Calls.new() -> Calls {
  claim every id: CallId { result.call(id) is none }

  Calls {}
}

pub fn Calls.visit_tables(edit self, edit visitor: Visitor) {
  claim @has_same_calls(old self)

  @unfinished.visit(edit visitor)
  @outboxes.visit_with_rows(edit visitor, Queue.visit)
}

// This is woken whenever one of the client's calls finishes.
pub fn notify_for(client: ClientId) -> tasks.Notify { call_finished.derive(client) }

pub fn Calls.add_caller(edit self, client: ClientId) {
  claim @has_same_calls(old self)

  @outboxes.put(client, Queue())
}

// The client's edits still take effect, though nobody is told.
pub fn Calls.remove_caller(edit self, client: ClientId) {
  claim @has_same_calls(old self)

  @outboxes.remove(client)
}

pub fn Calls.begin(edit self, caller: ClientId, tag: Name, bar: Bar, voices: [Name]) -> CallId {
  proved require voices.size > 0

  claim result == @last_id and (old self).call(result) is none
  claim @call(result) is some(call)
    and call.caller == caller
    and call.tag == tag
    and call.bar == bar
  claim every voice: Name {
    @outcome(result, voice) == if voices.has(voice) { Outcome.waiting } else { none }
  }

  claim every id: CallId {
    if id != result { identical(@call(id), (old self).call(id)) }
  }

  @last_id += 1
  outcomes = Map.of(voices, voice => (voice, Outcome.waiting))
  @unfinished.put(@last_id, Call { id: @last_id, caller, tag, bar, outcomes })
  @last_id
}

// Records what became of one voice's edit, and finishes the call if that was its last.
pub fn Calls.settle(edit self, edit tx: Tx, id: CallId, voice: Name, outcome: Outcome) {
  proved require @outcome(id, voice) == :waiting

  claim @last_id == old @last_id and @has_settled(old self, [id], voice, outcome)

  edit call = @unfinished.at_to_edit(id)
  call.outcomes[voice] = outcome
  if call.outcomes.any((_, each) => each is :waiting) { return }

  if edit @outboxes.get_to_edit(call.caller) is some(outbox) {
    outbox.push_back(call)
    tx.wake_all(notify_for(call.caller))
  }

  @finished = proof_only(@finished.with_entry(id, call))
  @unfinished.remove(id)
}

pub fn Calls.settle_all(edit self, edit tx: Tx, ids: [CallId], voice: Name, outcome: Outcome) {
  proved require every j in 0..ids.size {
    @outcome(ids[j], voice) == :waiting and every i in 0..j { ids[i] != ids[j] }
  }

  claim @last_id == old @last_id and @has_settled(old self, ids, voice, outcome)

  for at, id in ids {
    invariant @last_id == old @last_id and @continues(old self)
    invariant @has_settled(old self, ids[..at], voice, outcome)

    @settle(edit tx, id, voice, outcome)
  }
}

// These calls now have this outcome for the voice, and every other outcome is as it was.
pub spec fn Calls.has_settled(
  self,
  was: Calls,
  ids: [CallId],
  voice: Name,
  outcome: Outcome,
) -> Bool {
  every id: CallId {
    every name: Name {
      @outcome(id, name)
        == if name == voice and ids.has(id) { outcome } else { was.outcome(id, name) }
    }
  }
}

pub fn Calls.has_finished(self, client: ClientId) -> Bool { not @outboxes.at(client).is_empty() }

pub fn Calls.take_finished(edit self, client: ClientId) -> Call? {
  claim @has_same_calls(old self)

  @outboxes.at_to_edit(client).pop_front()
}

pub fn Calls.is_empty(self) -> Bool { @unfinished.is_empty() and @outboxes.is_empty() }
