// Follows each SET call until all of its voices are accounted for, and then holds the answer until
// the caller's own task can send it. So no player ever waits for a performer's socket.
import shared_state { Queue, Table, Tx, Visitor }
import tasks
import ./fraction { Bar }
import ./name { Name }
import ./voice { CallId }

const call_finished = tasks.Notify.new()

pub type ClientId = Int

// What has become of a call's edit of one voice.
pub type Outcome = waiting | playing | replaced | closed

pub data Call { caller: ClientId, tag: Name, bar: Bar, outcomes: Map<Name, Outcome> }

pub type Calls {
  unfinished: Table<CallId, Call> = Table(),
  outboxes: Table<ClientId, Queue<Call>> = Table(),  // Each connected client's finished calls.
  last_id: CallId = 0,
}

pub fn Calls.new() -> Calls { Calls {} }

pub fn Calls.visit_tables(edit self, edit visitor: Visitor) {
  @unfinished.visit(edit visitor)
  @outboxes.visit_with_rows(edit visitor, Queue.visit)
}

// This is woken whenever one of the client's calls finishes.
pub fn notify_for(client: ClientId) -> tasks.Notify { call_finished.derive(client) }

pub fn Calls.add_caller(edit self, client: ClientId) { @outboxes.put(client, Queue()) }

// The client's edits still take effect, though nobody is told.
pub fn Calls.remove_caller(edit self, client: ClientId) { @outboxes.remove(client) }

pub fn Calls.begin(edit self, caller: ClientId, tag: Name, bar: Bar, voices: [Name]) -> CallId {
  @last_id += 1
  outcomes = Map.of(voices, voice => (voice, Outcome.waiting))
  @unfinished.put(@last_id, Call { caller, tag, bar, outcomes })
  @last_id
}

// Records what became of one voice's edit, and finishes the call if that was its last.
pub fn Calls.settle(edit self, edit tx: Tx, id: CallId, voice: Name, outcome: Outcome) {
  edit call = @unfinished.at_to_edit(id)
  call.outcomes[voice] = outcome
  if call.outcomes.any((_, each) => each is :waiting) { return }

  if edit @outboxes.get_to_edit(call.caller) is some(outbox) {
    outbox.push_back(call)
    tx.wake_all(notify_for(call.caller))
  }

  @unfinished.remove(id)
}

pub fn Calls.has_finished(self, client: ClientId) -> Bool { not @outboxes.at(client).is_empty() }

pub fn Calls.take_finished(edit self, client: ClientId) -> Call? {
  @outboxes.at_to_edit(client).pop_front()
}

pub fn Calls.is_empty(self) -> Bool { @unfinished.is_empty() and @outboxes.is_empty() }
