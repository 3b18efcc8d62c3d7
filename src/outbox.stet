// One client's finished calls, which wait here in order until its own task can send them.
import shared_state { Queue, Visitor }
import ./calls { Call }

pub type Outbox {
  queue: Queue<Call> = Queue(),

  // Every call that has been added, including those that have since been taken.
  pub readonly added: ProofOnly<List<Call>> = proof_only([]),
}
  claim @queue.size() <= @added.size
  claim every at in @added.size - @queue.size()..@added.size {
    identical(@queue.get(at - (@added.size - @queue.size())), @added[at])
  }

// How many of the calls have been taken.
pub spec fn Outbox.taken(self) -> Int { @added.size - @queue.size() }

pub fn Outbox.new() -> Outbox {
  claim result.added.is_empty() and result.taken() == 0

  Outbox {}
}

pub fn Outbox.visit(edit self, edit visitor: Visitor) {
  claim identical(@added, old @added) and @taken() == (old self).taken()

  @queue.visit(edit visitor)
}

pub fn Outbox.is_empty(self) -> Bool {
  claim result == (@taken() == @added.size)

  @queue.is_empty()
}

pub fn Outbox.add(edit self, call: Call) {
  // This is true of any Queue, but its claims don't say so.
  require @queue.get(@queue.size()) is none

  claim identical(@added, old @added + [call]) and @taken() == (old self).taken()

  @queue.push_back(call)
  @added = proof_only(@added + [call])
}

// Each call is taken once, in the order that they were added.
pub fn Outbox.take_next(edit self) -> Call? {
  claim identical(result, @added.get((old self).taken())) and identical(@added, old @added)
  claim @taken() == (old self).taken() + if result is none { 0 } else { 1 }

  if @queue.is_empty() { none } else { @queue.pop_front() }
}
