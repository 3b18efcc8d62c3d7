// One client's finished calls, which wait here in order until its own task can send them.
import shared_state { Table, Visitor }
import ./calls { Call, ClientId }
import ./pack { Pack, max_calls }

// The calls are numbered from 0, and each pack has the next `max_calls` of them.
pub type Outbox {
  packs: Table<Int, Pack> = Table(),
  wide_calls: Table<Int, Call> = Table(),  // These name several voices, so no pack can hold them.
  next_to_add: Size = 0,
  next_to_take: Size = 0,
  pub readonly memory: Int = 0,  // The total of `Call.memory` for the calls that are here.

  // Every call that has been added, including those that have since been taken.
  pub readonly added: ProofOnly<List<Call>> = proof_only([]),
}
  claim @next_to_take <= @next_to_add and @next_to_add == @added.size
  claim every number: Int {
    if @packs.get(number) is some(pack) {
      0 <= number * max_calls < @added.size
        and pack.calls.size == min(@added.size - number * max_calls, max_calls)
        and every at, call in pack.calls { identical(call, @added[number * max_calls + at]) }
    } else {
      number < @next_to_take / max_calls or number * max_calls >= @added.size
    }
  }

  claim every at in @next_to_take..@added.size {
    if @added[at].outcomes is :several(_) { identical(@wide_calls.get(at), @added[at]) }
  }

// How many of the calls have been taken.
pub spec fn Outbox.taken(self) -> Int { @next_to_take }

pub fn Outbox.new() -> Outbox {
  claim result.added.is_empty() and result.taken() == 0

  Outbox {}
}

pub fn Outbox.visit(edit self, edit visitor: Visitor) {
  claim identical(@added, old @added) and @taken() == (old self).taken()

  @packs.visit(edit visitor)
  @wide_calls.visit(edit visitor)
}

pub fn Outbox.size(self) -> Int { @next_to_add - @next_to_take }

pub fn Outbox.is_empty(self) -> Bool {
  claim result == (@taken() == @added.size)

  @next_to_take == @next_to_add
}

pub fn Outbox.add(edit self, call: Call) {
  claim identical(@added, old @added + [call]) and @taken() == (old self).taken()

  is_packed = @packs.get_or_insert(@next_to_add / max_calls, Pack()).add(call)
  if not is_packed { @wide_calls.put(@next_to_add, call) }
  @next_to_add += 1
  @memory += call.memory()
  @added = proof_only(@added + [call])
}

// Each call is taken once, in the order that they were added.
pub fn Outbox.take_next(edit self, caller: ClientId) -> Call? {
  proved require every call in @added { call.caller == caller }

  claim (result is none) == ((old self).taken() == @added.size) and identical(@added, old @added)
  claim if result is some(call) { identical(call, @added[(old self).taken()]) }
  claim @taken() == (old self).taken() + if result is none { 0 } else { 1 }

  if @is_empty() { return none }

  next = @next_to_take
  call =
    @packs.at(next / max_calls).call_at(next % max_calls, caller) else copy @wide_calls.at(next)
  @wide_calls.remove(next)
  @next_to_take += 1
  @memory -= call.memory()
  if @next_to_take % max_calls == 0 { @packs.remove(next / max_calls) }
  call
}
