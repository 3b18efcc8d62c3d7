// A run of one client's finished calls, stored tightly. A rest is accepted however full the server
// is, so a client that isn't reading can be owed an answer for every voice. As Calls those would
// take twice the memory that's kept for its connection.
import ./calls { Call, ClientId }
import ./fraction { Bar }
import ./name { Name }
import ./outcomes { Outcome }

// A change copies the pack that it adds to, which this keeps to about 5 KB.
pub const max_calls = 64

// A call's tag and the name of its voice are next to each other in the pack's `names`. A call for
// several voices only has its place kept, with no names and no outcome.
data Brief {
  tag_at: u16 = 0,
  voice_at: u16 = 0,
  end: u16 = 0,
  outcome: Outcome? = none,
  is_lone_rest: Bool = false,
  bar: u32 = 0,
}

pub type Pack {
  names: Text = "",
  briefs: List<Brief> = [],
  pub readonly calls: ProofOnly<List<Call>> = proof_only([]),
}
  claim @briefs.size == @calls.size
  claim every at, call in @calls {
    if call.outcomes is :one(_, _) {
      @briefs[at].describes(call, @names.bytes)
    } else {
      @briefs[at].outcome is none
    }
  }

spec fn Brief.describes(self, call: Call, names: [u8]) -> Bool {
  @tag_at <= @voice_at <= @end <= names.size
    and names[@tag_at..@voice_at] == call.tag.bytes
    and @bar == call.bar
    and @is_lone_rest == call.is_lone_rest
    and call.outcomes is :one(voice, outcome)
    and names[@voice_at..@end] == voice.bytes
    and @outcome == outcome
}

pub fn Pack.new() -> Pack {
  claim result.calls.is_empty()

  Pack {}
}

// Returns false if the call names several voices, and so has to be stored somewhere else.
pub fn Pack.add(edit self, call: Call) -> Bool {
  proved require @calls.size < max_calls

  claim identical(@calls, old @calls + [call]) and result == (call.outcomes is :one(_, _))

  @calls = proof_only(@calls + [call])
  :one(voice, outcome) = call.outcomes else {
    @briefs.push(Brief {})
    return false
  }

  tag_at = u16(@names.size)
  @names.add(call.tag)
  voice_at = u16(@names.size)
  @names.add(voice)
  @briefs.push(Brief {
    tag_at,
    voice_at,
    end: u16(@names.size),
    outcome,
    is_lone_rest: call.is_lone_rest,
    bar: u32(call.bar),
  })

  true
}

// Returns the call just as it was added, or none if it names several voices.
pub fn Pack.call_at(self, at: Size, caller: ClientId) -> Call? {
  proved require at < @calls.size and @calls[at].caller == caller

  claim (result is none) == (@calls[at].outcomes is :several(_))
  claim if result is some(call) { identical(call, @calls[at]) }

  brief = @briefs[at]
  outcome = try brief.outcome
  Call {
    id: proof_only(@calls[at].id),
    caller,
    tag: Name(@names[brief.tag_at..brief.voice_at]),
    bar: Bar(brief.bar),
    outcomes: :one(Name(@names[brief.voice_at..brief.end]), outcome),
    is_lone_rest: brief.is_lone_rest,
  }
}
