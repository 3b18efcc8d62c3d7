// What has become of a call's edit in each of its voices, in the order that they were named.
import ./name { Name }

pub type Outcome = waiting | playing | replaced | closed | cancelled

pub type Outcomes = one(voice: Name, outcome: Outcome) | several(Several)

// A change copies every call that it settles, and a call can name some 1,600 voices. The copies
// share the names, so that closing or silencing a voice needs little memory on a full server.
pub type Several { voices: Frozen<Set<Name>>, outcomes: List<Outcome> }
  claim @voices.size == @outcomes.size

pub fn Outcomes.new(voices: [Name], outcome: Outcome) -> Outcomes {
  claim every voice: Name {
    result.get(voice) == if voices.has(voice) { outcome } else { none }
  }

  if voices is [only] { return :one(only, outcome) }

  distinct = Set.of(voices)
  :several(Several { outcomes: List.filled(distinct.size, outcome), voices: Frozen.of(distinct) })
}

// This is none if the call doesn't name the voice.
pub spec fn Outcomes.get(self, voice: Name) -> Outcome? {
  match self {
    :one(only, outcome) => if only == voice { outcome } else { none }
    :several(them) => them.outcomes[try them.voices.position(voice)]
  }
}

pub fn Outcomes.set(edit self, voice: Name, outcome: Outcome) {
  proved require @get(voice) is not none

  claim every each: Name {
    @get(each) == if each == voice { outcome } else { (old self).get(each) }
  }

  match edit self {
    :one(_, its) => its = outcome
    :several(them) => {
      at = them.voices.position(voice) else panic("the call names this voice")
      them.outcomes[at] = outcome
    }
  }
}

pub fn Outcomes.has(self, outcome: Outcome) -> Bool {
  claim result == any voice: Name { @get(voice) == outcome }

  prove if self is :one(only, its) { @get(only) == its }
  prove if self is :several(them) and them.outcomes.find(outcome) is some(at) {
    @get(them.voices.key_at(at)) == outcome
  }

  match self {
    :one(_, its) => its == outcome
    :several(them) => them.outcomes.has(outcome)
  }
}

pub fn Outcomes.size(self) -> Size {
  match self {
    :one(_, _) => 1
    :several(them) => them.outcomes.size
  }
}

// Returns each voice with its outcome.
pub fn Outcomes.list(self) -> List<(Name, Outcome)> {
  claim every (voice, outcome) in result { @get(voice) == outcome }
  claim every voice: Name {
    if @get(voice) is some(outcome) { result.has((voice, outcome)) }
  }

  claim every j in 0..result.size {
    every i in 0..j { result[i].0 != result[j].0 }
  }

  match self {
    :one(voice, outcome) => [(voice, outcome)]
    :several(them) =>
      List.filled_by(them.outcomes.size, at => (copy them.voices.key_at(at), them.outcomes[at]))
  }
}
