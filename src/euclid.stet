// Spreads beats as evenly as possible over equal slots, by Bjorklund's algorithm. Simpler formulas
// are as even, but start some rhythms on a different beat from the one that performers expect.

pub spec fn beats_in(slots: [Bool]) -> Int { slots.count(has_beat => has_beat) }

// Returns whether each slot has a beat.
pub fn rhythm(beats: Int, slots: Int) -> List<Bool> {
  require 0 <= beats <= slots

  claim result.size == slots and beats_in(result) == beats

  // The rhythm is always some copies of `front`, and then some copies of `back`. Each round joins
  // as many backs as it can to a front each, and whichever kind is left over is the new back.
  var front: List<Bool> = [true], fronts = beats
  var back: List<Bool> = [false], backs = slots - beats
  while fronts > 1 and backs > 1 {
    invariant fronts >= 0 and backs >= 0 and fronts * front.size + backs * back.size == slots
    invariant fronts * beats_in(front) + backs * beats_in(back) == beats

    joined = front + back
    pairs = min(fronts, backs)
    if fronts > backs { back = front }
    backs = max(fronts, backs) - pairs
    front = joined
    fronts = pairs
  }

  copies(front, fronts) + copies(back, backs)
}

fn copies(group: [Bool], times: Int) -> List<Bool> {
  require times >= 0

  claim result.size == times * group.size and beats_in(result) == times * beats_in(group)

  var all = List<Bool>()
  for done in 0..times {
    invariant all.size == done * group.size and beats_in(all) == done * beats_in(group)

    all.extend(group)
  }

  all
}
