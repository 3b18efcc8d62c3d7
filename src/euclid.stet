// Spreads beats as evenly as possible over equal slots, by Bjorklund's algorithm. Simpler formulas
// are as even, but start some rhythms on a different beat from the one that performers expect.

// Returns whether each slot has a beat.
pub fn rhythm(beats: Int, slots: Int) -> List<Bool> {
  require 0 <= beats <= slots

  // The rhythm is always some copies of `front`, and then some copies of `back`. Each round joins
  // as many backs as it can to a front each, and whichever kind is left over is the new back.
  var front: List<Bool> = [true], fronts = beats
  var back: List<Bool> = [false], backs = slots - beats
  while fronts > 1 and backs > 1 {
    joined = front + back
    pairs = min(fronts, backs)
    if fronts > backs { back = front }
    backs = max(fronts, backs) - pairs
    front = joined
    fronts = pairs
  }

  copies(front, fronts) + copies(back, backs)
}

fn copies(group: [Bool], times: Int) -> List<Bool> {
  var all = List<Bool>()
  for _ in 0..times { all.extend(group) }
  all
}
