// Lemmas about lists of notes, limits and rotated rhythms.
part of pattern

pub proof fn pieces_join(notes: [Note], from: Fraction, cut: Fraction, to: Fraction) {
  require is_in_order(notes), not cut.is_before(from), not to.is_before(cut)

  claim starting_within(notes, from, cut) + starting_within(notes, cut, to)
    == starting_within(notes, from, to)

  last = notes.last() else return
  earlier = notes[..notes.size - 1]
  pieces_join(earlier, from, cut, to)

  // If the last note is in the first piece, then no note is in the second.
  if last.start.is_before(cut) {
    prove every note in earlier { note.start.is_before(cut) }
    filter_none(earlier, note => note.starts_within(cut, to))
  }
}

proof fn covers_all(nodes: [Node], extents: [Extent]) {
  require 0 < nodes.size == extents.size, every i in 0..nodes.size { extents[i].covers(nodes[i]) }

  claim any extent in extents { largest(nodes.map(each => parts_of(each))) <= extent.parts }
  claim any extent in extents { largest(nodes.map(each => steps_of(each))) <= extent.steps }
  claim nodes.sum(each => steps_of(each)) <= extents.sum(each => each.steps)
}

// How many of the first `end` slots have a beat, once the rhythm has been rotated.
spec fn beats_before(has_beat: [Bool], rotation: Int, end: Int) -> Int {
  if end <= 0 or has_beat.size == 0 { return 0 }
  last = if has_beat[(end - 1 + rotation).floor_mod(has_beat.size)] { 1 } else { 0 }
  beats_before(has_beat, rotation, end - 1) + last
}

proof fn rotating_keeps_beats(has_beat: [Bool], rotation: Int) {
  require has_beat.size > 0, rotation >= 0

  claim beats_before(has_beat, rotation, has_beat.size) == euclid.beats_in(has_beat)

  beats_wrap_round(has_beat, rotation, has_beat.size)
}

proof fn beats_wrap_round(has_beat: [Bool], rotation: Int, end: Int) {
  require has_beat.size > 0, rotation >= 0, 0 <= end <= has_beat.size
  decreases end

  spec first = rotation % has_beat.size
  claim beats_before(has_beat, rotation, end)
    == euclid.beats_in((has_beat[first..] + has_beat[..first])[..end])

  if end > 0 { beats_wrap_round(has_beat, rotation, end - 1) }
}
