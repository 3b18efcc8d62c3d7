// What a pattern means: the notes that it has in each bar.
import ./euclid
import ./fraction { Bar, Denominator, Fraction }

// The most notes, rests and groups that a bar can have. This bounds the work of playing one.
pub const max_steps = 10_000

pub type Count = Int where 1 <= it <= max_steps

pub type Nodes = List<Node> where it.size > 0

pub type Node =
  | rest
  | sound(Text)
  | sequence(Nodes)     // The nodes share the slot equally.
  | alternation(Nodes)  // The nodes take turns, one each time that the slot is played.
  | layers(Nodes)       // The nodes all play at once.
  | repeat(Node, times: Count)
  | spread(Node, Beats)  // The node is played on each of the beats.

// Beats that are spread evenly over some slots, and then moved earlier by `rotation` slots.
pub data Beats { count: Int, slots: Count, rotation: Int }
  where 0 <= count <= slots and 0 <= rotation <= max_steps

// A tree that's known to be within the limits, in every bar.
pub type Pattern { root: Node }

pub data Note { start: Fraction, length: Fraction, sound: Text }

pub type Excess = too_many_steps | too_fine

pub fn Pattern.new(take root: Node) -> Pattern fails Excess {
  _ = measure(root)
  Pattern { root }
}

pub fn silence() -> Pattern { Pattern { root: :rest } }

// ## Limits

// Upper bounds on a node's steps, and on the number of parts that it divides its slot into.
data Extent { steps: Int, parts: Denominator }

fn measure(node: Node) -> Extent fails Excess {
  (inner_steps, parts) = match node {
    :rest | :sound(_) => (0, 1)
    :sequence(nodes) => {
      inner = nodes.map(each => measure(each))
      (inner.sum(each => each.steps), nodes.size * finest(inner))
    }
    :alternation(nodes) => {
      inner = nodes.map(each => measure(each))
      (inner.map(each => each.steps).max() else 0, finest(inner))
    }
    :layers(nodes) => {
      inner = nodes.map(each => measure(each))
      (inner.sum(each => each.steps), finest(inner))
    }
    :repeat(repeated, times) => {
      inner = measure(repeated)
      (times * inner.steps, times * inner.parts)
    }
    :spread(played, beats) => {
      inner = measure(played)
      rests = beats.slots - beats.count
      (beats.count * inner.steps + rests, beats.slots * inner.parts)
    }
  }

  if inner_steps >= max_steps { fail Excess.too_many_steps }
  Extent { steps: inner_steps + 1, parts: Denominator.of(parts) else fail Excess.too_fine }
}

fn finest(extents: [Extent]) -> Int { extents.map(extent => extent.parts).max() else 1 }

// ## Playing

// One of the equal parts of a bar. `index` counts such parts from the start of time.
data Slot { index: Int, per_bar: Int }

fn Slot.part(self, position: Int, parts: Int) -> Slot {
  Slot { index: @index * parts + position, per_bar: @per_bar * parts }
}

fn Slot.note(self, sound: Str) -> Note {
  Note {
    start: fraction.of(@index, @per_bar) else panic("a Pattern is never too fine"),
    length: fraction.of(1, @per_bar) else panic("a Pattern is never too fine"),
    sound,
  }
}

// `turn` is how many times the node would have been played before, had the pattern been playing
// since bar 0. It comes from the bar's number alone, so no bar depends on how earlier ones were
// sent.
fn play(node: Node, slot: Slot, turn: Int, edit notes: List<Note>) {
  match node {
    :rest => {}
    :sound(sound) => notes.push(slot.note(sound))
    :sequence(nodes) => for i, each in nodes {
      play(each, slot.part(i, nodes.size), turn, edit notes)
    }
    :alternation(nodes) => play(nodes[turn % nodes.size], slot, turn / nodes.size, edit notes)
    :layers(nodes) => for each in nodes { play(each, slot, turn, edit notes) }
    :repeat(repeated, times) => for i in 0..times {
      play(repeated, slot.part(i, times), turn * times + i, edit notes)
    }
    :spread(played, beats) => {
      has_beat = euclid.rhythm(beats.count, beats.slots)
      for i in 0..beats.slots {
        if has_beat[(i + beats.rotation) % beats.slots] {
          play(played, slot.part(i, beats.slots), turn, edit notes)
        }
      }
    }
  }
}

pub fn Note.starts_within(self, from: Fraction, to: Fraction) -> Bool {
  not @start.is_before(from) and @start.is_before(to)
}

pub spec fn is_in_order(notes: [Note]) -> Bool {
  every j in 0..notes.size {
    every i in 0..j { not notes[j].start.is_before(notes[i].start) }
  }
}

pub spec fn starting_within(notes: [Note], from: Fraction, to: Fraction) -> [Note] {
  notes.filter(note => note.starts_within(from, to))
}

// Returns a bar's notes, in the order that they start. Those that start together are in the order
// that they were written.
pub fn Pattern.notes_in(self, bar: Bar) -> List<Note> {
  require bar < fraction.max_bar

  claim is_in_order(result)

  var notes = List<Note>()
  play(@root, Slot { index: bar, per_bar: 1 }, bar, edit notes)
  notes.sort_with((a, b) => a.start.is_before(b.start))
  notes
}

// Returns the notes of `from`'s bar that start at or after `from`, and before `to`. A note is never
// cut: it belongs, at its full length, to the stretch that it starts in.
pub fn Pattern.notes_between(self, from: Fraction, to: Fraction) -> List<Note> {
  claim result == starting_within(@notes_in(from.floor()), from, to)

  @notes_in(from.floor()).filter(note => note.starts_within(from, to))
}

// **Splitting.** Asking for a stretch of a bar in two pieces gives the same notes, in the same
// order, as asking for it at once.
pub proof fn splitting_changes_nothing(
  pattern: Pattern,
  from: Fraction,
  cut: Fraction,
  to: Fraction,
) {
  require from.floor() == cut.floor() < fraction.max_bar
  require not cut.is_before(from), not to.is_before(cut)

  claim pattern.notes_between(from, cut) + pattern.notes_between(cut, to)
    == pattern.notes_between(from, to)

  pieces_join(pattern.notes_in(from.floor()), from, cut, to)
}

proof fn pieces_join(notes: [Note], from: Fraction, cut: Fraction, to: Fraction) {
  require is_in_order(notes), not cut.is_before(from), not to.is_before(cut)

  claim starting_within(notes, from, cut) + starting_within(notes, cut, to)
    == starting_within(notes, from, to)

  last = notes.last() else return
  earlier = notes[..notes.size - 1]
  pieces_join(earlier, from, cut, to)

  // If the last note is in the first piece, then no note is in the second.
  if last.start.is_before(cut) {
    prove every note in earlier { note.start.is_before(cut) }
    filter_none(earlier, note => note.starts_within(cut, to))
  }
}
