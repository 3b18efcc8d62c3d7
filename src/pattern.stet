// What a pattern means: the notes that it has in each bar.
import ./euclid
import ./footprint
import ./fraction { Bar, Denominator, Fraction }

part proofs/pattern

// The most notes, rests and groups that a bar can have. This bounds the work of playing one.
pub const max_steps = 10_000

pub type Count = Int where 1 <= it <= max_steps

// A colon joins the parts of a sound, as in `bd:3`, so one at either end is a slip.
pub type Sound = Text where not it.starts_with(":") and not it.ends_with(":")

pub type Nodes = List<Node> where it.size > 0

pub type Node =
  | rest
  | sound(Sound)
  | sequence(Nodes)     // The nodes share the slot equally.
  | alternation(Nodes)  // The nodes take turns, one each time that the slot is played.
  | layers(Nodes)       // The nodes all play at once.
  | repeat(Node, times: Count)
  | spread(Node, Beats)  // The node is played on each of the beats.

// Beats that are spread evenly over some slots, and then moved earlier by `rotation` slots.
pub data Beats { count: Int, slots: Count, rotation: Int }
  where 0 <= count <= slots and 0 <= rotation <= max_steps

// A tree that's known to be within the limits, in every bar, and the text that it was read from.
// The text is shared by itself, so that a client who is slow to read it doesn't keep the tree
// alive.
pub type Pattern {
  root: Node,
  pub readonly source: Frozen<Text>,
  pub readonly memory: Int,  // About how many bytes it takes. It's 0 for silence, which is shared.
}
  claim parts_of(@root) <= fraction.max_denominator and steps_of(@root) <= max_steps
  claim if @is_silence() { @memory == 0 }

pub data Note { start: Fraction, length: Fraction, sound: Text }

pub type Excess = too_many_steps | too_fine

pub fn Pattern.new(take root: Node, source: Str) -> Pattern fails Excess {
  _ = measure(root)
  var pattern = Pattern { root, source: Frozen.of(copy source), memory: 0 }
  if not pattern.is_silence() {
    pattern.memory = footprint.of_pattern(footprint_of(pattern.root), source)
  }

  pattern
}

const bare_rest = "~"

pub fn silence() -> Pattern {
  claim result.is_silence()

  Pattern(:rest, bare_rest) catch _ { panic("a rest is within the limits") }
}

// Returns whether this is a bare `~`. `[~]` has the same tree, but it has its own text to keep.
pub fn Pattern.is_silence(self) -> Bool { @root is :rest and @source.value == bare_rest }

// Returns the same pattern, which takes no memory of its own if it's silence.
pub fn sharing_silence(pattern: Frozen<Pattern>, shared: Frozen<Pattern>) -> Frozen<Pattern> {
  proved require shared.is_silence()

  claim result == pattern

  if pattern.is_silence() { shared } else { pattern }
}

fn footprint_of(node: Node) -> Int {
  footprint.per_node + match node {
    :rest => 0
    :sound(sound) => footprint.of_sound(sound)
    :sequence(nodes) | :alternation(nodes) | :layers(nodes) => nodes.sum(each => footprint_of(each))
    :repeat(inner, _) | :spread(inner, _) => footprint_of(inner)
  }
}

// ## Limits

// The most parts that a node divides its slot into.
spec fn parts_of(node: Node) -> Int {
  claim result >= 1

  match node {
    :rest | :sound(_) => 1
    :sequence(nodes) => nodes.size * largest(nodes.map(each => parts_of(each)))
    :alternation(nodes) | :layers(nodes) => largest(nodes.map(each => parts_of(each)))
    :repeat(repeated, times) => times * parts_of(repeated)
    :spread(played, beats) => beats.slots * parts_of(played)
  }
}

// The most notes, rests and groups that one playing of a node has.
spec fn steps_of(node: Node) -> Int {
  claim result >= 1

  1 + match node {
    :rest | :sound(_) => 0
    :sequence(nodes) | :layers(nodes) => nodes.sum(each => steps_of(each))
    :alternation(nodes) => largest(nodes.map(each => steps_of(each)))
    :repeat(repeated, times) => times * steps_of(repeated)
    :spread(played, beats) => beats.count * steps_of(played) + beats.slots - beats.count
  }
}

spec fn largest(counts: [Int]) -> Int {
  claim result >= 1 and every count in counts { count <= result }
  claim result == 1 or any count in counts { count == result }

  last = counts.last() else return 1
  max(largest(counts[..counts.size - 1]), last)
}

// Upper bounds on a node's steps, and on the number of parts that it divides its slot into.
data Extent { steps: Int, parts: Denominator }

spec fn Extent.covers(self, node: Node) -> Bool {
  parts_of(node) <= @parts and steps_of(node) <= @steps
}

fn measure(node: Node) -> Extent fails Excess {
  claim if succeeds { result.covers(node) and result.steps <= max_steps }

  (inner_steps, parts) = match node {
    :rest | :sound(_) => (0, 1)
    :sequence(nodes) => {
      inner = measure_each(nodes)
      proof covers_all(nodes, inner)
      (inner.sum(each => each.steps), nodes.size * finest(inner))
    }
    :alternation(nodes) => {
      inner = measure_each(nodes)
      proof covers_all(nodes, inner)
      (longest(inner), finest(inner))
    }
    :layers(nodes) => {
      inner = measure_each(nodes)
      (inner.sum(each => each.steps), finest(inner))
    }
    :repeat(repeated, times) => {
      inner = measure(repeated)
      (times * inner.steps, times * inner.parts)
    }
    :spread(played, beats) => {
      inner = measure(played)
      rests = beats.slots - beats.count
      (beats.count * inner.steps + rests, beats.slots * inner.parts)
    }
  }

  if inner_steps >= max_steps { fail Excess.too_many_steps }
  Extent { steps: inner_steps + 1, parts: Denominator.of(parts) else fail Excess.too_fine }
}

fn measure_each(nodes: [Node]) -> List<Extent> fails Excess {
  claim if succeeds {
    result.size == nodes.size and every i in 0..nodes.size { result[i].covers(nodes[i]) }
  }

  var extents = List<Extent>()
  for node in nodes { extents.push(measure(node)) }

  extents
}

fn longest(extents: [Extent]) -> Int {
  claim every extent in extents { extent.steps <= result }

  extents.map(extent => extent.steps).max() else 0
}

fn finest(extents: [Extent]) -> Int {
  claim result >= 1 and every extent in extents { extent.parts <= result }

  extents.map(extent => extent.parts).max() else 1
}

// ## Playing

// One of the equal parts of a bar. `index` counts such parts from the start of time.
data Slot { index: Int, per_bar: Int }

spec fn Slot.bar(self) -> Int {
  if @per_bar > 0 { @index / @per_bar } else { 0 }
}

// The slot is before the end of time, and can be divided into this many parts.
spec fn Slot.is_playable(self, parts: Int) -> Bool {
  @per_bar >= 1
    and @per_bar * parts <= fraction.max_denominator
    and 0 <= @index < fraction.max_bar * @per_bar
}

fn Slot.part(self, position: Int, parts: Int) -> Slot {
  proved require @is_playable(parts) and 0 <= position < parts

  claim result.is_playable(1) and result.bar() == @bar()
  claim result.per_bar == @per_bar * parts and result.index == @index * parts + position

  Slot { index: @index * parts + position, per_bar: @per_bar * parts }
}

fn Slot.note(self, sound: Str) -> Note {
  proved require @is_playable(1)

  claim never panics
  claim result.is_inside(@bar())

  Note {
    start: fraction.of(@index, @per_bar) else panic("a Pattern is never too fine"),
    length: fraction.of(1, @per_bar) else panic("a Pattern is never too fine"),
    sound,
  }
}

// `turn` is how many times the node would have been played before, had the pattern been playing
// since bar 0. It comes from the bar's number alone, so no bar depends on how earlier ones were
// sent.
fn play(node: Node, slot: Slot, turn: Int, edit notes: List<Note>) {
  proved require slot.is_playable(parts_of(node)) and 0 <= turn <= slot.index

  claim never panics except ["deep recursion"]
  claim if are_inside(old notes, slot.bar()) { are_inside(notes, slot.bar()) }
  claim notes.size <= (old notes).size + steps_of(node)

  match node {
    :rest => {}
    :sound(sound) => notes.push(slot.note(sound))
    :sequence(nodes) => for i, each in nodes {
      invariant notes.size <= (old notes).size + nodes[..i].sum(done => steps_of(done))

      play(each, slot.part(i, nodes.size), turn, edit notes)
    }
    :alternation(nodes) => play(nodes[turn % nodes.size], slot, turn / nodes.size, edit notes)
    :layers(nodes) => for i, each in nodes {
      invariant notes.size <= (old notes).size + nodes[..i].sum(done => steps_of(done))

      play(each, slot, turn, edit notes)
    }
    :repeat(repeated, times) => for i in 0..times {
      invariant notes.size <= (old notes).size + i * steps_of(repeated)

      play(repeated, slot.part(i, times), turn * times + i, edit notes)
    }
    :spread(played, beats) => {
      has_beat = euclid.rhythm(beats.count, beats.slots)
      proof rotating_keeps_beats(has_beat, beats.rotation)
      for i in 0..beats.slots {
        invariant notes.size
          <= (old notes).size + beats_before(has_beat, beats.rotation, i) * steps_of(played)

        if has_beat[(i + beats.rotation) % beats.slots] {
          play(played, slot.part(i, beats.slots), turn, edit notes)
        }
      }
    }
  }
}

pub fn Note.starts_within(self, from: Fraction, to: Fraction) -> Bool {
  claim result
    == (from.numerator * @start.denominator <= @start.numerator * from.denominator
      and @start.numerator * to.denominator < to.numerator * @start.denominator)

  not @start.is_before(from) and @start.is_before(to)
}

// The note starts in this bar, has some length, and is over by the end of the bar.
pub spec fn Note.is_inside(self, bar: Int) -> Bool {
  bar * @start.denominator <= @start.numerator < (bar + 1) * @start.denominator
    and @length.numerator > 0
    and @start.numerator * @length.denominator + @length.numerator * @start.denominator
      <= (bar + 1) * @start.denominator * @length.denominator
}

pub spec fn are_inside(notes: [Note], bar: Int) -> Bool {
  every note in notes { note.is_inside(bar) }
}

pub spec fn is_in_order(notes: [Note]) -> Bool {
  every j in 0..notes.size {
    every i in 0..j { not notes[j].start.is_before(notes[i].start) }
  }
}

pub spec fn starting_within(notes: [Note], from: Fraction, to: Fraction) -> [Note] {
  notes.filter(note => note.starts_within(from, to))
}

// Returns a bar's notes, in the order that they start. Those that start together are in the order
// that they were written.
pub fn Pattern.notes_in(self, bar: Bar) -> List<Note> {
  require bar < fraction.max_bar

  // **Playable.** An accepted pattern can be played in every bar, given enough stack.
  claim never panics except ["deep recursion"]
  claim terminates
  claim is_in_order(result) and are_inside(result, bar)
  claim result.size <= max_steps

  var notes = List<Note>()
  play(@root, Slot { index: bar, per_bar: 1 }, bar, edit notes)
  notes.sort_with((a, b) => a.start.is_before(b.start))
  notes
}

// Returns the notes of `from`'s bar that start at or after `from`, and before `to`. A note is never
// cut: it belongs, at its full length, to the stretch that it starts in.
pub fn Pattern.notes_between(self, from: Fraction, to: Fraction) -> List<Note> {
  require from.floor() < fraction.max_bar

  claim never panics except ["deep recursion"]
  claim terminates
  claim result == starting_within(@notes_in(from.floor()), from, to)

  @notes_in(from.floor()).filter(note => note.starts_within(from, to))
}

// **Nothing is dropped.** Asking for a whole bar gives every note that the pattern has in it.
pub proof fn whole_bar_has_every_note(pattern: Pattern, bar: Bar) {
  require bar < fraction.max_bar

  claim pattern.notes_between(fraction.bars(bar), fraction.bars(bar + 1)) == pattern.notes_in(bar)
}

// **Splitting.** Asking for a stretch of a bar in two pieces gives the same notes, in the same
// order, as asking for it at once.
pub proof fn splitting_changes_nothing(
  pattern: Pattern,
  from: Fraction,
  cut: Fraction,
  to: Fraction,
) {
  require from.floor() == cut.floor() < fraction.max_bar
  require not cut.is_before(from), not to.is_before(cut)

  claim pattern.notes_between(from, cut) + pattern.notes_between(cut, to)
    == pattern.notes_between(from, to)

  pieces_join(pattern.notes_in(from.floor()), from, cut, to)
}
