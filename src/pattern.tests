// Generated patterns are written out as text, and their notes are compared with a plain model's.
import ./notation

type Times = Int where 1 <= it <= 5
type Rotation = Int where 0 <= it <= 9

table Drum {
  bd
  sn
  hh
  cp
}

table Rhythm  | beats: Int | drawn: Str {
  nothing     | 0          | ".."
  two_in_five | 2          | "x.x.."
  tresillo    | 3          | "x..x..x."
  cinquillo   | 5          | "x.xx.xx."
}

// A group's first member is apart from the others, so that there's always one.
type Shape =
  | rest
  | sound(Drum)
  | sequence(Shape, List<Shape>)
  | alternation(Shape, List<Shape>)
  | layers(Shape, List<Shape>)
  | repeat(Shape, Times)
  | spread(Shape, Rhythm, Rotation)

fn members(first: Shape, others: [Shape]) -> List<Shape> { List.filled(1, first) + others }

fn written(shape: Shape) -> Text {
  match shape {
    :rest => "~"
    :sound(sound) => sound.name
    :sequence(first, others) => "[{members(first, others).map(written).join(" ")}]"
    :alternation(first, others) => "<{members(first, others).map(written).join(" ")}>"
    :layers(first, others) => "[{members(first, others).map(written).join(", ")}]"
    :repeat(inner, times) => "{written(inner)}*{times}"
    :spread(inner, rhythm, rotation) =>
      "{written(inner)}({rhythm.beats},{rhythm.drawn.size},{rotation})"
  }
}

// A sound that takes up part number `part` of `parts` equal ones.
data Hit { part: Int, parts: Int, sound: Text }

// Plays whole bars one after another, in the time of one.
fn squeezed(bars: [List<Hit>]) -> List<Hit> {
  var hits = List<Hit>()
  for i, bar in bars {
    for hit in bar {
      hits.push(Hit { ..hit, part: i * hit.parts + hit.part, parts: bars.size * hit.parts })
    }
  }

  hits
}

// The model builds a bar from the inside out, where the real code divides it from the outside in.
fn model(shape: Shape, bar: Int) -> List<Hit> {
  match shape {
    :rest => []
    :sound(sound) => [Hit { part: 0, parts: 1, sound: sound.name }]
    :sequence(first, others) => squeezed(members(first, others).map(inner => model(inner, bar)))
    :alternation(first, others) => {
      all = members(first, others)
      model(all[bar % all.size], bar / all.size)
    }
    :layers(first, others) => members(first, others).flat_map(inner => model(inner, bar))
    :repeat(inner, times) => squeezed(List.filled_by(times, i => model(inner, bar * times + i)))
    :spread(inner, rhythm, rotation) => {
      slots = rhythm.drawn.repeat(9)[rotation..rotation + rhythm.drawn.size].char_list()
      squeezed(slots.map(slot => if slot == 'x' { model(inner, bar) } else { [] }))
    }
  }
}

// Returns none for a shape that's over one of the limits, which the server refuses too.
fn pattern_of(shape: Shape) -> Pattern? {
  notation.parse(written(shape)) catch mistake {
    expect mistake.message.ends_with("at most")
    return none
  }
}

type PlayableBar = Int where 0 <= it < fraction.max_bar

test "every bar has the model's notes, in the model's order" (shape: Shape, bar: PlayableBar) {
  parsed = pattern_of(shape) else return
  notes = parsed.notes_in(bar)

  // Different fractions of this size are over 2^-64 apart, so the key keeps their order.
  hits = model(shape, bar).sorted_by(hit => (i128(hit.part) << 64) / hit.parts)
  expect notes.size == hits.size
  for i, hit in hits {
    Note { start, length, sound } = notes[i]
    expect sound == hit.sound
    expect length.numerator == 1 and length.denominator == hit.parts
    expect i128(start.numerator) * hit.parts == i128(bar * hit.parts + hit.part) * start.denominator
    expect start.numerator.gcd(start.denominator) == 1
  }
}

// Cuts in 120ths often fall exactly on a note's start.
type Cut = Int where 0 < it < 120

test "a bar has the same notes wherever it's cut" (
  shape: Shape,
  bar: PlayableBar,
  cuts: List<Cut>,
) {
  parsed = pattern_of(shape) else return
  var notes = List<Note>(), from = fraction.bars(bar)
  for cut in cuts.map(each => Int(each)).sorted() + [120] {
    to = fraction.of(bar * 120 + cut, 120) else panic("120ths fit")
    notes.append(parsed.notes_between(from, to))
    from = to
  }

  expect notes == parsed.notes_in(bar)
}
