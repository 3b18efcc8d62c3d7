// Reads the patterns that performers type. README.md describes the notation.
import scan { Scanner }
import ./fraction
import ./pattern { Beats, Excess, Node, Pattern, Sound }

const max_nesting = 32
const max_sound_size = 32

const word_bytes = ascii_set_where(c => {
  c is 'a'..='z' | 'A'..='Z' | '0'..='9' | '#' | ':' | '.' | '_' | '-'
})

// `column` counts characters from 1. It's 1 if the pattern as a whole is at fault.
pub data Mistake { column: Int, message: Text }

pub fn parse(text: Str) -> Pattern fails Mistake {
  claim if succeeds { result.source.value == text }

  var input = scan.new(text)
  root = parse_layers(edit input, :subdivide, 0)
  if not input.is_at_end() { fail mistake(input, "this bracket was never opened") }

  Pattern(root, text) catch excess { fail Mistake { column: 1, message: describe(excess) } }
}

fn describe(excess: Excess) -> Text {
  match excess {
    :too_many_steps => "a bar can have {pattern.max_steps} steps at most"
    :too_fine => "a bar can be divided into {fraction.max_denominator} parts at most"
  }
}

fn mistake(input: Scanner, message: Str) -> Mistake { mistake_at(input, input.offset(), message) }

fn mistake_at(input: Scanner, offset: Size, message: Str) -> Mistake {
  Mistake { column: scan.position(input.text, offset).column, message }
}

// What a pair of brackets does with the steps between them.
type Grouping = subdivide | alternate

// Reads runs of steps, with commas between them. `depth` is the number of brackets that are open.
// allow(may-not-terminate): each bracket adds one to `depth`, which parse_atom stops at max_nesting.
fn parse_layers(edit input: Scanner, grouping: Grouping, depth: Int) -> Node fails Mistake {
  var layers: List<Node> = [parse_steps(edit input, grouping, depth)]
  while input.eat_token(",") { layers.push(parse_steps(edit input, grouping, depth)) }

  if layers.size == 1 { layers.remove(0) } else { :layers(layers) }
}

fn parse_steps(edit input: Scanner, grouping: Grouping, depth: Int) -> Node fails Mistake {
  var steps: List<Node> = [parse_step(edit input, depth)]
  while input.skip_to_token() is some(next) and next is not ']' | '>' | ',' {
    steps.push(parse_step(edit input, depth))
  }

  if steps.size == 1 { return steps.remove(0) }
  match grouping {
    :subdivide => :sequence(steps)
    :alternate => :alternation(steps)
  }
}

// Reads a sound, a rest or a group, and any operators that follow it.
fn parse_step(edit input: Scanner, depth: Int) -> Node fails Mistake {
  var step = parse_atom(edit input, depth)
  loop {
    if input.eat_token("*") {
      step = :repeat(step, parse_number(edit input, 1, pattern.max_steps))
    } else if input.eat_token("(") {
      step = :spread(step, parse_beats(edit input))
    } else {
      return step
    }
  }
}

// Reads what follows the opening parenthesis of `(beats,slots)` or `(beats,slots,rotation)`.
fn parse_beats(edit input: Scanner) -> Beats fails Mistake {
  count = parse_number(edit input, 0, pattern.max_steps)
  expect_symbol(edit input, ",")
  slots = parse_number(edit input, max(count, 1), pattern.max_steps)
  rotation = if input.eat_token(",") { parse_number(edit input, 0, pattern.max_steps) } else { 0 }
  expect_symbol(edit input, ")")
  Beats { count, slots, rotation }
}

fn parse_atom(edit input: Scanner, depth: Int) -> Node fails Mistake {
  if input.skip_to_token() is some('[' | '<') and depth == max_nesting {
    fail mistake(input, "brackets can be nested {max_nesting} deep at most")
  }

  if input.eat("~") { return :rest }
  if input.eat("[") { return parse_group(edit input, :subdivide, "]", depth + 1) }
  if input.eat("<") { return parse_group(edit input, :alternate, ">", depth + 1) }
  parse_sound(edit input)
}

fn parse_group(edit input: Scanner, grouping: Grouping, closer: Str, depth: Int) -> Node
    fails Mistake {
  group = parse_layers(edit input, grouping, depth)
  expect_symbol(edit input, closer)
  group
}

fn parse_sound(edit input: Scanner) -> Node fails Mistake {
  start = input.offset()
  word = input.eat_while(word_bytes)

  // A lone `_`, `-` or `.` is an operator in similar notations, so it mustn't pass for a sound.
  if not word.bytes.any(byte => byte.is_letter() or byte.is_digit()) {
    fail mistake_at(input, start, "expected a sound, a rest or a group")
  }

  if word.size > max_sound_size {
    fail mistake_at(input, start, "a sound can have {max_sound_size} characters at most")
  }

  sound =
    Sound.of(word) else fail mistake_at(input, start, "a sound can't begin or end with a colon")

  :sound(sound)
}

// This reads a whole word, or `bd*2.5` would pass for `bd*2` and a sound called `.5`.
fn parse_number(edit input: Scanner, low: Int, high: Int) -> Int fails Mistake {
  _ = input.skip_to_token()
  start = input.offset()
  if input.eat_while(word_bytes).parse_digits(10) is some(number) and low <= number <= high {
    return number
  }

  fail mistake_at(input, start, "expected a whole number from {low} to {high}")
}

fn expect_symbol(edit input: Scanner, symbol: Str) fails Mistake {
  if not input.eat_token(symbol) { fail mistake(input, "expected {symbol}") }
}
