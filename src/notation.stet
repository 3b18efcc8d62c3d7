// Reads the patterns that performers type. README.md describes the notation.
import scan { Scanner }
import ./fraction
import ./pattern { Excess, Node, Pattern }

const max_nesting = 32
const max_sound_size = 32

const word_bytes = ascii_set_where(c => {
  c is 'a'..='z' | 'A'..='Z' | '0'..='9' | '#' | ':' | '.' | '_' | '-'
})

// `column` counts characters from 1. It's 1 if the pattern as a whole is at fault.
pub data Mistake { column: Int, message: Text }

pub fn parse(text: Str) -> Pattern fails Mistake {
  var input = scan.new(text)
  root = parse_sequence(edit input, 0)
  if not input.is_at_end() { fail mistake(input, "this bracket was never opened") }

  Pattern(root) catch excess { fail Mistake { column: 1, message: describe(excess) } }
}

fn describe(excess: Excess) -> Text {
  match excess {
    :too_many_steps => "a bar can have {pattern.max_steps} steps at most"
    :too_fine => "a bar can be divided into {fraction.max_denominator} parts at most"
  }
}

fn mistake(input: Scanner, message: Str) -> Mistake { mistake_at(input, input.offset(), message) }

fn mistake_at(input: Scanner, offset: Size, message: Str) -> Mistake {
  Mistake { column: scan.position(input.text, offset).column, message }
}

// Reads one or more steps. `depth` is the number of brackets that are open.
fn parse_sequence(edit input: Scanner, depth: Int) -> Node fails Mistake {
  var steps: List<Node> = [parse_step(edit input, depth)]
  while input.skip_to_token() is some(next) and next is not ']' {
    steps.push(parse_step(edit input, depth))
  }

  if steps.size == 1 { steps.remove(0) } else { :sequence(steps) }
}

fn parse_step(edit input: Scanner, depth: Int) -> Node fails Mistake {
  if input.skip_to_token() is some('[') and depth == max_nesting {
    fail mistake(input, "brackets can be nested {max_nesting} deep at most")
  }

  if input.eat("~") { return :rest }
  if input.eat("[") {
    group = parse_sequence(edit input, depth + 1)
    expect_symbol(edit input, "]")
    return group
  }

  parse_sound(edit input)
}

fn parse_sound(edit input: Scanner) -> Node fails Mistake {
  start = input.offset()
  word = input.eat_while(word_bytes)

  // A lone `_`, `-` or `.` is an operator in similar notations, so it mustn't pass for a sound.
  if not word.bytes.any(byte => byte.is_letter() or byte.is_digit()) {
    fail mistake_at(input, start, "expected a sound, a rest or a group")
  }

  if word.size > max_sound_size {
    fail mistake_at(input, start, "a sound can have {max_sound_size} characters at most")
  }

  :sound(word)
}

fn expect_symbol(edit input: Scanner, symbol: Str) fails Mistake {
  if not input.eat_token(symbol) { fail mistake(input, "expected {symbol}") }
}
