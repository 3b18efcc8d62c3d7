import ./fraction { Bar }
import ./name { Name }
import ./outcomes { Outcome, Outcomes }
import ./protocol { finished_line }

const caller = 7

fn call_for(tag: Name, bar: Bar, voices: [Name], outcome: Outcome) -> Call {
  Call {
    id: proof_only(0),
    caller,
    tag,
    bar,
    outcomes: Outcomes(voices, outcome),
    is_lone_rest: false,
  }
}

fn Outbox.take_line(edit self) -> Text? { finished_line(try @take_next(caller)) }

// Every fifth call names two voices. Names are of every size, and bars are up to the last.
fn numbered_call(number: Int) -> Call {
  name = Name("{number % 10}".repeat(1 + number % 32))
  voices: List<Name> = if number % 5 == 0 { ["drums", name] } else { [name] }
  call_for(Name("{number}"), fraction.max_bar - number, voices, Outcome.all[1 + number % 4])
}

test "calls come out as they went in, however many wait and wherever a pack ends" {
  run = each(1, 63, 64, 65, 200)
  var outbox = Outbox()
  for round in 0..3 {
    numbers = List.filled_by(run, i => round * run + i)
    for number in numbers { outbox.add(numbered_call(number)) }
    for number in numbers {
      expect outbox.take_line() == finished_line(numbered_call(number))
    }

    expect outbox.is_empty() and outbox.take_next(caller) is none
    expect outbox.packs.size() <= 1 and outbox.wide_calls.is_empty()
  }
}

test "a pack has room for calls with the longest names" {
  call = call_for(Name("t".repeat(32)), fraction.max_bar, [Name("v".repeat(32))], :replaced)
  var outbox = Outbox()
  for _ in 0..2 * max_calls { outbox.add(call) }
  for _ in 0..2 * max_calls { expect outbox.take_line() == finished_line(call) }
}
