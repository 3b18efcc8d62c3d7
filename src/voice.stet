// One voice's stream: how much musical time its player has granted, and how much has been sent.
import ./fraction { Bar, Fraction }
import ./refusal { Refusal }

pub type Voice {
  pub readonly sent: Fraction,     // Every note that starts before this has been sent.
  pub readonly granted: Fraction,  // The player's credit runs out here.
}

// A stretch of time to send, from `from` up to but not including `to`. It's within one bar.
pub data Stretch { from: Fraction, to: Fraction }

pub fn Voice.new(first_bar: Bar) -> Voice {
  Voice { sent: fraction.bars(first_bar), granted: fraction.bars(first_bar) }
}

// Returns the first bar of which nothing has been sent.
pub fn Voice.next_bar(self) -> Bar { @sent.ceiling() }

pub fn Voice.grant(edit self, credit: Fraction) {
  @granted = @granted.plus(credit) else fail Refusal.time_out_of_range
}

// Spends credit, as far as the next bar line. Returns none if there's no credit left.
pub fn Voice.advance(edit self) -> Stretch? {
  if not @sent.is_before(@granted) { return none }

  from = @sent
  bar_line = fraction.bars(from.floor() + 1)
  @sent = if @granted.is_before(bar_line) { @granted } else { bar_line }
  Stretch { from, to: @sent }
}
