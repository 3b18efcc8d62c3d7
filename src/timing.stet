// Which bar an edit is for. The earliest that it can have is the first that none of its voices has
// begun.
import ./fraction { Bar }
import ./refusal { Refusal }
import ./voice { Kind }

// How far past the earliest bar a cue can be.
const max_bars_to_cue_ahead = 256

// The length of a phrase, in bars.
pub type Phrase = Int where 1 <= it <= 256

pub type Timing =
  | earliest        // SET
  | at(Bar)         // CUE 16
  | phrase(Phrase)  // CUE %8

pub fn Timing.kind(self) -> Kind {
  if self is :earliest { :set } else { :cue }
}

// The bar is the one that was asked for, and an edit may have it.
pub spec fn Timing.picks(self, earliest: Int, bar: Int) -> Bool {
  earliest <= bar <= 1_000_000_000 and match self {
    :earliest => bar == earliest
    :at(asked) => bar == asked and bar <= earliest + 256
    :phrase(length) => bar % length == 0 and bar - length < earliest
  }
}

pub fn Timing.bar_from(self, earliest: Bar) -> Bar fails Refusal {
  claim if succeeds { @picks(earliest, result) }
  claim every bar: Int {
    if @picks(earliest, bar) { succeeds and result == bar }
  }

  // Only a bar that has begun is called late, and the refusal has the first that hasn't.
  claim if self is :at(bar) and bar < earliest {
    fails Refusal(refusal) and refusal == :late(earliest)
  } else {
    not (fails Refusal(refusal) and refusal is :late(_))
  }

  match self {
    :earliest => earliest
    :at(bar) if bar < earliest => fail Refusal.late(earliest)
    :at(bar) if bar > earliest + max_bars_to_cue_ahead =>
      fail Refusal.cue_too_far_ahead(earliest + max_bars_to_cue_ahead)
    :at(bar) => bar
    :phrase(length) => Bar.of(earliest.round_up(length)) else fail Refusal.phrase_out_of_range
  }
}
