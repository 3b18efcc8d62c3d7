fn drawn(beats: Int, slots: Int) -> Text {
  rhythm(beats, slots).map(has_beat => if has_beat { "x" } else { "." }).join("")
}

test "the traditional rhythms come out as they're usually written" {
  expect drawn(2, 5) == "x.x.."
  expect drawn(3, 8) == "x..x..x."           // tresillo
  expect drawn(5, 8) == "x.xx.xx."           // cinquillo
  expect drawn(4, 9) == "x.x.x.x.."          // aksak
  expect drawn(7, 12) == "x.xx.x.xx.x."      // a West African bell
  expect drawn(5, 16) == "x..x..x..x..x..."  // bossa nova
  expect drawn(13, 24) == "x.xx.x.x.x.x.xx.x.x.x.x."
}

// In an even rhythm, every run of slots has its fair share of the beats, to within less than one.
test "every rhythm of up to 64 slots starts on a beat, and is as even as it can be" {
  for slots in 1..=64 {
    for beats in 0..=slots {
      played = rhythm(beats, slots)
      expect played.size == slots and played.count(has_beat => has_beat) == beats
      expect played[0] == (beats > 0)
      for start in 0..slots {
        var seen = 0
        for length in 1..=slots {
          if played[(start + length - 1) % slots] { seen += 1 }
          expect (seen * slots - length * beats).abs() < slots
        }
      }
    }
  }
}
