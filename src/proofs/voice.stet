// Why a voice's stretches add up to its score, and which bars a new edit has.
part of voice

spec fn History.after(self, stretch: Stretch) -> History {
  begins_bar = stretch.from.floor() == stretch.from.ceiling()
  History {
    first_bar: @first_bar,
    patterns: if begins_bar { @patterns + [stretch.pattern] } else { @patterns },
    notes: @notes + stretch.notes(),
  }
}

proof fn stretch_follows_score(history: History, stretch: Stretch) {
  require history.notes == starting_before(score(history.first_bar, history.patterns), stretch.from)
  require history.first_bar + history.patterns.size == stretch.from.ceiling()
  require if stretch.from.floor() < stretch.from.ceiling() {
    history.patterns.last() == stretch.pattern
  }

  spec next = history.after(stretch)
  claim next.notes == starting_before(score(next.first_bar, next.patterns), stretch.to)

  spec bar = stretch.from.floor()
  spec earlier_patterns = next.patterns[..next.patterns.size - 1]
  spec earlier = score(next.first_bar, earlier_patterns)
  spec current = stretch.pattern.notes_in(bar)
  prove score(next.first_bar, next.patterns) == earlier + current

  // The earlier bars are wholly before both ends of the stretch.
  score_ends_by(next.first_bar, earlier_patterns, stretch.from)
  all_before(earlier, current, stretch.from)
  all_before(earlier, current, stretch.to)
  prove history.notes == earlier + starting_before(current, stretch.from) by {
    if bar == stretch.from.ceiling() {
      filter_none(current, note => note.start.is_before(stretch.from))
    }
  }

  one_more_piece(current, stretch.from, stretch.to)
}

proof fn score_ends_by(first_bar: Bar, patterns: [Frozen<Pattern>], end: Fraction) {
  require first_bar + patterns.size <= end.floor()

  claim every note in score(first_bar, patterns) { note.start.is_before(end) }

  if patterns.last() is some(last) {
    score_ends_by(first_bar, patterns[..patterns.size - 1], end)
    prove every note in last.notes_in(first_bar + patterns.size - 1) { note.start.is_before(end) }
  }
}

proof fn all_before(earlier: [Note], later: [Note], end: Fraction) {
  require every note in earlier { note.start.is_before(end) }

  claim starting_before(earlier + later, end) == earlier + starting_before(later, end)
}

proof fn one_more_piece(notes: [Note], from: Fraction, to: Fraction) {
  require pattern.is_in_order(notes), from.is_before(to)

  claim starting_before(notes, from) + pattern.starting_within(notes, from, to)
    == starting_before(notes, to)

  spec zero = fraction.bars(0)
  pattern.pieces_join(notes, zero, from, to)
  filter_same(notes, note => note.starts_within(zero, from), note => note.start.is_before(from))
}

spec fn is_in_bar_order(edits: [Edit]) -> Bool {
  every j in 0..edits.size {
    every i in 0..j { edits[i].bar < edits[j].bar }
  }
}

proof fn new_edit_holds_until_cue(was: [Edit], now: [Edit], new: Edit, bar: Int) {
  require is_in_bar_order(was), is_in_bar_order(now), now.has(new)
  require every each in now {
    each == new or (was.has(each) and not each.gives_way_to(new.bar))
  }

  require every each in was { each.gives_way_to(new.bar) or now.has(each) }

  claim now.last_where(each => each.bar <= bar)
    == if bar >= new.bar {
      was.last_where(each => each.kind is :cue and new.bar < each.bar <= bar) else new
    } else {
      was.last_where(each => each.bar <= bar)
    }
}
