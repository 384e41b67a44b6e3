// Shows that the changes that wait can be planned again from the new printing.
part of planning

proof fn waiting_changes_are_placed(
  layout: Layout,
  printed_words: [Word],
  open: [Change],
  made: [Change],
  now: [Word],
  moved: [Change],
  outcomes: [Outcome],
) {
  require are_placed(layout, printed_words, open), is_corrected(printed_words, made, now)
  require are_apart(made), every change in made { open.has(change) }
  require moved.size == open.size, outcomes.size == open.size
  require every i in 0..open.size {
    is_moved(open[i], made, moved[i]) and made.has(open[i]) == (outcomes[i].obstacle is none)
  }

  claim are_placed(layout, now, still_open(moved, outcomes))

  prove every i in 0..open.size {
    if outcomes[i].obstacle is not none {
      is_at(paragraph_in(now, moved[i].paragraph()), moved[i])
        and every other in made { not other.overlaps(open[i]) }
    }
  } by {
    books.corrects_one_more(printed_words, made, now, open[i], moved[i])
  }

  prove every j in 0..open.size {
    every i in 0..j {
      if outcomes[i].obstacle is not none and outcomes[j].obstacle is not none {
        not moved[i].overlaps(moved[j])
      }
    }
  } by {
    if open[i].paragraph() == open[j].paragraph() {
      words = paragraph_in(printed_words, open[i].paragraph())
      if open[i].at < open[j].at {
        changes.stay_apart(words, made, open[i], open[j])
      } else {
        changes.stay_apart(words, made, open[j], open[i])
      }
    }
  }

  picks_the_waiting(moved, outcomes)
}

proof fn picks_the_waiting(moved: [Change], outcomes: [Outcome]) {
  require moved.size == outcomes.size
  require every j in 0..moved.size {
    every i in 0..j {
      if outcomes[i].obstacle is not none and outcomes[j].obstacle is not none {
        not moved[i].overlaps(moved[j])
      }
    }
  }

  claim are_apart(still_open(moved, outcomes))
  claim every change in still_open(moved, outcomes) {
    any i in 0..moved.size { moved[i] == change and outcomes[i].obstacle is not none }
  }

  decreases moved.size

  if moved.size > 0 {
    picks_the_waiting(moved[..moved.size - 1], outcomes[..moved.size - 1])
  }
}
