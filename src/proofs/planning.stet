// Ties what's done to a run of pages, and to one change, to the whole book and all of the changes.
part of planning

proof fn is_apart_from_the_rest(open: [Change], made: [Change], index: Int) {
  require are_apart(open), 0 <= index < open.size
  require every change in made { open.has(change) }
  claim every i in 0..open.size { i == index or open[i] != open[index] }
  claim made.has(open[index]) or every other in made { not other.overlaps(open[index]) }
}

spec fn has_start(text: [Word], change: Change, made: [Change]) -> Bool {
  0 <= new_start(change, made) < paragraph_in(text, change.paragraph()).size
}

proof fn starts_in_its_paragraph(
  printed_words: [Word],
  made: [Change],
  now: [Word],
  change: Change,
) {
  require is_corrected(printed_words, made, now), are_apart(made)
  require is_at(paragraph_in(printed_words, change.paragraph()), change)
  require made.has(change) or every other in made { not other.overlaps(change) }
  claim has_start(now, change, made)

  words = paragraph_in(printed_words, change.paragraph())
  if made.has(change) {
    changes.finds_its_replacement(words, made, change)
  } else {
    changes.follows_its_words(words, made, change)
  }
}

proof fn waiting_changes_are_placed(
  layout: Layout,
  printed_words: [Word],
  open: [Change],
  made: [Change],
  now: [Word],
  moved: [Change],
  outcomes: [Outcome],
) {
  require are_placed(layout, printed_words, open), is_corrected(printed_words, made, now)
  require are_apart(made), every change in made { open.has(change) }
  require moved.size == open.size, outcomes.size == open.size
  require every i in 0..open.size {
    is_moved(open[i], made, moved[i]) and made.has(open[i]) == (outcomes[i].obstacle is none)
  }

  claim are_placed(layout, now, still_open(moved, outcomes))

  prove every i in 0..open.size {
    if outcomes[i].obstacle is not none {
      is_at(paragraph_in(now, moved[i].paragraph()), moved[i])
        and every other in made { not other.overlaps(open[i]) }
    }
  } by {
    books.corrects_one_more(printed_words, made, now, open[i], moved[i])
  }

  prove every j in 0..open.size {
    every i in 0..j {
      if outcomes[i].obstacle is not none and outcomes[j].obstacle is not none {
        not moved[i].overlaps(moved[j])
      }
    }
  } by {
    if open[i].paragraph() == open[j].paragraph() {
      words = paragraph_in(printed_words, open[i].paragraph())
      if open[i].at < open[j].at {
        changes.stay_apart(words, made, open[i], open[j])
      } else {
        changes.stay_apart(words, made, open[j], open[i])
      }
    }
  }

  picks_the_waiting(moved, outcomes)
}

proof fn picks_the_waiting(moved: [Change], outcomes: [Outcome]) {
  require moved.size == outcomes.size
  require every j in 0..moved.size {
    every i in 0..j {
      if outcomes[i].obstacle is not none and outcomes[j].obstacle is not none {
        not moved[i].overlaps(moved[j])
      }
    }
  }

  claim are_apart(still_open(moved, outcomes))
  claim every change in still_open(moved, outcomes) {
    any i in 0..moved.size { moved[i] == change and outcomes[i].obstacle is not none }
  }

  decreases moved.size

  if moved.size > 0 {
    picks_the_waiting(moved[..moved.size - 1], outcomes[..moved.size - 1])
  }
}

spec fn are_fitted(located: [Fix?], obstacles: [Obstacle?], fixes: [Fix]) -> Bool {
  located.size == obstacles.size and every fix: Fix {
    fixes.has(fix) == any i in 0..located.size { obstacles[i] is none and located[i] == fix }
  }
}

proof fn has_the_fixes_made(
  printed_text: [List<Word>],
  open: [Change],
  located: [Fix?],
  obstacles: [Obstacle?],
  made: [Change],
  fixes: [Fix],
) {
  require are_fitted(located, obstacles, fixes), located.size == open.size
  require every change in made { open.has(change) }
  require every i in 0..open.size {
    is_fix_if_typo(printed_text, open[i], located[i])
      and made.has(open[i]) == (obstacles[i] is none)
  }

  claim are_fixes_for(printed_text, made, fixes)

  prove every i in 0..open.size {
    if obstacles[i] is none and located[i] is some(fix) {
      fixes.has(fix) and typos.is_fix_for(printed_text, open[i], fix)
    }
  }
}

spec fn have_their_starts(printed_words: [Word], made: [Change], placed: [Made]) -> Bool {
  placed.size == made.size and every index, each in placed {
    each.change == made[index]
      and each.start == offset_of(printed_words, made[index])
      and quoting.are_within(each.change, each.quoted)
  }
}
