// Ties what's done to a run of pages, and to one change, to the whole book and all of the changes.
part of planning

proof fn is_apart_from_the_rest(open: [Change], made: [Change], index: Int) {
  require are_apart(open), 0 <= index < open.size
  require every change in made { open.has(change) }
  claim every i in 0..open.size { i == index or open[i] != open[index] }
  claim made.has(open[index]) or every other in made { not other.overlaps(open[index]) }
}

spec fn has_start(text: [Word], change: Change, made: [Change]) -> Bool {
  0 <= new_start(change, made) < paragraph_in(text, change.paragraph()).size
}

proof fn starts_in_its_paragraph(
  printed_words: [Word],
  made: [Change],
  now: [Word],
  change: Change,
) {
  require is_corrected(printed_words, made, now), are_apart(made)
  require is_at(paragraph_in(printed_words, change.paragraph()), change)
  require made.has(change) or every other in made { not other.overlaps(change) }
  claim has_start(now, change, made)

  words = paragraph_in(printed_words, change.paragraph())
  if made.has(change) {
    changes.finds_its_replacement(words, made, change)
  } else {
    changes.follows_its_words(words, made, change)
  }
}

proof fn run_has_the_words(text: [List<Word>], change: Change, place: Place, first: Int, end: Int) {
  require is_in_order(whole_text(text)),
    is_at(paragraph_in(whole_text(text), change.paragraph()), change)
  require is_place(text, change, place),
    0 <= first <= place.first_page,
    place.last_page < end <= text.size

  spec trial = text[first..end]
  spec offset = words_before(trial, place.first_page - first) + place.start
  claim words_before(text, first) + offset == offset_of(whole_text(text), change)
  claim is_on_page(trial, offset, place.first_page - first)
  claim has_found_at(whole_text(trial), offset, change)

  books.finds_the_words(whole_text(text), change)
  flow.run_is_a_slice(text, first, end)
  flow.run_is_a_slice(text, first, place.first_page)
  flow.run_is_a_slice(text, place.last_page + 1, end)
}

proof fn changing_a_run_changes_the_text(
  text: [List<Word>],
  change: Change,
  place: Place,
  first: Int,
  end: Int,
  changed: [List<Word>],
) {
  require is_in_order(whole_text(text)),
    is_at(paragraph_in(whole_text(text), change.paragraph()), change)
  require is_place(text, change, place),
    0 <= first <= place.first_page,
    place.last_page < end <= text.size
  require whole_text(changed) == replaced_at(
    whole_text(text[first..end]),
    words_before(text[first..end], place.first_page - first) + place.start,
    change,
  )

  claim has_change(text, change, text[..first] + changed + text[end..])

  run_has_the_words(text, change, place, first, end)
  flow.run_is_a_slice(text, first, end)
  flow.replacing_a_run(text, first, end, changed)
}

proof fn spliced_words_fit(
  layout: Layout,
  before: [List<Word>],
  offset: Int,
  change: Change,
  after: [List<Word>],
) {
  require all_words_fit(layout, before), each_fits(layout, change.replacement)
  require whole_text(after) == replaced_at(whole_text(before), offset, change)
  claim all_words_fit(layout, after)
}

// No count of the book's words overflows.
proof fn can_be_counted(layout: Layout, limits: [MaxLines], text: [List<Word>]) {
  require can_be_set(layout, limits, text)
  claim whole_text(text).size <= Size.max_items()

  prove every page in text { page.size <= 1 << 30 } by { lines.limits_the_words(layout, page) }

  pages_add_up(text)
}

proof fn pages_add_up(text: [List<Word>]) {
  require every page in text { page.size <= 1 << 30 }
  claim whole_text(text).size <= text.size * (1 << 30)
  decreases text.size

  if text.size > 0 { pages_add_up(text[..text.size - 1]) }
}

proof fn waiting_changes_are_placed(
  layout: Layout,
  printed_words: [Word],
  open: [Change],
  made: [Change],
  now: [Word],
  moved: [Change],
  outcomes: [Outcome],
) {
  require are_placed(layout, printed_words, open), is_corrected(printed_words, made, now)
  require are_apart(made), every change in made { open.has(change) }
  require moved.size == open.size, outcomes.size == open.size
  require every i in 0..open.size {
    is_moved(open[i], made, moved[i]) and made.has(open[i]) == (outcomes[i].obstacle is none)
  }

  claim are_placed(layout, now, still_open(moved, outcomes))

  prove every i in 0..open.size {
    if outcomes[i].obstacle is not none {
      is_at(paragraph_in(now, moved[i].paragraph()), moved[i])
        and every other in made { not other.overlaps(open[i]) }
    }
  } by {
    books.corrects_one_more(printed_words, made, now, open[i], moved[i])
  }

  prove every j in 0..open.size {
    every i in 0..j {
      if outcomes[i].obstacle is not none and outcomes[j].obstacle is not none {
        not moved[i].overlaps(moved[j])
      }
    }
  } by {
    if open[i].paragraph() == open[j].paragraph() {
      words = paragraph_in(printed_words, open[i].paragraph())
      if open[i].at < open[j].at {
        changes.stay_apart(words, made, open[i], open[j])
      } else {
        changes.stay_apart(words, made, open[j], open[i])
      }
    }
  }

  picks_the_waiting(moved, outcomes)
}

proof fn picks_the_waiting(moved: [Change], outcomes: [Outcome]) {
  require moved.size == outcomes.size
  require every j in 0..moved.size {
    every i in 0..j {
      if outcomes[i].obstacle is not none and outcomes[j].obstacle is not none {
        not moved[i].overlaps(moved[j])
      }
    }
  }

  claim are_apart(still_open(moved, outcomes))
  claim every change in still_open(moved, outcomes) {
    any i in 0..moved.size { moved[i] == change and outcomes[i].obstacle is not none }
  }

  decreases moved.size

  if moved.size > 0 {
    picks_the_waiting(moved[..moved.size - 1], outcomes[..moved.size - 1])
  }
}

spec fn are_fitted(located: [Fix?], obstacles: [Obstacle?], fixes: [Fix]) -> Bool {
  located.size == obstacles.size and every fix: Fix {
    fixes.has(fix) == any i in 0..located.size { obstacles[i] is none and located[i] == fix }
  }
}

proof fn has_the_fixes_made(
  printed_text: [List<Word>],
  open: [Change],
  located: [Fix?],
  obstacles: [Obstacle?],
  made: [Change],
  fixes: [Fix],
) {
  require are_fitted(located, obstacles, fixes), located.size == open.size
  require every change in made { open.has(change) }
  require every i in 0..open.size {
    is_fix_if_typo(printed_text, open[i], located[i])
      and made.has(open[i]) == (obstacles[i] is none)
  }

  claim are_fixes_for(printed_text, made, fixes)

  prove every i in 0..open.size {
    if obstacles[i] is none and located[i] is some(fix) {
      fixes.has(fix) and typos.is_fix_for(printed_text, open[i], fix)
    }
  }
}

proof fn pages_are_no_wider(
  before: [List<Word>],
  offset: Int,
  change: Change,
  after: [List<Word>],
) {
  require are_no_wider(change.found, change.replacement), breaks_stay(before, after)
  require whole_text(after) == replaced_at(whole_text(before), offset, change)
  claim every index in 0..after.size { are_no_wider(before[index], after[index]) }

  prove are_no_wider(whole_text(before), whole_text(after))
  prove every index in 0..after.size { are_no_wider(before[index], after[index]) } by {
    flow.pages_start_alike(before, after, index)
  }
}

proof fn narrower_pages_hold(
  layout: Layout,
  limits: [MaxLines],
  before: [List<Word>],
  offset: Int,
  change: Change,
  after: [List<Word>],
) {
  require all_hold(layout, limits, before)
  require whole_text(after) == replaced_at(whole_text(before), offset, change)
  claim if are_no_wider(change.found, change.replacement) and breaks_stay(before, after) {
    all_hold(layout, limits, after)
  }

  if are_no_wider(change.found, change.replacement) and breaks_stay(before, after) {
    pages_are_no_wider(before, offset, change, after)
    prove every index in 0..after.size { holds(layout, limits[index], after[index]) } by {
      lines.narrower_words_need_no_more(layout, before[index], after[index])
    }
  }
}

proof fn narrow_fix_gives_the_page(
  printed_text: [List<Word>],
  made: [Change],
  text: [List<Word>],
  index: Int,
  fixed: [Word],
) {
  require has_fixes(printed_text, made, index, fixed)
  claim if has_narrow_fix(printed_text, made, text) {
    fixed == text[index] and are_no_wider(printed_text[index], fixed)
  }

  if has_narrow_fix(printed_text, made, text) {
    typos.one_fix_is_the_change(printed_text, made[0], text, index, fixed)
  }
}

proof fn quoted_pages_can_take_it(
  layout: Layout,
  limits: [MaxLines],
  text: [List<Word>],
  change: Change,
  place: Place,
) {
  require is_in_order(whole_text(text)),
    is_at(paragraph_in(whole_text(text), change.paragraph()), change)
  require is_place(text, change, place), limits.size == text.size

  spec first = place.first_page
  spec end = place.last_page + 1
  spec words = replaced_at(whole_text(text[first..end]), place.start, change)
  claim if is_containable(layout, limits, text, change) {
    any index in 0..end - first {
      any page: List<Word> {
        can_take(layout, limits[first..end], text[first..end], index, page, words)
      }
    }
  }

  offset = offset_of(whole_text(text), change)
  prove every index in 0..text.size {
    every page: List<Word> {
      if words_before(text, index) < offset + change.found.size
          and offset < words_before(text, index + 1)
          and can_take(
            layout,
            limits,
            text,
            index,
            page,
            replaced_at(whole_text(text), offset, change),
          ) {
        first <= index < end
          and can_take(layout, limits[first..end], text[first..end], index - first, page, words)
      }
    }
  } by {
    if index >= end { flow.run_is_a_slice(text, end, index) }
    if first <= index < end { reads_alike_in_a_run(text, change, place, index, page) }
  }
}

proof fn reads_alike_in_a_run(
  text: [List<Word>],
  change: Change,
  place: Place,
  index: Int,
  page: [Word],
) {
  require is_in_order(whole_text(text)),
    is_at(paragraph_in(whole_text(text), change.paragraph()), change)
  require is_place(text, change, place), place.first_page <= index <= place.last_page

  spec first = place.first_page
  spec end = place.last_page + 1
  spec run = text[first..end]
  spec new = whole_text(run[..index - first]) + page + whole_text(run[index - first + 1..])
  spec corrected = replaced_at(whole_text(text), offset_of(whole_text(text), change), change)
  claim if whole_text(text[..index]) + page + whole_text(text[index + 1..]) == corrected {
    new == replaced_at(whole_text(run), place.start, change)
  }

  flow.run_is_a_slice(text, first, end)
  prove text[index + 1..] == run[index - first + 1..] + text[end..]
}

spec fn have_their_starts(printed_words: [Word], made: [Change], placed: [Made]) -> Bool {
  placed.size == made.size and every index, each in placed {
    each.change == made[index]
      and each.start == offset_of(printed_words, made[index])
      and quoting.are_within(each.change, each.quoted)
  }
}
