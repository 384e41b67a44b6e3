// Ties what's done to a run of pages to the whole book.
part of making

proof fn run_has_the_words(text: [List<Word>], change: Change, place: Place, first: Int, end: Int) {
  require is_in_order(whole_text(text)),
    is_at(paragraph_in(whole_text(text), change.paragraph()), change)
  require is_place(text, change, place),
    0 <= first <= place.first_page,
    place.last_page < end <= text.size

  spec trial = text[first..end]
  spec offset = words_before(trial, place.first_page - first) + place.start
  claim words_before(text, first) + offset == offset_of(whole_text(text), change)
  claim is_on_page(trial, offset, place.first_page - first)
  claim has_found_at(whole_text(trial), offset, change)

  books.finds_the_words(whole_text(text), change)
  flow.run_is_a_slice(text, first, end)
  flow.run_is_a_slice(text, first, place.first_page)
  flow.run_is_a_slice(text, place.last_page + 1, end)
}

proof fn changing_a_run_changes_the_text(
  text: [List<Word>],
  change: Change,
  place: Place,
  first: Int,
  end: Int,
  changed: [List<Word>],
) {
  require is_in_order(whole_text(text)),
    is_at(paragraph_in(whole_text(text), change.paragraph()), change)
  require is_place(text, change, place),
    0 <= first <= place.first_page,
    place.last_page < end <= text.size
  require whole_text(changed) == replaced_at(
    whole_text(text[first..end]),
    words_before(text[first..end], place.first_page - first) + place.start,
    change,
  )

  claim has_change(text, change, text[..first] + changed + text[end..])

  run_has_the_words(text, change, place, first, end)
  flow.run_is_a_slice(text, first, end)
  flow.replacing_a_run(text, first, end, changed)
}

proof fn spliced_words_fit(
  layout: Layout,
  before: [List<Word>],
  offset: Int,
  change: Change,
  after: [List<Word>],
) {
  require all_words_fit(layout, before), each_fits(layout, change.replacement)
  require whole_text(after) == replaced_at(whole_text(before), offset, change)
  claim all_words_fit(layout, after)
}

proof fn pages_are_no_wider(
  before: [List<Word>],
  offset: Int,
  change: Change,
  after: [List<Word>],
) {
  require are_no_wider(change.found, change.replacement), breaks_stay(before, after)
  require whole_text(after) == replaced_at(whole_text(before), offset, change)
  claim every index in 0..after.size { are_no_wider(before[index], after[index]) }

  prove are_no_wider(whole_text(before), whole_text(after))
  prove every index in 0..after.size { are_no_wider(before[index], after[index]) } by {
    flow.pages_start_alike(before, after, index)
  }
}

proof fn narrower_pages_hold(
  layout: Layout,
  limits: [MaxLines],
  before: [List<Word>],
  offset: Int,
  change: Change,
  after: [List<Word>],
) {
  require all_hold(layout, limits, before)
  require whole_text(after) == replaced_at(whole_text(before), offset, change)
  claim if are_no_wider(change.found, change.replacement) and breaks_stay(before, after) {
    all_hold(layout, limits, after)
  }

  if are_no_wider(change.found, change.replacement) and breaks_stay(before, after) {
    pages_are_no_wider(before, offset, change, after)
    prove every index in 0..after.size { holds(layout, limits[index], after[index]) } by {
      lines.narrower_words_need_no_more(layout, before[index], after[index])
    }
  }
}

proof fn quoted_pages_can_take_it(
  layout: Layout,
  limits: [MaxLines],
  text: [List<Word>],
  change: Change,
  place: Place,
) {
  require is_in_order(whole_text(text)),
    is_at(paragraph_in(whole_text(text), change.paragraph()), change)
  require is_place(text, change, place), limits.size == text.size

  spec first = place.first_page
  spec end = place.last_page + 1
  spec words = replaced_at(whole_text(text[first..end]), place.start, change)
  claim if is_containable(layout, limits, text, change) {
    any index in 0..end - first {
      any page: List<Word> {
        can_take(layout, limits[first..end], text[first..end], index, page, words)
      }
    }
  }

  offset = offset_of(whole_text(text), change)
  prove every index in 0..text.size {
    every page: List<Word> {
      if words_before(text, index) < offset + change.found.size
          and offset < words_before(text, index + 1)
          and can_take(
            layout,
            limits,
            text,
            index,
            page,
            replaced_at(whole_text(text), offset, change),
          ) {
        first <= index < end
          and can_take(layout, limits[first..end], text[first..end], index - first, page, words)
      }
    }
  } by {
    if index >= end { flow.run_is_a_slice(text, end, index) }
    if first <= index < end { reads_alike_in_a_run(text, change, place, index, page) }
  }
}

proof fn reads_alike_in_a_run(
  text: [List<Word>],
  change: Change,
  place: Place,
  index: Int,
  page: [Word],
) {
  require is_in_order(whole_text(text)),
    is_at(paragraph_in(whole_text(text), change.paragraph()), change)
  require is_place(text, change, place), place.first_page <= index <= place.last_page

  spec first = place.first_page
  spec end = place.last_page + 1
  spec run = text[first..end]
  spec new = whole_text(run[..index - first]) + page + whole_text(run[index - first + 1..])
  spec corrected = replaced_at(whole_text(text), offset_of(whole_text(text), change), change)
  claim if whole_text(text[..index]) + page + whole_text(text[index + 1..]) == corrected {
    new == replaced_at(whole_text(run), place.start, change)
  }

  flow.run_is_a_slice(text, first, end)
  prove text[index + 1..] == run[index - first + 1..] + text[end..]
}
