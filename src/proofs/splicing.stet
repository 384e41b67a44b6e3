// Ties a place on one page to its offset in the whole text.
part of splicing

proof fn page_is_in_order(pages: [List<Word>], index: Int) {
  require is_in_order(whole_text(pages)), 0 <= index < pages.size
  claim is_in_order(pages[index])
}

proof fn word_on_page(pages: [List<Word>], index: Int, number: Int, start: Int, end: Int, at: Int) {
  require is_in_order(whole_text(pages)), 0 <= index < pages.size, is_in_order(pages[index])
  require start == paragraph_start(pages[index], number),
    0 <= at,
    start + at < end <= pages[index].size
  require pages[index][start..end] == paragraph_in(pages[index], number)

  spec offset = words_before(pages, index) + start + at
  claim is_on_page(pages, offset, index)
  claim offset
    == paragraph_start(whole_text(pages), number)
      + paragraph_in(whole_text(pages[..index]), number).size
      + at

  page = pages[index]
  flow.page_is_a_slice(pages, index)
  books.counts_to_offset(page, number, start + at)
  books.counts_to_offset(whole_text(pages), number, offset)
}

proof fn an_exercise_is_on_one_page(pages: [List<Word>], offset: Int, index: Int, change: Change) {
  require exercises_are_whole(pages), is_on_page(pages, offset, index)
  require has_found_at(whole_text(pages), offset, change)
  claim if change.found[0].is_in_exercise() {
    offset + change.found.size <= words_before(pages, index + 1)
  }

  text = whole_text(pages)
  stop = words_before(pages, index + 1)
  if change.found[0].is_in_exercise() and offset + change.found.size > stop {
    prove has_exercise(pages[index], change.paragraph())

    later = pages[index + 1..]
    prove any page in later { page.has(change.found[stop - offset]) }
  }
}
