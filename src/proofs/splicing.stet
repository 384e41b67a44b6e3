// Ties a place on one page to its offset in the whole text.
part of splicing

proof fn page_is_in_order(pages: [List<Word>], index: Int) {
  require is_in_order(whole_text(pages)), 0 <= index < pages.size
  claim is_in_order(pages[index])

  flow.page_is_a_slice(pages, index)
}

proof fn word_on_page(pages: [List<Word>], index: Int, number: Int, start: Int, end: Int, at: Int) {
  require is_in_order(whole_text(pages)), 0 <= index < pages.size, is_in_order(pages[index])
  require start == paragraph_start(pages[index], number),
    0 <= at,
    start + at < end <= pages[index].size
  require pages[index][start..end] == paragraph_in(pages[index], number)

  spec offset = words_before(pages, index) + start + at
  claim is_on_page(pages, offset, index)
  claim offset
    == paragraph_start(whole_text(pages), number)
      + paragraph_in(whole_text(pages[..index]), number).size
      + at

  page = pages[index]
  flow.page_is_a_slice(pages, index)
  flow.run_is_a_slice(pages, index, index)
  prove page[start + at] == paragraph_in(page, number)[at]
  prove whole_text(pages)[..offset] == whole_text(pages[..index]) + page[..start + at]
  books.counts_to_offset(page, number, start + at)
  books.counts_to_offset(whole_text(pages), number, offset)
}
