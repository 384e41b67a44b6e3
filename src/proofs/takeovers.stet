// Shows that pages whose lines each follow the one before make a book that's in order, with no
// exercise split.
part of takeovers

spec fn number_of(paragraph: Paragraph?) -> Int { paragraph?.number else 0 }

// The last line of these pages is in the paragraph `last`.
spec fn is_sound_so_far(book: [Page], last: Paragraph?) -> Bool {
  is_in_order(words_in(book))
    and exercises_are_whole(words_by_page(book))
    and every word in words_in(book) { word.paragraph.number <= number_of(last) }
}

// A page may have this paragraph, if the pages before it ended in `before`.
spec fn may_follow(before: Paragraph?, paragraph: Paragraph) -> Bool {
  paragraph.number > number_of(before)
    or (paragraph.number == number_of(before) and paragraph.kind is :prose)
}

// A page's words go in order from the paragraph `before` it to its `last`.
spec fn leads_to(before: Paragraph?, text: [Word], last: Paragraph?) -> Bool {
  is_in_order(text) and number_of(before) <= number_of(last) and every word in text {
    may_follow(before, word.paragraph) and word.paragraph.number <= number_of(last)
  }
}

proof fn one_more_page(book: [Page], before: Paragraph?, page: Page, last: Paragraph?) {
  claim if is_sound_so_far(book, before) and leads_to(before, words_on(page.lines), last) {
    is_sound_so_far(book + [page], last)
  }
}
