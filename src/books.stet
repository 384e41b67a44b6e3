// What planning relies on in a printed book and its open corrections, and the tests of it.
part proofs/books

import ./changes { are_apart, Change, corrected, is_at }
import ./flow
import ./layouts { Layout, MaxLines }
import ./lines { words_on }
import ./pages { Page, words_in }
import ./words { each_fits, has_exercise, Word }

pub const max_pages = 2_000

pub spec fn is_sound(layout: Layout, book: [Page]) -> Bool {
  book.size <= max_pages
    and (every page in book { pages.is_allowed(layout, page) })
    and is_in_order(words_in(book))
    and exercises_are_whole(words_by_page(book))
}

// Each change can be made in this text, whichever of the others are.
pub spec fn are_placed(layout: Layout, text: [Word], open: [Change]) -> Bool {
  are_apart(open) and every change in open {
    is_at(paragraph_in(text, change.paragraph()), change) and each_fits(layout, change.replacement)
  }
}

pub spec fn words_by_page(book: [Page]) -> [List<Word>] { book.map(page => words_on(page.lines)) }

pub spec fn limits_of(layout: Layout, book: [Page]) -> [MaxLines] {
  book.map(page => page.max_lines else layout.lines_per_page)
}

pub spec fn is_in_order(text: [Word]) -> Bool {
  every j in 0..text.size {
    every i in 0..j { text[i].paragraph.number <= text[j].paragraph.number }
  }
}

pub spec fn exercises_are_whole(text: [List<Word>]) -> Bool {
  every j in 0..text.size {
    every i in 0..j {
      every number: Int {
        not (has_exercise(text[i], number) and has_exercise(text[j], number))
      }
    }
  }
}

pub spec fn paragraph_in(text: [Word], number: Int) -> [Word] {
  text.filter(word => word.paragraph.number == number)
}

pub spec fn paragraph_start(text: [Word], number: Int) -> Int {
  text.count(word => word.paragraph.number < number)
}

// Where a change's first word is in the whole text.
pub spec fn offset_of(text: [Word], change: Change) -> Int {
  paragraph_start(text, change.paragraph()) + change.at
}

// `after` is `before` with these changes, and with no other.
pub spec fn is_corrected(before: [Word], made: [Change], after: [Word]) -> Bool {
  is_in_order(after) and every number: Int {
    paragraph_in(after, number) == corrected(paragraph_in(before, number), number, made)
  }
}

pub spec fn has_found_at(text: [Word], offset: Int, change: Change) -> Bool {
  0 <= offset <= text.size - change.found.size
    and text[offset..offset + change.found.size] == change.found
}

pub spec fn replaced_at(text: [Word], offset: Int, change: Change) -> [Word] {
  if not has_found_at(text, offset, change) { return text }
  text[..offset] + change.replacement + text[offset + change.found.size..]
}

pub spec fn has_change(before: [List<Word>], change: Change, after: [List<Word>]) -> Bool {
  text = flow.whole_text(before)
  flow.whole_text(after) == replaced_at(text, offset_of(text, change), change)
}

pub fn can_be_planned(layout: Layout, book: [Page], open: [Change]) -> Bool {
  claim result == (is_sound(layout, book) and are_placed(layout, words_in(book), open))

  text = book.flat_map(page => page.words())
  book.size <= max_pages
    and book.all(page => page.is_within(layout))
    and has_paragraphs_in_order(text)
    and splits_no_exercise(book)
    and none_overlap(open)
    and open.all(change => change.can_be_made(layout, paragraph_of(text, change.paragraph())))
}

fn has_paragraphs_in_order(text: [Word]) -> Bool {
  claim result == is_in_order(text)

  for at in 1..text.size {
    if text[at - 1].paragraph.number > text[at].paragraph.number { return false }
  }

  true
}

fn splits_no_exercise(book: [Page]) -> Bool {
  claim result == exercises_are_whole(words_by_page(book))

  spec text = words_by_page(book)
  var seen = Set<Int>()
  for index, page in book {
    invariant exercises_are_whole(text[..index])
    invariant every number: Int {
      seen.has(number) == any i in 0..index { has_exercise(text[i], number) }
    }

    numbers = page.exercises()
    if numbers.any(number => seen.has(number)) { return false }
    seen.extend(numbers)
  }

  true
}

fn none_overlap(open: [Change]) -> Bool {
  claim result == are_apart(open)

  for index, change in open {
    if open[..index].any(earlier => earlier.overlaps(change)) { return false }
  }

  true
}

pub fn paragraph_of(text: [Word], number: Int) -> [Word] {
  proved require is_in_order(text)
  claim result == paragraph_in(text, number)

  (start, end) = bounds_of(text, number)
  text[start..end]
}

// Where a paragraph's words begin and end.
pub fn bounds_of(text: [Word], number: Int) -> (Size, Size) {
  proved require is_in_order(text)
  claim result.0 == paragraph_start(text, number) and result.0 <= result.1 <= text.size
  claim text[result.0..result.1] == paragraph_in(text, number)

  start = text.partition_point(word => word.paragraph.number < number)
  end = text.partition_point(word => word.paragraph.number <= number)
  proof is_one_run(text, number, start, end)
  (start, end)
}
