// Makes lines up into pages.
part proofs/pages

import ./books { exercises_are_whole, is_in_order, words_by_page }
import ./layouts { Layout, MaxLines }
import ./lines { Line, words_on }
import ./words { each_fits, has_exercise, Word }

pub data Page { lines: List<Line>, max_lines: MaxLines? = none }

pub fn Page.line_limit(self, layout: Layout) -> MaxLines { @max_lines else layout.lines_per_page }

pub fn Page.words(self) -> List<Word> {
  claim result == words_on(@lines)

  var all = List<Word>()
  for line in @lines { all.extend(line.words) }
  all
}

pub fn Page.lines_of(self, paragraph: Int) -> List<Line> {
  require @lines.all(line => line.words.size > 0)
  claim never panics

  @lines.filter(line => line.words[0].paragraph.number == paragraph)
}

// Paragraphs are in order, so this only looks at the page's two ends.
pub fn Page.spans(self, paragraph: Int) -> Bool {
  [first, ..] = @lines else return false
  first.words[0].paragraph.number <= paragraph <= @lines[@lines.size - 1].words[0].paragraph.number
}

// The paragraph numbers of the exercises on this page.
pub fn Page.exercises(self) -> List<Int> {
  claim every number: Int { result.has(number) == has_exercise(words_on(@lines), number) }

  var numbers = List<Int>()
  for index, line in @lines {
    for at, word in line.words {
      invariant every number: Int {
        numbers.has(number) == has_exercise(words_on(@lines[..index]) + line.words[..at], number)
      }

      if word.is_in_exercise() and numbers.last() != word.paragraph.number {
        numbers.push(word.paragraph.number)
      }
    }
  }

  numbers
}

pub fn Page.is_within(self, layout: Layout) -> Bool {
  claim result == is_allowed(layout, self)

  @lines.size <= @line_limit(layout) <= layout.lines_per_page
    and @lines.all(line => line.is_within(layout))
}

pub spec fn is_allowed(layout: Layout, page: Page) -> Bool {
  page.lines.size <= (page.max_lines else layout.lines_per_page) <= layout.lines_per_page
    and every line in page.lines { lines.is_allowed(layout, line) }
}

pub spec fn words_in(book: [Page]) -> [Word] { book.flat_map(page => words_on(page.lines)) }

pub spec fn are_numbered(paragraphs: [List<Word>]) -> Bool {
  every index, words in paragraphs {
    every word in words { word.paragraph.number == index + 1 }
  }
}

pub data ExerciseTooLong { index: Size }

// Sets a book for its first printing, at normal spacing, which leaves room to tighten it later. An
// exercise is never split, so that it has one page number.
pub fn set_book(layout: Layout, paragraphs: [List<Word>]) -> List<Page> {
  proved require every words in paragraphs { each_fits(layout, words) }
  proved require are_numbered(paragraphs)
  claim if succeeds {
    is_in_order(words_in(result)) and exercises_are_whole(words_by_page(result))
  }

  claim if succeeds {
    every page in result { is_allowed(layout, page) }
  }

  claim if succeeds { words_in(result) == paragraphs.flat_map(words => words) }

  var book = List<Page>(), page = Page { lines: [] }
  for index, words in paragraphs {
    invariant words_in(book) + words_on(page.lines) == paragraphs[..index].flat_map(each => each)
    invariant splits_none(book, page) and page.lines.size <= layout.lines_per_page
    invariant page.max_lines is none

    new_lines = lines.break_lines(layout, words, max_lines: words.size)
    if words.any(word => word.is_in_exercise()) {
      if new_lines.size > layout.lines_per_page { fail ExerciseTooLong { index } }
      if page.lines.size + new_lines.size > layout.lines_per_page { turn(edit book, edit page) }
    }

    spec earlier = paragraphs[..index].flat_map(each => each)
    for at, line in new_lines {
      invariant words_in(book) + words_on(page.lines) == earlier + words_on(new_lines[..at])
      invariant splits_none(book, page) and page.lines.size <= layout.lines_per_page
      invariant page.max_lines is none
      invariant has_exercises_up_to(book, index) and has_exercises_up_to([page], index + 1)
      invariant if words.any(word => word.is_in_exercise()) {
        page.lines.size + new_lines.size - at <= layout.lines_per_page
      } else {
        has_exercises_up_to([page], index)
      }

      prove every word in line.words { words.has(word) }
      if page.lines.size == layout.lines_per_page { turn(edit book, edit page) }
      page.lines.push(line)
    }
  }

  book.push(page)
  proof numbered_are_in_order(paragraphs)
  book
}

fn turn(edit book: List<Page>, edit page: Page) {
  claim page.lines.is_empty() and page.max_lines is none and book == old book + [old page]
  claim words_in(book) + words_on(page.lines) == words_in(old book) + words_on(old page.lines)

  book.push(replace(edit page, Page { lines: [] }))
}

spec fn splits_none(book: [Page], last: Page) -> Bool {
  exercises_are_whole(words_by_page(book + [last]))
}

spec fn has_exercises_up_to(book: [Page], last_number: Int) -> Bool {
  every page in book {
    every number: Int {
      if has_exercise(words_on(page.lines), number) { number <= last_number }
    }
  }
}
