// What the tests share: measurements, and a notation for books. A book is a list of its paragraphs'
// texts, in which one that begins with "*" is an exercise. If it's printed by hand, "/" ends a line
// and "|" a page.
import ./changes
import ./layouts { Layout, LinesPerPage, Spacing }
import ./lines { Line }
import ./pages { Page }
import ./planning { Plan }
import ./plates { Plating }
import ./takeovers { SentLine, SentPage }
import ./words { Kind, Paragraph, Word }

// Every letter is 10 wide, so a line has three words of two letters at normal spacing, and four
// when it's as tight as it can be.
pub fn small_layout() -> Layout {
  Layout {
    line_width: 95,
    lines_per_page: 3,
    space: Spacing { tightest: 5, normal: 15, loosest: 30 },
    widths: Map.of("abcdefghijklmnopqrstuvwxyz0123456789".char_list(), c => ("{c}", 10)),
  }
}

// A line has ten letters' room, and three words of three letters fill it at normal spacing.
pub fn wide_layout(lines_per_page: LinesPerPage = 100) -> Layout {
  space = Spacing { tightest: 2, normal: 5, loosest: 10 }
  Layout { ..small_layout(), line_width: 100, lines_per_page, space }
}

pub const one_up = Plating { pages_per_plate: 1, imposition: :consecutive }
pub const two_up = Plating { pages_per_plate: 2, imposition: :consecutive }

// No two of these words can share a line.
pub const full_page = "aaaaaaaaa bbbbbbbbb ccccccccc"
pub const loose_page = "aa bb cc dd ee ff gg"
pub const last_word = "ccccccccc"
pub const two_words = "ccccccccc xx"

pub fn prose(text: Str) -> List<Word> {
  words.measure(small_layout(), text, Paragraph { number: 1, kind: :prose })
}

pub fn kind_and_text(text: Str) -> (Kind, Str) {
  if text.strip_prefix("*") is some(rest) { (:exercise, rest) } else { (:prose, text) }
}

// The book as the service sets it.
pub fn book_of(texts: [Str], layout: Layout = small_layout()) -> List<Page> {
  paragraphs = List.filled_by(texts.size, index => {
    (kind, text) = kind_and_text(texts[index])
    words.measure(layout, text, Paragraph { number: index + 1, kind })
  })

  pages.set_book(layout, paragraphs)
}

// The book as the chair would send it to be taken over, with no spaces given.
pub fn sent_by_hand(texts: [Str]) -> List<SentPage> {
  blank = SentPage { max_lines: none, number: none }
  var book = [blank].list()
  for index, marked in texts {
    (kind, paragraph) = kind_and_text(marked)
    for turns, passage in paragraph.split('|').list() {
      if turns > 0 { book.push(blank) }
      for text in passage.split('/').filter(part => not part.is_blank()) {
        line = SentLine { paragraph: index + 1, kind, text, space: none, width: none }
        book[book.size - 1].lines.push(line)
      }
    }
  }

  book
}

// The same book, with this space on every line.
pub fn printed_by_hand(texts: [Str], space: Int = 7) -> List<Page> {
  sent_by_hand(texts).map(page => Page {
    lines: page.lines.map(line => {
      paragraph = Paragraph { number: line.paragraph, kind: line.kind }
      Line { words: words.measure(small_layout(), line.text, paragraph), space }
    }),
  })
}

pub fn picture() -> Page { Page { lines: [], max_lines: 0 } }

pub fn text_of(book: [Page]) -> List<Word> { book.flat_map(page => page.words()) }
pub fn words_of(texts: [Str]) -> List<Word> { text_of(book_of(texts)) }

pub fn paragraph_words(book: [Page], number: Int) -> List<Word> {
  text_of(book).filter(word => word.paragraph.number == number)
}

pub fn shown(lines: [Line]) -> Text { lines.map(line => words.joined(line.words)).join(" / ") }

pub fn shown_pages(book: [Page]) -> List<Text> { book.map(page => shown(page.lines)) }
pub fn shown_book(book: [Page]) -> Text { shown_pages(book).join(" | ") }

// Each correction is a paragraph's number, the words to find and their replacement.
pub fn planned(
  book: [Page],
  corrections: [(Int, Str, Str)],
  plating: Plating = two_up,
  layout: Layout = small_layout(),
) -> Plan {
  drafts = corrections.map(((number, found, replacement)) => {
    paragraph = paragraph_words(book, number)
    changes.locate(
      paragraph,
      words.measure(layout, found, paragraph[0].paragraph),
      words.measure(layout, replacement, paragraph[0].paragraph),
    )
  })

  planning.plan(layout, plating, book, drafts)
}

// The plan for a book that's printed by hand in the wide layout. Every correction has to fit.
pub fn all_fitted(
  lines_per_page: LinesPerPage,
  texts: [Str],
  corrections: [(Int, Str, Str)],
  plating: Plating = one_up,
) -> Plan {
  result =
    planned(printed_by_hand(texts, space: 5), corrections, plating, wide_layout(lines_per_page))
  expect result.made.size == corrections.size
  result
}
