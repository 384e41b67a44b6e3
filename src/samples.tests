// What the tests share.
import ./layouts { Layout, Spacing }
import ./lines { Line }
import ./pages { Page }
import ./plates { Plating }
import ./words { Paragraph, Word }

// Every letter is 10 wide, so a line has three words of two letters at normal spacing, and four
// when it's as tight as it can be.
pub fn small_layout() -> Layout {
  Layout {
    line_width: 95,
    lines_per_page: 3,
    space: Spacing { tightest: 5, normal: 15, loosest: 30 },
    widths: Map.of("abcdefghijklmnopqrstuvwxyz0123456789".char_list(), c => ("{c}", 10)),
  }
}

pub const two_up = Plating { pages_per_plate: 2, imposition: :consecutive }

pub fn prose(text: Str) -> List<Word> {
  words.measure(small_layout(), text, Paragraph { number: 1, kind: :prose })
}

pub fn shown(lines: [Line]) -> Text { lines.map(line => words.joined(line.words)).join(" / ") }

// A text that begins with a digit is an exercise.
pub fn kind_of(text: Str) -> words.Kind {
  if text[0].is_digit() { :exercise } else { :prose }
}

pub fn book_of(texts: [Str], layout: Layout = small_layout()) -> List<Page> {
  paragraphs = List.filled_by(texts.size, index => {
    words.measure(layout, texts[index], Paragraph {
      number: index + 1,
      kind: kind_of(texts[index]),
    })
  })

  pages.set_book(layout, paragraphs)
}

// In each paragraph, "/" ends a line and "|" a page. Every line has a space of 7.
pub fn printed_by_hand(texts: [Str]) -> List<Page> {
  var book: List<Page> = [Page { lines: [] }]
  for index, text in texts {
    paragraph = Paragraph { number: index + 1, kind: :prose }
    for turns, passage in text.split('|').list() {
      if turns > 0 { book.push(Page { lines: [] }) }
      for part in passage.split('/').filter(part => not part.is_blank()) {
        line = Line { words: words.measure(small_layout(), part, paragraph), space: 7 }
        book[book.size - 1].lines.push(line)
      }
    }
  }

  book
}

pub fn shown_pages(book: [Page]) -> List<Text> { book.map(page => shown(page.lines)) }

pub fn words_of(texts: [Str]) -> List<Word> { book_of(texts).flat_map(page => page.words()) }
