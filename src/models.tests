// Slow and plain answers about pages and their words, which the tests compare plans with. They
// stay apart from the code that they check, however alike the two look.
import ./changes { Change }
import ./layouts { Layout }
import ./lines
import ./pages { Page }
import ./samples { text_of }
import ./words { Word }

pub fn can_hold(layout: Layout, page: Page, words: [Word]) -> Bool {
  lines.fewest_lines(layout, words) <= (page.max_lines else layout.lines_per_page)
}

pub fn can_replace(layout: Layout, page: Page, words: [Word]) -> Bool {
  can_hold(layout, page, words) and exercises_in(words) == exercises_in(page.words())
}

fn exercises_in(words: [Word]) -> Set<Int> {
  Set.of(words.filter(word => word.is_in_exercise()).map(word => word.paragraph.number))
}

// The numbers of the pages that have the words from `start` to `end`.
pub fn pages_with(book: [Page], start: Int, end: Int) -> List<Int> {
  List.filled_by(book.size, index => index + 1).filter(number => {
    max(start, text_of(book[..number - 1]).size) < min(end, text_of(book[..number]).size)
  })
}

// Both printings have the word, on different pages.
pub fn moved_words(printed: [Page], new: [Page]) -> List<Word> {
  new_words = text_of(new)
  List
    .filled_by(printed.size, index => {
      printed[index].words()
        .filter(word => new_words.has(word) and not new[index].words().has(word))
    })
    .flatten()
}

// The book's words with these changes, made from the last to the first so that none shifts another.
pub fn corrected_text(book: [Page], made: [Change]) -> List<Word> {
  text_of(book).chunks_by(word => word.paragraph).flat_map(paragraph => {
    own = made.filter(change => change.paragraph() == paragraph[0].paragraph.number)
    var text = copy paragraph
    for change in own.sorted_by(each => -each.at) {
      text = text[..change.at] + change.replacement + text[change.at + change.found.size..]
    }

    text
  })
}
