// Draws books and corrections at random.
import random
import ./changes { Change }
import ./layouts { Layout }
import ./lines
import ./pages { Page }
import ./words { Kind, Paragraph, Word }

pub type Vocabulary =
  | numbers(count: Int)  // Each has a width of its own, whatever its digits.
  | letters              // One to five of "a", "b" or "c", which are 10 wide.

// With this many to choose from, no word is drawn twice.
pub const all_different = Vocabulary.numbers(1 << 60)

pub fn drawn_words(
  edit rng: random.Rng,
  vocabulary: Vocabulary,
  paragraph: Paragraph,
  count: Size,
) -> List<Word> {
  List.filled_by(count, _ => match vocabulary {
    :numbers(choices) => {
      id = rng.below(choices)
      Word { text: "{id}", width: [20, 30, 10, 45, 20, 30, 60][id % 7], paragraph }
    }
    :letters => {
      text = ["a", "b", "c"][rng.below(3)].repeat(1 + rng.below(5))
      Word { width: 10 * text.size, text, paragraph }
    }
  })
}

// Its paragraphs often run over a page, and some of its pages are blank. A line has up to
// `line_words`, and may be short or full, with any space. A page's `max_lines` leaves it `spare`
// lines or fewer.
pub fn drawn_book(
  edit rng: random.Rng,
  layout: Layout,
  vocabulary: Vocabulary,
  page_count: Size,
  spare: Size = 0,
  line_words: Size = 9,
) -> List<Page> {
  tightest = layout.space.tightest
  var book = List<Page>(), paragraph = Paragraph { number: 1, kind: :prose }
  for _ in 0..page_count {
    var page = Page { lines: [] }
    for at in 0..if rng.below(8) == 0 { 0 } else { 1 + rng.below(3) } {
      if rng.below(6) == 0 or (paragraph.kind is :exercise and (at == 0 or rng.below(2) == 0)) {
        kind: Kind = if rng.below(3) == 0 { :exercise } else { :prose }
        paragraph = Paragraph { number: paragraph.number + 1, kind }
      }

      drawn = drawn_words(edit rng, vocabulary, paragraph, 1 + rng.below(line_words))
      count = lines.leading_count(layout, drawn, tightest)
      var line = lines.spaced(layout, drawn[..count], is_justified: true)
      if rng.below(2) == 0 { line.space = tightest + rng.below(line.space - tightest + 1) }
      page.lines.push(line)
    }

    page.max_lines = page.lines.size + min(rng.below(2 * spare + 1), spare)
    book.push(page)
  }

  book
}

pub fn with_room(book: [Page]) -> List<Page> { book.map(page => Page { ..page, max_lines: none }) }

// How corrections are drawn, and how many words lie between two of them on average.
pub table Drafting | gap: Int {
  edits            | 2  // Each adds, cuts or replaces some of its words in a few places.
  rewordings       | 5  // Each has one to ten fresh words in place of all that it quotes.
}

// Quotes up to `most` words from this offset in the text.
pub fn drawn_change(
  edit rng: random.Rng,
  vocabulary: Vocabulary,
  text: [Word],
  start: Int,
  most: Int,
  drafting: Drafting = :edits,
) -> Change {
  paragraph = text[start].paragraph
  found = text[start..].first_items(1 + rng.below(most)).filter(word => word.paragraph == paragraph)
  replacement = match drafting {
    :edits => edited(edit rng, vocabulary, found)
    :rewordings => drawn_words(edit rng, vocabulary, paragraph, 1 + rng.below(10))
  }

  Change { at: text[..start].count(word => word.paragraph == paragraph), found, replacement }
}

fn edited(edit rng: random.Rng, vocabulary: Vocabulary, found: [Word]) -> List<Word> {
  var new = copy found, edits = 1 + rng.below(3)
  while edits > 0 or new.is_empty() or new == found {
    at = rng.below(new.size + 1)
    end = min(at + rng.below(2) * rng.below(5), new.size)
    added = drawn_words(edit rng, vocabulary, found[0].paragraph, rng.below(4))
    new = new[..at] + added + new[end..]
    edits -= 1
  }

  new
}

// Changes that don't overlap, any distance apart and in any order.
pub fn drawn_changes(
  edit rng: random.Rng,
  vocabulary: Vocabulary,
  text: [Word],
  most: Int,
  drafting: Drafting = :edits,
) -> List<Change> {
  var drawn = List<Change>(), start = 0
  while start < text.size {
    if rng.below(drafting.gap + 1) > 0 {
      start += 1
      continue
    }

    change = drawn_change(edit rng, vocabulary, text, start, most, drafting)
    start += change.found.size
    drawn.push(change)
  }

  rng.shuffle(edit drawn)
  drawn
}
