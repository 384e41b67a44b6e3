import random
import ./drawing { drawn_book, with_room }
import ./models { corrected_text }
import ./planning
import ./samples {
  full_page, last_word, planned, printed_by_hand, prose, shown_book, shown_pages, small_layout,
  text_of, two_up, two_words,
}

fn swapped(found: Str, replacement: Str) -> Size? {
  swapped_word(Change { at: 0, found: prose(found), replacement: prose(replacement) })
}

test "a typo fix swaps one word, and may quote others on either side" {
  expect swapped("a", "x") == 0 and swapped("a b", "x b") == 0
  expect swapped("a b c d", "a b x d") == 2 and swapped("a a b", "a b b") == 1
  for other in ["a b c", "x b y", "b a c", "a b", "a b c d", "a x x c", "a bc"] {
    expect swapped("a b c", other) is none
  }
}

// Returns none if the line is left with its old words.
fn new_space(printed_words: Str, space: Int, fixed: Str, is_last: Bool = false) -> Int? {
  words = prose(fixed)
  next: Paragraph? = if is_last { none } else { words[0].paragraph }
  line = Line { words: prose(printed_words), space }
  mended = mend_line(small_layout(), line, words, Next { was: next, now: next })
  if mended.words == words { mended.space } else { none }
}

test "only a full line with a fix is spaced again" {
  expect new_space("aa bb cc", 17, "aa b cc") == 22
  expect new_space("aa bb cc", 17, "aa bbb cc") == 12
  expect new_space("aa bb cc", 16, "aa b cc") == 16
  expect new_space("aa bb cc", 17, "aa b cc", is_last: true) == 17
  expect new_space("aaaaaaaaa", 30, "a") == 30
}

test "a line that a fix would make too wide takes the widest space that fits" {
  expect new_space("aa bb", 25, "aa bbbbb") == 25
  expect new_space("aa bb", 26, "aa bbbbb", is_last: each(false, true)) == 25
  expect new_space("aa bb", 25, "aa bbbbbbb") == 5
  expect new_space("aa bb", 25, "aa bbbbbbbb") is none
}

fn reprinted(texts: [Str], corrections: [(Int, Str, Str)]) -> Text {
  shown_book(planned(printed_by_hand(texts), corrections).pages)
}

test "two typo fixes keep their lines, but one correction of both words doesn't" {
  expect reprinted(["a b / c d"], [(1, "b", "x"), (1, "c", "y")]) == "a x / y d"
  expect reprinted(["a b / c d"], [(1, "b c", "x y")]) == "a x y d"
  expect reprinted(["a / b | c / d"], [(1, "b c", "x y")]) == "a x | y d"
}

test "a typo fix keeps its lines, whatever happens to its paragraph on another page" {
  poem: [Str] = ["a / b | | c / d"]
  expect reprinted(poem, [(1, "a", "a x x"), (1, "d", "y")]) == "a x x b |  | c / y"
  expect reprinted(poem, [(1, "a b c", "a c"), (1, "d", "y")]) == "a |  | c / y"
  expect reprinted(poem, [(1, "a", "y"), (1, "b c", "b c x")]) == "y / b |  | c x d"
}

test "a correction that waits doesn't cost a typo fix its lines" {
  expect reprinted(["a / b / c"], [(1, "a", "x"), (1, "c", "c {full_page}")]) == "x / b / c"
}

test "a typo fix that its line can't hold has the paragraph set again, and doesn't wait" {
  expect reprinted(["a b / c / d"], [(1, "b", "xxxxxxxx")]) == "a xxxxxxxx / c / d"
  expect reprinted(["a b / c / d"], [(1, "b", "xxxxxxxxx")]) == "a / xxxxxxxxx / c d"
}

test "a paragraph that words flow into is set again, and a fixed one beside it isn't" {
  var book = printed_by_hand(["{last_word} | a / b", "d / e"])
  book[0].max_lines = 1
  corrections: [(Int, Str, Str)] = [(1, last_word, two_words), (1, "b", "y"), (2, "e", "z")]
  result = planned(book, corrections, two_up, Layout { ..small_layout(), lines_per_page: 4 })
  expect shown_pages(result.pages)[1] == "xx a y / d / z"
}

// The first line is full, unless it's its paragraph's last.
fn first_space(texts: [Str], others: [(Int, Str, Str)] = []) -> Int {
  planned(printed_by_hand(texts), [(1, "aaa", "a")] + others).pages[0].lines[0].space
}

test "a page's last line is full only if its paragraph ran on in the last printing" {
  expect first_space(["aaa bbb cc | | dd"]) == 17
  expect first_space(["aaa bbb cc |", "dd"]) == 7
  expect first_space(["aaa bbb cc | dd"], [(1, "cc dd", "cc")]) == 15
}

// Swaps one word, and quotes up to three on each side. `first` is the earliest that it may quote.
fn quoted_fix(edit rng: random.Rng, paragraph: [Word], first: Int, at: Int, word: Word) -> Change {
  start = max(at - rng.below(4), first)
  end = min(at + 1 + rng.below(4), paragraph.size)
  replacement = paragraph[start..at] + [word] + paragraph[at + 1..end]
  Change { at: start, found: paragraph[start..end], replacement }
}

// Swaps the book's words for `text`, one for one. Only a line that no space can save is too wide.
fn fixed_by_hand(book: [Page], text: [Word]) -> List<Page> {
  var fixed = copy book, done = 0
  for edit page in fixed {
    for edit line in page.lines {
      new = text[done..done + line.words.size]
      done += new.size
      if new == line.words { continue }
      is_last = text.get(done)?.paragraph != new[0].paragraph
      if new.size > 1 and line.width() + new.size - 1 > 95 and not is_last { line.space = 30 }
      line.words = new
      while line.width() > 95 and line.space > 5 { line.space -= 1 }
    }
  }

  fixed
}

test "typo fixes change the lines as a compositor would" (seed: u64) {
  var rng = random.new(seed), fixes = List<Change>()
  var page_count = 1
  while rng.below(8) > 0 { page_count += 1 }
  book = with_room(drawn_book(edit rng, small_layout(), :letters, page_count, line_words: 4))
  may_widen = each(false, true)
  for paragraph in text_of(book).chunks_by(word => word.paragraph) {
    var first = 0, at = rng.below(8)
    while at < paragraph.size {
      length = 1 + rng.below(paragraph[at].text.size + if may_widen { 2 } else { 0 })
      word = Word {
        text: "x".repeat(length),
        width: 10 * length,
        paragraph: paragraph[at].paragraph,
      }

      change = quoted_fix(edit rng, paragraph, first, at, word)
      first = change.end()
      at = first + rng.below(8)
      fixes.push(change)
    }
  }

  expected = fixed_by_hand(book, corrected_text(book, fixes))
  result = planning.plan(small_layout(), two_up, book, fixes)
  expect result.pages.all(page => page.is_within(small_layout()))
  if not may_widen or expected.all(page => page.is_within(small_layout())) {
    expect result.pages == expected
  }
}
