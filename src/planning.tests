import random
import ./drawing { drawn_book, drawn_changes, drawn_words, with_room }
import ./models { corrected_text }
import ./samples {
  book_of, full_page, last_word, loose_page, picture, planned, printed_by_hand, shown_book,
  shown_pages, small_layout, text_of, two_up, two_words,
}

test "a correction is contained on its own page if it can be" {
  result = planned(book_of([full_page, full_page, loose_page, "*11"]), [(3, "bb", "bb xx yy zz")])
  expect shown_pages(result.pages)[2] == "aa bb xx yy / zz cc dd / ee ff gg"
  expect result.outcomes == [Outcome { page: 3, obstacle: none }]
  expect result.changed_pages == [3] and result.plates == [2]
}

test "the older of two corrections gets the last room" {
  result = planned(book_of(["aaaaaaaaa ccccccccc"]), [
    (1, last_word, two_words),
    (1, "aaaaaaaaa", "x aaaaaaaaa"),
  ])
  expect result.outcomes.map(outcome => outcome.obstacle) == [none, some(:no_room)]
}

test "a later cut makes room for an earlier addition" {
  result =
    planned(book_of([full_page]), [(1, last_word, two_words), (1, "aaaaaaaaa bbbbbbbbb", "a")])
  expect shown_pages(result.pages) == ["a / ccccccccc / xx"]
}

test "a later correction that frees a line makes room, though it shortens nothing" {
  texts: [Str] = ["aaaaa bbbbbb ccccc"]
  result = planned(book_of(texts), [(1, "ccccc", "ccccc xxxxxxxxx"), (1, "bbbbbb", "bbb bbb")])
  expect shown_pages(result.pages) == ["aaaaa bbb / bbb ccccc / xxxxxxxxx"]
}

test "corrections that cancel out replace no plate" {
  result = planned(book_of([loose_page]), [(1, "aa bb", "aa"), (1, "cc", "bb cc")])
  expect result.outcomes.all(outcome => outcome.obstacle is none) and result.plates.is_empty()
}

fn reprinted(texts: [Str], corrections: [(Int, Str, Str)]) -> Text {
  shown_book(planned(printed_by_hand(texts), corrections).pages)
}

test "two typo fixes keep their lines, but one correction of both words doesn't" {
  expect reprinted(["a b / c d"], [(1, "b", "x"), (1, "c", "y")]) == "a x / y d"
  expect reprinted(["a b / c d"], [(1, "b c", "x y")]) == "a x y d"
  expect reprinted(["a / b | c / d"], [(1, "b c", "x y")]) == "a x | y d"
}

test "a typo fix keeps its lines, whatever happens to its paragraph on another page" {
  poem: [Str] = ["a / b | | c / d"]
  expect reprinted(poem, [(1, "a", "a x x"), (1, "d", "y")]) == "a x x b |  | c / y"
  expect reprinted(poem, [(1, "a b c", "a c"), (1, "d", "y")]) == "a |  | c / y"
  expect reprinted(poem, [(1, "a", "y"), (1, "b c", "b c x")]) == "y / b |  | c x d"
}

test "a correction that waits doesn't cost a typo fix its lines" {
  expect reprinted(["a / b / c"], [(1, "a", "x"), (1, "c", "c {full_page}")]) == "x / b / c"
}

test "a typo fix that its line can't hold has the paragraph set again, and doesn't wait" {
  expect reprinted(["a b / c / d"], [(1, "b", "xxxxxxxx")]) == "a xxxxxxxx / c / d"
  expect reprinted(["a b / c / d"], [(1, "b", "xxxxxxxxx")]) == "a / xxxxxxxxx / c d"
}

// The page is full, and its last paragraph grows by a line.
fn crowded(texts: [Str], fixes: [(Int, Str, Str)]) -> Text {
  book = printed_by_hand(texts + [last_word])
  layout = Layout { ..small_layout(), lines_per_page: book[0].lines.size }
  grown = (texts.size + 1, last_word, two_words)
  page = shown_pages(planned(book, fixes + [grown], two_up, layout).pages)[0]
  page.trim_suffix(" / ccccccccc / xx")
}

test "a paragraph with only typo fixes is the last to give up a line" {
  poems: [Str] = ["a / b", "d / e"]
  expect crowded(poems, []) == "a / b / d e"
  expect crowded(poems, [(2, "e", "y")]) == "a b / d / y"
  expect crowded(poems, [(1, "b", "x x"), (2, "e", "y")]) == "a x x / d / y"
  expect crowded(poems, [(1, "b", "x"), (2, "e", "y")]) == "a / x / d y"
}

test "a paragraph that words flow into is set again, and a fixed one beside it isn't" {
  var book = printed_by_hand(["{last_word} | a / b", "d / e"])
  book[0].max_lines = 1
  corrections: [(Int, Str, Str)] = [(1, last_word, two_words), (1, "b", "y"), (2, "e", "z")]
  result = planned(book, corrections, two_up, Layout { ..small_layout(), lines_per_page: 4 })
  expect shown_pages(result.pages)[1] == "xx a y / d / z"
}

// The first line is full, unless it's its paragraph's last.
fn first_space(texts: [Str], others: [(Int, Str, Str)] = []) -> Int {
  planned(printed_by_hand(texts), [(1, "aaa", "a")] + others).pages[0].lines[0].space
}

test "a page's last line is full only if its paragraph ran on in the last printing" {
  expect first_space(["aaa bbb cc | | dd"]) == 17
  expect first_space(["aaa bbb cc |", "dd"]) == 7
  expect first_space(["aaa bbb cc | dd"], [(1, "cc dd", "cc")]) == 15
}

// Gives some pages a picture below their lines, and puts some whole pages of pictures between them.
fn with_pictures(edit rng: random.Rng, layout: Layout, book: [Page]) -> List<Page> {
  var pictured = List<Page>()
  for page in book {
    if rng.below(4) == 0 { pictured.push(picture()) }
    size = rng.below(page.lines.size + 1)
    if rng.below(2) == 0 or page.lines[size..].any(line => line.words[0].is_in_exercise()) {
      pictured.push(page)
      continue
    }

    for part in [page.lines[..size], page.lines[size..]] {
      max_lines = MaxLines(min(part.size + rng.below(2), layout.lines_per_page))
      pictured.push(Page { lines: part, max_lines })
    }
  }

  pictured
}

test "printing after printing, the text has just the corrections that fit" (seed: u64) {
  var rng = random.new(seed)
  layout = Layout { ..small_layout(), lines_per_page: 3 + rng.below(6) }
  texts = List.filled_by(1 + rng.below(12), _ => {
    (mark, most) = if rng.below(3) == 0 { ("*1 ", 2) } else { ("", 25) }
    drawn =
      drawn_words(edit rng, :letters, Paragraph { number: 1, kind: :prose }, 1 + rng.below(most))
    mark + words.joined(drawn)
  })

  var book = book_of(texts.map(text => text[..]), layout)
  if each(false, true) { book = with_pictures(edit rng, layout, book) }
  limits = book.map(page => page.max_lines else layout.lines_per_page)
  var open = drawn_changes(edit rng, :letters, text_of(book), most: 6, drafting: :rewordings)
  exercises = book.map(page => page.exercises())

  for _ in 0..3 {
    result = plan(layout, two_up, book, open)
    var made = List<Change>(), waiting = List<Change>()
    for index, outcome in result.outcomes {
      change = open[index]
      if outcome.obstacle is none { made.push(change) } else { waiting.push(result.moved[index]) }
      first_word = if outcome.obstacle is none { change.replacement[0] } else { change.found[0] }
      expect result.pages[outcome.page - 1].words().has(first_word)
    }

    expect text_of(result.pages) == corrected_text(book, made)
    expect result.pages.map(page => page.exercises()) == exercises
    for index, page in result.pages { expect page.lines.size <= limits[index] }
    book = result.pages
    open = waiting
  }
}

// Swaps one word, and quotes up to three on each side. `first` is the earliest that it may quote.
fn quoted_fix(edit rng: random.Rng, paragraph: [Word], first: Int, at: Int, word: Word) -> Change {
  start = max(at - rng.below(4), first)
  end = min(at + 1 + rng.below(4), paragraph.size)
  replacement = paragraph[start..at] + [word] + paragraph[at + 1..end]
  Change { at: start, found: paragraph[start..end], replacement }
}

// Swaps the book's words for `text`, one for one. Only a line that no space can save is too wide.
fn fixed_by_hand(book: [Page], text: [Word]) -> List<Page> {
  var fixed = copy book, done = 0
  for edit page in fixed {
    for edit line in page.lines {
      new = text[done..done + line.words.size]
      done += new.size
      if new == line.words { continue }
      is_last = text.get(done)?.paragraph != new[0].paragraph
      if new.size > 1 and line.width() + new.size - 1 > 95 and not is_last { line.space = 30 }
      line.words = new
      while line.width() > 95 and line.space > 5 { line.space -= 1 }
    }
  }

  fixed
}

test "typo fixes change the lines as a compositor would" (seed: u64) {
  var rng = random.new(seed), fixes = List<Change>()
  var page_count = 1
  while rng.below(8) > 0 { page_count += 1 }
  book = with_room(drawn_book(edit rng, small_layout(), :letters, page_count, line_words: 4))
  may_widen = each(false, true)
  for paragraph in text_of(book).chunks_by(word => word.paragraph) {
    var first = 0, at = rng.below(8)
    while at < paragraph.size {
      length = 1 + rng.below(paragraph[at].text.size + if may_widen { 2 } else { 0 })
      word = Word {
        text: "x".repeat(length),
        width: 10 * length,
        paragraph: paragraph[at].paragraph,
      }

      change = quoted_fix(edit rng, paragraph, first, at, word)
      first = change.end()
      at = first + rng.below(8)
      fixes.push(change)
    }
  }

  expected = fixed_by_hand(book, corrected_text(book, fixes))
  result = plan(small_layout(), two_up, book, fixes)
  expect result.pages.all(page => page.is_within(small_layout()))
  if not may_widen or expected.all(page => page.is_within(small_layout())) {
    expect result.pages == expected
  }
}
