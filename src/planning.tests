import random
import ./drawing { drawn_book, drawn_changes, drawn_words, with_room }
import ./models { can_replace, corrected_text }
import ./samples {
  book_of, one_up, paragraph_words, picture, planned, printed_by_hand, shown_book, shown_pages,
  small_layout, text_of, two_up,
}
import ./words

// No two of these words can share a line.
const full_page = "aaaaaaaaa bbbbbbbbb ccccccccc"
const loose_page = "aa bb cc dd ee ff gg"
const last_word = "ccccccccc"
const two_words = "ccccccccc xx"

test "a correction is contained on its own page if it can be" {
  result = planned(book_of([full_page, full_page, loose_page, "*11"]), [(3, "bb", "bb xx yy zz")])
  expect shown_pages(result.pages)[2] == "aa bb xx yy / zz cc dd / ee ff gg"
  expect result.outcomes == [Outcome { page: 3, obstacle: none }]
  expect result.changed_pages == [3] and result.plates == [2]
}

test "prose spills toward the page that's on the same plate" {
  back = planned(book_of([loose_page, full_page, loose_page]), [(2, last_word, two_words)])
  expect back.changed_pages == [1, 2] and back.plates == [1]
  on = planned(book_of([full_page, loose_page, full_page, loose_page]), [
    (3, last_word, "xx {last_word}"),
  ])
  expect on.changed_pages == [3, 4] and on.plates == [2]
}

test "front matter changes which neighbor is on the same plate" {
  texts: [Str] = [loose_page, full_page, loose_page]
  result = planned(book_of(texts), [(2, last_word, "xx {last_word}")], Plating {
    ..two_up,
    pages_before: 1,
  })

  expect result.changed_pages == [2, 3] and result.plates == [2]
}

test "prose spills toward a plate that has to be replaced anyway" {
  texts: [Str] = [loose_page, full_page, loose_page]
  grown = (2, "bbbbbbbbb", "bbbbbbbbb xx")
  expect planned(book_of(texts), [(1, "aa", "zz"), grown], one_up).plates == [1, 2]
  expect planned(book_of(texts), [(3, "aa", "zz"), grown], one_up).plates == [2, 3]
}

test "room is taken from two pages away, and no further" {
  near = planned(book_of([full_page, full_page, loose_page]), [(1, last_word, "xx {last_word}")])
  expect near.changed_pages == [1, 2, 3]
  far = planned(book_of([full_page, full_page, full_page, loose_page]), [(1, last_word, two_words)])
  expect far.outcomes == [Outcome { page: 1, obstacle: :no_room }] and far.plates.is_empty()
}

test "a page whose new words all go overleaf hasn't changed" {
  result = planned(book_of([full_page, full_page, loose_page]), [(2, last_word, two_words)])
  expect result.changed_pages == [3] and result.plates == [2]
}

test "a correction costs no more plates for quoting words from the next page" {
  texts: [Str] = [loose_page, "{full_page} dddddddd ee"]
  expect planned(book_of(texts), [(2, last_word, "xx {last_word}")]).plates == [1]
  expect planned(book_of(texts), [(2, "{last_word} dddddddd", "xx {last_word} dddddddd")]).plates
    == [1]
}

test "words added at a page's head or foot go to its neighbor, if that saves a plate" {
  head = planned(book_of([full_page, loose_page, "cc aaaaaaaaa bbbbbbbbb"]), [
    (3, "cc", "xx yy zz ww cc"),
  ])
  expect head.changed_pages == [2] and head.plates == [1]
  foot =
    planned(book_of([full_page, "aaaaaaaaa bbbbbbbbb cc", "dd"]), [(2, "cc", "cc xx yy zz ww")])
  expect foot.changed_pages == [3] and foot.plates == [2]
}

test "a correction waits rather than move an exercise" {
  result = planned(book_of(["aaaaaaaaa ccccccccc", "*11", "dd"]), [(1, last_word, two_words)])
  expect result.outcomes == [Outcome { page: 1, obstacle: :exercise_would_move }]
  expect result.changed_pages.is_empty()
}

test "a page with a picture takes no more lines than are left beside it" {
  var book = book_of(["aaaaaaaaa ccccccccc"])
  expect planned(book, [(1, last_word, two_words)]).changed_pages == [1]
  book[0].max_lines = 2
  expect planned(book, [(1, last_word, two_words)]).outcomes[0].obstacle == :no_room
}

test "prose crosses a page that's all pictures, which is one of the two nearby pages" {
  var book = book_of([full_page, loose_page])
  grown = (1, last_word, "xx ccccccccc")
  book.insert(1, picture())
  expect planned(book, [grown]).changed_pages == [1, 3]
  book.insert(1, picture())
  expect planned(book, [grown]).outcomes[0].obstacle == :no_room
}

test "crossing a page that's all pictures doesn't cost its plate" {
  var book = book_of([loose_page, full_page, loose_page])
  book.insert(2, picture())
  corrections: [(Int, Str, Str)] = [(3, "aa", "zz"), (2, "bbbbbbbbb", "bbbbbbbbb xx")]
  expect planned(book, corrections, one_up).plates == [2, 4]
}

test "the older of two corrections gets the last room" {
  result = planned(book_of(["aaaaaaaaa ccccccccc"]), [
    (1, last_word, two_words),
    (1, "aaaaaaaaa", "x aaaaaaaaa"),
  ])
  expect result.outcomes.map(outcome => outcome.obstacle) == [none, some(:no_room)]
}

test "a later cut makes room for an earlier addition" {
  result =
    planned(book_of([full_page]), [(1, last_word, two_words), (1, "aaaaaaaaa bbbbbbbbb", "a")])
  expect shown_pages(result.pages) == ["a / ccccccccc / xx"]
}

test "a later correction that frees a line makes room, though it shortens nothing" {
  texts: [Str] = ["aaaaa bbbbbb ccccc"]
  result = planned(book_of(texts), [(1, "ccccc", "ccccc xxxxxxxxx"), (1, "bbbbbb", "bbb bbb")])
  expect shown_pages(result.pages) == ["aaaaa bbb / bbb ccccc / xxxxxxxxx"]
}

test "corrections that cancel out replace no plate" {
  result = planned(book_of([loose_page]), [(1, "aa bb", "aa"), (1, "cc", "bb cc")])
  expect result.outcomes.all(outcome => outcome.obstacle is none) and result.plates.is_empty()
}

fn reprinted(texts: [Str], corrections: [(Int, Str, Str)]) -> Text {
  shown_book(planned(printed_by_hand(texts), corrections).pages)
}

test "two typo fixes keep their lines, but one correction of both words doesn't" {
  expect reprinted(["a b / c d"], [(1, "b", "x"), (1, "c", "y")]) == "a x / y d"
  expect reprinted(["a b / c d"], [(1, "b c", "x y")]) == "a x y d"
  expect reprinted(["a / b | c / d"], [(1, "b c", "x y")]) == "a x | y d"
}

test "a typo fix keeps its lines, whatever happens to its paragraph on another page" {
  poem: [Str] = ["a / b | | c / d"]
  expect reprinted(poem, [(1, "a", "a x x"), (1, "d", "y")]) == "a x x b |  | c / y"
  expect reprinted(poem, [(1, "a b c", "a c"), (1, "d", "y")]) == "a |  | c / y"
  expect reprinted(poem, [(1, "a", "y"), (1, "b c", "b c x")]) == "y / b |  | c x d"
}

test "a correction that waits doesn't cost a typo fix its lines" {
  expect reprinted(["a / b / c"], [(1, "a", "x"), (1, "c", "c {full_page}")]) == "x / b / c"
}

test "a typo fix that its line can't hold has the paragraph set again, and doesn't wait" {
  expect reprinted(["a b / c / d"], [(1, "b", "xxxxxxxx")]) == "a xxxxxxxx / c / d"
  expect reprinted(["a b / c / d"], [(1, "b", "xxxxxxxxx")]) == "a / xxxxxxxxx / c d"
}

// The page is full, and its last paragraph grows by a line.
fn crowded(texts: [Str], fixes: [(Int, Str, Str)]) -> Text {
  book = printed_by_hand(texts + [last_word])
  layout = Layout { ..small_layout(), lines_per_page: book[0].lines.size }
  grown = (texts.size + 1, last_word, two_words)
  page = shown_pages(planned(book, fixes + [grown], two_up, layout).pages)[0]
  page.trim_suffix(" / ccccccccc / xx")
}

test "a paragraph with only typo fixes is the last to give up a line" {
  poems: [Str] = ["a / b", "d / e"]
  expect crowded(poems, []) == "a / b / d e"
  expect crowded(poems, [(2, "e", "y")]) == "a b / d / y"
  expect crowded(poems, [(1, "b", "x x"), (2, "e", "y")]) == "a x x / d / y"
  expect crowded(poems, [(1, "b", "x"), (2, "e", "y")]) == "a / x / d y"
}

test "a paragraph that words flow into is set again, and a fixed one beside it isn't" {
  var book = printed_by_hand(["{last_word} | a / b", "d / e"])
  book[0].max_lines = 1
  corrections: [(Int, Str, Str)] = [(1, last_word, two_words), (1, "b", "y"), (2, "e", "z")]
  result = planned(book, corrections, two_up, Layout { ..small_layout(), lines_per_page: 4 })
  expect shown_pages(result.pages)[1] == "xx a y / d / z"
}

// The first line is full, unless it's its paragraph's last.
fn first_space(texts: [Str], others: [(Int, Str, Str)] = []) -> Int {
  planned(printed_by_hand(texts), [(1, "aaa", "a")] + others).pages[0].lines[0].space
}

test "a page's last line is full only if its paragraph ran on in the last printing" {
  expect first_space(["aaa bbb cc | | dd"]) == 17
  expect first_space(["aaa bbb cc |", "dd"]) == 7
  expect first_space(["aaa bbb cc | dd"], [(1, "cc dd", "cc")]) == 15
}

// Gives some pages a picture below their lines, and puts some whole pages of pictures between them.
fn with_pictures(edit rng: random.Rng, layout: Layout, book: [Page]) -> List<Page> {
  var pictured = List<Page>()
  for page in book {
    if rng.below(4) == 0 { pictured.push(picture()) }
    size = rng.below(page.lines.size + 1)
    if rng.below(2) == 0 or page.lines[size..].any(line => line.words[0].is_in_exercise()) {
      pictured.push(page)
      continue
    }

    for part in [page.lines[..size], page.lines[size..]] {
      max_lines = MaxLines(min(part.size + rng.below(2), layout.lines_per_page))
      pictured.push(Page { lines: part, max_lines })
    }
  }

  pictured
}

test "printing after printing, the text has just the corrections that fit" (seed: u64) {
  var rng = random.new(seed)
  layout = Layout { ..small_layout(), lines_per_page: 3 + rng.below(6) }
  texts = List.filled_by(1 + rng.below(12), _ => {
    (mark, most) = if rng.below(3) == 0 { ("*1 ", 2) } else { ("", 25) }
    drawn =
      drawn_words(edit rng, :letters, Paragraph { number: 1, kind: :prose }, 1 + rng.below(most))
    mark + words.joined(drawn)
  })

  var book = book_of(texts.map(text => text[..]), layout)
  if each(false, true) { book = with_pictures(edit rng, layout, book) }
  limits = book.map(page => page.max_lines else layout.lines_per_page)
  var open = drawn_changes(edit rng, :letters, text_of(book), most: 6, drafting: :rewordings)
  exercises = book.map(page => page.exercises())

  for _ in 0..3 {
    result = plan(layout, two_up, book, open)
    var made = List<Change>(), waiting = List<Change>()
    for index, outcome in result.outcomes {
      change = open[index]
      if outcome.obstacle is none { made.push(change) } else { waiting.push(result.moved[index]) }
      first_word = if outcome.obstacle is none { change.replacement[0] } else { change.found[0] }
      expect result.pages[outcome.page - 1].words().has(first_word)
    }

    expect text_of(result.pages) == corrected_text(book, made)
    expect result.pages.map(page => page.exercises()) == exercises
    for index, page in result.pages { expect page.lines.size <= limits[index] }
    book = result.pages
    open = waiting
  }
}

// Swaps one word, and quotes up to three on each side. `first` is the earliest that it may quote.
fn quoted_fix(edit rng: random.Rng, paragraph: [Word], first: Int, at: Int, word: Word) -> Change {
  start = max(at - rng.below(4), first)
  end = min(at + 1 + rng.below(4), paragraph.size)
  replacement = paragraph[start..at] + [word] + paragraph[at + 1..end]
  Change { at: start, found: paragraph[start..end], replacement }
}

// Swaps the book's words for `text`, one for one. Only a line that no space can save is too wide.
fn fixed_by_hand(book: [Page], text: [Word]) -> List<Page> {
  var fixed = copy book, done = 0
  for edit page in fixed {
    for edit line in page.lines {
      new = text[done..done + line.words.size]
      done += new.size
      if new == line.words { continue }
      is_last = text.get(done)?.paragraph != new[0].paragraph
      if new.size > 1 and line.width() + new.size - 1 > 95 and not is_last { line.space = 30 }
      line.words = new
      while line.width() > 95 and line.space > 5 { line.space -= 1 }
    }
  }

  fixed
}

test "typo fixes change the lines as a compositor would" (seed: u64) {
  var rng = random.new(seed), fixes = List<Change>()
  var page_count = 1
  while rng.below(8) > 0 { page_count += 1 }
  book = with_room(drawn_book(edit rng, small_layout(), :letters, page_count, line_words: 4))
  may_widen = each(false, true)
  for paragraph in text_of(book).chunks_by(word => word.paragraph) {
    var first = 0, at = rng.below(8)
    while at < paragraph.size {
      length = 1 + rng.below(paragraph[at].text.size + if may_widen { 2 } else { 0 })
      word = Word {
        text: "x".repeat(length),
        width: 10 * length,
        paragraph: paragraph[at].paragraph,
      }

      change = quoted_fix(edit rng, paragraph, first, at, word)
      first = change.end()
      at = first + rng.below(8)
      fixes.push(change)
    }
  }

  expected = fixed_by_hand(book, corrected_text(book, fixes))
  result = plan(small_layout(), two_up, book, fixes)
  expect result.pages.all(page => page.is_within(small_layout()))
  if not may_widen or expected.all(page => page.is_within(small_layout())) {
    expect result.pages == expected
  }
}

// The words are all different, and most are short, so that a page can be tightened to take more.
fn numbered_words(edit rng: random.Rng, first: Int, most: Int) -> Text {
  List
    .filled_by(1 + rng.below(most), index => {
      (360 + first + index).to_radix(36, 2) + if rng.below(5) == 0 { "aaa" } else { "" }
    })
    .join(" ")
}

// Tries every pair of page breaks. Returns none if no pair makes room.
fn fewest_plates_by_search(plating: Plating, book: [Page], text: [Word]) -> Int? {
  (layout, printed) = (small_layout(), book.map(page => page.words()))
  var counts = List<Int>()
  for a in 0..=text.size {
    if not can_replace(layout, book[0], text[..a]) { continue }
    for b in a..=text.size {
      new = [text[..a], text[a..b], text[b..]]
      if not (can_replace(layout, book[1], new[1]) and can_replace(layout, book[2], new[2])) {
        continue
      }

      changed = [0, 1, 2].filter(index => new[index] != printed[index])
      counts.push(Set.of(changed.map(index => plating.plate_of(index + 1))).size)
    }
  }

  counts.min()
}

test "no page breaks would make a correction with fewer plates" (seed: u64) {
  var rng = random.new(seed)
  texts = List.filled_by(9, index => {
    if rng.below(8) == 0 { "*{index}" } else { numbered_words(edit rng, 20 * index, 20) }
  })

  var book = book_of(texts.map(text => text[..]))
  if each(false, true) { book.insert(rng.below(3), picture()) }
  book.truncate(3)
  all = text_of(book)
  plating = Plating { ..two_up, imposition: each(:consecutive, :folded), pages_before: each(0, 1) }

  // Each correction quotes a few words near a page break, and adds some or replaces one.
  for page_break in [book[0].words().size, all.size - book[2].words().size] {
    for start in max(page_break - 3, 0)..=min(page_break, all.size - 1) {
      paragraph = all[start].paragraph
      found = all[start..].first_items(1 + rng.below(4)).filter(word => word.paragraph == paragraph)
      kept = rng.below(found.size + 1)
      added = words.measure(small_layout(), numbered_words(edit rng, 200, 6), paragraph)
      replacement = found[..kept] + added + found[min(kept + rng.below(2), found.size)..]
      change = changes.locate(paragraph_words(book, paragraph.number), found, replacement)

      result = plan(small_layout(), plating, book, [change])
      plate_count: Int? = if result.made.is_empty() { none } else { result.plates.size }
      text = all[..start] + replacement + all[start + found.size..]
      expect plate_count == fewest_plates_by_search(plating, book, text)
    }
  }
}
