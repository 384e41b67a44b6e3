import random
import ./samples {
  all_fitted, book_of, last_word, planned, printed_by_hand, shown, shown_book, shown_pages,
  small_layout, two_up, two_words, wide_layout, words_of,
}

fn after_reset(before: [Str], after: [Str], lines_per_page: Int = 3) -> Text {
  layout = Layout { ..small_layout(), lines_per_page }
  printed_page = book_of(before, layout)[0]
  shown(reset(layout, printed_page, printed_page, words_of(after), runs_on: false).lines)
}

test "a line is tightened to take a new word, and the others stand" {
  expect after_reset(["aa bb cc dd ee ff gg"], ["aa bb cc dd xx ee ff gg"])
    == "aa bb cc / dd xx ee ff / gg"
}

test "a line is loosened to make up for a lost word, and the others stand" {
  expect after_reset(["aa b c d ee ff gg hh"], ["aa b d ee ff gg hh"]) == "aa b d / ee ff gg / hh"
}

test "the lines before a change are tightened too, to save a new line" {
  expect after_reset(["aa bb cc dd ee ff"], ["aa bb cc dd ee ff xx yy"])
    == "aa bb cc dd / ee ff xx yy"
}

test "the nearest paragraph gives up a line, and only if the page is full" {
  before: [Str] = ["aa bb cc dd", "ee ff gg hh", "iiiiiiii"]
  after: [Str] = ["aa bb cc dd", "ee ff gg hh", "iiiiiiii xx"]
  expect after_reset(before, after, 5) == "aa bb cc / dd / ee ff gg hh / iiiiiiii / xx"
  expect after_reset(before, after, 6) == "aa bb cc / dd / ee ff gg / hh / iiiiiiii / xx"
}

fn reset_by_hand(before: [Str], after: [Str], lines_per_page: Int) -> List<Line> {
  layout = Layout { ..small_layout(), lines_per_page }
  printed_page = printed_by_hand(before)[0]
  reset(layout, printed_page, printed_page, words_of(after), runs_on: true).lines
}

test "unchanged paragraphs keep their lines and spaces, even if the last now runs on" {
  before: [Str] = ["a / b c", "dd", "e f / g h"]
  (old_lines, new) =
    (printed_by_hand(before)[0].lines, reset_by_hand(before, ["a b c", "xx", "e f g h"], 5))
  expect new[..2] == old_lines[..2] and new[3..] == old_lines[3..]
}

test "a changed paragraph gives up its lines before an unchanged one that's nearer" {
  before: [Str] = ["aa bb cc / dd", "e / f", "gggggggg"]
  expect shown(reset_by_hand(before, ["aa bb cc xx", "e f", "gggggggg yy"], 5))
    == "aa bb cc xx / e / f / gggggggg / yy"
}

test "if they can't all be kept, a paragraph that gives up no line still is" {
  before: [Str] = ["a / b", "c / d", "gggggggg"]
  expect shown(reset_by_hand(before, ["a b", "c d", "gggggggg yy"], 5))
    == "a / b / c d / gggggggg / yy"
}

type Length = Int where 1 <= it <= 9

test "words that haven't changed are set as they were" (paragraphs: List<List<Length>>) {
  texts = paragraphs.map(lengths => "b " + lengths.map(length => "a".repeat(length)).join(" "))
  book = book_of(texts.map(text => text[..]))
  for index, page in book {
    words = page.words()
    runs_on =
      book.get(index + 1) is some(next) and next.words()[0].paragraph == words.last()?.paragraph
    expect reset(small_layout(), page, page, words, runs_on) == page
  }
}

// The page is full, and its last paragraph grows by a line.
fn crowded(texts: [Str], fixes: [(Int, Str, Str)]) -> Text {
  book = printed_by_hand(texts + [last_word])
  layout = Layout { ..small_layout(), lines_per_page: book[0].lines.size }
  grown = (texts.size + 1, last_word, two_words)
  page = shown_pages(planned(book, fixes + [grown], two_up, layout).pages)[0]
  page.trim_suffix(" / ccccccccc / xx")
}

test "a paragraph with only typo fixes is the last to give up a line" {
  poems: [Str] = ["a / b", "d / e"]
  expect crowded(poems, []) == "a / b / d e"
  expect crowded(poems, [(2, "e", "y")]) == "a b / d / y"
  expect crowded(poems, [(1, "b", "x x"), (2, "e", "y")]) == "a x x / d / y"
  expect crowded(poems, [(1, "b", "x"), (2, "e", "y")]) == "a / x / d y"
}

const two_more_lines = (1, "aaa", "aaa jjjjjjjjj kkkkkkkkk")

test "an exercise keeps its lines if a cut on its page frees the room" {
  texts: [Str] = ["aaa", "b / c", "*d / e", "fffffffff / ggg"]
  expect shown_book(all_fitted(7, texts, [two_more_lines, (4, "fffffffff ggg", "ggg")]).pages)
    == "aaa / jjjjjjjjj / kkkkkkkkk / b c / d / e / ggg"
}

test "an exercise keeps its lines if a further paragraph has to give up enough" {
  texts: [Str] = ["aaa", "*b / c", "d / e / f / g"]
  result = all_fitted(7, texts, [two_more_lines])
  expect shown_book(result.pages) == "aaa / jjjjjjjjj / kkkkkkkkk / b / c / d e f g"
  expect result.pages[0].lines_of(2) == printed_by_hand(texts, space: 5)[0].lines_of(2)
}

// The page is full of verse. Some paragraphs grow, and some have a typo fixed.
fn expect_no_waste(edit rng: random.Rng) {
  var corrections = List<(Int, Str, Str)>(), fixed = List<Text>()
  texts = List.filled_by(2 + rng.below(6), _ => {
    "a" + ["", " / b", " / b / c", " / b / c / d", " / bbbbbbbbb / c"][rng.below(5)]
  })

  layout = wide_layout()
  printed_page = printed_by_hand(texts.map(text => text[..]), space: 5)[0]
  var spare = printed_page.lines.size - lines.fewest_lines(layout, printed_page.words())
  for index, text in texts {
    new = ["a", "a", "x", "x y", "jjjjjjjjj kkkkkkkkk a"][rng.below(if spare >= 2 { 5 } else { 3 })]
    if new.size > 1 { spare -= 2 }
    if new != "a" { corrections.push((index + 1, "a", new)) }
    fixed.push(text.replace("a", new))
  }

  page = all_fitted(printed_page.lines.size, texts.map(text => text[..]), corrections).pages[0]
  for index, text in texts {
    if fixed[index].size > text.size { continue }
    (was, now) = (printed_page.lines_of(index + 1), page.lines_of(index + 1))
    expect samples.shown(now) == fixed[index]
      or was.size - now.size > printed_page.lines.size - page.lines.size
  }
}

test "no paragraph loses its lines to leave enough empty ones to have kept them" (seed: u64) {
  var rng = random.new(seed)
  for _ in 0..20 { expect_no_waste(edit rng) }
}
