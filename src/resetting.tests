import ./samples { book_of, printed_by_hand, shown, small_layout, words_of }

fn after_reset(before: [Str], after: [Str], lines_per_page: Int = 3) -> Text {
  layout = Layout { ..small_layout(), lines_per_page }
  printed = book_of(before, layout)[0]
  shown(reset(layout, printed, printed, words_of(after), runs_on: false).lines)
}

test "a line is tightened to take a new word, and the others stand" {
  expect after_reset(["aa bb cc dd ee ff gg"], ["aa bb cc dd xx ee ff gg"])
    == "aa bb cc / dd xx ee ff / gg"
}

test "a line is loosened to make up for a lost word, and the others stand" {
  expect after_reset(["aa b c d ee ff gg hh"], ["aa b d ee ff gg hh"]) == "aa b d / ee ff gg / hh"
}

test "the lines before a change are tightened too, to save a new line" {
  expect after_reset(["aa bb cc dd ee ff"], ["aa bb cc dd ee ff xx yy"])
    == "aa bb cc dd / ee ff xx yy"
}

test "the nearest paragraph gives up a line, and only if the page is full" {
  before: [Str] = ["aa bb cc dd", "ee ff gg hh", "iiiiiiii"]
  after: [Str] = ["aa bb cc dd", "ee ff gg hh", "iiiiiiii xx"]
  expect after_reset(before, after, 5) == "aa bb cc / dd / ee ff gg hh / iiiiiiii / xx"
  expect after_reset(before, after, 6) == "aa bb cc / dd / ee ff gg / hh / iiiiiiii / xx"
}

fn reset_by_hand(before: [Str], after: [Str], lines_per_page: Int) -> List<Line> {
  layout = Layout { ..small_layout(), lines_per_page }
  printed = printed_by_hand(before)[0]
  reset(layout, printed, printed, words_of(after), runs_on: true).lines
}

test "unchanged paragraphs keep their lines and spaces, even if the last now runs on" {
  before: [Str] = ["a / b c", "dd", "e f / g h"]
  (printed, new) =
    (printed_by_hand(before)[0].lines, reset_by_hand(before, ["a b c", "xx", "e f g h"], 5))
  expect new[..2] == printed[..2] and new[3..] == printed[3..]
}

test "a changed paragraph gives up its lines before an unchanged one that's nearer" {
  before: [Str] = ["aa bb cc / dd", "e / f", "gggggggg"]
  expect shown(reset_by_hand(before, ["aa bb cc xx", "e f", "gggggggg yy"], 5))
    == "aa bb cc xx / e / f / gggggggg / yy"
}

test "if they can't all be kept, a paragraph that gives up no line still is" {
  before: [Str] = ["a / b", "c / d", "gggggggg"]
  expect shown(reset_by_hand(before, ["a b", "c d", "gggggggg yy"], 5))
    == "a / b / c d / gggggggg / yy"
}

type Length = Int where 1 <= it <= 9

test "words that haven't changed are set as they were" (paragraphs: List<List<Length>>) {
  texts = paragraphs.map(lengths => "b " + lengths.map(length => "a".repeat(length)).join(" "))
  book = book_of(texts.map(text => text[..]))
  for index, page in book {
    words = page.words()
    runs_on =
      book.get(index + 1) is some(next) and next.words()[0].paragraph == words.last()?.paragraph
    expect reset(small_layout(), page, page, words, runs_on) == page
  }
}
