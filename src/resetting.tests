import ./samples { book_of, shown, small_layout, words_of }

fn after_reset(before: [Str], after: [Str], lines_per_page: Int = 3) -> Text {
  layout = Layout { ..small_layout(), lines_per_page }
  shown(reset(layout, book_of(before, layout)[0], words_of(after), runs_on: false).lines)
}

test "a line is tightened to take a new word, and the others stand" {
  expect after_reset(["aa bb cc dd ee ff gg"], ["aa bb cc dd xx ee ff gg"])
    == "aa bb cc / dd xx ee ff / gg"
}

test "a line is loosened to make up for a lost word, and the others stand" {
  expect after_reset(["aa b c d ee ff gg hh"], ["aa b d ee ff gg hh"]) == "aa b d / ee ff gg / hh"
}

test "the lines before a change are tightened too, to save a new line" {
  expect after_reset(["aa bb cc dd ee ff"], ["aa bb cc dd ee ff xx yy"])
    == "aa bb cc dd / ee ff xx yy"
}

test "the nearest paragraph gives up a line, and only if the page is full" {
  before: [Str] = ["aa bb cc dd", "ee ff gg hh", "iiiiiiii"]
  after: [Str] = ["aa bb cc dd", "ee ff gg hh", "iiiiiiii xx"]
  expect after_reset(before, after, 5) == "aa bb cc / dd / ee ff gg hh / iiiiiiii / xx"
  expect after_reset(before, after, 6) == "aa bb cc / dd / ee ff gg / hh / iiiiiiii / xx"
}

type Length = Int where 1 <= it <= 9

test "words that haven't changed are set as they were" (paragraphs: List<List<Length>>) {
  texts = paragraphs.map(lengths => "b " + lengths.map(length => "a".repeat(length)).join(" "))
  book = book_of(texts.map(text => text[..]))
  for index, page in book {
    words = page.words()
    runs_on =
      book.get(index + 1) is some(next) and next.words()[0].paragraph == words.last()?.paragraph
    expect reset(small_layout(), page, words, runs_on) == page
  }
}
