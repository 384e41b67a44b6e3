import ./samples { book_of, shown_pages, small_layout }

fn line(paragraph: Int, text: Str, space: Int? = none, kind: Kind = :prose) -> SentLine {
  SentLine { paragraph, kind, text, space, width: none }
}

fn exercise(paragraph: Int, text: Str = "11") -> SentLine { line(paragraph, text, kind: :exercise) }

fn page(lines: [SentLine], max_lines: MaxLines? = none) -> SentPage {
  SentPage { lines, max_lines, number: none }
}

// Each is its page, its line and its error.
fn problems_in(sent: [SentPage]) -> List<Text> {
  _ = take_over(small_layout(), sent) catch bad {
    return bad.problems.map(each => "{each.page} {each.line} {each.error.name}")
  }

  []
}

test "the words stay on the lines and pages that they were sent on" {
  book = take_over(small_layout(), [
    page([]),
    page([line(1, " aa \t b"), line(1, "c")], 2),
    page([line(1, "dd ee ff gg"), exercise(2)]),
    page([], 0),
  ])

  expect shown_pages(book) == ["", "aa b / c", "dd ee ff gg / 11", ""]
  expect book.map(each => Int(each.line_limit(small_layout()))) == [3, 2, 3, 0]
}

test "a line keeps its space, or else is justified unless it ends its paragraph" {
  book = take_over(small_layout(), [
    page([line(1, "a b", 6), line(1, "a", 30), line(1, "aa bb cc")]),
    page([]),
    page([line(1, "aa bb cc"), line(2, "a b"), line(2, "aa bb cc dd")]),
  ])

  expect book.flat_map(each => each.lines.map(set => Int(set.space))) == [6, 30, 17, 15, 30, 5]
}

test "a line gets the first error that applies" {
  (faulty, error) = each(
    (line(9, " ", 99), "blank"),
    (line(9, "aaaaaaaaaa ?", 99), "no_width"),
    (line(9, "aaaaaaaaaa", 31), "bad_space"),
    (line(9, "a", 4), "bad_space"),
    (line(9, "a b", Int.min_value()), "bad_space"),
    (line(9, "aaaaaaaaaa"), "too_wide"),
    (line(9, "aa bb cc dd", 6), "too_wide"),
    (line(9, "aa bb cc ddd"), "too_wide"),
    (line(9, "aa bb cc dd"), "out_of_order"),
    (line(1, "aa"), "out_of_order"),
    (exercise(1), "exercise_split"),
    (exercise(2), "too_many_lines"),
  )

  expect problems_in([page([exercise(1)]), page([]), page([faulty], 0)]) == ["3 1 {error}"]
}

test "the first line is paragraph 1, and each other follows the line before it, even a faulty one" {
  number = each(0, 2, -1, Int.min_value(), Int.max_value())
  expect problems_in([page([]), page([line(number, "a"), line(number, "b")])])
    == ["2 1 out_of_order"]
  expect problems_in([page([line(1, ""), line(2, "a"), line(1, "a")]), page([line(2, "a")])])
    == ["1 1 blank", "1 3 out_of_order"]
  expect problems_in([page([line(Int.max_value(), "a"), line(Int.min_value(), "a")])]).size == 2
}

test "only the first 100 faulty lines are listed" {
  problems = problems_in([page(List.filled(each(103, 104, 500), line(1, "a")))])
  expect problems == List.filled_by(100, index => "1 {index + 4} too_many_lines")
}

type Length = Int where 1 <= it <= 9

test "a book that the service set comes back the same, with or without its spaces" (
  paragraphs: List<(Bool, List<Length>)>,
) {
  texts = paragraphs.map(((is_exercise, lengths)) => {
    spellings = lengths.map(length => "a".repeat(length))
    if is_exercise {
      "*1 " + spellings.first_items(2).join(" ")
    } else {
      "b " + spellings.join(" ")
    }
  })

  (book, has_spaces) = (book_of(texts.map(text => text[..])), each(false, true))
  sent = book.map(printed_page => page(printed_page.lines.map(set => {
    Paragraph { number, kind } = set.words[0].paragraph
    line(number, words.joined(set.words), if has_spaces { Int(set.space) } else { none }, kind)
  })))

  expect take_over(small_layout(), sent) == book
}
