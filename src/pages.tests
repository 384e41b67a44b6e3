import ./samples { book_of, shown_pages }

test "prose runs on to the next page" {
  book = book_of(["aa", "bb", "cc dd ee ff gg"])
  expect shown_pages(book) == ["aa / bb / cc dd ee", "ff gg"]
}

test "an exercise that would be split starts the next page" {
  book = book_of(["aa", "bb", "*11 dd ee ff gg", "*22 hh"])
  expect shown_pages(book) == ["aa / bb", "11 dd ee / ff gg / 22 hh"]
  expect book.map(page => page.exercises()) == [[], [3, 4]]
}

test "an exercise may fill a page, and no more" {
  expect book_of(["*11 bb cc dd ee ff gg hh ii"]).size == 1
  expect book_of(["aa", "*11 bb cc dd ee ff gg hh ii jj"]) fails ExerciseTooLong { index: 1 }
}
