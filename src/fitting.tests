import ./samples { book_of, full_page, last_word, planned, shown_pages, two_words }

test "the older of two corrections gets the last room" {
  result = planned(book_of(["aaaaaaaaa ccccccccc"]), [
    (1, last_word, two_words),
    (1, "aaaaaaaaa", "x aaaaaaaaa"),
  ])
  expect result.outcomes.map(outcome => outcome.obstacle) == [none, some(:no_room)]
}

test "a later cut makes room for an earlier addition" {
  result =
    planned(book_of([full_page]), [(1, last_word, two_words), (1, "aaaaaaaaa bbbbbbbbb", "a")])
  expect shown_pages(result.pages) == ["a / ccccccccc / xx"]
}

test "a later correction that frees a line makes room, though it shortens nothing" {
  texts: [Str] = ["aaaaa bbbbbb ccccc"]
  result = planned(book_of(texts), [(1, "ccccc", "ccccc xxxxxxxxx"), (1, "bbbbbb", "bbb bbb")])
  expect shown_pages(result.pages) == ["aaaaa bbb / bbb ccccc / xxxxxxxxx"]
}
