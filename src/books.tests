import ./samples { book_of, prose, small_layout }

// Its pages are "aa bb cc / dd / ee" and "11 ff gg / hh".
fn sample() -> List<Page> { book_of(["aa bb cc dd", "ee", "*11 ff gg hh"]) }

fn change(at: Size, found: Str) -> Change {
  Change { at, found: prose(found), replacement: prose("xx") }
}

fn accepts(book: [Page], open: [Change] = []) -> Bool { can_be_planned(small_layout(), book, open) }

test "a book can't be planned with an empty line, or its paragraphs out of order" {
  var emptied = sample()
  emptied[0].lines[1].words.clear()
  expect accepts(sample()) and not accepts(emptied) and not accepts(sample().reversed())
}

test "a book can't be planned with an exercise on two pages, even with a blank one between" {
  var book = sample()
  last = book[1].lines.split_off(1)
  book.extend([Page { lines: [] }, Page { lines: last }])
  expect not accepts(book)
}

test "each open correction has to point at its own words, and be fit to set" {
  expect accepts(sample(), [change(2, "cc dd"), change(1, "bb")])
  expect not accepts(sample(), [change(2, "cc dd"), change(1, "bb cc")])
  expect not accepts(sample(), [change(each(1, 3, 4), "cc dd")])

  var wide = change(0, "aa")
  wide.replacement[0].width = 96
  expect not accepts(sample(), [wide])
}
