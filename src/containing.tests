import random
import ./drawing { all_different, drawn_book, drawn_change }
import ./models { can_hold, pages_with }
import ./pages { Page }
import ./planning { Outcome }
import ./plates { Plating }
import ./samples {
  all_fitted, book_of, full_page, loose_page, one_up, planned, shown_book, shown_pages, text_of,
  two_up, wide_layout,
}

test "a correction is contained on its own page if it can be" {
  result = planned(book_of([full_page, full_page, loose_page, "*11"]), [(3, "bb", "bb xx yy zz")])
  expect shown_pages(result.pages)[2] == "aa bb xx yy / zz cc dd / ee ff gg"
  expect result.outcomes == [Outcome { page: 3, obstacle: none }]
  expect result.changed_pages == [3] and result.plates == [2]
}

test "a cut on one page leaves the next alone, though it begins with the same word" {
  cut = each(
    (1, "the cat ran the", "the"),
    (1, "saw it the cat ran the dog sat", "saw it the dog sat"),
  )
  result = all_fitted(3, ["we saw it / the cat ran | the dog / sat / up"], [cut])
  expect shown_book(result.pages) == "we saw it | the dog / sat / up"
    and result.changed_pages == [1]
}

test "a cut that's quoted across a page break is made on one page, if that gives the same words" {
  result = all_fitted(3, ["we saw / the cat | the dog / sat"], [(1, "cat the dog", "dog")])
  expect shown_book(result.pages) == "we saw | the dog / sat" and result.changed_pages == [1]
}

test "words added between two pages go on the earlier if only it has room" {
  plating = Plating { ..two_up, pages_before: 1 }
  result = all_fitted(1, ["aaa | bbb ccc ddd | eee"], [(1, "aaa bbb", "aaa xxx bbb")], plating)
  expect shown_book(result.pages) == "aaa xxx | bbb ccc ddd | eee"
}

// The page with this number could have all that's new in `text`.
fn can_take_alone(book: [Page], number: Int, text: [Word]) -> Bool {
  rest = text.strip_prefix(text_of(book[..number - 1])) else return false
  page = rest.strip_suffix(text_of(book[number..])) else return false
  can_hold(wide_layout(), book[number - 1], page)
}

test "a correction that one of its pages could take alone changes only such a page" (seed: u64) {
  var rng = random.new(seed)
  vocabulary = each(:numbers(1), :numbers(2), :numbers(4), all_different)
  book = drawn_book(edit rng, wide_layout(), vocabulary, 6, spare: 1)
  printed_words = text_of(book)
  plating = Plating { ..one_up, pages_per_plate: 1 + rng.below(3) }
  for start in 0..printed_words.size {
    change = drawn_change(edit rng, vocabulary, printed_words, start, most: 12)
    end = start + change.found.size
    text = printed_words[..start] + change.replacement + printed_words[end..]
    able = pages_with(book, start, end).filter(number => can_take_alone(book, number, text))
    changed = planning.plan(wide_layout(), plating, book, [change]).changed_pages
    expect able.is_empty() or (changed.size == 1 and able.has(changed[0]))
  }
}
