import random
import ./drawing { all_different, drawn_book, drawn_changes, drawn_words, with_room }
import ./models { moved_words }
import ./pages { Page }
import ./planning
import ./samples { all_fitted, one_up, picture, shown_book, text_of, wide_layout }
import ./words { Paragraph }

const tight_page: [Str] = ["aaa bbbbb / ccccc ddd", "| eee"]

const widen_and_split: [(Int, Str, Str)] = [(1, "aaa", "aaaaa"), (1, "bbbbb", "bbbb b")]

test "no word leaves a page that can hold both of its corrections, in either order" {
  result = all_fitted(2, tight_page, each(widen_and_split.list(), widen_and_split.reversed()))
  expect shown_book(result.pages) == "aaaaa bbbb / b ccccc ddd | eee"
    and result.changed_pages == [1]
}

test "nor does it when a correction far off needs another page" {
  texts = tight_page + ["| fff", "| ggg", "| hhh", "| iii", "| jjj kkk lll / mmm nnn ooo"]
  result = all_fitted(2, texts, widen_and_split + [(7, "ooo", "ooo xxx")])
  expect result.changed_pages == [1, 6, 7]
  expect shown_book(result.pages)
    == "aaaaa bbbb / b ccccc ddd | eee | fff | ggg | hhh | iii / jjj | kkk lll mmm / nnn ooo xxx"
}

test "nor when one on the next page does" {
  texts: [Str] = [tight_page[0], "| eee fff ggg | hhh"]
  result = all_fitted(2, texts, widen_and_split + [(2, "ggg", "ggg xxx yyy zzz www")])
  expect shown_book(result.pages)
    == "aaaaa bbbb / b ccccc ddd | eee fff ggg | xxx yyy zzz / www hhh"
}

test "words added between two pages leave the later one's room to its own correction" {
  both: [(Int, Str, Str)] = [(1, "aaa bbb", "aaa xxx bbb"), (1, "ccc", "yyy ccc")]
  expect shown_book(
    all_fitted(1, ["aaa | bbb ccc | ddd"], each(both.list(), both.reversed())).pages
  ) == "aaa xxx | bbb yyy ccc | ddd"
}

// Has each change quote the word before it and the word after it too, where it may. So one that's
// at a page's head or foot no longer says which page it's for.
fn quoting_more(text: [Word], drafts: [Change]) -> List<Change> {
  var wider = copy drafts
  for index, change in drafts {
    paragraph = text.filter(word => word.paragraph.number == change.paragraph())
    (start, end) = (max(change.at - 1, 0), min(change.end() + 1, paragraph.size))
    replacement = paragraph[start..change.at] + change.replacement + paragraph[change.end()..end]
    new = Change { at: start, found: paragraph[start..end], replacement }
    if wider.count(other => other.overlaps(new)) == 1 { wider[index] = new }
  }

  wider
}

// Each page has just enough lines for its own words, with all of their corrections. Past some pages
// of pictures, one more correction may need its neighbor.
fn expect_no_word_to_move(edit rng: random.Rng) {
  layout = wide_layout()
  var book = drawn_book(edit rng, wide_layout(), all_different, 4)
  var drafts = drawn_changes(edit rng, all_different, text_of(book), most: 1 + rng.below(6))
  own = planning.plan(layout, one_up, with_room(book), drafts).pages
  for index, page in own {
    book[index].max_lines = max(book[index].lines.size, lines.fewest_lines(layout, page.words()))
  }

  quotes_more = rng.below(2) == 0
  if quotes_more { drafts = quoting_more(text_of(book), drafts) }
  if rng.below(2) == 0 {
    far = drawn_words(edit rng, all_different, Paragraph { number: 99, kind: :prose }, 1)
    book += List.filled(2, picture())
    book += [Page { lines: [lines.spaced(layout, far, false)], max_lines: 1 }, Page { lines: [] }]
    drafts.push(Change { at: 0, found: far, replacement: far.repeat(20) })
  }

  result = planning.plan(layout, one_up, book, drafts)
  rng.shuffle(edit drafts)
  other = planning.plan(layout, one_up, book, drafts)

  // Words that could go on either of two pages take the later one's room in their turn. A
  // correction at one end of these four can't reach the other end to get it back.
  waiting = (result.outcomes + other.outcomes).filter(outcome => outcome.obstacle is not none)
  if quotes_more and waiting.any(outcome => outcome.page is 1 | 4) { return }
  expect waiting == [] and moved_words(book, result.pages) == [] and other.pages == result.pages
}

test "if every page can hold its own words, none moves, whatever the order" (seed: u64) {
  var rng = random.new(seed)
  for _ in 0..20 { expect_no_word_to_move(edit rng) }
}
