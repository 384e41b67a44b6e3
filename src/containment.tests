import random
import ./changes { Change }
import ./drawing { all_different, drawn_book, drawn_change, drawn_changes, drawn_words, with_room }
import ./lines
import ./models { can_hold, moved_words, pages_with }
import ./pages { Page }
import ./planning
import ./plates { Plating }
import ./samples {
  all_fitted, one_up, picture, printed_by_hand, shown_book, text_of, two_up, wide_layout,
}
import ./words { Paragraph, Word }

// Tests that a reprint changes no more than it has to.

test "words that are only quoted aren't pushed overleaf by words added before them" {
  grown = (1, "aaa bbb ccc ddd", "xxx yyy zzz aaa bbb ccc dxd")
  expect shown_book(all_fitted(3, ["aaa bbb ccc | ddd", "*p q / r s"], [grown]).pages)
    == "xxx yyy zzz / aaa bbb ccc | dxd / p q / r s"
}

test "words that are only quoted aren't pulled back by a cut before them" {
  cut = (1, "aaa bbb ccc ddd eee fff ggg hhh iii", "ddd eee fff ggg hhh ixi")
  expect shown_book(all_fitted(3, ["aaa bbb ccc / ddd eee fff | ggg hhh iii / jjj"], [cut]).pages)
    == "ddd eee fff | ggg hhh ixi / jjj"
}

test "a word that could be kept from either page is kept beside its neighbor" {
  later = (1, "we the cat ran the dog sat", "us the dog sits")
  expect shown_book(all_fitted(3, ["we the cat / ran | the dog sat"], [later]).pages)
    == "us | the dog / sits"
  earlier = (1, "a big dog bit dog one", "my big dog two")
  expect shown_book(all_fitted(3, ["a big dog | bit dog one"], [earlier]).pages)
    == "my big dog | two"
}

test "a cut on one page leaves the next alone, though it begins with the same word" {
  cut = each(
    (1, "the cat ran the", "the"),
    (1, "saw it the cat ran the dog sat", "saw it the dog sat"),
  )
  result = all_fitted(3, ["we saw it / the cat ran | the dog / sat / up"], [cut])
  expect shown_book(result.pages) == "we saw it | the dog / sat / up"
    and result.changed_pages == [1]
}

test "a cut that's quoted across a page break is made on one page, if that gives the same words" {
  result = all_fitted(3, ["we saw / the cat | the dog / sat"], [(1, "cat the dog", "dog")])
  expect shown_book(result.pages) == "we saw | the dog / sat" and result.changed_pages == [1]
}

test "words added between two pages go on the earlier if only it has room" {
  plating = Plating { ..two_up, pages_before: 1 }
  result = all_fitted(1, ["aaa | bbb ccc ddd | eee"], [(1, "aaa bbb", "aaa xxx bbb")], plating)
  expect shown_book(result.pages) == "aaa xxx | bbb ccc ddd | eee"
}

const two_more_lines = (1, "aaa", "aaa jjjjjjjjj kkkkkkkkk")

test "an exercise keeps its lines if a cut on its page frees the room" {
  texts: [Str] = ["aaa", "b / c", "*d / e", "fffffffff / ggg"]
  expect shown_book(all_fitted(7, texts, [two_more_lines, (4, "fffffffff ggg", "ggg")]).pages)
    == "aaa / jjjjjjjjj / kkkkkkkkk / b c / d / e / ggg"
}

test "an exercise keeps its lines if a further paragraph has to give up enough" {
  texts: [Str] = ["aaa", "*b / c", "d / e / f / g"]
  result = all_fitted(7, texts, [two_more_lines])
  expect shown_book(result.pages) == "aaa / jjjjjjjjj / kkkkkkkkk / b / c / d e f g"
  expect result.pages[0].lines_of(2) == printed_by_hand(texts, space: 5)[0].lines_of(2)
}

const tight_page: [Str] = ["aaa bbbbb / ccccc ddd", "| eee"]
const widen_and_split: [(Int, Str, Str)] = [(1, "aaa", "aaaaa"), (1, "bbbbb", "bbbb b")]

test "no word leaves a page that can hold both of its corrections, in either order" {
  result = all_fitted(2, tight_page, each(widen_and_split.list(), widen_and_split.reversed()))
  expect shown_book(result.pages) == "aaaaa bbbb / b ccccc ddd | eee"
    and result.changed_pages == [1]
}

test "nor does it when a correction far off needs another page" {
  texts = tight_page + ["| fff", "| ggg", "| hhh", "| iii", "| jjj kkk lll / mmm nnn ooo"]
  result = all_fitted(2, texts, widen_and_split + [(7, "ooo", "ooo xxx")])
  expect result.changed_pages == [1, 6, 7]
  expect shown_book(result.pages)
    == "aaaaa bbbb / b ccccc ddd | eee | fff | ggg | hhh | iii / jjj | kkk lll mmm / nnn ooo xxx"
}

test "nor when one on the next page does" {
  texts: [Str] = [tight_page[0], "| eee fff ggg | hhh"]
  result = all_fitted(2, texts, widen_and_split + [(2, "ggg", "ggg xxx yyy zzz www")])
  expect shown_book(result.pages)
    == "aaaaa bbbb / b ccccc ddd | eee fff ggg | xxx yyy zzz / www hhh"
}

test "words added between two pages leave the later one's room to its own correction" {
  both: [(Int, Str, Str)] = [(1, "aaa bbb", "aaa xxx bbb"), (1, "ccc", "yyy ccc")]
  expect shown_book(
    all_fitted(1, ["aaa | bbb ccc | ddd"], each(both.list(), both.reversed())).pages
  ) == "aaa xxx | bbb yyy ccc | ddd"
}

test "on pages with room, every word that's kept stays on its page" (seed: u64) {
  var rng = random.new(seed)
  for _ in 0..10 {
    book = with_room(drawn_book(edit rng, wide_layout(), all_different, 6))
    drafts = drawn_changes(edit rng, all_different, text_of(book), most: 20)
    result = planning.plan(wide_layout(), one_up, book, drafts)
    expect result.made.size == drafts.size and moved_words(book, result.pages) == []
  }
}

// The page with this number could have all that's new in `text`.
fn can_take_alone(book: [Page], number: Int, text: [Word]) -> Bool {
  rest = text.strip_prefix(text_of(book[..number - 1])) else return false
  page = rest.strip_suffix(text_of(book[number..])) else return false
  can_hold(wide_layout(), book[number - 1], page)
}

test "a correction that one of its pages could take alone changes only such a page" (seed: u64) {
  var rng = random.new(seed)
  vocabulary = each(:numbers(1), :numbers(2), :numbers(4), all_different)
  book = drawn_book(edit rng, wide_layout(), vocabulary, 6, spare: 1)
  printed = text_of(book)
  plating = Plating { ..one_up, pages_per_plate: 1 + rng.below(3) }
  for start in 0..printed.size {
    change = drawn_change(edit rng, vocabulary, printed, start, most: 12)
    end = start + change.found.size
    text = printed[..start] + change.replacement + printed[end..]
    able = pages_with(book, start, end).filter(number => can_take_alone(book, number, text))
    changed = planning.plan(wide_layout(), plating, book, [change]).changed_pages
    expect able.is_empty() or (changed.size == 1 and able.has(changed[0]))
  }
}

// The page is full of verse. Some paragraphs grow, and some have a typo fixed.
fn expect_no_waste(edit rng: random.Rng) {
  var corrections = List<(Int, Str, Str)>(), fixed = List<Text>()
  texts = List.filled_by(2 + rng.below(6), _ => {
    "a" + ["", " / b", " / b / c", " / b / c / d", " / bbbbbbbbb / c"][rng.below(5)]
  })

  layout = wide_layout()
  printed = printed_by_hand(texts.map(text => text[..]), space: 5)[0]
  var spare = printed.lines.size - lines.fewest_lines(layout, printed.words())
  for index, text in texts {
    new = ["a", "a", "x", "x y", "jjjjjjjjj kkkkkkkkk a"][rng.below(if spare >= 2 { 5 } else { 3 })]
    if new.size > 1 { spare -= 2 }
    if new != "a" { corrections.push((index + 1, "a", new)) }
    fixed.push(text.replace("a", new))
  }

  page = all_fitted(printed.lines.size, texts.map(text => text[..]), corrections).pages[0]
  for index, text in texts {
    if fixed[index].size > text.size { continue }
    (was, now) = (printed.lines_of(index + 1), page.lines_of(index + 1))
    expect samples.shown(now) == fixed[index]
      or was.size - now.size > printed.lines.size - page.lines.size
  }
}

test "no paragraph loses its lines to leave enough empty ones to have kept them" (seed: u64) {
  var rng = random.new(seed)
  for _ in 0..20 { expect_no_waste(edit rng) }
}

// Has each change quote the word before it and the word after it too, where it may. So one that's
// at a page's head or foot no longer says which page it's for.
fn quoting_more(text: [Word], drafts: [Change]) -> List<Change> {
  var wider = copy drafts
  for index, change in drafts {
    paragraph = text.filter(word => word.paragraph.number == change.paragraph())
    (start, end) = (max(change.at - 1, 0), min(change.end() + 1, paragraph.size))
    replacement = paragraph[start..change.at] + change.replacement + paragraph[change.end()..end]
    new = Change { at: start, found: paragraph[start..end], replacement }
    if wider.count(other => other.overlaps(new)) == 1 { wider[index] = new }
  }

  wider
}

// Each page has just enough lines for its own words, with all of their corrections. Past some pages
// of pictures, one more correction may need its neighbor.
fn expect_no_word_to_move(edit rng: random.Rng) {
  layout = wide_layout()
  var book = drawn_book(edit rng, wide_layout(), all_different, 4)
  var drafts = drawn_changes(edit rng, all_different, text_of(book), most: 1 + rng.below(6))
  own = planning.plan(layout, one_up, with_room(book), drafts).pages
  for index, page in own {
    book[index].max_lines = max(book[index].lines.size, lines.fewest_lines(layout, page.words()))
  }

  quotes_more = rng.below(2) == 0
  if quotes_more { drafts = quoting_more(text_of(book), drafts) }
  if rng.below(2) == 0 {
    far = drawn_words(edit rng, all_different, Paragraph { number: 99, kind: :prose }, 1)
    book += List.filled(2, picture())
    book += [Page { lines: [lines.spaced(layout, far, false)], max_lines: 1 }, Page { lines: [] }]
    drafts.push(Change { at: 0, found: far, replacement: far.repeat(20) })
  }

  result = planning.plan(layout, one_up, book, drafts)
  rng.shuffle(edit drafts)
  other = planning.plan(layout, one_up, book, drafts)

  // Words that could go on either of two pages take the later one's room in their turn. A
  // correction at one end of these four can't reach the other end to get it back.
  waiting = (result.outcomes + other.outcomes).filter(outcome => outcome.obstacle is not none)
  if quotes_more and waiting.any(outcome => outcome.page is 1 | 4) { return }
  expect waiting == [] and moved_words(book, result.pages) == [] and other.pages == result.pages
}

test "if every page can hold its own words, none moves, whatever the order" (seed: u64) {
  var rng = random.new(seed)
  for _ in 0..20 { expect_no_word_to_move(edit rng) }
}
