// Tests the pages and plates that a correction takes when its own page can't hold it.
import random
import ./changes
import ./drawing { all_different, drawn_book, drawn_change, with_room }
import ./models { can_hold, can_replace, pages_with }
import ./pages { Page }
import ./planning { Outcome }
import ./plates { Plating }
import ./samples {
  all_fitted, book_of, full_page, last_word, loose_page, one_up, paragraph_words, picture, planned,
  shown_book, small_layout, text_of, two_up, two_words, wide_layout,
}

// Which neighbor takes the words

test "prose spills toward the page that's on the same plate" {
  back = planned(book_of([loose_page, full_page, loose_page]), [(2, last_word, two_words)])
  expect back.changed_pages == [1, 2] and back.plates == [1]
  on = planned(book_of([full_page, loose_page, full_page, loose_page]), [
    (3, last_word, "xx {last_word}"),
  ])
  expect on.changed_pages == [3, 4] and on.plates == [2]
}

test "front matter changes which neighbor is on the same plate" {
  texts: [Str] = [loose_page, full_page, loose_page]
  result = planned(book_of(texts), [(2, last_word, "xx {last_word}")], Plating {
    ..two_up,
    pages_before: 1,
  })

  expect result.changed_pages == [2, 3] and result.plates == [2]
}

test "prose spills toward a plate that has to be replaced anyway" {
  texts: [Str] = [loose_page, full_page, loose_page]
  grown = (2, "bbbbbbbbb", "bbbbbbbbb xx")
  expect planned(book_of(texts), [(1, "aa", "zz"), grown], one_up).plates == [1, 2]
  expect planned(book_of(texts), [(3, "aa", "zz"), grown], one_up).plates == [2, 3]
}

test "a page whose new words all go overleaf hasn't changed" {
  result = planned(book_of([full_page, full_page, loose_page]), [(2, last_word, two_words)])
  expect result.changed_pages == [3] and result.plates == [2]
}

test "a correction costs no more plates for quoting words from the next page" {
  texts: [Str] = [loose_page, "{full_page} dddddddd ee"]
  expect planned(book_of(texts), [(2, last_word, "xx {last_word}")]).plates == [1]
  expect planned(book_of(texts), [(2, "{last_word} dddddddd", "xx {last_word} dddddddd")]).plates
    == [1]
}

test "words added at a page's head or foot go to its neighbor, if that saves a plate" {
  head = planned(book_of([full_page, loose_page, "cc aaaaaaaaa bbbbbbbbb"]), [
    (3, "cc", "xx yy zz ww cc"),
  ])
  expect head.changed_pages == [2] and head.plates == [1]
  foot =
    planned(book_of([full_page, "aaaaaaaaa bbbbbbbbb cc", "dd"]), [(2, "cc", "cc xx yy zz ww")])
  expect foot.changed_pages == [3] and foot.plates == [2]
}

test "words added at a page's foot go on a blank neighbor, and no further" {
  expect shown_book(all_fitted(1, ["aaa bbb ccc | | | ddd"], [(1, "ccc", "ccc xxx")]).pages)
    == "aaa bbb ccc | xxx |  | ddd"
}

test "a page that's only quoted between two edits isn't taken to be replaced anyway" {
  book: [Str] = ["aaa | bbb | ccc | ddd | eee fff ggg | hhh"]
  result = all_fitted(1, book, [(1, "aaa bbb ccc ddd eee", "axa bbb ccc ddd eee xxx")], two_up)
  expect shown_book(result.pages) == "axa | bbb | ccc | ddd | eee xxx fff | ggg hhh"
    and result.plates == [1, 3]
}

// How far they may go

test "room is taken from two pages away, and no further" {
  near = planned(book_of([full_page, full_page, loose_page]), [(1, last_word, "xx {last_word}")])
  expect near.changed_pages == [1, 2, 3]
  far = planned(book_of([full_page, full_page, full_page, loose_page]), [(1, last_word, two_words)])
  expect far.outcomes == [Outcome { page: 1, obstacle: :no_room }] and far.plates.is_empty()
}

test "a correction may take pages that are near any of the words that it quotes" {
  book: [Str] = ["aaa | bbb ccc ddd | eee fff ggg | hhh iii jjj | kkk lll"]
  result = all_fitted(1, book, [(1, "ggg hhh iii", "ggg hhh xxx yyy iii")])
  expect shown_book(result.pages)
    == "aaa bbb ccc | ddd eee fff | ggg hhh xxx | yyy iii jjj | kkk lll"
  expect result.plates == [1, 2, 3, 4]
}

test "a correction waits rather than move an exercise" {
  result = planned(book_of(["aaaaaaaaa ccccccccc", "*11", "dd"]), [(1, last_word, two_words)])
  expect result.outcomes == [Outcome { page: 1, obstacle: :exercise_would_move }]
  expect result.changed_pages.is_empty()
}

test "a page with a picture takes no more lines than are left beside it" {
  var book = book_of(["aaaaaaaaa ccccccccc"])
  expect planned(book, [(1, last_word, two_words)]).changed_pages == [1]
  book[0].max_lines = 2
  expect planned(book, [(1, last_word, two_words)]).outcomes[0].obstacle == :no_room
}

test "prose crosses a page that's all pictures, which is one of the two nearby pages" {
  var book = book_of([full_page, loose_page])
  grown = (1, last_word, "xx ccccccccc")
  book.insert(1, picture())
  expect planned(book, [grown]).changed_pages == [1, 3]
  book.insert(1, picture())
  expect planned(book, [grown]).outcomes[0].obstacle == :no_room
}

test "crossing a page that's all pictures doesn't cost its plate" {
  var book = book_of([loose_page, full_page, loose_page])
  book.insert(2, picture())
  corrections: [(Int, Str, Str)] = [(3, "aa", "zz"), (2, "bbbbbbbbb", "bbbbbbbbb xx")]
  expect planned(book, corrections, one_up).plates == [2, 4]
}

// The fewest plates, against a search of every page break and then of every run

// The words are all different, and most are short, so that a page can be tightened to take more.
fn numbered_words(edit rng: random.Rng, first: Int, most: Int) -> Text {
  List
    .filled_by(1 + rng.below(most), index => {
      (360 + first + index).to_radix(36, 2) + if rng.below(5) == 0 { "aaa" } else { "" }
    })
    .join(" ")
}

// Tries every pair of page breaks. Returns none if no pair makes room.
fn fewest_plates_of_any_breaks(plating: Plating, book: [Page], text: [Word]) -> Int? {
  (layout, printed_text) = (small_layout(), book.map(page => page.words()))
  var counts = List<Int>()
  for a in 0..=text.size {
    if not can_replace(layout, book[0], text[..a]) { continue }
    for b in a..=text.size {
      new = [text[..a], text[a..b], text[b..]]
      if not (can_replace(layout, book[1], new[1]) and can_replace(layout, book[2], new[2])) {
        continue
      }

      changed = [0, 1, 2].filter(index => new[index] != printed_text[index])
      counts.push(Set.of(changed.map(index => plating.plate_of(index + 1))).size)
    }
  }

  counts.min()
}

test "no page breaks would make a correction with fewer plates" (seed: u64) {
  var rng = random.new(seed)
  texts = List.filled_by(9, index => {
    if rng.below(8) == 0 { "*{index}" } else { numbered_words(edit rng, 20 * index, 20) }
  })

  var book = book_of(texts.map(text => text[..]))
  if each(false, true) { book.insert(rng.below(3), picture()) }
  book.truncate(3)
  all = text_of(book)
  plating = Plating { ..two_up, imposition: each(:consecutive, :folded), pages_before: each(0, 1) }

  // Each correction quotes a few words near a page break, and adds some or replaces one.
  for page_break in [book[0].words().size, all.size - book[2].words().size] {
    for start in max(page_break - 3, 0)..=min(page_break, all.size - 1) {
      paragraph = all[start].paragraph
      found = all[start..].first_items(1 + rng.below(4)).filter(word => word.paragraph == paragraph)
      kept = rng.below(found.size + 1)
      added = words.measure(small_layout(), numbered_words(edit rng, 200, 6), paragraph)
      replacement = found[..kept] + added + found[min(kept + rng.below(2), found.size)..]
      change = changes.locate(paragraph_words(book, paragraph.number), found, replacement)

      result = planning.plan(small_layout(), plating, book, [change])
      plate_count: Int? = if result.made.is_empty() { none } else { result.plates.size }
      text = all[..start] + replacement + all[start + found.size..]
      expect plate_count == fewest_plates_of_any_breaks(plating, book, text)
    }
  }
}

// Tries every page break that leaves the pages outside the run with their words in `others`.
fn can_be_shared(book: [Page], run: [Int], others: [Page], text: [Word]) -> Bool {
  var starts = Set.of([0])
  for index, page in book {
    var ends = Set<Int>()
    fixed = others[index].words()
    for start in starts {
      for end in start..=text.size {
        new = text[start..end]
        if not can_hold(wide_layout(), page, new) { break }
        if new == fixed or (run.has(index) and can_replace(wide_layout(), page, new)) {
          ends.add(end)
        }
      }
    }

    starts = ends
  }

  starts.has(text.size)
}

// `own` has each page's own words, and `quoted` the numbers of the pages that the correction
// quotes. The pages outside a run may all be as they were printed, or all have their own words.
fn fewest_plates_of_any_run(plating: Plating, book: [Page], own: [Page], quoted: [Int]) -> Int? {
  all = List.filled_by(book.size, index => index)
  nearby = all.filter(index => quoted[0] - 2 <= index + 1 <= quoted[quoted.size - 1] + 2)
  var fewest: Int? = none
  for others in [book, own] {
    edited = all.filter(index => others[index].words() != book[index].words())
    for first in 0..nearby.size {
      for end in first + 1..=nearby.size {
        run = nearby[first..end].filter(index => book[index].max_lines != 0)
        count = Set.of((run + edited).map(index => plating.plate_of(index + 1))).size
        if fewest is some(least) and least <= count { continue }
        if can_be_shared(book, run, others, text_of(own)) { fewest = count }
      }
    }
  }

  fewest
}

test "a correction that needs its neighbors takes the run with the fewest plates" (seed: u64) {
  var rng = random.new(seed)
  (layout, vocabulary) = (wide_layout(), each(:numbers(3), all_different))
  book = drawn_book(edit rng, wide_layout(), vocabulary, 8, spare: rng.below(2))
  printed_words = text_of(book)
  pages_per_plate = [1, 1, 2, 4][rng.below(4)]
  is_folded = pages_per_plate > 1 and rng.below(2) == 0
  plating = Plating {
    pages_per_plate,
    imposition: if is_folded { :folded } else { :consecutive },
    pages_before: rng.below(4),
  }

  for start in rng.below(3)..printed_words.size by 3 {
    change = drawn_change(edit rng, vocabulary, printed_words, start, most: 24)
    own = planning.plan(layout, plating, with_room(book), [change]).pages
    if every index, page in own { can_hold(wide_layout(), book[index], page.words()) } { continue }

    result = planning.plan(layout, plating, book, [change])
    quoted = pages_with(book, start, start + change.found.size)
    if fewest_plates_of_any_run(plating, book, own, quoted) is some(count) {
      expect result.made.size == 1 and result.plates.size <= count
    } else {
      expect result.made.is_empty()
    }
  }
}
