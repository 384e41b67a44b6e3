// Makes a change to the words of a book's pages, with no thought for whether they then fit.
part proofs/splicing

import ./books {
  exercises_are_whole, has_found_at, is_in_order, offset_of, paragraph_in, paragraph_start,
  replaced_at,
}
import ./changes { Change, is_at }
import ./flow { breaks_stay, exercises_stay, is_on_page, same_exercises, whole_text, words_before }
import ./quoting { QuotedWord }
import ./typos { is_typo_fix }
import ./words { has_exercise, Word }

// Where a change's words are. These are indexes, and `start` is among the first page's words.
pub data Place { first_page: Size, last_page: Size, start: Size }

pub spec fn is_place(pages: [List<Word>], change: Change, place: Place) -> Bool {
  offset = offset_of(whole_text(pages), change)
  is_on_page(pages, offset, place.first_page)
    and is_on_page(pages, offset + change.found.size - 1, place.last_page)
    and place.first_page <= place.last_page
    and words_before(pages, place.first_page) + place.start == offset
}

pub fn place_of(pages: [List<Word>], change: Change) -> Place {
  proved require is_in_order(whole_text(pages))
  proved require is_at(paragraph_in(whole_text(pages), change.paragraph()), change)
  claim is_place(pages, change, result)

  (first_page, start) = position(pages, change.paragraph(), change.at)
  (last_page, _) = position(pages, change.paragraph(), change.end() - 1)

  Place { first_page, last_page, start }
}

// The index of the page that has this word of the paragraph, and its index on that page.
pub fn position(pages: [List<Word>], paragraph: Int, at: Size) -> (Size, Size) {
  spec text = whole_text(pages)
  spec offset = paragraph_start(text, paragraph) + at
  proved require is_in_order(text) and at < paragraph_in(text, paragraph).size
  claim is_on_page(pages, offset, result.0) and words_before(pages, result.0) + result.1 == offset
  claim never panics

  var left = at
  for index, page in pages {
    invariant left + paragraph_in(whole_text(pages[..index]), paragraph).size == at

    proof page_is_in_order(pages, index)
    (start, end) = books.bounds_of(page, paragraph)
    if left < end - start {
      proof word_on_page(pages, index, paragraph, start, end, left)
      return (index, start + left)
    }

    left -= end - start
  }

  panic("an open correction's words are in the book")
}

// `pages` has to include all those that the change's words are on.
pub fn splice(
  edit pages: [List<Word>],
  first_page: Size,
  start: Size,
  change: Change,
  quoted: [QuotedWord],
) {
  spec text = whole_text(old pages)
  spec offset = words_before(old pages, first_page) + start
  proved require is_on_page(pages, words_before(pages, first_page) + start, first_page)
  proved require has_found_at(whole_text(pages), words_before(pages, first_page) + start, change)
  proved require exercises_are_whole(pages) and quoting.are_within(change, quoted)
  claim never panics
  claim exercises_stay(old pages, pages)
  claim whole_text(pages) == replaced_at(text, offset, change)
  claim if is_typo_fix(change) { breaks_stay(old pages, pages) }

  var done: Size = 0, placed: Size = 0
  for index in first_page..pages.size {
    // The found words that are done have given way to their part of the replacement.
    invariant done < change.found.size and exercises_stay(old pages, pages)
    invariant placed <= change.replacement.size and if is_typo_fix(change) { placed == done }
    invariant every later in index..pages.size { pages[later] == (old pages)[later] }
    invariant if index == first_page {
      done == 0 and placed == 0
    } else {
      words_before(old pages, index) == offset + done
    }

    invariant whole_text(pages[..index])
      == if index == first_page {
        whole_text((old pages)[..index])
      } else {
        text[..offset] + change.replacement[..placed]
      }

    proof flow.run_is_a_slice(old pages, index, index + 1)
    proof flow.page_is_a_slice(old pages, index)
    spec before = pages

    at = if index == first_page { start } else { 0 }
    end = min(done + pages[index].size - at, change.found.size)
    prove pages[index][at..at + end - done] == change.found[done..end]
    proof an_exercise_is_on_one_page(old pages, offset, first_page, change)
    new_end = max(placed, quoting.counterpart(change, quoted, end))
    added = change.replacement[placed..new_end]
    splice_part(edit pages[index], at, at + end - done, added, proof_only(change))
    prove pages[..index + 1] == before[..index] + [pages[index]]
    prove whole_text(pages[..index + 1])
      == text[..offset] + change.replacement[..new_end] + before[index][at + end - done..]
    if end == change.found.size {
      prove pages == pages[..index + 1] + (old pages)[index + 1..]
      return
    }

    done = end
    placed = new_end
  }

  panic("the change ends on one of these pages")
}

// Replaces the change's words that this page has from `at` to `end`.
fn splice_part(
  edit page: List<Word>,
  at: Size,
  end: Size,
  added: [Word],
  change: ProofOnly<Change>,
) {
  proved require at <= end <= page.size
  proved require every word in page[at..end] + added { word.paragraph == change.found[0].paragraph }
  proved require if change.found[0].is_in_exercise() { at < end and added.size > 0 }
  claim never panics
  claim same_exercises(old page, page)
  claim page == (old page)[..at] + added + (old page)[end..]

  page = page[..at] + added + page[end..]
}
