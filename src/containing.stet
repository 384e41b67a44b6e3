// Keeps a change to one page, however many it quotes.
import ./books { has_found_at, replaced_at }
import ./changes { Change }
import ./flow { all_hold, all_words_fit, breaks_stay, exercises_stay, same_exercises, whole_text }
import ./layouts { Layout, MaxLines }
import ./lines { holds }
import ./words { each_fits, Word }

// The page with this index has words, and could have `page` in their place. The pages would then
// read as `words`, with no other changed.
pub spec fn can_take(
  layout: Layout,
  limits: [MaxLines],
  pages: [List<Word>],
  index: Int,
  page: [Word],
  words: [Word],
) -> Bool {
  0 <= index < pages.size
    and limits.size == pages.size
    and pages[index].size > 0
    and whole_text(pages[..index]) + page + whole_text(pages[index + 1..]) == words
    and holds(layout, limits[index], page)
    and same_exercises(pages[index], page)
}

pub spec fn differ_on_one_page(before: [List<Word>], after: [List<Word>]) -> Bool {
  after.size == before.size and every j in 0..before.size {
    every i in 0..j { after[i] == before[i] or after[j] == before[j] }
  }
}

// `quoted_pages` are the pages with the change's words, which begin at `start`. If the new words
// can be had by changing just one of them, which can hold its own, this does so on the last such
// page. Only the words that result matter, so "a b | a" can lose "b a" by losing "a b".
pub fn on_one_page(
  layout: Layout,
  limits: [MaxLines],
  quoted_pages: [List<Word>],
  start: Size,
  change: Change,
) -> List<List<Word>>? {
  proved require has_found_at(whole_text(quoted_pages), start, change)
  proved require all_words_fit(layout, quoted_pages) and each_fits(layout, change.replacement)
  proved require all_hold(layout, limits, quoted_pages)
  claim if result is some(pages) {
    whole_text(pages) == replaced_at(whole_text(quoted_pages), start, change)
      and differ_on_one_page(quoted_pages, pages)
      and exercises_stay(quoted_pages, pages)
      and all_hold(layout, limits, pages)
      and all_words_fit(layout, pages)
      and if change.replacement.size == change.found.size { breaks_stay(quoted_pages, pages) }
  }

  spec corrected = replaced_at(whole_text(quoted_pages), start, change)
  claim result is not none or every index in 0..quoted_pages.size {
    every page: List<Word> {
      not can_take(layout, limits, quoted_pages, index, page, corrected)
    }
  }

  claim never panics

  was = quoted_pages.flatten()
  words = was[..start] + change.replacement + was[start + change.found.size..]
  (prefix, suffix) = (was.common_prefix(words).size, was.common_suffix(words).size)

  var later: Size = 0
  for index, page in reverse quoted_pages {
    invariant later == whole_text(quoted_pages[index..]).size
    invariant every tried in index..quoted_pages.size {
      every other: List<Word> {
        not can_take(layout, limits, quoted_pages, tried, other, corrected)
      }
    }

    proof flow.page_is_a_slice(quoted_pages, index)
    proof flow.run_is_a_slice(quoted_pages, index, index + 1)
    earlier = was.size - later - page.size
    if page.size > 0 and earlier <= prefix and later <= suffix and earlier + later <= words.size {
      new = words[earlier..words.size - later]
      if flow.can_have(layout, limits[index], page, new) {
        return quoted_pages[..index] + [copy new] + quoted_pages[index + 1..]
      }
    }

    later += page.size
  }

  none
}
