// Keeps a change to one page, however many it quotes.
import ./books { has_found_at, replaced_at }
import ./breaks
import ./changes { Change }
import ./flow { all_hold, all_words_fit, breaks_stay, exercises_stay, whole_text }
import ./layouts { Layout, MaxLines }
import ./words { each_fits, Word }

// `quoted` are the pages with the change's words, which begin at `start`. If the new words can be
// had by changing just one of them, which can hold its own, this does so on the last such page.
// Only the words that result matter, so "a b | a" can lose "b a" by losing "a b".
pub fn on_one_page(
  layout: Layout,
  limits: [MaxLines],
  quoted: [List<Word>],
  start: Size,
  change: Change,
) -> List<List<Word>>? {
  proved require has_found_at(whole_text(quoted), start, change)
  proved require all_words_fit(layout, quoted) and each_fits(layout, change.replacement)
  proved require all_hold(layout, limits, quoted)
  claim if result is some(pages) {
    whole_text(pages) == replaced_at(whole_text(quoted), start, change)
      and exercises_stay(quoted, pages)
      and all_hold(layout, limits, pages)
      and all_words_fit(layout, pages)
      and if change.replacement.size == change.found.size { breaks_stay(quoted, pages) }
  }

  claim never panics

  was = quoted.flatten()
  words = was[..start] + change.replacement + was[start + change.found.size..]
  (prefix, suffix) = (was.common_prefix(words).size, was.common_suffix(words).size)

  var later: Size = 0
  for index, page in reverse quoted {
    invariant later == whole_text(quoted[index..]).size

    proof flow.page_is_a_slice(quoted, index)
    proof flow.run_is_a_slice(quoted, index, index + 1)
    earlier = was.size - later - page.size
    if page.size > 0 and earlier <= prefix and later <= suffix and earlier + later <= words.size {
      new = words[earlier..words.size - later]
      if flow.can_hold(layout, limits[index], new) and breaks.have_same_exercises(page, new) {
        proof flow.replacing_a_run(quoted, index, index + 1, [copy new])
        return quoted[..index] + [copy new] + quoted[index + 1..]
      }
    }

    later += page.size
  }

  none
}
