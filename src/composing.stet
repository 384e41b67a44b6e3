// Sets the pages whose words have changed, once it's decided which words each has.
part proofs/composing

import ./books { limits_of, words_by_page }
import ./changes { Change }
import ./flow { can_be_set, whole_text }
import ./layouts { Layout }
import ./lines { holds, words_on }
import ./pages { Page }
import ./resetting { keeps_fixed_lines, keeps_unchanged_lines, wastes_no_lines }
import ./typos { are_fixes_for, Fix, has_fixes, has_narrow_fix, is_mended, moves_no_word, Next }
import ./words { are_no_wider, each_fits, Paragraph, Word }

// `text` has each page's new words, and `fixes` are the typo fixes among the changes in `made`.
pub fn set_changed_pages(
  layout: Layout,
  printed: [Page],
  text: [List<Word>],
  fixes: [Fix],
  made: ProofOnly<List<Change>>,
) -> List<Page> {
  proved require text.size == printed.size and can_be_set(layout, limits_of(layout, printed), text)
  proved require every page in printed { pages.is_allowed(layout, page) }
  proved require are_fixes_for(words_by_page(printed), made, fixes)
  claim never panics
  claim result.size == printed.size
  claim every index, page in result { is_reprint(layout, printed[index], text[index], page) }
  claim every index, page in result {
    page == printed[index] or keeps_lines(layout, printed, made, text, index, page)
  }

  claim if has_narrow_fix(words_by_page(printed), made, text) {
    every index, page in result { moves_no_word(printed[index], page) }
  }

  var new_pages = List<Page>()
  for index, page in printed {
    if page.words() == text[index] {
      new_pages.push(page)
    } else {
      new_pages.push(set_page(layout, printed, text, fixes, made, index))
    }
  }

  new_pages
}

fn set_page(
  layout: Layout,
  printed: [Page],
  text: [List<Word>],
  fixes: [Fix],
  made: ProofOnly<List<Change>>,
  index: Size,
) -> Page {
  proved require index < printed.size and text.size == printed.size
  proved require each_fits(layout, text[index])
    and holds(layout, printed[index].line_limit(layout), text[index])
  proved require every page in printed { pages.is_allowed(layout, page) }
  proved require are_fixes_for(words_by_page(printed), made, fixes)
  claim never panics
  claim pages.is_allowed(layout, result) and result.max_lines == printed[index].max_lines
  claim words_on(result.lines) == text[index]
  claim keeps_lines(layout, printed, made, text, index, result)
  claim if has_narrow_fix(words_by_page(printed), made, text) {
    moves_no_word(printed[index], result)
  }

  (page, words) = (printed[index], text[index])
  next = overleaf(printed, text, index)
  fixed = typos.fixed_words(page.words(), index, fixes)
  proof typos.swaps_in_the_fixes(words_by_page(printed), made, fixes, index, fixed)
  proof narrow_fix_gives_the_page(words_by_page(printed), made, text, index, fixed)
  mended = typos.mend(layout, page, fixed, next)
  if mended.words() == words { return mended }

  runs_on = words.last() is some(last) and last.paragraph == next.now
  resetting.reset(layout, page, mended, words, runs_on)
}

// What follows this page, past any that are blank.
fn overleaf(printed: [Page], text: [List<Word>], index: Size) -> Next {
  proved require index < printed.size and text.size == printed.size
  proved require every page in printed {
    every line in page.lines { line.words.size > 0 }
  }

  claim result.was == paragraph_after(words_by_page(printed), index)
  claim result.now == paragraph_after(text, index)
  claim never panics

  proof flow.starts_past_blank_pages(
    words_by_page(printed)[index + 1..],
    printed[index + 1..].find_where(page => not page.lines.is_empty()),
  )
  proof flow.starts_past_blank_pages(
    text[index + 1..],
    text[index + 1..].find_where(page => not page.is_empty()),
  )
  was = printed[index + 1..].first_where(page => not page.lines.is_empty())
  prove if was is some(page) {
    words_on(page.lines) == page.lines[0].words + words_on(page.lines[1..])
  }

  now = text[index + 1..].first_where(page => not page.is_empty())
  Next {
    was: was.map(page => page.lines[0].words[0].paragraph),
    now: now.map(page => page[0].paragraph),
  }
}

pub spec fn is_reprint(layout: Layout, printed_page: Page, words: [Word], new: Page) -> Bool {
  words_on(new.lines) == words
    and new.max_lines == printed_page.max_lines
    and if words == words_on(printed_page.lines) {
      new == printed_page
    } else {
      pages.is_allowed(layout, new)
    }
}

// `new` is the printed page with its typos fixed in their lines, or keeps those of that page's
// paragraphs that haven't changed in another way, as far as it has room. `text` has the new words.
pub spec fn keeps_lines(
  layout: Layout,
  printed: [Page],
  made: [Change],
  text: [List<Word>],
  index: Int,
  new: Page,
) -> Bool {
  require 0 <= index < printed.size and text.size == printed.size

  was = words_by_page(printed)
  next = Next { was: paragraph_after(was, index), now: paragraph_after(text, index) }
  any fixed: List<Word> {
    has_fixes(was, made, index, fixed) and any mended: Page {
      is_mended(layout, printed[index], fixed, next, mended)
        and follows(layout, printed[index], mended, new)
    }
  }
}

spec fn follows(layout: Layout, printed_page: Page, mended: Page, new: Page) -> Bool {
  new == mended
    or (keeps_fixed_lines(layout, printed_page, mended, new)
      and keeps_unchanged_lines(layout, printed_page, mended, new)
      and wastes_no_lines(layout, printed_page, mended, new))
}

spec fn paragraph_after(text: [List<Word>], index: Int) -> Paragraph? {
  require 0 <= index < text.size

  whole_text(text[index + 1..]).first()?.paragraph
}
