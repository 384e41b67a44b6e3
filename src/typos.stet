// Fixes typos as a compositor would, by touching only the lines that have them.
part proofs/typos

import ./books { has_change, has_found_at, is_in_order, offset_of, paragraph_in, replaced_at }
import ./changes { Change, is_at }
import ./flow { breaks_stay, whole_text, words_before }
import ./layouts { Layout }
import ./lines { fit, Line, words_on }
import ./pages { Page }
import ./splicing
import ./words { are_no_wider, Paragraph, Word }

pub spec fn is_typo_fix(change: Change) -> Bool {
  any at in 0..change.found.size { swaps(change, at) }
}

pub spec fn is_narrow_fix(change: Change) -> Bool {
  is_typo_fix(change) and are_no_wider(change.found, change.replacement)
}

// There's just one change, and it's a typo fix whose new word is no wider than the old.
pub spec fn is_one_narrow_fix(changes: [Change]) -> Bool {
  changes.size == 1 and is_narrow_fix(changes[0])
}

// `after` has such a fix, and no word has changed pages.
pub spec fn has_narrow_fix(before: [List<Word>], made: [Change], after: [List<Word>]) -> Bool {
  is_one_narrow_fix(made)
    and has_found_at(whole_text(before), offset_of(whole_text(before), made[0]), made[0])
    and has_change(before, made[0], after)
    and breaks_stay(before, after)
}

// The change swaps the word with this index and only quotes its others.
pub spec fn swaps(change: Change, at: Int) -> Bool {
  0 <= at < change.found.size
    and change.replacement.size == change.found.size
    and every i in 0..change.found.size { (change.replacement[i] != change.found[i]) == (i == at) }
}

fn swapped_word(change: Change) -> Size? {
  claim if result is some(at) { swaps(change, at) } else { not is_typo_fix(change) }

  Change { found, replacement, .. } = change
  at = found.common_prefix(replacement).size
  if replacement.size != found.size or at == found.size { return none }
  if found[at + 1..] == replacement[at + 1..] { at } else { none }
}

// The word that the change puts at this offset in the printed text, if it fixes a typo there.
spec fn new_word(printed_text: [List<Word>], change: Change, offset: Int) -> Word? {
  at = offset - offset_of(whole_text(printed_text), change)
  if swaps(change, at) { change.replacement[at] } else { none }
}

// `words` are those of the page with this index, with just the typo fixes among `made`.
pub spec fn has_fixes(
  printed_text: [List<Word>],
  made: [Change],
  page: Int,
  words: [Word],
) -> Bool {
  0 <= page < printed_text.size
    and words.size == printed_text[page].size
    and every at, word in words {
      is_fixed_word(
        printed_text,
        made,
        words_before(printed_text, page) + at,
        printed_text[page][at],
        word,
      )
    }
}

spec fn is_fixed_word(
  printed_text: [List<Word>],
  made: [Change],
  offset: Int,
  was: Word,
  word: Word,
) -> Bool {
  (any change in made { new_word(printed_text, change, offset) == word })
    or (word == was and every change in made { new_word(printed_text, change, offset) is none })
}

// A typo fix's new word. `page` is an index, and `at` is the old word's among that page's words.
pub data Fix { page: Size, at: Size, word: Word }

pub spec fn is_fix_for(printed_text: [List<Word>], change: Change, fix: Fix) -> Bool {
  fix.page < printed_text.size
    and fix.at < printed_text[fix.page].size
    and new_word(printed_text, change, words_before(printed_text, fix.page) + fix.at) == fix.word
}

pub spec fn is_fix_if_typo(printed_text: [List<Word>], change: Change, found: Fix?) -> Bool {
  if found is some(fix) { is_fix_for(printed_text, change, fix) } else { not is_typo_fix(change) }
}

// `fixes` are for the typo fixes among `made`, and leave none out.
pub spec fn are_fixes_for(printed_text: [List<Word>], made: [Change], fixes: [Fix]) -> Bool {
  (every fix in fixes {
    any change in made { is_fix_for(printed_text, change, fix) }
  })
    and every change in made {
      not is_typo_fix(change) or any fix in fixes { is_fix_for(printed_text, change, fix) }
    }
}

pub fn fix_for(printed_text: [List<Word>], change: Change) -> Fix? {
  proved require is_in_order(whole_text(printed_text))
  proved require is_at(paragraph_in(whole_text(printed_text), change.paragraph()), change)
  proved require whole_text(printed_text).size <= Size.max_items()
  claim is_fix_if_typo(printed_text, change, result)
  claim never panics

  swapped = try swapped_word(change)
  (page, at) = splicing.position(printed_text, change.paragraph(), change.at + swapped)
  Fix { page, at, word: change.replacement[swapped] }
}

// The words of the page with this index, once its typos are fixed.
pub fn fixed_words(take words: List<Word>, page: Size, fixes: [Fix]) -> List<Word> {
  proved require every fix in fixes { fix.page != page or fix.at < words.size }
  claim are_swapped_in(old words, page, fixes, result)
  claim never panics

  for fix in fixes {
    if fix.page == page { words[fix.at] = fix.word }
  }

  words
}

pub spec fn are_swapped_in(printed_words: [Word], page: Int, fixes: [Fix], words: [Word]) -> Bool {
  words.size == printed_words.size and every at, word in words {
    (any fix in fixes { fix.page == page and fix.at == at and fix.word == word })
      or (word == printed_words[at] and every fix in fixes { fix.page != page or fix.at != at })
  }
}

// The paragraph that the next line belongs to, in the last printing and in the new one.
pub data Next { was: Paragraph?, now: Paragraph? }

pub spec fn is_mended(
  layout: Layout,
  page: Page,
  fixed: [Word],
  overleaf: Next,
  new: Page,
) -> Bool {
  new.lines.size == page.lines.size and every index, line in page.lines {
    is_mended_line(
      layout,
      line,
      share_of(page, fixed, index),
      what_follows(page, index, overleaf),
      new.lines[index],
    )
  }
}

// Those of `fixed` that stand where this line's words did.
spec fn share_of(page: Page, fixed: [Word], index: Int) -> [Word] {
  require 0 <= index < page.lines.size

  start = words_on(page.lines[..index]).size
  end = start + page.lines[index].words.size
  if end <= fixed.size { fixed[start..end] } else { [] }
}

spec fn what_follows(page: Page, index: Int, overleaf: Next) -> Next {
  if index == page.lines.size - 1 { return overleaf }
  below = page.lines.get(index + 1)?.words.first()?.paragraph
  Next { was: below, now: below }
}

spec fn is_mended_line(layout: Layout, line: Line, words: [Word], next: Next, new: Line) -> Bool {
  if words == line.words or not fit(layout, words, layout.space.tightest) { return new == line }

  paragraph = line.words.first()?.paragraph
  could_widen = line.space < layout.space.loosest and fit(layout, line.words, line.space + 1)
  was_full = line.words.size > 1 and not could_widen and next.was == paragraph
  wanted = if not was_full {
    line.space
  } else if next.now == paragraph {
    layout.space.loosest
  } else {
    layout.space.normal
  }

  new.words == words
    and fit(layout, words, new.space)
    and (new.space == wanted or (new.space < wanted and not fit(layout, words, new.space + 1)))
}

// Each line has as many words as it had, and is exactly as it was unless one of them has changed.
pub spec fn moves_no_word(printed_page: Page, new: Page) -> Bool {
  new.lines.size == printed_page.lines.size and every index, line in new.lines {
    was = printed_page.lines[index]
    line == was or (line.words != was.words and line.words.size == was.words.size)
  }
}

// Puts each of `fixed` where the page's old word stood. A line that can't hold its new words is
// left with its old ones.
pub fn mend(layout: Layout, page: Page, fixed: [Word], overleaf: Next) -> Page {
  proved require pages.is_allowed(layout, page) and fixed.size == words_on(page.lines).size
  claim pages.is_allowed(layout, result) and result.max_lines == page.max_lines
  claim is_mended(layout, page, fixed, overleaf, result) and moves_no_word(page, result)
  claim if are_no_wider(words_on(page.lines), fixed) { words_on(result.lines) == fixed }
  claim never panics

  var mended = List<Line>(), start: Size = 0
  for index, line in page.lines {
    invariant start == words_on(page.lines[..index]).size and mended.size == index
    invariant if are_no_wider(words_on(page.lines), fixed) { words_on(mended) == fixed[..start] }

    end = start + line.words.size
    prove if are_no_wider(words_on(page.lines), fixed) {
      fit(layout, fixed[start..end], layout.space.tightest)
    } by {
      prove words_on(page.lines)[start..end] == line.words
      lines.narrower_words_fit(layout, line.words, fixed[start..end], layout.space.tightest)
    }

    mended.push(mend_line(layout, line, fixed[start..end], next_after(page, index, overleaf)))
    start = end
  }

  Page { lines: mended, max_lines: page.max_lines }
}

fn next_after(page: Page, index: Size, overleaf: Next) -> Next {
  below = page.lines.get(index + 1) else return overleaf
  Next { was: below.words[0].paragraph, now: below.words[0].paragraph }
}

fn mend_line(layout: Layout, line: Line, words: [Word], next: Next) -> Line {
  proved require lines.is_allowed(layout, line) and words.size == line.words.size
  claim lines.is_allowed(layout, result) and is_mended_line(layout, line, words, next, result)
  claim never panics

  if words == line.words or not has_room(layout, words, layout.space.tightest) { return line }
  paragraph = line.words[0].paragraph
  if is_full(layout, line, is_last: next.was != paragraph) {
    return lines.spaced(layout, words, is_justified: next.now == paragraph)
  }

  // No line may be too wide, so a wider word can cost it some of its space.
  if has_room(layout, words, line.space) { return Line { words, space: line.space } }
  lines.spaced(layout, words, is_justified: true)
}

fn is_full(layout: Layout, line: Line, is_last: Bool) -> Bool {
  line.words.size > 1 and not has_room(layout, line.words, line.space + 1) and not is_last
}

fn has_room(layout: Layout, words: [Word], space: Size) -> Bool {
  claim result == (space <= layout.space.loosest and fit(layout, words, space))

  space <= layout.space.loosest and lines.leading_count(layout, words, space) == words.size
}
