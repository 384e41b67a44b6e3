// Fixes typos as a compositor would, by touching only the lines that have them.
import ./changes { Change }
import ./layouts { Layout }
import ./lines { Line }
import ./pages { Page }
import ./splicing
import ./words { Paragraph, Word }

// The change is a typo fix, which swaps the word with this index and only quotes its others.
pub spec fn swaps(change: Change, at: Int) -> Bool {
  0 <= at < change.found.size
    and change.replacement.size == change.found.size
    and every i in 0..change.found.size { (change.replacement[i] != change.found[i]) == (i == at) }
}

fn swapped_word(change: Change) -> Size? {
  Change { found, replacement, .. } = change
  at = found.common_prefix(replacement).size
  if replacement.size != found.size or at == found.size { return none }
  if found[at + 1..] == replacement[at + 1..] { at } else { none }
}

// A typo fix's new word. `page` is an index, and `at` is the old word's among that page's words.
pub data Fix { page: Size, at: Size, word: Word }

// Returns none unless the change is a typo fix.
pub fn locate(printed: [List<Word>], change: Change) -> Fix? {
  swapped = try swapped_word(change)
  (page, at) = splicing.position(printed, change.paragraph(), change.at + swapped)
  Fix { page, at, word: change.replacement[swapped] }
}

// The words of the page with this index, once its typos are fixed.
pub fn fixed_words(take words: List<Word>, page: Size, fixes: [Fix]) -> List<Word> {
  for fix in fixes {
    if fix.page == page { words[fix.at] = fix.word }
  }

  words
}

// The paragraph that the next line belongs to, in the last printing and in the new one.
pub data Next { printed: Paragraph?, new: Paragraph? }

// Puts each of `fixed` where the page's old word stood. A line that can't hold its new words is
// left with its old ones.
pub fn mend(layout: Layout, page: Page, fixed: [Word], overleaf: Next) -> Page {
  var mended = List<Line>(), start: Size = 0
  for index, line in page.lines {
    end = start + line.words.size
    mended.push(mend_line(layout, line, fixed[start..end], next_after(page, index, overleaf)))
    start = end
  }

  Page { lines: mended, max_lines: page.max_lines }
}

fn next_after(page: Page, index: Size, overleaf: Next) -> Next {
  below = page.lines.get(index + 1) else return overleaf
  Next { printed: below.words[0].paragraph, new: below.words[0].paragraph }
}

fn mend_line(layout: Layout, line: Line, words: [Word], next: Next) -> Line {
  if words == line.words or not has_room(layout, words, layout.space.tightest) { return line }
  paragraph = line.words[0].paragraph
  if is_full(layout, line, is_last: next.printed != paragraph) {
    return lines.spaced(layout, words, is_justified: next.new == paragraph)
  }

  // No line may be too wide, so a wider word can cost it some of its space.
  if has_room(layout, words, line.space) { return Line { words, space: line.space } }
  lines.spaced(layout, words, is_justified: true)
}

fn is_full(layout: Layout, line: Line, is_last: Bool) -> Bool {
  line.words.size > 1 and not has_room(layout, line.words, line.space + 1) and not is_last
}

fn has_room(layout: Layout, words: [Word], space: Int) -> Bool {
  space <= layout.space.loosest and lines.leading_count(layout, words, space) == words.size
}
