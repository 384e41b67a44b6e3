// A passage is the part of a paragraph that's on one page. This compares it with the last printing,
// and sets it. `mended` is always the printed page with its typos fixed in their lines.
import ./layouts { Layout }
import ./lines { Line, lines_needed, words_on }
import ./pages { Page }
import ./words { each_fits, Word }

// The lines that the page gives to the paragraph of these words.
pub spec fn lines_for(page: Page, words: [Word]) -> [Line] {
  page.lines.filter(line => {
    line.words.first()?.paragraph.number == words.first()?.paragraph.number
  })
}

pub spec fn is_unchanged(printed_page: Page, words: [Word]) -> Bool {
  words_on(lines_for(printed_page, words)) == words
}

// Typo fixes are all that has changed the passage, and its lines can hold them.
pub spec fn has_only_typo_fixes(printed_page: Page, mended: Page, words: [Word]) -> Bool {
  words_on(lines_for(mended, words)) == words and not is_unchanged(printed_page, words)
}

// The lines that the passage would have if they were kept. It has none to keep if its words have
// changed in another way.
pub spec fn standing_lines(printed_page: Page, mended: Page, words: [Word]) -> [Line] {
  if is_unchanged(printed_page, words) { return lines_for(printed_page, words) }
  if has_only_typo_fixes(printed_page, mended, words) { lines_for(mended, words) } else { [] }
}

pub type Difference = unchanged | typo_fixes | other

pub data Passage {
  words: [Word],
  runs_on: Bool,  // Its paragraph continues on the next page.
  difference: Difference,
  printed_lines: List<Line>,
  standing: List<Line>,
  fewest: Size,  // Its number of lines when it's closed up.
}

pub spec fn Passage.is_sound(self, layout: Layout) -> Bool {
  each_fits(layout, @words)
    and @fewest == lines_needed(layout, @words)
    and (@standing.size == 0) == (@difference is :other)
    and (@standing.size == 0
      or (is_setting_of(layout, @words, @standing) and @fewest <= @standing.size))
}

pub spec fn is_setting_of(layout: Layout, words: [Word], set: [Line]) -> Bool {
  words_on(set) == words and every line in set { lines.is_allowed(layout, line) }
}

pub fn compare(
  layout: Layout,
  printed_page: Page,
  mended: Page,
  words: [Word],
  runs_on: Bool,
) -> Passage {
  from words
  proved require pages.is_allowed(layout, printed_page) and pages.is_allowed(layout, mended)
  proved require words.size > 0 and each_fits(layout, words)
  claim result.words == words and result.is_sound(layout)
  claim result.standing == standing_lines(printed_page, mended, words)
  claim (result.difference is :unchanged) == is_unchanged(printed_page, words)
  claim (result.difference is :typo_fixes) == has_only_typo_fixes(printed_page, mended, words)
  claim never panics

  number = words[0].paragraph.number
  (printed_lines, mended_lines) = (printed_page.lines_of(number), mended.lines_of(number))
  (difference, standing): (Difference, List<Line>) = if reads_as(printed_lines, words) {
    (:unchanged, printed_lines)
  } else if reads_as(mended_lines, words) {
    (:typo_fixes, mended_lines)
  } else {
    (:other, [])
  }

  proof lines.no_fewer_lines(layout, standing)
  fewest = lines.fewest_lines(layout, words)
  Passage { words, runs_on, difference, printed_lines, standing, fewest }
}

fn reads_as(set: [Line], words: [Word]) -> Bool {
  claim result == (words_on(set) == words)

  set.flat_map(line => line.words) == words
}

pub fn Passage.has_grown(self) -> Bool { @fewest > @printed_lines.size }

// Its lines are kept whole or not at all.
pub fn Passage.stands_within(self, budget: Size) -> Bool { 0 < @standing.size <= budget }

// Keeps the standing lines if the budget covers them, and otherwise sets the words as prose.
pub fn Passage.set_within(self, layout: Layout, budget: Size) -> List<Line> {
  proved require @is_sound(layout) and @fewest <= budget
  claim result.size <= budget and is_setting_of(layout, @words, result)
  claim if @stands_within(budget) { result == @standing }
  claim never panics

  if @stands_within(budget) { return @standing }
  lines.break_lines(layout, @words, budget, surviving_breaks(@printed_lines, @words), @runs_on)
}

// Where the old lines that are still whole begin and end among the new words.
fn surviving_breaks(old_lines: [Line], words: [Word]) -> List<Size> {
  var breaks = List<Size>(), searched: Size = 0
  for line in old_lines {
    for start in searched..=words.size - line.words.size {
      if words[start..start + line.words.size] == line.words {
        searched = start + line.words.size
        breaks.extend([start, searched])
        break
      }
    }
  }

  if not old_lines.is_empty() { breaks.push(words.size) }
  breaks
}
