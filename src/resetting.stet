// Sets a page again after its words have changed, disturbing as little of it as possible.
import ./layouts { Layout }
import ./lines { Line, lines_needed, words_on }
import ./pages { Page }
import ./words { each_fits, Word }

// The parts of paragraphs that these words make up.
pub fn passages_of(words: [Word]) -> List<[Word]> {
  claim every passage in result { passage.size > 0 }

  words.chunks_by(word => word.paragraph)
}

// A page of this many lines can hold these words, if need be at the tightest spacing.
pub spec fn holds(layout: Layout, limit: Int, words: [Word]) -> Bool {
  lines_needed(layout, words) <= limit
}

// The lines that the printed page gave to this passage's paragraph.
spec fn lines_for(printed: Page, passage: [Word]) -> [Line] {
  printed.lines.filter(line => {
    line.words.first()?.paragraph.number == passage.first()?.paragraph.number
  })
}

spec fn is_unchanged(printed: Page, passage: [Word]) -> Bool {
  words_on(lines_for(printed, passage)) == passage
}

spec fn lines_if_kept(layout: Layout, printed: Page, passage: [Word]) -> Int {
  if is_unchanged(printed, passage) {
    lines_for(printed, passage).size
  } else {
    lines_needed(layout, passage)
  }
}

// If the page has room to keep the lines of all its unchanged paragraphs, `new` has each of them.
pub spec fn keeps_unchanged_lines(layout: Layout, printed: Page, new: Page) -> Bool {
  passages = words_on(new.lines).chunks_by(word => word.paragraph)
  passages.sum(passage => lines_if_kept(layout, printed, passage)) > printed.line_limit(layout)
    or every passage in passages {
      if is_unchanged(printed, passage) {
        every line in lines_for(printed, passage) { new.lines.has(line) }
      }
    }
}

// `runs_on` says that the words' last paragraph continues on the next page.
pub fn reset(layout: Layout, printed: Page, words: [Word], runs_on: Bool) -> Page {
  proved require pages.is_allowed(layout, printed)
    and each_fits(layout, words)
    and holds(layout, printed.line_limit(layout), words)
  claim pages.is_allowed(layout, result) and result.max_lines == printed.max_lines
  claim words_on(result.lines) == words
  claim keeps_unchanged_lines(layout, printed, result)
  claim never panics
  claim terminates

  passages = passages_of(words)
  proof passages_add_up(layout, words)
  old_lines = passages.map(passage => printed.lines_of(passage[0].paragraph.number))
  fewest = passages.map(passage => lines.fewest_lines(layout, passage))
  prove fewest.sum() == passages.sum(passage => lines_needed(layout, passage))

  // A printer's line breaks may be deliberate, so unchanged words only give up a line if they must.
  unchanged = List.filled_by(passages.size, index => {
    old_lines[index].flat_map(line => line.words) == passages[index]
  })

  old_sizes = old_lines.map(each => Size(each.size))
  keeping = List.filled_by(passages.size, index => if unchanged[index] {
    old_sizes[index]
  } else {
    fewest[index]
  })

  limit = printed.line_limit(layout)
  least = if keeping.sum() <= limit { keeping } else { fewest }
  budgets = line_budgets(limit, least, printed: old_sizes)

  var new_lines = List<Line>()
  for index, passage in passages {
    invariant new_lines.size <= budgets[..index].sum()
    invariant words_on(new_lines) == passages[..index].flat_map(each => each)

    if unchanged[index] and old_sizes[index] <= budgets[index] {
      new_lines += old_lines[index]
      continue
    }

    old_breaks = surviving_breaks(old_lines[index], passage)
    is_last = index == passages.size - 1
    new_lines += lines.break_lines(layout, passage, budgets[index], old_breaks, runs_on and is_last)
  }

  Page { lines: new_lines, max_lines: printed.max_lines }
}

// Each passage may have as many lines as it was printed with, or more if it can't do without. If
// the page hasn't room for that, those nearest to one that grew give up lines first.
fn line_budgets(available: Size, fewest: [Size], printed: [Size]) -> List<Size> {
  require fewest.sum() <= available
  proved require printed.size == fewest.size
  claim every index, budget in result { budget >= fewest[index] }
  claim never panics
  claim result.size == fewest.size and result.sum() <= available

  indexes = List.filled_by(fewest.size, index => index)
  grown = indexes.filter(index => fewest[index] > printed[index])
  nearest_first = indexes.sorted_by(index => grown.map(other => (index - other).abs()).min() else 0)

  var budgets = copy fewest, spare = available - fewest.sum()
  for index in reverse nearest_first {
    // Every line of the page is either in a budget or spare.
    invariant budgets.size == fewest.size and spare >= 0 and budgets.sum() + spare == available

    returned = (printed[index] - fewest[index]).clamp(0, spare)
    budgets[index] += returned
    spare -= returned
  }

  budgets
}

// Where the old lines that are still whole begin and end among the new words.
fn surviving_breaks(old_lines: [Line], words: [Word]) -> List<Size> {
  var breaks = List<Size>(), searched: Size = 0
  for line in old_lines {
    for start in searched..=words.size - line.words.size {
      if words[start..start + line.words.size] == line.words {
        searched = start + line.words.size
        breaks.extend([start, searched])
        break
      }
    }
  }

  if not old_lines.is_empty() { breaks.push(words.size) }
  breaks
}

proof fn passages_add_up(layout: Layout, words: [Word]) {
  claim words.chunks_by(word => word.paragraph).sum(passage => lines_needed(layout, passage))
    == lines_needed(layout, words)
  decreases words.size

  if words.chunks_by(word => word.paragraph).first() is some(first) {
    lines.paragraphs_add_up(layout, words, first.size)
    passages_add_up(layout, words[first.size..])
  }
}
