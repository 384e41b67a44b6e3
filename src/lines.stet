// Breaks words into lines.
part proofs/lines

import ./layouts { Layout, Width }
import ./words { are_no_wider, each_fits, Word }

// `space` is the width of each space between the words.
pub data Line { words: List<Word>, space: Width }

pub fn Line.width(self) -> Int { @words.sum(word => word.width) + (@words.size - 1) * @space }

pub spec fn words_on(lines: [Line]) -> [Word] { lines.flat_map(line => line.words) }

pub spec fn is_allowed(layout: Layout, line: Line) -> Bool {
  line.words.size > 0
    and layout.space.tightest <= line.space <= layout.space.loosest
    and fit(layout, line.words, line.space)
}

pub fn Line.is_within(self, layout: Layout) -> Bool {
  claim result == is_allowed(layout, self)

  @words.size > 0
    and layout.space.tightest <= @space <= layout.space.loosest
    and @width() <= layout.line_width
    and @words.all(word => word.paragraph == @words[0].paragraph)
}

// The words can share a line, with this space between them.
pub spec fn fit(layout: Layout, words: [Word], space: Int) -> Bool {
  words.sum(word => word.width) + (words.size - 1) * space <= layout.line_width
    and every word in words { word.paragraph == words[0].paragraph }
}

// The lines that the words take if each is filled, from the last. `no_fewer_lines` shows that no
// other way takes fewer.
pub spec fn lines_needed(layout: Layout, words: [Word]) -> Int {
  claim min(words.size, 1) <= result <= words.size
  decreases words.size

  if words.size == 0 { return 0 }
  1 + lines_needed(layout, words[..last_line_start(layout, words, 0)])
}

// A page of this many lines can hold these words, if need be at the tightest spacing.
pub spec fn holds(layout: Layout, limit: Int, words: [Word]) -> Bool {
  lines_needed(layout, words) <= limit
}

spec fn last_line_start(layout: Layout, words: [Word], from: Int) -> Int {
  require 0 <= from < words.size
  claim from <= result < words.size and can_be_a_line(layout, words[result..])
  claim every start in from..result { not can_be_a_line(layout, words[start..]) }
  decreases words.size - from

  if can_be_a_line(layout, words[from..]) { from } else { last_line_start(layout, words, from + 1) }
}

spec fn can_be_a_line(layout: Layout, words: [Word]) -> Bool {
  words.size <= 1 or fit(layout, words, layout.space.tightest)
}

// How many of the first words fit on one line with this space between them.
pub fn leading_count(layout: Layout, words: [Word], space: Width) -> Size {
  claim result <= words.size and every n in 0..=result { fit(layout, words[..n], space) }
  claim result == words.size or not fit(layout, words[..result + 1], space)
  claim never panics

  var ink = 0
  for count, word in words {
    invariant ink == words[..count].sum(each => each.width)

    ink += word.width
    if ink + count * space > layout.line_width or word.paragraph != words[0].paragraph {
      return count
    }
  }

  words.size
}

// How many of the last words fit on one line at its tightest.
pub fn trailing_count(layout: Layout, words: [Word]) -> Size {
  claim result <= words.size
  claim every start in words.size - result..=words.size {
    fit(layout, words[start..], layout.space.tightest)
  }

  claim result == words.size
    or not fit(layout, words[words.size - result - 1..], layout.space.tightest)
  claim never panics

  var ink = 0
  for count in 0..words.size {
    invariant ink == words[words.size - count..].sum(word => word.width)

    word = words[words.size - 1 - count]
    ink += word.width
    if ink + count * layout.space.tightest > layout.line_width { return count }
    if word.paragraph != words[words.size - 1].paragraph { return count }
  }

  words.size
}

// Item n is the earliest position from which the rest of the words fit on n lines. The last is 0.
fn tight_starts(layout: Layout, words: [Word]) -> List<Size> {
  proved require each_fits(layout, words)
  claim result.size > 0 and result[0] == words.size and result[result.size - 1] == 0
  claim every n in 1..result.size { is_tight_line(layout, words, result[n], result[n - 1]) }
  claim result.size - 1 == lines_needed(layout, words)
  claim never panics
  claim terminates

  var starts: List<Size> = [words.size], end = words.size
  while end > 0 {
    invariant starts.size > 0 and starts[0] == words.size and starts[starts.size - 1] == end
    invariant end <= words.size
      and starts.size - 1 + lines_needed(layout, words[..end]) == lines_needed(layout, words)

    count = trailing_count(layout, words[..end])
    if count == 0 { panic("a measured word fits on a line") }
    proof full_last_line(layout, words[..end], end - count)
    end -= count
    starts.push(end)
  }

  starts
}

spec fn is_tight_line(layout: Layout, words: [Word], first: Int, end: Int) -> Bool {
  0 <= first < end <= words.size
    and every start in first..end { fit(layout, words[start..end], layout.space.tightest) }
}

pub fn fewest_lines(layout: Layout, words: [Word]) -> Size {
  proved require each_fits(layout, words)
  claim result == lines_needed(layout, words)

  tight_starts(layout, words).size - 1
}

// Sets the words on at most `max_lines` lines. Lines are tightened or loosened so as to end at one
// of `old_breaks`, after which the lines of the last printing can stand. `runs_on` says that the
// paragraph continues on the next page, so that its last line here is justified too.
pub fn break_lines(
  layout: Layout,
  words: [Word],
  max_lines: Size,
  old_breaks: [Size] = [],
  runs_on: Bool = false,
) -> List<Line> {
  proved require each_fits(layout, words) and lines_needed(layout, words) <= max_lines
  claim result.size <= max_lines
  claim every line in result { is_allowed(layout, line) }
  claim words_on(result) == words
  claim never panics
  claim terminates

  starts = tight_starts(layout, words)
  var lines = List<Line>(), start: Size = 0
  while start < words.size {
    invariant start >= (starts.get(max_lines - lines.size) else 0)
    invariant words_on(lines) == words[..start]

    // However it would look best, this line has to take whatever won't fit on those after it.
    needed_end = starts.get(max_lines - lines.size - 1) else 0
    end = max(preferred_end(layout, words, start, old_breaks), needed_end)
    lines.push(spaced(layout, words[start..end], is_justified: end < words.size or runs_on))
    start = end
  }

  lines
}

// Of the breaks that fill the line, chooses the nearest to an old break, or with none within reach
// of the next line, the one at normal spacing.
fn preferred_end(layout: Layout, words: [Word], start: Size, old_breaks: [Size]) -> Size {
  require start < words.size
  proved require each_fits(layout, words)
  claim never panics
  claim start < result <= words.size and fit(layout, words[start..result], layout.space.tightest)

  rest = words[start..]
  most = leading_count(layout, rest, layout.space.tightest)
  if most == 0 { panic("a measured word fits on a line") }
  fewest = min(leading_count(layout, rest, layout.space.loosest) + 1, most)

  old_counts = old_breaks.map(end => end - start).filter(count => 0 < count <= 2 * most)
  wanted = old_counts.min_by(count => (count - count.clamp(fewest, most)).abs())
    else leading_count(layout, rest, layout.space.normal)
  start + wanted.clamp(fewest, most)
}

// A line that the loosest space can't fill is left short.
pub fn spaced(layout: Layout, words: [Word], is_justified: Bool) -> Line {
  proved require words.size > 0 and fit(layout, words, layout.space.tightest)
  claim result.words == words and is_allowed(layout, result)

  if words.size == 1 { return Line { words, space: layout.space.normal } }
  filling = (layout.line_width - words.sum(word => word.width)) / (words.size - 1)
  widest = if is_justified { layout.space.loosest } else { layout.space.normal }
  Line { words, space: min(filling, widest) }
}
