// Breaks one paragraph's words into lines.
import ./layouts { Layout, Width }
import ./words { Word }

// `space` is the width of each space between the words.
pub data Line { words: List<Word>, space: Width }

pub fn Line.width(self) -> Int { @words.sum(word => word.width) + (@words.size - 1) * @space }

pub spec fn words_on(lines: [Line]) -> [Word] { lines.flat_map(line => line.words) }

pub spec fn is_allowed(layout: Layout, line: Line) -> Bool {
  line.words.size > 0
    and layout.space.tightest <= line.space <= layout.space.loosest
    and fit(layout, line.words, line.space)
}

pub fn Line.is_within(self, layout: Layout) -> Bool {
  claim result == is_allowed(layout, self)

  @words.size > 0
    and layout.space.tightest <= @space <= layout.space.loosest
    and @width() <= layout.line_width
}

spec fn fit(layout: Layout, words: [Word], space: Int) -> Bool {
  words.sum(word => word.width) + (words.size - 1) * space <= layout.line_width
}

// How many of the first words fit on one line with this space between them.
pub fn leading_count(layout: Layout, words: [Word], space: Width) -> Size {
  claim result <= words.size and every n in 0..=result { fit(layout, words[..n], space) }

  var ink = 0
  for count, word in words {
    invariant ink == words[..count].sum(each => each.width)

    ink += word.width
    if ink + count * space > layout.line_width { return count }
  }

  words.size
}

// How many of the last words fit on one line at its tightest.
fn trailing_count(layout: Layout, words: [Word]) -> Size {
  claim result <= words.size
  claim every start in words.size - result..=words.size {
    fit(layout, words[start..], layout.space.tightest)
  }

  var ink = 0
  for count in 0..words.size {
    invariant ink == words[words.size - count..].sum(word => word.width)

    ink += words[words.size - 1 - count].width
    if ink + count * layout.space.tightest > layout.line_width { return count }
  }

  words.size
}

// Item n is the earliest position from which the rest of the words fit on n lines. The last is 0.
pub fn tight_starts(layout: Layout, words: [Word]) -> List<Size> {
  claim result.size > 0 and result[0] == words.size and result[result.size - 1] == 0
  claim every n in 1..result.size { is_tight_line(layout, words, result[n], result[n - 1]) }

  var starts: List<Size> = [words.size], end = words.size
  while end > 0 {
    invariant starts.size > 0 and starts[0] == words.size and starts[starts.size - 1] == end

    count = trailing_count(layout, words[..end])
    if count == 0 { panic("a measured word fits on a line") }
    end -= count
    starts.push(end)
  }

  starts
}

spec fn is_tight_line(layout: Layout, words: [Word], first: Int, end: Int) -> Bool {
  0 <= first < end <= words.size
    and every start in first..end { fit(layout, words[start..end], layout.space.tightest) }
}

pub fn fewest_lines(layout: Layout, words: [Word]) -> Size { tight_starts(layout, words).size - 1 }

// Sets the words on at most `max_lines` lines. Lines are tightened or loosened so as to end at one
// of `old_breaks`, after which the lines of the last printing can stand. `runs_on` says that the
// paragraph continues on the next page, so that its last line here is justified too.
pub fn break_lines(
  layout: Layout,
  words: [Word],
  max_lines: Size,
  old_breaks: [Size] = [],
  runs_on: Bool = false,
) -> List<Line> {
  require fewest_lines(layout, words) <= max_lines
  claim result.size <= max_lines
  claim every line in result { is_allowed(layout, line) }
  claim words_on(result) == words

  starts = tight_starts(layout, words)
  var lines = List<Line>(), start: Size = 0
  while start < words.size {
    invariant start <= words.size and lines.size <= max_lines
    invariant start >= (starts.get(max_lines - lines.size) else 0)
    invariant every line in lines { is_allowed(layout, line) }
    invariant words_on(lines) == words[..start]

    // However it would look best, this line has to take whatever won't fit on those after it.
    needed_end = starts.get(max_lines - lines.size - 1) else 0
    end = max(preferred_end(layout, words, start, old_breaks), needed_end)
    lines.push(spaced(layout, words[start..end], is_justified: end < words.size or runs_on))
    start = end
  }

  lines
}

// Of the breaks that fill the line, chooses the nearest to an old break, or with none within reach
// of the next line, the one at normal spacing.
fn preferred_end(layout: Layout, words: [Word], start: Size, old_breaks: [Size]) -> Size {
  require start < words.size
  claim start < result <= words.size and fit(layout, words[start..result], layout.space.tightest)

  rest = words[start..]
  most = leading_count(layout, rest, layout.space.tightest)
  if most == 0 { panic("a measured word fits on a line") }
  fewest = min(leading_count(layout, rest, layout.space.loosest) + 1, most)

  old_counts = old_breaks.map(end => end - start).filter(count => 0 < count <= 2 * most)
  wanted = old_counts.min_by(count => (count - count.clamp(fewest, most)).abs())
    else leading_count(layout, rest, layout.space.normal)
  start + wanted.clamp(fewest, most)
}

// A line that the loosest space can't fill is left short.
fn spaced(layout: Layout, words: [Word], is_justified: Bool) -> Line {
  proved require words.size > 0 and fit(layout, words, layout.space.tightest)
  claim result.words == words and is_allowed(layout, result)

  if words.size == 1 { return Line { words, space: layout.space.normal } }
  filling = (layout.line_width - words.sum(word => word.width)) / (words.size - 1)
  widest = if is_justified { layout.space.loosest } else { layout.space.normal }
  Line { words, space: min(filling, widest) }
}
