// Shows that filling each line, from either end, takes the fewest lines.
part of lines

// However the words are set, they take at least `lines_needed`.
pub proof fn no_fewer_lines(layout: Layout, set: [Line]) {
  require every line in set { is_allowed(layout, line) }
  claim lines_needed(layout, words_on(set)) <= set.size
  decreases set.size

  if set.last() is some(last) {
    earlier = set[..set.size - 1]
    no_fewer_lines(layout, earlier)
    any_last_line(layout, words_on(set), words_on(earlier).size)
  }
}

pub proof fn set_words_fit(layout: Layout, set: [Line]) {
  require every line in set { is_allowed(layout, line) }
  claim each_fits(layout, words_on(set))
}

pub proof fn limits_the_words(layout: Layout, words: [Word]) {
  claim words.size <= 10_000_001 * lines_needed(layout, words)
  decreases words.size

  if words.size > 0 {
    start = last_line_start(layout, words, 0)
    limits_the_words(layout, words[..start])
  }
}

pub proof fn a_part_needs_no_more(layout: Layout, words: [Word], start: Int, end: Int) {
  require 0 <= start <= end <= words.size
  claim lines_needed(layout, words[start..end]) <= lines_needed(layout, words)

  a_prefix_needs_no_more(layout, words, end)
  a_suffix_needs_no_more(layout, words[..end], start)
}

// The first `count` words are a line that can't take another.
pub proof fn full_first_line(layout: Layout, words: [Word], count: Int) {
  require 0 < count <= words.size, fit(layout, words[..count], layout.space.tightest)
  require count == words.size or not fit(layout, words[..count + 1], layout.space.tightest)
  claim lines_needed(layout, words) == 1 + lines_needed(layout, words[count..])
  decreases words.size

  start = last_line_start(layout, words, 0)
  if start > count {
    full_first_line(layout, words[..start], count)
  } else if count < words.size {
    part_of_a_line(layout, words[..count], 0, start)
  }
}

// The words from `start` on are a line that can't take another.
pub proof fn full_last_line(layout: Layout, words: [Word], start: Int) {
  require 0 <= start < words.size, fit(layout, words[start..], layout.space.tightest)
  require start == 0 or not fit(layout, words[start - 1..], layout.space.tightest)
  claim lines_needed(layout, words) == 1 + lines_needed(layout, words[..start])

  found = last_line_start(layout, words, 0)
  if found < start {
    part_of_a_line(layout, words[found..], start - 1 - found, words.size - found)
  }
}

// No line has words of two paragraphs.
pub proof fn paragraphs_add_up(layout: Layout, words: [Word], at: Int) {
  require 0 < at <= words.size, at == words.size or words[at - 1].paragraph != words[at].paragraph
  claim lines_needed(layout, words)
    == lines_needed(layout, words[..at]) + lines_needed(layout, words[at..])
  decreases words.size

  if at < words.size {
    start = last_line_start(layout, words, 0)

    paragraphs_add_up(layout, words[..start], at)
  }
}

pub proof fn narrower_words_fit(layout: Layout, was: [Word], new: [Word], space: Int) {
  require are_no_wider(was, new)
  claim if fit(layout, was, space) { fit(layout, new, space) }
}

pub proof fn narrower_words_need_no_more(layout: Layout, was: [Word], new: [Word]) {
  require are_no_wider(was, new)
  claim lines_needed(layout, new) <= lines_needed(layout, was)
  decreases was.size

  if was.size > 0 {
    start = last_line_start(layout, was, 0)
    any_last_line(layout, new, start)
    narrower_words_need_no_more(layout, was[..start], new[..start])
  }
}

proof fn any_last_line(layout: Layout, words: [Word], start: Int) {
  require 0 <= start < words.size, can_be_a_line(layout, words[start..])
  claim lines_needed(layout, words) <= 1 + lines_needed(layout, words[..start])

  a_prefix_needs_no_more(layout, words[..start], last_line_start(layout, words, 0))
}

proof fn a_prefix_needs_no_more(layout: Layout, words: [Word], end: Int) {
  require 0 <= end <= words.size
  claim lines_needed(layout, words[..end]) <= lines_needed(layout, words)
  decreases words.size

  if end > 0 {
    start = last_line_start(layout, words, 0)
    if end <= start {
      a_prefix_needs_no_more(layout, words[..start], end)
    } else {
      a_prefix_needs_no_more(layout, words[..start], last_line_start(layout, words[..end], 0))
    }
  }
}

proof fn a_suffix_needs_no_more(layout: Layout, words: [Word], first: Int) {
  require 0 <= first <= words.size
  claim lines_needed(layout, words[first..]) <= lines_needed(layout, words)
  decreases words.size

  if first < words.size {
    start = last_line_start(layout, words, 0)
    if first < start { a_suffix_needs_no_more(layout, words[..start], first) }
  }
}

proof fn part_of_a_line(layout: Layout, words: [Word], start: Int, end: Int) {
  require can_be_a_line(layout, words), 0 <= start <= end <= words.size
  claim can_be_a_line(layout, words[start..end])
}
