// Ties pages to their places in the whole text, and shows that `share_out` misses no solution.
part of flow

pub proof fn moving_a_break_keeps_the_text(before: [List<Word>], after: [List<Word>], at: Int) {
  require before.size == after.size and 1 <= at < after.size
  require every other in 0..after.size {
    other == at - 1 or other == at or before[other] == after[other]
  }

  require before[at - 1] + before[at] == after[at - 1] + after[at]
  claim whole_text(before) == whole_text(after)

  prove before[..at - 1] == after[..at - 1] and before[at + 1..] == after[at + 1..]
  prove before == before[..at - 1] + [before[at - 1]] + [before[at]] + before[at + 1..]
  prove after == after[..at - 1] + [after[at - 1]] + [after[at]] + after[at + 1..]
}

// A run of pages is a slice of the whole text.
pub proof fn run_is_a_slice(pages: [List<Word>], first: Int, end: Int) {
  require 0 <= first <= end <= pages.size

  spec text = whole_text(pages)
  spec start = words_before(pages, first)
  spec stop = words_before(pages, end)
  claim 0 <= start <= stop <= text.size and whole_text(pages[first..end]) == text[start..stop]
  claim whole_text(pages[..first]) == text[..start] and whole_text(pages[end..]) == text[stop..]
}

pub proof fn page_is_a_slice(pages: [List<Word>], index: Int) {
  require 0 <= index < pages.size

  spec text = whole_text(pages)
  spec start = words_before(pages, index)
  spec stop = words_before(pages, index + 1)
  claim 0 <= start <= stop <= text.size and pages[index] == text[start..stop]
}

pub proof fn words_fit_by_page(layout: Layout, pages: [List<Word>]) {
  claim all_words_fit(layout, pages) == each_fits(layout, whole_text(pages))
}

pub proof fn pages_start_alike(before: [List<Word>], after: [List<Word>], index: Int) {
  require breaks_stay(before, after), 0 <= index <= after.size
  claim words_before(after, index) == words_before(before, index)
  decreases index

  if index > 0 { pages_start_alike(before, after, index - 1) }
}

// `first` is the index of the first page that isn't blank.
pub proof fn starts_past_blank_pages(pages: [List<Word>], first: Size?) {
  require if first is some(at) { at < pages.size and pages[at].size > 0 }
  require every index in 0..(first else pages.size) { pages[index].size == 0 }
  claim whole_text(pages).first() == if first is some(at) { pages[at].first() } else { none }
}

pub proof fn replacing_a_run(before: [List<Word>], first: Int, end: Int, run: [List<Word>]) {
  require 0 <= first <= end <= before.size

  spec text = whole_text(before)
  spec start = words_before(before, first)
  spec stop = words_before(before, end)
  claim 0 <= start <= stop <= text.size
  claim whole_text(before[..first] + run + before[end..])
    == text[..start] + whole_text(run) + text[stop..]

  run_is_a_slice(before, first, end)
}

// No count of the book's words overflows.
pub proof fn can_be_counted(layout: Layout, limits: [MaxLines], text: [List<Word>]) {
  require can_be_set(layout, limits, text)
  claim whole_text(text).size <= Size.max_items()

  prove every page in text { page.size <= 1 << 30 } by { lines.limits_the_words(layout, page) }

  pages_add_up(text)
}

proof fn pages_add_up(text: [List<Word>]) {
  require every page in text { page.size <= 1 << 30 }
  claim whole_text(text).size <= text.size * (1 << 30)
  decreases text.size

  if text.size > 0 { pages_add_up(text[..text.size - 1]) }
}

// Sharing out is on course to do as well as `other`. The pages after `at` hold their words, and
// page `at` does too, or else ends no later than it does in `other`.
spec fn keeps_up(
  layout: Layout,
  limits: [MaxLines],
  pages: [List<Word>],
  other: [List<Word>],
  at: Int,
) -> Bool {
  limits.size == pages.size
    and (every index in max(at + 1, 0)..pages.size { holds(layout, limits[index], pages[index]) })
    and if 0 <= at < pages.size {
      holds(layout, limits[at], pages[at])
        or words_before(pages, at + 1) <= words_before(other, at + 1)
    }
}

proof fn pulling_back_keeps_up(
  layout: Layout,
  limits: [MaxLines],
  before: [List<Word>],
  after: [List<Word>],
  other: [List<Word>],
  at: Int,
) {
  require is_solution(layout, limits, before, other),
    exercises_are_whole(other),
    1 <= at < before.size
  require keeps_up(layout, limits, before, other, at),
    is_pushed(layout, limits[at - 1], before[at - 1])
  require exercises_stay(before, after), whole_text(before) == whole_text(after)
  require every index in 0..after.size {
    index == at - 1 or index == at or before[index] == after[index]
  }

  require before[at - 1] + before[at] == after[at - 1] + after[at],
    is_pulled(layout, limits[at], before[at], after[at])
  claim keeps_up(layout, limits, after, other, at - 1)

  page_is_a_slice(before, at - 1)
  page_is_a_slice(after, at - 1)
  start = words_before(after, at)
  end = words_before(after, at + 1)

  if not holds(layout, limits[at], after[at]) {
    exercise_stays_within(after, other, at, 0)
    part_of_a_page(layout, limits, other, at, start, end)
  }

  if after[at].size < before[at].size {
    if start > words_before(other, at) { part_of_a_page(layout, limits, other, at, start - 1, end) }
  } else if not holds(layout, limits[at - 1], before[at - 1]) {
    exercise_stays_within(before, other, at - 1, before[at - 1].size - 1)
  }
}

proof fn first_page_keeps_up(
  layout: Layout,
  limits: [MaxLines],
  pages: [List<Word>],
  other: [List<Word>],
) {
  require is_solution(layout, limits, pages, other), keeps_up(layout, limits, pages, other, 0)
  claim all_hold(layout, limits, pages)

  if pages.size > 0 and not holds(layout, limits[0], pages[0]) {
    part_of_a_page(layout, limits, other, 0, 0, words_before(pages, 1))
  }
}

proof fn part_of_a_page(
  layout: Layout,
  limits: [MaxLines],
  pages: [List<Word>],
  index: Int,
  start: Int,
  end: Int,
) {
  require limits.size == pages.size,
    0 <= index < pages.size,
    holds(layout, limits[index], pages[index])
  require words_before(pages, index) <= start <= end <= words_before(pages, index + 1)
  claim 0 <= start
    and end <= whole_text(pages).size
    and holds(layout, limits[index], whole_text(pages)[start..end])

  page_is_a_slice(pages, index)
  first = words_before(pages, index)
  lines.a_part_needs_no_more(layout, pages[index], start - first, end - first)
}

// A word of an exercise is on the same page, however the prose is shared out.
proof fn exercise_stays_within(pages: [List<Word>], other: [List<Word>], index: Int, at: Int) {
  require whole_text(pages) == whole_text(other),
    exercises_stay(pages, other),
    exercises_are_whole(other)
  require 0 <= index < pages.size, 0 <= at < pages[index].size, pages[index][at].is_in_exercise()
  claim is_on_page(other, words_before(pages, index) + at, index)

  page_is_a_slice(pages, index)
  offset = words_before(pages, index) + at
  found = page_with(other, offset)
  word = pages[index][at]
  prove has_exercise(other[found], word.paragraph.number)
  prove has_exercise(pages[index], word.paragraph.number)
}

spec fn page_with(pages: [List<Word>], offset: Int) -> Int {
  require 0 <= offset < whole_text(pages).size
  claim is_on_page(pages, offset, result)
  decreases pages.size

  last = pages.size - 1
  if offset >= words_before(pages, last) { last } else { page_with(pages[..last], offset) }
}
