// Moves prose across page breaks, when a page can't hold its words even at the tightest spacing.
// Here a page is only its words, which are broken into lines once they've settled.
import ./layouts { Layout }
import ./lines { lines_needed }
import ./resetting { holds }
import ./words { each_fits, has_exercise, Word }

pub type Obstacle = exercise_would_move | no_room

pub spec fn same_exercises(before: [Word], after: [Word]) -> Bool {
  every number: Int { has_exercise(before, number) == has_exercise(after, number) }
}

pub spec fn exercises_stay(before: [List<Word>], after: [List<Word>]) -> Bool {
  before.size == after.size
    and every index in 0..after.size { same_exercises(before[index], after[index]) }
}

pub spec fn whole_text(pages: [List<Word>]) -> [Word] { pages.flat_map(page => page) }

pub spec fn all_words_fit(layout: Layout, pages: [List<Word>]) -> Bool {
  every page in pages { each_fits(layout, page) }
}

pub spec fn words_before(pages: [List<Word>], index: Int) -> Int {
  whole_text(pages[..index.clamp(0, pages.size)]).size
}

// The word at this offset in the whole text is on the page with this index.
pub spec fn is_on_page(pages: [List<Word>], offset: Int, index: Int) -> Bool {
  0 <= index < pages.size and words_before(pages, index) <= offset < words_before(pages, index + 1)
}

// Shares the words out so that each of these pages can hold its own, or says why there's no way to.
// What doesn't fit is pushed toward the last page, and what's stuck then toward the first.
pub fn share_out(layout: Layout, edit pages: [List<Word>]) -> Obstacle? {
  proved require all_words_fit(layout, pages)
  claim exercises_stay(old pages, pages)
  claim whole_text(pages) == whole_text(old pages) and all_words_fit(layout, pages)
  claim (result is none) == every page in pages { holds(layout, page) }
  claim never panics

  for index in 1..pages.size {
    invariant whole_text(pages) == whole_text(old pages) and all_words_fit(layout, pages)

    spec before = pages

    push_forward(layout, edit pages[index - 1], edit pages[index])
    proof moving_a_break_keeps_the_text(before, pages, index)
  }

  is_exercise_stuck = pages.any(page => {
    page[leading_that_fit(layout, page)..].any(word => word.is_in_exercise())
  })

  for index in reverse 1..pages.size {
    invariant all_words_fit(layout, pages)

    spec before = pages

    pull_back(layout, edit pages[index - 1], edit pages[index])
    proof moving_a_break_keeps_the_text(before, pages, index)
  }

  if pages.all(page => leading_that_fit(layout, page) == page.size) { return none }
  if is_exercise_stuck { :exercise_would_move } else { :no_room }
}

fn push_forward(layout: Layout, edit earlier: List<Word>, edit later: List<Word>) {
  proved require each_fits(layout, earlier) and each_fits(layout, later)
  claim each_fits(layout, earlier) and each_fits(layout, later)
  claim earlier + later == old earlier + old later
  claim same_exercises(old earlier, earlier) and same_exercises(old later, later)

  held = if earlier.find_last_where(word => word.is_in_exercise()) is some(at) { at + 1 } else { 0 }
  kept = max(leading_that_fit(layout, earlier), held)
  if kept < earlier.size { later = earlier.split_off(kept) + later }
}

fn pull_back(layout: Layout, edit earlier: List<Word>, edit later: List<Word>) {
  proved require each_fits(layout, earlier) and each_fits(layout, later)
  claim each_fits(layout, earlier) and each_fits(layout, later)
  claim earlier + later == old earlier + old later
  claim same_exercises(old earlier, earlier) and same_exercises(old later, later)

  free = later.find_where(word => word.is_in_exercise()) else later.size
  moved = min(later.size - trailing_that_fit(layout, later), free)
  earlier.extend(later[..moved])
  later.remove_range(0, moved)
}

// How many of the first words one page can hold.
fn leading_that_fit(layout: Layout, words: [Word]) -> Size {
  proved require each_fits(layout, words)
  claim result <= words.size and holds(layout, words[..result])
  claim every end in result + 1..=words.size { not holds(layout, words[..end]) }
  claim (result == words.size) == holds(layout, words)
  claim never panics

  var count: Size = 0
  for used in 0..layout.lines_per_page {
    invariant count <= words.size and every end in count..=words.size {
      lines_needed(layout, words[..end]) == used + lines_needed(layout, words[count..end])
    }

    if count == words.size { return count }
    taken = lines.leading_count(layout, words[count..], layout.space.tightest)
    prove taken > 0
    prove every end in count + taken..=words.size {
      lines_needed(layout, words[count..end]) == 1 + lines_needed(layout, words[count + taken..end])
    } by {
      lines.full_first_line(layout, words[count..end], taken)
    }

    count += taken
  }

  count
}

// How many of the last words one page can hold.
fn trailing_that_fit(layout: Layout, words: [Word]) -> Size {
  proved require each_fits(layout, words)
  claim result <= words.size and holds(layout, words[words.size - result..])
  claim every start in 0..words.size - result { not holds(layout, words[start..]) }
  claim never panics

  var end = words.size
  for used in 0..layout.lines_per_page {
    invariant end <= words.size and every start in 0..=end {
      lines_needed(layout, words[start..]) == used + lines_needed(layout, words[start..end])
    }

    if end == 0 { return words.size }
    taken = lines.trailing_count(layout, words[..end])
    prove taken > 0
    prove every start in 0..=end - taken {
      lines_needed(layout, words[start..end]) == 1 + lines_needed(layout, words[start..end - taken])
    } by {
      lines.full_last_line(layout, words[start..end], end - taken - start)
    }

    end -= taken
  }

  words.size - end
}

proof fn moving_a_break_keeps_the_text(before: [List<Word>], after: [List<Word>], at: Int) {
  require before.size == after.size and 1 <= at < after.size
  require every other in 0..after.size {
    other == at - 1 or other == at or before[other] == after[other]
  }

  require before[at - 1] + before[at] == after[at - 1] + after[at]
  claim whole_text(before) == whole_text(after)

  prove before[..at - 1] == after[..at - 1] and before[at + 1..] == after[at + 1..]
  prove before == before[..at - 1] + [before[at - 1]] + [before[at]] + before[at + 1..]
  prove after == after[..at - 1] + [after[at - 1]] + [after[at]] + after[at + 1..]
}

// A run of pages is a slice of the whole text.
pub proof fn run_is_a_slice(pages: [List<Word>], first: Int, end: Int) {
  require 0 <= first <= end <= pages.size

  spec text = whole_text(pages)
  spec start = words_before(pages, first)
  spec stop = words_before(pages, end)
  claim 0 <= start <= stop <= text.size and whole_text(pages[first..end]) == text[start..stop]
  claim whole_text(pages[..first]) == text[..start] and whole_text(pages[end..]) == text[stop..]

  prove pages[..end] == pages[..first] + pages[first..end]
  prove pages == pages[..end] + pages[end..]
}

pub proof fn page_is_a_slice(pages: [List<Word>], index: Int) {
  require 0 <= index < pages.size

  spec text = whole_text(pages)
  spec start = words_before(pages, index)
  spec stop = words_before(pages, index + 1)
  claim 0 <= start <= stop <= text.size and pages[index] == text[start..stop]

  run_is_a_slice(pages, index, index + 1)
  prove pages[index..index + 1] == [pages[index]]
}

pub proof fn replacing_a_run(before: [List<Word>], first: Int, end: Int, run: [List<Word>]) {
  require 0 <= first <= end <= before.size

  spec text = whole_text(before)
  spec start = words_before(before, first)
  spec stop = words_before(before, end)
  claim 0 <= start <= stop <= text.size
  claim whole_text(before[..first] + run + before[end..])
    == text[..start] + whole_text(run) + text[stop..]

  run_is_a_slice(before, first, end)
}
