// Moves prose across page breaks, when a page can't hold its words even at the tightest spacing.
// Here a page is only its words, which are broken into lines once they've settled.
part proofs/flow

import ./books { exercises_are_whole }
import ./layouts { Layout }
import ./lines { lines_needed }
import ./resetting { holds }
import ./words { each_fits, has_exercise, Word }

pub type Obstacle = exercise_would_move | no_room

pub spec fn same_exercises(before: [Word], after: [Word]) -> Bool {
  every number: Int { has_exercise(before, number) == has_exercise(after, number) }
}

pub spec fn exercises_stay(before: [List<Word>], after: [List<Word>]) -> Bool {
  before.size == after.size
    and every index in 0..after.size { same_exercises(before[index], after[index]) }
}

pub spec fn whole_text(pages: [List<Word>]) -> [Word] { pages.flat_map(page => page) }

pub spec fn all_words_fit(layout: Layout, pages: [List<Word>]) -> Bool {
  every page in pages { each_fits(layout, page) }
}

pub spec fn words_before(pages: [List<Word>], index: Int) -> Int {
  whole_text(pages[..index.clamp(0, pages.size)]).size
}

// The word at this offset in the whole text is on the page with this index.
pub spec fn is_on_page(pages: [List<Word>], offset: Int, index: Int) -> Bool {
  0 <= index < pages.size and words_before(pages, index) <= offset < words_before(pages, index + 1)
}

// `other` has the same words with other page breaks, which leave each page able to hold its own.
pub spec fn is_solution(layout: Layout, pages: [List<Word>], other: [List<Word>]) -> Bool {
  whole_text(other) == whole_text(pages)
    and exercises_stay(pages, other)
    and every page in other { holds(layout, page) }
}

// Shares the words out so that each of these pages can hold its own, or says why there's no way to.
// What doesn't fit is pushed toward the last page, and what's stuck then toward the first.
pub fn share_out(layout: Layout, edit pages: [List<Word>]) -> Obstacle? {
  proved require all_words_fit(layout, pages) and exercises_are_whole(pages)
  claim exercises_stay(old pages, pages)
  claim whole_text(pages) == whole_text(old pages) and all_words_fit(layout, pages)
  claim (result is none) == every page in pages { holds(layout, page) }
  claim result is none
    or every other: List<List<Word>> { not is_solution(layout, old pages, other) }
  claim never panics

  for index in 1..pages.size {
    invariant whole_text(pages) == whole_text(old pages) and all_words_fit(layout, pages)
    invariant every done in 0..min(index, pages.size) - 1 { is_pushed(layout, pages[done]) }

    spec before = pages

    push_forward(layout, edit pages[index - 1], edit pages[index])
    proof moving_a_break_keeps_the_text(before, pages, index)
  }

  is_exercise_stuck = pages.any(page => {
    page[leading_that_fit(layout, page)..].any(word => word.is_in_exercise())
  })

  for index in reverse 1..pages.size {
    invariant all_words_fit(layout, pages) and exercises_stay(old pages, pages)
    invariant whole_text(pages) == whole_text(old pages)
    invariant every left in 0..min(index, pages.size) - 1 { is_pushed(layout, pages[left]) }
    invariant every other: List<List<Word>> {
      if is_solution(layout, old pages, other) { keeps_up(layout, pages, other, index - 1) }
    }

    spec before = pages

    pull_back(layout, edit pages[index - 1], edit pages[index])
    proof moving_a_break_keeps_the_text(before, pages, index)
    prove every other: List<List<Word>> {
      if is_solution(layout, old pages, other) { keeps_up(layout, pages, other, index - 1) }
    } by {
      pulling_back_keeps_up(layout, before, pages, other, index)
    }
  }

  prove every other: List<List<Word>> {
    if is_solution(layout, old pages, other) {
      every page in pages { holds(layout, page) }
    }
  } by {
    first_page_keeps_up(layout, pages, other)
  }

  if pages.all(page => leading_that_fit(layout, page) == page.size) { return none }
  if is_exercise_stuck { :exercise_would_move } else { :no_room }
}

// The page holds its words, or has passed on all that follow its last exercise.
spec fn is_pushed(layout: Layout, page: [Word]) -> Bool {
  holds(layout, page) or (page.last() is some(word) and word.is_in_exercise())
}

fn push_forward(layout: Layout, edit earlier: List<Word>, edit later: List<Word>) {
  proved require each_fits(layout, earlier) and each_fits(layout, later)
  claim each_fits(layout, earlier) and each_fits(layout, later)
  claim earlier + later == old earlier + old later
  claim same_exercises(old earlier, earlier) and same_exercises(old later, later)
  claim is_pushed(layout, earlier)

  held = if earlier.find_last_where(word => word.is_in_exercise()) is some(at) { at + 1 } else { 0 }
  kept = max(leading_that_fit(layout, earlier), held)
  if kept < earlier.size { later = earlier.split_off(kept) + later }
}

// The page holds its words or begins with an exercise, and has given up no more than it had to.
spec fn is_pulled(layout: Layout, was: [Word], page: [Word]) -> Bool {
  moved = was.size - page.size
  (holds(layout, page) or (page.first() is some(word) and word.is_in_exercise()))
    and moved >= 0
    and (moved == 0 or not (holds(layout, was) or holds(layout, was[moved - 1..])))
}

fn pull_back(layout: Layout, edit earlier: List<Word>, edit later: List<Word>) {
  proved require each_fits(layout, earlier) and each_fits(layout, later)
  claim each_fits(layout, earlier) and each_fits(layout, later)
  claim earlier + later == old earlier + old later
  claim same_exercises(old earlier, earlier) and same_exercises(old later, later)
  claim is_pulled(layout, old later, later)

  free = later.find_where(word => word.is_in_exercise()) else later.size
  moved = min(later.size - trailing_that_fit(layout, later), free)
  earlier.extend(later[..moved])
  later.remove_range(0, moved)
}

// How many of the first words one page can hold.
fn leading_that_fit(layout: Layout, words: [Word]) -> Size {
  proved require each_fits(layout, words)
  claim result <= words.size and holds(layout, words[..result])
  claim every end in result + 1..=words.size { not holds(layout, words[..end]) }
  claim (result == words.size) == holds(layout, words)
  claim never panics

  var count: Size = 0
  for used in 0..layout.lines_per_page {
    invariant count <= words.size and every end in count..=words.size {
      lines_needed(layout, words[..end]) == used + lines_needed(layout, words[count..end])
    }

    if count == words.size { return count }
    taken = lines.leading_count(layout, words[count..], layout.space.tightest)
    prove every end in count + taken..=words.size {
      lines_needed(layout, words[count..end]) == 1 + lines_needed(layout, words[count + taken..end])
    } by {
      lines.full_first_line(layout, words[count..end], taken)
    }

    count += taken
  }

  count
}

// How many of the last words one page can hold.
fn trailing_that_fit(layout: Layout, words: [Word]) -> Size {
  proved require each_fits(layout, words)
  claim result <= words.size and holds(layout, words[words.size - result..])
  claim every start in 0..words.size - result { not holds(layout, words[start..]) }
  claim never panics

  var end = words.size
  for used in 0..layout.lines_per_page {
    invariant end <= words.size and every start in 0..=end {
      lines_needed(layout, words[start..]) == used + lines_needed(layout, words[start..end])
    }

    if end == 0 { return words.size }
    taken = lines.trailing_count(layout, words[..end])
    prove every start in 0..=end - taken {
      lines_needed(layout, words[start..end]) == 1 + lines_needed(layout, words[start..end - taken])
    } by {
      lines.full_last_line(layout, words[start..end], end - taken - start)
    }

    end -= taken
  }

  words.size - end
}
