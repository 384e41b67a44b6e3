// Moves prose across page breaks, when a page can't hold its words even at the tightest spacing.
// Here a page is only its words, which are broken into lines afterward. Beside the pages goes
// a list of `limits`, with the most lines that each may have.
part proofs/flow

import ./books { exercises_are_whole }
import ./layouts { Layout, MaxLines }
import ./lines { holds, lines_needed }
import ./words { each_fits, has_exercise, Word }

pub type Obstacle = exercise_would_move | no_room

pub spec fn same_exercises(before: [Word], after: [Word]) -> Bool {
  every number: Int { has_exercise(before, number) == has_exercise(after, number) }
}

pub spec fn exercises_stay(before: [List<Word>], after: [List<Word>]) -> Bool {
  before.size == after.size
    and every index in 0..after.size { same_exercises(before[index], after[index]) }
}

// Each page has as many words as it had.
pub spec fn breaks_stay(before: [List<Word>], after: [List<Word>]) -> Bool {
  before.size == after.size
    and every index in 0..after.size { after[index].size == before[index].size }
}

pub spec fn whole_text(pages: [List<Word>]) -> [Word] { pages.flat_map(page => page) }

pub spec fn all_words_fit(layout: Layout, pages: [List<Word>]) -> Bool {
  every page in pages { each_fits(layout, page) }
}

pub spec fn all_hold(layout: Layout, limits: [MaxLines], pages: [List<Word>]) -> Bool {
  limits.size == pages.size
    and every index in 0..pages.size { holds(layout, limits[index], pages[index]) }
}

pub spec fn can_be_set(layout: Layout, limits: [MaxLines], text: [List<Word>]) -> Bool {
  text.size <= books.max_pages
    and all_words_fit(layout, text)
    and exercises_are_whole(text)
    and all_hold(layout, limits, text)
}

pub spec fn words_before(pages: [List<Word>], index: Int) -> Int {
  whole_text(pages[..index.clamp(0, pages.size)]).size
}

// The word at this offset in the whole text is on the page with this index.
pub spec fn is_on_page(pages: [List<Word>], offset: Int, index: Int) -> Bool {
  0 <= index < pages.size and words_before(pages, index) <= offset < words_before(pages, index + 1)
}

// `other` has the same words with other page breaks, which leave each page able to hold its own.
pub spec fn is_solution(
  layout: Layout,
  limits: [MaxLines],
  pages: [List<Word>],
  other: [List<Word>],
) -> Bool {
  whole_text(other) == whole_text(pages)
    and exercises_stay(pages, other)
    and all_hold(layout, limits, other)
}

// Shares the words out so that each of these pages can hold its own, or says why there's no way to.
// What doesn't fit is pushed toward the last page, and what's stuck then toward the first.
pub fn share_out(layout: Layout, limits: [MaxLines], edit pages: [List<Word>]) -> Obstacle? {
  proved require limits.size == pages.size and all_words_fit(layout, pages)
  claim exercises_stay(old pages, pages)
  claim whole_text(pages) == whole_text(old pages) and all_words_fit(layout, pages)
  claim (result is none) == all_hold(layout, limits, pages)
  claim if result is not none and exercises_are_whole(old pages) {
    every other: List<List<Word>> { not is_solution(layout, limits, old pages, other) }
  }

  claim never panics

  for index in 1..pages.size {
    invariant whole_text(pages) == whole_text(old pages) and all_words_fit(layout, pages)
    invariant every done in 0..min(index, pages.size) - 1 {
      is_pushed(layout, limits[done], pages[done])
    }

    spec before = pages

    push_forward(layout, limits[index - 1], edit pages[index - 1], edit pages[index])
    proof moving_a_break_keeps_the_text(before, pages, index)
  }

  is_exercise_stuck = any index, page in pages {
    page[leading_that_fit(layout, limits[index], page)..].any(word => word.is_in_exercise())
  }

  for index in reverse 1..pages.size {
    invariant all_words_fit(layout, pages) and exercises_stay(old pages, pages)
    invariant whole_text(pages) == whole_text(old pages)
    invariant every left in 0..min(index, pages.size) - 1 {
      is_pushed(layout, limits[left], pages[left])
    }

    invariant every other: List<List<Word>> {
      if exercises_are_whole(old pages) and is_solution(layout, limits, old pages, other) {
        keeps_up(layout, limits, pages, other, index - 1)
      }
    }

    spec before = pages

    pull_back(layout, limits[index], edit pages[index - 1], edit pages[index])
    proof moving_a_break_keeps_the_text(before, pages, index)
    prove every other: List<List<Word>> {
      if exercises_are_whole(old pages) and is_solution(layout, limits, old pages, other) {
        keeps_up(layout, limits, pages, other, index - 1)
      }
    } by {
      pulling_back_keeps_up(layout, limits, before, pages, other, index)
    }
  }

  prove every other: List<List<Word>> {
    if exercises_are_whole(old pages) and is_solution(layout, limits, old pages, other) {
      all_hold(layout, limits, pages)
    }
  } by {
    first_page_keeps_up(layout, limits, pages, other)
  }

  if can_all_hold(layout, limits, pages) { return none }
  if is_exercise_stuck { :exercise_would_move } else { :no_room }
}

pub fn can_all_hold(layout: Layout, limits: [MaxLines], pages: [List<Word>]) -> Bool {
  proved require limits.size == pages.size and all_words_fit(layout, pages)
  claim result == all_hold(layout, limits, pages)
  claim never panics

  every index, page in pages { can_hold(layout, limits[index], page) }
}

pub fn can_hold(layout: Layout, limit: MaxLines, words: [Word]) -> Bool {
  proved require each_fits(layout, words)
  claim result == holds(layout, limit, words)
  claim never panics

  leading_that_fit(layout, limit, words) == words.size
}

// The page could have the new words in place of its own.
pub fn can_have(layout: Layout, limit: MaxLines, page: [Word], new: [Word]) -> Bool {
  proved require each_fits(layout, new)
  claim result == (holds(layout, limit, new) and same_exercises(page, new))
  claim never panics

  can_hold(layout, limit, new) and exercises_in(page) == exercises_in(new)
}

fn exercises_in(words: [Word]) -> Set<Int> {
  claim every number: Int { result.has(number) == has_exercise(words, number) }

  var numbers = Set<Int>()
  for word in words {
    if word.is_in_exercise() { numbers.add(word.paragraph.number) }
  }

  numbers
}

// The page holds its words, or has passed on all that follow its last exercise.
spec fn is_pushed(layout: Layout, limit: Int, page: [Word]) -> Bool {
  holds(layout, limit, page) or (page.last() is some(word) and word.is_in_exercise())
}

// `limit` is the earlier page's.
fn push_forward(layout: Layout, limit: MaxLines, edit earlier: List<Word>, edit later: List<Word>) {
  proved require each_fits(layout, earlier) and each_fits(layout, later)
  claim each_fits(layout, earlier) and each_fits(layout, later)
  claim earlier + later == old earlier + old later
  claim same_exercises(old earlier, earlier) and same_exercises(old later, later)
  claim is_pushed(layout, limit, earlier)

  held = if earlier.find_last_where(word => word.is_in_exercise()) is some(at) { at + 1 } else { 0 }
  staying = max(leading_that_fit(layout, limit, earlier), held)
  if staying < earlier.size { later = earlier.split_off(staying) + later }
}

// The page holds its words or begins with an exercise, and has given up no more than it had to.
spec fn is_pulled(layout: Layout, limit: Int, was: [Word], page: [Word]) -> Bool {
  moved = was.size - page.size
  (holds(layout, limit, page) or (page.first() is some(word) and word.is_in_exercise()))
    and moved >= 0
    and (moved == 0 or not (holds(layout, limit, was) or holds(layout, limit, was[moved - 1..])))
}

// `limit` is the later page's.
fn pull_back(layout: Layout, limit: MaxLines, edit earlier: List<Word>, edit later: List<Word>) {
  proved require each_fits(layout, earlier) and each_fits(layout, later)
  claim each_fits(layout, earlier) and each_fits(layout, later)
  claim earlier + later == old earlier + old later
  claim same_exercises(old earlier, earlier) and same_exercises(old later, later)
  claim is_pulled(layout, limit, old later, later)

  free = later.find_where(word => word.is_in_exercise()) else later.size
  moved = min(later.size - trailing_that_fit(layout, limit, later), free)
  earlier.extend(later[..moved])
  later.remove_range(0, moved)
}

// How many of the first words a page of this many lines can hold.
pub fn leading_that_fit(layout: Layout, limit: MaxLines, words: [Word]) -> Size {
  proved require each_fits(layout, words)
  claim result <= words.size and holds(layout, limit, words[..result])
  claim every end in result + 1..=words.size { not holds(layout, limit, words[..end]) }
  claim (result == words.size) == holds(layout, limit, words)
  claim never panics

  var count: Size = 0
  for used in 0..limit {
    invariant count <= words.size and every end in count..=words.size {
      lines_needed(layout, words[..end]) == used + lines_needed(layout, words[count..end])
    }

    if count == words.size { return count }
    taken = lines.leading_count(layout, words[count..], layout.space.tightest)
    prove every end in count + taken..=words.size {
      lines_needed(layout, words[count..end]) == 1 + lines_needed(layout, words[count + taken..end])
    } by {
      lines.full_first_line(layout, words[count..end], taken)
    }

    count += taken
  }

  count
}

// How many of the last words a page of this many lines can hold.
fn trailing_that_fit(layout: Layout, limit: MaxLines, words: [Word]) -> Size {
  proved require each_fits(layout, words)
  claim result <= words.size and holds(layout, limit, words[words.size - result..])
  claim every start in 0..words.size - result { not holds(layout, limit, words[start..]) }
  claim never panics

  var end = words.size
  for used in 0..limit {
    invariant end <= words.size and every start in 0..=end {
      lines_needed(layout, words[start..]) == used + lines_needed(layout, words[start..end])
    }

    if end == 0 { return words.size }
    taken = lines.trailing_count(layout, words[..end])
    prove every start in 0..=end - taken {
      lines_needed(layout, words[start..end]) == 1 + lines_needed(layout, words[start..end - taken])
    } by {
      lines.full_last_line(layout, words[start..end], end - taken - start)
    }

    end -= taken
  }

  words.size - end
}
