// Chooses the pages that take what a correction's own can't hold, so as to replace the fewest
// plates.
import ./books { exercises_are_whole }
import ./flow {
  all_hold, all_words_fit, exercises_stay, is_solution, Obstacle, same_exercises, whole_text,
}
import ./layouts { Layout, MaxLines }
import ./words { each_fits, Word }

// How many pages on each side of a correction may give or take words to make room for it.
pub const nearby_pages = 2

// `pages` is `before` with one correction. `limits` and `plates` have each one's most lines and its
// plate, and those in `spoiled_plates` have to be replaced anyway.
pub fn make_room(
  layout: Layout,
  limits: [MaxLines],
  plates: [Int],
  spoiled_plates: Set<Int>,
  before: [List<Word>],
  edit pages: List<List<Word>>,
) -> Obstacle? {
  proved require all_words_fit(layout, pages) and exercises_are_whole(pages)
  proved require plates.size == pages.size == before.size
  proved require all_hold(layout, limits, before)
  claim result is not none
    or (is_solution(layout, limits, old pages, pages) and all_words_fit(layout, pages))
  claim result is none
    or every other: List<List<Word>> { not is_solution(layout, limits, old pages, other) }
  claim if all_hold(layout, limits, old pages) { result is none and pages == old pages }
  claim never panics

  if flow.can_all_hold(layout, limits, pages) { return none }

  // If all of the pages together can't hold the words, no run of them can.
  corrected = copy pages
  if flow.share_out(layout, limits, edit pages) is some(obstacle) { return obstacle }

  altered = Run {
    first: before.common_prefix(corrected).size,
    end: before.size - before.common_suffix(corrected).size,
  }

  runs = runs_around(altered, pages.size)
    .sorted_by(run => run.cost(altered, limits, plates, spoiled_plates))
  for run in runs {
    if shared_within(layout, limits, run, before, corrected) is some(cheapest) {
      pages = cheapest
      break
    }
  }

  none
}

// The indexes of neighboring pages, up to but not including `end`.
data Run { first: Size, end: Size }

// A run may leave out the first or the last page that the correction alters, since words that were
// added at its foot or head can go on its neighbor instead.
fn runs_around(altered: Run, page_count: Size) -> List<Run> {
  claim every run in result { run.first < run.end <= page_count }

  var runs = List<Run>()
  for first in reverse max(altered.first - nearby_pages, 0)..=altered.first + 1 {
    for end in max(altered.end - 1, first + 1)..=min(altered.end + nearby_pages, page_count) {
      runs.push(Run { first, end })
    }
  }

  runs
}

// The plates that it would add to the list come first. Only to save one is an altered page left
// out, since that may leave a line short. Prose crosses a page that's all pictures without changing
// it, so that costs nothing.
fn Run.cost(
  self,
  altered: Run,
  limits: [MaxLines],
  plates: [Int],
  spoiled_plates: Set<Int>,
) -> (Int, Bool, Int) {
  with_text =
    List.filled_by(@end - @first, offset => @first + offset).filter(index => limits[index] > 0)
  added =
    Set.of(with_text.map(index => plates[index])).count(plate => not spoiled_plates.has(plate))
  (added, @first > altered.first or @end < altered.end, with_text.size)
}

// Makes room within the run, if that can leave every other page as it was before the correction.
fn shared_within(
  layout: Layout,
  limits: [MaxLines],
  run: Run,
  before: [List<Word>],
  corrected: [List<Word>],
) -> List<List<Word>>? {
  proved require all_words_fit(layout, corrected) and exercises_are_whole(corrected)
  proved require run.first < run.end <= corrected.size and before.size == corrected.size
  proved require all_hold(layout, limits, before)
  claim if result is some(pages) {
    is_solution(layout, limits, corrected, pages) and all_words_fit(layout, pages)
  }

  claim never panics

  Run { first, end } = run
  var pages = copy corrected
  if first > 0 {
    hand_on(layout, before[first - 1], edit pages[first - 1], edit pages[first])
    proof flow.moving_a_break_keeps_the_text(corrected, pages, first)
  }

  if end < pages.size {
    spec was = pages
    hand_back(layout, before[end], edit pages[end - 1], edit pages[end])
    proof flow.moving_a_break_keeps_the_text(was, pages, end)
  }

  if pages[..first] != before[..first] or pages[end..] != before[end..] { return none }
  spec confined = pages
  if flow.share_out(layout, limits[first..end], edit pages[first..end]) is not none { return none }
  prove confined == confined[..first] + confined[first..end] + confined[end..]
  prove pages == confined[..first] + pages[first..end] + confined[end..]
  pages
}

// If prose has been added after all that the earlier page had, this moves it to the later one.
fn hand_on(layout: Layout, had: [Word], edit earlier: List<Word>, edit later: List<Word>) {
  proved require each_fits(layout, earlier) and each_fits(layout, later)
  claim each_fits(layout, earlier) and each_fits(layout, later)
  claim earlier + later == old earlier + old later
  claim same_exercises(old earlier, earlier) and same_exercises(old later, later)

  if earlier.strip_prefix(had) is some(added) and not added.any(word => word.is_in_exercise()) {
    later = earlier.split_off(had.size) + later
  }
}

// If prose has been added before all that the later page had, this moves it to the earlier one.
fn hand_back(layout: Layout, had: [Word], edit earlier: List<Word>, edit later: List<Word>) {
  proved require each_fits(layout, earlier) and each_fits(layout, later)
  claim each_fits(layout, earlier) and each_fits(layout, later)
  claim earlier + later == old earlier + old later
  claim same_exercises(old earlier, earlier) and same_exercises(old later, later)

  if later.strip_suffix(had) is some(added) and not added.any(word => word.is_in_exercise()) {
    earlier.extend(added)
    later = copy had
  }
}
