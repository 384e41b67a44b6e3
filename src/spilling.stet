// Chooses the pages that take what a correction's own can't hold, so as to replace the fewest
// plates.
import ./books { exercises_are_whole }
import ./breaks { are_breaks_of, breaks_of }
import ./flow { all_hold, all_words_fit, is_solution, Obstacle, whole_text }
import ./layouts { Layout, MaxLines }
import ./words { each_fits, Word }

// How many pages on each side of a correction may give or take words to make room for it.
pub const nearby_pages = 2

// `pages` is `before` with one correction. `limits` and `plates` have each one's most lines and its
// plate, and those in `spoiled_plates` have to be replaced anyway.
pub fn make_room(
  layout: Layout,
  limits: [MaxLines],
  plates: [Int],
  spoiled_plates: Set<Int>,
  before: [List<Word>],
  edit pages: List<List<Word>>,
) -> Obstacle? {
  proved require all_words_fit(layout, pages) and exercises_are_whole(pages)
  proved require plates.size == pages.size == before.size
  proved require all_hold(layout, limits, before) and whole_text(before).size <= Size.max_items()
  claim result is not none
    or (is_solution(layout, limits, old pages, pages) and all_words_fit(layout, pages))
  claim result is none
    or every other: List<List<Word>> { not is_solution(layout, limits, old pages, other) }
  claim if all_hold(layout, limits, old pages) { result is none and pages == old pages }
  claim never panics

  if flow.can_all_hold(layout, limits, pages) { return none }

  // If all of the pages together can't hold the words, no run of them can.
  corrected = copy pages
  if flow.share_out(layout, limits, edit pages) is some(obstacle) { return obstacle }
  if cheapest(layout, limits, plates, spoiled_plates, before, corrected) is some(shared) {
    pages = shared
  }

  none
}

fn cheapest(
  layout: Layout,
  limits: [MaxLines],
  plates: [Int],
  spoiled_plates: Set<Int>,
  before: [List<Word>],
  corrected: [List<Word>],
) -> List<List<Word>>? {
  proved require all_words_fit(layout, corrected)
  proved require plates.size == limits.size == corrected.size == before.size
  proved require whole_text(before).size <= Size.max_items()
  claim if result is some(pages) {
    is_solution(layout, limits, corrected, pages) and all_words_fit(layout, pages)
  }

  claim never panics

  words = corrected.flatten()
  own = breaks_of(corrected)
  leeways = own.map(offset => leeway(words, offset))
  edited =
    List.filled_by(before.size, index => index).filter(index => corrected[index] != before[index])

  // Words that were added at a page's foot or head can all go on its neighbor, and leave it as it
  // was before. That may leave a line short, so it's only done to save a plate.
  was = breaks_of(before)
  with_edits = Outside { pages: corrected, breaks: own, changed: edited, displaced: [] }
  as_before = Outside { pages: before, breaks: was, changed: [], displaced: edited }
  runs = shortest_runs(layout, limits, words, leeways, with_edits)
    + shortest_runs(layout, limits, words, leeways, as_before)

  priced = runs.map(run => (run.cost(limits, plates, spoiled_plates), run))
  for (_, run) in priced.sorted_by(((cost, _)) => cost) {
    if shared_within(layout, limits, run, run.breaks(own), words, corrected) is some(pages) {
      return pages
    }
  }

  none
}

// The words that pages are left with if they're outside a run.
data Outside {
  pages: [List<Word>],
  breaks: [Size],
  changed: [Int],    // The indexes of those that aren't as they were before the correction.
  displaced: [Int],  // Of those that go without their edits, which the run has to take.
}

// The indexes of neighboring pages, up to but not including `end`.
data Run { first: Size, end: Size, outside: Outside }

// For each page that could begin one, from the last, the shortest run that can hold what the other
// pages leave of `words`. `leeways` has one for each page break.
fn shortest_runs(
  layout: Layout,
  limits: [MaxLines],
  words: [Word],
  leeways: [Leeway],
  outside: Outside,
) -> List<Run> {
  proved require each_fits(layout, words) and are_breaks_of(outside.pages, outside.breaks)
  proved require outside.pages.size == limits.size and leeways.size == limits.size + 1
  claim every run in result {
    run.first < run.end <= limits.size and run.outside == outside
  }

  claim never panics

  Outside { pages, breaks: starts, .. } = outside
  growth = words.size - starts[pages.size]
  last_needed = List.filled_by(pages.size, index => index).find_last_where(index => {
    not stands(layout, limits[index], pages[index], words, starts[index] + growth)
  }) else 0

  var runs = List<Run>()
  for first in 0..pages.size {
    invariant starts[first] <= words.size

    // Each page takes as many words as it can.
    var reach = starts[first]
    for last in first..pages.size {
      taken = flow.leading_that_fit(layout, limits[last], words[reach..])
      reach = min(reach + taken, leeways[last + 1].latest)
      if reach < leeways[last + 1].earliest { break }
      if last >= last_needed and reach >= starts[last + 1] + growth {
        runs.push(Run { first, end: last + 1, outside })
        break
      }
    }

    if not stands(layout, limits[first], pages[first], words, starts[first]) { break }
  }

  runs.reversed()
}

// The page can be left out of a run, since `words` has its words from `start` and it can hold them.
fn stands(layout: Layout, limit: MaxLines, page: [Word], words: [Word], start: Int) -> Bool {
  proved require each_fits(layout, words)
  claim if result { start + page.size <= words.size }
  claim never panics

  0 <= start <= words.size
    and words[start..].starts_with(page)
    and flow.can_hold(layout, limit, words[start..start + page.size])
}

// How far a page break can move either way, without passing a word of an exercise.
data Leeway { earliest: Size, latest: Size }

fn leeway(words: [Word], offset: Size) -> Leeway {
  proved require offset <= words.size
  claim never panics

  behind = words[..offset].find_last_where(word => word.is_in_exercise())
  ahead = words[offset..].find_where(word => word.is_in_exercise())
  Leeway {
    earliest: if behind is some(at) { at + 1 } else { 0 },
    latest: if ahead is some(at) { offset + at } else { words.size },
  }
}

// The plates that it would add to the list come first, then how far it takes added words from a
// page that it leaves out. Prose crosses a page that's all pictures without changing it, so that
// costs nothing.
fn Run.cost(self, limits: [MaxLines], plates: [Int], spoiled_plates: Set<Int>) -> (Int, Int, Int) {
  proved require @first < @end <= limits.size == plates.size
  proved require every index in @outside.changed + @outside.displaced { 0 <= index < limits.size }
  claim never panics

  within = List.filled_by(@end - @first, at => @first + at).filter(index => limits[index] > 0)
  changed = within + @outside.changed.filter(index => not (@first <= index < @end))
  added = Set.of(changed.map(index => plates[index])).count(plate => not spoiled_plates.has(plate))

  first_displaced = @outside.displaced.first() else @first
  last_displaced = @outside.displaced.last() else @first
  distance = max(max(@first - first_displaced, last_displaced + 1 - @end), 0)
  (added, distance, changed.size)
}

// The breaks that leave the outside pages with their sizes, and are as near to their `own` as can
// be within the run.
fn Run.breaks(self, own: [Size]) -> List<Int> {
  proved require @first < @end < own.size and @outside.breaks.size == own.size
  claim result.size == own.size
  claim never panics

  fixed = @outside.breaks
  growth = own[own.size - 1] - fixed[own.size - 1]
  (start, stop) = (fixed[@first], fixed[@end] + growth)
  List.filled_by(own.size, index => {
    if index <= @first {
      fixed[index]
    } else if index >= @end {
      fixed[index] + growth
    } else {
      min(max(own[index], start), stop)
    }
  })
}

// Cuts the words at these breaks, and then makes room within the run.
fn shared_within(
  layout: Layout,
  limits: [MaxLines],
  run: Run,
  offsets: [Int],
  words: [Word],
  corrected: [List<Word>],
) -> List<List<Word>>? {
  proved require all_words_fit(layout, corrected)
  proved require run.first < run.end <= corrected.size == limits.size
  proved require words == whole_text(corrected) and offsets.size == corrected.size + 1
  claim if result is some(pages) {
    is_solution(layout, limits, corrected, pages) and all_words_fit(layout, pages)
  }

  claim never panics

  Run { first, end, .. } = run
  if not breaks.can_be_cut(words, offsets) { return none }
  var pages = List.filled(corrected.size, List<Word>())
  breaks.cut(words, offsets, edit pages)
  spec confined = pages
  _ = flow.share_out(layout, limits[first..end], edit pages[first..end])
  proof flow.replacing_a_run(confined, first, end, pages[first..end])
  proof flow.run_is_a_slice(confined, first, end)
  prove whole_text(pages) == whole_text(confined)
  proof flow.words_fit_by_page(layout, corrected)
  proof flow.words_fit_by_page(layout, pages)
  for index, page in pages {
    if not flow.can_have(layout, limits[index], corrected[index], page) { return none }
  }

  pages
}
