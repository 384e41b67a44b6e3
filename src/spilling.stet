// Chooses the pages that take what a correction's own can't hold, so as to replace the fewest
// plates.
import ./books { exercises_are_whole }
import ./breaks { breaks_of }
import ./flow { all_hold, all_words_fit, is_solution, Obstacle, whole_text }
import ./layouts { Layout, MaxLines }
import ./words { each_fits, Word }

// How many pages on each side of a correction may give or take words to make room for it.
pub const nearby_pages = 2

// `pages` is `before` with one correction. `limits` and `plates` have each one's most lines and its
// plate, and those in `spoiled_plates` have to be replaced anyway.
pub fn make_room(
  layout: Layout,
  limits: [MaxLines],
  plates: [Int],
  spoiled_plates: Set<Int>,
  before: [List<Word>],
  edit pages: List<List<Word>>,
) -> Obstacle? {
  proved require all_words_fit(layout, pages) and exercises_are_whole(pages)
  proved require plates.size == pages.size == before.size
  proved require all_hold(layout, limits, before)
  claim result is not none
    or (is_solution(layout, limits, old pages, pages) and all_words_fit(layout, pages))
  claim result is none
    or every other: List<List<Word>> { not is_solution(layout, limits, old pages, other) }
  claim if all_hold(layout, limits, old pages) { result is none and pages == old pages }
  claim never panics

  if flow.can_all_hold(layout, limits, pages) { return none }

  // If all of the pages together can't hold the words, no run of them can.
  corrected = copy pages
  if flow.share_out(layout, limits, edit pages) is some(obstacle) { return obstacle }

  // Words that were added at a page's foot or head can all go on its neighbor, and leave it as it
  // was before. That may leave a line short, so it's only done to save a plate.
  (words, own) = (corrected.flatten(), breaks_of(corrected))
  is_edited = List.filled_by(before.size, index => corrected[index] != before[index])
  runs = shortest_runs(layout, limits, words, own, corrected, leaves_edits_out: false)
    + shortest_runs(layout, limits, words, own, before, leaves_edits_out: true)

  for run in runs.sorted_by(run => run.cost(is_edited, limits, plates, spoiled_plates)) {
    outside = if run.leaves_edits_out { breaks_of(before) } else { own }
    if shared_within(layout, limits, run, run.breaks(outside, own), words, pages)
        is some(cheapest) {
      pages = cheapest
      break
    }
  }

  none
}

// The indexes of neighboring pages, up to but not including `end`. The other pages have their own
// corrected words, unless it `leaves_edits_out` and they're as they were before.
data Run { first: Size, end: Size, leaves_edits_out: Bool }

// For each page that could begin one, the shortest run that can hold what's left of `words` when
// the other pages are as in `outside`. `own` has the breaks between the corrected pages.
fn shortest_runs(
  layout: Layout,
  limits: [MaxLines],
  words: [Word],
  own: [Size],
  outside: [List<Word>],
  leaves_edits_out: Bool,
) -> List<Run> {
  starts = breaks_of(outside)
  growth = words.size - starts[outside.size]
  indexes = List.filled_by(outside.size, index => index)
  last_first = indexes.find_where(
    index => not stands(layout, limits[index], outside[index], words, starts[index])
  ) else outside.size - 1
  first_last = indexes.find_last_where(
    index => not stands(layout, limits[index], outside[index], words, starts[index] + growth)
  ) else 0

  leeways = own.map(offset => leeway(words, offset))
  var runs = List<Run>()
  for first in reverse 0..=last_first {
    // Each page takes as many words as it can.
    var reach = starts[first]
    for last in first..outside.size {
      (earliest, latest) = leeways[last + 1]
      reach = min(reach + flow.leading_that_fit(layout, limits[last], words[reach..]), latest)
      if reach < earliest { break }
      if last >= first_last and reach >= starts[last + 1] + growth {
        runs.push(Run { first, end: last + 1, leaves_edits_out })
        break
      }
    }
  }

  runs
}

// The page can be left out of a run, since `words` has its words from `start` and it can hold them.
fn stands(layout: Layout, limit: MaxLines, page: [Word], words: [Word], start: Int) -> Bool {
  words.slice(start, start + page.size) == page and flow.can_hold(layout, limit, page)
}

// How far a page break at this offset can move either way, without passing a word of an exercise.
fn leeway(words: [Word], offset: Size) -> (Size, Size) {
  earliest = if words[..offset].find_last_where(word => word.is_in_exercise()) is some(at) {
    at + 1
  } else {
    0
  }

  (
    earliest,
    offset + (words[offset..].find_where(word => word.is_in_exercise()) else words.size - offset),
  )
}

// The plates that it would add to the list come first. Prose crosses a page that's all pictures
// without changing it, so that costs nothing.
fn Run.cost(
  self,
  is_edited: [Bool],
  limits: [MaxLines],
  plates: [Int],
  spoiled_plates: Set<Int>,
) -> (Int, Bool, Int) {
  changed = List.filled_by(limits.size, index => index).filter(index => {
    if @first <= index < @end {
      limits[index] > 0
    } else {
      is_edited[index] and not @leaves_edits_out
    }
  })

  added = Set.of(changed.map(index => plates[index])).count(plate => not spoiled_plates.has(plate))
  (added, @leaves_edits_out, changed.size)
}

// The breaks that leave the other pages with their sizes in `outside`, and are as near to their
// `own` as can be within the run.
fn Run.breaks(self, outside: [Size], own: [Size]) -> List<Size> {
  growth = own[own.size - 1] - outside[own.size - 1]
  (start, stop) = (outside[@first], outside[@end] + growth)
  List.filled_by(own.size, index => {
    if index <= @first {
      outside[index]
    } else if index >= @end {
      outside[index] + growth
    } else {
      min(max(own[index], start), stop)
    }
  })
}

// Cuts the words at these breaks, and then makes room within the run.
fn shared_within(
  layout: Layout,
  limits: [MaxLines],
  run: Run,
  offsets: [Size],
  words: [Word],
  solved: [List<Word>],
) -> List<List<Word>>? {
  proved require all_words_fit(layout, solved) and exercises_are_whole(solved)
  proved require run.first < run.end <= solved.size == limits.size
  proved require words == whole_text(solved) and offsets.size == solved.size + 1
  claim if result is some(pages) {
    is_solution(layout, limits, solved, pages) and all_words_fit(layout, pages)
  }

  claim never panics

  Run { first, end, .. } = run
  var pages = try breaks.recut(solved, words, offsets)
  spec confined = pages
  _ = flow.share_out(layout, limits[first..end], edit pages[first..end])
  prove confined == confined[..first] + confined[first..end] + confined[end..]
  prove pages == confined[..first] + pages[first..end] + confined[end..]
  if flow.can_all_hold(layout, limits, pages) { pages } else { none }
}
