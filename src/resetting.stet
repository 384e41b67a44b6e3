// Sets a page again after its words have changed, disturbing as little of it as possible.
part proofs/resetting

import ./layouts { Layout }
import ./lines { holds, Line, lines_needed, words_on }
import ./pages { Page }
import ./words { each_fits, Word }

// The parts of paragraphs that these words make up.
pub fn passages_of(words: [Word]) -> List<[Word]> {
  claim every passage in result { passage.size > 0 }

  words.chunks_by(word => word.paragraph)
}

// The lines that the printed page gave to this passage's paragraph.
spec fn lines_for(printed_page: Page, passage: [Word]) -> [Line] {
  printed_page.lines.filter(line => {
    line.words.first()?.paragraph.number == passage.first()?.paragraph.number
  })
}

spec fn is_unchanged(printed_page: Page, passage: [Word]) -> Bool {
  words_on(lines_for(printed_page, passage)) == passage
}

// Typo fixes are all that has changed the passage, and its lines can hold them.
spec fn is_fixed(printed_page: Page, mended: Page, passage: [Word]) -> Bool {
  is_unchanged(mended, passage) and not is_unchanged(printed_page, passage)
}

spec fn lines_if_fixed(layout: Layout, printed_page: Page, mended: Page, passage: [Word]) -> Int {
  if is_fixed(printed_page, mended, passage) {
    lines_for(mended, passage).size
  } else {
    lines_needed(layout, passage)
  }
}

spec fn lines_if_kept(layout: Layout, printed_page: Page, mended: Page, passage: [Word]) -> Int {
  if is_unchanged(printed_page, passage) {
    lines_for(printed_page, passage).size
  } else {
    lines_if_fixed(layout, printed_page, mended, passage)
  }
}

spec fn can_keep_fixed(
  layout: Layout,
  printed_page: Page,
  mended: Page,
  passages: [[Word]],
) -> Bool {
  passages.sum(passage => lines_if_fixed(layout, printed_page, mended, passage))
    <= printed_page.line_limit(layout)
}

spec fn can_keep_all(layout: Layout, printed_page: Page, mended: Page, passages: [[Word]]) -> Bool {
  passages.sum(passage => lines_if_kept(layout, printed_page, mended, passage))
    <= printed_page.line_limit(layout)
}

// If the passage is unchanged, `new` has its printed lines, one after another.
spec fn is_kept(printed_page: Page, passage: [Word], new: [Line]) -> Bool {
  kept = lines_for(printed_page, passage)
  not is_unchanged(printed_page, passage) or any at in 0..=new.size { has_lines_at(new, at, kept) }
}

spec fn has_lines_at(all: [Line], at: Int, run: [Line]) -> Bool {
  0 <= at <= all.size - run.size and all[at..at + run.size] == run
}

// If the page has room to keep the lines of all its paragraphs with only typo fixes, `new` does.
pub spec fn keeps_fixed_lines(layout: Layout, printed_page: Page, mended: Page, new: Page) -> Bool {
  passages = words_on(new.lines).chunks_by(word => word.paragraph)
  if can_keep_fixed(layout, printed_page, mended, passages) {
    every passage in passages {
      is_unchanged(printed_page, passage) or is_kept(mended, passage, new.lines)
    }
  }
}

// If it has room to keep those of all its unchanged paragraphs too, `new` does.
pub spec fn keeps_unchanged_lines(
  layout: Layout,
  printed_page: Page,
  mended: Page,
  new: Page,
) -> Bool {
  passages = words_on(new.lines).chunks_by(word => word.paragraph)
  if can_keep_all(layout, printed_page, mended, passages) {
    every passage in passages { is_kept(printed_page, passage, new.lines) }
  }
}

// The lines that the passage would have if they were kept, unless its words have changed in another
// way than by typo fixes that those lines can hold.
spec fn standing(printed_page: Page, mended: Page, passage: [Word]) -> [Line] {
  if is_unchanged(printed_page, passage) { return lines_for(printed_page, passage) }
  if is_unchanged(mended, passage) { lines_for(mended, passage) } else { [] }
}

// `set` has the lines that were standing, or else they'd have taken more than these empty ones.
spec fn is_kept_if_room(was: [Line], set: [Line], empty: Int) -> Bool {
  was.size == 0 or set == was or was.size > set.size + empty
}

// No paragraph loses its lines on a page that's left with enough empty ones to have kept them.
pub spec fn wastes_no_lines(layout: Layout, printed_page: Page, mended: Page, new: Page) -> Bool {
  empty = printed_page.line_limit(layout) - new.lines.size
  every passage in words_on(new.lines).chunks_by(word => word.paragraph) {
    any set: List<Line> {
      words_on(set) == passage
        and (any at in 0..=new.lines.size { has_lines_at(new.lines, at, set) })
        and is_kept_if_room(standing(printed_page, mended, passage), set, empty)
    }
  }
}

// `mended` is the printed page with its typos fixed. `runs_on` says that the words' last paragraph
// continues on the next page.
pub fn reset(
  layout: Layout,
  printed_page: Page,
  mended: Page,
  words: [Word],
  runs_on: Bool,
) -> Page {
  proved require pages.is_allowed(layout, printed_page) and pages.is_allowed(layout, mended)
  proved require each_fits(layout, words) and holds(layout, printed_page.line_limit(layout), words)
  claim pages.is_allowed(layout, result) and result.max_lines == printed_page.max_lines
  claim words_on(result.lines) == words
  claim keeps_fixed_lines(layout, printed_page, mended, result)
  claim keeps_unchanged_lines(layout, printed_page, mended, result)
  claim wastes_no_lines(layout, printed_page, mended, result)
  claim never panics
  claim terminates

  passages = passages_of(words)
  proof passages_add_up(layout, words)
  budgets = budgets_for(layout, printed_page, mended, passages)

  var sets = List.filled_by(passages.size, index => {
    is_last = index == passages.size - 1
    set_passage(layout, printed_page, mended, passages[index], budgets[index], runs_on and is_last)
  })

  was = passages.map(passage => standing_lines(printed_page, mended, passage))
  proof are_within_budget(sets, budgets)
  give_back(printed_page.line_limit(layout), was, printed_sizes(printed_page, passages), edit sets)
  prove every index, set in sets {
    words_on(set) == passages[index] and every line in set { lines.is_allowed(layout, line) }
  }

  proof sets_make_the_page(sets, passages)
  Page { lines: sets.flatten(), max_lines: printed_page.max_lines }
}

// A passage may not use all of its budget. The lines that this leaves empty go back to those that
// lost their own, in the order that budgets are given. `was` has each one's standing lines.
fn give_back(
  available: Size,
  was: [List<Line>],
  printed_counts: [Size],
  edit sets: List<List<Line>>,
) {
  proved require was.size == sets.size == printed_counts.size
    and sets.sum(set => set.size) <= available
  proved require every index, kept in was { kept.size == 0 or sets[index].size <= kept.size }
  claim sets.size == was.size and sets.sum(set => set.size) <= available
  claim every index, set in sets {
    (set == (old sets)[index] or (set == was[index] and set.size > 0))
      and is_kept_if_room(was[index], set, available - sets.sum(each => each.size))
  }

  claim never panics

  var empty = available - sets.sum(set => set.size)
  order = nearest_first(sets.map(set => Size(set.size)), printed_counts)
  for turn, index in reverse order {
    invariant sets.size == was.size
      and empty >= 0
      and sets.sum(set => set.size) + empty == available
    invariant every i in 0..sets.size {
      sets[i] == (old sets)[i] or (sets[i] == was[i] and was[i].size > 0)
    }

    invariant every i in order[turn..] { is_kept_if_room(was[i], sets[i], empty) }

    extra = was[index].size - sets[index].size
    if was[index].is_empty() or extra > empty { continue }
    sets[index] = was[index]
    empty -= extra
  }
}

fn standing_lines(printed_page: Page, mended: Page, passage: [Word]) -> List<Line> {
  proved require passage.size > 0
    and every line in printed_page.lines + mended.lines { line.words.size > 0 }
  claim result == standing(printed_page, mended, passage)
  claim never panics

  unchanged_lines(printed_page, passage) else unchanged_lines(mended, passage) else []
}

fn printed_sizes(printed_page: Page, passages: [[Word]]) -> List<Size> {
  proved require every passage in passages { passage.size > 0 }
  proved require every line in printed_page.lines { line.words.size > 0 }
  claim result.size == passages.size
  claim never panics

  passages.map(passage => Size(printed_page.lines_of(passage[0].paragraph.number).size))
}

// The lines that the passage was printed on, unless its words have changed.
fn unchanged_lines(printed_page: Page, passage: [Word]) -> List<Line>? {
  proved require passage.size > 0 and every line in printed_page.lines { line.words.size > 0 }
  claim (result is not none) == is_unchanged(printed_page, passage)
  claim if result is some(kept) { kept == lines_for(printed_page, passage) }
  claim never panics

  old_lines = printed_page.lines_of(passage[0].paragraph.number)
  if old_lines.flat_map(line => line.words) == passage { old_lines } else { none }
}

fn set_passage(
  layout: Layout,
  printed_page: Page,
  mended: Page,
  passage: [Word],
  budget: Size,
  runs_on: Bool,
) -> List<Line> {
  proved require pages.is_allowed(layout, printed_page) and pages.is_allowed(layout, mended)
  proved require passage.size > 0
  proved require each_fits(layout, passage) and lines_needed(layout, passage) <= budget
  claim result.size <= budget and words_on(result) == passage
  claim every line in result { lines.is_allowed(layout, line) }
  claim if is_unchanged(printed_page, passage) and lines_for(printed_page, passage).size <= budget {
    result == lines_for(printed_page, passage)
  }

  claim if is_fixed(printed_page, mended, passage) and lines_for(mended, passage).size <= budget {
    result == lines_for(mended, passage)
  }

  claim never panics

  kept = standing_lines(printed_page, mended, passage)
  if 0 < kept.size <= budget { return kept }
  old_breaks = surviving_breaks(printed_page.lines_of(passage[0].paragraph.number), passage)
  lines.break_lines(layout, passage, budget, old_breaks, runs_on)
}

// A printer's line breaks may be deliberate, so passages with only typo fixes get all of their
// lines if they can, and then so do the unchanged ones.
fn budgets_for(layout: Layout, printed_page: Page, mended: Page, passages: [[Word]]) -> List<Size> {
  proved require pages.is_allowed(layout, printed_page) and pages.is_allowed(layout, mended)
  proved require every passage in passages { passage.size > 0 and each_fits(layout, passage) }
  proved require passages.sum(passage => lines_needed(layout, passage))
    <= printed_page.line_limit(layout)
  claim result.size == passages.size and result.sum() <= printed_page.line_limit(layout)
  claim every index, budget in result { budget >= lines_needed(layout, passages[index]) }
  claim if can_keep_fixed(layout, printed_page, mended, passages) {
    every index, budget in result {
      budget >= lines_if_fixed(layout, printed_page, mended, passages[index])
    }
  }

  claim if can_keep_all(layout, printed_page, mended, passages) {
    every index, budget in result {
      budget >= lines_if_kept(layout, printed_page, mended, passages[index])
    }
  }

  claim never panics

  limit = printed_page.line_limit(layout)
  old_sizes = printed_sizes(printed_page, passages)
  needs = passages.map(passage => need_of(layout, printed_page, mended, passage))
  fewest = needs.map(need => need.fewest)
  fixing =
    all_or_none(limit, fewest, wanted: needs.map(need => need.if_fixed), printed_counts: old_sizes)
  keeping = List.filled_by(needs.size, index => needs[index].if_unchanged else fixing[index])
  prove if can_keep_all(layout, printed_page, mended, passages) {
    can_keep_fixed(layout, printed_page, mended, passages)
  }

  prove if can_keep_fixed(layout, printed_page, mended, passages) {
    every index, size in keeping {
      size == lines_if_kept(layout, printed_page, mended, passages[index])
    }
  }

  prove if can_keep_all(layout, printed_page, mended, passages) {
    keeping.sum() == passages.sum(passage => lines_if_kept(layout, printed_page, mended, passage))
  }

  if keeping.sum(size => i128(size)) <= limit {
    return line_budgets(limit, keeping, printed_counts: old_sizes)
  }

  prove not can_keep_all(layout, printed_page, mended, passages)
  line_budgets(limit, fixing, printed_counts: old_sizes)
}

// A passage's lines at its tightest, if it keeps them for its typo fixes, and if it keeps them for
// being unchanged.
data Need { fewest: Size, if_fixed: Size, if_unchanged: Size? }

fn need_of(layout: Layout, printed_page: Page, mended: Page, passage: [Word]) -> Need {
  proved require pages.is_allowed(layout, printed_page) and pages.is_allowed(layout, mended)
  proved require passage.size > 0 and each_fits(layout, passage)
  claim result.fewest == lines_needed(layout, passage)
  claim result.if_fixed == lines_if_fixed(layout, printed_page, mended, passage)
  claim (result.if_unchanged else result.if_fixed)
    == lines_if_kept(layout, printed_page, mended, passage)
  claim result.fewest <= result.if_fixed <= lines_if_kept(layout, printed_page, mended, passage)
  claim never panics

  fewest = lines.fewest_lines(layout, passage)
  proof lines.no_fewer_lines(layout, lines_for(printed_page, passage))
  proof lines.no_fewer_lines(layout, lines_for(mended, passage))
  if unchanged_lines(printed_page, passage) is some(kept) {
    return Need { fewest, if_fixed: fewest, if_unchanged: kept.size }
  }

  Need { fewest, if_fixed: unchanged_lines(mended, passage)?.size else fewest, if_unchanged: none }
}

// Gives each passage all the lines that it wants, or else its fewest, since its lines can't be kept
// in part.
fn all_or_none(
  available: Size,
  fewest: [Size],
  wanted: [Size],
  printed_counts: [Size],
) -> List<Size> {
  proved require fewest.sum() <= available and wanted.size == fewest.size == printed_counts.size
  proved require every index, size in wanted { size >= fewest[index] }
  claim result.size == fewest.size and result.sum() <= available
  claim every index, size in result { fewest[index] <= size <= wanted[index] }
  claim if wanted.sum() <= available { result == wanted }
  claim never panics

  var given = copy fewest, spare = available - fewest.sum()
  order = nearest_first(fewest, printed_counts)
  for turn, index in reverse order {
    invariant given.size == fewest.size and spare >= 0 and given.sum() + spare == available
    invariant every i in 0..given.size { fewest[i] <= given[i] <= wanted[i] }
    invariant if wanted.sum() <= available {
      every i in order[turn..] { given[i] == wanted[i] }
    }

    proof leaves_room_for(given, wanted, index)
    extra = wanted[index] - given[index]
    if extra > spare { continue }
    given[index] = wanted[index]
    spare -= extra
  }

  given
}

// Each passage may have as many lines as it was printed with, or more if it can't do without. If
// the page hasn't room for that, those nearest to one that grew give up lines first.
fn line_budgets(available: Size, fewest: [Size], printed_counts: [Size]) -> List<Size> {
  require fewest.sum() <= available
  proved require printed_counts.size == fewest.size
  claim every index, budget in result { budget >= fewest[index] }
  claim never panics
  claim result.size == fewest.size and result.sum() <= available

  var budgets = copy fewest, spare = available - fewest.sum()
  for index in reverse nearest_first(fewest, printed_counts) {
    // Every line of the page is either in a budget or spare.
    invariant budgets.size == fewest.size and spare >= 0 and budgets.sum() + spare == available

    returned = (printed_counts[index] - fewest[index]).clamp(0, spare)
    budgets[index] += returned
    spare -= returned
  }

  budgets
}

// The passages' indexes, by how far each is from one that grew.
fn nearest_first(fewest: [Size], printed_counts: [Size]) -> List<Int> {
  indexes = List.filled_by(fewest.size, index => index)
  grown = indexes.filter(index => fewest[index] > printed_counts[index])
  indexes.sorted_by(index => grown.map(other => (index - other).abs()).min() else 0)
}

// Where the old lines that are still whole begin and end among the new words.
fn surviving_breaks(old_lines: [Line], words: [Word]) -> List<Size> {
  var breaks = List<Size>(), searched: Size = 0
  for line in old_lines {
    for start in searched..=words.size - line.words.size {
      if words[start..start + line.words.size] == line.words {
        searched = start + line.words.size
        breaks.extend([start, searched])
        break
      }
    }
  }

  if not old_lines.is_empty() { breaks.push(words.size) }
  breaks
}
