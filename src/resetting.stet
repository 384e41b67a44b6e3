// Sets a page again after its words have changed, disturbing as little of it as possible.
part proofs/resetting

import ./budgets { hand_out, lists_each }
import ./layouts { Layout }
import ./lines { holds, Line, lines_needed, words_on }
import ./pages { Page }
import ./passages {
  has_only_typo_fixes, is_setting_of, is_unchanged, lines_for, Passage, standing_lines,
}
import ./words { each_fits, Word }

// `mended` is the printed page with its typos fixed. `runs_on` says that the words' last paragraph
// continues on the next page.
pub fn reset(
  layout: Layout,
  printed_page: Page,
  mended: Page,
  words: [Word],
  runs_on: Bool,
) -> Page {
  proved require pages.is_allowed(layout, printed_page) and pages.is_allowed(layout, mended)
  proved require each_fits(layout, words) and holds(layout, printed_page.line_limit(layout), words)
  claim pages.is_allowed(layout, result) and result.max_lines == printed_page.max_lines
  claim words_on(result.lines) == words
  claim keeps_fixed_lines(layout, printed_page, mended, result)
  claim keeps_unchanged_lines(layout, printed_page, mended, result)
  claim wastes_no_lines(layout, printed_page, mended, result)
  claim never panics
  claim terminates

  parts = words.chunks_by(word => word.paragraph)
  compared = List.filled_by(parts.size, index => {
    is_last = index == parts.size - 1
    passages.compare(layout, printed_page, mended, parts[index], runs_on and is_last)
  })

  proof passages_add_up(layout, words)
  proof needs_add_up(layout, printed_page, mended, parts, compared)
  sets = share_the_page(layout, printed_page.line_limit(layout), compared)
  proof sets_make_the_page(sets, parts)
  Page { lines: sets.flatten(), max_lines: printed_page.max_lines }
}

// Decides which passages keep their lines, and returns each one's. A printer's line breaks may be
// deliberate, so each passage starts closed up, and the spare lines go out in the order below.
fn share_the_page(layout: Layout, limit: Size, on_page: [Passage]) -> List<List<Line>> {
  proved require every passage in on_page { passage.is_sound(layout) }
  proved require on_page.sum(passage => passage.fewest) <= limit
  claim result.size == on_page.size and result.sum(set => set.size) <= limit
  claim every index, set in result {
    is_setting_of(layout, on_page[index].words, set)
      and is_kept_if_room(on_page[index].standing, set, limit - result.sum(each => each.size))
  }

  claim if on_page.sum(passage => need_if_fixed(passage)) <= limit {
    every index, passage in on_page {
      if passage.difference is :typo_fixes { result[index] == passage.standing }
    }
  }

  claim if on_page.sum(passage => need_if_kept(passage)) <= limit {
    every index, passage in on_page {
      if passage.difference is :unchanged { result[index] == passage.standing }
    }
  }

  claim never panics

  order = furthest_first(on_page)
  fewest = on_page.map(passage => passage.fewest)
  standing = on_page.map(passage => Size(passage.standing.size))

  // 1. Each passage with only typo fixes gets all of its lines, if there are enough.
  fixed = List.filled_by(on_page.size, index => {
    if on_page[index].difference is :typo_fixes { standing[index] } else { fewest[index] }
  })

  after_fixes = hand_out(limit, order, fewest, wanted: fixed, shortfall: :nothing)
  proof budgets.all_are_served(limit, after_fixes, fixed)

  // 2. The unchanged passages get theirs, if there are enough for them all.
  for_all = List.filled_by(on_page.size, index => {
    if on_page[index].difference is :unchanged { standing[index] } else { after_fixes[index] }
  })

  proof enough_to_keep_them(layout, limit, on_page, fixed, after_fixes, for_all)
  after_unchanged = if for_all.sum(count => i128(count)) <= limit { for_all } else { after_fixes }

  // 3. Each passage gets up to as many as it was printed with, even if it's to be set as prose.
  printed_counts = on_page.map(passage => Size(passage.printed_lines.size))
  allowed =
    hand_out(limit, order, after_unchanged, wanted: printed_counts, shortfall: :what_is_left)

  // 4. Prose may not use all that it's allowed. What it leaves goes to each passage that could then
  // have all of its lines.
  trials = List.filled_by(on_page.size, index => on_page[index].set_within(layout, allowed[index]))
  used = trials.map(set => Size(set.size))
  proof are_within_budget(trials, allowed)
  final = hand_out(limit, order, used, wanted: standing, shortfall: :nothing)

  sets = List.filled_by(on_page.size, index => {
    if on_page[index].stands_within(final[index]) { on_page[index].standing } else { trials[index] }
  })

  prove every index, set in sets { set.size == final[index] }
  prove sets.sum(set => set.size) == final.sum()
  sets
}

// The passages' indexes, by how far each is from one that grew. So the nearest are closed up first.
fn furthest_first(on_page: [Passage]) -> List<Int> {
  claim lists_each(result, on_page.size)

  indexes = List.filled_by(on_page.size, index => index)
  grown = indexes.filter(index => on_page[index].has_grown())
  indexes.sorted_by(index => grown.map(other => (index - other).abs()).min() else 0).reversed()
}

// If the page has room to keep the lines of all its paragraphs with only typo fixes, `new` does.
pub spec fn keeps_fixed_lines(layout: Layout, printed_page: Page, mended: Page, new: Page) -> Bool {
  parts = words_on(new.lines).chunks_by(word => word.paragraph)
  if parts.sum(words => lines_if_fixed(layout, printed_page, mended, words))
      <= printed_page.line_limit(layout) {
    every words in parts {
      if has_only_typo_fixes(printed_page, mended, words) {
        has_lines(new.lines, lines_for(mended, words))
      }
    }
  }
}

// If it has room to keep those of all its unchanged paragraphs too, `new` does.
pub spec fn keeps_unchanged_lines(
  layout: Layout,
  printed_page: Page,
  mended: Page,
  new: Page,
) -> Bool {
  parts = words_on(new.lines).chunks_by(word => word.paragraph)
  if parts.sum(words => lines_if_kept(layout, printed_page, mended, words))
      <= printed_page.line_limit(layout) {
    every words in parts {
      if is_unchanged(printed_page, words) { has_lines(new.lines, lines_for(printed_page, words)) }
    }
  }
}

// No paragraph loses its lines on a page that's left with enough empty ones to have kept them.
pub spec fn wastes_no_lines(layout: Layout, printed_page: Page, mended: Page, new: Page) -> Bool {
  empty = printed_page.line_limit(layout) - new.lines.size
  every words in words_on(new.lines).chunks_by(word => word.paragraph) {
    any set: List<Line> {
      words_on(set) == words
        and has_lines(new.lines, set)
        and is_kept_if_room(standing_lines(printed_page, mended, words), set, empty)
    }
  }
}

spec fn lines_if_fixed(layout: Layout, printed_page: Page, mended: Page, words: [Word]) -> Int {
  if has_only_typo_fixes(printed_page, mended, words) {
    lines_for(mended, words).size
  } else {
    lines_needed(layout, words)
  }
}

spec fn lines_if_kept(layout: Layout, printed_page: Page, mended: Page, words: [Word]) -> Int {
  if is_unchanged(printed_page, words) {
    lines_for(printed_page, words).size
  } else {
    lines_if_fixed(layout, printed_page, mended, words)
  }
}

// `all` has these lines, one after another.
spec fn has_lines(all: [Line], run: [Line]) -> Bool {
  any at in 0..=all.size { has_lines_at(all, at, run) }
}

spec fn has_lines_at(all: [Line], at: Int, run: [Line]) -> Bool {
  0 <= at <= all.size - run.size and all[at..at + run.size] == run
}

// `set` has the lines that were standing, or else they'd have taken more than these empty ones.
spec fn is_kept_if_room(was: [Line], set: [Line], empty: Int) -> Bool {
  was.size == 0 or set == was or was.size > set.size + empty
}
