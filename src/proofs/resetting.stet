// Ties a page's lines and words to those of its passages.
part of resetting

spec fn need_if_fixed(passage: Passage) -> Int {
  if passage.difference is :typo_fixes { passage.standing.size } else { passage.fewest }
}

spec fn need_if_kept(passage: Passage) -> Int {
  if passage.difference is :other { passage.fewest } else { passage.standing.size }
}

proof fn needs_add_up(
  layout: Layout,
  printed_page: Page,
  mended: Page,
  parts: [[Word]],
  compared: [Passage],
) {
  require compared.size == parts.size
  require every index, passage in compared {
    passage.fewest == lines_needed(layout, parts[index])
      and need_if_fixed(passage) == lines_if_fixed(layout, printed_page, mended, parts[index])
      and need_if_kept(passage) == lines_if_kept(layout, printed_page, mended, parts[index])
  }

  claim compared.sum(passage => passage.fewest) == parts.sum(words => lines_needed(layout, words))
  claim compared.sum(passage => need_if_fixed(passage))
    == parts.sum(words => lines_if_fixed(layout, printed_page, mended, words))
  claim compared.sum(passage => need_if_kept(passage))
    == parts.sum(words => lines_if_kept(layout, printed_page, mended, words))
}

// If the page could keep these passages' lines, the first two steps of `share_the_page` do.
proof fn enough_to_keep_them(
  layout: Layout,
  limit: Int,
  on_page: [Passage],
  fixed: [Size],
  after_fixes: [Size],
  for_all: [Size],
) {
  require on_page.size == fixed.size == after_fixes.size == for_all.size
  require if fixed.sum() <= limit { after_fixes == fixed }
  require every index, passage in on_page {
    passage.is_sound(layout)
      and fixed[index] == need_if_fixed(passage)
      and for_all[index]
        == if passage.difference is :unchanged { passage.standing.size } else { after_fixes[index] }
  }

  claim if on_page.sum(passage => need_if_fixed(passage)) <= limit { after_fixes == fixed }
  claim if on_page.sum(passage => need_if_kept(passage)) <= limit { for_all.sum() <= limit }
}

proof fn are_within_budget(sets: [List<Line>], allowed: [Size]) {
  require sets.size == allowed.size, every index, set in sets { set.size <= allowed[index] }
  claim sets.sum(set => set.size) <= allowed.sum()
}

proof fn sets_make_the_page(sets: [List<Line>], parts: [[Word]]) {
  require sets.size == parts.size, every index, set in sets { words_on(set) == parts[index] }

  spec all = sets.flat_map(set => set)
  claim all.size == sets.sum(set => set.size)
  claim every line in all {
    any set in sets { set.has(line) }
  }

  claim words_on(all) == parts.flat_map(words => words)
  claim every set in sets { has_lines(all, set) }

  decreases sets.size

  if sets.last() is some(last) {
    earlier = sets[..sets.size - 1]
    sets_make_the_page(earlier, parts[..sets.size - 1])
    prove has_lines_at(all, earlier.flat_map(set => set).size, last)
  }
}

proof fn passages_add_up(layout: Layout, words: [Word]) {
  claim words.chunks_by(word => word.paragraph).sum(passage => lines_needed(layout, passage))
    == lines_needed(layout, words)
  decreases words.size

  if words.chunks_by(word => word.paragraph).first() is some(first) {
    lines.paragraphs_add_up(layout, words, first.size)
    passages_add_up(layout, words[first.size..])
  }
}
