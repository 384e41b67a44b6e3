// Ties a page's lines and words to those of its passages.
part of resetting

proof fn are_within_budget(sets: [List<Line>], budgets: [Size]) {
  require sets.size == budgets.size, every index, set in sets { set.size <= budgets[index] }
  claim sets.sum(set => set.size) <= budgets.sum()
}

proof fn sets_make_the_page(sets: [List<Line>], passages: [[Word]]) {
  require sets.size == passages.size, every index, set in sets { words_on(set) == passages[index] }

  spec all = sets.flat_map(set => set)
  claim all.size == sets.sum(set => set.size)
  claim every line in all {
    any set in sets { set.has(line) }
  }

  claim words_on(all) == passages.flat_map(passage => passage)
  claim every set in sets {
    any at in 0..=all.size { has_lines_at(all, at, set) }
  }

  decreases sets.size

  if sets.last() is some(last) {
    earlier = sets[..sets.size - 1]
    sets_make_the_page(earlier, passages[..sets.size - 1])
    prove has_lines_at(all, earlier.flat_map(set => set).size, last)
  }
}

proof fn leaves_room_for(given: [Size], wanted: [Size], index: Int) {
  require given.size == wanted.size, 0 <= index < given.size
  require every i in 0..given.size { given[i] <= wanted[i] }
  claim wanted[index] - given[index] <= wanted.sum() - given.sum()
}

proof fn passages_add_up(layout: Layout, words: [Word]) {
  claim words.chunks_by(word => word.paragraph).sum(passage => lines_needed(layout, passage))
    == lines_needed(layout, words)
  decreases words.size

  if words.chunks_by(word => word.paragraph).first() is some(first) {
    lines.paragraphs_add_up(layout, words, first.size)
    passages_add_up(layout, words[first.size..])
  }
}
