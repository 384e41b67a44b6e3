// Ties a fix's place on its page to its offset in the whole text.
part of typos

pub proof fn swaps_in_the_fixes(
  printed_text: [List<Word>],
  made: [Change],
  fixes: [Fix],
  page: Int,
  words: [Word],
) {
  require are_fixes_for(printed_text, made, fixes), 0 <= page < printed_text.size
  require are_swapped_in(printed_text[page], page, fixes, words)
  claim has_fixes(printed_text, made, page, words)

  prove every at in 0..words.size {
    is_fixed_word(
      printed_text,
      made,
      words_before(printed_text, page) + at,
      printed_text[page][at],
      words[at],
    )
  } by {
    offset = words_before(printed_text, page) + at
    if made.first_where(change => new_word(printed_text, change, offset) is not none)
        is some(change) {
      prove is_typo_fix(change)
      if fixes.first_where(fix => is_fix_for(printed_text, change, fix)) is some(fix) {
        prove words_before(printed_text, fix.page) + fix.at == offset
        if fix.page != page {
          flow.run_is_a_slice(printed_text, min(page, fix.page) + 1, max(page, fix.page))
        }
      }
    }
  }
}

// Making a typo fix in the text gives each page the same words as fixing it in its line.
pub proof fn one_fix_is_the_change(
  printed_text: [List<Word>],
  change: Change,
  text: [List<Word>],
  page: Int,
  words: [Word],
) {
  require is_typo_fix(change),
    has_fixes(printed_text, [change], page, words),
    breaks_stay(printed_text, text)
  require has_found_at(
    whole_text(printed_text),
    offset_of(whole_text(printed_text), change),
    change,
  )
  require whole_text(text)
    == replaced_at(whole_text(printed_text), offset_of(whole_text(printed_text), change), change)
  claim words == text[page]

  flow.pages_start_alike(printed_text, text, page)
  flow.page_is_a_slice(printed_text, page)
  flow.page_is_a_slice(text, page)
}
