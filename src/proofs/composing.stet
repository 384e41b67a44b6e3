// Shows that one narrow typo fix leaves nothing to do but mend its line.
part of composing

proof fn narrow_fix_gives_the_page(
  printed_text: [List<Word>],
  made: [Change],
  text: [List<Word>],
  index: Int,
  fixed: [Word],
) {
  require has_fixes(printed_text, made, index, fixed)
  claim if has_narrow_fix(printed_text, made, text) {
    fixed == text[index] and are_no_wider(printed_text[index], fixed)
  }

  if has_narrow_fix(printed_text, made, text) {
    typos.one_fix_is_the_change(printed_text, made[0], text, index, fixed)
  }
}
