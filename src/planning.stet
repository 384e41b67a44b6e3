// Decides which corrections fit into the next printing, and sets its pages.
part proofs/planning

import ./books {
  are_placed, is_corrected, is_in_order, is_sound, limits_of, offset_of, paragraph_in,
  words_by_page,
}
import ./breaks { breaks_of, offsets_of }
import ./changes { are_apart, Change, is_at, is_moved, new_start }
import ./composing { keeps_lines }
import ./containing { differ_on_one_page }
import ./flow {
  can_be_set, exercises_stay, is_on_page, is_solution, Obstacle, same_exercises, whole_text,
  words_before,
}
import ./layouts { Layout, MaxLines }
import ./lines { holds, words_on }
import ./making { has_no_room, is_containable }
import ./pages { Page, words_in }
import ./plates { Plating }
import ./quoting
import ./settling { Made }
import ./splicing
import ./typos {
  are_fixes_for, Fix, has_narrow_fix, is_fix_if_typo, is_one_narrow_fix, moves_no_word,
}
import ./words { all_measured, each_fits, Word }

// `page` is where the correction begins in the new printing. It has to wait if there's an obstacle.
pub data Outcome { page: Int, obstacle: Obstacle? }

pub data Plan {
  pages: List<Page>,
  outcomes: List<Outcome>,  // One for each change, in their order.
  made: List<Change>,       // Those that fit, in the order that they were made.
  moved: List<Change>,      // Each change, counted by the words of the new pages.
  changed_pages: List<Int>,
  plates: List<Int>,
}

// `changes` are to the printed words, oldest first.
pub fn plan(layout: Layout, plating: Plating, printed: [Page], changes: [Change]) -> Plan {
  require books.can_be_planned(layout, printed, changes)
  claim never panics
  claim terminates
  claim result.pages.size == printed.size and result.outcomes.size == changes.size

  // The new pages have the printed words with the changes that meet no obstacle, and no others.
  claim is_corrected(words_in(printed), result.made, words_in(result.pages))
  claim are_apart(result.made) and every change in result.made { changes.has(change) }
  claim every index, outcome in result.outcomes {
    result.made.has(changes[index]) == (outcome.obstacle is none)
  }

  claim result.moved.size == changes.size and every index, change in result.moved {
    is_moved(changes[index], result.made, change)
      and begins_on(words_by_page(result.pages), change, result.outcomes[index].page)
  }

  // Teachers aren't told that a correction had to wait, in a printing that has room for it.
  claim every index, outcome in result.outcomes {
    outcome.obstacle is none
      or has_no_room(
        layout,
        limits_of(layout, printed),
        words_by_page(result.pages),
        result.moved[index],
      )
  }

  claim result.made.size > 0 or result.pages == printed

  // Once it's released, the next printing can be planned from it.
  claim is_sound(layout, result.pages)
  claim are_placed(layout, words_in(result.pages), still_open(result.moved, result.outcomes))

  claim if all_measured(layout, words_in(printed))
      and every change in changes { all_measured(layout, change.replacement) } {
    all_measured(layout, words_in(result.pages))
  }

  // A class that's sent to a page finds the same exercises there in old and new copies.
  claim every index, page in result.pages {
    same_exercises(words_on(printed[index].lines), words_on(page.lines))
  }

  claim every page in result.pages { pages.is_allowed(layout, page) }

  // No text is set over a picture.
  claim every index, page in result.pages {
    page.max_lines == printed[index].max_lines
      and if printed[index].max_lines is some(most) { page.lines.size <= most }
  }

  claim every number: Int {
    result.changed_pages.has(number)
      == (1 <= number <= printed.size and printed[number - 1] != result.pages[number - 1])
  }

  claim every plate: Int {
    result.plates.has(plate)
      == any number in result.changed_pages { plates.carries(plating, plate, number) }
  }

  // No changed page is printed from an old plate, and no plate is paid for twice or for nothing.
  claim every number in result.changed_pages {
    any plate in result.plates { plates.carries(plating, plate, number) }
  }

  claim every plate in result.plates { result.plates.count(each => each == plate) == 1 }
  claim every index, page in result.pages {
    page == printed[index] or words_on(page.lines) != words_on(printed[index].lines)
  }

  claim every index, page in result.pages {
    page == printed[index]
      or keeps_lines(layout, printed, result.made, words_by_page(result.pages), index, page)
  }

  // One small typo never changes what "line three" means, anywhere in the book.
  claim if is_one_narrow_fix(changes) {
    result.made == changes
      and every index, page in result.pages { moves_no_word(printed[index], page) }
  }

  // A lone correction that one page could take costs just that page, however much it quotes.
  claim if is_lone_and_containable(
    layout,
    limits_of(layout, printed),
    words_by_page(printed),
    changes,
  ) {
    result.made == changes and every one in result.changed_pages {
      every other in result.changed_pages { one == other }
    }
  }

  // However several corrections were ordered, no word changes pages if each can hold its own.
  claim result.made.size <= 1
    or stays_if_room(
      layout,
      limits_of(layout, printed),
      words_by_page(printed),
      result.made,
      words_by_page(result.pages),
    )

  var text = printed.map(page => page.words())
  limits = printed.map(page => page.line_limit(layout))
  proof books.by_page_is_the_text(printed)
  prove text == words_by_page(printed)
  prove every page in printed {
    each_fits(layout, words_on(page.lines))
      and holds(layout, page.line_limit(layout), words_on(page.lines))
  } by {
    lines.no_fewer_lines(layout, page.lines)
    lines.set_words_fit(layout, page.lines)
  }

  // Typos are found before any word has moved, since they're fixed in the printed lines.
  proof flow.can_be_counted(layout, limits, text)
  located = changes.map(change => typos.fix_for(text, change))
  (made, obstacles) = fit_all(layout, limits, plating, edit text, changes)
  prove every index in 0..changes.size { has_start(whole_text(text), changes[index], made) } by {
    is_apart_from_the_rest(changes, made, index)
    starts_in_its_paragraph(words_in(printed), made, whole_text(text), changes[index])
  }

  proof flow.can_be_counted(layout, limits, text)
  moved = changes.map(change => change.after(made))
  outcomes = List.filled_by(changes.size, index => {
    Outcome { page: page_of(text, moved[index]), obstacle: obstacles[index] }
  })

  proof waiting_changes_are_placed(
    layout,
    words_in(printed),
    changes,
    made,
    whole_text(text),
    moved,
    outcomes,
  )
  fixes = fitted_fixes(located, obstacles)
  proof has_the_fixes_made(words_by_page(printed), changes, located, obstacles, made, fixes)
  new_pages = composing.set_changed_pages(layout, printed, text, fixes, proof_only(made))
  proof books.by_page_is_the_text(new_pages)
  prove text == words_by_page(new_pages)
  changed_pages = plates.changed_pages(printed, new_pages)
  prove every number in changed_pages { number <= books.max_pages }
  Plan {
    pages: new_pages,
    outcomes,
    made,
    moved,
    changed_pages,
    plates: plating.to_replace(changed_pages),
  }
}

// There's just one change, and one of the pages that it quotes has room for all that it changes.
pub spec fn is_lone_and_containable(
  layout: Layout,
  limits: [MaxLines],
  text: [List<Word>],
  changes: [Change],
) -> Bool {
  changes.size == 1 and is_containable(layout, limits, text, changes[0])
}

// If the new words could be shared out with each on its own page, that's how `after` has them.
pub spec fn stays_if_room(
  layout: Layout,
  limits: [MaxLines],
  before: [List<Word>],
  made: [Change],
  after: [List<Word>],
) -> Bool {
  every own: List<List<Word>> {
    if is_solution(layout, limits, after, own) and has_own_words(before, made, own) {
      offsets_of(after) == offsets_of(own)
    }
  }
}

// No change quotes across a page break, and each break has moved just by what the changes before it
// have added or cut.
spec fn has_own_words(before: [List<Word>], made: [Change], after: [List<Word>]) -> Bool {
  text = whole_text(before)
  after.size == before.size and every index in 0..=before.size {
    offset = words_before(before, index)
    words_before(after, index) == offset + added_before(text, made, offset)
      and every change in made {
        not (offset_of(text, change) < offset < offset_of(text, change) + change.found.size)
      }
  }
}

spec fn added_before(text: [Word], made: [Change], offset: Int) -> Int {
  made.sum(change => {
    is_earlier = offset_of(text, change) + change.found.size <= offset
    if is_earlier { change.replacement.size - change.found.size } else { 0 }
  })
}

// The changes that had to wait.
pub spec fn still_open(moved: [Change], outcomes: [Outcome]) -> [Change] {
  decreases moved.size

  if moved.size == 0 or moved.size != outcomes.size { return [] }
  last = moved.size - 1
  still_open(moved[..last], outcomes[..last])
    + if outcomes[last].obstacle is none { [] } else { [moved[last]] }
}

// The change's first word is on the page with this number.
pub spec fn begins_on(text: [List<Word>], change: Change, number: Int) -> Bool {
  is_on_page(text, offset_of(whole_text(text), change), number - 1)
}

fn page_of(text: [List<Word>], change: Change) -> Int {
  proved require is_in_order(whole_text(text))
  proved require change.at < paragraph_in(whole_text(text), change.paragraph()).size
  claim begins_on(text, change, result)

  (index, _) = splicing.position(text, change.paragraph(), change.at)
  index + 1
}

// Returns the changes that it made, and each one's obstacle.
fn fit_all(
  layout: Layout,
  limits: [MaxLines],
  plating: Plating,
  edit text: [List<Word>],
  changes: [Change],
) -> (List<Change>, List<Obstacle?>) {
  proved require is_in_order(whole_text(text)) and are_placed(layout, whole_text(text), changes)
  proved require can_be_set(layout, limits, text)
  claim never panics
  claim can_be_set(layout, limits, text)
  claim exercises_stay(old text, text) and result.1.size == changes.size
  claim is_corrected(whole_text(old text), result.0, whole_text(text))
  claim if all_measured(layout, whole_text(old text))
      and every change in changes { all_measured(layout, change.replacement) } {
    all_measured(layout, whole_text(text))
  }

  claim are_apart(result.0) and every change in result.0 { changes.has(change) }
  claim every index, change in changes { result.0.has(change) == (result.1[index] is none) }
  claim result.0.size > 0 or text == old text
  claim if is_one_narrow_fix(changes) {
    result.0 == changes and has_narrow_fix(old text, changes, text)
  }

  claim if is_lone_and_containable(layout, limits, old text, changes) {
    result.0 == changes and differ_on_one_page(old text, text)
  }

  claim result.0.size <= 1 or stays_if_room(layout, limits, old text, result.0, text)
  claim every index, change in changes {
    result.1[index] is none or has_to_wait(layout, limits, text, result.0, change)
  }

  // Those that shorten the text go first, since the others may need the room that they free.
  order = List
    .filled_by(changes.size, index => index)
    .sorted_by(index => min(growth(layout, changes[index]), 0))

  quoted = changes.map(change => quoting.quoted_words(change))
  printed_breaks = breaks_of(text)
  starts = changes.map(change => {
    (page, start) = splicing.position(text, change.paragraph(), change.at)
    printed_breaks[page] + start
  })

  spec printed_words = whole_text(text)

  // A change has an obstacle until it's made.
  var made = List<Change>(), placed = List<Made>(), spoiled_plates = Set<Int>()
  var obstacles: List<Obstacle?> = List.filled(changes.size, Obstacle.no_room)

  // How many had been made when the text last settled. One alone frees no room for its own words.
  var settled: Size = 1

  // Any change may free a line, as by splitting a word, so those that wait get another round.
  loop {
    invariant is_corrected(printed_words, made, whole_text(text))

    // No round moves an exercise, so they all end where they began.
    invariant exercises_stay(old text, text) and obstacles.size == changes.size
    invariant every i in 0..changes.size { made.has(changes[i]) == (obstacles[i] is none) }
    invariant made.size == obstacles.count(obstacle => obstacle is none)
    invariant have_their_starts(printed_words, made, placed) and settled <= max(made.size, 1)
    invariant made.size <= 1
      or made.size > settled
      or stays_if_room(layout, limits, old text, made, text)
    decreases (changes.size - made.size, max(made.size - settled, 0))

    made_earlier = made.size
    for turn, index in order {
      // Whatever their order, the text has just the changes that have been made so far.
      invariant is_corrected(printed_words, made, whole_text(text))
      invariant every i in 0..changes.size { made.has(changes[i]) == (obstacles[i] is none) }
      invariant made_earlier <= made.size == obstacles.count(obstacle => obstacle is none)
      invariant made.size > 0 or text == old text
      invariant have_their_starts(printed_words, made, placed)
      invariant made.size <= 1
        or made.size > settled
        or stays_if_room(layout, limits, old text, made, text)
      invariant if is_one_narrow_fix(changes) and (made.size > 0 or turn > 0) {
        made.size > 0 and has_narrow_fix(old text, changes, text)
      }

      invariant if is_lone_and_containable(layout, limits, old text, changes)
          and (made.size > 0 or turn > 0) {
        made.size > 0 and differ_on_one_page(old text, text)
      }

      invariant made.size > made_earlier or every i in order[..turn] {
        obstacles[i] is none or has_to_wait(layout, limits, text, made, changes[i])
      }

      if obstacles[index] is none { continue }
      proof is_apart_from_the_rest(changes, made, index)
      proof starts_in_its_paragraph(printed_words, made, whole_text(text), changes[index])
      proof flow.can_be_counted(layout, limits, text)
      change = changes[index].after(made)
      proof books.corrects_one_more(printed_words, made, whole_text(text), changes[index], change)
      prove made.size > 0 or change == changes[index]
      proof books.finds_the_words(whole_text(text), change)
      obstacles[index] = making.make_change(
        layout,
        limits,
        plating,
        edit text,
        edit spoiled_plates,
        change,
        quoted[index],
      )
      if obstacles[index] is not none { continue }
      made.push(changes[index])
      placed.push(Made { start: starts[index], change: changes[index], quoted: quoted[index] })
    }

    if made.size > made_earlier { continue }
    if made.size <= settled { return (made, obstacles) }

    has_moved = settling.settle(layout, limits, printed_breaks, placed, edit text)
    prove every own: List<List<Word>> {
      if has_own_words(old text, made, own) {
        settling.are_own(printed_breaks, placed, offsets_of(own))
      }
    }

    // Moving page breaks back may bring room within reach of one that waits.
    if not has_moved { return (made, obstacles) }
    settled = made.size
  }
}

// `text` has the changes in `made`, and no room for this one.
spec fn has_to_wait(
  layout: Layout,
  limits: [MaxLines],
  text: [List<Word>],
  made: [Change],
  change: Change,
) -> Bool {
  any moved: Change {
    is_moved(change, made, moved) and has_no_room(layout, limits, text, moved)
  }
}

fn growth(layout: Layout, change: Change) -> i128 {
  length_of(layout, change.replacement) - length_of(layout, change.found)
}

fn length_of(layout: Layout, words: [Word]) -> i128 {
  claim 0 <= result <= words.size * 20_000_000
  claim never panics

  words.sum(word => i128(word.width + layout.space.tightest))
}

fn fitted_fixes(located: [Fix?], obstacles: [Obstacle?]) -> List<Fix> {
  proved require located.size == obstacles.size
  claim are_fitted(located, obstacles, result)

  var fixes = List<Fix>()
  for index, obstacle in obstacles {
    if obstacle is none and located[index] is some(fix) { fixes.push(fix) }
  }

  fixes
}
