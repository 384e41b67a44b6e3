// Plans the next printing: which corrections fit, the new pages, and the plates to replace. Here a
// correction is just its `Change` to the words, which goes through these steps.
//
// First each page is only its words, and all that's asked is whether it could hold them.
// 1. `candidates` finds each change in the last printing, and puts them in order. `quoting` tells
//    the words that it edits from those that it only quotes, and `typos` whether it's a typo fix.
// 2. `fitting` gives each one a turn, round after round until no more fit. In its turn, `making`
//    tries these in order, and the change waits if none has room:
//    - `containing` makes it on just one of the pages that it quotes.
//    - `splicing` makes each of its edits on the page that has those words.
//    - `spilling` passes what those pages can't hold to the neighbors that add the fewest plates.
// 3. `settling` puts words back on their own pages, where a later change has freed the room. Those
//    that wait then go back to step 2.
//
// Then the words stay where they are, and become lines.
// 4. `composing` sets each page whose words have changed. `typos` fixes words in their lines, and
//    if that isn't all, `resetting` decides which paragraphs keep their lines.
// 5. `plates` compares the pages, and lists the plates that carry those that differ.
//
// Steps 2 and 3 share two modules. `flow` says whether pages can hold their words, and moves prose
// between them. `breaks` turns pages into one text with offsets, and back.
part proofs/planning

import ./books {
  are_placed, is_corrected, is_in_order, is_sound, limits_of, offset_of, paragraph_in,
  words_by_page,
}
import ./changes { are_apart, Change, is_apart_from_the_rest, is_at, is_moved }
import ./composing { keeps_lines }
import ./fitting { Fitted, is_lone_and_containable, stays_if_room }
import ./flow { is_on_page, Obstacle, same_exercises, whole_text }
import ./layouts { Layout }
import ./lines { holds, words_on }
import ./making { has_no_room }
import ./pages { Page, words_in }
import ./plates { Plating }
import ./splicing
import ./typos { is_one_narrow_fix, moves_no_word }
import ./words { all_measured, each_fits, Word }

// `page` is where the correction begins in the new printing. It has to wait if there's an obstacle.
pub data Outcome { page: Int, obstacle: Obstacle? }

pub data Plan {
  pages: List<Page>,
  outcomes: List<Outcome>,  // One for each change, in their order.
  made: List<Change>,       // Those that fit, in the order that they were made.
  moved: List<Change>,      // Each change, counted by the words of the new pages.
  changed_pages: List<Int>,
  plates: List<Int>,
}

// `changes` are to the printed words, oldest first.
pub fn plan(layout: Layout, plating: Plating, printed: [Page], changes: [Change]) -> Plan {
  require books.can_be_planned(layout, printed, changes)
  claim never panics
  claim terminates
  claim result.pages.size == printed.size and result.outcomes.size == changes.size

  // The new pages have the printed words with the changes that meet no obstacle, and no others.
  claim is_corrected(words_in(printed), result.made, words_in(result.pages))
  claim are_apart(result.made) and every change in result.made { changes.has(change) }
  claim every index, outcome in result.outcomes {
    result.made.has(changes[index]) == (outcome.obstacle is none)
  }

  claim result.moved.size == changes.size and every index, change in result.moved {
    is_moved(changes[index], result.made, change)
      and begins_on(words_by_page(result.pages), change, result.outcomes[index].page)
  }

  // Teachers aren't told that a correction had to wait, in a printing that has room for it.
  claim every index, outcome in result.outcomes {
    outcome.obstacle is none
      or has_no_room(
        layout,
        limits_of(layout, printed),
        words_by_page(result.pages),
        result.moved[index],
      )
  }

  claim result.made.size > 0 or result.pages == printed

  // Once it's released, the next printing can be planned from it.
  claim is_sound(layout, result.pages)
  claim are_placed(layout, words_in(result.pages), still_open(result.moved, result.outcomes))

  claim if all_measured(layout, words_in(printed))
      and every change in changes { all_measured(layout, change.replacement) } {
    all_measured(layout, words_in(result.pages))
  }

  // A class that's sent to a page finds the same exercises there in old and new copies.
  claim every index, page in result.pages {
    same_exercises(words_on(printed[index].lines), words_on(page.lines))
  }

  claim every page in result.pages { pages.is_allowed(layout, page) }

  // No text is set over a picture.
  claim every index, page in result.pages {
    page.max_lines == printed[index].max_lines
      and if printed[index].max_lines is some(most) { page.lines.size <= most }
  }

  claim every number: Int {
    result.changed_pages.has(number)
      == (1 <= number <= printed.size and printed[number - 1] != result.pages[number - 1])
  }

  claim every plate: Int {
    result.plates.has(plate)
      == any number in result.changed_pages { plates.carries(plating, plate, number) }
  }

  // No changed page is printed from an old plate, and no plate is paid for twice or for nothing.
  claim every number in result.changed_pages {
    any plate in result.plates { plates.carries(plating, plate, number) }
  }

  claim every plate in result.plates { result.plates.count(each => each == plate) == 1 }
  claim every index, page in result.pages {
    page == printed[index] or words_on(page.lines) != words_on(printed[index].lines)
  }

  claim every index, page in result.pages {
    page == printed[index]
      or keeps_lines(layout, printed, result.made, words_by_page(result.pages), index, page)
  }

  // One small typo never changes what "line three" means, anywhere in the book.
  claim if is_one_narrow_fix(changes) {
    result.made == changes
      and every index, page in result.pages { moves_no_word(printed[index], page) }
  }

  // A lone correction that one page could take costs just that page, however much it quotes.
  claim if is_lone_and_containable(
    layout,
    limits_of(layout, printed),
    words_by_page(printed),
    changes,
  ) {
    result.made == changes and every one in result.changed_pages {
      every other in result.changed_pages { one == other }
    }
  }

  // However several corrections were ordered, no word changes pages if each can hold its own.
  claim result.made.size <= 1
    or stays_if_room(
      layout,
      limits_of(layout, printed),
      words_by_page(printed),
      result.made,
      words_by_page(result.pages),
    )

  var text = printed.map(page => page.words())
  limits = printed.map(page => page.line_limit(layout))
  proof books.by_page_is_the_text(printed)
  prove text == words_by_page(printed)
  prove every page in printed {
    each_fits(layout, words_on(page.lines))
      and holds(layout, page.line_limit(layout), words_on(page.lines))
  } by {
    lines.no_fewer_lines(layout, page.lines)
    lines.set_words_fit(layout, page.lines)
  }

  Fitted { made, fixes, obstacles } = fitting.fit_all(layout, limits, plating, edit text, changes)
  prove every index in 0..changes.size {
    books.has_start(whole_text(text), changes[index], made)
  } by {
    is_apart_from_the_rest(changes, made, index)
    books.starts_in_its_paragraph(words_in(printed), made, whole_text(text), changes[index])
  }

  proof flow.can_be_counted(layout, limits, text)
  moved = changes.map(change => change.after(made.map(each => each)))
  outcomes = List.filled_by(changes.size, index => {
    Outcome { page: page_of(text, moved[index]), obstacle: obstacles[index] }
  })

  proof waiting_changes_are_placed(
    layout,
    words_in(printed),
    changes,
    made,
    whole_text(text),
    moved,
    outcomes,
  )
  new_pages = composing.set_changed_pages(layout, printed, text, fixes, proof_only(made))
  proof books.by_page_is_the_text(new_pages)
  prove text == words_by_page(new_pages)
  changed_pages = plates.changed_pages(printed, new_pages)
  prove every number in changed_pages { 1 <= number <= books.max_pages }
  Plan {
    pages: new_pages,
    outcomes,
    made,
    moved,
    changed_pages,
    plates: plating.to_replace(changed_pages),
  }
}

// The changes that had to wait.
pub spec fn still_open(moved: [Change], outcomes: [Outcome]) -> [Change] {
  decreases moved.size

  if moved.size == 0 or moved.size != outcomes.size { return [] }
  last = moved.size - 1
  still_open(moved[..last], outcomes[..last])
    + if outcomes[last].obstacle is none { [] } else { [moved[last]] }
}

// The change's first word is on the page with this number.
pub spec fn begins_on(text: [List<Word>], change: Change, number: Int) -> Bool {
  is_on_page(text, offset_of(whole_text(text), change), number - 1)
}

fn page_of(text: [List<Word>], change: Change) -> Int {
  proved require is_in_order(whole_text(text))
  proved require change.at < paragraph_in(whole_text(text), change.paragraph()).size
  claim begins_on(text, change, result)

  (index, _) = splicing.position(text, change.paragraph(), change.at)
  index + 1
}
