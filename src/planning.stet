// Decides which corrections fit into the next printing, and sets its pages.
import ./books
import ./changes { Change }
import ./flow { exercises_stay, Obstacle, same_exercises }
import ./layouts { Layout }
import ./lines { words_on }
import ./pages { Page }
import ./plates { Plating }
import ./resetting
import ./splicing { Place }
import ./words { Word }

// How many pages on each side of a correction may give or take words to make room for it.
const nearby_pages = 2

// `page` is where the correction begins in the new printing. It has to wait if there's an obstacle.
pub data Outcome { page: Int, obstacle: Obstacle? }

pub data Plan {
  pages: List<Page>,
  outcomes: List<Outcome>,  // One for each change, in their order.
  changed_pages: List<Int>,
  plates: List<Int>,
}

// `changes` are to the printed words, oldest first.
pub fn plan(layout: Layout, plating: Plating, printed: [Page], changes: [Change]) -> Plan {
  require books.can_be_planned(layout, printed, changes)
  claim result.pages.size == printed.size and result.outcomes.size == changes.size

  // A class that's sent to a page finds the same exercises there in old and new copies.
  claim every index, page in result.pages {
    same_exercises(words_on(printed[index].lines), words_on(page.lines))
  }

  claim every page in result.pages { pages.is_allowed(layout, page) }

  claim every number: Int {
    result.changed_pages.has(number)
      == (1 <= number <= printed.size and printed[number - 1] != result.pages[number - 1])
  }

  claim every plate: Int {
    result.plates.has(plate)
      == any number in result.changed_pages { plates.carries(plating, plate, number) }
  }

  // No changed page is printed from an old plate, and no plate is paid for twice or for nothing.
  claim every number in result.changed_pages {
    any plate in result.plates { plates.carries(plating, plate, number) }
  }

  claim every plate in result.plates { result.plates.count(each => each == plate) == 1 }
  claim every index, page in result.pages {
    page == printed[index] or words_on(page.lines) != words_on(printed[index].lines)
  }

  var text = printed.map(page => page.words())
  outcomes = fit_all(layout, plating, edit text, changes)
  new_pages = set_changed_pages(layout, printed, text)
  changed_pages = plates.changed_pages(printed, new_pages)
  Plan { pages: new_pages, outcomes, changed_pages, plates: plating.to_replace(changed_pages) }
}

fn fit_all(
  layout: Layout,
  plating: Plating,
  edit text: [List<Word>],
  changes: [Change],
) -> List<Outcome> {
  claim exercises_stay(old text, text) and result.size == changes.size

  // Those that shorten the text go first, since the others may need the room that they free.
  order = List
    .filled_by(changes.size, index => index)
    .sorted_by(index => min(growth(layout, changes[index]), 0))

  var made = List<Change>(), spoiled_plates = Set<Int>()
  var obstacles: List<Obstacle?> = List.filled(changes.size, none)
  for index in order {
    change = changes[index].after(made)
    obstacles[index] = fit(layout, plating, edit text, edit spoiled_plates, change)
    if obstacles[index] is none { made.push(changes[index]) }
  }

  List.filled_by(changes.size, index => {
    change = changes[index].after(made)
    (page, _) = splicing.position(text, change.paragraph(), change.at)
    Outcome { page: page + 1, obstacle: obstacles[index] }
  })
}

fn growth(layout: Layout, change: Change) -> Int {
  change.replacement.sum(word => word.width + layout.space.tightest)
    - change.found.sum(word => word.width + layout.space.tightest)
}

// Makes the change within the cheapest run of pages that can hold it.
fn fit(
  layout: Layout,
  plating: Plating,
  edit text: [List<Word>],
  edit spoiled_plates: Set<Int>,
  change: Change,
) -> Obstacle? {
  claim exercises_stay(old text, text)
  claim if result is not none { text == old text }

  place = splicing.place_of(text, change)
  var obstacle = Obstacle.no_room
  for run in runs_around(place, text.size).sorted_by(each => each.cost(plating, spoiled_plates)) {
    var trial = copy text[run.first..run.end]
    splicing.splice(edit trial, place.first_page - run.first, place.start, change)
    if flow.share_out(layout, edit trial) is some(met) {
      obstacle = met  // The widest run comes last, so it's the one that's reported.
      continue
    }

    for offset, page in trial {
      if text[run.first + offset] == page { continue }
      text[run.first + offset] = page
      spoiled_plates.add(plating.plate_of(run.first + offset + 1))
    }

    return none
  }

  obstacle
}

// The indexes of neighboring pages, up to but not including `end`.
data Run { first: Size, end: Size }

fn runs_around(place: Place, page_count: Size) -> List<Run> {
  var runs = List<Run>()
  for before in 0..=min(nearby_pages, place.first_page) {
    for after in 0..=min(nearby_pages, page_count - 1 - place.last_page) {
      runs.push(Run { first: place.first_page - before, end: place.last_page + after + 1 })
    }
  }

  runs
}

// The plates that it would add to the list, and then its pages.
fn Run.cost(self, plating: Plating, spoiled_plates: Set<Int>) -> (Int, Int) {
  var touched = Set<Int>()
  for index in @first..@end { touched.add(plating.plate_of(index + 1)) }
  (touched.count(plate => not spoiled_plates.has(plate)), @end - @first)
}

fn set_changed_pages(layout: Layout, printed: [Page], text: [List<Word>]) -> List<Page> {
  proved require text.size == printed.size
  claim result.size == printed.size
  claim every index, page in result { is_reprint(layout, printed[index], text[index], page) }

  var new_pages = List<Page>()
  for index, page in printed {
    if page.words() == text[index] {
      new_pages.push(page)
    } else {
      new_pages.push(resetting.reset(layout, page, text[index], runs_on(text, index)))
    }
  }

  new_pages
}

spec fn is_reprint(layout: Layout, printed: Page, words: [Word], new: Page) -> Bool {
  words_on(new.lines) == words
    and if words == words_on(printed.lines) {
      new == printed
    } else {
      pages.is_allowed(layout, new)
    }
}

fn runs_on(text: [List<Word>], index: Size) -> Bool {
  next = text[index + 1..].first_where(page => not page.is_empty()) else return false
  text[index].last()?.paragraph == next[0].paragraph
}
