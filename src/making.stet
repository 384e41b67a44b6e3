// Makes one change to the words of a book's pages, on its own page or with its neighbors' help, or
// says why it has to wait.
part proofs/making

import ./books { has_change, has_found_at, is_in_order, offset_of, paragraph_in, replaced_at }
import ./changes { Change, is_at }
import ./containing { can_take, differ_on_one_page }
import ./flow {
  all_hold, all_words_fit, breaks_stay, can_be_set, exercises_stay, is_on_page, Obstacle,
  whole_text, words_before,
}
import ./layouts { Layout, MaxLines }
import ./lines { holds }
import ./plates { Plating }
import ./quoting { QuotedWord }
import ./spilling { nearby_pages }
import ./splicing { is_place, Place }
import ./typos { is_narrow_fix }
import ./words { are_no_wider, each_fits, Word }

// Makes the change, if the pages near it can hold it.
pub fn make_change(
  layout: Layout,
  limits: [MaxLines],
  plating: Plating,
  edit text: [List<Word>],
  edit spoiled_plates: Set<Int>,
  change: Change,
  quoted: [QuotedWord],
) -> Obstacle? {
  proved require is_in_order(whole_text(text))
  proved require is_at(paragraph_in(whole_text(text), change.paragraph()), change)
  proved require can_be_set(layout, limits, text) and each_fits(layout, change.replacement)
  proved require quoting.are_within(change, quoted)
  claim never panics
  claim can_be_set(layout, limits, text) and exercises_stay(old text, text)
  claim if result is not none { text == old text }
  claim if result is none { has_change(old text, change, text) }
  claim if result is not none { has_no_room(layout, limits, text, change) }
  claim far_pages_stay(old text, change, text)
  claim if is_narrow_fix(change) { result is none and breaks_stay(old text, text) }

  claim if is_containable(layout, limits, old text, change) {
    result is none and differ_on_one_page(old text, text)
  }

  proof flow.can_be_counted(layout, limits, text)

  // One of the pages that it quotes may be able to take it alone.
  place = splicing.place_of(text, change)
  (own_first, own_end) = (place.first_page, place.last_page + 1)
  (own_limits, quoted_pages) = (limits[own_first..own_end], text[own_first..own_end])
  proof run_has_the_words(text, change, place, own_first, own_end)
  proof quoted_pages_can_take_it(layout, limits, text, change, place)
  if containing.on_one_page(layout, own_limits, quoted_pages, place.start, change)
      is some(contained) {
    proof changing_a_run_changes_the_text(text, change, place, own_first, own_end, contained)
    write_back(plating, edit text, edit spoiled_plates, own_first, contained)
    return none
  }

  // If not, it's tried on a copy of the pages near it, so that waiting changes nothing.
  first = max(place.first_page - nearby_pages, 0)
  end = min(place.last_page + 1 + nearby_pages, text.size)
  nearby = text[first..end]

  var trial = copy nearby
  proof flow.run_is_a_slice(text, first, end)
  splicing.splice(edit trial, place.first_page - first, place.start, change, quoted)
  spec offset = words_before(nearby, place.first_page - first) + place.start
  proof spliced_words_fit(layout, nearby, offset, change, trial)
  proof narrower_pages_hold(layout, limits[first..end], nearby, offset, change, trial)

  plates = List.filled_by(nearby.size, index => plating.plate_of(first + index + 1))
  if spilling.make_room(layout, limits[first..end], plates, spoiled_plates, nearby, edit trial)
      is some(obstacle) {
    return obstacle
  }

  proof changing_a_run_changes_the_text(text, change, place, first, end, trial)
  write_back(plating, edit text, edit spoiled_plates, first, trial)
  none
}

// Puts these pages in the text from `first` on, and notes the plates of those that differ.
fn write_back(
  plating: Plating,
  edit text: [List<Word>],
  edit spoiled_plates: Set<Int>,
  first: Size,
  trial: [List<Word>],
) {
  proved require first + trial.size <= text.size
  claim text == (old text)[..first] + trial + (old text)[first + trial.size..]

  for offset, page in trial {
    if text[first + offset] == page { continue }
    text[first + offset] = page
    spoiled_plates.add(plating.plate_of(first + offset + 1))
  }
}

pub spec fn is_containable(
  layout: Layout,
  limits: [MaxLines],
  text: [List<Word>],
  change: Change,
) -> Bool {
  offset = offset_of(whole_text(text), change)
  any index in 0..text.size {
    words_before(text, index) < offset + change.found.size
      and offset < words_before(text, index + 1)
      and any page: List<Word> {
        can_take(layout, limits, text, index, page, replaced_at(whole_text(text), offset, change))
      }
  }
}

// No page breaks within two pages of the change would let it be made.
pub spec fn has_no_room(
  layout: Layout,
  limits: [MaxLines],
  text: [List<Word>],
  change: Change,
) -> Bool {
  limits.size == text.size and any place: Place {
    is_place(text, change, place) and {
      first = max(place.first_page - 2, 0)
      end = min(place.last_page + 3, text.size)
      nearby = text[first..end]
      cannot_take(
        layout,
        limits[first..end],
        nearby,
        words_before(nearby, place.first_page - first) + place.start,
        change,
      )
    }
  }
}

spec fn cannot_take(
  layout: Layout,
  limits: [MaxLines],
  nearby: [List<Word>],
  offset: Int,
  change: Change,
) -> Bool {
  not any other: List<List<Word>> {
    whole_text(other) == replaced_at(whole_text(nearby), offset, change)
      and exercises_stay(nearby, other)
      and all_hold(layout, limits, other)
  }
}

// Every page that's more than two from the change's words has just the words that it had.
spec fn far_pages_stay(before: [List<Word>], change: Change, after: [List<Word>]) -> Bool {
  after.size == before.size and any place: Place {
    is_place(before, change, place) and every index in 0..before.size {
      place.first_page - 2 <= index <= place.last_page + 2 or after[index] == before[index]
    }
  }
}
