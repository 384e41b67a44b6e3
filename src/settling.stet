// Puts words back on their own pages. Corrections are given room one at a time, so words may have
// left a page on which a later one then freed the room for them.
import ./books
import ./breaks { breaks_of }
import ./changes { Change }
import ./flow { all_hold, all_words_fit, is_solution, whole_text }
import ./layouts { Layout, MaxLines }
import ./quoting { Kept }
import ./words { Word }

// A change that has been made. `start` is its offset in the printed text.
pub data Made { start: Size, change: read Change, kept: [Kept] }

// Why a page break could fall at some offset. Each costs more than a whole book of the one before.
table Reason  | cost: Int {
  own         | 0        // The words before it are those that were printed before it.
  own_earlier | 1        // So are those after it, which leaves a change to the earlier page.
  own_by_rule | 1 << 12  // A change edits both sides of it.
  words_moved | 1 << 24
}

data Choice { offset: Size, reason: Reason }

// `printed` has the last printing's page breaks, and `text` has the changes in `made`. As many
// breaks as can be go back between the words that they were printed between, and the rest stay
// where they are. Returns whether any has moved.
pub fn settle(
  layout: Layout,
  limits: [MaxLines],
  printed: [Size],
  made: [Made],
  edit text: List<List<Word>>,
) -> Bool {
  proved require text.size <= books.max_pages and printed.size == text.size + 1
  proved require all_words_fit(layout, text) and all_hold(layout, limits, text)
  proved require whole_text(text).size <= Size.max_items()
  proved require every each in made { quoting.are_within(each.change, each.kept) }
  claim is_solution(layout, limits, old text, text) and all_words_fit(layout, text)
  claim result or text == old text
  claim never panics

  (words, now) = (text.flatten(), breaks_of(text))
  var routes: List<Route> = [Route { breaks: [0], cost: 0 }]
  for index, page in text {
    var choices = own_choices(made, words, printed[index + 1])
    if not choices.any(choice => choice.offset == now[index + 1]) {
      choices.push(Choice { offset: now[index + 1], reason: :words_moved })
    }

    was_blank = printed[index] == printed[index + 1]
    routes = choices.filter_map(choice => {
      routes
        .filter(route => can_have(layout, limits[index], page, words, route.end(), choice.offset))
        .map(route => route.through(choice, was_blank))
        .min_by(route => route.cost)
    })
  }

  best = routes.first_where(route => route.end() == words.size) else return false
  if best.breaks == now { return false }
  settled = breaks.recut(text, words, best.breaks) else return false
  if not flow.can_all_hold(layout, limits, settled) { return false }
  text = settled
  true
}

// The cheapest breaks for the pages so far that end at some offset.
data Route { breaks: List<Size>, cost: Int } where breaks.size > 0

fn Route.end(self) -> Size { @breaks[@breaks.size - 1] }

// Adds a page. One that was blank has no words of its own.
fn Route.through(self, choice: Choice, was_blank: Bool) -> Route {
  reason = if was_blank and choice.offset > @end() { Reason.words_moved } else { choice.reason }
  Route { breaks: @breaks + [choice.offset], cost: @cost + reason.cost }
}

// The page could have the words from `start` to `end` in place of those that it has.
fn can_have(
  layout: Layout,
  limit: MaxLines,
  page: [Word],
  words: [Word],
  start: Size,
  end: Size,
) -> Bool {
  new = words.slice(start, end) else return false
  flow.can_hold(layout, limit, new) and breaks.have_same_exercises(page, new)
}

// Where a break at this offset in the printed text could fall in the new `words`, without a word
// changing pages. There may be a choice if a change quotes across it.
fn own_choices(made: [Made], words: [Word], offset: Size) -> List<Choice> {
  shift = made.sum(each => {
    Change { found, replacement, .. } = each.change
    if each.start + found.size <= offset { i128(replacement.size - found.size) } else { 0 }
  })

  Made { start, change, kept } = made.first_where(
    each => each.start < offset < each.start + each.change.found.size
  ) else return [Choice { offset: Size(offset + shift), reason: :own }]

  (count, new_start) = (offset - start, Size(start + shift))
  new_end = new_start + change.replacement.size
  var choices = List<Choice>()
  if words[new_start..].starts_with(change.found[..count]) {
    choices.push(Choice { offset: new_start + count, reason: :own })
  }

  if words[..new_end].ends_with(change.found[count..]) {
    choices.push(Choice { offset: new_end - (change.found.size - count), reason: :own_earlier })
  }

  choices + [
    Choice { offset: new_start + quoting.counterpart(change, kept, count), reason: :own_by_rule },
  ]
}
