// Puts words back on their own pages. Corrections are given room one at a time, so words may have
// left a page on which a later one then freed the room for them.
import ./books
import ./breaks { breaks_of }
import ./changes { Change }
import ./flow { all_hold, all_words_fit, is_solution, same_exercises, whole_text }
import ./layouts { Layout, MaxLines }
import ./quoting { Kept }
import ./resetting { holds }
import ./words { each_fits, Word }

// A change that has been made. `start` is its offset in the printed text.
pub data Made { start: Size, change: read Change, kept: [Kept] }

fn Made.end(self) -> Int { @start + @change.found.size }
fn Made.growth(self) -> Int { @change.replacement.size - @change.found.size }

// Why a page break could fall at some offset. Each costs more than a whole book of the one before.
table Reason  | cost: Int {
  own         | 0        // The words before it are those that were printed before it.
  own_earlier | 1        // So are those after it, which leaves a change to the earlier page.
  own_by_rule | 1 << 12  // A change edits both sides of it.
  words_moved | 1 << 24
}

data Choice { offset: Size, reason: Reason }

// `printed` has the last printing's page breaks, and `text` has the changes in `made`. As many
// breaks as can be go back between the words that they were printed between, and the rest stay
// where they are. Returns whether any has moved.
pub fn settle(
  layout: Layout,
  limits: [MaxLines],
  printed: [Size],
  made: [Made],
  edit text: [List<Word>],
) -> Bool {
  proved require text.size <= books.max_pages and printed.size == text.size + 1
  proved require all_words_fit(layout, text) and all_hold(layout, limits, text)
  proved require whole_text(text).size <= Size.max_items()
  proved require every each in made { quoting.are_within(each.change, each.kept) }
  claim is_solution(layout, limits, old text, text) and all_words_fit(layout, text)
  claim result or text == old text
  claim never panics

  (words, now) = (text.flatten(), breaks_of(text))
  var routes: List<Route> = [Route { breaks: [0], cost: 0 }]
  for index in 0..text.size {
    invariant every route in routes {
      is_route(layout, limits[..index], text[..index], words, route)
    }

    var choices = own_choices(made, words, printed[index + 1])
    if not choices.any(choice => choice.offset == now[index + 1]) {
      choices.push(Choice { offset: now[index + 1], reason: :words_moved })
    }

    was_blank = printed[index] == printed[index + 1]
    routes = choices.filter_map(choice => {
      continued(layout, limits[..index + 1], text[..index + 1], words, routes, choice, was_blank)
    })
  }

  best = routes.first_where(route => route.end() == words.size) else return false
  if best.breaks == now { return false }
  breaks.cut(words, best.breaks, edit text)
  true
}

// The cheapest breaks for the pages so far that end at some offset.
data Route { breaks: List<Size>, cost: Int } where breaks.size > 0

fn Route.end(self) -> Size { @breaks[@breaks.size - 1] }

spec fn is_route(
  layout: Layout,
  limits: [MaxLines],
  pages: [List<Word>],
  words: [Word],
  route: Route,
) -> Bool {
  route.breaks.size == pages.size + 1 == limits.size + 1
    and route.breaks[0] == 0
    and 0 <= route.cost <= pages.size * (1 << 24)
    and every index, page in pages {
      could_have(layout, limits[index], page, words, route.breaks[index], route.breaks[index + 1])
    }
}

// The cheapest of the routes that can go on to end the last of these pages at this choice.
fn continued(
  layout: Layout,
  limits: [MaxLines],
  pages: [List<Word>],
  words: [Word],
  routes: [Route],
  choice: Choice,
  was_blank: Bool,
) -> Route? {
  proved require 0 < pages.size <= books.max_pages and limits.size == pages.size
  proved require each_fits(layout, words)
  proved require every route in routes {
    is_route(layout, limits[..pages.size - 1], pages[..pages.size - 1], words, route)
  }

  claim if result is some(route) { is_route(layout, limits, pages, words, route) }
  claim never panics

  (limit, page) = (limits[pages.size - 1], pages[pages.size - 1])
  open = routes.filter(route => can_have(layout, limit, page, words, route.end(), choice.offset))
  best = try open.min_by(route => route.cost + choice.cost_after(route, was_blank))
  Route {
    breaks: best.breaks + [choice.offset],
    cost: best.cost + choice.cost_after(best, was_blank),
  }
}

// A page that was blank has no words of its own.
fn Choice.cost_after(self, route: Route, was_blank: Bool) -> Int {
  if was_blank and @offset > route.end() { Reason.words_moved.cost } else { @reason.cost }
}

spec fn could_have(
  layout: Layout,
  limit: Int,
  page: [Word],
  words: [Word],
  start: Int,
  end: Int,
) -> Bool {
  0 <= start <= end <= words.size
    and holds(layout, limit, words[start..end])
    and same_exercises(page, words[start..end])
}

// The page could have the words from `start` to `end` in place of those that it has.
fn can_have(
  layout: Layout,
  limit: MaxLines,
  page: [Word],
  words: [Word],
  start: Size,
  end: Size,
) -> Bool {
  proved require each_fits(layout, words)
  claim result == could_have(layout, limit, page, words, start, end)
  claim never panics

  new = words.slice(start, end) else return false
  flow.can_hold(layout, limit, new) and breaks.have_same_exercises(page, new)
}

// Where a break at this offset in the printed text could fall in the new `words`, without a word
// changing pages. There may be a choice if a change quotes across it. These are only proposals,
// which `can_have` checks.
fn own_choices(made: [Made], words: [Word], offset: Size) -> List<Choice> {
  proved require every each in made { quoting.are_within(each.change, each.kept) }
  claim never panics

  shift = made.sum(each => if each.end() <= offset { i128(each.growth()) } else { 0 })
  across = made.first_where(each => each.start < offset < each.end())
  start = Size.of((across?.start else offset) + shift) else return []
  if across is some(each) {
    choices_within(each.change, each.kept, offset - each.start, words, start)
  } else {
    [Choice { offset: start, reason: :own }]
  }
}

// The break is after `count` of the change's words, and its replacement is at `start` in `words`.
fn choices_within(
  change: Change,
  kept: [Kept],
  count: Size,
  words: [Word],
  start: Size,
) -> List<Choice> {
  proved require count <= change.found.size and quoting.are_within(change, kept)
  claim never panics

  Change { found, replacement, .. } = change
  end = start + replacement.size
  if end > words.size { return [] }
  var choices = List<Choice>()
  if words[start..].starts_with(found[..count]) {
    choices.push(Choice { offset: start + count, reason: :own })
  }

  if words[..end].ends_with(found[count..]) {
    choices.push(Choice { offset: end - (found.size - count), reason: :own_earlier })
  }

  choices
    + [Choice { offset: start + quoting.counterpart(change, kept, count), reason: :own_by_rule }]
}
