// Puts words back on their own pages. Corrections are given room one at a time, so words may have
// left a page on which a later one then freed the room for them.
part proofs/settling

import ./books
import ./breaks { breaks_of, offsets_of }
import ./candidates { Candidate }
import ./changes { Change }
import ./flow { all_hold, all_words_fit, is_solution, same_exercises, whole_text, words_before }
import ./layouts { Layout, MaxLines }
import ./lines { holds }
import ./quoting { QuotedWord }
import ./words { each_fits, Word }

// No change quotes across any of these printed breaks, and `breaks` are between the same words.
pub spec fn are_own(printed_breaks: [Size], made: [Candidate], breaks: [Int]) -> Bool {
  breaks.size == printed_breaks.size and every index, offset in printed_breaks {
    not is_quoted(made, offset) and breaks[index] == offset + shift_at(made, offset)
  }
}

spec fn is_quoted(made: [Candidate], offset: Int) -> Bool {
  any each in made { each.start < offset < each.start + each.change.found.size }
}

pub spec fn shift_at(made: [Candidate], offset: Int) -> Int {
  made.sum(each => {
    Change { found, replacement, .. } = each.change
    if each.start + found.size <= offset { replacement.size - found.size } else { 0 }
  })
}

// `printed_breaks` has the last printing's page breaks, and `text` has the changes in `made`. As
// many breaks as can go back between the words that they were printed between do so, and the rest
// stay where they are. Returns whether any has moved.
pub fn settle(
  layout: Layout,
  limits: [MaxLines],
  printed_breaks: [Size],
  made: [Candidate],
  edit text: [List<Word>],
) -> Bool {
  proved require text.size <= books.max_pages and printed_breaks.size == text.size + 1
  proved require all_words_fit(layout, text) and all_hold(layout, limits, text)
  proved require whole_text(text).size <= Size.max_items()
  proved require every each in made { quoting.are_within(each.change, each.quoted) }
  claim is_solution(layout, limits, old text, text) and all_words_fit(layout, text)
  claim result or text == old text
  claim every own: List<List<Word>> {
    if is_solution(layout, limits, old text, own)
        and are_own(printed_breaks, made, offsets_of(own)) {
      offsets_of(text) == offsets_of(own)
    }
  }

  claim never panics

  (words, now) = (text.flatten(), breaks_of(text))
  spec own = printed_breaks.map(offset => offset + shift_at(made, offset))
  spec has_room = are_own(printed_breaks, made, own)
    and could_begin(layout, limits, text, words, own)
    and own[text.size] == words.size
  proof solutions_are_routes(layout, limits, text)

  var routes: List<Route> = [Route { breaks: [0], end: 0, cost: 0 }]
  for index in 0..text.size {
    invariant every route in routes {
      is_route(layout, limits[..index], text[..index], words, route)
    }

    invariant if has_room { has_free_route(routes, own[..index + 1]) }

    var choices = own_choices(made, words, printed_breaks[index + 1])
    if not choices.any(choice => choice.offset == now[index + 1]) {
      choices.push(Choice { offset: now[index + 1], grounds: :words_moved })
    }

    was_blank = printed_breaks[index] == printed_breaks[index + 1]
    routes =
      extended(layout, limits[..index + 1], text[..index + 1], words, routes, choices, was_blank)
  }

  best = routes.min_by(route => route.cost) else return false
  prove if has_room { best.breaks == own }
  if best.end != words.size or best.breaks == now { return false }
  breaks.cut(words, best.breaks, edit text)

  // Each page is a part of the words, which all fit.
  prove each_fits(layout, words)
  prove every index in 0..text.size { each_fits(layout, text[index]) }
  true
}

// Why a page break could fall at some offset. Each costs more than a whole book of the one before.
table Grounds | cost: Int {
  own         | 0        // A change that quotes across it, if any does, edits only words after it.
  own_earlier | 1        // A change that quotes across it edits only words before it.
  own_by_rule | 1 << 12  // A change may edit words on both sides of it.
  words_moved | 1 << 24
}

data Choice { offset: Size, grounds: Grounds }

// A way to place the breaks of the pages so far. `end` is the last of them.
data Route { breaks: List<Int>, end: Size, cost: Int }

// For each choice, the cheapest of the routes that can go on to end the last of these pages there.
fn extended(
  layout: Layout,
  limits: [MaxLines],
  pages: [List<Word>],
  words: [Word],
  routes: [Route],
  choices: [Choice],
  was_blank: Bool,
) -> List<Route> {
  spec last = pages.size - 1
  proved require 0 < pages.size <= books.max_pages and limits.size == pages.size
  proved require each_fits(layout, words)
  proved require every route in routes {
    is_route(layout, limits[..last], pages[..last], words, route)
  }

  claim every new in result { is_route(layout, limits, pages, words, new) }
  claim every new in result { new.cost > 0 or follows_freely(routes, choices, new) }
  claim if can_go_on_freely(layout, limits[last], pages[last], words, routes, choices, was_blank) {
    any new in result { new.cost == 0 }
  }

  claim never panics

  (limit, page) = (limits[pages.size - 1], pages[pages.size - 1])
  var longer = List<Route>()
  for choice in choices {
    best = routes[cheapest_to(layout, limit, page, words, routes, choice, was_blank) else continue]
    new = Route {
      breaks: best.breaks + [choice.offset],
      end: choice.offset,
      cost: best.cost_with(choice, was_blank),
    }

    longer.push(new)
  }

  longer
}

// The index of the cheapest route after which the page could end at this choice.
fn cheapest_to(
  layout: Layout,
  limit: MaxLines,
  page: [Word],
  words: [Word],
  routes: [Route],
  choice: Choice,
  was_blank: Bool,
) -> Size? {
  proved require each_fits(layout, words)
  proved require every route in routes { 0 <= route.cost <= 1 << 40 }
  claim if result is some(at) {
    at < routes.size and could_have(layout, limit, page, words, routes[at].end, choice.offset)
  }

  claim every route in routes {
    if could_have(layout, limit, page, words, route.end, choice.offset) {
      result is some(at)
        and routes[at].cost_with(choice, was_blank) <= route.cost_with(choice, was_blank)
    }
  }

  claim never panics

  var best: Size? = none
  for index, route in routes {
    new = words.slice(route.end, choice.offset) else continue
    if not flow.can_have(layout, limit, page, new) { continue }
    cost = route.cost_with(choice, was_blank)
    if best is some(at) and routes[at].cost_with(choice, was_blank) <= cost { continue }
    best = index
  }

  best
}

// A page that was blank has no words of its own.
fn Route.cost_with(self, choice: Choice, was_blank: Bool) -> Int {
  @cost
    + if was_blank and choice.offset > @end {
      Grounds.words_moved.cost
    } else {
      choice.grounds.cost
    }
}

// Where a break at this offset in the printed text could fall in the new `words`, without a word
// changing pages. There may be a choice if a change quotes across it. These are only proposals,
// which `cheapest_to` checks.
fn own_choices(made: [Candidate], words: [Word], offset: Size) -> List<Choice> {
  spec own = offset + shift_at(made, offset)
  proved require every each in made { quoting.are_within(each.change, each.quoted) }
  claim if 0 <= own <= words.size and not is_quoted(made, offset) {
    result.size == 1 and result[0].offset == own and result[0].grounds is :own
  }

  claim never panics

  shift = made.sum(each => if each.end() <= offset { i128(each.added_words()) } else { 0 })
  across = made.first_where(each => each.start < offset < each.end())
  start = Size.of((across?.start else offset) + shift) else return []
  if across is some(each) {
    choices_within(each.change, each.quoted, offset - each.start, words, start)
  } else {
    [Choice { offset: start, grounds: :own }]
  }
}

// The break is after `count` of the change's words, and its replacement is at `start` in `words`.
fn choices_within(
  change: Change,
  quoted: [QuotedWord],
  count: Size,
  words: [Word],
  start: Size,
) -> List<Choice> {
  proved require count <= change.found.size and quoting.are_within(change, quoted)
  claim never panics

  Change { found, replacement, .. } = change
  end = start + replacement.size
  if end > words.size { return [] }
  var choices = List<Choice>()
  if words[start..].starts_with(found[..count]) {
    choices.push(Choice { offset: start + count, grounds: :own })
  }

  if words[..end].ends_with(found[count..]) {
    choices.push(Choice { offset: end - (found.size - count), grounds: :own_earlier })
  }

  choices.push(Choice {
    offset: start + quoting.counterpart(change, quoted, count),
    grounds: :own_by_rule,
  })

  choices
}
