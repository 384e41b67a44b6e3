// Shows that every route is a way to break the pages, and that one finds their own breaks if they
// all have room.
part of settling

spec fn could_have(
  layout: Layout,
  limit: Int,
  page: [Word],
  words: [Word],
  start: Int,
  end: Int,
) -> Bool {
  0 <= start <= end <= words.size
    and holds(layout, limit, words[start..end])
    and same_exercises(page, words[start..end])
}

// These breaks would give the pages the first of the words.
spec fn could_begin(
  layout: Layout,
  limits: [MaxLines],
  pages: [List<Word>],
  words: [Word],
  breaks: [Int],
) -> Bool {
  breaks.size == pages.size + 1 == limits.size + 1
    and breaks[0] == 0
    and every index, page in pages {
      could_have(layout, limits[index], page, words, breaks[index], breaks[index + 1])
    }
}

spec fn is_route(
  layout: Layout,
  limits: [MaxLines],
  pages: [List<Word>],
  words: [Word],
  route: Route,
) -> Bool {
  0 <= route.cost <= pages.size * (1 << 24)
    and could_begin(layout, limits, pages, words, route.breaks)
    and route.end == route.breaks[pages.size]
}

// Some route costs nothing, and only one with these breaks does.
spec fn has_free_route(routes: [Route], breaks: [Int]) -> Bool {
  (any route in routes { route.cost == 0 })
    and every route in routes { route.cost > 0 or route.breaks == breaks }
}

spec fn follows_freely(routes: [Route], choices: [Choice], new: Route) -> Bool {
  any route in routes {
    route.cost == 0 and any choice in choices {
      choice.grounds is :own and new.breaks == route.breaks + [choice.offset]
    }
  }
}

spec fn can_go_on_freely(
  layout: Layout,
  limit: Int,
  page: [Word],
  words: [Word],
  routes: [Route],
  choices: [Choice],
  was_blank: Bool,
) -> Bool {
  any route in routes {
    route.cost == 0 and any choice in choices {
      choice.grounds is :own
        and could_have(layout, limit, page, words, route.end, choice.offset)
        and (choice.offset == route.end or not was_blank)
    }
  }
}

proof fn solutions_are_routes(layout: Layout, limits: [MaxLines], text: [List<Word>]) {
  claim every other: List<List<Word>> {
    if is_solution(layout, limits, text, other) {
      could_begin(layout, limits, text, whole_text(text), offsets_of(other))
        and offsets_of(other)[text.size] == whole_text(text).size
    }
  } by {
    prove every index in 0..other.size {
      (start, end) = (words_before(other, index), words_before(other, index + 1))
      0 <= start <= end <= whole_text(other).size and other[index] == whole_text(other)[start..end]
    }
  }
}
