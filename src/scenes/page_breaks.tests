// Tests which page a correction's words end up on, in the cases that may surprise a chair.
import json
import server/scenarios { Reply }
import ../main { with_server }
import ../plates { Plating }
import ../samples { one_up, sent_by_hand, two_up, wide_layout }
import ./helpers { add_edition, draft, read_book, release, the_chair }

with scenarios

// The second printing's pages, in the notation of samples.tests, and its report.
data Reprinted { pages: Text, report: Reply }

// Takes over the book, drafts one correction and releases it.
fn reprinted(
  texts: [Str],
  correction: (Int, Str, Str),
  lines_per_page: Int = 3,
  plating: Plating = one_up,
) -> Reprinted {
  var layout = wide_layout(lines_per_page)
  layout.widths["-"] = 10
  body = json.object()
    .put("title", "Reader")
    .put("layout", layout)
    .put("plating", plating)
    .put("pages", sent_by_hand(texts))

  chair = the_chair()
  edition = add_edition(chair, body.finish())
  (paragraph, find, replacement) = correction
  expect draft(chair, edition, paragraph, find, replacement).status() == 201
  report = release(chair, edition)
  Reprinted { pages: read_book(chair, "{edition}/printings/2"), report }
}

test "if either page could take a cut, the last does" {
  with_server(() => {
    Reprinted { pages, report } = reprinted(["go go | go on"], (1, "go go go on", "go go on"))
    expect pages == "go go | on" and report.json_at("changed_pages") == "[2]"
  })
}

test "a word that a rewording happens to reuse counts as quoted" {
  with_server(() => {
    rewording = (1, "we saw the big red dog", "so a cat bit the man")
    expect reprinted(["we saw the | big red dog"], rewording).pages == "so a cat bit / the | man"
  })
}

test "a correction is reported on the page where its quote begins, which may not change" {
  with_server(() => {
    report = reprinted(["aaa bbb | ggg hhh"], (1, "bbb ggg", "bbb gxg")).report
    expect report.int_at("fitted.0.page") == 1 and report.json_at("changed_pages") == "[2]"
  })
}

test "a correction waits with no_room if an exercise keeps it from room on an earlier page" {
  with_server(() => {
    book: [Str] = ["aaa |", "*p q", "bbb ccc ddd"]
    Reprinted { pages, report } = reprinted(book, (3, "ddd", "ddd xxx"), lines_per_page: 2)
    expect report.text_at("waiting.0.obstacle") == "no_room"
    expect pages == "aaa | p q / bbb ccc ddd" and report.json_at("changed_pages") == "[]"
  })
}

test "a heading can move to the foot of the page before, unless it's sent as an exercise" {
  with_server(() => {
    (heading, pages, plates) = each(
      (
        "unit two",
        "the end / unit two | aaa bbb ccc / xxx ddd eee / fff | ggg",
        `[{"number":1,"pages":[1,2]}]`,
      ),
      (
        "*unit two",
        "the end | unit two / aaa bbb ccc / xxx ddd eee | fff ggg",
        `[{"number":1,"pages":[1,2]},{"number":2,"pages":[3]}]`,
      ),
    )

    book: [Str] = ["the end |", heading, "aaa bbb ccc / ddd eee fff | ggg"]
    result = reprinted(book, (3, "ccc", "ccc xxx"), plating: two_up)
    expect result.pages == pages and result.report.json_at("plates") == plates
  })
}

test "a word that the printer broke across lines stays broken wherever it lands" {
  with_server(() => {
    expect reprinted(["aaa bbb cc- / dd eee fff / ggg"], (1, "aaa bbb", "bbb")).pages
      == "bbb cc- dd / eee fff ggg"
  })
}
