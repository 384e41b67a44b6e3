// Tests taking over a book that's already printed, and correcting it around its pictures.
import json
import server/scenarios { TestClient, kill, start }
import ../main { with_server }
import ./helpers {
  add_edition, draft, example_edition, new_member, new_teacher, printed_body, printed_book,
  read_book, release, the_chair,
}

with scenarios

test "the chair takes over a book, and a teacher reads it as it was printed" {
  with_server(() => {
    (chair, teacher) = (the_chair(), new_teacher("tigist"))
    expect new_member(chair, "bekele").0.post("/editions", printed_book).status() == 403
    added = chair.post("/editions", printed_book)
    expect added.status() == 201 and added.int_at("page_count") == 4
    expect added.json_at("exercises") == `[{"paragraph":2,"page":3}]`

    first = "/editions/{added.text_at("id")}/printings/1"
    expect read_book(teacher, first)
      == "aaa bbb ccc / ddd eee fff |  | ggg / hhh iii | jj kk / ll mm / nn / ooo ppp"
    expect read_book(teacher, first, ["paragraph"]) == "1 / 1 |  | 1 / 2 | 3 / 3 / 3 / 4"
    expect read_book(teacher, first, ["space"]) == "5 / 5 |  | 5 / 5 | 7 / 10 / 5 / 5"
    expect read_book(teacher, first, ["width"]) == "100 / 100 |  | 30 / 65 | 47 / 50 / 20 / 65"
    listed = teacher.get("{first}/pages")
    expect [0, 1, 2, 3].map(index => listed.int_at("pages.{index}.max_lines")) == [2, 0, 4, 4]
  })
}

// Drafts README.md's two corrections, and returns the plan without their ids.
fn example_plan(chair: TestClient, edition: Str) -> Text {
  longer = "ይሆናሉ? ሁለት እና ሦስት ሲደመሩ ስንት ይሆናሉ? አንድ እና አራት ሲደመሩ ስንት ይሆናሉ?"
  fits = draft(chair, edition, 1, "ሦስት", "አምስት").text_at("id")
  waits = draft(chair, edition, 4, "ይሆናሉ?", longer).text_at("id")
  chair.get("{edition}/plan").body.replace(fits, "").replace(waits, "")
}

test "pages that are sent back as they were read make the same book, and the same reprint" {
  with_server(() => {
    chair = the_chair()
    original = add_edition(chair, example_edition)
    (details, first) = (chair.get(original), chair.get("{original}/printings/1/pages"))
    expect [0, 1].all(index => first.int_at("pages.{index}.max_lines") == 4)

    members = ["title", "layout", "plating"].map(name => "\"{name}\":{details.json_at(name)},")
    sent_back = add_edition(chair, "\{{members.join("")}\"pages\":{first.json_at("pages")}}")
    expect chair.get("{sent_back}/printings/1/pages").body == first.body

    expect example_plan(chair, sent_back) == example_plan(chair, original)
    for edition in [original, sent_back] {
      expect release(chair, edition).json_at("changed_pages") == "[1]"
    }

    expect chair.get("{sent_back}/printings/2/pages").body
      == chair.get("{original}/printings/2/pages").body
  })
}

// Returns each problem's page, line and error.
fn problems_with(edits: [(Str, Str)]) -> List<Text> {
  chair = the_chair()
  reply = chair.post("/editions", printed_body(edits))
  expect reply.status() == 400 and reply.text_at("error") == "bad_pages"
  expect chair.get("/editions").int_at("editions.size") == 0
  List.filled_by(reply.int_at("problems.size"), index => {
    at = "problems.{index}"
    "{reply.int_at("{at}.page")} {reply.int_at("{at}.line")} {reply.text_at("{at}.error")}"
  })
}

test "a book's mistakes are listed together, and nothing is saved" {
  with_server(() => {
    expect problems_with([
      ("ddd eee fff", "ddd eee fff ggg"),
      (`"ggg"`, `"g?g"`),
      (`"number": 4`, `"max_lines": 3`),
      (`"space": 7`, `"space": 11`),
    ]) == ["1 2 too_wide", "3 1 no_width", "4 1 bad_space", "4 4 too_many_lines"]

    expect problems_with([
      (`3, "text": "jj kk"`, `2, "kind": "exercise", "text": "jj kk"`),
      (`"nn"`, `" "`),
      (`"paragraph": 4`, `"paragraph": 5`),
    ]) == ["4 1 exercise_split", "4 3 blank", "4 4 out_of_order"]
  })
}

// The printed book's measurements, with these pages.
fn body_with_pages(pages: [Text]) -> Text {
  printed_book.cut_text(`"pages":`).0 + `"pages": [` + pages.join(",") + "]}"
}

test "a book needs pages or paragraphs, a line, and a max_lines that a page can have" {
  with_server(() => {
    chair = the_chair()
    for body in [
      printed_body([(`"pages":`, `"paragraphs": [{"text": "aaa"}], "pages":`)]),
      printed_body([(`"pages":`, `"paragraphs": [], "pages":`)]),
      printed_book.cut_text(`"pages":`).0.trim().trim_suffix(",") + "}",
      body_with_pages([]),
      body_with_pages([`{"lines": []}`, `{"max_lines": 0}`]),
    ] {
      expect chair.post("/editions", body).status() == 400
    }

    for value in ["5", "-1", "101", "2.5", `"2"`, "null"] {
      reply = chair.post("/editions", printed_body([(`"number": 3`, `"max_lines": ` + value)]))
      expect reply.status() == 400 and reply.text_at("field") == "pages[2].max_lines"
    }

    expect chair.get("/editions").int_at("editions.size") == 0
    ignored = printed_body([(`"number": 3`, `"number": "iii"`), (`"nn"`, `"nn", "width": -1.5`)])
    expect chair.post("/editions", ignored).status() == 201
  })
}

// Each of its lines has 100 words, but for the last.
fn dense_page(paragraph: Int, word_count: Size) -> Text {
  lines = List.filled_by(word_count.ceil_div(100), index => {
    text = "a ".repeat(min(word_count - 100 * index, 100))
    json.object().put("paragraph", paragraph).put("text", text).finish()
  })

  `{"lines": [` + lines.join(",") + "]}"
}

test "a book that's taken over has the same limits on its size" {
  with_server(() => {
    chair = the_chair()
    for more in 0..=1 {
      for (pages, limit) in [
        ([dense_page(1, 5_000 + more)].list(), "5000 words on a page"),
        (
          [5_000, 0, 4_999, 1 + more].map(n => dense_page(1, n)) + [dense_page(2, 1)],
          "words in a paragraph",
        ),
        ([dense_page(1, 1)] + List.filled(1_999 + more, dense_page(1, 0)), "2000 pages"),
      ] {
        body = body_with_pages(pages)
          .replace(`"line_width": 100`, `"line_width": 1000`)
          .replace(`"lines_per_page": 4`, `"lines_per_page": 100`)
          .replace(`"a": 10`, `"a": 1`)
        reply = chair.post("/editions", body)
        expect if more == 0 { reply.status() == 201 } else { reply.contains(limit) }
      }
    }
  })
}

// Takes over the printed book with these edits, drafts one correction, and returns the plan's path.
fn plan_for(edits: [(Str, Str)], paragraph: Int, find: Str, replacement: Str) -> Text {
  chair = the_chair()
  edition = add_edition(chair, printed_body(edits))
  expect draft(chair, edition, paragraph, find, replacement).status() == 201
  "{edition}/plan"
}

test "a correction flows past the pictures, and never over them" {
  with_server(() => {
    chair = the_chair()
    edition = add_edition(chair, printed_book)
    expect draft(chair, edition, 1, "bbb", "bbb xxx").status() == 201
    for path in ["{edition}/plan", "{edition}/printings/2"] {
      report = chair.get(path)
      expect report.int_at("fitted.size") == 1 and report.json_at("changed_pages") == "[1,3]"
      expect report.json_at("plates") == `[{"number":1,"pages":[1,2]},{"number":2,"pages":[3,4]}]`
      expect read_book(chair, path)
        == "aaa bbb xxx / ccc ddd eee |  | fff ggg / hhh iii | jj kk / ll mm / nn / ooo ppp"
      expect [1, 2, 3, 4].map(n => chair.get("{path}/pages/{n}").int_at("max_lines"))
        == [2, 0, 4, 4]
      expect release(chair, edition).status() == 201
      kill()
      start([])
    }

    roomy = plan_for([(`"max_lines": 2, `, "")], 1, "bbb", "bbb xxx")
    expect chair.get(roomy).json_at("changed_pages") == "[1]"
    expect chair.get("{roomy}/pages/1").int_at("lines.size") == 3
  })
}

test "a correction waits if the pictures leave it no room" {
  with_server(() => {
    chair = the_chair()
    edition = add_edition(chair, printed_body([(`"number": 3`, `"max_lines": 2`)]))
    id = draft(chair, edition, 1, "bbb", "bbb xxx yyy zzz").text_at("id")
    plan = chair.get("{edition}/plan")
    expect plan.text_at("waiting.0.obstacle") == "exercise_would_move"
    expect plan.json_at("changed_pages") == "[]"

    expect chair.delete("{edition}/corrections/{id}").status() == 204
    expect draft(chair, edition, 1, "bbb", "bbb xxx yyy").status() == 201
    expect read_book(chair, "{edition}/plan")
      == "aaa bbb xxx / yyy ccc ddd |  | eee fff ggg / hhh iii | jj kk / ll mm / nn / ooo ppp"
  })
}

test "verse keeps its lines and spaces, unless its page needs the room" {
  with_server(() => {
    chair = the_chair()
    (kept, closed_up) = (plan_for([], 4, "ppp", "qqq"), plan_for([], 4, "ppp", "ppp qqq rrr"))
    for plan in [kept, closed_up] { expect chair.get(plan).json_at("changed_pages") == "[4]" }
    expect read_book(chair, kept).ends_with("| jj kk / ll mm / nn / ooo qqq")
    expect read_book(chair, kept, ["space"]).ends_with("| 7 / 10 / 5 / 5")
    expect read_book(chair, closed_up, ["paragraph"]).ends_with("| 3 / 3 / 4 / 4")
  })
}

fn plates_with(plating: Str, paragraph: Int, find: Str, replacement: Str) -> Text {
  plan = plan_for([(`2, "imposition": "consecutive"`, plating)], paragraph, find, replacement)
  the_chair().get(plan).json_at("plates")
}

test "front matter shifts the plates of a book that's taken over" {
  with_server(() => {
    expect plates_with(`2, "imposition": "consecutive", "pages_before": 1`, 1, "bbb", "bbb xxx")
      == `[{"number":1,"pages":[1]},{"number":2,"pages":[2,3]}]`
    expect plates_with(`4, "imposition": "folded", "pages_before": 2`, 4, "ppp", "qqq")
      == `[{"number":2,"pages":[1,4]}]`
    expect plates_with(`4, "imposition": "folded", "pages_before": 8`, 4, "ppp", "qqq")
      == `[{"number":3,"pages":[1,4]}]`
  })
}
