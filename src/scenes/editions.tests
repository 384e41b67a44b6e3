// Tests adding an edition that the service sets, and reading its first printing.
import server/scenarios { kill, start }
import ../main { with_server }
import ./helpers { add_edition, draft, edition_body, example_edition, new_teacher, the_chair }

with scenarios

test "the chair adds an edition, once for each idempotency key" {
  with_server(() => {
    chair = the_chair().with_header("idempotency-key", "k")
    id = chair.post("/editions", edition_body()).text_at("id")
    kill()
    start([])
    expect chair.post("/editions", edition_body()).text_at("id") == id
  })
}

test "a teacher reads the first printing" {
  with_server(() => {
    (edition, teacher) = (add_edition(the_chair()), new_teacher("tigist"))
    expect teacher.get("/editions").text_at("editions.0.title") == "Maths"
    expect teacher.get(edition).json_at("exercises")
      == `[{"paragraph":2,"page":2},{"paragraph":4,"page":3}]`
    expect teacher.get("{edition}/printings/1/pages/2").json_at("lines.1")
      == `{"paragraph":2,"kind":"exercise","text":"11 mm nn","space":15,"width":90}`

    first = teacher.get("{edition}/printings/1/pages?limit=2")
    expect first.int_at("pages.size") == 2 and first.int_at("next") == 3
    expect first.int_at("pages.1.max_lines") == 3
    rest = teacher.get("{edition}/printings/1/pages?from=3")
    expect rest.int_at("pages.0.number") == 3 and not rest.contains("next")
    expect teacher.get("{edition}/printings/1/pages?from=9").int_at("pages.size") == 0

    for path in ["1/pages/0", "1/pages/4", "2/pages/1", "0/pages", "2/pages"] {
      expect teacher.get("{edition}/printings/{path}").status() == 404
    }
  })
}

test "text with marks and no spaces is set, and corrected, a word at a time" {
  with_server(() => {
    chair = the_chair()
    measurements = example_edition.cut_text(`"paragraphs"`).0
      .replace(`"።": 4`, `"።": 4, "፣": 4, "፤": 4, "፥": 4, "፦": 4, "፧": 4, "፨": 4`)
    edition = add_edition(chair, measurements + `"paragraphs": [{"text": "ሁ፣ለ፤መ፥ስ፦ር፧በ፨ት"}]}`)
    expect chair.get("{edition}/printings/1/pages/1").json_at("lines")
      == `[{"paragraph":1,"kind":"prose","text":"ሁ፣ ለ፤ መ፥ ስ፦ ር፧ በ፨ ት","space":5,"width":105}]`
    expect draft(chair, edition, 1, "ለ፤", "ላ፤").status() == 201
  })
}

test "measurements that make no sense are refused" {
  with_server(() => {
    chair = the_chair()
    for (good, bad) in [
      (`"line_width":95`, `"line_width":0`),
      (`"line_width":95`, `"line_width":2501`),
      (`"lines_per_page":3`, `"lines_per_page":0`),
      (`"tightest":5`, `"tightest":16`),
      (`"pages_per_plate":2`, `"pages_per_plate":0`),
      (`2,"imposition":"consecutive"`, `3,"imposition":"folded"`),
      (`"pages_before":0`, `"pages_before":-1`),
      (`"pages_before":0`, `"pages_before":1001`),
      (`"a":10`, `"a":-1`),
      (`"a":10`, `"a":10,"ab":10`),
    ] {
      expect chair.post("/editions", edition_body().replace(good, bad)).status() == 400
    }
  })
}

test "a book that can't be set is refused, with the place and the reason" {
  with_server(() => {
    chair = the_chair()
    for (text, code) in [
      (" ", "blank"),
      ("aሀ", "no_width"),
      ("abcdefghij", "too_wide"),
      ("*11111111 aaaaaaaa bbbbbbbb cccccccc", "exercise_too_long"),
    ] {
      reply = chair.post("/editions", edition_body(["aa", text]))
      expect reply.status() == 400 and reply.text_at("error") == code
      expect reply.text_at("field") == "paragraphs[1].text"
    }

    expect chair.post("/editions", edition_body(["ሀ"])).contains("U+1200")
    expect chair.post("/editions", edition_body([])).status() == 400
    expect chair.get("/editions").int_at("editions.size") == 0
  })
}

test "a book that's too large in any way is refused" {
  with_server(() => {
    chair = the_chair()
    dense = edition_body(["a ".repeat(5_001)])
      .replace(`"line_width":95`, `"line_width":2500`)
      .replace(`"lines_per_page":3`, `"lines_per_page":100`)
    expect chair.post("/editions", dense).contains("5000 words on a page")
    expect chair.post("/editions", edition_body(["a ".repeat(10_001)])).contains("in a paragraph")
    expect chair.post("/editions", edition_body(["aaaaa ".repeat(6_001)])).contains("2000 pages")
  })
}
