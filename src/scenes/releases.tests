// Tests the plan that the chair sees, and the printing that teachers get once it's released.
import tasks
import server/scenarios { Reply, kill, start }
import ../main { with_server }
import ../samples
import ./helpers {
  add_edition, draft, draft_two, edition_body, ids_on, example_edition, new_member, new_teacher,
  read_book, release, release_at, revision_of, sample_book, the_chair,
}

with scenarios

test "the chair sees which corrections fit, and which plates to replace" {
  with_server(() => {
    chair = the_chair()
    edition = add_edition(chair)
    draft_two(new_member(chair, "bekele").0, edition)

    plan = chair.get("{edition}/plan")
    expect plan.int_at("fitted.size") == 1 and plan.text_at("fitted.0.replace") == "ee yy"
    expect plan.int_at("waiting.size") == 1 and plan.int_at("waiting.0.page") == 3
    expect plan.text_at("waiting.0.obstacle") == "exercise_would_move"
    expect plan.json_at("changed_pages") == "[1]"
    expect plan.json_at("plates") == `[{"number":1,"pages":[1,2]}]`
    expect chair.get("{edition}/plan/pages/1").text_at("lines.1.text") == "dd ee yy ff"
    expect chair.get("{edition}/plan/pages/1").int_at("max_lines") == 3
    expect chair.get("{edition}/plan/pages/4").status() == 404
    expect chair.get("{edition}/printings/1/pages/1").text_at("lines.1.text") == "dd ee ff"
  })
}

test "an edition shows its front matter, and its plates count it" {
  with_server(() => {
    chair = the_chair()
    expect chair.get(add_edition(chair, example_edition)).int_at("plating.pages_before") == 0

    edition = add_edition(chair, edition_body().replace(`"pages_before":0`, `"pages_before":3`))
    expect chair.get(edition).int_at("plating.pages_before") == 3
    draft_two(chair, edition)
    expect release(chair, edition).json_at("plates") == `[{"number":2,"pages":[1]}]`
  })
}

test "teachers get the released pages and the corrections that had to wait" {
  with_server(() => {
    (chair, teacher) = (the_chair(), new_teacher("tigist"))
    (edition, member) = (add_edition(chair), new_member(chair, "bekele").0)
    first = teacher.get("{edition}/printings/1/pages")
    draft_two(member, edition)
    plan = chair.get("{edition}/plan")
    expect teacher.get("{edition}/printings/2").status() == 404
    expect release(member, edition).status() == 403
    expect release(chair, edition).status() == 201

    kill()
    start([])
    printing = teacher.get("{edition}/printings/2")
    for part in ["fitted", "waiting", "changed_pages", "plates"] {
      expect printing.json_at(part) == plan.json_at(part)
    }

    second = teacher.get("{edition}/printings/2/pages")
    expect second.text_at("pages.0.lines.1.text") == "dd ee yy ff"
    expect second.json_at("pages.1") == first.json_at("pages.1")
    expect second.json_at("pages.2") == first.json_at("pages.2")
    expect teacher.get("{edition}/printings/1/pages").body == first.body

    listed = member.get("{edition}/corrections")
    expect listed.text_at("corrections.0.status") == "open"
    expect listed.int_at("corrections.1.printing") == 2
  })
}

test "a correction that waited goes in once later ones have made room" {
  with_server(() => {
    chair = the_chair()
    edition = add_edition(chair)
    draft_two(chair, edition)

    // This moves the waiting correction's words along, but frees no line.
    _ = draft(chair, edition, 4, "rrrrrrrr", "rrrr tttt")
    expect release(chair, edition).int_at("waiting.size") == 1

    _ = draft(chair, edition, 4, "22222222 rrrr", "22")
    expect release(chair, edition).int_at("fitted.size") == 2
    page = chair.get("{edition}/printings/3/pages/3")
    expect [0, 1, 2].map(i => page.text_at("lines.{i}.text")) == ["22 tttt", "ssssssss", "xx"]
    expect chair.get("{edition}/printings/3/pages/1").contains("ee yy")
  })
}

test "a page that corrections have left blank can be corrected across" {
  with_server(() => {
    chair = the_chair()
    body = edition_body(["aaaaaa bbbbbb cccccc dddddd eeeeee ffffff gggggg hhhhhh"])
    edition = add_edition(chair, body)
    _ = draft(chair, edition, 1, "cccccc dddddd eeeeee ffffff", "cccccc")
    expect release(chair, edition).json_at("changed_pages") == "[2]"
    expect chair.get("{edition}/printings/2/pages/2").int_at("lines.size") == 0

    expect draft(chair, edition, 1, "cccccc gggggg", "xxxxxx yyyyyy").status() == 201
    expect release(chair, edition).json_at("changed_pages") == "[1,3]"
    expect read_book(chair, "{edition}/printings/3")
      == "aaaaaa / bbbbbb / xxxxxx |  | yyyyyy / hhhhhh"
  })
}

test "one edition's corrections don't touch another" {
  with_server(() => {
    chair = the_chair()
    (corrected, other) = (add_edition(chair), add_edition(chair))
    revision = revision_of(chair, other)
    draft_two(chair, corrected)
    released = release_at(chair, other, revision)
    expect released.int_at("fitted.size") == 0 and released.int_at("waiting.size") == 0
  })
}

test "a plan can't be released once a correction has been drafted or withdrawn" {
  with_server(() => {
    chair = the_chair()
    edition = add_edition(chair)
    empty = revision_of(chair, edition)
    id = draft(chair, edition, 1, "aa", "xx").text_at("id")
    drafted = revision_of(chair, edition)
    expect release_at(chair, edition, empty).text_at("error") == "plan_changed"
    expect chair.delete("{edition}/corrections/{id}").status() == 204
    for stale in [empty, drafted] { expect release_at(chair, edition, stale).status() == 409 }
    expect release(chair, edition).json_at("plates") == "[]"
  })
}

test "when two releases race with a draft, at most one goes out, as the chair saw it" {
  with_server(() => {
    chair = the_chair()
    edition = add_edition(chair)
    draft_two(chair, edition)
    revision = revision_of(chair, edition)
    replies = simulate(only: [], () => tasks.map_index(3, i => {
      if i == 2 {
        draft(chair, edition, 3, "pp", "zz")
      } else {
        release_at(chair, edition, revision)
      }
    }))

    released = replies[..2].filter(reply => reply.status() != 409)
    expect replies[2].status() == 201 and released.size <= 1
    expect released.all(reply => reply.json_at("changed_pages") == "[1]")
    expect chair.get(edition).int_at("latest_printing") == 1 + released.size
    expect chair.get("{edition}/plan").int_at("fitted.size") == 2 - released.size
  })
}

test "whatever fails, a release is saved whole, and a retry doesn't make another" {
  with_server(() => {
    chair = the_chair()
    edition = add_edition(chair)
    draft_two(chair, edition)
    (revision, retrier) = (revision_of(chair, edition), chair.with_header("idempotency-key", "k"))
    reply = simulate(() => release_at(retrier, edition, revision))
    if reply.end is :status(201) { expect chair.get(edition).int_at("latest_printing") == 2 }

    expect release_at(retrier, edition, revision).status() == 201
    expect chair.get(edition).int_at("latest_printing") == 2
    expect chair.get("{edition}/printings/2/pages/1").text_at("lines.1.text") == "dd ee yy ff"
    expect chair.get("{edition}/plan").int_at("fitted.size") == 0
  })
}

// Any drafts and releases, against a model

type Few = Int where 0 <= it <= 5

type ParagraphNumber = Int where 1 <= it <= 4

type Action =
  | draft(paragraph: ParagraphNumber, at: Few, more_found: Few, more_added: Few)
  | withdraw
  | release

type Actions = List<Action> where it.size <= 14

// No word is used twice in the model's book, so a draft is found and made by its words alone.
data Draft { id: Text, paragraph: Int, found: List<Text>, replacement: List<Text> }

fn follows_the_model(actions: [Action]) {
  (chair, teacher) = (the_chair(), new_teacher("tigist"))
  edition = add_edition(chair)
  var text =
    sample_book.map(marked => samples.kind_and_text(marked).1.words().map(word => copy word))
  var open = List<Draft>(), released = [teacher.get("{edition}/printings/1/pages").body].list()
  for step, action in actions.list() + [Action.release] {
    match action {
      :draft(paragraph, at, more_found, more_added) => {
        printed_words = text[paragraph - 1]
        found = copy printed_words[2 * at % printed_words.size..].first_items(1 + more_found)
        replacement = List.filled_by(1 + more_added, index => "w{step}x{index}")
        reply = draft(chair, edition, paragraph, found.join(" "), replacement.join(" "))
        overlaps = open.any(other => other.found.any(word => found.has(word)))
        expect reply.status() == if overlaps { 409 } else { 201 }
        if not overlaps {
          open.push(Draft { id: reply.text_at("id"), paragraph, found, replacement })
        }
      }
      :withdraw => if open.pop() is some(last) {
        expect chair.delete("{edition}/corrections/{last.id}").status() == 204
      }
      :release => {
        expect release(chair, edition).status() == 201
        printing = "{edition}/printings/{released.size + 1}"
        (report, book) = (teacher.get(printing), teacher.get("{printing}/pages"))
        fitted = ids_on(report, "fitted")
        for made in open.filter(each => fitted.has(each.id)) {
          edit paragraph = text[made.paragraph - 1]
          at = paragraph.find(made.found[0]) else panic("a draft's words are in the book")
          paragraph = paragraph[..at] + made.replacement + paragraph[at + made.found.size..]
        }

        open.retain(each => not fitted.has(each.id))
        expect ids_on(report, "waiting") == open.map(each => each.id)
        expect read_book(teacher, printing).words().filter(word => word is not "/" | "|")
          == text.flat_map(paragraph => paragraph.map(word => word[..]))
        released.push(book.body)
      }
    }
  }

  for index, body in released {
    expect teacher.get("{edition}/printings/{index + 1}/pages").body == body
  }
}

test "release after release, teachers get the text of a plain model" (actions: Actions) {
  set_time_limit(2m)
  with_server(() => follows_the_model(actions))
}
